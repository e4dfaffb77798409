// Cleans one exposure, from the bytes of its file to what was found in it.
import ./bayer { Sensor }
import ./detect { Threshold }
import ./fill
import ./filters
import ./fits { Exposure }
import ./hits { Hit }
import ./image { blank }
import ./judge { Judge }
import ./noise { Noise }
import ./stars { Fwhm, Stars }
import ./targets { Target }
import ./weak_lines { WeakLines }

pub data Settings {
  fwhm: Fwhm? = none,  // If it's none, the stars are measured.
  threshold: Threshold,
  targets: List<Target> = [],
  sensor: Sensor? = none,  // If it's none, the header says.
}

pub type Refusal = no_sky | target_outside(Target) | unknown_pattern | mosaic

pub type StarWidth = given(Fwhm) | measured(Stars)

pub fn StarWidth.fwhm(self) -> Fwhm {
  match self {
    :given(fwhm) => fwhm
    :measured(found) => found.fwhm
  }
}

// The width that's used is the one that was given, or else the one that was measured.
pub spec fn StarWidth.follows(self, setting: Fwhm?) -> Bool {
  if setting is some(fwhm) {
    self is :given(_) and identical(@fwhm(), fwhm)
  } else {
    self is :measured(found) and identical(@fwhm(), found.fwhm)
  }
}

pub type Findings {
  pub readonly exposure: Exposure,  // as it was before cleaning
  pub readonly noise: Noise,
  pub readonly weak: WeakLines,
  pub readonly star_width: StarWidth,
  pub readonly mask: List<Bool>,
  pub readonly hits: List<Hit>,
}
  // The hits and the mask agree.
  claim @mask.size == @exposure.image.pixels.size
  claim hits.are_pieces_of(@hits, @exposure.image.shape, @mask)

// The mask has only marks that are too sharp for the width and the noise that the report gives.
spec fn Findings.spares_stars(self) -> Bool {
  image = @exposure.image
  filters.smoothed(image) returns _
    and detect.spares_stars(
      Judge {
        image,
        smooth: filters.smoothed(image),
        noise: @noise,
        weak: @weak,
        fwhm: @star_width.fwhm(),
      },
      @mask,
    )
}

// Everything that cleaning promises, for the command to pass on to the files that it saves.
pub spec fn Findings.account_for(self, original: [u8], cleaned: [u8]) -> Bool {
  opaque
  @exposure.is_held_in(original)
    and @spares_stars()
    and fill.changes_only_masked(cleaned, original, @exposure.layout, @mask)
    and every pixel, is_masked in @mask {
      if is_masked {
        fill.is_filled(
          cleaned, original, @exposure.layout, @exposure.image, :monochrome, @mask, pixel,
        )
      }
    }
}

pub fn clean(edit file: [u8], settings: Settings) -> Findings {
  claim if succeeds {
    result.account_for(old file, file) and result.star_width.follows(settings.fwhm)
  }

  // A blank pixel is never masked.
  claim if succeeds {
    every pixel, level in result.exposure.image.pixels { level < blank or not result.mask[pixel] }
  }

  // Nor is a pixel of a weak line.
  claim if succeeds {
    every pixel, is_masked in result.mask {
      not (is_masked and result.weak.has_pixel(result.exposure.image.shape, pixel))
    }
  }

  // If no hit is reported, the file comes back exactly as it was.
  claim if fails or result.hits.is_empty() { file == old file }

  findings = examine(fits.decode(file), settings)
  fill.fill(
    edit file,
    findings.exposure.layout,
    findings.exposure.image,
    :monochrome,
    findings.mask,
  )
  findings
}

fn examine(take exposure: Exposure, settings: Settings) -> Findings {
  claim if succeeds { identical(result.exposure, old exposure) }
  claim if succeeds {
    result.spares_stars() and result.star_width.follows(settings.fwhm)
  }

  sensor = settings.sensor else exposure.sensor else fail Refusal.unknown_pattern
  if sensor is :color(_) { fail Refusal.mosaic }

  image = exposure.image
  for target in settings.targets {
    // A mistyped position mustn't be reported as a target that no hit touched.
    if not target.reaches(image.shape) { fail Refusal.target_outside(target) }
  }

  smooth = filters.smoothed(image)
  sky_noise = noise.measure(image, smooth, exposure.step) else fail Refusal.no_sky
  width: StarWidth = match settings.fwhm {
    some(fwhm) => :given(fwhm)
    none => :measured(stars.measure(image, smooth, sky_noise))
  }

  weak = weak_lines.find(image, sky_noise)
  judge = Judge { image, smooth, noise: sky_noise, weak, fwhm: width.fwhm() }
  mask = detect.find_mask(judge, settings.threshold)
  found = hits.group(image.shape, mask)
  Findings { exposure, noise: sky_noise, weak, star_width: width, mask, hits: found }
}
