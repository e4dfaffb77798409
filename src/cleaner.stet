// Cleans one exposure, from the bytes of its file to what was found in it.
import ./detect { Threshold }
import ./fill
import ./filters
import ./fits { Exposure }
import ./hits { Hit }
import ./judge { Judge }
import ./noise { Noise }
import ./stars { Fwhm, Stars }
import ./targets { Target }

pub data Settings {
  fwhm: Fwhm? = none,  // If it's none, the stars are measured.
  threshold: Threshold,
  targets: List<Target> = [],
}

pub type Refusal = no_sky | target_outside(Target)

pub type StarWidth = given(Fwhm) | measured(Stars)

pub fn StarWidth.fwhm(self) -> Fwhm {
  match self {
    :given(fwhm) => fwhm
    :measured(found) => found.fwhm
  }
}

pub data Findings {
  exposure: Exposure,  // as it was before cleaning
  noise: Noise,
  star_width: StarWidth,
  mask: List<Bool>,
  hits: List<Hit>,
}

pub fn clean(edit file: [u8], settings: Settings) -> Findings {
  // Only masked pixels change.
  claim if succeeds {
    every at in 0..file.size {
      fill.is_masked_byte(result.exposure.layout, result.mask, at) or file[at] == (old file)[at]
    }
  }

  // The hits and the mask agree.
  claim if succeeds {
    every pixel, is_masked in result.mask {
      hits.times_listed(result.hits, pixel) == Int(is_masked)
    }
  }

  findings = examine(fits.decode(file), settings)
  fill.fill(edit file, findings.exposure.layout, findings.exposure.image, findings.mask)
  findings
}

fn examine(take exposure: Exposure, settings: Settings) -> Findings {
  image = exposure.image
  for target in settings.targets {
    // A mistyped position mustn't be reported as a target that no hit touched.
    if not target.reaches(image.shape) { fail Refusal.target_outside(target) }
  }

  smooth = filters.smoothed(image)
  sky_noise = noise.measure(image, smooth, exposure.step) else fail Refusal.no_sky
  width: StarWidth = match settings.fwhm {
    some(fwhm) => :given(fwhm)
    none => :measured(stars.measure(image, smooth, sky_noise))
  }

  judge = Judge { image, smooth, noise: sky_noise, fwhm: width.fwhm() }
  mask = detect.find_mask(judge, settings.threshold)
  found = hits.group(image.shape, mask)
  Findings { exposure, noise: sky_noise, star_width: width, mask, hits: found }
}
