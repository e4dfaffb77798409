// Cleans one exposure, from the bytes of its file to what was found in it.
import ./background { Background }
import ./bayer { Pattern, Sensor }
import ./color_judge { ColorJudge }
import ./detect { Threshold }
import ./fill { Donors }
import ./fits { Exposure }
import ./hits { Hit, MinPixels }
import ./image { blank }
import ./judge { Judge }
import ./mosaic
import ./plane
import ./stars { Fwhm, Stars }
import ./targets { Target }

pub data Settings {
  fwhm: Fwhm? = none,  // If it's none, the stars are measured.
  threshold: Threshold,
  targets: List<Target> = [],
  sensor: Sensor? = none,  // If it's none, the header says.
  min_pixels: MinPixels = 1,
}

pub type Refusal = no_sky | target_outside(Target) | unknown_pattern | too_sharp(rival: Fwhm?)

pub type StarWidth = given(Fwhm) | measured(Stars)

pub fn StarWidth.fwhm(self) -> Fwhm {
  match self {
    :given(fwhm) => fwhm
    :measured(found) => found.fwhm
  }
}

// The stars' true width, if those that were measured could be hits.
pub fn StarWidth.rival(self) -> Fwhm? {
  if self is :measured(found) { found.rival_fwhm } else { none }
}

// The width that's used is the one that was given, or else the one that was measured.
pub spec fn StarWidth.follows(self, setting: Fwhm?) -> Bool {
  if setting is some(fwhm) {
    self is :given(_) and identical(@fwhm(), fwhm)
  } else {
    self is :measured(found) and identical(@fwhm(), found.fwhm)
  }
}

pub type Findings {
  pub readonly exposure: Exposure,  // as it was before cleaning
  pub readonly background: Background,
  pub readonly star_width: StarWidth,
  pub readonly min_pixels: MinPixels,
  pub readonly flagged: List<Bool>,  // the pixels of every hit that was found
  pub readonly mask: List<Bool>,
  pub readonly hits: List<Hit>,  // those that are masked
  pub readonly left_alone: List<Hit>,
}
  // The hits and the mask agree.
  claim @mask.size == @exposure.image.pixels.size
  claim hits.are_pieces_of(@hits, @exposure.image.shape, @mask)

  // Each piece of what was flagged is either masked whole or left alone, by its size.
  claim @flagged.size == @mask.size
  claim hits.are_pieces_of(@hits + @left_alone, @exposure.image.shape, @flagged)
  claim every hit in @hits { hit.pixels.size >= @min_pixels }
  claim every hit in @left_alone { hit.pixels.size < @min_pixels }

  // Nothing else is masked, and with a limit of 1, nothing is left alone.
  claim every pixel, is_masked in @mask { @flagged[pixel] or not is_masked }
  claim if @min_pixels == 1 { @mask == @flagged and @left_alone.is_empty() }

fn Findings.new(
  take exposure: Exposure,
  take background: Background,
  star_width: StarWidth,
  take flagged: List<Bool>,
  min_pixels: MinPixels,
) -> Findings {
  shape = exposure.image.shape
  (large, left_alone) = hits.split_by_size(hits.group(shape, flagged), min_pixels)
  mask = hits.mask_of(shape, large)
  proof hits.some_pieces(shape, large, left_alone, flagged, mask)
  Findings { exposure, background, star_width, min_pixels, flagged, mask, hits: large, left_alone }
}

// The masked hits come first, so each keeps its number.
pub spec fn Findings.all_hits(self) -> [Hit] { @hits + @left_alone }

pub fn Findings.sensor(self) -> Sensor { @background.sensor() }

fn Findings.donors(self) -> Donors {
  Donors { image: @exposure.image, background: @background, flagged: @flagged }
}

// The sensor is the one that was given, or else the one that the header describes.
pub spec fn Findings.sensor_follows(self, setting: Sensor?) -> Bool {
  (setting else @exposure.sensor) == @sensor()
}

spec fn Findings.is_weak(self, pixel: Size) -> Bool {
  @background.is_weak(@exposure.image.shape, pixel)
}

// Only marks that are too sharp for the width and the noise that the report gives are flagged.
spec fn Findings.spares_stars(self) -> Bool {
  (image, fwhm) = (@exposure.image, @star_width.fwhm())
  match @background {
    :monochrome(judged) => plane.measure(image, @exposure.step) returns _
      and plane.measure(image, @exposure.step) is some(recorded)
      and judged.is_bridged_from(recorded)
      and detect.spares_stars(Judge { plane: judged, fwhm }, @flagged)
    :color(_, split) => split.is_from(image)
      and fwhm >= 2.4
      and Fwhm.of(0.5 * fwhm) is some(quarter_fwhm)
      and detect.spares_colored_stars(ColorJudge { mosaic: split, quarter_fwhm }, @flagged)
  }
}

proof fn masks_only_sound(findings: Findings, pixel: Size) {
  require findings.spares_stars(), findings.flagged.get(pixel) == true

  claim findings.exposure.image.pixels[pixel] < blank and not findings.is_weak(pixel)

  if findings.background is :color(_, split) {
    mosaic.keeps_level(split, findings.exposure.image, pixel)
  }
}

// Everything that cleaning promises, for the command to pass on to the files that it saves.
pub spec fn Findings.account_for(self, original: [u8], cleaned: [u8]) -> Bool {
  opaque
  @exposure.is_held_in(original)
    and @spares_stars()
    and fill.changes_only_masked(cleaned, original, @exposure.layout, @mask)
    and every pixel, is_masked in @mask {
      if is_masked {
        fill.is_filled(cleaned, original, @exposure.layout, @donors(), pixel)
      }
    }
}

pub fn clean(edit file: [u8], settings: Settings) -> Findings {
  claim if succeeds {
    result.account_for(old file, file)
      and result.star_width.follows(settings.fwhm)
      and result.sensor_follows(settings.sensor)
      and result.min_pixels == settings.min_pixels
  }

  // A blank pixel is never masked.
  claim if succeeds {
    every pixel, level in result.exposure.image.pixels { level < blank or not result.mask[pixel] }
  }

  // Nor is a pixel of a weak line.
  claim if succeeds {
    every pixel, is_masked in result.mask { not (is_masked and result.is_weak(pixel)) }
  }

  // If no hit is masked, the file comes back exactly as it was.
  claim if fails or result.hits.is_empty() { file == old file }

  findings = examine(fits.decode(file), settings)
  prove every pixel, is_masked in findings.mask {
    if is_masked {
      findings.exposure.image.pixels[pixel] < blank and not findings.is_weak(pixel)
    }
  } by {
    masks_only_sound(findings, pixel)
  }

  fill.fill(edit file, findings.exposure.layout, findings.donors(), findings.mask)
  findings
}

fn examine(take exposure: Exposure, settings: Settings) -> Findings {
  claim if succeeds { identical(result.exposure, old exposure) }
  claim if succeeds {
    result.spares_stars()
      and result.star_width.follows(settings.fwhm)
      and result.sensor_follows(settings.sensor)
      and result.min_pixels == settings.min_pixels
  }

  sensor = settings.sensor else exposure.sensor else fail Refusal.unknown_pattern
  for target in settings.targets {
    // A mistyped position mustn't be reported as a target that no hit touched.
    if not target.reaches(exposure.image.shape) { fail Refusal.target_outside(target) }
  }

  match sensor {
    :monochrome => examine_monochrome(exposure, settings)
    :color(pattern) => examine_mosaic(exposure, pattern, settings)
  }
}

fn examine_monochrome(take exposure: Exposure, settings: Settings) -> Findings {
  var whole = plane.measure(exposure.image, exposure.step) else fail Refusal.no_sky
  width: StarWidth = match settings.fwhm {
    some(fwhm) => :given(fwhm)
    none => :measured(stars.measure(whole))
  }

  flagged = detect.flag_hits(edit whole, width.fwhm(), settings.threshold)
  Findings(exposure, :monochrome(whole), width, flagged, settings.min_pixels)
}

fn examine_mosaic(take exposure: Exposure, pattern: Pattern, settings: Settings) -> Findings {
  var split = mosaic.split(exposure.image, exposure.step) else fail Refusal.no_sky
  width: StarWidth = match settings.fwhm {
    some(fwhm) => :given(fwhm)
    none => :measured(stars.measure_mosaic(split))
  }

  quarter_fwhm = stars.in_quarter(width.fwhm()) else fail Refusal.too_sharp(width.rival())
  flagged = detect.flag_mosaic_hits(edit split, quarter_fwhm, settings.threshold)
  Findings(exposure, :color(pattern, split), width, flagged, settings.min_pixels)
}
