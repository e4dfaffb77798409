// Puts the findings into words. Positions count from 1, as they do in FITS viewers.
import ./bayer { Channel, Color, Pattern }
import ./cleaner { Findings, Settings }
import ./hits { Hit }
import ./image { Image, Shape, blank }
import ./noise { Tile }
import ./targets { Target }

// The text gives the width that the hits were judged by, the mask's totals, and each target's hits.
pub spec fn is_true_summary(text: [u8], findings: Findings, marked: [Target]) -> Bool {
  opaque
  says(text, width_phrase(findings.star_width.fwhm()))
    and says(text, true_totals(findings))
    and every target in marked { says(text, heading(target) + true_account(findings, target)) }
}

spec fn says(text: [u8], part: [u8]) -> Bool {
  opaque
  text.contains(part)
}

// Everything but the list of hits.
pub fn summary(findings: Findings, settings: Settings) -> Text {
  claim is_true_summary(result, findings, settings.targets)

  image = findings.exposure.image
  blanks = image.pixels.count(level => level == blank)
  source = if findings.star_width is :measured(stars) {
    "from {stars.count} stars"
  } else {
    "as given"
  }

  parts: List<Text> = [
    "Image:      {image.shape.width} x {image.shape.height} pixels, {blanks} blank\n",
    sky_lines(findings, settings),
    width_phrase(findings.star_width.fwhm()),
    ", {source}\n",
    "Threshold:  {settings.threshold} sigma\n",
    totals(findings),
    warnings(findings),
  ]

  // Every hit on a target is reported, even if it's left alone.
  found = findings.hits + findings.left_alone
  sections = settings.targets.map(target => heading(target) + account_of(findings, found, target))
  joined(parts + sections)
}

fn joined(parts: [Text]) -> Text {
  claim every part in parts { says(result, part) }

  var text = ""
  for part in parts { text += part }

  text
}

fn sky_lines(findings: Findings, settings: Settings) -> Text {
  match findings.background {
    :monochrome(plane) => sky_line("Sky:", plane.noise.typical)
    :color(pattern, split) => {
      source = if settings.sensor is none { "from the header" } else { "as given" }
      var text = "Color:      {findings.sensor()} mosaic, {source}\n"
      for channel in Channel.all {
        quarter = split.quarters[pattern.place_of(channel)]
        text += sky_line("Sky {channel.label}:", quarter.noise.typical)
      }

      text
    }
  }
}

fn sky_line(label: Str, typical: Tile) -> Text {
  "{label.pad_end(12)}{rounded(typical.sky)}, with a noise of {rounded(typical.deviation)}\n"
}

fn width_phrase(fwhm: F32) -> Text { "Star FWHM:  {fwhm.to_fixed(2)} pixels" }

fn heading(target: Target) -> Text { "\nTarget {target}: " }

spec fn true_totals(findings: Findings) -> [u8] {
  opaque
  masked = range_list(0, findings.mask.size).count(pixel => findings.mask.get(pixel) == true)
  "Masked:     ".bytes
    + counted(masked, "pixel")
    + " in "
    + counted(findings.hits.size, "hit")
    + "\n"
    + true_left_alone_line(findings)
}

spec fn true_left_alone_line(findings: Findings) -> [u8] {
  opaque
  if findings.min_pixels == 1 { return [] }

  unmasked = range_list(0, findings.flagged.size)
    .count(pixel => findings.flagged.get(pixel) == true and findings.mask.get(pixel) == false)
  "Left alone: ".bytes
    + counted(unmasked, "pixel")
    + " in "
    + counted(findings.left_alone.size, "hit")
    + " of under "
    + signed_decimal(findings.min_pixels)
    + " pixels\n"
}

fn totals(findings: Findings) -> Text {
  claim result == true_totals(findings)

  proof hits.counts_agree(findings.hits, findings.mask, _ => true)
  masked = findings.hits.sum(hit => hit.pixels.size)
  "Masked:     {pixels_in_hits(masked, findings.hits.size)}\n{left_alone_line(findings)}"
}

fn left_alone_line(findings: Findings) -> Text {
  claim result == true_left_alone_line(findings)

  if findings.min_pixels == 1 { return "" }

  proof hits.counts_the_rest(findings.hits, findings.left_alone, findings.flagged, findings.mask)
  unmasked = findings.left_alone.sum(hit => hit.pixels.size)
  amount = pixels_in_hits(unmasked, findings.left_alone.size)
  "Left alone: {amount} of under {findings.min_pixels} pixels\n"
}

fn warnings(findings: Findings) -> Text {
  var text = ""
  if findings.star_width.rival() is some(rival) {
    text += "Warning:    those stars could be hits, and if so, try --fwhm {rival.to_fixed(1)}\n"
  }

  is_sky_clipped = match findings.background {
    :monochrome(plane) => plane.noise.is_sky_clipped
    :color(_, split) => split.quarters.any(quarter => quarter.noise.is_sky_clipped)
  }

  if is_sky_clipped {
    text += "Warning:    the sky is clipped or shows no noise, so noise may be taken for hits\n"
  }

  if findings.exposure.has_checksum and not findings.hits.is_empty() {
    text += "Warning:    the header's checksum is the original's, and no longer matches\n"
  }

  text
}

spec fn counted(count: Int, noun: [u8]) -> [u8] {
  opaque
  signed_decimal(count) + " " + noun + if count == 1 { "" } else { "s" }
}

spec fn touch_line(findings: Findings, target: Target, number: Int) -> [u8] {
  opaque
  hit = findings.all_hits().get(number) else return []
  on_target = target.pixels_of(findings.exposure.image.shape, hit)
  name = if number < findings.hits.size {
    "hit ".bytes + signed_decimal(number + 1)
  } else {
    "left alone at ".bytes + peak_position(findings.exposure.image, hit)
  }

  "  ".bytes
    + name
    + ": "
    + counted(on_target, "pixel")
    + " on the target, of "
    + signed_decimal(hit.pixels.size)
    + " in all\n"
}

// What the report has to say of a target. Its total is counted by pixels, and not by hits.
spec fn true_account(findings: Findings, target: Target) -> [u8] {
  opaque
  (shape, flagged, found) = (findings.exposure.image.shape, findings.flagged, findings.all_hits())
  struck = range_list(0, flagged.size)
    .count(pixel => flagged.get(pixel) == true and targets.is_on(target, shape, pixel))
  if struck == 0 { return "no hits found\n" }

  numbers = target.touched_by(shape, found, found.size)
  counted(struck, "pixel")
    + " in "
    + counted(numbers.size, "hit")
    + "\n"
    + numbers.flat_map(number => touch_line(findings, target, number))
    + true_color_line(findings, target)
}

spec fn true_color_line(findings: Findings, target: Target) -> [u8] {
  opaque
  :color(pattern) = findings.sensor() else return []
  "  by color: ".bytes
    + signed_decimal(true_color_count(findings, target, pattern, :red))
    + " red, "
    + signed_decimal(true_color_count(findings, target, pattern, :green))
    + " green, "
    + signed_decimal(true_color_count(findings, target, pattern, :blue))
    + " blue\n"
}

spec fn true_color_count(
  findings: Findings,
  target: Target,
  pattern: Pattern,
  color: Color,
) -> Int {
  opaque
  (shape, flagged) = (findings.exposure.image.shape, findings.flagged)
  range_list(0, flagged.size).count(
    pixel => flagged.get(pixel) == true and is_on_in_color(target, shape, pattern, color, pixel)
  )
}

spec fn is_on_in_color(
  target: Target,
  shape: Shape,
  pattern: Pattern,
  color: Color,
  pixel: Int,
) -> Bool {
  targets.is_on(target, shape, pixel)
    and Size.of(pixel) is some(index)
    and pattern.spelled_color(shape.place(index)) == color
}

// Only a mosaic has this line.
fn color_line(findings: Findings, found: [Hit], target: Target) -> Text {
  proved require found == findings.all_hits()

  claim result == true_color_line(findings, target)

  :color(pattern) = findings.sensor() else return ""
  red = color_count(findings, found, target, pattern, :red)
  green = color_count(findings, found, target, pattern, :green)
  blue = color_count(findings, found, target, pattern, :blue)
  "  by color: {red} red, {green} green, {blue} blue\n"
}

fn color_count(
  findings: Findings,
  found: [Hit],
  target: Target,
  pattern: Pattern,
  color: Color,
) -> Int {
  proved require found == findings.all_hits()

  claim result == true_color_count(findings, target, pattern, color)

  shape = findings.exposure.image.shape
  proof hits.counts_agree(
    found,
    findings.flagged,
    pixel => is_on_in_color(target, shape, pattern, color, pixel),
  )
  found.sum(hit => hit.pixels.count(pixel => {
    target.covers(shape, pixel) and pattern.color_at(shape.place(pixel)) == color
  }))
}

fn account_of(findings: Findings, found: [Hit], target: Target) -> Text {
  proved require found == findings.all_hits()

  claim result == true_account(findings, target)

  shape = findings.exposure.image.shape
  proof hits.counts_agree(found, findings.flagged, pixel => targets.is_on(target, shape, pixel))
  touches = target.touches(shape, found)
  if touches.is_empty() { return "no hits found\n" }

  struck = touches.sum(touch => touch.pixel_count)
  prove struck > 0
  spec numbers = target.touched_by(shape, found, found.size)
  var lines = ""
  for done, touch in touches {
    invariant lines == numbers[..done].flat_map(number => touch_line(findings, target, number))

    hit = found[touch.hit]
    name = if touch.hit < findings.hits.size {
      "hit {touch.hit + 1}"
    } else {
      "left alone at {peak_position(findings.exposure.image, hit)}"
    }

    line = "  {name}: {pixels(touch.pixel_count)} on the target, of {hit.pixels.size} in all\n"
    prove numbers[done] == touch.hit
    prove line == touch_line(findings, target, touch.hit)
    lines += line
  }

  "{pixels_in_hits(struck, touches.size)}\n{lines}{color_line(findings, found, target)}"
}

// A line for each masked hit, with the position and the original value of its brightest pixel.
pub fn hit_list(findings: Findings) -> Text {
  claim lists_every_hit(result, findings)

  var rows: List<Text> = [table_row(["hit", "x", "y", "pixels", "peak"])]
  for index, hit in findings.hits { rows.push(hit_row(findings.exposure.image, index + 1, hit)) }

  joined(rows)
}

pub spec fn lists_every_hit(text: [u8], findings: Findings) -> Bool {
  opaque
  every index, hit in findings.hits { says(text, hit_row(findings.exposure.image, index + 1, hit)) }
}

fn hit_row(image: Image, number: Int, hit: Hit) -> Text {
  peak = brightest_pixel(image, hit)
  (x, y) = image.shape.position(peak)
  table_row(["{number}", "{x + 1}", "{y + 1}", "{hit.pixels.size}", "{image.pixels[peak]}"])
}

fn peak_position(image: Image, hit: Hit) -> Text {
  (x, y) = image.shape.position(brightest_pixel(image, hit))
  "{x + 1},{y + 1}"
}

fn brightest_pixel(image: Image, hit: Hit) -> Size {
  hit.pixels.max_by(pixel => image.pixels[pixel]) else panic("a hit has pixels")
}

fn table_row(cells: [Text]) -> Text { cells.map(cell => cell.pad_start(7)).join(" ") + "\n" }

fn pixels(count: Int) -> Text {
  claim result == counted(count, "pixel")

  if count == 1 { "1 pixel" } else { "{count} pixels" }
}

fn pixels_in_hits(pixel_count: Int, hit_count: Int) -> Text {
  claim result == counted(pixel_count, "pixel") + " in " + counted(hit_count, "hit")

  "{pixels(pixel_count)} in {hit_count} {if hit_count == 1 { "hit" } else { "hits" }}"
}

// Keeps three significant digits, or all of the whole part. Images come in any units.
fn rounded(value: F64) -> Text {
  if value == 0.0 { return "0" }
  value.to_fixed((2.0 - value.abs().log10().floor()).to_int_clamped(0, 50))
}
