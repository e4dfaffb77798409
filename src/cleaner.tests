import random
import ./header
import ./profile { Axis }
import ./scenes {
  weaken, Optics, Star, add, add_block, add_sharper_in, add_star, add_trail, camera_file, color_sky,
  empty_sky, expose, struck_field, struck_mosaic,
}

const usual = Settings { threshold: 5.0 }

test "hits are filled with sky, and a second cleaning changes nothing" {
  var file = camera_file(struck_field())
  findings = clean(edit file, usual)
  expect findings.hits.map(hit => hit.pixels.size) == [1, 5]

  for index, level in fits.decode(file).image.pixels {
    if findings.mask[index] {
      expect level.is_near(100.0, 15.0)
    } else {
      expect level == findings.exposure.image.pixels[index]
    }
  }

  once = copy file
  expect clean(edit file, usual).hits == []
  expect file == once
}

test "a tracked asteroid is kept, though it's sharper than the trailed stars" {
  (dx, dy) = each((1.0, 0.0), (0.7, 0.7))
  var image = empty_sky(128, 64)
  for k in 0..40 {
    (start, along) = (F64(10 + k / 8 * 24), F64(k % 8))
    add_star(edit image, Star {
      x: start + dx * along,
      y: 12.0 + dy * along,
      peak: 900.0,
      fwhm: 3.0,
    })
  }

  add_star(edit image, Star {
    x: 64.0 + each(0.0, 0.5),
    y: 44.5,
    peak: 5e4,
    fwhm: 3.0,
    optics: :moffat,
  })

  add(edit image, 20, 44, 900.0)
  var file = camera_file(expose(image, 1, limit: 1.5))
  expect clean(edit file, usual).hits == [Hit { pixels: [image.shape.index(20, 44)] }]
}

test "sharp stars are kept though a wider meteor crosses the frame" {
  var image = empty_sky(160, 160)
  for k in 0..5 {
    add_star(edit image, Star { x: F64(70 + 16 * k), y: 12.0, peak: 3000.0, fwhm: 1.5 })
  }

  add_trail(edit image, Star { x: 80.0, y: 80.0, peak: 3000.0, fwhm: 4.0 }, 0.8)
  var file = camera_file(expose(image, 1))
  expect clean(edit file, usual).hits.size == 0
}

test "a mosaic's hits are filled with their own color's sky, whichever pattern is named" {
  original = camera_file(struck_mosaic(4.0))
  var file = copy original, other = copy original
  findings = clean(edit file, Settings { ..usual, sensor: :color(:rggb) })
  expect findings.hits.map(hit => hit.pixels.size) == [10]
  for index, level in fits.decode(file).image.pixels {
    sky = scenes.color_skies[findings.exposure.image.shape.place(index)]
    if findings.mask[index] { expect level.is_near(sky, 14.0) }
  }

  expect clean(edit other, Settings { ..usual, sensor: :color(each(Pattern.all)) }).mask
    == findings.mask
  expect other == file
}

test "a mosaic is refused if its stars are measured at under 2.4 pixels" {
  settings = Settings { ..usual, sensor: :color(:rggb) }
  var sharp = camera_file(struck_mosaic(each(1.5, 2.0, 2.3)))
  var wide = camera_file(struck_mosaic(2.5))
  expect clean(edit sharp, settings) fails Refusal.too_sharp(none)
  expect clean(edit wide, settings) succeeds
}

// The tracks are packed, so that small hits are often among the nearest pixels to a larger one.
test "small hits stay, and the rest are masked and filled just as they would have been" (
  seed: u32,
) {
  var rng = random.new(seed), image = expose(empty_sky(40, 40), seed)
  for _ in 0..50 {
    (x, y, dx, dy) = (rng.below(40), rng.below(40), rng.below(2), rng.below(3) - 1)
    for step in 0..1 + rng.below(4) { add(edit image, x + step * dx, y + step * dy, 3000.0) }
  }

  original = camera_file(image)
  settings = Settings { ..usual, fwhm: 5.0, sensor: each(Sensor.monochrome, :color(:rggb)) }
  var all_filled = copy original
  found = clean(edit all_filled, settings).hits

  min_pixels = each(2, 3, 6, 1000)
  var file = copy original
  findings = clean(edit file, Settings { ..settings, min_pixels })
  expect findings.hits == found.filter(hit => hit.pixels.size >= min_pixels)
  expect findings.left_alone == found.filter(hit => hit.pixels.size < min_pixels)

  var expected = copy original, mask = List.filled(40 * 40, false)
  for pixel in findings.hits.flat_map(hit => hit.pixels) {
    mask[pixel] = true
    expected.store_be16(2880 + 2 * pixel, all_filled.load_be16(2880 + 2 * pixel))
  }

  expect findings.mask == mask and file == expected
}

test "an image with no room for a 3x3 window is refused" {
  var file = camera_file(empty_sky(2, 2))
  expect clean(edit file, usual) fails Refusal.no_sky
}

const odd_levels: [F32; 8] = [0.0, 1.0, -1.0, 1e-44, 1e30, 3.4e38, -3.4e38, F32.nan()]

fn float_header(width: Int, height: Int) -> List<u8> {
  header.encode([
    ("SIMPLE", "T"),
    ("BITPIX", "-32"),
    ("NAXIS", "2"),
    ("NAXIS1", "{width}"),
    ("NAXIS2", "{height}"),
  ])
}

test "no pixel values or settings make it panic" (seed: u32, fwhm: Fwhm?) {
  var rng = random.new(seed)
  (width, height) = (1 + rng.below(14), 1 + rng.below(14))
  var file = float_header(width, height)
  oddness = rng.float().powi(2)
  for _ in 0..width * height {
    level = if rng.chance(oddness) { odd_levels[rng.below(8)] } else { F32(rng.normal()) }
    file.put_be32(level.bits())
  }

  findings = clean(edit file, Settings { fwhm, threshold: each(1e-9, 5.0) }) catch _ { return }
  for hit in findings.hits {
    expect hit.pixels.all(pixel => findings.exposure.image.pixels[pixel].is_finite())
  }
}

test "no pixel values make it panic where weak lines cross" (seed: u32, fwhm: Fwhm) {
  var rng = random.new(seed), file = float_header(32, 24)
  (column, row) = (rng.below(32), rng.below(24))
  for index in 0..32 * 24 {
    sky = if index % 32 == column or index / 32 == row { 30.0 } else { 100.0 }
    level = if rng.chance(0.02) { odd_levels[rng.below(8)] } else { F32(sky + rng.normal()) }
    file.put_be32(level.bits())
  }

  findings = clean(edit file, Settings { ..usual, fwhm })
  for hit in findings.hits {
    expect hit.pixels.all(pixel => findings.exposure.image.pixels[pixel].is_finite())
  }
}

test "no pixel values or settings make it panic on a mosaic" (seed: u32, fwhm: Fwhm?) {
  var rng = random.new(seed)
  (width, height) = (1 + rng.below(40), 1 + rng.below(40))
  (column, row, oddness) = (rng.below(40), rng.below(40), rng.float().powi(3))
  var file = float_header(width, height)
  for index in 0..width * height {
    sky = if index % width == column or index / width == row { 30.0 } else { 100.0 }
    level = if rng.chance(oddness) { odd_levels[rng.below(8)] } else { F32(sky + rng.normal()) }
    file.put_be32(level.bits())
  }

  settings = Settings { fwhm, threshold: each(1e-9, 5.0), sensor: :color(:rggb) }
  findings = clean(edit file, settings) catch _ { return }
  for hit in findings.hits {
    expect hit.pixels.all(pixel => findings.exposure.image.pixels[pixel].is_finite())
  }
}

test "no star loses any light, whichever color focuses best" (seed: u32, optics: Optics) {
  var rng = random.new(seed), image = color_sky(128, 96)
  choices: List<List<Int>> = [[0], [1], [2], [3], [0, 3], [1, 2]]
  places = choices[rng.below(choices.size)]
  fwhm = 2.7 + 2.0 * rng.float()
  (blur, color) = (1.0 + rng.float(), (2.0 * rng.float() - 1.0).exp2())
  for k in 0..12 {
    (x, y) = (F64(15 + k % 4 * 32) + 2.0 * rng.float(), F64(15 + k / 4 * 32) + 2.0 * rng.float())
    sharper = Star { x, y, peak: 3000.0 * (3.0 * rng.float()).exp2(), fwhm, optics }
    star = Star { ..sharper, peak: color * sharper.peak / (blur * blur), fwhm: blur * fwhm }
    add_sharper_in(edit image, places, star, sharper)
  }

  var file = camera_file(expose(image, seed, limit: 2.0))
  findings = clean(edit file, Settings { ..usual, sensor: :color(:rggb) })
  expect findings.hits == []
  expect F64(findings.star_width.fwhm()).is_near(fwhm, 0.25 * fwhm)
}

test "a mosaic is refused if its sharpest color is under 2.4 pixels, unless --fwhm is given" {
  var image = color_sky(96, 96)
  (place, fwhm) = (each(0, 3), each(1.6, 2.2))
  for k in 0..4 {
    star = Star { x: 16.0 + 21.0 * F64(k), y: 48.0, peak: 8000.0, fwhm: 4.0 }
    add_sharper_in(edit image, [place], star, Star { ..star, peak: 30_000.0, fwhm })
  }

  settings = Settings { ..usual, sensor: :color(:rggb) }
  var file = camera_file(expose(image, 1))
  expect clean(edit file, settings) fails Refusal.too_sharp(none)
  expect clean(edit file, Settings { ..settings, fwhm: 4.0 }).star_width == :given(4.0)
}

test "every hit is filled with sky, whatever weak or dead lines it's among" (seed: u32) {
  var rng = random.new(seed)
  sensor = each(Sensor.monochrome, :color(:rggb))
  skies: [F32; 4] = if sensor is :monochrome { [900.0; 4] } else { [900.0, 1600.0, 1600.0, 625.0] }
  sky = color_sky(96, 96, skies)

  // Bands cross at (40, 40), with thick hits in the corners that they make and along them.
  var image = copy sky
  (count, share) = (1 + rng.below(4), max(rng.float() - 0.5, 0.0))
  for (x, y) in [(38, 38), (40 + count, 40 + count), (38, 10 + rng.below(9)), (70, 40 + count)] {
    add_block(edit image, x, y, 2, 2, 9000.0)
  }

  for axis in Axis.all {
    for line in 40..40 + count { weaken(edit image, axis, line, share) }
  }

  var file = camera_file(expose(image, seed, limit: 2.0))
  findings = clean(edit file, Settings { ..usual, fwhm: 6.0, sensor })
  expect findings.hits.size >= 2
  for index, level in fits.decode(file).image.pixels {
    if findings.mask[index] { expect level.is_near(sky.pixels[index], 81.0) }
  }
}
