// Stars are kept where dead columns cut them, and the sky beside a track isn't taken for one.
import random
import ./image { Image, Shape, blank }
import ./measures { expect_exactly_flagged, flagged }
import ./scenes {
  Optics, Star, add, add_block, add_even_noise, add_star, empty_sky, expose, positions_where,
  track_through,
}

fn with_dead_columns(scene: Image, count: Int, noise_limit: F64 = 2.5) -> Image {
  var image = expose(scene, 1, noise_limit)
  for y in 0..image.shape.height {
    for x in 20..20 + count { image.pixels[image.shape.index(x, y)] = 0.0 }
  }

  image
}

test "a star is kept though a column that reads zero runs through it" {
  fwhm = each(1.5, 2.5, 3.4, 5.0)
  var image = Image.filled(Shape { width: 40, height: 40 }, each(10.0, 100.0, 1000.0))
  add_star(edit image, Star { x: 20.0 - each(0.0, 1.0, 2.3), y: 20.0, peak: each(2e3, 5e4), fwhm })
  expect flagged(with_dead_columns(image, 1), fwhm) == []
}

test "a star is kept wherever such a column cuts it" (seed: u32, optics: Optics) {
  var rng = random.new(seed)
  fwhm = 1.2 + 5.0 * rng.float().powi(2)
  var image = Image.filled(Shape { width: 40, height: 40 }, F32(10.0 * (7.0 * rng.float()).exp2()))
  add_star(edit image, Star {
    x: 16.0 + 4.0 * rng.float(),
    y: 20.0 + rng.float(),
    peak: 300.0 * (8.0 * rng.float()).exp2(),
    fwhm,
    optics,
  })

  expect flagged(with_dead_columns(image, 1), fwhm) == []
}

test "a star's faint wing is kept beside such a column on a dark sky" {
  var image = Image.filled(Shape { width: 40, height: 40 }, 10.58)
  add_star(edit image, Star { x: 19.92, y: 20.63, peak: 70_170.0, fwhm: 1.8 })
  expect flagged(with_dead_columns(image, 1), 1.8) == []
}

test "the wing that such a column cuts from a wide star isn't taken for a track" {
  var image = Image.filled(Shape { width: 40, height: 40 }, 10.292214)
  add_star(edit image, Star { x: 16.14018, y: 20.8672, peak: 558.7768, fwhm: 6.010625 })
  expect flagged(with_dead_columns(image, 1), 6.010625) == []
}

// On a dark sky the column reads much as the sky does, so only the star's light gives it away.
fn expect_stars_along_column_kept(seed: Int, optics: Optics) {
  var rng = random.new(seed)
  fwhm = 1.2 + 2.0 * rng.float()
  var image = Image.filled(Shape { width: 40, height: 400 }, F32(4.0 + 16.0 * rng.float()))
  for y in 10..400 by 20 {
    add_star(edit image, Star {
      x: 19.5 + rng.float(),
      y: F64(y) + rng.float(),
      peak: 300.0 * (8.0 * rng.float()).exp2(),
      fwhm,
      optics,
    })
  }

  // On so dark a sky, more noise would now and then make a real spike on a star's wing.
  image = with_dead_columns(image, 1, noise_limit: 1.5)
  expect flagged(image, fwhm) == []
  for edit pixel in image.pixels { pixel = min(pixel, 255.0) }
  expect flagged(image, fwhm) == []
}

test "every star along such a column is kept, however dark the sky is" (seed: u32, optics: Optics) {
  expect_stars_along_column_kept(seed, optics)
}

test "the rim that such a column cuts from a saturated star isn't taken for a track" {
  expect_stars_along_column_kept(each(566, 794_679_265), :gaussian)
}

test "a hit is masked right up to such a column" {
  length = each(1, 8)
  var image = empty_sky(40, 40)
  add_block(edit image, 21, 20, length, 1, 900.0)
  expect flagged(with_dead_columns(image, 1, noise_limit: 1.3), 3.0)
    == track_through(21.0, 20.0, 0.0, 0, length - 1)
}

test "a star is kept though a band that's darker than the sky cuts it" {
  fwhm = each(1.5, 2.5, 3.4, 5.0)
  var image = Image.filled(Shape { width: 64, height: 40 }, each(100.0, 1000.0))
  add_star(edit image, Star { x: 20.0 - each(0.0, 1.3), y: 20.0, peak: each(2e3, 5e4), fwhm })
  expect flagged(with_dead_columns(image, each(2, 12)), fwhm) == []
}

test "the pieces of a hard-edged spot aren't taken for tracks that run side by side" {
  (width, height) = each((3, 3), (4, 4), (5, 9))
  var image = Image.filled(Shape { width: 40, height: 40 }, 4.0)
  add_block(edit image, 19, 15, width, height, 3000.0)
  expect flagged(with_dead_columns(image, 1, noise_limit: 1.3), 3.0) == []
}

test "the sky in the corners of a stepped track isn't taken for dead pixels" {
  expect_exactly_flagged(empty_sky(64, 64), 3.0, (edit image) => {
    for k in 0..20 { add(edit image, 20 + (k + 1) / 2, 30 + k / 2, 900.0) }
  })
}

test "the sky between a track and a very bright star isn't taken for a dead column" {
  var scene = empty_sky(64, 64)
  add_star(edit scene, Star { x: 32.0, y: 32.0, peak: 4e5, fwhm: 2.5 })
  expect_exactly_flagged(scene, 2.5, (edit image) => add_block(edit image, 38, 30, 1, 5, 900.0))
}

test "a track is found one pixel in from the frame's edge" {
  expect_exactly_flagged(
    empty_sky(64, 64),
    3.0,
    (edit image) => add_block(edit image, 1, 20, 1, 15, 900.0),
  )
}

test "two tracks are found though there's only one line of sky between them" {
  expect_exactly_flagged(empty_sky(64, 64), 3.0, (edit image) => {
    for x in [30, 32] { add_block(edit image, x, 20, 1, 15, 900.0) }
  })
}

type Neighbor = frame_edge | blank_line | other_track

test "a thin track is found whatever lies beyond the sky beside it" (seed: u32, beyond: Neighbor) {
  var rng = random.new(seed), image = empty_sky(48, 48)
  (fwhm, light) = (2.5 + 3.0 * rng.float(), 600.0 * (5.0 * rng.float()).exp2())
  (gap, length) = (1 + rng.below(3), 4 + rng.below(25))
  line = if beyond is :frame_edge { gap } else { 20 }

  // Places are counted across the track and along it, so that it can face any side of the frame.
  (is_mirrored, is_turned) = (rng.chance(0.5), rng.chance(0.5))
  pixels = List.filled_by(48 * 48, place => {
    across = if is_mirrored { 47 - place / 48 } else { place / 48 }
    if is_turned { 48 * across + place % 48 } else { 48 * (place % 48) + across }
  })

  add_even_noise(edit image, edit rng, 10.0)
  for along in 0..48 {
    (own, other) = (pixels[48 * line + along], pixels[48 * max(line - gap - 1, 0) + along])
    if beyond is :blank_line { image.pixels[other] = blank }
    if 10 <= along < 10 + length {
      image.pixels[own] += F32(light)
      if beyond is :other_track { image.pixels[other] += F32(light) }
    }
  }

  expect flagged(image, fwhm)
    == positions_where(image, index => 500.0 < image.pixels[index] < blank)
}
