import random
import ./filters
import ./measures { noise_of }
import ./scenes { Moon, Star, add, add_block, add_moon, add_star, empty_sky, expose, star_field }

test "the sky's noise is measured despite hits and blanks" {
  var image = expose(empty_sky(192, 192), each(1..4))
  for k in 0..60 {
    add(edit image, k * 37 % 192, k * 3, 5000.0)
    image.pixels[k * 601] = blank
  }

  noise = noise_of(image)
  expect noise.typical.sky.is_near(100.0, 1.0)
  expect noise.typical.deviation.is_near(10.0, 0.7)
  expect not noise.is_sky_clipped
}

test "bright stars aren't taken for noise" {
  noise = noise_of(expose(star_field(6.0), 1))
  expect noise.tile_at(each(0, 95), each(0, 95)).deviation.is_near(10.0, 2.0)
}

test "a brighter part of the sky has more noise" {
  var image = empty_sky(192, 64)
  for y in 0..64 {
    for x in 128..192 { add(edit image, x, y, 1500.0) }
  }

  noise = noise_of(expose(image, 1))
  expect noise.at(10, 10, 100.0).is_near(10.0, 1.5)
  expect noise.at(150, 10, 1600.0).is_near(40.0, 6.0)
}

test "the photon noise of a galaxy is measured, in any units" {
  unit = each(F32(1), 16.0, 1e-20)
  var image = empty_sky(192, 192)
  add_star(edit image, Star { x: 96.0, y: 96.0, peak: 2400.0, fwhm: 20.0 })
  image = expose(image, 1)
  for edit pixel in image.pixels { pixel *= unit }

  noise = noise_of(image, step: 0.0)
  expect (noise.at(96, 96, 2500.0 * unit) / unit).is_near(50.0, 12.0)
}

test "padding doesn't hide the noise beside it" {
  var image = expose(empty_sky(320, 64), 1)
  for index, edit pixel in image.pixels {
    if index % 320 < 250 { pixel = 0.0 }
  }

  expect noise_of(image).tile_at(252, 10).deviation.is_near(10.0, 1.5)
}

test "padding doesn't hide the photon noise of a galaxy" {
  var image = empty_sky(192, 384)
  add_star(edit image, Star { x: 160.0, y: 96.0, peak: 2400.0, fwhm: 12.0 })
  image = expose(image, 1)
  for index, edit pixel in image.pixels {
    if index % 192 < 40 { pixel = 0.0 }
  }

  expect noise_of(image).at(160, 96, 2500.0) > 35.0  // It's really 50.
}

test "no dark border makes a bright object seem quiet" (seed: u32) {
  var rng = random.new(seed), image = empty_sky(256, 256)
  add_star(edit image, Star { x: 160.0, y: 160.0, peak: 2400.0, fwhm: 8.0 + 8.0 * rng.float() })
  without_border = noise_of(expose(image, seed)).at(160, 160, 2500.0)
  (depth, darkness) = (rng.below(100), if rng.chance(0.5) { 0.0 } else { 0.5 * rng.float() })
  (is_left, is_top) = (rng.chance(0.7), rng.chance(0.7))
  for index, edit pixel in image.pixels {
    (x, y) = image.shape.position(index)
    if (is_left and x < depth) or (is_top and y < depth) { pixel *= F32(darkness) }
  }

  expect noise_of(expose(image, seed)).at(160, 160, 2500.0) > 0.7 * without_border
}

fn expect_quiet_sky_by_moon(seed: Int) {
  var rng = random.new(seed), image = empty_sky(128 + rng.below(128), 128 + rng.below(64))
  (x, y) = (40.0 + 48.0 * rng.float(), 40.0 + 48.0 * rng.float())
  (radius, light) = (20.0 + 40.0 * rng.float(), 500.0 * (6.0 * rng.float()).exp2())
  add_moon(edit image, edit rng, Moon { x, y, radius, light, texture: 0.0 })
  noise = noise_of(expose(image, seed))
  for index in 0..image.pixels.size by 7 {
    (column, row) = image.shape.position(index)
    if (F64(column) - x).hypot(F64(row) - y) >= radius + 10.0 {
      expect 7.0 < noise.at(column, row, 100.0) < 22.0  // It's really 10.
    }
  }
}

test "no Moon makes the bare sky seem noisy, ten pixels or more from its limb" (seed: u32) {
  expect_quiet_sky_by_moon(seed)
}

test "that holds in a corner that the Moon cuts off, and where its limb fades slowly" {
  expect_quiet_sky_by_moon(each(167, 601, 1661, 2063, 2879))
}

test "the sky doesn't make the Moon seem quiet where they share a tile" {
  var image = empty_sky(192, 64)
  add_block(edit image, 0, 0, each(36, 40), 64, 2400.0)
  expect noise_of(expose(image, 1)).at(10, 10, 2500.0) > 45.0  // It's really 50.
}

test "a sky without noise is noticed, and still has its rounding error" {
  noise = noise_of(empty_sky(20, 20))
  expect noise.is_sky_clipped
  expect noise.at(5, 5, 100.0) == 0.5
}

test "there's no noise to measure without a pixel that has four known neighbors" {
  image = each(empty_sky(2, 50), Image.filled(empty_sky(9, 9).shape, blank))
  expect measure(image, filters.smoothed(image), 1.0) is none
}

test "a row's noise is that of each of its pixels" {
  noise = noise_of(expose(empty_sky(150, 70), 1))
  levels = List.filled_by(150, x => F32(x * 7))
  var out = List.filled(150, F32(0))
  noise.of_row(66, levels, edit out)
  expect out == List.filled_by(150, x => noise.at(x, 66, levels[x]))
}
