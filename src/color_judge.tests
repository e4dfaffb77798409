import random
import ./image { Image, blank }
import ./measures { flagged_in_mosaic }
import ./scenes {
  Optics, Star, add, add_block, add_disk, add_moon_and_track, add_star, add_tinted, any_angle,
  any_heading_across, any_tint, color_sky, any_part_around, expose, positions_where, track_through,
  weaken, weaken_part, with_even_noise,
}

test "a star is kept whatever its color or brightness" (seed: u32, optics: Optics) {
  var rng = random.new(seed), image = color_sky(64 + rng.below(2), 64 + rng.below(2))
  fwhm = 2.4 + 6.0 * rng.float().powi(2)
  star = Star {
    x: -2.0 + 24.0 * rng.float(),
    y: -2.0 + 24.0 * rng.float(),
    peak: 30.0 * (20.0 * rng.float()).exp2(),
    fwhm: fwhm * (0.9 + 0.4 * rng.float()),
    optics,
  }

  add_tinted(edit image, any_tint(edit rng), (edit light) => add_star(edit light, star))
  image = expose(image, seed, limit: 2.5)
  expect flagged_in_mosaic(image, fwhm) == []
  for edit pixel in image.pixels { pixel = min(pixel, 4095.0) }
  expect flagged_in_mosaic(image, fwhm) == []
}

test "a star of any color is kept on weak lines that only green shows" (seed: u32, axis: Axis) {
  var rng = random.new(seed), image = color_sky(96, 96, [16.0, 400.0, 400.0, 16.0])
  (fwhm, first, share) = (2.4 + 4.0 * rng.float(), 40 + rng.below(2), 0.5 * rng.float())
  star = Star {
    x: 39.0 + 6.0 * rng.float(),
    y: 39.0 + 6.0 * rng.float(),
    peak: 100.0 * (9.0 * rng.float()).exp2(),
    fwhm,
  }

  add_tinted(edit image, any_tint(edit rng), (edit light) => add_star(edit light, star))
  for line in first..=first + rng.below(4) { weaken(edit image, axis, line, share) }
  expect flagged_in_mosaic(expose(image, seed, limit: 2.0), fwhm) == []
}

test "a star of any color is kept wherever its lines' weak part starts and ends" (
  seed: u32,
  axis: Axis,
) {
  var rng = random.new(seed), image = color_sky(200, 200, [16.0, 400.0, 400.0, 16.0])
  (fwhm, first, share) = (2.4 + 4.0 * rng.float(), 40 + rng.below(2), 0.5 * rng.float())
  (across, along) = (39.0 + 6.0 * rng.float(), rng.below(200))
  (x, y) = if axis is :column { (across, F64(along)) } else { (F64(along), across) }
  star = Star { x, y, peak: 100.0 * (9.0 * rng.float()).exp2(), fwhm }
  add_tinted(edit image, any_tint(edit rng), (edit light) => add_star(edit light, star))

  (start, end) = any_part_around(edit rng, along, star.radius_above(400.0), 48, 200)
  for line in first..=first + rng.below(4) {
    weaken_part(edit image, axis, line, start, end, share)
  }

  expect flagged_in_mosaic(expose(image, seed, limit: 2.0), fwhm) == []
}

test "a thin track is masked in every color, in any direction" (seed: u32) {
  var rng = random.new(seed), image = with_even_noise(color_sky(63, 65), seed)
  (fwhm, light) = (3.0 + 5.0 * rng.float().powi(2), 1200.0 * (5.0 * rng.float()).exp2())
  (x, y) = (30.0 + 2.0 * rng.float(), 30.0 + 2.0 * rng.float())
  track = track_through(x, y, any_angle(edit rng), 0, rng.below(20))
  for (column, row) in track { add(edit image, column, row, light) }
  expect flagged_in_mosaic(image, fwhm).sorted() == track.sorted()
}

test "a thin track is found twenty pixels or more from any Moon, which is untouched" (seed: u32) {
  var rng = random.new(seed), image = color_sky(128 + rng.below(192), 128 + rng.below(192))
  track = add_moon_and_track(edit image, edit rng, 20.0)
  expect flagged_in_mosaic(image, 4.0 + 2.0 * rng.float()).sorted() == track.sorted()
}

test "a hit is judged by its own color's noise" {
  var image = expose(color_sky(64, 64, [9.0, 2500.0, 2500.0, 9.0]), 1, limit: 1.3)
  for x in [20, 41] { add(edit image, x, 20, 80.0) }
  expect flagged_in_mosaic(image, 6.0) == [(20, 20)]
}

test "a faint pixel is traced if it touches a hit, but not if it's two pixels away" {
  var image = with_even_noise(color_sky(64, 64), 1)
  add(edit image, 30, 30, 2000.0)
  image.pixels[image.shape.index(31, 30)] = 196.0 + 50.0
  image.pixels[image.shape.index(30, 32)] = 100.0 + 50.0
  expect flagged_in_mosaic(image, 8.0) == [(30, 30), (31, 30)]
}

test "a thin track is masked on bare sky, whatever colored star it touches" (seed: u32) {
  var rng = random.new(seed), image = with_even_noise(color_sky(80, 80), seed)
  (fwhm, light) = (4.0 + 3.0 * rng.float(), 1000.0 * (4.0 * rng.float()).exp2())
  peak = light * (8.0 * rng.float().powi(2) - 1.0).exp2()
  star = Star { x: 40.0 + 2.0 * rng.float(), y: 40.0 + 2.0 * rng.float(), peak, fwhm }
  add_tinted(edit image, any_tint(edit rng), (edit layer) => add_star(edit layer, star))

  track = track_through(star.x, star.y, any_angle(edit rng), -20 * rng.below(2), 20)
  for (x, y) in track { add(edit image, x, y, light) }

  // Beyond this, the star's light is lost in the noise.
  radius = 0.5 * fwhm * (peak / 10.0).log2().sqrt()
  bare = track.filter(((x, y)) => (F64(x) - star.x).hypot(F64(y) - star.y) > radius)
  found = flagged_in_mosaic(image, fwhm)
  expect bare.filter(pixel => not found.has(pixel)) == []
  expect found.filter(pixel => not track.has(pixel)) == []
}

test "a thin track is masked right up to a weak line, where its pixels stay" (seed: u32) {
  var rng = random.new(seed), image = color_sky(96, 96, [400.0, 900.0, 900.0, 300.0])
  (fwhm, line) = (3.0 + 4.0 * rng.float(), 40 + rng.below(2))
  heading = any_heading_across(edit rng)
  track = track_through(F64(line), 40.0 + 2.0 * rng.float(), heading, -14, 14 * rng.below(2))
  for (x, y) in track { add(edit image, x, y, 3000.0) }
  weaken(edit image, :column, line, 0.3)
  expect flagged_in_mosaic(with_even_noise(image, seed), fwhm).sorted()
    == track.filter(((x, _)) => x != line).sorted()
}

// A square or a disk that's as wide as the stars, or a wider disk that lies anywhere.
fn add_wide_spot(edit image: Image, edit rng: random.Rng, width: Int, light: F64) {
  (x, y) = (30 + rng.below(2), 30 + rng.below(2))
  match rng.below(3) {
    0 => add_block(edit image, x - width / 2, y - width / 2, width, width, light)
    1 => add_disk(edit image, F64(x), F64(y), F64(width), light)
    else => {
      diameter = F64(width + 1) + 6.0 * rng.float().powi(2)
      add_disk(edit image, F64(x) + rng.float(), F64(y) + rng.float(), diameter, light)
    }
  }
}

// A spot of under five pixels may light only one or two of a pure color, and is then just like
// hits.
fn sky_with_wide_spot(edit rng: random.Rng, width: Int, light: F64) -> Image {
  var image = color_sky(64, 64), tint = any_tint(edit rng)
  if width < 5 {
    for edit share in tint { share = max(share, 0.2) }
  }

  add_tinted(edit image, tint, (edit layer) => add_wide_spot(edit layer, edit rng, width, light))
  image
}

test "a hard-edged spot is kept whatever its color or brightness" (seed: u32) {
  var rng = random.new(seed)
  width = 3 + each(0, 1, 2, 3, 4 + rng.below(14))
  scene = sky_with_wide_spot(edit rng, width, 200.0 * (12.0 * rng.float()).exp2())
  expect flagged_in_mosaic(with_even_noise(scene, seed), F64(width)) == []
}

test "a small spot of pure colors is kept if it lights more than one row and one column" {
  (red, green, blue) = (F32(each(0, 1)), F32(each(0, 1)), F32(each(0, 1)))
  (width, x, y) = (each(3, 4), each(15, 16), each(15, 16))
  is_round = each(false, true)
  var image = with_even_noise(color_sky(32, 32), 1)
  add_tinted(edit image, [red, green, green, blue], (edit layer) => {
    if is_round {
      add_disk(edit layer, F64(x), F64(y), F64(width), 6e4)
    } else {
      add_block(edit layer, x, y, width, width, 6e4)
    }
  })

  lit = positions_where(image, index => image.pixels[index] > 1000.0)
  if lit.any(pixel => pixel.0 != lit[0].0) and lit.any(pixel => pixel.1 != lit[0].1) {
    expect flagged_in_mosaic(image, F64(width)) == []
  }
}

fn expect_crossed_spot_kept(seed: Int) {
  var rng = random.new(seed)
  (width, light) = (3 + rng.below(6), 16_000.0 * (4.0 * rng.float()).exp2())
  var image = with_even_noise(sky_with_wide_spot(edit rng, width, light), seed)
  (x, y) = (31.0 + F64(width) * (rng.float() - 0.5), 31.0 + F64(width) * (rng.float() - 0.5))
  track = track_through(x, y, any_angle(edit rng), -rng.below(20), 20)
  charge = light * (8.0 * rng.float() - 4.0).exp2()
  for (column, row) in track { add(edit image, column, row, charge) }

  found = flagged_in_mosaic(image, F64(width))
  expect found.filter(pixel => not track.has(pixel)) == []
  expect found.has(track[track.size - 1])
}

test "a hard-edged spot of any color is kept though a track crosses it" (seed: u32) {
  expect_crossed_spot_kept(seed)
}

test "neither that track nor the spot's faint colors are taken for leaked charge" {
  expect_crossed_spot_kept(each(6582, 7938, 21_586))
}

test "a hard-edged spot of any color is kept though a weak or a blank line cuts it" (seed: u32) {
  var rng = random.new(seed)
  (width, line) = (3 + rng.below(6), 29 + rng.below(4))
  var scene = sky_with_wide_spot(edit rng, width, 4000.0 * (6.0 * rng.float()).exp2())
  if each(true, false) {
    weaken(edit scene, :column, line, 0.1 + 0.4 * rng.float())
  } else {
    add_block(edit scene, line, 0, 1, 64, blank)
  }

  expect flagged_in_mosaic(with_even_noise(scene, seed), F64(width)) == []
}

test "a thick hit is masked if it's narrower than the stars" {
  (width, height, fwhm) = each((2, 2, 3.0), (15, 2, 3.0), (15, 2, 4.0), (3, 3, 5.0), (15, 4, 6.0))
  var image = with_even_noise(color_sky(64, 64), 1)
  add_block(edit image, each(20, 21), each(30, 31), width, height, 3000.0)
  expect flagged_in_mosaic(image, fwhm)
    == positions_where(image, index => image.pixels[index] > 1000.0)
}

test "a hit's leaked charge doesn't make it a colored spot" {
  length = each(1, 10)
  var image = with_even_noise(color_sky(64, 64), 1)
  add_block(edit image, 19, 29, length + 2, 3, 400.0)
  add_block(edit image, 20, 30, length, 1, 4000.0)
  found = flagged_in_mosaic(image, each(3.0, 4.0, 6.0))
  for x in 20..20 + length { expect found.has((x, 30)) }
}

test "a track is found though it leaks a fifth of its height to each side" {
  var image = with_even_noise(color_sky(64, 64), 1)
  add_block(edit image, 19, 29, 12, 3, 800.0)
  add_block(edit image, 20, 30, 10, 1, 3200.0)
  found = flagged_in_mosaic(image, each(3.0, 4.0))
  for x in 20..30 { expect found.has((x, 30)) }
}

test "a hard-edged bar that's as wide as the stars isn't taken for such a track" (seed: u32) {
  var rng = random.new(seed), image = color_sky(64, 64), tint = any_tint(edit rng)
  for edit share in tint { share = max(share, 0.2) }
  (width, left, top) = (3 + rng.below(3), 30 + rng.below(2), 30 + rng.below(2))
  length = width + rng.below(8)
  add_tinted(edit image, tint, (edit layer) => add_block(edit layer, left, top, width, length, 4e3))
  expect flagged_in_mosaic(with_even_noise(image, seed), F64(width)) == []
}
