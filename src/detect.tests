import random
import ./image { Image, blank }
import ./measures { flagged, plane_of }
import ./profile { Axis }
import ./scenes {
  Optics, Star, add, add_block, add_disk, add_even_noise, add_moon_and_track, add_star, any_angle,
  any_heading_across, empty_sky, expose, nearest_pixel, any_part_around, positions_where, sky_level,
  star_field, track_through, weaken, weaken_part,
}
import ./weak_lines { length_along }

// Expects the mask to cover just what `draw` adds. The noise is kept low, since a spike that's
// beside a hit would rightly be masked with it.
fn expect_exact_mask(scene: Image, fwhm: F64, draw: fn(edit Image)) {
  clean = expose(scene, 1, limit: 1.3)
  var image = copy clean
  draw(edit image)
  expect flagged(image, fwhm)
    == positions_where(image, index => image.pixels[index] != clean.pixels[index])
}

test "lone pixels are found among stars, at the frame's edge and beside a blank" {
  fwhm = each(2.0, 3.0, 5.0)
  var image = expose(star_field(fwhm), 1)
  hits: List<(Size, Size)> = [(40, 0), (0, 31), (32, 32), (64, 64), (95, 66)]
  for (x, y) in hits { add(edit image, x, y, 300.0) }
  image.pixels[image.shape.index(65, 64)] = blank
  expect flagged(image, fwhm) == hits
}

test "a star is kept however bright it is, saturated or not" (seed: u32, optics: Optics) {
  var rng = random.new(seed), image = empty_sky(48, 48)
  fwhm = 1.2 + 5.0 * rng.float().powi(2)

  // It may be anywhere, even just outside the frame, and narrower or wider than most.
  add_star(edit image, Star {
    x: -2.0 + 16.0 * rng.float(),
    y: -2.0 + 16.0 * rng.float(),
    peak: 30.0 * (20.0 * rng.float()).exp2(),
    fwhm: fwhm * (0.9 + 0.4 * rng.float()),
    optics,
  })

  // Unlimited noise would sooner or later make a real 5-sigma spike, which counts as a hit.
  image = expose(image, seed, limit: 2.5)
  expect flagged(image, fwhm) == []
  for edit pixel in image.pixels { pixel = min(pixel, 4095.0) }
  expect flagged(image, fwhm) == []
}

// The claims only keep a star if none of its pixels counts as steep.
test "the claims don't permit any pixel of a star to be masked" {
  fwhm = each(1.2, 2.5, 3.4, 3.5, 4.5)
  (x, y) = each((12.0, 12.0), (12.25, 12.1), (12.5, 12.0), (12.5, 12.5))
  var image = empty_sky(24, 24)
  add_star(edit image, Star { x, y, peak: each(300.0, 1e6), fwhm, optics: each(Optics.all) })
  var whole = plane_of(image)
  whole.bridge(whole.find_weak_lines())
  judge = Judge { plane: whole, fwhm: F32(fwhm) }
  claim every pixel in 0..image.pixels.size { not judge.is_steep(pixel) }
}

test "a bright star's wing is kept where the frame cuts it" {
  var image = empty_sky(48, 48)
  add_star(edit image, Star { x: 8.1, y: 3.8, peak: 1.86e7, fwhm: 5.62, optics: :moffat })
  expect flagged(expose(image, 4617), 6.19) == []
}

test "faint stars in full noise are kept" {
  fwhm = each(1.5, 2.0, 3.0)
  var image = empty_sky(256, 256)
  for k in 0..256 {
    (x, y) = (8.0 + 16.06 * F64(k % 16), 8.0 + 16.06 * F64(k / 16))
    add_star(edit image, Star { x, y, peak: 30.0 + 0.5 * F64(k), fwhm })
  }

  expect flagged(expose(image, 1), fwhm) == []
}

test "two dark neighbors don't make a hit" {
  var image = expose(empty_sky(48, 48), 1)
  image.pixels[1000..1003].copy_from([60.0, 135.0, 60.0])
  expect flagged(image, 5.0) == []
}

test "a spot with hard edges is kept if it's as wide as the stars" {
  width = each(2, 3, 4, 6)
  var image = expose(empty_sky(48, 48), 1)
  add_block(edit image, 20, 20, width, width + each(0, 5), each(200.0, 6e4, 1e9))
  expect flagged(image, F64(width)) == []
}

fn sky_with_disk(x: F64, y: F64, diameter: F64, light: F64) -> Image {
  var image = expose(empty_sky(40, 40), 1, limit: 2.5)
  add_disk(edit image, x, y, diameter, light)
  image
}

test "a round spot with hard edges is kept, though its rim is narrow" {
  fwhm = each(2.0, 3.0, 4.0, 5.0, 6.0)
  expect flagged(sky_with_disk(20.0, 20.0, fwhm, each(200.0, 6e4, 1e9)), fwhm) == []
}

// The extra pixel makes sure that as many whole pixels are lit as the stars are wide.
test "such a spot is kept wherever it lies among the pixels" (seed: u32) {
  var rng = random.new(seed)
  fwhm = F64(2 + rng.below(5))
  diameter = fwhm + 1.0 + 3.0 * rng.float().powi(2)
  expect flagged(sky_with_disk(20.0 + rng.float(), 20.0 + rng.float(), diameter, 6e4), fwhm) == []
}

test "a round spot with hard edges is masked if it's narrower than the stars" {
  expect flagged(sky_with_disk(20.0, 20.0, 4.0, 6e4), 6.0).size == 13
}

test "a meteor's trail is kept" {
  fwhm = each(1.5, 2.5, 4.0)
  slope = each(0.0, 0.3, 1.0)
  peak = each(20.0, 2e4)
  var image = empty_sky(64, 64)
  for k in 0..80 {
    along = 0.5 * F64(k)
    add_star(edit image, Star { x: 10.0 + along, y: 12.0 + slope * along, peak, fwhm })
  }

  expect flagged(expose(image, 1), fwhm) == []
}

test "a star is kept beside the Moon's limb, or beside a dead column" {
  var image = empty_sky(64, 64)
  add_block(edit image, 0, 0, 40, 64, 30_000.0)
  add_star(edit image, Star { x: 43.0, y: 20.0, peak: 9000.0, fwhm: 2.5 })
  add_star(edit image, Star { x: 53.0 - each(0.0, 1.0, 2.0), y: 44.0, peak: 5e5, fwhm: 2.5 })
  image = expose(image, 1)
  for y in 0..64 { image.pixels[image.shape.index(54, y)] = -5000.0 }
  expect flagged(image, 2.5) == []
}

fn with_dead_columns(scene: Image, count: Int, noise_limit: F64 = 2.5) -> Image {
  var image = expose(scene, 1, noise_limit)
  for y in 0..image.shape.height {
    for x in 20..20 + count { image.pixels[image.shape.index(x, y)] = 0.0 }
  }

  image
}

test "a star is kept though a column that reads zero runs through it" {
  fwhm = each(1.5, 2.5, 3.4, 5.0)
  var image = Image.filled(Shape { width: 40, height: 40 }, each(10.0, 100.0, 1000.0))
  add_star(edit image, Star { x: 20.0 - each(0.0, 1.0, 2.3), y: 20.0, peak: each(2e3, 5e4), fwhm })
  expect flagged(with_dead_columns(image, 1), fwhm) == []
}

test "a star is kept wherever such a column cuts it" (seed: u32, optics: Optics) {
  var rng = random.new(seed)
  fwhm = 1.2 + 5.0 * rng.float().powi(2)
  var image = Image.filled(Shape { width: 40, height: 40 }, F32(10.0 * (7.0 * rng.float()).exp2()))
  add_star(edit image, Star {
    x: 16.0 + 4.0 * rng.float(),
    y: 20.0 + rng.float(),
    peak: 300.0 * (8.0 * rng.float()).exp2(),
    fwhm,
    optics,
  })

  expect flagged(with_dead_columns(image, 1), fwhm) == []
}

test "a star's faint wing is kept beside such a column on a dark sky" {
  var image = Image.filled(Shape { width: 40, height: 40 }, 10.58)
  add_star(edit image, Star { x: 19.92, y: 20.63, peak: 70_170.0, fwhm: 1.8 })
  expect flagged(with_dead_columns(image, 1), 1.8) == []
}

test "the wing that such a column cuts from a wide star isn't taken for a track" {
  var image = Image.filled(Shape { width: 40, height: 40 }, 10.292214)
  add_star(edit image, Star { x: 16.14018, y: 20.8672, peak: 558.7768, fwhm: 6.010625 })
  expect flagged(with_dead_columns(image, 1), 6.010625) == []
}

// On a dark sky the column reads much as the sky does, so only the star's light gives it away.
fn expect_stars_along_column_kept(seed: Int, optics: Optics) {
  var rng = random.new(seed)
  fwhm = 1.2 + 2.0 * rng.float()
  var image = Image.filled(Shape { width: 40, height: 400 }, F32(4.0 + 16.0 * rng.float()))
  for y in 10..400 by 20 {
    add_star(edit image, Star {
      x: 19.5 + rng.float(),
      y: F64(y) + rng.float(),
      peak: 300.0 * (8.0 * rng.float()).exp2(),
      fwhm,
      optics,
    })
  }

  // On so dark a sky, more noise would now and then make a real spike on a star's wing.
  image = with_dead_columns(image, 1, noise_limit: 1.5)
  expect flagged(image, fwhm) == []
  for edit pixel in image.pixels { pixel = min(pixel, 255.0) }
  expect flagged(image, fwhm) == []
}

test "every star along such a column is kept, however dark the sky is" (seed: u32, optics: Optics) {
  expect_stars_along_column_kept(seed, optics)
}

test "the rim that such a column cuts from a saturated star isn't taken for a track" {
  expect_stars_along_column_kept(each(566, 794_679_265), :gaussian)
}

test "a hit is masked right up to such a column" {
  length = each(1, 8)
  var image = empty_sky(40, 40)
  add_block(edit image, 21, 20, length, 1, 900.0)
  expect flagged(with_dead_columns(image, 1, noise_limit: 1.3), 3.0)
    == track_through(21.0, 20.0, 0.0, 0, length - 1)
}

test "a star is kept though a band that's darker than the sky cuts it" {
  fwhm = each(1.5, 2.5, 3.4, 5.0)
  var image = Image.filled(Shape { width: 64, height: 40 }, each(100.0, 1000.0))
  add_star(edit image, Star { x: 20.0 - each(0.0, 1.3), y: 20.0, peak: each(2e3, 5e4), fwhm })
  expect flagged(with_dead_columns(image, each(2, 12)), fwhm) == []
}

test "hits are found in the dark half of a steep gradient" {
  var scene = empty_sky(64, 64)
  for index, edit pixel in scene.pixels { pixel += F32(5 * (index % 64)) }
  expect_exact_mask(scene, 3.0, (edit image) => add_block(edit image, 5, 30, 20, 1, 900.0))
}

test "a thin track is found ten pixels or more from any Moon, which is untouched" (seed: u32) {
  var rng = random.new(2 * Int(seed) + each(0, 1))
  var image = empty_sky(64 + rng.below(128), 64 + rng.below(128))
  track = add_moon_and_track(edit image, edit rng, 10.0)
  expect flagged(image, 3.0 + 2.0 * rng.float()).sorted() == track.sorted()
}

test "the fine structure protects stars even if their width is overstated" {
  expect flagged(expose(star_field(2.0), 1), 6.0) == []
}

test "a hit is found on a galaxy, and on a star's core" {
  var image = empty_sky(128, 64)
  add_star(edit image, Star { x: 32.0, y: 32.0, peak: 2000.0, fwhm: 16.0 })
  add_star(edit image, Star { x: 96.0, y: 32.0, peak: 2000.0, fwhm: 3.0 })
  image = expose(image, 1)
  add(edit image, 35, 30, 1500.0)
  add(edit image, 96, 32, 2500.0)
  expect flagged(image, 3.0) == [(35, 30), (96, 32)]
}

test "a higher threshold leaves a faint hit alone" {
  var image = expose(empty_sky(64, 64), 1)
  add(edit image, 5, 1, 120.0)
  whole = plane_of(image)
  judge = Judge { plane: whole, fwhm: 3.0 }
  expect find_seeds(judge, 5.0) == [69]
  expect find_seeds(judge, 15.0) == []
}

test "a track is traced to its ends" {
  (dx, dy) = each((2, 0), (0, 2), (2, 2), (2, -1))
  expect_exact_mask(empty_sky(64, 64), each(2.0, 3.0, 5.0), (edit image) => {
    for k in 0..20 { add(edit image, 20 + k * dx / 2, 30 + k * dy / 2, 900.0) }
  })
}

test "the sky in the corners of a stepped track isn't taken for dead pixels" {
  expect_exact_mask(empty_sky(64, 64), 3.0, (edit image) => {
    for k in 0..20 { add(edit image, 20 + (k + 1) / 2, 30 + k / 2, 900.0) }
  })
}

test "a thick track is traced if it's narrower than the stars" {
  (thickness, fwhm) = each((2, 2.5), (2, 4.0), (3, 4.0))
  expect_exact_mask(empty_sky(64, 64), fwhm, (edit image) => {
    add_block(edit image, 20, 30, 15, thickness, 2000.0)
  })
}

test "a tail is traced where it's too faint to start a hit" {
  expect_exact_mask(empty_sky(64, 64), 3.0, (edit image) => {
    add_block(edit image, 20, 30, 8, 1, 55.0)
    add(edit image, 20, 30, 2000.0)
  })
}

test "the charge that leaks around a hit is masked with it" {
  expect_exact_mask(empty_sky(64, 64), 3.0, (edit image) => {
    add_block(edit image, 20, 29, 10, 3, 400.0)
    add_block(edit image, 20, 30, 10, 1, 4000.0)
  })
}

test "tracing doesn't spread from a hit into the star under it" {
  var scene = empty_sky(64, 64)
  add_star(edit scene, Star { x: 30.2, y: 30.0 + each(0.0, 1.4, 3.0), peak: 1000.0, fwhm: 3.0 })
  expect_exact_mask(scene, 3.0, (edit image) => add_block(edit image, 20, 30, 20, 1, 5000.0))
}

test "a thin track is masked wherever it's on bare sky, whatever star it touches" (seed: u32) {
  var rng = random.new(seed), scene = empty_sky(64, 64)
  fwhm = 2.5 + 2.5 * rng.float()
  light = 250.0 * (4.0 * rng.float()).exp2()
  peak = light * (12.0 * rng.float().powi(2) - 1.0).exp2()
  star = Star { x: 32.0 + rng.float(), y: 32.0 + rng.float(), peak, fwhm }
  add_star(edit scene, star)

  // The track crosses the circle where the star fades into the noise, head on or at any slant.
  (radius, bearing) = (0.5 * fwhm * (peak / 10.0).log2().sqrt(), any_angle(edit rng))
  track = track_through(
    star.x + radius * bearing.cos(),
    star.y + radius * bearing.sin(),
    if rng.chance(0.5) { bearing } else { any_angle(edit rng) },
    -3 - rng.below(12),
    3 + rng.below(3),
  )

  // On the star, its own curve would add to the noise, and could make a spike.
  var image = copy scene
  add_even_noise(edit image, edit rng, 10.0, below: sky_level + 10.0)

  for (x, y) in track { add(edit image, x, y, light) }
  for edit pixel in image.pixels { pixel = min(pixel, 65_535.0) }

  // There the star's light is lost in the noise, and the track stands clear of what's beside it.
  bare = track.filter(((x, y)) => {
    neighbors = scene.shape.ring(scene.shape.index(x, y), 1)
    scene.at(x, y) < sky_level + 10.0
      and neighbors.all(index => F64(scene.pixels[index] - sky_level) < 0.25 * light)
  })

  masked = flagged(image, fwhm)
  expect bare.filter(pixel => not masked.has(pixel)) == []
  expect masked.filter(pixel => not track.has(pixel)) == []
}

test "a track that's two pixels thick is found though it runs into a star" {
  (peak, left) = each((900.0, 37), (4500.0, 38), (1e6, 40))
  var scene = empty_sky(64, 64)
  add_star(edit scene, Star { x: 32.0, y: 32.0, peak, fwhm: 4.0 })
  var image = expose(scene, 1, limit: 1.3)
  add_block(edit image, 32, 32, left - 32 + 3, 2, 900.0)
  for edit pixel in image.pixels { pixel = min(pixel, 65_535.0) }
  expect flagged(image, 4.0).count(((x, _)) => x >= left) == 6
}

test "a short track across a star is found by its two ends" {
  var image = empty_sky(64, 64)
  add_star(edit image, Star { x: 32.0, y: 32.0, peak: 4250.0, fwhm: 2.5 })
  image = expose(image, 1, limit: 1.3)
  add_block(edit image, 29, 32, 7, 1, 850.0)
  expect flagged(image, 2.5) == [(29, 32), (30, 32), (34, 32), (35, 32)]
}

test "the sky between a track and a very bright star isn't taken for a dead column" {
  var scene = empty_sky(64, 64)
  add_star(edit scene, Star { x: 32.0, y: 32.0, peak: 4e5, fwhm: 2.5 })
  expect_exact_mask(scene, 2.5, (edit image) => add_block(edit image, 38, 30, 1, 5, 900.0))
}

test "a hard-edged spot is kept though a track touches it" {
  var image = sky_with_disk(20.0, 20.0, 4.0, 3000.0)
  add_block(edit image, 23, 20, 8, 1, each(1000.0, 2000.0, 30_000.0))
  expect flagged(image, each(3.0, 4.0)) == track_through(23.0, 20.0, 0.0, 0, 7)
}

test "a spot as wide as the stars loses no more than its tips to any track" (seed: u32) {
  var rng = random.new(seed)
  width = 2 + rng.below(5)
  light = 4000.0 * (10.0 * rng.float()).exp2()
  (x, y) = (20.0 + rng.float(), 20.0 + rng.float())
  var scene = expose(empty_sky(40, 40), 1, limit: 2.5)
  match rng.below(3) {
    0 => add_block(edit scene, 21 - width / 2, 21 - width / 2, width, width, light)
    1 => scene = sky_with_disk(20.0, 20.0, F64(width), light)
    else => scene = sky_with_disk(x, y, F64(width + 1) + 5.0 * rng.float(), light)
  }

  // The track ends in the spot, crosses it or grazes it, and is fainter, as bright or brighter.
  track = track_through(
    x + F64(width) * (rng.float() - 0.5),
    y + F64(width) * (rng.float() - 0.5),
    any_angle(edit rng),
    -rng.below(13),
    12,
  )

  charge = if rng.chance(0.25) { light } else { light * (8.0 * rng.float() - 4.0).exp2() }
  var image = copy scene
  for (column, row) in track { add(edit image, column, row, charge) }

  spot = positions_where(scene, index => scene.pixels[index] > 2000.0)
  body = spot.filter(((column, row)) => {
    (spot.has((column - 1, row)) or spot.has((column + 1, row)))
      and (spot.has((column, row - 1)) or spot.has((column, row + 1)))
  })

  masked = flagged(image, F64(width))
  expect masked.filter(pixel => body.has(pixel) and not track.has(pixel)) == []
  expect masked.has(track[track.size - 1])
}

test "a small spot isn't taken for the leaked charge of a bright track that crosses it" {
  var scene = empty_sky(64, 64)
  add_block(edit scene, 29, 29, 3, 3, 400.0)
  expect_exact_mask(scene, 3.0, (edit image) => add_block(edit image, 24, 30, 13, 1, 4000.0))
}

test "a small spot is kept though a thick track that's just as bright touches it" {
  var image = expose(empty_sky(64, 64), 1, limit: 1.3)
  add_block(edit image, 29, 29, 3, 3, 2000.0)
  add_block(edit image, 32, 29, 9, 2, 2000.0)
  masked = flagged(image, 3.0)
  expect masked.count(((x, _)) => x < 32) == 0
  expect masked.count(((x, _)) => x > 32) == 16  // The first column could be the spot's rim.
}

test "the bulge where a thick track steps aside isn't taken for a spot" {
  expect_exact_mask(empty_sky(64, 64), 3.0, (edit image) => {
    for k in 0..2 { add_block(edit image, 20 + 5 * k, 30 + k, 6, 2, 2000.0) }
  })
}

test "a track is found one pixel in from the frame's edge" {
  expect_exact_mask(
    empty_sky(64, 64),
    3.0,
    (edit image) => add_block(edit image, 1, 20, 1, 15, 900.0),
  )
}

test "two tracks are found though there's only one line of sky between them" {
  expect_exact_mask(empty_sky(64, 64), 3.0, (edit image) => {
    for x in [30, 32] { add_block(edit image, x, 20, 1, 15, 900.0) }
  })
}

type Neighbor = frame_edge | blank_line | other_track

test "a thin track is found whatever lies beyond the sky beside it" (seed: u32, beyond: Neighbor) {
  var rng = random.new(seed), image = empty_sky(48, 48)
  (fwhm, light) = (2.5 + 3.0 * rng.float(), 600.0 * (5.0 * rng.float()).exp2())
  (gap, length) = (1 + rng.below(3), 4 + rng.below(25))
  line = if beyond is :frame_edge { gap } else { 20 }

  // Places are counted across the track and along it, so that it can face any side of the frame.
  (is_mirrored, is_turned) = (rng.chance(0.5), rng.chance(0.5))
  pixels = List.filled_by(48 * 48, place => {
    across = if is_mirrored { 47 - place / 48 } else { place / 48 }
    if is_turned { 48 * across + place % 48 } else { 48 * (place % 48) + across }
  })

  add_even_noise(edit image, edit rng, 10.0)
  for along in 0..48 {
    (own, other) = (pixels[48 * line + along], pixels[48 * max(line - gap - 1, 0) + along])
    if beyond is :blank_line { image.pixels[other] = blank }
    if 10 <= along < 10 + length {
      image.pixels[own] += F32(light)
      if beyond is :other_track { image.pixels[other] += F32(light) }
    }
  }

  expect flagged(image, fwhm)
    == positions_where(image, index => 500.0 < image.pixels[index] < blank)
}

test "the pieces of a hard-edged spot aren't taken for tracks that run side by side" {
  (width, height) = each((3, 3), (4, 4), (5, 9))
  var image = Image.filled(Shape { width: 40, height: 40 }, 4.0)
  add_block(edit image, 19, 15, width, height, 3000.0)
  expect flagged(with_dead_columns(image, 1, noise_limit: 1.3), 3.0) == []
}

test "a hard-edged spot is kept though its middle pixel is blank" {
  var image = sky_with_disk(20.0, 20.4, 3.3, 5000.0)
  image.pixels[image.shape.index(20, each(20, 21))] = blank
  expect flagged(image, 2.0) == []
}

test "no blank pixel costs a spot as wide as the stars any of its light" (seed: u32) {
  var rng = random.new(seed)
  fwhm = F64(2 + rng.below(4))
  diameter = fwhm + 1.0 + 2.0 * rng.float().powi(2)
  whole = sky_with_disk(20.0 + rng.float(), 20.0 + rng.float(), diameter, 6e4)
  for (x, y) in positions_where(whole, index => whole.pixels[index] > 2000.0) {
    var image = copy whole
    image.pixels[image.shape.index(x, y)] = blank
    expect flagged(image, fwhm) == []
  }
}

// Up to four weak lines side by side, from line 30 on, with the share of light that each records.
type WeakBand { axis: Axis, shares: List<F64> }

fn any_band(edit rng: random.Rng, least_share: F64 = 0.0) -> WeakBand {
  var shares = List<F64>()
  for _ in 0..=rng.below(4) { shares.push(max(0.9 * rng.float() - 0.1, least_share)) }
  if rng.chance(0.5) { shares = List.filled(shares.size, shares[0]) }
  WeakBand { axis: Axis.all[rng.below(2)], shares }
}

// A sky on which the strongest of the lines is from 6 to 24 times the noise too dark.
fn WeakBand.any_sky(self, edit rng: random.Rng, length: Int = 64) -> Image {
  noise = 6.0 * (2.0 * rng.float()).exp2() / (1.0 - @shares.sorted()[@shares.size - 1])
  (width, height) = @place(64, length)
  Image.filled(Shape { width, height }, F32(noise * noise))
}

fn WeakBand.place<T: Copy>(self, across: T, along: T) -> (T, T) {
  if @axis is :column { (across, along) } else { (along, across) }
}

fn WeakBand.has(self, x: Int, y: Int) -> Bool { 30 <= @place(x, y).0 < 30 + @shares.size }

// The middle of a spot of this radius that's in the band or touches it.
fn WeakBand.any_place(self, edit rng: random.Rng, radius: F64, along: Int) -> (F64, F64) {
  across = 29.5 - radius + (F64(@shares.size) + 2.0 * radius) * rng.float()
  @place(across, F64(along) + rng.float())
}

fn WeakBand.dimmed(self, take image: Image) -> Image {
  for number, share in @shares { weaken(edit image, @axis, 30 + number, share) }
  image
}

fn WeakBand.dimmed_between(self, take image: Image, start: Int, end: Int) -> Image {
  for number, share in @shares {
    weaken_part(edit image, @axis, 30 + number, start, end, share)
  }

  image
}

test "every star along weak lines is kept, whatever they record" (seed: u32, optics: Optics) {
  var rng = random.new(seed)
  (band, fwhm) = (any_band(edit rng), 1.2 + 5.0 * rng.float().powi(2))
  var image = band.any_sky(edit rng, length: 160)
  for along in 31..160 by 32 {
    (x, y) = band.any_place(edit rng, fwhm, along)
    peak = F64(image.pixels[0].sqrt()) * (3.0 + 9.0 * rng.float()).exp2()
    add_star(edit image, Star { x, y, peak, fwhm, optics })
  }

  // Half of the time, the first star is where two bands cross.
  if rng.chance(0.5) {
    image = WeakBand { ..band, axis: band.axis.other() }.dimmed(image)
  }

  image = expose(band.dimmed(image), seed, limit: 2.0)
  expect flagged(image, fwhm) == []

  full_well = 10.0 * image.pixels[0]
  for edit pixel in image.pixels { pixel = min(pixel, full_well) }
  expect flagged(image, fwhm) == []
}

// If the lines record nothing, a tip that sticks out of them is just like a hit.
test "a hard-edged spot is kept wherever weak lines cut it" (seed: u32) {
  var rng = random.new(seed)
  (band, width) = (any_band(edit rng, least_share: 0.05), 2 + rng.below(5))
  var image = band.any_sky(edit rng)
  light = 200.0 * F64(image.pixels[0].sqrt()) * (6.0 * rng.float()).exp2()
  (x, y) = band.any_place(edit rng, 0.5 * F64(width), 30)
  (left, top) = (nearest_pixel(x) - width / 2, nearest_pixel(y) - width / 2)
  match rng.below(3) {
    0 => add_block(edit image, left, top, width, width, light)
    1 => add_disk(edit image, x.round(), y.round(), F64(width), light)
    else => add_disk(edit image, x, y, F64(width + 1) + 3.0 * rng.float(), light)
  }

  expect flagged(expose(band.dimmed(image), seed, limit: 2.0), F64(width)) == []
}

// A thin track that comes from either side, at up to 60 degrees from head on, and ends in the band
// or crosses it.
type TrackToBand { band: WeakBand, track: List<(Size, Size)>, found: List<(Size, Size)> }

// The band is weak from `start` up to `end`, and the track meets it where `any_along` says.
fn any_track_to_band(
  seed: Int,
  length: Int,
  start: Int,
  end: Int,
  any_along: fn(edit random.Rng) -> Int,
) -> TrackToBand {
  var rng = random.new(seed)
  (band, fwhm) = (any_band(edit rng), 2.5 + 3.0 * rng.float())
  var image = band.any_sky(edit rng, length)
  deviation = image.pixels[0].sqrt()
  light = 15.0 * F64(deviation) * (6.0 * rng.float().powi(2)).exp2()

  along = any_along(edit rng)
  (x, y) = band.any_place(edit rng, 0.0, along)
  heading = any_heading_across(edit rng)
  (dx, dy) = band.place(heading.cos(), heading.sin())
  track = track_through(x, y, dy.atan2(dx), -14, 14 * rng.below(2))
  for (column, row) in track { add(edit image, column, row, light) }

  image = band.dimmed_between(image, start, end)
  add_even_noise(edit image, edit rng, deviation)
  TrackToBand { band, track, found: flagged(image, fwhm) }
}

test "a thin track is masked right up to weak lines, and they aren't" (seed: u32) {
  TrackToBand { band, track, found } =
    any_track_to_band(seed, length: 64, start: 0, end: 64, any_along: (edit _rng) => 30)
  expect found.sorted() == track.filter(((column, row)) => not band.has(column, row)).sorted()
}

test "a track is masked on both sides of a weak band that it crosses at a slant" {
  var scene = Image.filled(Shape { width: 64, height: 64 }, 1000.0)
  for x in 30..33 { weaken(edit scene, :column, x, 0.7) }
  track = track_through(30.0, 30.0, each(30.0, 45.0, 53.0).to_radians(), -9, 9)
  var image = expose(scene, 1, limit: 1.0)
  for (x, y) in track { add(edit image, x, y, 5000.0) }
  expect flagged(image, 3.0) == track.filter(((x, _)) => not 30 <= x < 33)
}

test "a track is found among weak bands, though they pass for noise in its tile" {
  var scene = Image.filled(Shape { width: 192, height: 64 }, 10_000.0)
  for x in [10, 11, 12, 30, 31, 32, 50, 51, 52] { weaken(edit scene, :column, x, 0.1) }
  expect_exact_mask(scene, 3.0, (edit image) => add_block(edit image, 25, 20, 5, 1, 2000.0))
}

test "tracing doesn't spread from a track into a star on a weak column" {
  var scene = empty_sky(64, 64)
  add_star(edit scene, Star { x: 32.0, y: 32.0, peak: 3000.0, fwhm: 4.0 })
  weaken(edit scene, :column, each(31, 32, 33), 0.3)
  expect_exact_mask(scene, 4.0, (edit image) => add_block(edit image, 36, 32, 8, 1, 3000.0))
}

// The band is only weak on the object, which is `radius` around `along`, and on some bare sky.
fn WeakBand.dimmed_near(
  self,
  edit rng: random.Rng,
  take image: Image,
  along: Int,
  radius: Int,
) -> Image {
  (start, end) = any_part_around(edit rng, along, radius, 24, length_along(image.shape, @axis))
  @dimmed_between(image, start, end)
}

test "a star is kept wherever its lines' weak part starts and ends" (seed: u32, optics: Optics) {
  var rng = random.new(4 * Int(seed) + each(0..4))
  (band, fwhm) = (any_band(edit rng), 1.2 + 5.0 * rng.float())
  var image = band.any_sky(edit rng, length: 200)
  along = rng.below(200)
  (x, y) = band.any_place(edit rng, 0.5 * fwhm, along)
  peak = F64(image.pixels[0].sqrt()) * (3.0 + 9.0 * rng.float()).exp2()
  star = Star { x, y, peak, fwhm, optics }
  add_star(edit image, star)

  image = band.dimmed_near(edit rng, image, along, star.radius_above(image.pixels.min() else 0.0))
  expect flagged(expose(image, seed, limit: 2.0), fwhm) == []
}

fn expect_spot_kept_on_weak_part(seed: Int) {
  var rng = random.new(seed)
  (band, width) = (any_band(edit rng, least_share: 0.05), 2 + rng.below(5))
  var image = band.any_sky(edit rng, length: 200)
  light = 200.0 * F64(image.pixels[0].sqrt()) * (6.0 * rng.float()).exp2()
  along = 10 + rng.below(180)
  (x, y) = band.any_place(edit rng, 0.5 * F64(width), along)
  add_disk(edit image, x, y, F64(width + 1) + 3.0 * rng.float(), light)

  image = band.dimmed_near(edit rng, image, along, width / 2 + 3)
  expect flagged(expose(image, seed, limit: 2.0), F64(width)) == []
}

test "a hard-edged spot is kept wherever its lines' weak part starts and ends" (seed: u32) {
  expect_spot_kept_on_weak_part(seed)
}

test "a weak part is found though a spot to one side lights it up to the sky's level" {
  expect_spot_kept_on_weak_part(3574)
}

test "a spot's tip is kept though the band only shows its light as dimly as the sound sky" {
  expect_spot_kept_on_weak_part(8346)
}

test "a thin track is masked right up to a short weak part" (seed: u32) {
  TrackToBand { band, track, found } = any_track_to_band(
    seed,
    length: 128,
    start: 40,
    end: 70,
    any_along: (edit rng) => 20 + rng.below(60),
  )

  // Beside an end of the weak part, the track could be the tip of a spot.
  clear = track.filter(((column, row)) => {
    (across, along) = band.place(column, row)
    is_by_end =
      28 <= across < 32 + band.shares.size and [40, 70].any(end => (along - end).abs() < 8)
    not (is_by_end or band.has(column, row))
  })

  expect clear.filter(pixel => not found.has(pixel)) == []
  expect found.filter(pixel => not track.has(pixel)) == []
}
