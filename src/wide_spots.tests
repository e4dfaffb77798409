// Hard-edged spots that are as wide as the stars are kept, and tracks that touch them are found.
import random
import ./image { blank }
import ./measures { expect_exactly_flagged, flagged }
import ./scenes {
  add, add_block, any_angle, empty_sky, expose, positions_where, sky_with_disk, track_through,
}

test "a spot with hard edges is kept if it's as wide as the stars" {
  width = each(2, 3, 4, 6)
  var image = expose(empty_sky(48, 48), 1)
  add_block(edit image, 20, 20, width, width + each(0, 5), each(200.0, 6e4, 1e9))
  expect flagged(image, F64(width)) == []
}

test "a round spot with hard edges is kept, though its rim is narrow" {
  fwhm = each(2.0, 3.0, 4.0, 5.0, 6.0)
  expect flagged(sky_with_disk(20.0, 20.0, fwhm, each(200.0, 6e4, 1e9)), fwhm) == []
}

// The extra pixel makes sure that as many whole pixels are lit as the stars are wide.
test "such a spot is kept wherever it lies among the pixels" (seed: u32) {
  var rng = random.new(seed)
  fwhm = F64(2 + rng.below(5))
  diameter = fwhm + 1.0 + 3.0 * rng.float().powi(2)
  expect flagged(sky_with_disk(20.0 + rng.float(), 20.0 + rng.float(), diameter, 6e4), fwhm) == []
}

test "a round spot with hard edges is masked if it's narrower than the stars" {
  expect flagged(sky_with_disk(20.0, 20.0, 4.0, 6e4), 6.0).size == 13
}

test "a hard-edged spot is kept though its middle pixel is blank" {
  var image = sky_with_disk(20.0, 20.4, 3.3, 5000.0)
  image.pixels[image.shape.index(20, each(20, 21))] = blank
  expect flagged(image, 2.0) == []
}

test "no blank pixel costs a spot as wide as the stars any of its light" (seed: u32) {
  var rng = random.new(seed)
  fwhm = F64(2 + rng.below(4))
  diameter = fwhm + 1.0 + 2.0 * rng.float().powi(2)
  whole = sky_with_disk(20.0 + rng.float(), 20.0 + rng.float(), diameter, 6e4)
  for (x, y) in positions_where(whole, index => whole.pixels[index] > 2000.0) {
    var image = copy whole
    image.pixels[image.shape.index(x, y)] = blank
    expect flagged(image, fwhm) == []
  }
}

test "a hard-edged spot is kept though a track touches it" {
  var image = sky_with_disk(20.0, 20.0, 4.0, 3000.0)
  add_block(edit image, 23, 20, 8, 1, each(1000.0, 2000.0, 30_000.0))
  expect flagged(image, each(3.0, 4.0)) == track_through(23.0, 20.0, 0.0, 0, 7)
}

test "a spot as wide as the stars loses no more than its tips to any track" (seed: u32) {
  var rng = random.new(seed)
  width = 2 + rng.below(5)
  light = 4000.0 * (10.0 * rng.float()).exp2()
  (x, y) = (20.0 + rng.float(), 20.0 + rng.float())
  var scene = expose(empty_sky(40, 40), 1, limit: 2.5)
  match rng.below(3) {
    0 => add_block(edit scene, 21 - width / 2, 21 - width / 2, width, width, light)
    1 => scene = sky_with_disk(20.0, 20.0, F64(width), light)
    else => scene = sky_with_disk(x, y, F64(width + 1) + 5.0 * rng.float(), light)
  }

  // The track ends in the spot, crosses it or grazes it, and is fainter, as bright or brighter.
  track = track_through(
    x + F64(width) * (rng.float() - 0.5),
    y + F64(width) * (rng.float() - 0.5),
    any_angle(edit rng),
    -rng.below(13),
    12,
  )

  charge = if rng.chance(0.25) { light } else { light * (8.0 * rng.float() - 4.0).exp2() }
  var image = copy scene
  for (column, row) in track { add(edit image, column, row, charge) }

  spot = positions_where(scene, index => scene.pixels[index] > 2000.0)
  body = spot.filter(((column, row)) => {
    (spot.has((column - 1, row)) or spot.has((column + 1, row)))
      and (spot.has((column, row - 1)) or spot.has((column, row + 1)))
  })

  found = flagged(image, F64(width))
  expect found.filter(pixel => body.has(pixel) and not track.has(pixel)) == []
  expect found.has(track[track.size - 1])
}

test "a small spot isn't taken for the leaked charge of a bright track that crosses it" {
  var scene = empty_sky(64, 64)
  add_block(edit scene, 29, 29, 3, 3, 400.0)
  expect_exactly_flagged(scene, 3.0, (edit image) => add_block(edit image, 24, 30, 13, 1, 4000.0))
}

test "a small spot is kept though a thick track that's just as bright touches it" {
  var image = expose(empty_sky(64, 64), 1, limit: 1.3)
  add_block(edit image, 29, 29, 3, 3, 2000.0)
  add_block(edit image, 32, 29, 9, 2, 2000.0)
  found = flagged(image, 3.0)
  expect found.count(((x, _)) => x < 32) == 0
  expect found.count(((x, _)) => x > 32) == 16  // The first column could be the spot's rim.
}

test "the bulge where a thick track steps aside isn't taken for a spot" {
  expect_exactly_flagged(empty_sky(64, 64), 3.0, (edit image) => {
    for k in 0..2 { add_block(edit image, 20 + 5 * k, 30 + k, 6, 2, 2000.0) }
  })
}
