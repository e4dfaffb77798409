import random
import ./image { blank }
import ./measures { expect_exactly_flagged, flagged, plane_of }
import ./scenes {
  Star, add, add_block, add_even_noise, add_moon_and_track, add_star, any_angle, empty_sky, expose,
  sky_level, star_field, track_through,
}

test "lone pixels are found among stars, at the frame's edge and beside a blank" {
  fwhm = each(2.0, 3.0, 5.0)
  var image = expose(star_field(fwhm), 1)
  hits: List<(Size, Size)> = [(40, 0), (0, 31), (32, 32), (64, 64), (95, 66)]
  for (x, y) in hits { add(edit image, x, y, 300.0) }
  image.pixels[image.shape.index(65, 64)] = blank
  expect flagged(image, fwhm) == hits
}

test "two dark neighbors don't make a hit" {
  var image = expose(empty_sky(48, 48), 1)
  image.pixels[1000..1003].copy_from([60.0, 135.0, 60.0])
  expect flagged(image, 5.0) == []
}

test "hits are found in the dark half of a steep gradient" {
  var scene = empty_sky(64, 64)
  for index, edit pixel in scene.pixels { pixel += F32(5 * (index % 64)) }
  expect_exactly_flagged(scene, 3.0, (edit image) => add_block(edit image, 5, 30, 20, 1, 900.0))
}

test "a thin track is found ten pixels or more from any Moon, which is untouched" (seed: u32) {
  var rng = random.new(2 * Int(seed) + each(0, 1))
  var image = empty_sky(64 + rng.below(128), 64 + rng.below(128))
  track = add_moon_and_track(edit image, edit rng, 10.0)
  expect flagged(image, 3.0 + 2.0 * rng.float()).sorted() == track.sorted()
}

test "a hit is found on a galaxy, and on a star's core" {
  var image = empty_sky(128, 64)
  add_star(edit image, Star { x: 32.0, y: 32.0, peak: 2000.0, fwhm: 16.0 })
  add_star(edit image, Star { x: 96.0, y: 32.0, peak: 2000.0, fwhm: 3.0 })
  image = expose(image, 1)
  add(edit image, 35, 30, 1500.0)
  add(edit image, 96, 32, 2500.0)
  expect flagged(image, 3.0) == [(35, 30), (96, 32)]
}

test "a higher threshold leaves a faint hit alone" {
  var image = expose(empty_sky(64, 64), 1)
  add(edit image, 5, 1, 120.0)
  whole = plane_of(image)
  judge = Judge { plane: whole, fwhm: 3.0 }
  expect find_seeds(judge, 5.0) == [69]
  expect find_seeds(judge, 15.0) == []
}

test "a track is traced to its ends" {
  (dx, dy) = each((2, 0), (0, 2), (2, 2), (2, -1))
  expect_exactly_flagged(empty_sky(64, 64), each(2.0, 3.0, 5.0), (edit image) => {
    for k in 0..20 { add(edit image, 20 + k * dx / 2, 30 + k * dy / 2, 900.0) }
  })
}

test "a thick track is traced if it's narrower than the stars" {
  (thickness, fwhm) = each((2, 2.5), (2, 4.0), (3, 4.0))
  expect_exactly_flagged(empty_sky(64, 64), fwhm, (edit image) => {
    add_block(edit image, 20, 30, 15, thickness, 2000.0)
  })
}

test "a tail is traced where it's too faint to start a hit" {
  expect_exactly_flagged(empty_sky(64, 64), 3.0, (edit image) => {
    add_block(edit image, 20, 30, 8, 1, 55.0)
    add(edit image, 20, 30, 2000.0)
  })
}

test "the charge that leaks around a hit is masked with it" {
  expect_exactly_flagged(empty_sky(64, 64), 3.0, (edit image) => {
    add_block(edit image, 20, 29, 10, 3, 400.0)
    add_block(edit image, 20, 30, 10, 1, 4000.0)
  })
}

test "tracing doesn't spread from a hit into the star under it" {
  var scene = empty_sky(64, 64)
  add_star(edit scene, Star { x: 30.2, y: 30.0 + each(0.0, 1.4, 3.0), peak: 1000.0, fwhm: 3.0 })
  expect_exactly_flagged(scene, 3.0, (edit image) => add_block(edit image, 20, 30, 20, 1, 5000.0))
}

test "a thin track is masked wherever it's on bare sky, whatever star it touches" (seed: u32) {
  var rng = random.new(seed), scene = empty_sky(64, 64)
  fwhm = 2.5 + 2.5 * rng.float()
  light = 250.0 * (4.0 * rng.float()).exp2()
  peak = light * (12.0 * rng.float().powi(2) - 1.0).exp2()
  star = Star { x: 32.0 + rng.float(), y: 32.0 + rng.float(), peak, fwhm }
  add_star(edit scene, star)

  // The track crosses the circle where the star fades into the noise, head on or at any slant.
  (radius, bearing) = (0.5 * fwhm * (peak / 10.0).log2().sqrt(), any_angle(edit rng))
  track = track_through(
    star.x + radius * bearing.cos(),
    star.y + radius * bearing.sin(),
    if rng.chance(0.5) { bearing } else { any_angle(edit rng) },
    -3 - rng.below(12),
    3 + rng.below(3),
  )

  // On the star, its own curve would add to the noise, and could make a spike.
  var image = copy scene
  add_even_noise(edit image, edit rng, 10.0, below: sky_level + 10.0)

  for (x, y) in track { add(edit image, x, y, light) }
  for edit pixel in image.pixels { pixel = min(pixel, 65_535.0) }

  // There the star's light is lost in the noise, and the track stands clear of what's beside it.
  bare = track.filter(((x, y)) => {
    neighbors = scene.shape.ring(scene.shape.index(x, y), 1)
    scene.at(x, y) < sky_level + 10.0
      and neighbors.all(index => F64(scene.pixels[index] - sky_level) < 0.25 * light)
  })

  found = flagged(image, fwhm)
  expect bare.filter(pixel => not found.has(pixel)) == []
  expect found.filter(pixel => not track.has(pixel)) == []
}

test "a track that's two pixels thick is found though it runs into a star" {
  (peak, left) = each((900.0, 37), (4500.0, 38), (1e6, 40))
  var scene = empty_sky(64, 64)
  add_star(edit scene, Star { x: 32.0, y: 32.0, peak, fwhm: 4.0 })
  var image = expose(scene, 1, limit: 1.3)
  add_block(edit image, 32, 32, left - 32 + 3, 2, 900.0)
  for edit pixel in image.pixels { pixel = min(pixel, 65_535.0) }
  expect flagged(image, 4.0).count(((x, _)) => x >= left) == 6
}

test "a short track across a star is found by its two ends" {
  var image = empty_sky(64, 64)
  add_star(edit image, Star { x: 32.0, y: 32.0, peak: 4250.0, fwhm: 2.5 })
  image = expose(image, 1, limit: 1.3)
  add_block(edit image, 29, 32, 7, 1, 850.0)
  expect flagged(image, 2.5) == [(29, 32), (30, 32), (34, 32), (35, 32)]
}
