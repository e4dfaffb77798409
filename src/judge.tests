// Stars and trails are kept.
import random
import ./measures { flagged, plane_of }
import ./scenes { Optics, Star, add_block, add_star, empty_sky, expose, star_field }

test "a star is kept however bright it is, saturated or not" (seed: u32, optics: Optics) {
  var rng = random.new(seed), image = empty_sky(48, 48)
  fwhm = 1.2 + 5.0 * rng.float().powi(2)

  // It may be anywhere, even just outside the frame, and narrower or wider than most.
  add_star(edit image, Star {
    x: -2.0 + 16.0 * rng.float(),
    y: -2.0 + 16.0 * rng.float(),
    peak: 30.0 * (20.0 * rng.float()).exp2(),
    fwhm: fwhm * (0.9 + 0.4 * rng.float()),
    optics,
  })

  // Unlimited noise would sooner or later make a real 5-sigma spike, which counts as a hit.
  image = expose(image, seed, limit: 2.5)
  expect flagged(image, fwhm) == []
  for edit pixel in image.pixels { pixel = min(pixel, 4095.0) }
  expect flagged(image, fwhm) == []
}

// The claims only keep a star if none of its pixels counts as steep.
test "the claims don't permit any pixel of a star to be masked" {
  fwhm = each(1.2, 2.5, 3.4, 3.5, 4.5)
  (x, y) = each((12.0, 12.0), (12.25, 12.1), (12.5, 12.0), (12.5, 12.5))
  var image = empty_sky(24, 24)
  add_star(edit image, Star { x, y, peak: each(300.0, 1e6), fwhm, optics: each(Optics.all) })
  var whole = plane_of(image)
  whole.bridge(whole.find_weak_lines())
  judge = Judge { plane: whole, fwhm: F32(fwhm) }
  claim every pixel in 0..image.pixels.size { not judge.is_steep(pixel) }
}

test "a bright star's wing is kept where the frame cuts it" {
  var image = empty_sky(48, 48)
  add_star(edit image, Star { x: 8.1, y: 3.8, peak: 1.86e7, fwhm: 5.62, optics: :moffat })
  expect flagged(expose(image, 4617), 6.19) == []
}

test "faint stars in full noise are kept" {
  fwhm = each(1.5, 2.0, 3.0)
  var image = empty_sky(256, 256)
  for k in 0..256 {
    (x, y) = (8.0 + 16.06 * F64(k % 16), 8.0 + 16.06 * F64(k / 16))
    add_star(edit image, Star { x, y, peak: 30.0 + 0.5 * F64(k), fwhm })
  }

  expect flagged(expose(image, 1), fwhm) == []
}

test "the fine structure protects stars even if their width is overstated" {
  expect flagged(expose(star_field(2.0), 1), 6.0) == []
}

test "a meteor's trail is kept" {
  fwhm = each(1.5, 2.5, 4.0)
  slope = each(0.0, 0.3, 1.0)
  peak = each(20.0, 2e4)
  var image = empty_sky(64, 64)
  for k in 0..80 {
    along = 0.5 * F64(k)
    add_star(edit image, Star { x: 10.0 + along, y: 12.0 + slope * along, peak, fwhm })
  }

  expect flagged(expose(image, 1), fwhm) == []
}

test "a star is kept beside the Moon's limb, or beside a dead column" {
  var image = empty_sky(64, 64)
  add_block(edit image, 0, 0, 40, 64, 30_000.0)
  add_star(edit image, Star { x: 43.0, y: 20.0, peak: 9000.0, fwhm: 2.5 })
  add_star(edit image, Star { x: 53.0 - each(0.0, 1.0, 2.0), y: 44.0, peak: 5e5, fwhm: 2.5 })
  image = expose(image, 1)
  for y in 0..64 { image.pixels[image.shape.index(54, y)] = -5000.0 }
  expect flagged(image, 2.5) == []
}
