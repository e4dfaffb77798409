import random
import ./measures { mosaic_of, plane_of }
import ./scenes {
  Optics, Star, Tint, add, add_block, add_soft_disk, add_star, add_tinted, add_trail, any_tint,
  color_sky, empty_sky, expose, star_field,
}

fn stars_of(image: Image) -> Stars { measure(plane_of(image)) }

test "the stars' width is measured to within a tenth" {
  fwhm = each(2.0, 3.0, 4.5, 6.0)
  stars = stars_of(expose(star_field(fwhm, each(Optics.all)), 1))
  expect F64(stars.fwhm).is_near(fwhm, 0.1 * fwhm)
  expect 7 <= stars.count <= 9
}

test "hits aren't taken for stars, even if they outnumber them" {
  var image = star_field(3.0)
  for k in 0..11 {
    add(edit image, 4 + 8 * k, 3, 3000.0)
    add_block(edit image, 4 + 8 * k, 31, 2, 3, 3000.0)
    add_block(edit image, 4 + 8 * k, 64, 5, 1, 3000.0)
  }

  stars = stars_of(expose(image, 1))
  expect stars.count == 9
  expect stars.fwhm.is_near(3.0, 0.1)
}

test "slanting tracks aren't taken for stars" {
  var image = star_field(3.0)
  for k in 0..22 {
    for step, peak in [1500.0, 2000.0, 2500.0, 2000.0, 1500.0] {
      (x, y) = (F64(3 + k % 11 * 8), F64(31 + k / 11 * 32))
      add_star(edit image, Star { x: x + 0.5 * F64(step), y: y + 0.5 * F64(step), peak, fwhm: 1.2 })
    }
  }

  stars = stars_of(expose(image, 1))
  expect stars.count == 9
  expect stars.rival_fwhm is none
}

test "saturated stars don't widen the measure" {
  var image = expose(star_field(3.0), 1)
  for edit pixel in image.pixels { pixel = min(pixel, 1500.0) }
  expect stars_of(image).fwhm.is_near(3.0, 0.2)
}

// Dividing by a flat field leaves each pixel off by `unevenness`, even if it was saturated.
fn calibrated(scene: Image, seed: Int, unevenness: F64) -> Image {
  var image = expose(scene, seed), rng = random.new(seed + 1)
  for edit pixel in image.pixels {
    pixel = min(pixel, 4095.0) * F32(1.0 + unevenness * rng.normal())
  }

  image
}

test "a calibrated frame is refused if all of its stars are saturated" {
  var image = empty_sky(96, 96)
  for k in 0..9 {
    (x, y) = (F64(16 + k % 3 * 32), F64(16 + k / 3 * 32))
    add_star(edit image, Star { x, y, peak: 2e5, fwhm: 4.0 })
  }

  expect stars_of(calibrated(image, 1, 0.02)) fails TooFewStars { count: 0 }
}

test "saturated stars can't set the width, however many there are" (seed: u32) {
  var rng = random.new(seed), image = empty_sky(192, 160)
  (fwhm, optics) =
    (1.5 + 3.5 * rng.float(), if rng.chance(0.5) { Optics.moffat } else { :gaussian })
  (unsaturated, excess) = (3 * rng.below(2), (8.0 * rng.float()).exp2())
  for k in 0..30 {
    (x, y) = (F64(16 + k % 6 * 32) + rng.float(), F64(16 + k / 6 * 32) + rng.float())
    peak = if k < unsaturated { 2500.0 } else { 4000.0 * excess }
    add_star(edit image, Star { x, y, peak, fwhm, optics })
  }

  stars = stars_of(calibrated(image, seed, 0.02 * F64(rng.below(2)))) catch TooFewStars(_) {
    expect unsaturated == 0
    return
  }

  // A flat top of only a few pixels can look like that of a wider star.
  has_wide_top = fwhm * excess.log2().sqrt() > 5.5
  expect F64(stars.fwhm) < if has_wide_top { 1.2 * fwhm } else { fwhm + 2.0 }
}

test "trailed stars are measured across their trails" {
  var image = empty_sky(96, 64)
  for k in 0..18 {
    add_star(edit image, Star { x: F64(14 + k / 6 * 30 + k % 6), y: 30.3, peak: 900.0, fwhm: 2.5 })
  }

  expect stars_of(expose(image, 1)).fwhm.is_near(2.5, 0.1)
}

test "a lone comet isn't enough to go by" {
  var image = empty_sky(128, 128)
  add_star(edit image, Star { x: 64.0, y: 64.0, peak: 500.0, fwhm: 16.0 })
  expect stars_of(expose(image, 1)) fails TooFewStars { count: 1 }
}

test "a trail counts as one star at most, so it can't set the width" (seed: u32) {
  var rng = random.new(seed), image = empty_sky(192, 192)
  (fwhm, count) = (1.5 + 2.5 * rng.float(), rng.below(5))
  for k in 0..count {
    (x, y) = (F64(100 + 20 * k) + rng.float(), 12.0 + rng.float())
    add_star(edit image, Star { x, y, peak: 5000.0, fwhm })
  }

  peak = 200.0 * (8.0 * rng.float()).exp2()
  trail = Star { x: 70.0, y: 120.0, peak, fwhm: fwhm * (1.0 + 2.0 * rng.float()) }
  add_trail(edit image, trail, 1.5 * rng.float())
  stars = stars_of(expose(image, seed)) catch TooFewStars(_) {
    expect count < min_stars
    return
  }

  expect count <= stars.count <= count + 1
  expect F64(stars.fwhm).is_near(fwhm, 0.15 * fwhm)
}

fn colored_stars_of(frame: Image) -> Stars { measure_mosaic(mosaic_of(frame)) }

// Sixteen stars, 32 pixels apart, with peaks from `faintest` to eight times that.
fn any_stars(
  edit rng: random.Rng,
  fwhm: F64,
  faintest: F64,
  optics: Optics = :gaussian,
) -> List<Star> {
  var stars = List<Star>()
  for k in 0..16 {
    (x, y) = (F64(15 + k % 4 * 32) + 2.0 * rng.float(), F64(15 + k / 4 * 32) + 2.0 * rng.float())
    stars.push(Star { x, y, peak: faintest * (3.0 * rng.float()).exp2(), fwhm, optics })
  }

  stars
}

fn color_field(stars: [Star], tint: Tint) -> Image {
  var image = color_sky(128, 128)
  add_tinted(edit image, tint, (edit light) => {
    for star in stars { add_star(edit light, star) }
  })

  image
}

test "a mosaic's stars count once, and measure as in monochrome" (seed: u32, optics: Optics) {
  var rng = random.new(seed), plain = empty_sky(128, 128)
  stars = any_stars(edit rng, 2.4 + 6.0 * rng.float().powi(2), 1000.0, optics)
  for star in stars { add_star(edit plain, star) }
  expected = stars_of(expose(plain, seed))
  found = colored_stars_of(expose(color_field(stars, any_tint(edit rng)), seed))
  expect found.fwhm.is_near(expected.fwhm, 0.2 * expected.fwhm)
  expect 10 <= found.count <= 16
}

test "each star counts, though no two beside each other have the same color" {
  var rng = random.new(1), image = color_sky(127, 129)
  for star in any_stars(edit rng, each(3.0, 4.0, 6.0), 1000.0) {
    add_tinted(edit image, any_tint(edit rng), (edit light) => add_star(edit light, star))
  }

  expect colored_stars_of(expose(image, 1)).count == 16
}

test "a star's faint colors don't blur its width" {
  var rng = random.new(each(1..=3))
  var stars = any_stars(edit rng, 3.0, 1000.0)
  for edit star in stars { star.peak = 1200.0 }
  found = colored_stars_of(expose(color_field(stars, [1.0, 0.3, 0.3, 0.1]), 1))
  expect found.count == 16 and found.fwhm.is_near(3.0, 0.1)
}

test "a mosaic's sharp stars aren't outvoted by a few galaxies" {
  var rng = random.new(1)
  var stars = any_stars(edit rng, each(1.5, 1.8, 2.1), 1000.0)
  for x in [32.0, 64.0, 96.0] { stars.push(Star { x, y: 64.0, peak: 900.0, fwhm: 6.0 }) }
  tint: Tint = each([1.0, 1.0, 1.0, 1.0], [0.6, 1.0, 1.0, 0.4], [1.0, 0.0, 0.0, 0.0])
  expect colored_stars_of(expose(color_field(stars, tint), 1)).fwhm < 2.4
}

test "a mosaic's hits aren't taken for stars, even on a nebula" {
  var rng = random.new(1)
  var image = color_field(any_stars(edit rng, 4.0, 1000.0)[..4], [0.6, 1.0, 1.0, 0.4])
  add_block(edit image, 0, 100, 128, 20, 100.0)
  for x in 5..120 by 11 {
    add_block(edit image, x, 40, 2, 3, 3000.0)
    add_block(edit image, x, 55, 5, 1, 3000.0)
    for step in 0..5 { add(edit image, x + step, 70 + step, 3000.0) }
    for y in [85, 110] { add(edit image, x, y, 3000.0) }
  }

  expect colored_stars_of(expose(image, 1)).count == 4
}

test "a trail counts as one star at most, whatever its colors" (seed: u32) {
  var rng = random.new(seed), image = color_sky(192, 192)
  trail = Star {
    x: 70.0,
    y: 120.0,
    peak: 200.0 * (8.0 * rng.float()).exp2(),
    fwhm: 2.4 + 6.0 * rng.float(),
  }

  add_tinted(
    edit image,
    any_tint(edit rng),
    (edit light) => add_trail(edit light, trail, 1.5 * rng.float()),
  )
  count = colored_stars_of(expose(image, seed)).count catch too_few { too_few.count }
  expect count <= 1
}

test "well-saturated stars can't set a mosaic's width" (seed: u32, optics: Optics) {
  var rng = random.new(seed)
  fwhm = 2.6 + 3.0 * rng.float()
  var stars = any_stars(edit rng, fwhm, 2e5, optics)
  for edit star in stars[..5] { star.peak = 3000.0 }
  image = calibrated(color_field(stars, any_tint(edit rng)), seed, 0.02 * F64(rng.below(2)))
  found = colored_stars_of(image)
  expect F64(found.fwhm) < 1.2 * fwhm
}

// Four stars on bare sky, and a round or a flat nebula at (64, 90), which may have any color.
fn glowing_field(
  edit rng: random.Rng,
  is_mosaic: Bool,
  fwhm: F64,
  radius: F64,
  glow: F64,
) -> Image {
  var image = if is_mosaic { color_sky(128, 192) } else { empty_sky(128, 192) }
  for x in 20..128 by 28 {
    add_star(edit image, Star {
      x: F64(x) + rng.float(),
      y: 12.0 + rng.float(),
      peak: 3000.0,
      fwhm,
    })
  }

  tint: Tint = if is_mosaic and rng.chance(0.7) { any_tint(edit rng) } else { [1.0; 4] }
  add_tinted(edit image, tint, (edit light) => {
    if rng.chance(0.5) {
      add_soft_disk(edit light, 64.0, 90.0, radius, 1.0 + 4.0 * rng.float(), glow)
    } else {
      add_star(edit light, Star { x: 64.0, y: 90.0, peak: glow, fwhm: 2.0 * radius })
    }
  })

  image
}

fn measured_in(image: Image, is_mosaic: Bool) -> Stars {
  if is_mosaic { colored_stars_of(image) } else { stars_of(image) }
}

test "lone hot pixels are never stars, whatever they lie on" (seed: u32, is_mosaic: Bool) {
  var rng = random.new(seed)
  (fwhm, radius) = (3.0 + 3.0 * rng.float(), 6 + rng.below(20))
  glow = 60.0 * (5.0 * rng.float()).exp2()
  var image = expose(glowing_field(edit rng, is_mosaic, fwhm, F64(radius), glow), seed, limit: 2.5)
  without = measured_in(image, is_mosaic)

  // They're all over the glow, its slopes and the sky around it.
  (spacing, heat) = (7 + rng.below(8), 200.0 + glow * each(0.5, 2.0, 20.0))
  for y in 90 - 2 * radius..90 + 2 * radius by spacing {
    for x in 64 - 2 * radius..64 + 2 * radius by spacing {
      add(edit image, x + rng.below(2), y + rng.below(2), heat * (1.0 + rng.float()))
    }
  }

  // The glow itself may have counted as one.
  found = measured_in(image, is_mosaic)
  expect 4 <= found.count <= without.count
  expect F64(found.fwhm).is_near(fwhm, 0.1 * fwhm)
}

test "stars on a nebula still count" (seed: u32, is_mosaic: Bool, optics: Optics) {
  var rng = random.new(seed)
  var image = if is_mosaic { color_sky(256, 256) } else { empty_sky(256, 256) }
  glow = 100.0 * (3.0 * rng.float()).exp2()
  add_soft_disk(edit image, 128.0, 128.0, 38.0, 2.0, glow)

  fwhm = (if is_mosaic { 2.4 } else { 1.5 }) + 3.0 * rng.float().powi(2)
  for k in 0..9 {
    (x, y) = (F64(110 + k % 3 * 18) + rng.float(), F64(110 + k / 3 * 18) + rng.float())
    peak = (1000.0 + 3.0 * glow) * (3.0 * rng.float()).exp2()
    tint: Tint = if is_mosaic { any_tint(edit rng) } else { [1.0; 4] }
    add_tinted(edit image, tint, (edit light) => add_star(edit light, Star {
      x,
      y,
      peak,
      fwhm,
      optics,
    }))
  }

  expect measured_in(expose(image, seed), is_mosaic).count >= 8
}

// Six stars that are 5 pixels wide in green. The first few shine in red and blue too.
fn stars_with_widths(count: Int, red: F64, blue: F64) -> Stars {
  var image = color_sky(192, 64)
  for k in 0..6 {
    star = Star { x: F64(16 + 32 * k), y: 32.0, peak: 5e4, fwhm: 5.0 }
    add_tinted(edit image, [0.0, 1.0, 1.0, 0.0], (edit light) => add_star(edit light, star))
    if k >= count { continue }

    add_tinted(edit image, [1.0, 0.0, 0.0, 0.0], (edit light) => add_star(edit light, Star {
      ..star,
      fwhm: red,
    }))

    add_tinted(edit image, [0.0, 0.0, 0.0, 1.0], (edit light) => add_star(edit light, Star {
      ..star,
      fwhm: blue,
    }))
  }

  colored_stars_of(expose(image, 1))
}

test "the narrowest color of three stars or more sets the width, if it's under nine tenths" {
  (count, red, blue, fwhm, from) = each(
    (6, 4.6, 5.0, 5.0, 6),
    (6, 4.4, 5.0, 4.4, 6),
    (3, 5.0, 3.0, 3.0, 3),
    (2, 5.0, 3.0, 5.0, 6),
    (3, 3.0, 4.0, 3.0, 3),
  )

  found = stars_with_widths(count, red, blue)
  expect F64(found.fwhm).is_near(fwhm, 0.1) and found.count == from
}

test "hot pixels beside stars don't pass for a sharper color" {
  var image = color_sky(192, 64)
  struck = each(3, 6)
  for k in 0..6 {
    star = Star { x: F64(16 + 32 * k), y: 32.0, peak: 9000.0, fwhm: 5.0 }
    add_tinted(edit image, [1.0, 0.0, 0.0, 0.0], (edit light) => add_star(edit light, star))
    if k < struck { add(edit image, 17 + 32 * k, 32, 3000.0) }
  }

  expect colored_stars_of(expose(image, 1)).fwhm.is_near(5.0, 0.2)
}
