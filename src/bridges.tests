// Stars and spots are kept where weak lines cut them, and tracks are found right up to those lines.
import random
import ./image { Shape }
import ./measures { expect_exactly_flagged, flagged }
import ./profile { Axis }
import ./scenes {
  Optics, Star, add, add_block, add_disk, add_even_noise, add_star, any_heading_across,
  any_part_around, empty_sky, expose, nearest_pixel, track_through, weaken, weaken_part,
}
import ./weak_lines { length_along }

// Up to four weak lines side by side, from line 30 on, with the share of light that each records.
type WeakBand { axis: Axis, shares: List<F64> }

fn any_band(edit rng: random.Rng, least_share: F64 = 0.0) -> WeakBand {
  var shares = List<F64>()
  for _ in 0..=rng.below(4) { shares.push(max(0.9 * rng.float() - 0.1, least_share)) }
  if rng.chance(0.5) { shares = List.filled(shares.size, shares[0]) }
  WeakBand { axis: Axis.all[rng.below(2)], shares }
}

// A sky on which the strongest of the lines is from 6 to 24 times the noise too dark.
fn WeakBand.any_sky(self, edit rng: random.Rng, length: Int = 64) -> Image {
  noise = 6.0 * (2.0 * rng.float()).exp2() / (1.0 - @shares.sorted()[@shares.size - 1])
  (width, height) = @place(64, length)
  Image.filled(Shape { width, height }, F32(noise * noise))
}

fn WeakBand.place<T: Copy>(self, across: T, along: T) -> (T, T) {
  if @axis is :column { (across, along) } else { (along, across) }
}

fn WeakBand.has(self, x: Int, y: Int) -> Bool { 30 <= @place(x, y).0 < 30 + @shares.size }

// The middle of a spot of this radius that's in the band or touches it.
fn WeakBand.any_place(self, edit rng: random.Rng, radius: F64, along: Int) -> (F64, F64) {
  across = 29.5 - radius + (F64(@shares.size) + 2.0 * radius) * rng.float()
  @place(across, F64(along) + rng.float())
}

fn WeakBand.dimmed(self, take image: Image) -> Image {
  for number, share in @shares { weaken(edit image, @axis, 30 + number, share) }
  image
}

fn WeakBand.dimmed_between(self, take image: Image, start: Int, end: Int) -> Image {
  for number, share in @shares {
    weaken_part(edit image, @axis, 30 + number, start, end, share)
  }

  image
}

// The band is only weak on the object, which is `radius` around `along`, and on some bare sky.
fn WeakBand.dimmed_near(
  self,
  edit rng: random.Rng,
  take image: Image,
  along: Int,
  radius: Int,
) -> Image {
  (start, end) = any_part_around(edit rng, along, radius, 24, length_along(image.shape, @axis))
  @dimmed_between(image, start, end)
}

test "every star along weak lines is kept, whatever they record" (seed: u32, optics: Optics) {
  var rng = random.new(seed)
  (band, fwhm) = (any_band(edit rng), 1.2 + 5.0 * rng.float().powi(2))
  var image = band.any_sky(edit rng, length: 160)
  for along in 31..160 by 32 {
    (x, y) = band.any_place(edit rng, fwhm, along)
    peak = F64(image.pixels[0].sqrt()) * (3.0 + 9.0 * rng.float()).exp2()
    add_star(edit image, Star { x, y, peak, fwhm, optics })
  }

  // Half of the time, the first star is where two bands cross.
  if rng.chance(0.5) {
    image = WeakBand { ..band, axis: band.axis.other() }.dimmed(image)
  }

  image = expose(band.dimmed(image), seed, limit: 2.0)
  expect flagged(image, fwhm) == []

  full_well = 10.0 * image.pixels[0]
  for edit pixel in image.pixels { pixel = min(pixel, full_well) }
  expect flagged(image, fwhm) == []
}

test "a star is kept wherever its lines' weak part starts and ends" (seed: u32, optics: Optics) {
  var rng = random.new(4 * Int(seed) + each(0..4))
  (band, fwhm) = (any_band(edit rng), 1.2 + 5.0 * rng.float())
  var image = band.any_sky(edit rng, length: 200)
  along = rng.below(200)
  (x, y) = band.any_place(edit rng, 0.5 * fwhm, along)
  peak = F64(image.pixels[0].sqrt()) * (3.0 + 9.0 * rng.float()).exp2()
  star = Star { x, y, peak, fwhm, optics }
  add_star(edit image, star)

  image = band.dimmed_near(edit rng, image, along, star.radius_above(image.pixels.min() else 0.0))
  expect flagged(expose(image, seed, limit: 2.0), fwhm) == []
}

// If the lines record nothing, a tip that sticks out of them is just like a hit.
test "a hard-edged spot is kept wherever weak lines cut it" (seed: u32) {
  var rng = random.new(seed)
  (band, width) = (any_band(edit rng, least_share: 0.05), 2 + rng.below(5))
  var image = band.any_sky(edit rng)
  light = 200.0 * F64(image.pixels[0].sqrt()) * (6.0 * rng.float()).exp2()
  (x, y) = band.any_place(edit rng, 0.5 * F64(width), 30)
  (left, top) = (nearest_pixel(x) - width / 2, nearest_pixel(y) - width / 2)
  match rng.below(3) {
    0 => add_block(edit image, left, top, width, width, light)
    1 => add_disk(edit image, x.round(), y.round(), F64(width), light)
    else => add_disk(edit image, x, y, F64(width + 1) + 3.0 * rng.float(), light)
  }

  expect flagged(expose(band.dimmed(image), seed, limit: 2.0), F64(width)) == []
}

fn expect_spot_kept_on_weak_part(seed: Int) {
  var rng = random.new(seed)
  (band, width) = (any_band(edit rng, least_share: 0.05), 2 + rng.below(5))
  var image = band.any_sky(edit rng, length: 200)
  light = 200.0 * F64(image.pixels[0].sqrt()) * (6.0 * rng.float()).exp2()
  along = 10 + rng.below(180)
  (x, y) = band.any_place(edit rng, 0.5 * F64(width), along)
  add_disk(edit image, x, y, F64(width + 1) + 3.0 * rng.float(), light)

  image = band.dimmed_near(edit rng, image, along, width / 2 + 3)
  expect flagged(expose(image, seed, limit: 2.0), F64(width)) == []
}

test "a hard-edged spot is kept wherever its lines' weak part starts and ends" (seed: u32) {
  expect_spot_kept_on_weak_part(seed)
}

test "a weak part is found though a spot to one side lights it up to the sky's level" {
  expect_spot_kept_on_weak_part(3574)
}

test "a spot's tip is kept though the band only shows its light as dimly as the sound sky" {
  expect_spot_kept_on_weak_part(8346)
}

// A thin track that comes from either side, at up to 60 degrees from head on, and ends in the band
// or crosses it.
type TrackToBand { band: WeakBand, track: List<(Size, Size)>, found: List<(Size, Size)> }

// The band is weak from `start` up to `end`, and the track meets it where `any_along` says.
fn any_track_to_band(
  seed: Int,
  length: Int,
  start: Int,
  end: Int,
  any_along: fn(edit random.Rng) -> Int,
) -> TrackToBand {
  var rng = random.new(seed)
  (band, fwhm) = (any_band(edit rng), 2.5 + 3.0 * rng.float())
  var image = band.any_sky(edit rng, length)
  deviation = image.pixels[0].sqrt()
  light = 15.0 * F64(deviation) * (6.0 * rng.float().powi(2)).exp2()

  along = any_along(edit rng)
  (x, y) = band.any_place(edit rng, 0.0, along)
  heading = any_heading_across(edit rng)
  (dx, dy) = band.place(heading.cos(), heading.sin())
  track = track_through(x, y, dy.atan2(dx), -14, 14 * rng.below(2))
  for (column, row) in track { add(edit image, column, row, light) }

  image = band.dimmed_between(image, start, end)
  add_even_noise(edit image, edit rng, deviation)
  TrackToBand { band, track, found: flagged(image, fwhm) }
}

test "a thin track is masked right up to weak lines, and they aren't" (seed: u32) {
  TrackToBand { band, track, found } =
    any_track_to_band(seed, length: 64, start: 0, end: 64, any_along: (edit _rng) => 30)
  expect found.sorted() == track.filter(((column, row)) => not band.has(column, row)).sorted()
}

test "a thin track is masked right up to a short weak part" (seed: u32) {
  TrackToBand { band, track, found } = any_track_to_band(
    seed,
    length: 128,
    start: 40,
    end: 70,
    any_along: (edit rng) => 20 + rng.below(60),
  )

  // Beside an end of the weak part, the track could be the tip of a spot.
  clear = track.filter(((column, row)) => {
    (across, along) = band.place(column, row)
    is_by_end =
      28 <= across < 32 + band.shares.size and [40, 70].any(end => (along - end).abs() < 8)
    not (is_by_end or band.has(column, row))
  })

  expect clear.filter(pixel => not found.has(pixel)) == []
  expect found.filter(pixel => not track.has(pixel)) == []
}

test "a track is masked on both sides of a weak band that it crosses at a slant" {
  var scene = Image.filled(Shape { width: 64, height: 64 }, 1000.0)
  for x in 30..33 { weaken(edit scene, :column, x, 0.7) }
  track = track_through(30.0, 30.0, each(30.0, 45.0, 53.0).to_radians(), -9, 9)
  var image = expose(scene, 1, limit: 1.0)
  for (x, y) in track { add(edit image, x, y, 5000.0) }
  expect flagged(image, 3.0) == track.filter(((x, _)) => not 30 <= x < 33)
}

test "a track is found among weak bands, though they pass for noise in its tile" {
  var scene = Image.filled(Shape { width: 192, height: 64 }, 10_000.0)
  for x in [10, 11, 12, 30, 31, 32, 50, 51, 52] { weaken(edit scene, :column, x, 0.1) }
  expect_exactly_flagged(scene, 3.0, (edit image) => add_block(edit image, 25, 20, 5, 1, 2000.0))
}

test "tracing doesn't spread from a track into a star on a weak column" {
  var scene = empty_sky(64, 64)
  add_star(edit scene, Star { x: 32.0, y: 32.0, peak: 3000.0, fwhm: 4.0 })
  weaken(edit scene, :column, each(31, 32, 33), 0.3)
  expect_exactly_flagged(scene, 4.0, (edit image) => add_block(edit image, 36, 32, 8, 1, 3000.0))
}
