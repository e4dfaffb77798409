// Synthetic exposures for the tests. Brightness is in electrons.
import random
import ./header
import ./image { Image, Shape, Side }
import ./profile { Axis }

pub const sky_level: F32 = 100.0  // Its noise is 10.

pub fn empty_sky(width: Side, height: Side) -> Image {
  Image.filled(Shape { width, height }, sky_level)
}

pub const color_skies: [F32; 4] = [100.0, 196.0, 225.0, 64.0]

// A mosaic, with a sky for each place in the cell.
pub fn color_sky(width: Side, height: Side, skies: [F32; 4] = color_skies) -> Image {
  shape = Shape { width, height }
  Image { shape, pixels: List.filled_by(shape.area(), index => skies[shape.place(index)]) }
}

pub fn add(edit image: Image, x: Int, y: Int, light: F64) {
  if image.shape.has(x, y) { image.pixels[image.shape.index(x, y)] += F32(light) }
}

// A Moffat star has the sharper core and wider wings of real seeing.
pub type Optics = gaussian | moffat

pub data Star { x: F64, y: F64, peak: F64, fwhm: F64, optics: Optics = :gaussian }

pub fn add_star(edit image: Image, star: Star) {
  reach = (star.fwhm * if star.optics is :moffat { 6.0 } else { 3.0 }).to_int_clamped(0, 1000) + 1
  (center_x, center_y) = (star.x.to_int_clamped(-99, 9999), star.y.to_int_clamped(-99, 9999))
  for y in center_y - reach..=center_y + reach {
    for x in center_x - reach..=center_x + reach {
      if not image.shape.has(x, y) { continue }

      spread = 4.0 * ((F64(x) - star.x).powi(2) + (F64(y) - star.y).powi(2)) / star.fwhm.powi(2)
      share = match star.optics {
        :gaussian => (-spread).exp2()
        :moffat => (1.0 + 0.259921 * spread).powi(-3)
      }

      add(edit image, x, y, star.peak * share)
    }
  }
}

// Beyond this, the star's light is lost in the noise of such a sky.
pub fn Star.radius_above(self, sky: F32) -> Int {
  deviations = max(@peak / F64(sky.sqrt()), 1.0)
  spread = match @optics {
    :gaussian => deviations.log2()
    :moffat => (deviations.pow(1.0 / 3.0) - 1.0) / 0.259921
  }

  (0.5 * @fwhm * spread.sqrt()).ceil().to_int_clamped(0, 1000) + 1
}

// Adds photon noise, of at most `limit` standard deviations.
pub fn expose(take image: Image, seed: Int, limit: F64 = 99.0) -> Image {
  var rng = random.new(seed)
  for edit pixel in image.pixels {
    pixel = (pixel + pixel.sqrt() * F32(rng.normal().clamp(-limit, limit))).round()
  }

  image
}

// Adds noise that makes no spikes, which would rightly be masked beside a track. It has this many
// evenly spaced levels from `-size` to `size`. With `below`, only darker pixels get any.
pub fn add_even_noise(
  edit image: Image,
  edit rng: random.Rng,
  size: F32,
  levels: Int = 2,
  below: F32? = none,
) {
  for edit pixel in image.pixels {
    if below is some(limit) and pixel >= limit { continue }
    pixel += size * (F32(2 * rng.below(levels)) / F32(levels - 1) - 1.0)
  }
}

// Such noise, as large as that of the usual sky.
pub fn with_even_noise(take image: Image, seed: Int) -> Image {
  var rng = random.new(seed)
  add_even_noise(edit image, edit rng, 10.0)
  image
}

// Makes each pixel read one less, one more or just what it should, as a low-noise camera's do.
pub fn with_low_noise(take image: Image) -> Image {
  var rng = random.new(1)
  for edit pixel in image.pixels { pixel = pixel.round() }
  add_even_noise(edit image, edit rng, 1.0, levels: 3)
  image
}

// Nine stars with peaks from 300 to 76,800, at (16, 16) and every 32 pixels from there, each
// shifted by some part of a pixel.
pub fn star_field(fwhm: F64, optics: Optics = :gaussian) -> Image {
  var image = empty_sky(96, 96), rng = random.new(7)
  for k in 0..9 {
    x = F64(16 + k % 3 * 32) + rng.float() - 0.5
    y = F64(16 + k / 3 * 32) + rng.float() - 0.5
    add_star(edit image, Star { x, y, peak: F64(300 << k), fwhm, optics })
  }

  image
}

// Adds a rectangle with hard edges.
pub fn add_block(edit image: Image, left: Int, top: Int, width: Int, height: Int, light: F64) {
  for k in 0..width * height { add(edit image, left + k % width, top + k / width, light) }
}

// The star field with two hits: the pixel at FITS position (33, 11), and (61, 65) to (65, 65).
pub fn struck_field() -> Image {
  var image = expose(star_field(3.0), 1)
  image.pixels[image.shape.index(32, 10)] = 900.0
  for k in 0..5 { image.pixels[image.shape.index(60 + k, 64)] = F32(2000 + k) }
  image
}

// A file of unsigned 16-bit samples, as most cameras write.
pub fn camera_file(image: Image, extra_cards: List<(Text, Text)> = []) -> List<u8> {
  cards: List<(Text, Text)> = [
    ("SIMPLE", "T"),
    ("BITPIX", "16"),
    ("NAXIS", "2"),
    ("NAXIS1", "{image.shape.width}"),
    ("NAXIS2", "{image.shape.height}"),
    ("BZERO", "32768"),
  ]

  var file = header.encode(cards + extra_cards)
  for level in image.pixels { file.put_be16(u16(level.to_int_clamped(0, 65535)) ^ 0x8000) }
  file.grow_to(file.size.round_up(2880), 0)
  file
}

// Adds a straight trail across the whole frame, through the star's place and with its profile.
pub fn add_trail(edit image: Image, star: Star, angle: F64) {
  for index, edit pixel in image.pixels {
    (x, y) = image.shape.position(index)
    distance = (F64(x) - star.x) * angle.sin() - (F64(y) - star.y) * angle.cos()
    pixel += F32(star.peak * (-4.0 * (distance / star.fwhm).powi(2)).exp2())
  }
}

// Makes a row or a column record only a share of its light. With no light, a pixel reads `bias`.
pub fn weaken(edit image: Image, axis: Axis, line: Int, share: F64, bias: F32 = 0.0) {
  weaken_part(edit image, axis, line, 0, max(image.shape.width, image.shape.height), share, bias)
}

// Does that to the line's pixels from `start` up to `end`.
pub fn weaken_part(
  edit image: Image,
  axis: Axis,
  line: Int,
  start: Int,
  end: Int,
  share: F64,
  bias: F32 = 0.0,
) {
  for along in start..end {
    (x, y) = if axis is :row { (along, line) } else { (line, along) }
    if not image.shape.has(x, y) { continue }

    edit pixel = image.pixels[image.shape.index(x, y)]
    pixel = bias + F32(share) * (pixel - bias)
  }
}

// The start and the end of a part of a line, with an object on it that's `radius` around `along`.
// It has `bare` or more other pixels, on one side or both, and may end inside the object.
pub fn any_part_around(
  edit rng: random.Rng,
  along: Int,
  radius: Int,
  bare: Int,
  length: Int,
) -> (Int, Int) {
  (first, last) = (max(along - radius, 0), min(along + radius, length - 1))
  room_after = length - 1 - last
  total = min(bare + if rng.chance(0.5) { 0 } else { rng.below(60) }, first + room_after)
  before = (rng.below(2 * total) - total / 2).clamp(max(total - room_after, 0), min(total, first))
  (
    if before == 0 { first + rng.below(along - first + 1) } else { first - before },
    1 + if before == total { last - rng.below(last - along + 1) } else { last + total - before },
  )
}

pub fn positions_where(image: Image, holds: fn(Size) -> Bool) -> List<(Size, Size)> {
  List
    .filled_by(image.pixels.size, index => index)
    .filter(holds)
    .map(index => image.shape.position(index))
}

pub fn add_disk(edit image: Image, x: F64, y: F64, diameter: F64, light: F64) {
  for index, edit pixel in image.pixels {
    (dx, dy) = (F64(index % image.shape.width) - x, F64(index / image.shape.width) - y)
    if 4.0 * (dx * dx + dy * dy) <= diameter * diameter { pixel += F32(light) }
  }
}

pub fn sky_with_disk(x: F64, y: F64, diameter: F64, light: F64) -> Image {
  var image = expose(empty_sky(40, 40), 1, limit: 2.5)
  add_disk(edit image, x, y, diameter, light)
  image
}

// A nebula or the Moon. Its light is halved at `radius`, and fades by e in each `softness` beyond.
pub fn add_soft_disk(edit image: Image, x: F64, y: F64, radius: F64, softness: F64, light: F64) {
  for index, edit pixel in image.pixels {
    (column, row) = image.shape.position(index)
    distance = (F64(column) - x).hypot(F64(row) - y)
    pixel += F32(light / (1.0 + ((distance - radius) / softness).exp()))
  }
}

// `texture` is the share of its light by which each pixel varies. Like photon noise, that fades at
// the limb as the square root of the light.
pub data Moon { x: F64, y: F64, radius: F64, light: F64, texture: F64, softness: F64 = 0.7 }

pub fn add_moon(edit image: Image, edit rng: random.Rng, moon: Moon) {
  var disk = Image.filled(image.shape, 0.0)
  add_soft_disk(edit disk, moon.x, moon.y, moon.radius, moon.softness, moon.light)
  for index, light in disk.pixels {
    // Where the limb fades into the sky, more than this would make spikes, which count as hits.
    deviation = min(moon.texture * (moon.light * F64(light)).sqrt(), 0.25 * F64(light))
    image.pixels[index] += light + F32(deviation * rng.normal().clamp(-2.0, 2.0))
  }
}

// Adds a Moon of any size, whose limb is `gap` or more from a track of 13 pixels that lies
// anywhere. It's dim and rough, or bright with its photon noise. The sky gets even noise.
// Returns the track.
pub fn add_moon_and_track(edit image: Image, edit rng: random.Rng, gap: F64) -> List<(Size, Size)> {
  (dx, dy) = (12 + rng.below(image.shape.width - 24), 12 + rng.below(image.shape.height - 24))
  track = track_through(12.0, 12.0, any_angle(edit rng), -6, 6)
    .map(((x, y)) => (Size(x + dx - 12), Size(y + dy - 12)))
  (radius, bearing) = (gap * (2.0 + 18.0 * rng.float().powi(2)), any_angle(edit rng))
  reach =
    track.map(((x, y)) => F64(x - dx) * bearing.cos() + F64(y - dy) * bearing.sin()).max() else 0.0
  distance = radius + reach + gap * (1.0 + 2.0 * rng.float().powi(2))
  light = 500.0 * (6.0 * rng.float()).exp2()
  add_moon(edit image, edit rng, Moon {
    x: F64(dx) + distance * bearing.cos(),
    y: F64(dy) + distance * bearing.sin(),
    radius,
    light,
    texture: (1.0 + 2.0 * rng.float()) / light.sqrt(),
    softness: 0.1 + 0.9 * rng.float(),
  })

  add_even_noise(edit image, edit rng, 10.0, levels: 3)
  charge = 250.0 * (3.0 * rng.float()).exp2()
  for (x, y) in track { add(edit image, x, y, charge) }
  track
}

// A straight track, one pixel thick, that runs from `first` steps past (x, y) to `last` steps.
pub fn track_through(x: F64, y: F64, angle: F64, first: Int, last: Int) -> List<(Size, Size)> {
  step = 1.0 / max(angle.cos().abs(), angle.sin().abs())
  List.filled_by(last - first + 1, k => {
    along = step * F64(first + k)
    (nearest_pixel(x + along * angle.cos()), nearest_pixel(y + along * angle.sin()))
  })
}

pub fn nearest_pixel(at: F64) -> Size { at.round().to_int(0, 99) else panic("it's in the frame") }

// Half of these are along a row, a column or a diagonal.
pub fn any_angle(edit rng: random.Rng) -> F64 {
  (if rng.chance(0.5) { F64(45 * rng.below(8)) } else { 360.0 * rng.float() }).to_radians()
}

// Toward a column from either side, at up to 60 degrees from head on.
pub fn any_heading_across(edit rng: random.Rng) -> F64 {
  (120.0 * rng.float() - 60.0 + F64(180 * rng.below(2))).to_radians()
}

// How much of an object's light each place in the cell records.
pub type Tint = [F32; 4]

// The brightest color records all of it. The others often record none, or all of it too.
pub fn any_tint(edit rng: random.Rng) -> Tint {
  var shares = List<F32>()
  for _ in 0..3 { shares.push(F32((1.5 * rng.float() - 0.3).clamp(0.0, 1.0))) }
  shares[rng.below(3)] = 1.0
  (red, green, blue) = (shares[0], shares[1], shares[2])
  if rng.chance(0.5) { [red, green, green, blue] } else { [green, red, blue, green] }
}

// Adds what `draw` does, as a color camera would record it.
pub fn add_tinted(edit image: Image, tint: Tint, draw: fn(edit Image)) {
  var light = Image.filled(image.shape, 0.0)
  draw(edit light)
  for index, level in light.pixels {
    image.pixels[index] += tint[light.shape.place(index)] * level
  }
}

// Adds a star that's `sharper` at these places in the cell, as if the lens were focused for them.
pub fn add_sharper_in(edit image: Image, places: [Int], star: Star, sharper: Star) {
  var own: Tint = [0.0; 4], rest: Tint = [1.0; 4]
  for place in places { swap(edit own[place], edit rest[place]) }
  add_tinted(edit image, own, (edit light) => add_star(edit light, sharper))
  add_tinted(edit image, rest, (edit light) => add_star(edit light, star))
}

// The star field on a color camera, with a hit from FITS position (61, 65) to (65, 66).
pub fn struck_mosaic(fwhm: F64) -> Image {
  var image = color_sky(96, 96)
  add_tinted(edit image, [0.7, 1.0, 1.0, 0.5], (edit light) => {
    light = star_field(fwhm)
    for edit level in light.pixels { level -= sky_level }
  })

  add_block(edit image, 60, 64, 5, 2, 2000.0)
  expose(image, 1, limit: 1.3)
}
