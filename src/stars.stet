// Measures how wide this exposure's stars are.
part colored_stars, false_stars, hot_pixels

import parallel
import ./image { Image, blank, place_at, places }
import ./mosaic { Mosaic }
import ./noise { Noise }
import ./plane { Plane }
import ./profile { Axis, Edge, Profile, Spot }
import ./ranks

// A full width at half maximum, in pixels. A narrower star can't be told from a hit whose charge
// has leaked into its neighbors.
pub type Fwhm = F32 where 1.2 <= it <= 100.0, "has to be from 1.2 to 100 pixels"

pub const min_stars = 3  // One or two could be a comet and a galaxy.

pub data Stars {
  fwhm: Fwhm,
  count: Size,
  // Hits whose charge has spread look just like very sharp stars. If they outnumber the real ones,
  // `fwhm` is theirs. The pixels can't settle that, so this is the other width that it could be.
  rival_fwhm: Fwhm?,
}

pub data TooFewStars { count: Size }

// How far a star's peak, and the median around it, have to rise above the sky's noise.
const min_peak_deviations = 15.0
const min_body_deviations = 5.0

const max_half_width = 50

// This allows for a star of 2.5 pixels that's trailed along a diagonal to twice its width.
const max_slant = 4.0

// A saturated star's pixels are all above this share of its brightest, even after calibration.
const plateau_share: F32 = 0.9

const max_hit_fwhm: F32 = 2.0

// Focus doesn't vary by this factor across a frame, so such a spot is of another kind.
const other_kind: F32 = 1.6

// A star's width along each axis.
type Widths { row: Fwhm, column: Fwhm }

fn Widths.narrower(self) -> Fwhm { min(@row, @column) }
fn Widths.wider(self) -> Fwhm { max(@row, @column) }

pub fn measure(plane: Plane) -> Stars {
  rows = parallel.filled_by(plane.image.shape.height, y => stars_in_row(plane, y))
  typical_of(rows.flat_map(row => row))
}

// If the mount drifted, the stars' narrower axis is the one that shows how sharp the optics are.
fn typical_of(stars: [Widths]) -> Stars {
  if stars.size < min_stars { fail TooFewStars { count: stars.size } }

  var rows = stars.map(star => star.row), columns = stars.map(star => star.column)
  fwhm = min(ranks.median(edit rows), ranks.median(edit columns))
  Stars { fwhm, count: stars.size, rival_fwhm: rival_of(fwhm, stars) }
}

fn rival_of(fwhm: Fwhm, stars: [Widths]) -> Fwhm? {
  if fwhm > max_hit_fwhm { return none }

  var wider = stars.map(star => star.narrower()).filter(width => width > other_kind * fwhm)
  if wider.size < min_stars { none } else { ranks.median(edit wider) }
}

fn stars_in_row(plane: Plane, y: Int) -> List<Widths> {
  var stars = List<Widths>()
  for x, level in plane.image.row(y) {
    tile = plane.noise.tile_at(x, y)
    if not F64(level) > tile.sky + min_peak_deviations * tile.deviation or level == blank {
      continue
    }

    body = plane.smooth.at(x, y)
    if not F64(body) > tile.sky + min_body_deviations * tile.deviation { continue }

    spot = Spot { x, y, level, floor: F32(tile.sky) }
    widths = star_at(plane.image, spot, body, F32(tile.deviation)) else continue
    if not is_hot_pixel(plane, spot) { stars.push(widths) }
  }

  stars
}

// `body` is the median of the spot's 3x3 window.
fn star_at(image: Image, spot: Spot, body: F32, deviation: F32) -> Widths? {
  if not is_brightest(image, spot, 1) or is_streak(image, spot, deviation) { return none }

  across = try profile.along(image, spot, :row, max_half_width)
  down = try profile.along(image, spot, :column, max_half_width)
  if not is_brightest(image, spot, max(across.width(), down.width())) { return none }

  row = try Fwhm.of(try across.fitted_fwhm())
  column = try Fwhm.of(try down.fitted_fwhm())

  if drops_too_little(spot, body, max(row, column)) { return none }

  mark = try mark_under(image, spot)
  if has_plateau(image, spot, mark, min(row, column)) { none } else { Widths { row, column } }
}

// A saturated star seems wider than it is. Its flat top gives it away.
fn drops_too_little(spot: Spot, body: F32, fwhm: F32) -> Bool {
  expected_drop = spot.height() * (1.0 - profile.falloff(fwhm, 1))
  spot.level - body < 0.5 * expected_drop
}

// The brightest pixel of a plateau can be at its rim, or be raised by a flat field's noise, so the
// drop around that pixel isn't enough to go by. A star is below 85% at a quarter of its width.
// Pixels of one color are `spacing` apart.
fn has_plateau(image: Image, spot: Spot, mark: [Size], fwhm: Fwhm, spacing: Int = 1) -> Bool {
  least = (0.25 * fwhm).ceil().to_int(1, 25) else panic("a Fwhm is in that range")
  arm = least.round_up(spacing)
  mark.any(index => {
    (x, y) = image.shape.position(index)
    [(0, 0), (arm, 0), (-arm, 0), (0, arm), (0, -arm)].all(((dx, dy)) => {
      plateau_share * spot.height() <= image.at(x + dx, y + dy) - spot.floor < blank
    })
  })
}

// A slanting track can be as wide as a star along both axes, but it's thin along one diagonal. For
// a round star, both pairs of opposite corners have the same product, wherever it's centered.
fn is_streak(image: Image, spot: Spot, deviation: F32) -> Bool {
  corners = [(-1, -1), (1, 1), (-1, 1), (1, -1)].map(((dx, dy)) => {
    F64(max(image.at(spot.x + dx, spot.y + dy) - spot.floor, deviation))
  })

  (rising, falling) = (corners[0] * corners[1], corners[2] * corners[3])
  max(rising, falling) > max_slant * min(rising, falling)
}

fn is_brightest(image: Image, spot: Spot, reach: Size) -> Bool {
  center = image.shape.index(spot.x, spot.y)
  for radius in 1..=reach {
    if image.shape.ring(center, radius).any(other => outshines(image, other, center)) {
      return false
    }
  }

  true
}

// The pixels that are joined to the spot above half its height, or none if any is brighter. A
// meteor's trail has bright spots all along it, which would outvote the stars if each counted.
fn mark_under(image: Image, spot: Spot) -> List<Size>? {
  center = image.shape.index(spot.x, spot.y)
  var mark: List<Size> = [center], seen = Set.of(mark), next = 0
  while next < mark.size {
    for other in image.shape.ring(mark[next], 1) {
      if outshines(image, other, center) { return none }
      if image.pixels[other] - spot.floor >= 0.5 * spot.height() and not seen.has(other) {
        seen.add(other)
        mark.push(other)
      }
    }

    next += 1
  }

  mark
}

// A tie goes to the earlier pixel, so that no star counts twice.
fn outshines(image: Image, other: Size, center: Size) -> Bool {
  (level, own) = (image.pixels[other], image.pixels[center])
  level > own or (level == own and other < center)
}
