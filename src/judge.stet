// Decides whether one pixel is sharper than the telescope could have made it. Apart from the
// noise, every test here compares ratios of light, so brightness alone never condemns a pixel.
part dead_pixels, wide_spots

import ./image { Image, blank }
import ./plane { Plane }
import ./profile { Axis, Profile, Spot }
import ./ranks
import ./stars { Fwhm }

// A hit has to be sharper than a star of this share of the measured width, since focus varies
// across a frame and real stars have sharper cores than Gaussians.
const sharpest_star_share: F32 = 0.7

// The stars' measured width may be this much too high.
const width_error: F32 = 0.1

// How many times the fine structure a seed's sharpness has to be.
const min_contrast: F32 = 2.0

// How far a pixel has to rise above its edges, in standard deviations of the noise.
const min_rise: F32 = 3.0

// How many deviations lower than a star's its edges have to be.
pub table Evidence | margin: F32 {
  to_start         | 2.0
  to_continue      | 0.5
}

pub data Judge { plane: read Plane, fwhm: Fwhm }

// A spot of this many pixels across counts as being as wide as the stars.
pub fn pixels_across(fwhm: Fwhm) -> Size {
  claim (0.9 * fwhm).ceil().to_int(1, 100) == result
  claim 1 <= result <= 100
  claim never panics

  prove identical(fwhm * (1.0 - width_error), 0.9 * fwhm)
  prove 1.2 <= fwhm <= 100.0
  prove 1.0 <= 0.9 * fwhm <= 91.0
  (fwhm * (1.0 - width_error)).ceil().to_int(1, 100) else panic("a Fwhm is in that range")
}

pub fn Judge.pixels_across_star(self) -> Size {
  claim (0.9 * @fwhm).ceil().to_int(1, 100) == result
  claim 1 <= result <= 100
  claim never panics

  pixels_across(@fwhm)
}

// A star's light is nearly gone at this distance from its center.
fn Judge.reach(self) -> Size { @pixels_across_star() + 1 }

// The pixel's mark ends `before` and `after` steps from it. The pixel rises above those edges by
// three times the noise, and both are darker than a Gaussian of 0.7 times the stars' width allows.
// The numbers are written out, so that a change to a constant can't loosen the rule unnoticed.
spec fn Judge.is_steep_between(self, spot: Spot, axis: Axis, before: Size, after: Size) -> Bool {
  opaque
  first = profile.level_at(@plane.image, spot, axis, -before) - spot.floor
  second = profile.level_at(@plane.image, spot, axis, after) - spot.floor
  (peak, lower, higher) = (spot.level - spot.floor, min(first, second), max(first, second))
  width = 0.7 * @fwhm

  profile.is_edge(@plane.image, spot, axis, -1, before)
    and profile.is_edge(@plane.image, spot, axis, 1, after)
    and @plane.noise.at(spot.x, spot.y, spot.floor + higher) returns _
    and peak - 0.5 * (lower + higher) > 3.0 * @plane.noise.at(spot.x, spot.y, spot.floor + higher)
    and higher < peak * (-4.0 * F32(before * after) / (width * width)).exp2()
}

// It's that steep along this axis, with fewer than `limit` pixels between the edges.
spec fn Judge.is_steep_along(self, spot: Spot, axis: Axis, limit: Size) -> Bool {
  opaque
  any before in 1..limit {
    any after in 1..limit + 1 - before { @is_steep_between(spot, axis, before, after) }
  }
}

spec fn Judge.is_steep_within(self, index: Size, limit: Size) -> Bool {
  opaque
  @spot_at(index) returns _
    and (@is_steep_along(@spot_at(index), :row, limit)
      or @is_steep_along(@spot_at(index), :column, limit))
}

// The pixel is sound, and along its row or its column, its light falls away faster than a star's.
pub spec fn Judge.is_steep(self, index: Size) -> Bool {
  index < @plane.image.pixels.size
    and @plane.image.pixels[index] < blank
    and not @plane.weak.has_pixel(@plane.image.shape, index)
    and @is_steep_within(index, 2 * @reach())
}

// It does so in a mark that's narrower than the stars. Narrowness alone wouldn't do, since many
// real stars have fewer whole pixels above half their height than `pixels_across_star`.
pub spec fn Judge.is_narrow_and_steep(self, index: Size) -> Bool {
  @is_steep(index) and @is_steep_within(index, @pixels_across_star())
}

// A pixel in a corner of the frame could be the edge of a star that's outside it.
pub proof fn corners_are_never_steep(judge: Judge, index: Size) {
  spec shape = judge.plane.image.shape

  require index % shape.width == 0 or index % shape.width == shape.width - 1
  require index / shape.width == 0 or index / shape.width == shape.height - 1

  claim not judge.is_steep(index)
}

pub type Verdict =
  | focused  // The telescope could have made it, or it's in a wide spot or on a weak line.
  | steep    // It falls away too fast on both sides, but its mark is as wide as a star.
  | narrow   // It's steep, and its mark is narrower than the stars.

// Whether a hit starts here. `sharpness` is already known to stand out from the noise.
pub fn Judge.is_seed(self, index: Size, sharpness: F32) -> Bool {
  claim if result { @is_narrow_and_steep(index) }

  @verdict(index, :to_start) is :narrow
    and sharpness > min_contrast * @fine_structure(index)
    and not @is_rim_of_wide_spot(index)
}

pub fn Judge.verdict(self, index: Size, evidence: Evidence) -> Verdict {
  claim if result is not :focused { @is_steep(index) }
  claim if result is :narrow { @is_narrow_and_steep(index) }

  if @plane.weak.has_pixel(@plane.image.shape, index) { return :focused }

  spot = @spot_at(index)
  var verdict = Verdict.focused
  for axis in Axis.all {
    invariant verdict is :focused or (verdict is :steep and @is_steep(index))

    cut = @steep_profile(spot, axis, evidence) else continue
    if verdict is :focused and @is_in_wide_spot(spot) { return :focused }

    prove @is_steep_along(spot, axis, 2 * @reach())
    prove if cut.width() < @pixels_across_star() {
      @is_steep_along(spot, axis, @pixels_across_star())
    }

    if cut.width() < @pixels_across_star() { return :narrow }
    verdict = :steep
  }

  verdict
}

// Returns the profile through the spot if it falls faster on both sides than focused light can.
fn Judge.steep_profile(self, spot: Spot, axis: Axis, evidence: Evidence) -> Profile? {
  claim if result is some(cut) {
    spot.level < blank
      and max(cut.before.distance, cut.after.distance) <= @reach()
      and @is_steep_between(spot, axis, cut.before.distance, cut.after.distance)
  }

  if not spot.floor < spot.level < blank { return none }

  cut = try profile.along(@plane.image, spot, axis, @reach())
  noise = @plane.noise.at(spot.x, spot.y, spot.floor + cut.higher_edge())
  rise = cut.peak - 0.5 * (cut.lower_edge() + cut.higher_edge())
  lowest = cut.lowest_focused_edge(sharpest_star_share * @fwhm)
  shortfall = lowest - cut.higher_edge()
  proof is_below_by_margin(cut.higher_edge(), lowest, noise, evidence)
  is_steep = rise > min_rise * noise and shortfall > evidence.margin * noise
  if is_steep and not @has_dead_edge(spot, axis, cut) { cut } else { none }
}

proof fn is_below_by_margin(edge: F32, lowest: F32, noise: F32, evidence: Evidence) {
  require not noise < 0.0

  claim if lowest - edge > evidence.margin * noise { edge < lowest }
}

const rays = [(1, 0), (1, 1), (0, 1), (-1, 1), (-1, 0), (-1, -1), (0, -1), (1, -1)]

// The floor is the darkest median within a star's reach. A floor that was too high would make a
// star seem narrow, so this errs low.
pub fn Judge.spot_at(self, index: Size) -> Spot {
  (x, y) = @plane.image.shape.position(index)

  // Medians run high along the frame and beside blanks, so there the pixels themselves count too.
  is_on_border = rays.any(((dx, dy)) => @plane.image.at(x + dx, y + dy) == blank)
  var floor = darkest_on_rays(@plane.smooth, x, y, @reach())
  if is_on_border {
    floor = min(floor, darkest_on_rays(@plane.image, x, y, @reach()))
  }

  Spot { x, y, level: @plane.image.pixels[index], floor }
}

fn darkest_on_rays(image: Image, x: Int, y: Int, reach: Size) -> F32 {
  var darkest = blank
  for distance in 1..=reach {
    for (dx, dy) in rays {
      darkest = min(darkest, image.at(x + distance * dx, y + distance * dy))
    }
  }

  darkest
}

// How far the 3x3 median stands above the 7x7 median of those medians, as in L.A.Cosmic (van
// Dokkum 2001). It's large on a compact source, and about zero on a thin mark.
fn Judge.fine_structure(self, index: Size) -> F32 {
  (x, y) = @plane.image.shape.position(index)
  var window = [blank; 49], count = 0
  for k in 0..49 {
    level = @plane.smooth.at(x + k % 7 - 3, y + k / 7 - 3)
    if level < blank {
      window[count] = level
      count += 1
    }
  }

  if count == 0 {
    blank
  } else {
    @plane.smooth.pixels[index] - ranks.median(edit window[..count])
  }
}
