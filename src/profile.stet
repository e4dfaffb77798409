// How the light falls away on both sides of a pixel. Stars are measured by this, and hits are
// judged by it.
import ./image { Image }

pub table Axis | dx: Int | dy: Int {
  row          | 1       | 0
  column       | 0       | 1
}

pub fn Axis.other(self) -> Axis {
  if self is :row { :column } else { :row }
}

pub type Direction = Int where -1 <= it <= 1

// A pixel, with its brightness and that of the background that it stands on.
pub data Spot { x: Size, y: Size, level: F32, floor: F32 }

pub fn Spot.height(self) -> F32 { @level - @floor }

// The same level and floor at another pixel, to measure the mark there by this one's height.
pub fn Spot.moved(self, dx: Int, dy: Int) -> Spot { Spot { ..self, x: @x + dx, y: @y + dy } }

pub fn Spot.stepped(self, axis: Axis, offset: Int) -> Spot {
  @moved(offset * axis.dx, offset * axis.dy)
}

// Another pixel's height, as a share of this one's.
pub fn Spot.share_at(self, image: Image, dx: Int, dy: Int) -> F32 {
  (image.at(@x + dx, @y + dy) - @floor) / @height()
}

// The nearest pixel on one side that is below half of the spot's height.
pub data Edge { distance: Size, height: F32 }

pub data Profile { peak: F32, before: Edge, after: Edge }

// The number of pixels between the edges.
pub fn Profile.width(self) -> Int { @before.distance + @after.distance - 1 }

// The offsets of the two pixels that are halfway between the edges. They may be the same one.
pub fn Profile.middle(self) -> [Int; 2] {
  shift = @after.distance - @before.distance
  [shift.floor_div(2), shift.ceil_div(2)]
}

pub fn level_at(image: Image, spot: Spot, axis: Axis, offset: Int) -> F32 {
  image.at(spot.x + offset * axis.dx, spot.y + offset * axis.dy)
}

pub fn height_at(image: Image, spot: Spot, axis: Axis, offset: Int) -> F32 {
  level_at(image, spot, axis, offset) - spot.floor
}

// Whether the pixel that is `offset` steps along the axis has less than half of the spot's height.
pub fn is_dim(image: Image, spot: Spot, axis: Axis, offset: Int) -> Bool {
  level_at(image, spot, axis, offset) < 0.5 * (spot.level + spot.floor)
}

// This is written out again, so that a change to `is_dim` can't loosen the claims unnoticed.
spec fn is_below_half(image: Image, spot: Spot, axis: Axis, offset: Int) -> Bool {
  level_at(image, spot, axis, offset) < 0.5 * (spot.level + spot.floor)
}

// Whether the nearest dim pixel in this direction is `distance` steps away.
pub spec fn is_edge(
  image: Image,
  spot: Spot,
  axis: Axis,
  direction: Direction,
  distance: Size,
) -> Bool {
  distance > 0
    and is_below_half(image, spot, axis, direction * distance)
    and every nearer in 1..distance { not is_below_half(image, spot, axis, direction * nearer) }
}

spec fn Edge.is_of(self, image: Image, spot: Spot, axis: Axis, direction: Direction) -> Bool {
  is_edge(image, spot, axis, direction, @distance)
    and identical(@height, level_at(image, spot, axis, direction * @distance) - spot.floor)
}

// Returns none if an edge is further than `reach`, or is hidden by the frame.
pub fn along(image: Image, spot: Spot, axis: Axis, reach: Size) -> Profile? {
  claim if result is some(cut) {
    identical(cut.peak, spot.level - spot.floor)
      and cut.before.is_of(image, spot, axis, -1)
      and cut.after.is_of(image, spot, axis, 1)
      and max(cut.before.distance, cut.after.distance) <= reach
  }

  Profile {
    peak: spot.height(),
    before: try find_edge(image, spot, axis, -1, reach),
    after: try find_edge(image, spot, axis, 1, reach),
  }
}

fn find_edge(image: Image, spot: Spot, axis: Axis, direction: Direction, reach: Size) -> Edge? {
  claim if result is some(edge) {
    edge.is_of(image, spot, axis, direction) and edge.distance <= reach
  }

  for distance in 1..reach + 1 {
    invariant every nearer in 1..distance {
      not is_below_half(image, spot, axis, direction * nearer)
    }

    offset = direction * distance
    if is_dim(image, spot, axis, offset) {
      return Edge { distance, height: level_at(image, spot, axis, offset) - spot.floor }
    }
  }

  none
}

// Both functions below rest on one fact about a Gaussian of full width w at half maximum. Take any
// point on it, and the points a pixels before and b after. The geometric mean of their heights,
// weighted by b and a, is 2^(-4ab/w²) of the height between them, wherever the center lies.

// The width of the Gaussian through the peak and both edges.
pub fn Profile.fitted_fwhm(self) -> F32? {
  if not (@before.height > 0.0 and @after.height > 0.0) { return none }

  (a, b) = (F32(@before.distance), F32(@after.distance))
  halvings = (b * (@peak / @before.height).log2() + a * (@peak / @after.height).log2()) / (a + b)
  (4.0 * a * b / halvings).sqrt()
}

// If the optics blur a point to `fwhm`, the higher edge is at least this high. That holds for any
// sum of points too, such as a double star, a galaxy or a meteor, and even if it's saturated.
pub fn Profile.lowest_focused_edge(self, fwhm: F32) -> F32 {
  @peak * falloff(fwhm, @before.distance * @after.distance)
}

// The share of a Gaussian's peak that's left at a distance from its center.
pub fn falloff(fwhm: F32, squared_distance: Int) -> F32 {
  (-4.0 * F32(squared_distance) / (fwhm * fwhm)).exp2()
}

pub fn Profile.higher_edge(self) -> F32 { max(@before.height, @after.height) }

pub fn Profile.lower_edge(self) -> F32 { min(@before.height, @after.height) }
