// The circles that the observer has marked, and the hits that touch them.
import ./hits { Hit }
import ./image { Shape }

// A number of pixels. It's exact, so that no rounding decides whether a pixel is on a target.
type Millionths = Decimal(6)
pub type Length = Millionths where 0 <= it <= 1_000_000_000
const units_per_pixel = 1_000_000

// As in FITS viewers, the center of the first pixel is at (1, 1).
pub data Target { name: Text, x: Length, y: Length, radius: Length }

pub Target is Shown {
  fn text(self) -> Text { "{@name}={brief(@x)},{brief(@y)},{brief(@radius)}" }
}

pub Target is FromText {
  misfit = "has to be NAME=X,Y,RADIUS, as in comet=512.5,300,12"

  fn read(text: Str) -> Target? {
    (name, some(circle)) = text.cut_last('=') else return none
    if name.is_blank() or name.chars.any(char => char.is_unsafe_to_print()) { return none }

    [x, y, radius] = circle.split(',').list() else return none
    Target { name, x: try read_length(x), y: try read_length(y), radius: try read_length(radius) }
  }
}

fn read_length(text: Str) -> Length? {
  Length.of(try Millionths.from_float(try text.trim().to_float(), :half_even))
}

pub fn brief(length: Length) -> Text { length.text().without_trailing_zeros() }

// The distance along one axis from a coordinate to the nearest part of a pixel, in units. The pixel
// is counted from 0.
fn gap(coordinate: Length, pixel: Size) -> i128 {
  claim result == (nearest_point(coordinate.units, pixel) - coordinate.units).abs()

  center = i128(pixel + 1) * units_per_pixel
  max((center - coordinate.units).abs() - units_per_pixel / 2, 0)
}

spec fn nearest_point(millionths: Int, pixel: Int) -> Int {
  min(max(millionths, pixel * 1_000_000 + 500_000), pixel * 1_000_000 + 1_500_000)
}

// A pixel is on a target if any part of its square is in the circle, or on its rim.
pub spec fn is_on(target: Target, shape: Shape, pixel: Int) -> Bool {
  dx = (nearest_point(target.x.units, pixel % shape.width) - target.x.units).abs()
  dy = (nearest_point(target.y.units, pixel / shape.width) - target.y.units).abs()
  dx * dx + dy * dy <= target.radius.units * target.radius.units
}

pub fn Target.covers(self, shape: Shape, pixel: Size) -> Bool {
  claim result == is_on(self, shape, pixel)

  (x, y) = shape.position(pixel)
  (dx, dy, radius) = (gap(@x, x), gap(@y, y), i128(@radius.units))
  dx * dx + dy * dy <= radius * radius
}

// Whether the target has any pixels at all. It's enough to try the one nearest to its center.
pub fn Target.reaches(self, shape: Shape) -> Bool {
  x = @x.to_int(:half_up).clamp(1, shape.width)
  y = @y.to_int(:half_up).clamp(1, shape.height)
  @covers(shape, shape.index(x - 1, y - 1))
}

// A hit, by its position in the list of hits, and how many of its pixels are on the target.
pub data Touch { hit: Size, pixel_count: Size }

pub spec fn Target.pixels_of(self, shape: Shape, hit: Hit) -> Int {
  hit.pixels.count(pixel => is_on(self, shape, pixel))
}

// The positions of the hits that have a pixel on the target.
pub spec fn Target.touched_by(self, shape: Shape, hits: [Hit], end: Int) -> [Int] {
  range_list(0, end).filter(number => hits.get(number) is some(hit) and @pixels_of(shape, hit) > 0)
}

pub fn Target.touches(self, shape: Shape, hits: [Hit]) -> List<Touch> {
  // No hit that has a pixel on the target goes unreported.
  claim every number in 0..hits.size {
    if hits[number].pixels.any(pixel => is_on(self, shape, pixel)) {
      result.count(touch => touch.hit == number) == 1
    }
  }

  // Each count is exact.
  claim every touch in result {
    touch.hit < hits.size
      and touch.pixel_count > 0
      and touch.pixel_count == hits[touch.hit].pixels.count(pixel => is_on(self, shape, pixel))
  }

  claim result.map(touch => Int(touch.hit)) == @touched_by(shape, hits, hits.size)
  claim result.sum(touch => touch.pixel_count) == hits.sum(hit => @pixels_of(shape, hit))

  var touches = List<Touch>()
  for number, hit in hits {
    invariant every touch in touches { touch.hit < number }
    invariant touches.map(touch => Int(touch.hit)) == @touched_by(shape, hits, number)
    invariant touches.sum(touch => touch.pixel_count)
      == hits[..number].sum(each => @pixels_of(shape, each))
    invariant every done in 0..number {
      if hits[done].pixels.any(pixel => is_on(self, shape, pixel)) {
        touches.count(touch => touch.hit == done) == 1
      }
    }

    pixel_count = hit.pixels.count(pixel => @covers(shape, pixel))
    if pixel_count > 0 { touches.push(Touch { hit: number, pixel_count }) }
  }

  touches
}
