// A grid of brightness values, stored a row at a time.

// A pixel whose brightness is unknown counts as infinitely bright, because it could be hiding a
// star. That keeps medians well ordered, and no pixel looks sharp just for being beside one.
pub const blank = F32.infinity()

pub type Side = Int where 1 <= it <= 1 << 28  // Any two of these multiply to a Size.

pub data Shape { width: Side, height: Side }

pub fn Shape.area(self) -> Size { @width * @height }

pub fn Shape.has(self, x: Int, y: Int) -> Bool { 0 <= x < @width and 0 <= y < @height }

pub fn Shape.index(self, x: Int, y: Int) -> Size {
  require @has(x, y)

  y * @width + x
}

pub fn Shape.position(self, index: Size) -> (Size, Size) { (index % @width, index / @width) }

// Where a pixel is in its 2x2 cell, counted a row at a time. In a mosaic, that sets its color.
pub type Place = Int where 0 <= it < 4

pub const places: [Place; 4] = [0, 1, 2, 3]

pub fn place_at(x: Int, y: Int) -> Place { x.floor_mod(2) + 2 * y.floor_mod(2) }

pub fn Shape.place(self, index: Size) -> Place {
  claim result == index % @width % 2 + 2 * (index / @width % 2)

  (x, y) = @position(index)
  place_at(x, y)
}

pub spec fn Shape.kings_moves(self, from: Int, to: Int) -> Int {
  max((from % @width - to % @width).abs(), (from / @width - to / @width).abs())
}

// The index of each pixel that is exactly `radius` king's moves from `center`.
pub fn Shape.ring(self, center: Size, radius: Size) -> List<Size> {
  require radius >= 1

  claim every index in result { @kings_moves(center, index) == radius }
  claim every index in 0..@area() {
    if @kings_moves(center, index) == radius { result.has(index) }
  }

  (x, y) = @position(center)
  var ring = List<Size>()
  for step in -radius..radius {
    invariant every index in 0..@area() {
      if is_ring_done(index % @width - x, index / @width - y, radius, step) { ring.has(index) }
    }

    for (dx, dy) in [(step, -radius), (radius, step), (-step, radius), (-radius, -step)] {
      if @has(x + dx, y + dy) { ring.push(@index(x + dx, y + dy)) }
    }
  }

  ring
}

// Whether `ring` has passed this offset when it comes to `step` on each of its four sides.
spec fn is_ring_done(dx: Int, dy: Int, radius: Int, step: Int) -> Bool {
  (dy == -radius and -radius <= dx < step)
    or (dx == radius and -radius <= dy < step)
    or (dy == radius and -radius <= -dx < step)
    or (dx == -radius and -radius <= -dy < step)
}

// Each pixel is either finite or `blank`.
pub data Image { shape: Shape, pixels: List<F32> } where pixels.size == shape.area()

pub fn Image.filled(shape: Shape, value: F32) -> Image {
  Image { shape, pixels: List.filled(shape.area(), value) }
}

// Everything outside the frame is blank.
pub fn Image.at(self, x: Int, y: Int) -> F32 {
  if @shape.has(x, y) { @pixels[@shape.index(x, y)] } else { blank }
}

pub fn Image.row(self, y: Int) -> [F32] {
  require 0 <= y < @shape.height

  @pixels[y * @shape.width..(y + 1) * @shape.width]
}
