// A color camera's frame, as four exposures: one for each place in the 2x2 cell. Nothing that looks
// for stars or hits is told which color is where, so a wrong pattern can't change what's found.
import parallel
import ./image { Image, Place, Shape, place_at, places }
import ./noise { Tile }
import ./plane { Plane }
import ./profile { Axis }
import ./weak_lines { WeakLines }

// A quarter has the pixels at one place in the cell. Pixel (x, y) of the frame is at (x / 2, y / 2)
// in its own.
pub data Mosaic { shape: Shape, quarters: List<Plane> } where quarters.size == 4

spec fn has_quarter_shape(image: Image, frame: Image, place: Int) -> Bool {
  image.shape.width == (frame.shape.width + 1 - place % 2) / 2
    and image.shape.height == (frame.shape.height + 1 - place / 2) / 2
}

spec fn has_own_pixel(image: Image, frame: Image, place: Place, index: Size) -> Bool {
  opaque
  (x, y) = (index % image.shape.width, index / image.shape.width)
  image.pixels.get(index) is some(level)
    and identical(level, frame.at(2 * x + place % 2, 2 * y + place / 2))
}

spec fn is_exact_quarter(quarter: Plane, frame: Image, place: Place) -> Bool {
  has_quarter_shape(quarter.image, frame, place)
    and quarter.has_own_medians()
    and every index in 0..quarter.image.pixels.size {
      has_own_pixel(quarter.image, frame, place, index)
    }
}

// Apart from its weak lines, the quarter has the frame's own pixels.
spec fn is_quarter(quarter: Plane, frame: Image, place: Place) -> Bool {
  opaque
  has_quarter_shape(quarter.image, frame, place)
    and quarter.has_own_medians()
    and every index in 0..quarter.image.pixels.size {
      quarter.weak.has_pixel(quarter.image.shape, index)
        or has_own_pixel(quarter.image, frame, place, index)
    }
}

pub spec fn Mosaic.is_exactly_from(self, frame: Image) -> Bool {
  @shape == frame.shape
    and every place, quarter in @quarters { is_exact_quarter(quarter, frame, place) }
}

pub spec fn Mosaic.is_from(self, frame: Image) -> Bool {
  @shape == frame.shape and every place, quarter in @quarters { is_quarter(quarter, frame, place) }
}

// Returns none if a quarter has too few pixels to measure its noise.
pub fn split(frame: Image, step: F32) -> Mosaic? {
  claim if result is some(mosaic) { mosaic.is_exactly_from(frame) }

  if min(frame.shape.width, frame.shape.height) < 2 { return none }

  var quarters = List<Plane>()
  for place in 0..4 {
    quarters.push(try plane.measure(Frozen.of(pixels_at(frame, place)), step))
  }

  Mosaic { shape: frame.shape, quarters }
}

fn pixels_at(frame: Image, place: Place) -> Image {
  claim has_quarter_shape(result, frame, place)
  claim every index in 0..result.pixels.size { has_own_pixel(result, frame, place, index) }

  (left, top) = (place % 2, place / 2)
  shape = Shape {
    width: (frame.shape.width + 1 - left) / 2,
    height: (frame.shape.height + 1 - top) / 2,
  }

  pixels = parallel.filled_by(shape.area(), index => {
    (x, y) = shape.position(index)
    frame.at(2 * x + left, 2 * y + top)
  })

  Image { shape, pixels }
}

// A row or a column of the frame passes through two places in the cell. This is the other one.
fn other_place_along(axis: Axis, place: Place) -> Place {
  place_at(place % 2 + axis.dx, place / 2 + axis.dy)
}

// Each of the frame's lines has two colors, and the darker one's sky may not show that it's weak.
fn Mosaic.find_weak_lines(self) -> List<WeakLines> {
  found = @quarters.map(quarter => quarter.find_weak_lines())
  places.map(place => {
    var weak = copy found[place]
    for axis in Axis.all {
      weak.include(found[other_place_along(axis, place)], axis, @quarters[place].image.shape)
    }

    weak
  })
}

// Finds the weak lines, and carries the light across them.
pub fn Mosaic.bridge(edit self) {
  claim every frame: Image {
    if (old self).is_exactly_from(frame) { @is_from(frame) }
  }

  weak = @find_weak_lines()
  for place, edit quarter in @quarters { quarter.bridge(weak[place]) }
}

// Where a pixel of the frame is in its own quarter.
pub fn Mosaic.quarter_index(self, index: Size) -> Size {
  (x, y) = @shape.position(index)
  y / 2 * ((@shape.width + 1 - x % 2) / 2) + x / 2
}

// Where a pixel of one quarter is in the frame.
pub fn Mosaic.frame_index(self, place: Place, index: Size) -> Size {
  (x, y) = @quarters[place].image.shape.position(index)
  @shape.index(2 * x + place % 2, 2 * y + place / 2)
}

// Everything outside the frame is blank.
pub fn Mosaic.at(self, x: Int, y: Int) -> F32 {
  @quarters[place_at(x, y)].image.at(x.floor_div(2), y.floor_div(2))
}

pub fn Mosaic.tile_at(self, x: Size, y: Size) -> Tile {
  @quarters[place_at(x, y)].noise.tile_at(x / 2, y / 2)
}

// The whole frame, less each color's own sky.
pub fn Mosaic.above_sky(self) -> Image {
  var light = Image.filled(@shape, 0.0)
  light.pixels.parallel_chunks(@shape.width, (start, edit row) => {
    y = start / @shape.width
    for x, edit level in row { level = @at(x, y) - F32(@tile_at(x, y).sky) }
  })

  light
}

pub fn Mosaic.is_weak(self, x: Size, y: Size) -> Bool {
  @quarters[place_at(x, y)].weak.has(x / 2, y / 2)
}

// A pixel is weak in its quarter just if it is in the frame. If not, it has its own level there.
pub proof fn keeps_level(mosaic: Mosaic, frame: Image, index: Size) {
  require mosaic.is_from(frame), index < frame.pixels.size

  spec (x, y) = (index % frame.shape.width, index / frame.shape.width)
  spec quarter = mosaic.quarters[mosaic.shape.place(index)]
  spec inner = mosaic.quarter_index(index)
  claim quarter.weak.has_pixel(quarter.image.shape, inner) == mosaic.is_weak(x, y)
  claim if not mosaic.is_weak(x, y) {
    quarter.image.pixels.get(inner) is some(level) and identical(level, frame.pixels[index])
  }

  shape = quarter.image.shape
  prove is_quarter(quarter, frame, mosaic.shape.place(index))
  prove shape.has(x / 2, y / 2) and inner == y / 2 * shape.width + x / 2
}
