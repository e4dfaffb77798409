// A color camera's frame, as four exposures: one for each place in the 2x2 cell. Nothing that looks
// for stars or hits is told which color is where, so a wrong pattern can't change what's found.
import parallel
import ./bridges
import ./filters
import ./image { Image, Place, Shape, place_at, places }
import ./noise { Noise, Tile }
import ./weak_lines { WeakLines }

// The pixels at one place in the cell. Pixel (x, y) of the frame is at (x / 2, y / 2) in its own.
pub data Quarter { image: Image, smooth: Image, noise: Noise, weak: WeakLines }

pub data Mosaic { shape: Shape, quarters: List<Quarter> } where quarters.size == 4

// Apart from its weak lines, the quarter has the frame's own pixels.
spec fn Quarter.is_from(self, frame: Image, place: Int) -> Bool {
  opaque
  (shape, left, top) = (@image.shape, place % 2, place / 2)
  0 <= place < 4
    and shape.width == (frame.shape.width + 1 - left) / 2
    and shape.height == (frame.shape.height + 1 - top) / 2
    and filters.smoothed(@image) returns _
    and identical(filters.smoothed(@image), @smooth)
    and every index, level in @image.pixels {
      @weak.has_pixel(shape, index)
        or identical(level, frame.at(index % shape.width * 2 + left, index / shape.width * 2 + top))
    }
}

pub spec fn Mosaic.is_from(self, frame: Image) -> Bool {
  @shape == frame.shape and every place, quarter in @quarters { quarter.is_from(frame, place) }
}

// Returns none if a quarter has too few pixels to measure its noise.
pub fn split(frame: Image, step: F32) -> Mosaic? {
  claim if result is some(mosaic) { mosaic.is_from(frame) }

  if min(frame.shape.width, frame.shape.height) < 2 { return none }

  var quarters = List<Quarter>()
  for place in places {
    image = pixels_at(frame, place)
    smooth = filters.smoothed(image)
    measured = try noise.measure(image, smooth, step)
    weak = weak_lines.find(image, measured)
    quarters.push(Quarter { image, smooth, noise: measured, weak })
  }

  // Each of the frame's lines has two colors, and the darker one's sky may not show that it's weak.
  found = quarters.map(quarter => quarter.weak)
  for place, edit quarter in quarters {
    quarter.weak.include(found[place ^ 1], :row, quarter.image.shape)
    quarter.weak.include(found[place ^ 2], :column, quarter.image.shape)
  }

  Mosaic { shape: frame.shape, quarters }
}

fn pixels_at(frame: Image, place: Place) -> Image {
  (left, top) = (place % 2, place / 2)
  shape = Shape {
    width: (frame.shape.width + 1 - left) / 2,
    height: (frame.shape.height + 1 - top) / 2,
  }

  pixels = parallel.filled_by(shape.area(), index => {
    (x, y) = shape.position(index)
    frame.at(2 * x + left, 2 * y + top)
  })

  Image { shape, pixels }
}

// Carries the light across the weak lines, as has to be done before hits are looked for.
pub fn Mosaic.bridge(edit self) {
  claim every frame: Image {
    if (old self).is_from(frame) { @is_from(frame) }
  }

  for edit quarter in @quarters {
    if quarter.weak.is_empty() { continue }

    quarter.image = bridges.bridged(quarter.image, quarter.noise, quarter.weak)
    quarter.smooth = filters.smoothed(quarter.image)
    quarter.noise = quarter.noise.with_tiles_of(quarter.image)
  }
}

// Where a pixel of the frame is in its own quarter.
pub fn Mosaic.quarter_index(self, index: Size) -> Size {
  (x, y) = @shape.position(index)
  y / 2 * ((@shape.width + 1 - x % 2) / 2) + x / 2
}

// Where a pixel of one quarter is in the frame.
pub fn Mosaic.frame_index(self, place: Place, index: Size) -> Size {
  (x, y) = @quarters[place].image.shape.position(index)
  @shape.index(2 * x + place % 2, 2 * y + place / 2)
}

// Everything outside the frame is blank.
pub fn Mosaic.at(self, x: Int, y: Int) -> F32 {
  @quarters[place_at(x, y)].image.at(x.floor_div(2), y.floor_div(2))
}

pub fn Mosaic.tile_at(self, x: Size, y: Size) -> Tile {
  @quarters[place_at(x, y)].noise.tile_at(x / 2, y / 2)
}

// The whole frame, less each color's own sky.
pub fn Mosaic.above_sky(self) -> Image {
  var light = Image.filled(@shape, 0.0)
  light.pixels.parallel_chunks(@shape.width, (start, edit row) => {
    y = start / @shape.width
    for x, edit level in row { level = @at(x, y) - F32(@tile_at(x, y).sky) }
  })

  light
}

pub fn Mosaic.is_weak(self, x: Size, y: Size) -> Bool {
  @quarters[place_at(x, y)].weak.has(x / 2, y / 2)
}

pub spec fn Mosaic.has_weak_pixel(self, index: Size) -> Bool {
  quarter = @quarters[@shape.place(index)]
  quarter.weak.has_pixel(quarter.image.shape, @quarter_index(index))
}
