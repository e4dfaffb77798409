import ./measures { mosaic_of }
import ./profile { Axis }
import ./scenes { color_sky, expose, weaken }

test "each pixel is in one quarter, whether the sides are even or odd" {
  frame = expose(color_sky(each(6, 7), each(8, 9)), 1)
  mosaic = mosaic_of(frame)
  quarters = mosaic.quarters
  expect quarters.sum(quarter => quarter.image.pixels.size) == frame.pixels.size
  for index, level in frame.pixels {
    (x, y) = frame.shape.position(index)
    expect quarters[x % 2 + y % 2 * 2].image.at(x / 2, y / 2) == level
    expect mosaic.frame_index(frame.shape.place(index), mosaic.quarter_index(index)) == index
  }
}

test "a frame isn't split if a color has no room for a 3x3 window" {
  (width, height) = each((1, 9), (9, 1), (5, 9), (9, 5))
  expect split(color_sky(width, height), 1.0) is none
}

test "a darker color is no weak line" {
  var mosaic = mosaic_of(expose(color_sky(96, 96), 1))
  mosaic.bridge()
  expect mosaic.quarters.all(quarter => quarter.weak.is_empty())
}

// With 129 pixels, one of the line's colors has a stretch more than the other.
test "a line is weak all along, though only one of its colors shows that" {
  (axis, line) = (each(Axis.all), each(40, 41))
  var scene = color_sky(129, 129, [4.0, 400.0, 400.0, 4.0])
  weaken(edit scene, axis, line, 0.3)
  var mosaic = mosaic_of(expose(scene, 1))
  mosaic.bridge()
  for index in 0..scene.pixels.size {
    (x, y) = scene.shape.position(index)
    expect mosaic.is_weak(x, y) == (x * axis.dy + y * axis.dx == line)
  }
}
