// What an exposure's hits were judged against.
import ./bayer { Pattern, Sensor }
import ./image { Shape }
import ./mosaic { Mosaic }
import ./plane { Plane }

// Its weak lines have been bridged.
pub type Background = monochrome(Plane) | color(Pattern, Mosaic)

pub fn Background.sensor(self) -> Sensor {
  match self {
    :monochrome(_) => :monochrome
    :color(pattern, _) => :color(pattern)
  }
}

// Whether this pixel of the frame is on a line that was found to be weak.
pub fn Background.is_weak(self, shape: Shape, pixel: Size) -> Bool {
  (x, y) = shape.position(pixel)
  match self {
    :monochrome(plane) => plane.weak.has(x, y)
    :color(_, split) => split.is_weak(x, y)
  }
}
