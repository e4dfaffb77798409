// What the program makes of a synthetic exposure, for the tests of every module.
import ./detect
import ./image { Image }
import ./mosaic { Mosaic }
import ./noise { Noise }
import ./plane { Plane }
import ./scenes { expose, positions_where }

// A camera's samples are whole numbers, so `step` is usually 1.
pub fn plane_of(image: Image, step: F32 = 1.0) -> Plane {
  plane.measure(Frozen.of(image), step) else panic("the image has known pixels")
}

pub fn noise_of(image: Image, step: F32 = 1.0) -> Noise { plane_of(image, step).noise }

pub fn mosaic_of(frame: Image) -> Mosaic {
  mosaic.split(frame, 1.0) else panic("each color has a sky")
}

// The positions of the pixels that are found to be hits, among stars of this width.
pub fn flagged(image: Image, fwhm: F64) -> List<(Size, Size)> {
  var whole = plane_of(image)
  flags = detect.flag_hits(edit whole, F32(fwhm), 5.0)
  positions_where(image, index => flags[index])
}

pub fn flagged_in_mosaic(frame: Image, fwhm: F64) -> List<(Size, Size)> {
  var split = mosaic_of(frame)
  flags = detect.flag_mosaic_hits(edit split, F32(0.5 * fwhm), 5.0)
  positions_where(frame, index => flags[index])
}

// Expects just what `draw` adds to be flagged. The noise is kept low, since a spike that's
// beside a hit would rightly be masked with it.
pub fn expect_exactly_flagged(scene: Image, fwhm: F64, draw: fn(edit Image)) {
  clean = expose(scene, 1, limit: 1.3)
  var image = copy clean
  draw(edit image)
  expect flagged(image, fwhm)
    == positions_where(image, index => image.pixels[index] != clean.pixels[index])
}
