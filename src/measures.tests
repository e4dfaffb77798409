// What the program makes of a synthetic exposure, for the tests of every module.
import ./detect
import ./image { Image }
import ./mosaic { Mosaic }
import ./noise { Noise }
import ./plane { Plane }
import ./scenes { positions_where }

// A camera's samples are whole numbers, so `step` is usually 1.
pub fn plane_of(image: Image, step: F32 = 1.0) -> Plane {
  plane.measure(Frozen.of(image), step) else panic("the image has known pixels")
}

pub fn noise_of(image: Image, step: F32 = 1.0) -> Noise { plane_of(image, step).noise }

pub fn mosaic_of(frame: Image) -> Mosaic {
  mosaic.split(frame, 1.0) else panic("each color has a sky")
}

// The positions of the pixels that are found to be hits, among stars of this width.
pub fn flagged(image: Image, fwhm: F64) -> List<(Size, Size)> {
  var whole = plane_of(image)
  flags = detect.find_mask(edit whole, F32(fwhm), 5.0)
  positions_where(image, index => flags[index])
}

pub fn flagged_in_mosaic(frame: Image, fwhm: F64) -> List<(Size, Size)> {
  var split = mosaic_of(frame)
  flags = detect.find_mosaic_mask(edit split, F32(0.5 * fwhm), 5.0)
  positions_where(frame, index => flags[index])
}
