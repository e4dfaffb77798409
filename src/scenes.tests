// Synthetic exposures for the tests. Brightness is in electrons.
import random
import ./image { Image, Shape, Side }

pub const sky_level: F32 = 100.0  // Its noise is 10.

pub fn empty_sky(width: Side, height: Side) -> Image {
  Image.filled(Shape { width, height }, sky_level)
}

pub fn add(edit image: Image, x: Int, y: Int, light: F64) {
  if image.shape.has(x, y) { image.pixels[image.shape.index(x, y)] += F32(light) }
}

// A Moffat star has the sharper core and wider wings of real seeing.
pub type Optics = gaussian | moffat

pub data Star { x: F64, y: F64, peak: F64, fwhm: F64, optics: Optics = :gaussian }

pub fn add_star(edit image: Image, star: Star) {
  reach = (star.fwhm * if star.optics is :moffat { 6.0 } else { 3.0 }).to_int_clamped(0, 1000) + 1
  (center_x, center_y) = (star.x.to_int_clamped(-99, 9999), star.y.to_int_clamped(-99, 9999))
  for y in center_y - reach..=center_y + reach {
    for x in center_x - reach..=center_x + reach {
      if not image.shape.has(x, y) { continue }

      spread = 4.0 * ((F64(x) - star.x).powi(2) + (F64(y) - star.y).powi(2)) / star.fwhm.powi(2)
      share = match star.optics {
        :gaussian => (-spread).exp2()
        :moffat => (1.0 + 0.259921 * spread).powi(-3)
      }

      add(edit image, x, y, star.peak * share)
    }
  }
}

// Adds photon noise.
pub fn expose(take image: Image, seed: Int) -> Image {
  var rng = random.new(seed)
  for edit pixel in image.pixels { pixel = (pixel + pixel.sqrt() * F32(rng.normal())).round() }
  image
}
