// Fills masked pixels from their clean neighbors. It copies a neighbor's stored bytes within the
// original file, so nothing is rounded, rescaled or encoded again.
import ./fits { Layout }
import ./image { Image, blank }
import ./ranks

// A median of fewer neighbors would follow any one of them that's odd.
const min_neighbors = 3

// Whether this byte of the file is part of a masked pixel.
pub spec fn is_masked_byte(layout: Layout, mask: [Bool], at: Int) -> Bool {
  at >= layout.start and mask.get((at - layout.start) / layout.sample_bytes) == true
}

// `image` is what `file` holds. It has to have a pixel that's neither masked nor blank.
pub fn fill(edit file: [u8], layout: Layout, image: Image, mask: [Bool]) {
  require mask.size == image.pixels.size
  require layout.start + mask.size * layout.sample_bytes <= file.size

  // Only masked pixels change.
  claim every at in 0..file.size {
    is_masked_byte(layout, mask, at) or file[at] == (old file)[at]
  }

  for pixel, is_masked in mask {
    if is_masked {
      copy_sample(edit file, layout, mask, donor_for(image, mask, pixel), pixel)
    }
  }
}

// This is the only function that changes the file.
fn copy_sample(edit file: [u8], layout: Layout, mask: [Bool], donor: Size, pixel: Size) {
  // A flagged pixel is never used to fill another.
  proved require mask.get(donor) == false
  proved require mask.get(pixel) == true

  claim every at in 0..file.size {
    is_masked_byte(layout, mask, at) or file[at] == (old file)[at]
  }

  size = layout.sample_bytes
  file.copy_items(layout.start + donor * size, layout.start + pixel * size, size)
}

// The clean neighbor of median brightness.
fn donor_for(image: Image, mask: [Bool], pixel: Size) -> Size {
  claim mask.get(result) == false

  var ranked = clean_neighbors(image, mask, pixel).map(index => (image.pixels[index], index))
  ranks.median(edit ranked).1
}

// Searches outward, a ring at a time, until it has enough.
fn clean_neighbors(image: Image, mask: [Bool], pixel: Size) -> List<Size> {
  // No flagged pixel has a say in the median.
  claim every index in result { mask.get(index) == false }

  var neighbors = List<Size>()
  for radius in 1..max(image.shape.width, image.shape.height) {
    for index in image.shape.ring(pixel, radius) {
      if not mask[index] and image.pixels[index] < blank { neighbors.push(index) }
    }

    if neighbors.size >= min_neighbors { break }
  }

  neighbors
}
