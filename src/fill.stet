// Fills masked pixels from their clean neighbors. It copies a neighbor's stored bytes within the
// original file, so nothing is rounded, rescaled or encoded again.
import ./background { Background }
import ./fits { Layout }
import ./image { Image, blank }
import ./ranks

// A median of fewer neighbors would follow any one of them that's odd.
const min_neighbors = 3

// Whether this byte of the file is part of a masked pixel.
spec fn is_masked_byte(layout: Layout, mask: [Bool], at: Int) -> Bool {
  at >= layout.start and mask.get((at - layout.start) / layout.sample_bytes) == true
}

pub spec fn changes_only_masked(file: [u8], original: [u8], layout: Layout, mask: [Bool]) -> Bool {
  file.size == original.size
    and every at in 0..file.size { is_masked_byte(layout, mask, at) or file[at] == original[at] }
}

// All that decides which pixels may fill which.
pub data Donors {
  image: read Image,  // as it was before cleaning
  background: read Background,
  flagged: [Bool],
}

spec fn Donors.is_clean(self, pixel: Int) -> Bool {
  @flagged.get(pixel) == false and @image.pixels.get(pixel) is some(level) and level < blank
}

// It also can't be on a weak line. On a color sensor, it has to be at the same place in its cell as
// `center`.
spec fn Donors.may_fill(self, center: Int, pixel: Int) -> Bool {
  opaque
  width = @image.shape.width
  @is_clean(pixel)
    and not @background.is_weak(@image.shape, pixel)
    and (@background.sensor() is :monochrome
      or (pixel % width % 2 == center % width % 2 and pixel / width % 2 == center / width % 2))
}

spec fn Donors.may_fill_within(self, center: Int, radius: Int, pixel: Int) -> Bool {
  @may_fill(center, pixel) and 0 < @image.shape.kings_moves(center, pixel) < radius
}

// There aren't three such pixels that are nearer than `radius`.
spec fn Donors.has_too_few_within(self, center: Int, radius: Int) -> Bool {
  opaque
  any first: Int, second: Int {
    every pixel in 0..@flagged.size {
      if @may_fill_within(center, radius, pixel) { pixel == first or pixel == second }
    }
  }
}

// A donor isn't flagged, blank or on a weak line, has the pixel's own color, and is no further away
// than it takes to find three such.
spec fn Donors.is_donor(self, pixel: Int, donor: Int) -> Bool {
  @may_fill(pixel, donor) and @has_too_few_within(pixel, @image.shape.kings_moves(pixel, donor))
}

// The pixel now has the bytes that a donor had in the original file.
pub spec fn is_filled(
  file: [u8],
  original: [u8],
  layout: Layout,
  donors: Donors,
  pixel: Int,
) -> Bool {
  any donor in 0..donors.flagged.size {
    donors.is_donor(pixel, donor) and layout.sample(file, pixel) == layout.sample(original, donor)
  }
}

// The donors' image is what `file` holds. It has to have a pixel that could be a donor. A pixel
// that's flagged but not masked stays as it is, and isn't used as fill.
pub fn fill(edit file: [u8], layout: Layout, donors: Donors, mask: [Bool]) {
  require mask.size == donors.image.pixels.size, donors.flagged.size == mask.size
  proved require every pixel in 0..mask.size {
    if mask[pixel] { donors.flagged[pixel] }
  }

  require layout.start + mask.size * layout.sample_bytes <= file.size

  claim changes_only_masked(file, old file, layout, mask)

  claim every pixel, is_masked in mask {
    if is_masked {
      is_filled(file, old file, layout, donors, pixel)
    } else {
      layout.sample(file, pixel) == layout.sample(old file, pixel)
    }
  }

  for pixel, is_masked in mask {
    invariant every other in 0..mask.size {
      if not mask[other] { layout.sample(file, other) == layout.sample(old file, other) }
    }

    if is_masked {
      copy_sample(edit file, layout, mask, donors.choose_for(pixel), pixel)
    }
  }
}

// This is the only function that changes the file.
fn copy_sample(edit file: [u8], layout: Layout, mask: [Bool], donor: Size, pixel: Size) {
  // A masked pixel is never used to fill another.
  proved require mask.get(donor) == false
  proved require mask.get(pixel) == true

  claim changes_only_masked(file, old file, layout, mask)

  claim layout.sample(file, pixel) == layout.sample(old file, donor)
  claim every other in 0..mask.size {
    other == pixel or layout.sample(file, other) == layout.sample(old file, other)
  }

  size = layout.sample_bytes
  file.copy_items(layout.start + donor * size, layout.start + pixel * size, size)
}

// The clean neighbor of median brightness.
fn Donors.choose_for(self, pixel: Size) -> Size {
  claim @is_donor(pixel, result)

  var ranked = @nearest_to(pixel).map(index => (@image.pixels[index], index))
  ranks.median(edit ranked).1
}

// Searches outward, a ring at a time, until it has enough.
fn Donors.nearest_to(self, pixel: Size) -> List<Size> {
  // No flagged, blank or weak pixel has a say in the median, and nor has one of another color.
  claim every index in result { @is_donor(pixel, index) }

  var neighbors = List<Size>()
  for radius in 1..max(@image.shape.width, @image.shape.height) {
    invariant every other in 0..@flagged.size {
      if @may_fill_within(pixel, radius, other) { neighbors.has(other) }
    }

    spec (first, second) = (neighbors.get(0) else 0, neighbors.get(1) else 0)
    prove every other in 0..@flagged.size {
      if @may_fill_within(pixel, radius, other) { other == first or other == second }
    }

    prove @has_too_few_within(pixel, radius)
    var ring = @image.shape.ring(pixel, radius)
    ring.retain(index => @can_fill(pixel, index))
    neighbors.append(ring)
    if neighbors.size >= min_neighbors { break }
  }

  neighbors
}

fn Donors.can_fill(self, pixel: Size, other: Size) -> Bool {
  claim result == @may_fill(pixel, other)

  shape = @image.shape
  not @flagged[other]
    and @image.pixels[other] < blank
    and (@background.sensor() is :monochrome or shape.place(other) == shape.place(pixel))
    and not @background.is_weak(shape, other)
}
