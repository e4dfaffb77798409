// Vector filters over each pixel's nearest neighbors. These are the loops that visit every pixel.
import ./image { Image, blank }

// Unlike `min` and `max`, these needn't handle a NaN, so each is one vector instruction.
inline fn lower(a: F32, b: F32) -> F32 {
  if a < b { a } else { b }
}

inline fn higher(a: F32, b: F32) -> F32 {
  if a > b { a } else { b }
}

inline fn middle(a: F32, b: F32, c: F32) -> F32 { higher(lower(a, b), lower(higher(a, b), c)) }

// Three vertical neighbors.
type Column { above: F32, center: F32, below: F32 }

const outside = Column { above: blank, center: blank, below: blank }

inline fn Column.lowest(self) -> F32 { lower(lower(@above, @center), @below) }
inline fn Column.median(self) -> F32 { middle(@above, @center, @below) }
inline fn Column.highest(self) -> F32 { higher(higher(@above, @center), @below) }

inline fn median_of_nine(left: Column, own: Column, right: Column) -> F32 {
  middle(
    higher(higher(left.lowest(), own.lowest()), right.lowest()),
    middle(left.median(), own.median(), right.median()),
    lower(lower(left.highest(), own.highest()), right.highest()),
  )
}

// This takes the Laplacian's stronger axis, and not the sum of both, so that a straight track is
// as sharp as a lone pixel.
inline fn sharpness(left: Column, own: Column, right: Column) -> F32 {
  neighbors = 0.5 * lower(left.center + right.center, own.above + own.below)
  if own.center < blank { higher(own.center - neighbors, 0.0) } else { 0.0 }
}

// Sets each item of `out` to `filter` of the 3x3 window around that pixel of `row`.
inline fn filter_row(
  above: [F32],
  row: [F32],
  below: [F32],
  edit out: [F32],
  filter: fn(Column, Column, Column) -> F32,
) {
  require row.size > 0, above.size == row.size, below.size == row.size, out.size == row.size

  last = row.size - 1
  for x in 1..last {
    out[x] = filter(
      Column { above: above[x - 1], center: row[x - 1], below: below[x - 1] },
      Column { above: above[x], center: row[x], below: below[x] },
      Column { above: above[x + 1], center: row[x + 1], below: below[x + 1] },
    )
  }

  for x in [0, last] {
    out[x] = filter(
      column_at(above, row, below, x - 1),
      column_at(above, row, below, x),
      column_at(above, row, below, x + 1),
    )
  }
}

fn column_at(above: [F32], row: [F32], below: [F32], x: Int) -> Column {
  if not 0 <= x < row.size { return outside }
  Column { above: above[x], center: row[x], below: below[x] }
}

// Calls `use` with the rows above and below row y.
fn with_neighbor_rows(image: Image, y: Int, use: fn([F32], [F32])) {
  is_first = y == 0
  is_last = y == image.shape.height - 1
  blanks = List.filled(if is_first or is_last { image.shape.width } else { 0 }, blank)
  use(
    if is_first { blanks[..] } else { image.row(y - 1) },
    if is_last { blanks[..] } else { image.row(y + 1) },
  )
}

simd fn medians_between(above: [F32], row: [F32], below: [F32], edit out: [F32]) {
  filter_row(above, row, below, edit out, median_of_nine)
}

simd fn sharpness_between(above: [F32], row: [F32], below: [F32], edit out: [F32]) {
  filter_row(above, row, below, edit out, sharpness)
}

// The median of each pixel's 3x3 window. Stars survive it, and thin marks don't.
pub fn smoothed(image: Image) -> Image {
  width = image.shape.width
  var pixels = List.filled(image.pixels.size, F32(0))
  pixels.parallel_chunks(width, (start, edit out) => {
    y = start / width
    with_neighbor_rows(
      image,
      y,
      (above, below) => medians_between(above, image.row(y), below, edit out),
    )
  })

  Image { shape: image.shape, pixels }
}

// Writes how far each pixel of row y stands above the mean of its two neighbors, along the row or
// the column, whichever is further. That's 0 for a blank pixel, or one that stands above neither.
pub fn sharpness_of_row(image: Image, y: Int, edit out: [F32]) {
  with_neighbor_rows(
    image,
    y,
    (above, below) => sharpness_between(above, image.row(y), below, edit out),
  )
}
