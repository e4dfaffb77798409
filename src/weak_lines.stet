// Finds the rows and columns that record too little light, by how dark they are on bare sky. Each
// line goes through these steps, as the first of a band of up to four:
// - dips.stet quickly rules out nearly all of it.
// - weak_stretches.stet judges what's left in fixed *stretches* of 64 pixels. That needs little
//   bare sky, but only shows a fault that fills most of a stretch, and not where it ends.
// - weak_parts.stet judges it in sliding *windows* of 24 bare pixels. That finds a short fault
//   wherever it lies, and its ends too.
// A pixel is weak if either says so. Both compare a line with the sky as bands.stet says.
part bands, dips, weak_parts, weak_stretches

import parallel
import ./image { Image, Shape, blank }
import ./noise { Noise }
import ./profile { Axis }
import ./ranks

// A weak line is over this many deviations below the sky on both sides.
const weak_deviations: F32 = 4.0

// A fault can begin partway along a line. It's sound again where it's less than this far below.
const sound_deviations: F32 = 2.0

// A pixel that's further above the sky than this has some object's light.
pub const object_deviations: F32 = 3.0

// A whole row or column.
pub data Line { axis: Axis, number: Int }

pub fn Line.beside(self, offset: Int) -> Line { Line { ..self, number: @number + offset } }

pub fn Line.position(self, along: Int) -> (Int, Int) {
  if @axis is :row { (along, @number) } else { (@number, along) }
}

pub fn Line.level(self, image: Image, along: Int) -> F32 {
  (x, y) = @position(along)
  image.at(x, y)
}

pub fn length_along(shape: Shape, axis: Axis) -> Size {
  if axis is :row { shape.width } else { shape.height }
}

// For each weak line, this says which of its pixels are weak.
pub type WeakLines { pixels: Map<Line, List<Bool>> }

pub fn WeakLines.new() -> WeakLines { WeakLines { pixels: Map() } }

pub fn WeakLines.is_empty(self) -> Bool { @pixels.is_empty() }

pub fn WeakLines.lines(self) -> List<Line> { @pixels.keys() }

pub fn WeakLines.covers(self, line: Line, along: Int) -> Bool {
  @pixels.get(line)?.get(along) == true
}

pub fn WeakLines.has_pixel(self, shape: Shape, index: Size) -> Bool {
  (x, y) = shape.position(index)
  @has(x, y)
}

pub fn WeakLines.has(self, x: Int, y: Int) -> Bool {
  @covers(Line { axis: :column, number: x }, y) or @covers(Line { axis: :row, number: y }, x)
}

// Adds the other's rows or columns, which can be a pixel longer or shorter than those of `shape`.
pub fn WeakLines.include(edit self, other: WeakLines, axis: Axis, shape: Shape) {
  for line, theirs in other.pixels {
    if line.axis != axis { continue }

    edit own = @pixels.get_or_insert(line, List.filled(length_along(shape, axis), false))
    for along, edit is_weak in own { is_weak = is_weak or theirs[min(along, theirs.size - 1)] }
  }
}

// What the two searches found in the band that starts at one line.
type Sightings { lines: List<Line>, parts: List<WeakPart> }

pub fn find(image: Image, noise: Noise) -> WeakLines {
  var pixels = Map<Line, List<Bool>>()
  for axis in Axis.all {
    // The first line has no sky before it.
    sightings = parallel.filled_by(length_along(image.shape, axis.other()) - 1, before => {
      first = Line { axis, number: before + 1 }
      dips = first.dips_by_stretch(image, noise)
      Sightings {
        lines: lines_showing_from(image, noise, first, dips),
        parts: parts_showing_from(image, noise, first, dips),
      }
    })

    for line in Set.of(sightings.flat_map(seen => seen.lines)) {
      pixels[line] = weak_pixels(image, noise, line)
    }

    for part in sightings.flat_map(seen => seen.parts) {
      edit own =
        pixels.get_or_insert(part.line, List.filled(length_along(image.shape, axis), false))
      own[part.start..part.end].fill(true)
    }
  }

  WeakLines { pixels }
}

fn with_neighbors<T>(items: [T], index: Size) -> [T] {
  items[max(index - 1, 0)..min(index + 2, items.size)]
}

// Where each sequence of true flags starts, and where it ends.
fn true_ranges(flags: [Bool]) -> List<(Size, Size)> {
  var ranges = List<(Size, Size)>(), start = 0
  for alike in flags.chunks_by(flag => flag) {
    if alike[0] { ranges.push((start, start + alike.size)) }
    start += alike.size
  }

  ranges
}
