// Finds the rows and columns that record too little light, by how dark they are on bare sky.
part weak_parts

import parallel
import ./image { Image, Shape, blank }
import ./noise { Noise }
import ./profile { Axis }
import ./ranks

// A weak line is over this many deviations below the sky on both sides.
const weak_deviations: F32 = 4.0

// A fault can begin partway along a line. It's sound again where it's less than this far below.
const sound_deviations: F32 = 2.0

// A pixel that's further above the sky than this is lit by something.
pub const lit_deviations: F32 = 3.0

const widest_band = 4

// Lines are read in stretches of this many pixels, over which the sky is about even.
const stretch_length = 64
const min_bare_pixels = 8

// Where a line dips, it's this many deviations below both of its sides.
const step_deviations = weak_deviations - 1.0

// A weak line has this many dips or more, even if only every third pixel is looked at.
const min_sampled_dips = 3

// The sky is read this far to each side of a line, and evenly, so that a gradient cancels out.
const sky_reach = 16

// A whole row or column.
pub data Line { axis: Axis, number: Int }

pub fn Line.beside(self, offset: Int) -> Line { Line { ..self, number: @number + offset } }

pub fn Line.position(self, along: Int) -> (Int, Int) {
  if @axis is :row { (along, @number) } else { (@number, along) }
}

pub fn Line.level(self, image: Image, along: Int) -> F32 {
  (x, y) = @position(along)
  image.at(x, y)
}

pub fn length_along(shape: Shape, axis: Axis) -> Size {
  if axis is :row { shape.width } else { shape.height }
}

// For each weak line, this says which of its pixels are weak.
pub type WeakLines { pixels: Map<Line, List<Bool>> }

pub fn WeakLines.new() -> WeakLines { WeakLines { pixels: Map() } }

pub fn WeakLines.is_empty(self) -> Bool { @pixels.is_empty() }

pub fn WeakLines.lines(self) -> List<Line> { @pixels.keys() }

pub fn WeakLines.covers(self, line: Line, along: Int) -> Bool {
  @pixels.get(line)?.get(along) == true
}

pub fn WeakLines.has_pixel(self, shape: Shape, index: Size) -> Bool {
  (x, y) = shape.position(index)
  @has(x, y)
}

pub fn WeakLines.has(self, x: Int, y: Int) -> Bool {
  @covers(Line { axis: :column, number: x }, y) or @covers(Line { axis: :row, number: y }, x)
}

// Adds the other's rows or columns, which can be a pixel longer or shorter than those of `shape`.
pub fn WeakLines.include(edit self, other: WeakLines, axis: Axis, shape: Shape) {
  for line, theirs in other.pixels {
    if line.axis != axis { continue }

    edit own = @pixels.get_or_insert(line, List.filled(length_along(shape, axis), false))
    for along, edit is_weak in own { is_weak = is_weak or theirs[min(along, theirs.size - 1)] }
  }
}

pub fn find(image: Image, noise: Noise) -> WeakLines {
  var pixels = Map<Line, List<Bool>>()
  for axis in Axis.all {
    // The first line has no sky before it.
    signs = parallel.filled_by(length_along(image.shape, axis.other()) - 1, before => {
      first = Line { axis, number: before + 1 }
      dips = List.filled_by(first.stretch_count(image.shape), number => {
        first.stretch(image.shape, number).sampled_dips(image, noise)
      })

      (lines_showing_from(image, noise, first, dips), parts_showing_from(image, noise, first, dips))
    })

    for line in Set.of(signs.flat_map(((lines, _)) => lines)) {
      pixels[line] = weak_pixels(image, noise, line)
    }

    for part in signs.flat_map(((_, parts)) => parts) {
      edit own =
        pixels.get_or_insert(part.line, List.filled(length_along(image.shape, axis), false))
      own[part.start..part.end].fill(true)
    }
  }

  WeakLines { pixels }
}

// A part of a line, from `start` up to `end`.
type Stretch { line: Line, start: Int, end: Int }

// A stretch that the frame cuts short borrows from the one before it.
fn Line.stretch(self, shape: Shape, number: Int) -> Stretch {
  end = min((number + 1) * stretch_length, length_along(shape, @axis))
  Stretch { line: self, start: max(end - stretch_length, 0), end }
}

fn Line.stretch_count(self, shape: Shape) -> Size {
  length_along(shape, @axis).ceil_div(stretch_length)
}

// How many lines there's room for in a band that starts at this one.
fn Line.band_width(self, shape: Shape) -> Int {
  min(widest_band, length_along(shape, @axis.other()) - @number)
}

// The lines that show over a whole stretch, in a band that starts at `first`. `dips` has a count
// for each of its stretches.
fn lines_showing_from(image: Image, noise: Noise, first: Line, dips: [Size]) -> List<Line> {
  var lines = List<Line>()
  for number, count in dips {
    if count < min_sampled_dips { continue }

    for offset in 0..first.band_width(image.shape) {
      line = first.beside(offset)
      if lines.has(line) { continue }

      depth = line.stretch(image.shape, number).depth(image, noise) else continue
      if depth > weak_deviations { lines.push(line) }
    }
  }

  lines
}

// A line that shows anywhere is weak wherever the sky doesn't show it to be sound. The fault may
// begin inside a stretch that's mostly sound, so the stretches on both sides have to be sound too.
fn weak_pixels(image: Image, noise: Noise, line: Line) -> List<Bool> {
  count = line.stretch_count(image.shape)
  is_sound = parallel.filled_by(count, number => {
    line.stretch(image.shape, number).depth(image, noise) is some(depth)
      and depth < sound_deviations
  })

  List.filled_by(length_along(image.shape, line.axis), along => {
    with_neighbors(is_sound, along / stretch_length).has(false)
  })
}

fn with_neighbors<T>(items: [T], index: Size) -> [T] {
  items[max(index - 1, 0)..min(index + 2, items.size)]
}

// Counting these spares nearly every line the measuring of its depth, which is slow.
fn Stretch.sampled_dips(self, image: Image, noise: Noise) -> Size {
  require @line.number > 0

  (x, y) = @line.position(@end - 1)
  least_step = step_deviations * noise.usual_at(x, y, -blank)
  (forward, back) = if @line.axis is :row { (1, image.shape.width) } else { (image.shape.width, 1) }
  last = image.shape.index(x, y)
  var dips = 0
  for distance in 0..@end - @start by 3 {
    index = last - distance * forward
    if not image.pixels[index - back] > image.pixels[index] + least_step { continue }

    along = @end - 1 - distance
    if @line.dips_at(image, along, @line.step_at(image, noise, along)) { dips += 1 }
  }

  dips
}

// How deep a dip has to be. Near the Moon, the sky may be far quieter than its tile.
fn Line.step_at(self, image: Image, noise: Noise, along: Int) -> F32 {
  (x, y) = @position(along)
  beside = noise.usual_at(x, y, @beside(-1).level(image, along))
  step_deviations * min(beside, F32(noise.tile_at(x, y).deviation))
}

// Whether the light steps down to this line and soon comes up again.
fn Line.dips_at(self, image: Image, along: Int, step: F32) -> Bool {
  rim = @level(image, along) + step
  @beside(-1).level(image, along) > rim and @rises_above(image, along, rim)
}

// Whether any line that could end a band which starts here is above `level`.
fn Line.rises_above(self, image: Image, along: Int, level: F32) -> Bool {
  for offset in 1..=widest_band {
    if @beside(offset).level(image, along) > level { return true }
  }

  false
}

// How many deviations the line is below the sky on both sides of some band that it could be in.
// Returns none if it crosses too little bare sky to tell.
fn Stretch.depth(self, image: Image, noise: Noise) -> F32? {
  sky = try @sky(image)
  (x, y) = @line.position(@end - 1)
  deviation = noise.usual_at(x, y, sky)
  before = List.filled_by(widest_band, gap => @drop_from(image, -1 - gap, sky, deviation))
  after = List.filled_by(widest_band, gap => @drop_from(image, 1 + gap, sky, deviation))

  var depths = List<F32>()
  for gap, first in before {
    for second in after[..widest_band - gap] {
      if (first, second) is (some(one), some(other)) { depths.push(min(one, other)) }
    }
  }

  depths.max()
}

fn Stretch.sky(self, image: Image) -> F32? {
  var levels = List<F32>()
  for along in @start..@end by 3 {
    for offset in -sky_reach..=sky_reach by 2 {
      level = @line.beside(offset).level(image, along)
      if level < blank { levels.push(level) }
    }
  }

  if levels.is_empty() { none } else { ranks.median(edit levels) }
}

// How far this line is below the one at `offset`, or none unless both are on bare sky there.
// Between the trails of two stars the light goes on rising past that one, so it isn't sky.
fn Line.bare_drop(self, image: Image, along: Int, offset: Int, sky: F32, deviation: F32) -> F32? {
  margin = lit_deviations * deviation
  (own, other) = (@level(image, along), @beside(offset).level(image, along))
  is_rising = other + margin < @beside(offset + offset.sign()).level(image, along) < blank
  if max(own, other) < sky + margin and not is_rising { other - own } else { none }
}

// How many deviations this line usually is below the one at `offset`, on bare sky.
fn Stretch.drop_from(self, image: Image, offset: Int, sky: F32, deviation: F32) -> F32? {
  var drops = List<F32>()
  for along in @start..@end {
    if @line.bare_drop(image, along, offset, sky, deviation) is some(drop) { drops.push(drop) }
  }

  if drops.size < min_bare_pixels { return none }

  // A weak line is evenly dark, unlike the gaps in a crowd of stars.
  min(ranks.median(edit drops), 2.0 * ranks.percentile(edit drops, 25)) / deviation
}
