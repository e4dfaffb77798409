// Finds the rows and columns that record too little light, by how dark they are on bare sky.
import parallel
import ./image { Image, Shape, blank }
import ./noise { Noise }
import ./profile { Axis }
import ./ranks

// A weak line is over this many deviations below the sky on both sides.
const weak_deviations: F32 = 4.0

// A fault can begin partway along a line. It's sound again where it's less than this far below.
const sound_deviations: F32 = 2.0

// A pixel that's further above the sky than this is lit by something.
pub const lit_deviations: F32 = 3.0

const widest_band = 4

// Lines are read in stretches of this many pixels, over which the sky is about even.
const stretch_length = 64
const min_bare_pixels = 8

// The sky is read this far to each side of a line, and evenly, so that a gradient cancels out.
const sky_reach = 16

// A whole row or column.
pub data Line { axis: Axis, number: Int }

pub fn Line.beside(self, offset: Int) -> Line { Line { ..self, number: @number + offset } }

pub fn Line.position(self, along: Int) -> (Int, Int) {
  if @axis is :row { (along, @number) } else { (@number, along) }
}

pub fn Line.level(self, image: Image, along: Int) -> F32 {
  (x, y) = @position(along)
  image.at(x, y)
}

pub fn length_along(shape: Shape, axis: Axis) -> Size {
  if axis is :row { shape.width } else { shape.height }
}

// For each weak line, this says which of its stretches are weak.
pub type WeakLines { stretches: Map<Line, List<Bool>> }

pub fn WeakLines.is_empty(self) -> Bool { @stretches.is_empty() }

pub fn WeakLines.lines(self) -> List<Line> { @stretches.keys() }

pub fn WeakLines.covers(self, line: Line, along: Int) -> Bool {
  @stretches.get(line)?.get(along / stretch_length) == true
}

pub fn WeakLines.has_pixel(self, shape: Shape, index: Size) -> Bool {
  (x, y) = shape.position(index)
  @has(x, y)
}

pub fn WeakLines.has(self, x: Int, y: Int) -> Bool {
  @covers(Line { axis: :column, number: x }, y) or @covers(Line { axis: :row, number: y }, x)
}

// Adds the other's rows or columns, which can be a pixel longer or shorter than those of `shape`.
pub fn WeakLines.include(edit self, other: WeakLines, axis: Axis, shape: Shape) {
  for line, theirs in other.stretches {
    if line.axis != axis { continue }

    edit own = @stretches.get_or_insert(line, List.filled(line.stretch_count(shape), false))
    for number, edit is_weak in own { is_weak = is_weak or theirs[min(number, theirs.size - 1)] }
  }
}

pub fn find(image: Image, noise: Noise) -> WeakLines {
  var stretches = Map<Line, List<Bool>>()
  for axis in Axis.all {
    // The first line has no sky before it.
    showing = parallel.filled_by(length_along(image.shape, axis.other()) - 1, before => {
      lines_showing_from(image, noise, Line { axis, number: before + 1 })
    })

    for line in Set.of(showing.flat_map(lines => lines)) {
      stretches[line] = weak_stretches(image, noise, line)
    }
  }

  WeakLines { stretches }
}

// A part of a line, from `start` up to `end`.
type Stretch { line: Line, start: Int, end: Int }

// A stretch that the frame cuts short borrows from the one before it.
fn Line.stretch(self, shape: Shape, number: Int) -> Stretch {
  end = min((number + 1) * stretch_length, length_along(shape, @axis))
  Stretch { line: self, start: max(end - stretch_length, 0), end }
}

fn Line.stretch_count(self, shape: Shape) -> Size {
  length_along(shape, @axis).ceil_div(stretch_length)
}

// The lines that show on the sky in a band that starts at `first`.
fn lines_showing_from(image: Image, noise: Noise, first: Line) -> List<Line> {
  var lines = List<Line>()
  width = min(widest_band, length_along(image.shape, first.axis.other()) - first.number)
  for number in 0..first.stretch_count(image.shape) {
    if not first.stretch(image.shape, number).may_start_band(image, noise) { continue }

    for offset in 0..width {
      line = first.beside(offset)
      if lines.has(line) { continue }

      depth = line.stretch(image.shape, number).depth(image, noise) else continue
      if depth > weak_deviations { lines.push(line) }
    }
  }

  lines
}

// A line that shows anywhere is weak wherever the sky doesn't show it to be sound. The fault may
// begin inside a stretch that's mostly sound, so the stretches on both sides have to be sound too.
fn weak_stretches(image: Image, noise: Noise, line: Line) -> List<Bool> {
  count = line.stretch_count(image.shape)
  is_sound = parallel.filled_by(count, number => {
    line.stretch(image.shape, number).depth(image, noise) is some(depth)
      and depth < sound_deviations
  })

  List.filled_by(count, number => is_sound[max(number - 1, 0)..min(number + 2, count)].has(false))
}

// Looks for a few places where the light steps down to this line and soon comes up again. That
// spares nearly every line the measuring of its depth, which is slow.
fn Stretch.may_start_band(self, image: Image, noise: Noise) -> Bool {
  require @line.number > 0

  (x, y) = @line.position(@end - 1)
  step = (weak_deviations - 1.0) * noise.usual_at(x, y, F32(noise.tile_at(x, y).sky))
  (forward, back) = if @line.axis is :row { (1, image.shape.width) } else { (image.shape.width, 1) }
  last = image.shape.index(x, y)
  var dips = 0
  for distance in 0..@end - @start by 3 {
    index = last - distance * forward
    rim = image.pixels[index] + step
    if not image.pixels[index - back] > rim { continue }

    along = @end - 1 - distance
    for offset in 1..=widest_band {
      if @line.beside(offset).level(image, along) > rim {
        dips += 1
        break
      }
    }
  }

  dips >= 3
}

// How many deviations the line is below the sky on both sides of some band that it could be in.
// Returns none if it crosses too little bare sky to tell.
fn Stretch.depth(self, image: Image, noise: Noise) -> F32? {
  sky = try @sky(image)
  (x, y) = @line.position(@end - 1)
  deviation = noise.usual_at(x, y, sky)
  before = List.filled_by(widest_band, gap => @drop_from(image, -1 - gap, sky, deviation))
  after = List.filled_by(widest_band, gap => @drop_from(image, 1 + gap, sky, deviation))

  var depths = List<F32>()
  for gap, first in before {
    for second in after[..widest_band - gap] {
      if (first, second) is (some(one), some(other)) { depths.push(min(one, other)) }
    }
  }

  depths.max()
}

fn Stretch.sky(self, image: Image) -> F32? {
  var levels = List<F32>()
  for along in @start..@end by 3 {
    for offset in -sky_reach..=sky_reach by 2 {
      level = @line.beside(offset).level(image, along)
      if level < blank { levels.push(level) }
    }
  }

  if levels.is_empty() { none } else { ranks.median(edit levels) }
}

// How many deviations this line usually is below the one at `offset`, where both are on bare sky.
// Between the trails of two stars the light goes on rising past that one, so it isn't sky.
fn Stretch.drop_from(self, image: Image, offset: Int, sky: F32, deviation: F32) -> F32? {
  margin = lit_deviations * deviation
  var drops = List<F32>()
  for along in @start..@end {
    (own, other) = (@line.level(image, along), @line.beside(offset).level(image, along))
    is_rising = other + margin < @line.beside(offset + offset.sign()).level(image, along) < blank
    if max(own, other) < sky + margin and not is_rising { drops.push(other - own) }
  }

  if drops.size < min_bare_pixels { return none }

  // A weak line is evenly dark, unlike the gaps in a crowd of stars.
  min(ranks.median(edit drops), 2.0 * ranks.percentile(edit drops, 25)) / deviation
}
