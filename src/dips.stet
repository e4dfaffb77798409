// A line *dips* at a pixel where the light steps down to it and soon comes up again. That's quick
// to see, so it spares nearly every line the slow measuring of its depth.
part of weak_lines

// Where a line dips, it's this many deviations below both of its sides.
const step_deviations = weak_deviations - 1.0

// A weak line has this many dips or more, even if only every third pixel is looked at.
const min_sampled_dips = 3

// A window has this many dips or more, even if it's only just weak.
const min_dips = 10

// The number of dips among every third pixel of each stretch.
fn Line.dips_by_stretch(self, image: Image, noise: Noise) -> List<Size> {
  List.filled_by(@stretch_count(image.shape), number => {
    @stretch(image.shape, number).sampled_dips(image, noise)
  })
}

fn Stretch.sampled_dips(self, image: Image, noise: Noise) -> Size {
  require @line.number > 0

  // Most pixels aren't below the line before by even the smallest step that this tile can ask for,
  // so one comparison rules them out.
  (x, y) = @line.position(@end - 1)
  least_step = step_deviations * noise.least_at(x, y)
  (forward, back) = if @line.axis is :row { (1, image.shape.width) } else { (image.shape.width, 1) }
  last = image.shape.index(x, y)
  var dips = 0
  for distance in 0..@end - @start by 3 {
    index = last - distance * forward
    if not image.pixels[index - back] > image.pixels[index] + least_step { continue }

    along = @end - 1 - distance
    if @line.dips_at(image, along, @line.step_at(image, noise, along)) { dips += 1 }
  }

  dips
}

// The pixels of a line from `start` up to `end`, which are worth searching for weak parts.
type Span { line: Line, start: Int, end: Int }

// `dips` has a count for each stretch. A short fault's dips may be shared between two of them.
fn Line.suspect_spans(self, image: Image, noise: Noise, dips: [Size]) -> List<Span> {
  is_suspect =
    List.filled_by(dips.size, number => with_neighbors(dips, number).sum() >= min_sampled_dips)
  true_ranges(is_suspect).flat_map(((from, to)) => {
    (start, end) = (@stretch(image.shape, from).start, @stretch(image.shape, to - 1).end)
    Span { line: self, start, end }.narrowed(image, noise)
  })
}

// A weak line is seldom level with both of its sides, whatever lights it. So this looks for many
// dips with no such place among them, which spares the Moon's craters the slow search. Each span
// that it returns has room for a window on both sides.
fn Span.narrowed(self, image: Image, noise: Noise) -> List<Span> {
  var is_dip = List<Bool>(), is_uneven = List<Bool>()
  for along in @start..@end {
    step = @line.step_at(image, noise, along)
    is_dip.push(@line.dips_at(image, along, step))
    is_uneven.push(not @line.is_level_at(image, along, step))
  }

  true_ranges(is_uneven)
    .filter(((from, to)) => is_dip[from..to].count(flag => flag) >= min_dips)
    .map(((from, to)) => {
      Span {
        line: @line,
        start: max(@start + from - window_length, 0),
        end: min(@start + to + window_length, length_along(image.shape, @line.axis)),
      }
    })
}

// How deep a dip has to be. Near the Moon, the sky may be far quieter than its tile.
fn Line.step_at(self, image: Image, noise: Noise, along: Int) -> F32 {
  (x, y) = @position(along)
  beside = noise.usual_at(x, y, @beside(-1).level(image, along))
  step_deviations * min(beside, F32(noise.tile_at(x, y).deviation))
}

fn Line.dips_at(self, image: Image, along: Int, step: F32) -> Bool {
  rim = @level(image, along) + step
  @beside(-1).level(image, along) > rim and @rises_above(image, along, rim)
}

fn Line.is_level_at(self, image: Image, along: Int, step: F32) -> Bool {
  own = @level(image, along)
  rim = own + step / 3.0
  own - step < @beside(-1).level(image, along) <= rim and not @rises_above(image, along, rim)
}

// Whether any line that could end a band which starts here is above `level`.
fn Line.rises_above(self, image: Image, along: Int, level: F32) -> Bool {
  for offset in 1..=widest_band {
    if @beside(offset).level(image, along) > level { return true }
  }

  false
}
