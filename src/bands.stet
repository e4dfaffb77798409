// A line may be weak together with its neighbors, so it's compared with the sky on both sides of
// each band that it could be in.
part of weak_lines

const widest_band = 4

// The sky is read this far to each side of a line, and evenly, so that a gradient cancels out.
const sky_reach = 16

// A band around some line, as how many more lines it has before that one and after it.
type Band { before: Size, after: Size }

const bands = every_band()

fn every_band() -> List<Band> {
  var found = List<Band>()
  for before in 0..widest_band {
    for after in 0..widest_band - before { found.push(Band { before, after }) }
  }

  found
}

// The lines that there's room for in a band that starts at this one.
fn Line.widest_band_from(self, shape: Shape) -> List<Line> {
  count = min(widest_band, length_along(shape, @axis.other()) - @number)
  List.filled_by(count, offset => @beside(offset))
}

// The median around the line's pixels from `start` up to `end`.
fn Line.sky_around(self, image: Image, start: Int, end: Int) -> F32? {
  var levels = List<F32>()
  for along in start..end by 3 {
    for offset in -sky_reach..=sky_reach by 2 {
      level = @beside(offset).level(image, along)
      if level < blank { levels.push(level) }
    }
  }

  if levels.is_empty() { none } else { ranks.median(edit levels) }
}

// How far this line is below the one at `offset`, or none unless both are on bare sky there.
// Between the trails of two stars the light goes on rising past that one, so it isn't sky.
fn Line.bare_drop(self, image: Image, along: Int, offset: Int, sky: F32, deviation: F32) -> F32? {
  margin = object_deviations * deviation
  (own, other) = (@level(image, along), @beside(offset).level(image, along))
  is_rising = other + margin < @beside(offset + offset.sign()).level(image, along) < blank
  if max(own, other) < sky + margin and not is_rising { other - own } else { none }
}
