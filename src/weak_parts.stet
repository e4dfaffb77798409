// A fault may begin and end anywhere along a line, and then fills too little of any one stretch to
// show there. This finds it by any 24 pixels of bare sky that follow each other, whatever lies
// between them.
part of weak_lines

const window_length = 24
const half_window = window_length / 2

// Noise may hide this many pixels at a part's end.
const end_margin = 2

// A window has this many dips or more, even if it's only just weak.
const min_dips = 10

// The sky is read afresh for each piece of this many pixels, so that it follows a gradient.
const piece_length = 16

// The weak parts of the lines in a band that starts at `first`. `dips` has a count for each of its
// stretches.
fn parts_showing_from(image: Image, noise: Noise, first: Line, dips: [Size]) -> List<Stretch> {
  is_suspect =
    List.filled_by(dips.size, number => with_neighbors(dips, number).sum() >= min_sampled_dips)

  var parts = List<Stretch>()
  for (from, to) in runs_in(is_suspect) {
    stretches = List.filled_by(to - from, k => first.stretch(image.shape, from + k))
    whole = Stretch { ..stretches[0], end: stretches[to - from - 1].end }
    for span in whole.dipping_spans(image, noise) {
      skies = span.skies(image)
      for offset in 0..first.band_width(image.shape) {
        parts.append(Stretch { ..span, line: first.beside(offset) }.weak_parts(image, noise, skies))
      }
    }
  }

  parts
}

// A weak line is seldom level with both of its sides, whatever lights it. So this looks for many
// dips with no such place among them, which spares the Moon's craters the slow search.
fn Stretch.dipping_spans(self, image: Image, noise: Noise) -> List<Stretch> {
  var is_dip = List<Bool>(), is_uneven = List<Bool>()
  for along in @start..@end {
    step = @line.step_at(image, noise, along)
    is_dip.push(@line.dips_at(image, along, step))
    is_uneven.push(not @line.is_level_at(image, along, step))
  }

  runs_in(is_uneven)
    .filter(((from, to)) => is_dip[from..to].count(flag => flag) >= min_dips)
    .map(((from, to)) => {
      Stretch {
        ..self,
        start: max(@start + from - window_length, 0),
        end: min(@start + to + window_length, length_along(image.shape, @line.axis)),
      }
    })
}

fn Line.is_level_at(self, image: Image, along: Int, step: F32) -> Bool {
  own = @level(image, along)
  rim = own + step / 3.0
  own - step < @beside(-1).level(image, along) <= rim and not @rises_above(image, along, rim)
}

// The start and the end of each run of flags that are true.
fn runs_in(flags: [Bool]) -> List<(Size, Size)> {
  var runs = List<(Size, Size)>(), start = 0
  for run in flags.chunks_by(flag => flag) {
    if run[0] { runs.push((start, start + run.size)) }
    start += run.size
  }

  runs
}

// The sky around each piece.
fn Stretch.skies(self, image: Image) -> List<F32?> {
  List.filled_by((@end - @start).ceil_div(piece_length), piece => {
    start = @start + piece * piece_length - (stretch_length - piece_length) / 2
    Stretch { ..self, start, end: start + stretch_length }.sky(image)
  })
}

// The parts where the line is below the sky on both sides of some band that it could be in.
fn Stretch.weak_parts(self, image: Image, noise: Noise, skies: [F32?]) -> List<Stretch> {
  var parts = List<Stretch>()
  for gap in 0..widest_band {
    for other_gap in 0..widest_band - gap {
      parts.append(@parts_among(@drops(image, noise, skies, -1 - gap, 1 + other_gap)))
    }
  }

  parts
}

// A pixel of bare sky, and how many deviations it's below the sky on each side of the band.
type Drop { along: Int, before: F32, after: F32 }

fn Drop.is_over(self, deviations: F32) -> Bool { min(@before, @after) > deviations }

fn Stretch.drops(
  self,
  image: Image,
  noise: Noise,
  skies: [F32?],
  offset_before: Int,
  offset_after: Int,
) -> List<Drop> {
  var drops = List<Drop>()
  for along in @start..@end {
    sky = skies[(along - @start) / piece_length] else continue

    // Beside a large object, what was read as sky may be the object's light.
    (x, y) = @line.position(along)
    deviation = noise.usual_at(x, y, min(sky, @line.beside(offset_before).level(image, along)))
    before = @line.bare_drop(image, along, offset_before, sky, deviation) else continue
    after = @line.bare_drop(image, along, offset_after, sky, deviation) else continue
    drops.push(Drop { along, before: before / deviation, after: after / deviation })
  }

  drops
}

// A part goes on for as long as its windows are mostly dark. It may end anywhere under an object,
// so it takes in a few bare pixels beyond its last dark one.
fn Stretch.parts_among(self, drops: [Drop]) -> List<Stretch> {
  runs_in(windows_below(drops, sound_deviations, half_window)).filter_map(((from, to)) => {
    run = drops[from..to - 1 + window_length]
    if not is_weak_part(run) { return none }

    // Noise darkens some sound pixels, but seldom two on end.
    pairs =
      List.filled_by(run.size - 1, k => run[k..k + 2].all(drop => drop.is_over(sound_deviations)))
    (first, last) = (from + try pairs.find(true), from + 1 + try pairs.find_last(true))
    some(Stretch {
      ..self,
      start: drops.get(first - 1 - end_margin).map(drop => drop.along + 1) else @start,
      end: drops.get(last + 1 + end_margin)?.along else @end,
    })
  })
}

// It has to be evenly dark somewhere, unlike the gaps in a crowd of stars. Its depth is taken as a
// whole, without its ends, which may be sound. Noise deepens some windows, so one that's to count
// by itself has to be a deviation deeper.
fn is_weak_part(drops: [Drop]) -> Bool {
  if not windows_below(drops, sound_deviations, 3 * window_length / 4).has(true) { return false }

  inner = drops[half_window - 1..drops.size - half_window]
  var before = inner.map(drop => drop.before), after = inner.map(drop => drop.after)
  min(ranks.median(edit before), ranks.median(edit after)) > weak_deviations
    or windows_below(drops, weak_deviations + 1.0, half_window).has(true)
}

// For each window, whether `least` of its pixels are over that many deviations below both sides.
fn windows_below(drops: [Drop], deviations: F32, least: Int) -> List<Bool> {
  is_below = drops.map(drop => drop.is_over(deviations))
  List.filled_by(max(drops.size + 1 - window_length, 0), first => {
    is_below[first..first + window_length].count(flag => flag) >= least
  })
}
