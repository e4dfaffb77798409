// A fault may begin and end anywhere along a line, and then fills too little of any one stretch to
// show there. This finds it by a *window*, which is any 24 pixels of bare sky that follow each
// other, whatever lies between them.
part of weak_lines

const window_length = 24
const half_window = window_length / 2

// Noise may hide this many pixels at a part's end.
const end_margin = 2

// The sky is read afresh after this many pixels, so that it follows a gradient.
const sky_spacing = 16

// A line was found to be weak from `start` up to `end`.
type WeakPart { line: Line, start: Int, end: Int }

// The weak parts of the lines in a band that starts at `first`. `dips` has a count for each of its
// stretches.
fn parts_showing_from(image: Image, noise: Noise, first: Line, dips: [Size]) -> List<WeakPart> {
  var parts = List<WeakPart>()
  for suspect in first.suspect_spans(image, noise, dips) {
    skies = suspect.skies(image)
    for line in first.widest_band_from(image.shape) {
      span = Span { ..suspect, line }
      for band in bands {
        parts.append(span.parts_among(span.drops(image, noise, skies, band)))
      }
    }
  }

  parts
}

// The sky for every `sky_spacing` pixels. Each is read over a stretch's length, centered on them.
fn Span.skies(self, image: Image) -> List<F32?> {
  List.filled_by((@end - @start).ceil_div(sky_spacing), number => {
    start = @start + number * sky_spacing - (stretch_length - sky_spacing) / 2
    @line.sky_around(image, start, start + stretch_length)
  })
}

// A pixel of bare sky, and how many deviations it's below the sky on each side of the band.
type Drop { along: Int, before: F32, after: F32 }

fn Drop.is_over(self, deviations: F32) -> Bool { min(@before, @after) > deviations }

fn Span.drops(self, image: Image, noise: Noise, skies: [F32?], band: Band) -> List<Drop> {
  (offset_before, offset_after) = (-1 - band.before, 1 + band.after)
  var drops = List<Drop>()
  for along in @start..@end {
    sky = skies[(along - @start) / sky_spacing] else continue

    // Beside a large object, what was read as sky may be the object's light.
    (x, y) = @line.position(along)
    deviation = noise.usual_at(x, y, min(sky, @line.beside(offset_before).level(image, along)))
    before = @line.bare_drop(image, along, offset_before, sky, deviation) else continue
    after = @line.bare_drop(image, along, offset_after, sky, deviation) else continue
    drops.push(Drop { along, before: before / deviation, after: after / deviation })
  }

  drops
}

// A part goes on for as long as its windows are mostly dark. It may end anywhere under an object,
// so it takes in a few bare pixels beyond its last dark one.
fn Span.parts_among(self, drops: [Drop]) -> List<WeakPart> {
  true_ranges(windows_below(drops, sound_deviations, half_window)).filter_map(((from, to)) => {
    covered = drops[from..to - 1 + window_length]  // all the pixels of those windows
    if not is_weak_part(covered) { return none }

    // Noise darkens some sound pixels, but seldom two on end.
    pairs = List.filled_by(covered.size - 1, k => {
      covered[k..k + 2].all(drop => drop.is_over(sound_deviations))
    })

    (first, last) = (from + try pairs.find(true), from + 1 + try pairs.find_last(true))
    some(WeakPart {
      line: @line,
      start: drops.get(first - 1 - end_margin).map(drop => drop.along + 1) else @start,
      end: drops.get(last + 1 + end_margin)?.along else @end,
    })
  })
}

// It has to be evenly dark somewhere, unlike the gaps in a crowd of stars. Its depth is taken as a
// whole, without its ends, which may be sound. Noise deepens some windows, so one that's to count
// by itself has to be a deviation deeper.
fn is_weak_part(drops: [Drop]) -> Bool {
  if not windows_below(drops, sound_deviations, 3 * window_length / 4).has(true) { return false }

  inner = drops[half_window - 1..drops.size - half_window]
  var before = inner.map(drop => drop.before), after = inner.map(drop => drop.after)
  min(ranks.median(edit before), ranks.median(edit after)) > weak_deviations
    or windows_below(drops, weak_deviations + 1.0, half_window).has(true)
}

// For each window, whether `least` of its pixels are over that many deviations below both sides.
fn windows_below(drops: [Drop], deviations: F32, least: Int) -> List<Bool> {
  is_below = drops.map(drop => drop.is_over(deviations))
  List.filled_by(max(drops.size + 1 - window_length, 0), first => {
    is_below[first..first + window_length].count(flag => flag) >= least
  })
}
