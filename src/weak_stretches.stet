// Finds the lines that are weak over a whole stretch, and takes them to be weak wherever the sky
// doesn't show that they're sound.
part of weak_lines

// The sky is about even over this many pixels.
const stretch_length = 64

const min_bare_pixels = 8

// One of the fixed blocks that every line is divided into, from `start` up to `end`.
type Stretch { line: Line, start: Int, end: Int }

// A stretch that the frame cuts short borrows from the one before it.
fn Line.stretch(self, shape: Shape, number: Int) -> Stretch {
  end = min((number + 1) * stretch_length, length_along(shape, @axis))
  Stretch { line: self, start: max(end - stretch_length, 0), end }
}

fn Line.stretch_count(self, shape: Shape) -> Size {
  length_along(shape, @axis).ceil_div(stretch_length)
}

// The lines that show over a whole stretch, in a band that starts at `first`. `dips` has a count
// for each of its stretches.
fn lines_showing_from(image: Image, noise: Noise, first: Line, dips: [Size]) -> List<Line> {
  var lines = List<Line>()
  for number, count in dips {
    if count < min_sampled_dips { continue }

    for line in first.widest_band_from(image.shape) {
      if lines.has(line) { continue }

      depth = line.stretch(image.shape, number).depth(image, noise) else continue
      if depth > weak_deviations { lines.push(line) }
    }
  }

  lines
}

// Which pixels of such a line are weak. The fault may begin inside a stretch that's mostly sound,
// so a stretch only counts as sound if those on both sides are too.
fn weak_pixels(image: Image, noise: Noise, line: Line) -> List<Bool> {
  count = line.stretch_count(image.shape)
  is_sound = parallel.filled_by(count, number => {
    line.stretch(image.shape, number).depth(image, noise) is some(depth)
      and depth < sound_deviations
  })

  List.filled_by(length_along(image.shape, line.axis), along => {
    with_neighbors(is_sound, along / stretch_length).has(false)
  })
}

// How many deviations the line is below the sky on both sides of some band that it could be in.
// Returns none if it crosses too little bare sky to tell.
fn Stretch.depth(self, image: Image, noise: Noise) -> F32? {
  sky = try @line.sky_around(image, @start, @end)
  (x, y) = @line.position(@end - 1)
  deviation = noise.usual_at(x, y, sky)

  // Several bands share each side, so those are measured first.
  before = List.filled_by(widest_band, lines => @drop_from(image, -1 - lines, sky, deviation))
  after = List.filled_by(widest_band, lines => @drop_from(image, 1 + lines, sky, deviation))
  depths = bands.filter_map(band => some(min(try before[band.before], try after[band.after])))
  depths.max()
}

// How many deviations this line usually is below the one at `offset`, on bare sky.
fn Stretch.drop_from(self, image: Image, offset: Int, sky: F32, deviation: F32) -> F32? {
  var drops = List<F32>()
  for along in @start..@end {
    if @line.bare_drop(image, along, offset, sky, deviation) is some(drop) { drops.push(drop) }
  }

  if drops.size < min_bare_pixels { return none }

  // A weak line is evenly dark, unlike the gaps in a crowd of stars.
  min(ranks.median(edit drops), 2.0 * ranks.percentile(edit drops, 25)) / deviation
}
