// Measures a mosaic's stars. Each is found in the whole frame, so that it counts once. It's
// measured within the quarters, so that its color doesn't matter.
part of stars

// A star's other colors are only measured this far above their noise, or they'd blur its brightest.
const min_color_deviations = 50.0

// A color sets the stars' width if they're under this share of their usual width in it.
const sharper_share: F32 = 0.9

// A width in a quarter's pixels, or none if such stars are too sharp to be told from hits there.
pub fn in_quarter(fwhm: Fwhm) -> Fwhm? {
  claim (result is none) == (fwhm < 2.4)

  Fwhm.of(0.5 * fwhm)
}

// A star's widths in all, and at each place in the cell where it can be measured by itself.
type ColoredStar { widths: Widths, by_place: List<Widths?> }

// A lens may focus one color better than the rest. Judged by their width, its cores would be hits.
pub fn measure_mosaic(mosaic: Mosaic) -> Stars {
  light = mosaic.above_sky()
  stars = parallel
    .filled_by(light.shape.height, y => colored_stars_in_row(mosaic, light, y))
    .flat_map(row => row)
  overall = typical_of(stars.map(star => star.widths))
  sharper = places
    .map(place => stars.filter_map(star => star.by_place[place]))
    .filter(widths => widths.size >= min_stars)
    .map(widths => typical_of(widths))
    .filter(color => color.fwhm < sharper_share * overall.fwhm)
  sharper.min_by(color => color.fwhm) else overall
}

fn colored_stars_in_row(mosaic: Mosaic, light: Image, y: Int) -> List<ColoredStar> {
  var stars = List<ColoredStar>()
  for x, level in light.row(y) {
    if not stands_out(mosaic, x, y, level) { continue }

    peak = Spot { x, y, level, floor: 0.0 }
    if colored_star_at(mosaic, light, peak) is some(star) { stars.push(star) }
  }

  stars
}

fn stands_out(mosaic: Mosaic, x: Size, y: Size, height: F32) -> Bool {
  F64(height) > min_peak_deviations * mosaic.tile_at(x, y).deviation and height < blank
}

// A pixel of the frame, in its own quarter.
fn quarter_spot(mosaic: Mosaic, x: Size, y: Size) -> Spot {
  Spot { x: x / 2, y: y / 2, level: mosaic.at(x, y), floor: F32(mosaic.tile_at(x, y).sky) }
}

// Each test keeps out one kind of false star, and they're all in false_stars.stet.
fn colored_star_at(mosaic: Mosaic, light: Image, peak: Spot) -> ColoredStar? {
  if not is_brightest(light, peak, 1) or is_slanting_track(mosaic, light, peak) { return none }

  candidate = try candidate_at(mosaic, light, peak)
  star = try candidate.measured()
  if candidate.is_hit(star.widths) or candidate.is_hot_pixel_on_glow() { return none }

  mark = try candidate.mark()
  if candidate.is_outshone_on_trail(mark) or candidate.is_saturated(mark, star.widths) {
    return none
  }

  star
}

// A pixel that's the brightest of any color for as far as its own light reaches.
type Candidate {
  mosaic: read Mosaic,
  light: read Image,  // the whole frame, less its sky
  peak: Spot,         // the pixel, in `light`
  quarter: read Plane,
  own: Spot,    // the same pixel, in `quarter`
  reach: Size,  // its width there
}

fn candidate_at(mosaic: Mosaic, light: Image, peak: Spot) -> Candidate? {
  quarter = mosaic.quarters[place_at(peak.x, peak.y)]
  own = quarter_spot(mosaic, peak.x, peak.y)
  across = try profile.along(quarter.image, own, :row, max_half_width)
  down = try profile.along(quarter.image, own, :column, max_half_width)
  reach = max(across.width(), down.width())
  if not is_brightest(light, peak, 2 * reach) { return none }

  Candidate { mosaic, light, peak, quarter, own, reach }
}

fn Candidate.deviation(self) -> F64 { @mosaic.tile_at(@peak.x, @peak.y).deviation }

// The pixels that are joined to it in its quarter, with their neighbors of the other colors.
fn Candidate.mark(self) -> List<Size>? {
  place = place_at(@peak.x, @peak.y)
  joined = try mark_under(@quarter.image, @own)
  joined.flat_map(index => window_at(@light, @mosaic.frame_index(place, index)))
}

fn window_at(image: Image, center: Size) -> List<Size> { image.shape.ring(center, 1) + [center] }

// Its widths are the median over the colors that it shines in. Any of them may be saturated, which
// widens it, so this errs low.
fn Candidate.measured(self) -> ColoredStar? {
  window = window_at(@light, @light.shape.index(@peak.x, @peak.y))
  var measured = List<Widths>(), by_place: List<Widths?> = [none, none, none, none]
  for place in places {
    pixels = window.filter(index => @light.shape.place(index) == place)
    (x, y) = @light.shape.position(pixels.max_by(index => @light.pixels[index]) else continue)
    kind = @kind_of_light(x, y)
    if not kind.counts_for_star { continue }

    row = width_in_frame(@mosaic, x, y, :row) else continue
    column = width_in_frame(@mosaic, x, y, :column) else continue
    measured.push(Widths { row, column })
    if kind.counts_for_color { by_place[place] = Widths { row, column } }
  }

  if measured.is_empty() { return none }

  var rows = measured.map(color => color.row), columns = measured.map(color => color.column)
  widths = Widths { row: ranks.lower_median(edit rows), column: ranks.lower_median(edit columns) }
  ColoredStar { widths, by_place }
}

// What a star has in one color, and whether the width there counts toward the star's own, and
// toward that color's. A pixel that's lone in its quarter may be a hot one beside the star, unless
// the star is so sharp that its peak is lone too. Even then, it mustn't pass for a sharper color.
table Light          | counts_for_star: Bool | counts_for_color: Bool {
  spread             | true                  | true
  faint              | false                 | false
  lone_beside_star   | false                 | false
  lone_in_sharp_star | true                  | false
}

// (x, y) is the candidate's brightest pixel of some color.
fn Candidate.kind_of_light(self, x: Size, y: Size) -> Light {
  is_faint = not F64(@light.at(x, y)) > min_color_deviations * @mosaic.tile_at(x, y).deviation
  if is_faint and (x, y) != (@peak.x, @peak.y) { return :faint }
  if spike_in_quarter(@mosaic, x, y) is none { return :spread }

  if @spike() is none { :lone_beside_star } else { :lone_in_sharp_star }
}

// Returns none unless the peak stands out alone in its quarter.
fn Candidate.spike(self) -> Spike? { lone_spike(@quarter, @own) }

fn width_in_frame(mosaic: Mosaic, x: Size, y: Size, axis: Axis) -> Fwhm? {
  image = mosaic.quarters[place_at(x, y)].image
  spot = quarter_spot(mosaic, x, y)
  cut = try profile.along(image, spot, axis, max_half_width)

  // A small star's edges are out in its wings, which are wider than its core, or else lost in the
  // noise. So it's fitted to the pixel's neighbors, and even those may read below the sky.
  faintest = F32(0.25 * mosaic.tile_at(x, y).deviation)
  offsets = if cut.width() <= 2 { [-1, 1] } else { [-cut.before.distance, cut.after.distance] }
  edges = offsets.map(offset => {
    Edge {
      distance: offset.abs(),
      height: max(profile.height_at(image, spot, axis, offset), faintest),
    }
  })

  Fwhm.of(2.0 * (try Profile { ..cut, before: edges[0], after: edges[1] }.fitted_fwhm()))
}
