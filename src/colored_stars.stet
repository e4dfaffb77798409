// Measures a mosaic's stars. Each is found in the whole frame, so that it counts once. It's
// measured within the quarters, so that its color doesn't matter.
part of stars

// A star's other colors are only measured this far above their noise, or they'd blur its brightest.
const min_color_deviations = 50.0

// A color sets the stars' width if they're under this share of their usual width in it.
const sharper_share: F32 = 0.9

// A width in a quarter's pixels, or none if such stars are too sharp to be told from hits there.
pub fn in_quarter(fwhm: Fwhm) -> Fwhm? {
  claim (result is none) == (fwhm < 2.4)

  Fwhm.of(0.5 * fwhm)
}

// A star's widths in all, and at each place in the cell where it can be measured by itself.
type ColoredStar { widths: Widths, by_place: List<Widths?> }

// A lens may focus one color better than the rest. Judged by their width, its cores would be hits.
pub fn measure_mosaic(mosaic: Mosaic) -> Stars {
  light = mosaic.above_sky()
  stars = parallel
    .filled_by(light.shape.height, y => colored_stars_in_row(mosaic, light, y))
    .flat_map(row => row)
  overall = typical_of(stars.map(star => star.widths))
  sharper = places
    .map(place => stars.filter_map(star => star.by_place[place]))
    .filter(widths => widths.size >= min_stars)
    .map(widths => typical_of(widths))
    .filter(color => color.fwhm < sharper_share * overall.fwhm)
  sharper.min_by(color => color.fwhm) else overall
}

fn colored_stars_in_row(mosaic: Mosaic, light: Image, y: Int) -> List<ColoredStar> {
  var stars = List<ColoredStar>()
  for x, level in light.row(y) {
    if not stands_out(mosaic, x, y, level) { continue }

    peak = Spot { x, y, level, floor: 0.0 }
    if colored_star_at(mosaic, light, peak) is some(star) { stars.push(star) }
  }

  stars
}

fn stands_out(mosaic: Mosaic, x: Size, y: Size, height: F32) -> Bool {
  F64(height) > min_peak_deviations * mosaic.tile_at(x, y).deviation and height < blank
}

// A pixel of the frame, in its own quarter.
fn quarter_spot(mosaic: Mosaic, x: Size, y: Size) -> Spot {
  Spot { x: x / 2, y: y / 2, level: mosaic.at(x, y), floor: F32(mosaic.tile_at(x, y).sky) }
}

fn colored_star_at(mosaic: Mosaic, light: Image, peak: Spot) -> ColoredStar? {
  // A pixel's four corners are all of one color, which may be so faint that noise would slant them.
  corner_noise = F32(mosaic.quarters[place_at(peak.x + 1, peak.y + 1)].noise.typical.deviation)
  if not is_brightest(light, peak, 1) or is_streak(light, peak, 3.0 * corner_noise) { return none }

  place = place_at(peak.x, peak.y)
  quarter = mosaic.quarters[place]
  own = quarter_spot(mosaic, peak.x, peak.y)
  across = try profile.along(quarter.image, own, :row, max_half_width)
  down = try profile.along(quarter.image, own, :column, max_half_width)
  reach = max(across.width(), down.width())
  if not is_brightest(light, peak, 2 * reach) { return none }

  // A sharp star looks like a hit in its quarter, so the other colors have to tell them apart. It
  // has to count, or a few galaxies could set the width.
  star = try measured_in_colors(mosaic, light, peak)
  (narrower, wider) =
    (min(star.widths.row, star.widths.column), max(star.widths.row, star.widths.column))
  deviation = mosaic.tile_at(peak.x, peak.y).deviation
  is_colored_star = spreads(quarter.image, own, reach, deviation)
    and (in_quarter(narrower) is not none or shows_filters(light, peak, deviation))
  if not (is_colored_star or is_white_star(light, peak, deviation)) { return none }

  if is_colored_hot_pixel(mosaic, peak) { return none }

  // A trail has a brightest pixel in each color, and only one of those may count.
  center = light.shape.index(peak.x, peak.y)
  mark = (try mark_under(quarter.image, own)).flat_map(index => {
    window_at(light, mosaic.frame_index(place, index))
  })

  if mark.any(other => outshines(light, other, center)) { return none }

  is_saturated = drops_too_little(own, quarter.smooth.at(own.x, own.y), 0.5 * wider)
    or has_plateau(light, peak, mark, narrower, spacing: 2)
    or has_plateau_across_colors(light, peak, mark, narrower)
  if is_saturated { none } else { star }
}

fn window_at(image: Image, center: Size) -> List<Size> { image.shape.ring(center, 1) + [center] }

// Its widths are the median over the colors that it shines in. Any of them may be saturated, so
// this errs low.
fn measured_in_colors(mosaic: Mosaic, light: Image, peak: Spot) -> ColoredStar? {
  window = window_at(light, light.shape.index(peak.x, peak.y))
  var measured = List<Widths>(), by_place: List<Widths?> = [none, none, none, none]
  for place in places {
    pixels = window.filter(index => light.shape.place(index) == place)
    (x, y) = light.shape.position(pixels.max_by(index => light.pixels[index]) else continue)
    is_faint = not F64(light.at(x, y)) > min_color_deviations * mosaic.tile_at(x, y).deviation
    if is_faint and (x, y) != (peak.x, peak.y) { continue }

    // A lone pixel may be a hot one, unless the star is so sharp that its peak is lone too.
    is_lone = spike_in_quarter(mosaic, x, y) is not none
    if is_lone and spike_in_quarter(mosaic, peak.x, peak.y) is none { continue }

    row = width_in_frame(mosaic, x, y, :row) else continue
    column = width_in_frame(mosaic, x, y, :column) else continue
    measured.push(Widths { row, column })
    if not is_lone { by_place[place] = Widths { row, column } }
  }

  if measured.is_empty() { return none }

  var rows = measured.map(color => color.row), columns = measured.map(color => color.column)
  widths = Widths {
    row: ranks.percentile(edit rows, 49),
    column: ranks.percentile(edit columns, 49),
  }

  ColoredStar { widths, by_place }
}

fn width_in_frame(mosaic: Mosaic, x: Size, y: Size, axis: Axis) -> Fwhm? {
  image = mosaic.quarters[place_at(x, y)].image
  spot = quarter_spot(mosaic, x, y)
  cut = try profile.along(image, spot, axis, max_half_width)

  // A small star's edges are out in its wings, which are wider than its core, or else lost in the
  // noise. So it's fitted to the pixel's neighbors, and even those may read below the sky.
  faintest = F32(0.25 * mosaic.tile_at(x, y).deviation)
  offsets = if cut.width() <= 2 { [-1, 1] } else { [-cut.before.distance, cut.after.distance] }
  edges = offsets.map(offset => {
    Edge {
      distance: offset.abs(),
      height: max(profile.height_at(image, spot, axis, offset), faintest),
    }
  })

  Fwhm.of(2.0 * (try Profile { ..cut, before: edges[0], after: edges[1] }.fitted_fwhm()))
}

// Whether the spot lights a neighbor along each axis. That's judged against the light further out,
// and not the sky, or any hit on a nebula would pass.
fn spreads(image: Image, spot: Spot, reach: Size, deviation: F64) -> Bool {
  ring = image.shape.ring(image.shape.index(spot.x, spot.y), reach + 1)
  var levels = ring.map(index => image.pixels[index])
  if levels.is_empty() { return false }

  limit = F64(ranks.median(edit levels)) + min_body_deviations * deviation
  Axis.all.all(axis => [-1, 1].any(side => F64(profile.level_at(image, spot, axis, side)) > limit))
}

// Whether the light dips at a neighbor and rises again beyond it, as a particle's charge doesn't.
fn shows_filters(light: Image, peak: Spot, deviation: F64) -> Bool {
  Axis.all.any(axis => [-1, 1].any(side => {
    rise = profile.level_at(light, peak, axis, 2 * side) - profile.level_at(light, peak, axis, side)
    F64(rise) > min_body_deviations * deviation
  }))
}

// Whether the spot would count as a star if the camera had no filters.
fn is_white_star(light: Image, peak: Spot, deviation: F64) -> Bool {
  var window = List.filled_by(9, k => light.at(peak.x + k % 3 - 1, peak.y + k / 3 - 1))
  body = ranks.median(edit window)
  F64(body) > min_body_deviations * deviation
    and star_at(light, peak, body, F32(deviation)) is not none
}

// A small flat top hardly shows in one quarter. A star's color can level three pixels in a line,
// but not four, nor over half of its width.
fn has_plateau_across_colors(light: Image, peak: Spot, mark: [Size], fwhm: Fwhm) -> Bool {
  length = max((0.5 * fwhm).ceil().to_int(1, 50) else panic("a Fwhm is in that range"), 3) + 1
  mark.any(index => {
    (x, y) = light.shape.position(index)
    spot = Spot { ..peak, x, y }
    Axis.all.all(axis => {
      level_run(light, spot, axis, -1) + level_run(light, spot, axis, 1) > length
    })
  })
}

// How many pixels on end, starting with the spot's own, are nearly as bright as its level.
fn level_run(light: Image, spot: Spot, axis: Axis, side: Int) -> Size {
  var count = 0
  while plateau_share * spot.level <= profile.level_at(light, spot, axis, side * count) < blank {
    count += 1
  }

  count
}
