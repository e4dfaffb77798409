// What can pass for a star in a mosaic, and the test that keeps each kind out:
// - A thin track that slants: `is_slanting_track`.
// - Any other hit or hot pixel, which adds no light around it: `Candidate.is_hit`.
// - A lone hot pixel that gets past that by a glow's light: `Candidate.is_hot_pixel_on_glow`.
// - A trail's further bright spots: `Candidate.is_outshone_on_trail`.
// - A star with a flat top, which seems too wide: `Candidate.is_saturated`.
// A hot pixel beside a real star doesn't keep that star out. `Light` leaves out just its color.
part of stars

// A pixel's four corners are all of one color, which may be so faint that noise would slant them.
fn is_slanting_track(mosaic: Mosaic, light: Image, peak: Spot) -> Bool {
  corner_noise = F32(mosaic.quarters[place_at(peak.x + 1, peak.y + 1)].noise.typical.deviation)
  is_streak(light, peak, 3.0 * corner_noise)
}

// A sharp star looks like a hit in its quarter, so the other colors have to tell them apart. It has
// to count, or a few galaxies could set the width.
fn Candidate.is_hit(self, widths: Widths) -> Bool {
  is_colored_star = @spreads() and (in_quarter(widths.narrower()) is not none or @shows_filters())
  not (is_colored_star or @is_white_star())
}

// Whether it brightens a neighbor of its own color along each axis. That's judged against the light
// further out, and not the sky, or any hit on a nebula would pass.
fn Candidate.spreads(self) -> Bool {
  image = @quarter.image.value
  ring = image.shape.ring(image.shape.index(@own.x, @own.y), @reach + 1)
  var levels = ring.map(index => image.pixels[index])
  if levels.is_empty() { return false }

  limit = F64(ranks.median(edit levels)) + min_body_deviations * @deviation()
  Axis.all.all(axis => [-1, 1].any(side => F64(profile.level_at(image, @own, axis, side)) > limit))
}

// Whether the light dips at a neighbor and rises again beyond it, as a particle's charge doesn't.
fn Candidate.shows_filters(self) -> Bool {
  Axis.all.any(axis => [-1, 1].any(side => {
    neighbor = profile.level_at(@light, @peak, axis, side)
    beyond = profile.level_at(@light, @peak, axis, 2 * side)
    F64(beyond - neighbor) > min_body_deviations * @deviation()
  }))
}

// Whether it would count as a star if the camera had no filters.
fn Candidate.is_white_star(self) -> Bool {
  var window = List.filled_by(9, k => @light.at(@peak.x + k % 3 - 1, @peak.y + k / 3 - 1))
  body = ranks.median(edit window)
  F64(body) > min_body_deviations * @deviation()
    and star_at(@light, @peak, body, F32(@deviation())) is not none
}

// A small star can be a lone spike in its own quarter too, but then it lifts the other colors.
fn Candidate.is_hot_pixel_on_glow(self) -> Bool {
  spike = @spike() else return false
  var is_on_glow = is_glow(@quarter.noise, spike.base)
  for index in @mosaic.shape.ring(@mosaic.shape.index(@peak.x, @peak.y), 1) {
    (x, y) = @mosaic.shape.position(index)
    other = @mosaic.quarters[place_at(x, y)]
    median = Spot { ..quarter_spot(@mosaic, x, y), level: other.smooth.at(x / 2, y / 2) }
    if not @mosaic.at(x, y) - median.level < rise_limit(other.noise, median, spike.height) {
      return false
    }

    if is_glow(other.noise, median) { is_on_glow = true }
  }

  is_on_glow
}

// A trail has a brightest pixel in each color, and only one of those may count.
fn Candidate.is_outshone_on_trail(self, mark: [Size]) -> Bool {
  center = @light.shape.index(@peak.x, @peak.y)
  mark.any(other => outshines(@light, other, center))
}

fn Candidate.is_saturated(self, mark: [Size], widths: Widths) -> Bool {
  drops_too_little(@own, @quarter.smooth.at(@own.x, @own.y), 0.5 * widths.wider())
    or has_plateau(@light, @peak, mark, widths.narrower(), spacing: 2)
    or has_plateau_across_colors(@light, @peak, mark, widths.narrower())
}

// A small flat top hardly shows in one quarter. A star's color can level three pixels in a line,
// but not four, nor over half of its width.
fn has_plateau_across_colors(light: Image, peak: Spot, mark: [Size], fwhm: Fwhm) -> Bool {
  length = max((0.5 * fwhm).ceil().to_int(1, 50) else panic("a Fwhm is in that range"), 3) + 1
  mark.any(index => {
    (x, y) = light.shape.position(index)
    spot = Spot { ..peak, x, y }
    Axis.all.all(axis => {
      level_run(light, spot, axis, -1) + level_run(light, spot, axis, 1) > length
    })
  })
}

// How many pixels on end, starting with the spot's own, are nearly as bright as its level.
fn level_run(light: Image, spot: Spot, axis: Axis, side: Int) -> Size {
  var count = 0
  while plateau_share * spot.level <= profile.level_at(light, spot, axis, side * count) < blank {
    count += 1
  }

  count
}
