// A dead pixel, row or column cuts a star into pieces that are narrow and steep. This tells such a
// pixel from the sky at the edge of a hit.
//
// weak_lines.stet only finds the lines that show on bare sky, in bands of up to four. This looks at
// the light around one mark, and so adds what that can't see: a single pixel, a wider band, and a
// line that reads much as a dark sky does. It only keeps the mark, and bridges nothing.
part of judge

// A pixel that's this many deviations too dark is faulty, and isn't a mark's edge.
const dead_pixel_deviations: F32 = 4.0

// The background errs low, so a pixel that got no light can be this many deviations above it.
const no_light_deviations: F32 = 2.0

// How far a mark is followed along a row or a column, to see how it ends.
const longest_run = 100

// A dead pixel seems to have got no light, and is far darker than either the background or the
// light that's around and beyond it.
fn Judge.has_dead_edge(self, spot: Spot, axis: Axis, cut: Profile) -> Bool {
  noise = @plane.noise.at(spot.x, spot.y, spot.floor)

  // Two such columns pull the floor down, so the sky counts too, if the other edge is as bright.
  sky = F32(@plane.noise.tile_at(spot.x, spot.y).sky) - spot.floor
  background = max(min(sky, cut.higher_edge()), 0.0)

  // If this pixel were a star's, there'd be more light than this one step beyond the edge.
  falloff = cut.lowest_focused_edge(sharpest_star_share * @fwhm) / cut.peak
  negligible = cut.peak * falloff * min(falloff, 0.5)

  [-cut.before.distance, cut.after.distance].any(offset => {
    (edge, side) = (spot.stepped(axis, offset), offset.sign())
    if not @got_no_light(edge, axis, 0, noise) { return false }
    if background - profile.height_at(@plane.image, edge, axis, 0) > dead_pixel_deviations * noise {
      return true
    }

    // A star's faint wing shows too little to give a dead column away. But if the mark gets
    // brighter along a line that got no light, the line is judged there too.
    line = axis.other()
    seems_dead = [0, -1, 1].any(step => {
      @got_no_light(edge, line, step, noise)
        and profile.level_at(@plane.image, spot, line, step) >= spot.level
        and @lacks_light(edge.stepped(line, step), axis, side, negligible, noise)
    })

    seems_dead and not @is_track_beside(spot, axis, cut, offset, noise)
  })
}

// Whether the mark is a track that runs beside its edge at `offset`, and no piece of what's beyond.
fn Judge.is_track_beside(
  self,
  spot: Spot,
  axis: Axis,
  cut: Profile,
  offset: Int,
  noise: F32,
) -> Bool {
  line = axis.other()
  run = profile.along(@plane.image, spot, line, longest_run) else return false
  ends = [-run.before.distance, run.after.distance]
  if not ends.all(end => @is_blunt(spot, line, end, noise)) { return false }

  // Saturated stars and hard-edged spots can end so too. But their pieces widen toward the middle,
  // or are short or thick.
  middle = spot.stepped(line, run.middle()[0])
  (edge, dx, dy) = (middle.stepped(axis, offset), offset.sign() * axis.dx, offset.sign() * axis.dy)
  (beyond, further) =
    (is_lit_at(@plane.image, edge, dx, dy), is_lit_at(@plane.image, edge, 2 * dx, 2 * dy))
  [-cut.before.distance, cut.after.distance].all(
    side => profile.is_dim(@plane.image, middle, axis, side)
  ) and (not beyond or (run.width() > 3 and cut.width() == 1 and not further))
}

// Whether the light drops to the sky at `end`, more abruptly than focused light can.
fn Judge.is_blunt(self, spot: Spot, line: Axis, end: Int, noise: F32) -> Bool {
  outer = profile.height_at(@plane.image, spot, line, end)
  last = profile.height_at(@plane.image, spot, line, end - end.sign())
  inner = profile.height_at(@plane.image, spot, line, end - 2 * end.sign())

  // Wide stars fall so slowly that noise could beat their limit, so the end has to be hard too.
  share = min(profile.falloff(sharpest_star_share * @fwhm, 2), hard_edge_share)
  lowest = share * carried_on(inner, last)
  max(inner, last) < blank
    and outer < min_rise * noise
    and lowest - outer > Evidence.to_start.margin * noise
}

fn Judge.got_no_light(self, spot: Spot, axis: Axis, offset: Int, noise: F32) -> Bool {
  profile.height_at(@plane.image, spot, axis, offset) < no_light_deviations * noise
}

// Whether a pixel that got no light is far darker than the light that's beyond it and around it.
fn Judge.lacks_light(self, edge: Spot, axis: Axis, side: Int, negligible: F32, noise: F32) -> Bool {
  // The light on a weak line was carried there.
  if @plane.weak.has(edge.x, edge.y) { return false }

  beyond = profile.height_at(@plane.image, edge, axis, side)
  if not beyond > negligible { return false }

  further = profile.height_at(@plane.image, edge, axis, 2 * side)
  is_in_line =
    beyond < blank and [-1, 1].all(step => @got_no_light(edge, axis.other(), step, noise))
  around = if is_in_line { @median_beside(edge, axis) } else { @plane.smooth.at(edge.x, edge.y) }
  expected = min(around - edge.floor, carried_on(further, beyond))
  expected - profile.height_at(@plane.image, edge, axis, 0) > dead_pixel_deviations * noise
}

// The median of the three pixels on each side of a dark line, which would darken a 3x3 median.
fn Judge.median_beside(self, edge: Spot, axis: Axis) -> F32 {
  var levels = [-1, 1].flat_map(side => {
    [-1, 0, 1].map(
      step => profile.level_at(@plane.image, edge.stepped(axis, side), axis.other(), step)
    )
  })

  ranks.median(edit levels)
}

// The height to expect after two others. A bright star's wing falls so fast that the sky right
// beside it would seem dead, if that fall weren't carried on.
fn carried_on(first: F32, second: F32) -> F32 {
  if 0.0 < second < first < blank { second * (second / first) } else { second }
}
