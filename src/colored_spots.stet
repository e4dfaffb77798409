// A hard-edged spot that's as wide as the stars can be narrower than they are in one quarter, and
// have any brightness in the others. So such spots are also looked for in the whole frame.
part of color_judge

// With less of the pixel's height than this, another color is dark, or holds only leaked charge.
const shining_share: F32 = 0.15

// A track may leak this much.
const leaked_share: F32 = 0.3

// This is higher than both, so that noise can't leave a color neither shining nor a gap.
const gap_share: F32 = 0.4

const directions = [(1, 0), (0, 1), (1, 1), (1, -1)]

// The frame around the pixel in question, with each color's own floor there.
type Surroundings { mosaic: read Mosaic, x: Size, y: Size, height: F32, floors: List<F32> }

fn Surroundings.place(self, dx: Int, dy: Int) -> Place { place_at(@x + dx, @y + dy) }

// Another pixel's height, as a share of this one's. The light on a weak line was only carried
// there, so it counts as blank.
fn Surroundings.share_at(self, dx: Int, dy: Int) -> F32 {
  level = @mosaic.at(@x + dx, @y + dy)
  if level == blank or @mosaic.is_weak(@x + dx, @y + dy) { return blank }
  (level - @floors[@place(dx, dy)]) / @height
}

fn Surroundings.is_lit(self, dx: Int, dy: Int) -> Bool { 0.5 <= @share_at(dx, dy) < blank }

// The pixel's own color needs half of its height, and any other needs `least_share`.
fn Surroundings.is_dark(self, dx: Int, dy: Int, least_share: F32) -> Bool {
  @share_at(dx, dy) < if @place(dx, dy) == @place(0, 0) { 0.5 } else { least_share }
}

fn ColorJudge.is_in_wide_spot(self, index: Size) -> Bool {
  around = @surroundings(index)
  pixels_across = judge.pixels_across(2.0 * @quarter_fwhm)
  around.has_room_for_spot(pixels_across)
    and judge.any_lit_patch(
      pixels_across,
      (dx, dy) => around.place(dx, dy) != around.place(0, 0) or around.share_at(dx, dy) >= 0.5,
      patch => around.is_spot(patch),
    )
}

fn ColorJudge.surroundings(self, index: Size) -> Surroundings {
  (x, y) = @mosaic.shape.position(index)
  floors = places.map(place => {
    // The last cell of a frame with an odd side lacks some colors.
    quarter = @of_quarter(place)
    shape = quarter.plane.image.shape
    quarter.spot_at(shape.index(min(x / 2, shape.width - 1), min(y / 2, shape.height - 1))).floor
  })

  Surroundings { mosaic: @mosaic, x, y, height: @mosaic.at(x, y) - floors[place_at(x, y)], floors }
}

// From any pixel of a spot, its own color leads sideways to a line that's nearly as wide as the
// spot. This spares nearly every hit the search, which is slow for wide stars.
fn Surroundings.has_room_for_spot(self, pixels_across: Size) -> Bool {
  least = pixels_across / 2 - 1
  Axis.all.all(axis => [-2, 2].any(side => {
    for step in 0..=pixels_across / 4 {
      (x, y) = (side * step * axis.dy, side * step * axis.dx)
      if @share_at(x, y) < 0.5 { return false }
      if @run(x, y, axis, -2, least) + @run(x, y, axis, 2, least) + 1 >= least { return true }
    }

    false
  }))
}

// How many strides from (x, y) end on a pixel that's lit or blank, counted up to `limit`.
fn Surroundings.run(self, x: Int, y: Int, axis: Axis, stride: Int, limit: Int) -> Int {
  for count in 0..limit {
    offset = stride * (count + 1)
    if @share_at(x + offset * axis.dx, y + offset * axis.dy) < 0.5 { return count }
  }

  limit
}

// Whether the pixel is part of a spot in the patch, whose diamond is lit in the pixel's own color.
// If another color doesn't shine all over it, the mark could just be a narrower hit. But a particle
// ignores the filters, so it leaves no gaps.
fn Surroundings.is_spot(self, patch: Patch) -> Bool {
  // Half of the spot has to be seen. This finds out quickly that it can't be.
  (middle_x, middle_y) = patch.middle()
  if not @mosaic.shape.has(@x + middle_x, @y + middle_y) { return false }

  core = core_of(patch)
  least_share = if @may_be_leaking_track(patch) { leaked_share } else { shining_share }
  var shines = [true; 4]
  for (dx, dy) in core {
    if @is_dark(dx, dy, least_share) { shines[@place(dx, dy)] = false }
  }

  shining = core.filter(((dx, dy)) => shines[@place(dx, dy)])
  seen = shining.filter(((dx, dy)) => @share_at(dx, dy) < blank)
  is_full = core.all(((dx, dy)) => shines[@place(dx, dy)] or not patch.has_in_diamond(dx, dy))
  2 * seen.size >= shining.size
    and patch.is_lit_to_middle(
      (dx, dy) => not (shines[@place(dx, dy)] and @is_dark(dx, dy, least_share))
    )
    and (is_full or (not is_line(shining) and @has_gap(seen)))
}

// The pixel touches another that's lit, and both lit and faint pixels go on well beyond the patch.
fn Surroundings.may_be_leaking_track(self, patch: Patch) -> Bool {
  if not directions.any(((dx, dy)) => @is_lit(dx, dy) or @is_lit(-dx, -dy)) { return false }

  outskirts = patch.outskirts()
  outskirts.any(((dx, dy)) => @is_lit(dx, dy))
    and outskirts.any(((dx, dy)) => shining_share <= @share_at(dx, dy) < leaked_share)
}

// The patch's diamond. The smallest one lacks a color, so it gets its corners too.
fn core_of(patch: Patch) -> List<(Int, Int)> {
  pixels = patch.pixels()
  if pixels.size == 9 { pixels } else { pixels.filter(((dx, dy)) => patch.has_in_diamond(dx, dy)) }
}

fn is_line(pixels: [(Int, Int)]) -> Bool {
  (first_x, first_y) = pixels.first() else return true
  pixels.all(((x, _)) => x == first_x) or pixels.all(((_, y)) => y == first_y)
}

// Whether a pixel is dim though it's between two of these.
fn Surroundings.has_gap(self, pixels: [(Int, Int)]) -> Bool {
  pixels.any(((x, y)) => directions.any(((dx, dy)) => {
    @share_at(x + dx, y + dy) < gap_share and pixels.has((x + 2 * dx, y + 2 * dy))
  }))
}
