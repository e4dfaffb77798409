// A spot with hard edges is steep, unlike a star, and a round one is narrow at its rim. So only its
// width shows that it isn't a hit. This tells its pixels from those of a track that touches it.
// All is measured by the height of the pixel in question, and a pixel with half of that is lit.
part of judge

// A mark stands clear of other light if its edges are below this share of its height.
const clear_share: F32 = 0.3

// An edge is hard if the light drops to this share of what its last two pixels led toward.
const hard_edge_share: F32 = 0.2

// Light has faded away once it's below this share of the pixel's height.
const faded_share: F32 = 0.2

// A spot is measured at its middle, which is halfway along the pixel's row and its column. Those of
// a track can run into a star or a spot, so a wide middle alone doesn't make the pixel a rim.
fn Judge.is_rim_of_wide_spot(self, index: Size) -> Bool {
  spot = @spot_at(index)
  across = profile.along(@plane.image, spot, :row, 4 * @reach()) else return false
  down = profile.along(@plane.image, spot, :column, 4 * @reach()) else return false
  narrower = if across.width() < down.width() { across } else { down }
  across.middle().all(dx => {
    down.middle().all(dy => {
      @width_at(spot.moved(dx, dy)) == @pixels_across_star()
        and not @sticks_out(spot, narrower, dx, dy)
    })
  })
}

// Whether the pixel is on a track that sticks out of the wide spot at (dx, dy) from it. A rim
// widens at once toward the middle, and a spot with soft edges has no steep rim of its own.
fn Judge.sticks_out(self, spot: Spot, cut: Profile, dx: Int, dy: Int) -> Bool {
  width = cut.width()
  inward = spot.moved(dx.clamp(-width, width), dy.clamp(-width, width))
  cut.higher_edge() < clear_share * cut.peak
    and (@width_at(inward) <= width or @has_soft_edges(spot.moved(dx, dy)))
}

// The lit pixels across the mark along its narrower axis, counted up to the stars' width.
fn Judge.width_at(self, spot: Spot) -> Int {
  if profile.is_dim(@plane.image, spot, :row, 0) { return 0 }

  var width: Int = @pixels_across_star()
  for axis in Axis.all {
    cut = profile.along(@plane.image, spot, axis, @reach()) else continue
    width = min(width, cut.width())
  }

  width
}

// Whether the light fades as a star's does. A track through it can harden two of its four sides.
fn Judge.has_soft_edges(self, middle: Spot) -> Bool {
  [(1, 0), (0, 1), (-1, 0), (0, -1)].count(((dx, dy)) => @fades_softly(middle, dx, dy)) >= 2
}

fn Judge.fades_softly(self, middle: Spot, dx: Int, dy: Int) -> Bool {
  for step in 1..4 * @reach() {
    inner = middle.share_at(@plane.image, (step - 1) * dx, (step - 1) * dy)
    own = middle.share_at(@plane.image, step * dx, step * dy)
    outer = middle.share_at(@plane.image, (step + 1) * dx, (step + 1) * dy)
    trend = if inner < blank { own / inner } else { 1.0 }  // A blank shows no fall.
    if own < faded_share or outer < hard_edge_share * own * trend { return false }
    if outer < faded_share { return true }
  }

  false
}

// Two pixels are about as bright if each has this share of the other's height.
const similar_share: F32 = 0.75

fn is_similar(share: F32) -> Bool { similar_share <= share <= 1.0 / similar_share }

// A hit is over this many times as bright as the charge that it leaks.
const leak_ratio: F32 = 2.5

// A place where a spot could lie, counted from the pixel in question, which is inside it.
pub type Patch { left: Int, top: Int, width: Size, height: Size }

fn Patch.has(self, dx: Int, dy: Int) -> Bool {
  0 <= dx - @left < @width and 0 <= dy - @top < @height
}

// If the middle is between pixels, this is the nearest of them.
pub fn Patch.middle(self) -> (Int, Int) {
  ((2 * @left + @width - 1) / 2, (2 * @top + @height - 1) / 2)
}

// A spot that spans the patch covers the diamond between the middles of its sides. This is how
// many pixels that leaves out at each end of a row.
fn Patch.inset(self, dy: Int) -> Int {
  max(((2 * (dy - @top) + 1 - @height).abs() + @width - max(@width, @height)) / 2, 0)
}

pub fn Patch.has_in_diamond(self, dx: Int, dy: Int) -> Bool {
  @has(dx, dy) and @inset(dy) <= dx - @left < @width - @inset(dy)
}

fn Patch.find_in_diamond(self, matches: fn(Int, Int) -> Bool) -> (Int, Int)? {
  for dy in @top..@top + @height {
    for dx in @left + @inset(dy)..@left + @width - @inset(dy) {
      if matches(dx, dy) { return (dx, dy) }
    }
  }

  none
}

pub fn Patch.pixels(self) -> List<(Int, Int)> {
  List.filled_by(@width * @height, k => (@left + k % @width, @top + k / @width))
}

fn Patch.grown(self) -> Patch {
  Patch { left: @left - 1, top: @top - 1, width: @width + 2, height: @height + 2 }
}

// The pixels that are two steps outside it.
pub fn Patch.outskirts(self) -> List<(Int, Int)> {
  inner = @grown()
  inner.grown().pixels().filter(((dx, dy)) => not inner.has(dx, dy))
}

// Whether all is lit between the pixel and the middle, as it is from any pixel of a round spot.
pub fn Patch.is_lit_to_middle(self, is_lit: fn(Int, Int) -> Bool) -> Bool {
  (x, y) = @middle()
  for dy in min(y, 0)..=max(y, 0) {
    for dx in min(x, 0)..=max(x, 0) {
      if not is_lit(dx, dy) { return false }
    }
  }

  true
}

// Blanks don't count, or a hit beside them would pass for the tip of a spot.
fn is_lit_at(image: Image, spot: Spot, dx: Int, dy: Int) -> Bool {
  0.5 <= spot.share_at(image, dx, dy) < blank
}

// Whether the pixel belongs to a hard-edged spot that's as wide as the stars. A track that touches
// the spot lengthens its rows and columns, which hides its middle, so this tries every place.
fn Judge.is_in_wide_spot(self, spot: Spot) -> Bool {
  @has_room_for_spot(spot)
    and any_lit_patch(
      @pixels_across_star(),
      (dx, dy) => is_lit_at(@plane.image, spot, dx, dy),
      patch => @belongs_to(spot, patch),
    )
}

// Tries each patch around the pixel that's as wide as the stars, and whose diamond is lit.
pub fn any_lit_patch(
  pixels_across: Size,
  is_lit: fn(Int, Int) -> Bool,
  is_spot: fn(Patch) -> Bool,
) -> Bool {
  // A spot's middle is on a pixel or between two, so both an odd and an even size are needed.
  sizes = [pixels_across, pixels_across + 1]
  sizes.any(width => sizes.any(height => {
    var gap: (Int, Int)? = none  // One unlit pixel rules out many places.
    for top in 1 - height..=0 {
      for left in 1 - width..=0 {
        patch = Patch { left, top, width, height }
        if gap is some((dx, dy)) and patch.has_in_diamond(dx, dy) { continue }

        gap = patch.find_in_diamond((dx, dy) => not is_lit(dx, dy))
        if gap is none and is_spot(patch) { return true }
      }
    }

    false
  }))
}

// Any pixel of a lit patch has three lit neighbors, and both its row and its column lead to where
// the patch is widest. This spares nearly every hit the search, which is slow for wide stars.
fn Judge.has_room_for_spot(self, spot: Spot) -> Bool {
  rays.count(((dx, dy)) => is_lit_at(@plane.image, spot, dx, dy)) >= 3
    and Axis.all.all(axis => [-1, 1].any(side => @widens_along(spot, axis, side)))
}

// Whether the mark gets as wide as the stars along `axis`, on moving sideways over lit pixels.
fn Judge.widens_along(self, spot: Spot, axis: Axis, side: Int) -> Bool {
  for step in 0..=@pixels_across_star() / 2 {
    (dx, dy) = (side * step * axis.dy, side * step * axis.dx)
    if not is_lit_at(@plane.image, spot, dx, dy) { return false }

    cut = profile.along(@plane.image, spot.moved(dx, dy), axis, @reach()) else return true
    if cut.width() >= @pixels_across_star() { return true }
  }

  false
}

// Whether a patch with a lit diamond is a hard-edged spot, and the pixel is part of it. A soft one
// is a star, whose own pixels are never steep, so a track is traced on into it.
fn Judge.belongs_to(self, spot: Spot, patch: Patch) -> Bool {
  (dx, dy) = patch.middle()
  patch.is_lit_to_middle((x, y) => is_lit_at(@plane.image, spot, x, y))
    and not @has_soft_edges(spot.moved(dx, dy))
    and not @is_track_entering(spot, patch)
    and not @is_bulge_in_track(spot, patch)
    and not @is_fringe(spot, patch)
}

// The pixel is one thick, and carries on a line from outside the patch that's about as bright.
fn Judge.is_track_entering(self, spot: Spot, patch: Patch) -> Bool {
  @width_at(spot) == 1
    and rays.any(
      ((dx, dy)) => not patch.has(dx, dy) and is_similar(spot.share_at(@plane.image, dx, dy))
    )
}

// A slanting track that's two pixels thick is three across in places. But it doesn't fill a square
// of three, and it goes on beyond the patch.
fn Judge.is_bulge_in_track(self, spot: Spot, patch: Patch) -> Bool {
  (x, y) = patch.middle()
  min(patch.width, patch.height) == 3
    and not rays.all(((dx, dy)) => is_lit_at(@plane.image, spot, x + dx, y + dy))
    and @surroundings(spot, patch).any(other => {
      is_similar(other.share_at(@plane.smooth, 0, 0))
        and 1 < @width_at(other) < @pixels_across_star()
    })
}

// The patch only fringes something far brighter, as the charge that leaks from a hit does. That's
// not so if its light spreads further, or if a bright track comes out of it with no such fringe.
fn Judge.is_fringe(self, spot: Spot, patch: Patch) -> Bool {
  patch.find_in_diamond((dx, dy) => not @is_outshone(spot.moved(dx, dy))) is none
    and not @surroundings(spot, patch).any(other => {
      @is_bare_bright_track(other)
        or (is_similar(other.share_at(@plane.smooth, 0, 0)) and not @is_outshone(other))
    })
}

fn Judge.is_outshone(self, spot: Spot) -> Bool {
  leak_ratio < spot.share_at(@plane.image, 0, 0)
    or rays.any(((dx, dy)) => leak_ratio < spot.share_at(@plane.image, dx, dy) < blank)
}

fn Judge.is_bare_bright_track(self, spot: Spot) -> Bool {
  1.0 / similar_share < spot.share_at(@plane.image, 0, 0) < blank and Axis.all.any(axis => {
    [-1, 1].all(side => spot.share_at(@plane.image, side * axis.dx, side * axis.dy) < faded_share)
  })
}

// The ring of pixels that's about two steps outside a lit patch.
fn Judge.surroundings(self, spot: Spot, patch: Patch) -> List<Spot> {
  (dx, dy) = patch.middle()
  middle = @plane.image.shape.index(spot.x + dx, spot.y + dy)
  @plane.image.shape.ring(middle, max(patch.width, patch.height) / 2 + 2).map(index => {
    (x, y) = @plane.image.shape.position(index)
    Spot { ..spot, x, y }
  })
}
