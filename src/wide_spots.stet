// A spot with hard edges is steep, unlike a star, and a round one is narrow at its rim. So only its
// width shows that it isn't a hit. This tells its pixels from those of a track that touches it.
// All is measured by the height of the pixel in question, and a pixel with half of that is lit.
part of judge

// A mark stands clear of other light if its edges are below this share of its height.
const clear_share: F32 = 0.3

// An edge is hard if the light drops to this share of what its last two pixels led toward.
const hard_edge_share: F32 = 0.2

// Light has faded away once it's below this share of the pixel's height.
const faded_share: F32 = 0.2

// A spot is measured at its middle, which is halfway along the pixel's row and its column. Those of
// a track can run into a star or a spot, so a wide middle alone doesn't make the pixel a rim.
fn Judge.is_rim_of_wide_spot(self, index: Size) -> Bool {
  spot = @spot_at(index)
  across = profile.along(@image, spot, :row, 4 * @reach()) else return false
  down = profile.along(@image, spot, :column, 4 * @reach()) else return false
  narrower = if across.width() < down.width() { across } else { down }
  across.middle().all(dx => {
    down.middle().all(dy => {
      @width_at(spot.moved(dx, dy)) == @star_width() and not @sticks_out(spot, narrower, dx, dy)
    })
  })
}

// Whether the pixel is on a track that sticks out of the wide spot at (dx, dy) from it. A rim
// widens at once toward the middle, and a spot with soft edges has no steep rim of its own.
fn Judge.sticks_out(self, spot: Spot, cut: Profile, dx: Int, dy: Int) -> Bool {
  width = cut.width()
  inward = spot.moved(dx.clamp(-width, width), dy.clamp(-width, width))
  cut.higher_edge() < clear_share * cut.peak
    and (@width_at(inward) <= width or @has_soft_edges(spot.moved(dx, dy)))
}

// The lit pixels across the mark along its narrower axis, counted up to the stars' width.
fn Judge.width_at(self, spot: Spot) -> Int {
  if profile.is_dim(@image, spot, :row, 0) { return 0 }

  var width: Int = @star_width()
  for axis in Axis.all {
    cut = profile.along(@image, spot, axis, @reach()) else continue
    width = min(width, cut.width())
  }

  width
}

// Whether the light fades as a star's does. A track through it can harden two of its four sides.
fn Judge.has_soft_edges(self, middle: Spot) -> Bool {
  [(1, 0), (0, 1), (-1, 0), (0, -1)].count(((dx, dy)) => @fades_softly(middle, dx, dy)) >= 2
}

fn Judge.fades_softly(self, middle: Spot, dx: Int, dy: Int) -> Bool {
  for step in 1..4 * @reach() {
    inner = middle.share_at(@image, (step - 1) * dx, (step - 1) * dy)
    own = middle.share_at(@image, step * dx, step * dy)
    outer = middle.share_at(@image, (step + 1) * dx, (step + 1) * dy)
    if own < faded_share or outer < hard_edge_share * own * (own / inner) { return false }
    if outer < faded_share { return true }
  }

  false
}
