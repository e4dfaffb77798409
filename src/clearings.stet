// The Moon is far rougher than the sky, and sets the noise of any tile that it covers much of. If
// it fills most of the frame, it sets that of every tile. So the bare sky there is read by itself.
part of noise

// A tile's bare sky may be a sliver, so it's read this far beyond the tile too.
const clearing_margin = 16

// A tile is only given a clearing if it's this many times as noisy, so most are judged as a whole.
const min_excess = 1.5

// Samples are read in groups of about one level. One is calm if it's nearly as quiet as the
// quieter ones.
const calm_ratio = 1.25

// With fewer groups than this, the sky is also looked for in other tiles. Only so many of those are
// compared, or a huge frame would be slow.
const min_groups = 8
const max_tiles_compared = 100

// Light is an object's from this share of the way up to the brightest parts.
const object_share: F32 = 0.25

// The bare sky, and the level above which light is an object's. If that covers most of the tile,
// its noise is read by itself too, since the sky's samples would make it seem quieter.
type Clearing { sky: Tile, top: F32, object_noise: F32 }

// Corrects the tile's noise at this level. Glare is given as much photon noise as light can have.
fn Clearing.corrected(self, noise: F32, level: F32) -> F32 {
  claim noise < 0.0 or not result < 0.0

  if level < @top {
    min(noise, @sky.noise(level, @sky.deviation))
  } else {
    max(noise, @object_noise)
  }
}

fn find_clearings(
  image: Image,
  smooth: Image,
  readings: [Reading?],
  tiles: [Tile],
) -> List<Clearing?> {
  tiles_per_row = image.shape.width.ceil_div(tile_side)
  parallel.filled_by(tiles.size, number => {
    (left, top) = (number % tiles_per_row * tile_side, number / tiles_per_row * tile_side)
    (own, tile) = ((try readings[number]).tile, tiles[number])
    is_raised = tile.deviation > min_excess * own.deviation
    if not (is_raised or has_bright_part(smooth, left, top, tile.deviation)) { return none }

    clearing_of(sample_around(image, smooth, left, top), tile, readings)
  })
}

// Whether a tenth of the tile is well above its darkest part. Medians don't show hits or hot
// columns.
fn has_bright_part(smooth: Image, left: Int, top: Int, deviation: F64) -> Bool {
  (right, bottom) =
    (min(left + tile_side, smooth.shape.width), min(top + tile_side, smooth.shape.height))
  var levels = List<F32>()
  for y in max(bottom - tile_side, 0)..bottom by 4 {
    row = smooth.row(y)
    for x in max(right - tile_side, 0)..right by 4 { levels.push(row[x]) }
  }

  darkest = levels.min() else return false
  10 * levels.count(level => F64(level) > F64(darkest) + 3.0 * deviation) >= levels.size
}

// Each sample's level is its median, so that its own noise doesn't decide which group it's in.
fn sample_around(image: Image, smooth: Image, left: Int, top: Int) -> List<Sample> {
  right = min(left + tile_side + clearing_margin, image.shape.width - 1)
  bottom = min(top + tile_side + clearing_margin, image.shape.height - 1)
  var samples = List<Sample>()
  for y in max(top - clearing_margin, 1)..bottom by 2 {
    (above, row, below, levels) = (image.row(y - 1), image.row(y), image.row(y + 1), smooth.row(y))
    for x in max(left - clearing_margin, 1)..right by 2 {
      jump = jump_at(above, row, below, x)
      if jump.is_finite() and levels[x] < blank { samples.push(Sample { level: levels[x], jump }) }
    }
  }

  samples
}

// Returns none unless the darker samples are much quieter than the tile.
fn clearing_of(samples: [Sample], tile: Tile, readings: [Reading?]) -> Clearing? {
  var levels = samples.map(sample => sample.level)
  darkest = try levels.min()
  contrast = ranks.percentile(edit levels, 90) - darkest
  top = darkest + max(object_share * contrast, F32(tile.deviation))

  // Padding has no noise, and says nothing of the sky's.
  dark =
    samples.filter(sample => sample.level < top and (sample.level > darkest or sample.jump > 0.0))

  // In a corner of the frame, the limb's light may outweigh the sky, but other tiles can show that.
  is_corner = dark.size < min_groups * min_sky_samples
  skies = [if is_corner { sky_elsewhere(readings, darkest) } else { none }, calm_sky(dark)]
  sky = try skies.filter_map(found => found).min_by(found => found.deviation)
  if not tile.deviation > min_excess * sky.deviation { return none }

  object = samples.filter(sample => sample.level >= top and tile.sky >= F64(top))
  Clearing { sky, top, object_noise: F32(reading_of(object)?.tile.deviation else 0.0) }
}

// One of the quieter tiles whose sky is about this dark.
fn sky_elsewhere(readings: [Reading?], level: F32) -> Tile? {
  alike = readings.chunks(readings.size.ceil_div(max_tiles_compared))
    .filter_map(chunk => chunk[0]?.tile)
    .filter(tile => (tile.sky - F64(level)).abs() < 3.0 * tile.deviation)
    .sorted_by(tile => tile.deviation)
  alike.get(alike.size / 4)
}

// The highest level and noise of the calm groups. The gaps in a crowd of stars get rougher as they
// get brighter, so that few groups are calm, and then this returns none.
fn calm_sky(take samples: List<Sample>) -> Tile? {
  samples.sort_by(sample => sample.level)
  groups = samples.chunks(min_sky_samples)
    .filter(group => group.size == min_sky_samples)
    .filter_map(group => reading_of(group)?.tile)
    .filter(group => group.deviation > 0.0)
  quiet = try groups.map(group => group.deviation).sorted().get(groups.size / 4)
  calm = groups.filter(group => group.deviation <= calm_ratio * quiet)
  if 2 * calm.size < groups.size { return none }

  Tile { sky: (try calm.last()).sky, deviation: try calm.map(group => group.deviation).max() }
}
