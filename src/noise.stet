// The noise to expect at each pixel. It's measured from the exposure itself, because the gain in an
// amateur camera's header is often missing, or is a setting and not a number of electrons.
part clearings

import parallel
import ./image { Image, Shape, blank }
import ./ranks

const tile_side = 64
const sample_stride = 3  // The 3x3 windows of the sampled pixels don't overlap.
const min_sky_samples = 100
const min_bright_samples = 30

// Four fifths of Gaussian noise is within 1.2816 deviations, and half is within 0.6745.
const deviations_at_80_percent = 1.2816
const deviations_at_50_percent = 0.6745

// A pixel minus the mean of its four neighbors has this much of one pixel's variance.
const laplacian_variance = 1.25

// A square of the image that's small enough for its sky to be about even.
pub data Tile { sky: F64, deviation: F64 }

// Light is only taken to come from an object above this level, since the sky's own ups and downs
// bring no extra noise.
inline fn Tile.object_light(self, level: F32) -> F64 {
  light = F64(level) - (@sky + 2.0 * @deviation)
  if light > 0.0 { light } else { 0.0 }
}

inline fn Tile.noise(self, level: F32, photon_variance: F64) -> F32 {
  claim not result < 0.0

  F32((@deviation * @deviation + photon_variance * @object_light(level)).sqrt())
}

pub type Noise {
  tiles: List<Tile>,
  clearings: List<Clearing?>,  // one for each tile
  tiles_per_row: Size,
  photon_variance: F64,  // the variance that each unit of an object's light adds
  pub readonly typical: Tile,
  pub readonly is_sky_clipped: Bool,  // If so, the noise can't be measured well.
}

fn Noise.tile_number(self, x: Int, y: Int) -> Int { y / tile_side * @tiles_per_row + x / tile_side }

pub fn Noise.tile_at(self, x: Int, y: Int) -> Tile { @tiles[@tile_number(x, y)] }

// The standard deviation of the pixel at (x, y), if its true brightness is `level`.
pub fn Noise.at(self, x: Int, y: Int, level: F32) -> F32 {
  claim not result < 0.0

  in_tile = @tile_at(x, y).noise(level, @photon_variance)
  if @clearings[@tile_number(x, y)] is some(clearing) {
    clearing.corrected(in_tile, level)
  } else {
    in_tile
  }
}

// Faulty lines pass for noise in the tiles that they cross. This is what `at` gives, but no more
// than a typical tile would have at that level.
pub fn Noise.usual_at(self, x: Int, y: Int, level: F32) -> F32 {
  min(@at(x, y, level), @typical.noise(level, @photon_variance))
}

// The least that `usual_at` can give here. Noise never falls as the level rises, so that's what it
// gives for the darkest level that there is.
pub fn Noise.least_at(self, x: Int, y: Int) -> F32 { @usual_at(x, y, -F32.infinity()) }

// Does what `at` does, for a whole row.
pub fn Noise.of_row(self, y: Int, levels: [F32], edit out: [F32]) {
  for start in 0..levels.size by tile_side {
    end = min(start + tile_side, levels.size)
    noise_in_tile(@tile_at(start, y), @photon_variance, levels[start..end], edit out[start..end])
    if @clearings[@tile_number(start, y)] is some(clearing) {
      for x in start..end { out[x] = clearing.corrected(out[x], levels[x]) }
    }
  }
}

simd fn noise_in_tile(tile: Tile, photon_variance: F64, levels: [F32], edit out: [F32]) {
  require out.size == levels.size

  for x, level in levels { out[x] = tile.noise(level, photon_variance) }
}

// `step` is the difference between consecutive stored values. Returns none if no sampled pixel has
// four known neighbors.
pub fn measure(image: Image, smooth: Image, step: F32) -> Noise? {
  tiles_per_row = image.shape.width.ceil_div(tile_side)
  readings = read_tiles(image, tiles_per_row)
  known = readings.filter_map(reading => reading)
  typical = try typical_tile(known, step)
  tiles = tiles_from(readings, typical)
  clearings = find_clearings(image, smooth, readings, tiles)

  is_sky_clipped = 2 * known.count(reading => reading.is_clipped) > known.size
  var noise = Noise {
    tiles,
    clearings,
    tiles_per_row,
    photon_variance: 0.0,
    typical,
    is_sky_clipped,
  }

  noise.photon_variance = noise.measure_photon_variance(image, smooth)
  noise
}

// Reads the tiles again, from a copy of the image that doesn't show its faulty lines.
pub fn Noise.with_tiles_of(self, image: Image, smooth: Image) -> Noise {
  readings = read_tiles(image, @tiles_per_row)
  tiles = tiles_from(readings, @typical)
  Noise { ..self, tiles, clearings: find_clearings(image, smooth, readings, tiles) }
}

type Reading { tile: Tile, is_clipped: Bool }

fn read_tiles(image: Image, tiles_per_row: Size) -> List<Reading?> {
  parallel.filled_by(tiles_per_row * image.shape.height.ceil_div(tile_side), tile => {
    read_tile(image, tile % tiles_per_row * tile_side, tile / tiles_per_row * tile_side)
  })
}

// A tile that seems quieter than most is usually so by chance, or is partly padding.
fn tiles_from(readings: [Reading?], typical: Tile) -> List<Tile> {
  readings.map(reading => {
    own = reading?.tile else typical
    Tile { sky: own.sky, deviation: max(own.deviation, typical.deviation) }
  })
}

// A pixel, and how far it is from the mean of its four neighbors.
type Sample { level: F32, jump: F32 }

// Stars would pass for noise, so if they cover much of the tile, it's read again without them. On
// a steep gradient each round drops half of the samples, so there can only be a few rounds.
fn read_tile(image: Image, left: Int, top: Int) -> Reading? {
  var samples = sample_tile(image, left, top)
  var reading = try reading_of(samples)
  for _ in 0..2 {
    count = samples.size
    samples.retain(sample => sample.level <= reading.tile.sky + 3.0 * reading.tile.deviation)
    if reading.is_clipped or 20 * samples.size >= 19 * count or samples.size < min_sky_samples {
      break
    }

    reading = try reading_of(samples)
  }

  reading
}

// A tile that the frame cuts short borrows from the ones before it, so that it has enough samples.
fn sample_tile(image: Image, left: Int, top: Int) -> List<Sample> {
  right = min(left + tile_side, image.shape.width - 1)
  bottom = min(top + tile_side, image.shape.height - 1)
  var samples = List<Sample>()
  for y in max(bottom - tile_side, 0) + 1..bottom by sample_stride {
    (above, row, below) = (image.row(y - 1), image.row(y), image.row(y + 1))
    for x in max(right - tile_side, 0) + 1..right by sample_stride {
      jump = jump_at(above, row, below, x)
      if jump.is_finite() { samples.push(Sample { level: row[x], jump }) }
    }
  }

  samples
}

inline fn jump_at(above: [F32], row: [F32], below: [F32], x: Int) -> F32 {
  (row[x] - 0.25 * (row[x - 1] + row[x + 1] + above[x] + below[x])).abs()
}

fn reading_of(samples: [Sample]) -> Reading? {
  var levels = samples.map(sample => sample.level), jumps = samples.map(sample => sample.jump)
  darkest = try levels.min()
  sky = ranks.median(edit levels)
  jump = F64(ranks.percentile(edit jumps, 80))
  deviation = jump / deviations_at_80_percent / laplacian_variance.sqrt()
  Reading { tile: Tile { sky, deviation }, is_clipped: sky == darkest or jump == 0.0 }
}

// The median of the tiles that show any noise. It's never quieter than the rounding of a sample.
fn typical_tile(readings: [Reading], step: F32) -> Tile? {
  var tiles = readings.map(reading => reading.tile)
  if tiles.is_empty() { return none }
  if tiles.any(tile => tile.deviation > 0.0) { tiles.retain(tile => tile.deviation > 0.0) }

  var skies = tiles.map(tile => tile.sky), deviations = tiles.map(tile => tile.deviation)
  sky = ranks.median(edit skies)
  rounding = max(0.5 * F64(step), sky.abs() * F64(F32.epsilon()))
  Tile { sky, deviation: max(ranks.median(edit deviations), rounding) }
}

// Finds the value for which half of the bright pixels are rougher than expected. The curve of a
// star adds to its roughness, so this errs toward too much noise, and so toward removing less.
fn Noise.measure_photon_variance(self, image: Image, smooth: Image) -> F64 {
  backgrounds = List.filled_by(@tiles.size, number => @background_of(number))
  var estimates = List<F64>()
  for y in 1..image.shape.height - 1 by sample_stride {
    levels = smooth.row(y)
    for x in 1..levels.size - 1 by sample_stride {
      tile = backgrounds[@tile_number(x, y)]
      light = tile.object_light(levels[x])
      if not light > 3.0 * tile.deviation { continue }

      variance = (roughness(image, x, y) / deviations_at_50_percent).powi(2)
      estimate = (variance - tile.deviation.powi(2)) / light
      is_saturated = variance == 0.0
      if estimate.is_finite() and not is_saturated { estimates.push(estimate) }
    }
  }

  // The value is what one electron adds to a pixel, and no sky has much less noise than that.
  ceiling = @typical.deviation
  if estimates.size < min_bright_samples { return ceiling }
  ranks.median(edit estimates).clamp(0.0, ceiling)
}

// The tile, with the brightest sky of it and its neighbors. Where a tile is mostly padding or a
// dark horizon, its strip of sky would pass for an object that has no photon noise.
fn Noise.background_of(self, number: Size) -> Tile {
  grid = Shape { width: @tiles_per_row, height: @tiles.size / @tiles_per_row }
  var tile = @tiles[number]
  for other in grid.ring(number, 1) { tile.sky = max(tile.sky, @tiles[other].sky) }
  tile
}

// The second difference across of the second differences down. It's blind to slopes and to most
// smooth curves, and is scaled to have one pixel's noise.
fn roughness(image: Image, x: Int, y: Int) -> F64 {
  var sum = 0.0
  for dy, down in [1.0, -2.0, 1.0] {
    for dx, across in [1.0, -2.0, 1.0] {
      sum += down * across * F64(image.at(x + dx - 1, y + dy - 1))
    }
  }

  sum / 6.0
}
