import random
import ./bayer { Sensor }
import ./image { Shape }
import ./measures { mosaic_of, plane_of }
import ./scenes { empty_sky }

// A background with no weak lines.
fn sound(sensor: Sensor) -> Background {
  sky = empty_sky(12, 12)
  match sensor {
    :monochrome => :monochrome(plane_of(sky))
    :color(pattern) => :color(pattern, mosaic_of(sky))
  }
}

// Fills a grid of bytes in which 99 marks a hit, 98 one that's left alone, and 0 a blank.
fn filled(width: Int, take file: List<u8>, sensor: Sensor = :monochrome) -> List<u8> {
  pixels = file.map(byte => if byte == 0 { blank } else { F32(byte) })
  image = Image { shape: Shape { width, height: file.size / width }, pixels }
  (flagged, mask) = (file.map(byte => byte >= 98), file.map(byte => byte == 99))
  background = sound(sensor)
  fill(edit file, Layout { start: 0, sample_bytes: 1 }, Donors { image, background, flagged }, mask)
  file
}

test "a pixel gets the median of its clean neighbors" {
  expect filled(3, [8, 2, 7, 4, 99, 5, 6, 3, 1]) == [8, 2, 7, 4, 5, 5, 6, 3, 1]
  expect filled(3, [0, 0, 0, 0, 99, 0, 6, 3, 1]) == [0, 0, 0, 0, 3, 0, 6, 3, 1]
}

test "the search widens past other hits, and doesn't use their new values" {
  expect filled(8, [1, 2, 99, 99, 99, 7, 8, 9]) == [1, 2, 2, 7, 8, 7, 8, 9]
  expect filled(4, [99, 99, 99, 5]) == [5, 5, 5, 5]
}

test "a hit that's left alone stays, and is passed over as fill" {
  expect filled(3, [98, 98, 98, 98, 99, 98, 6, 3, 1]) == [98, 98, 98, 98, 3, 98, 6, 3, 1]
  expect filled(7, [98, 1, 99, 2, 98, 3, 4], :color(:rggb)) == [98, 1, 4, 2, 98, 3, 4]
}

test "what the masked pixels held has no effect on the result" (seed: u32, sensor: Sensor) {
  var rng = random.new(seed)
  layout = Layout { start: 5, sample_bytes: each(1, 2, 4, 8) }
  shape = Shape { width: 6, height: 5 }
  density = rng.float()
  spared: List<Int> = if sensor is :monochrome { [17] } else { [16, 17, 22, 23] }
  mask = List.filled_by(30, index => not spared.has(index) and rng.chance(density))
  var image = Image { shape, pixels: List.filled_by(30, _ => F32(rng.below(10))) }
  var first = rng.bytes(30 * layout.sample_bytes + 9)
  var second = copy first
  background = sound(sensor)
  fill(edit first, layout, Donors { image, background, flagged: mask }, mask)

  for index, is_masked in mask {
    if not is_masked { continue }
    image.pixels[index] = F32(rng.below(10))
    for k in 0..layout.sample_bytes { second[5 + index * layout.sample_bytes + k] ^= 0xff }
  }

  fill(edit second, layout, Donors { image, background, flagged: mask }, mask)
  expect first == second
}

// The plain version sorts all the clean pixels by distance, and takes those as near as the third.
test "each hit gets the median of the nearest clean pixels" (seed: u32) {
  var rng = random.new(seed)
  (width, height) = (1 + rng.below(7), 1 + rng.below(7))
  (hit_share, blank_share) = (rng.float(), rng.float().powi(2))
  var grid = List.filled_by(width * height, _ => {
    u8(
      if rng.chance(hit_share) {
        99
      } else if rng.chance(blank_share) {
        0
      } else {
        1 + rng.below(20)
      }
    )
  })

  grid[rng.below(grid.size)] = 7
  clean = List.filled_by(grid.size, index => index).filter(index => grid[index] is not 0 | 99)
  expect filled(width, grid) == List.filled_by(grid.size, pixel => {
    if grid[pixel] != 99 { return grid[pixel] }

    by_distance = clean
      .map(index => {
        (
          max((index % width - pixel % width).abs(), (index / width - pixel / width).abs()),
          grid[index],
        )
      })
      .sorted()

    radius = by_distance[min(2, clean.size - 1)].0
    levels = by_distance.filter(pair => pair.0 <= radius).map(pair => pair.1).sorted()
    levels[levels.size / 2]
  })
}

test "a mosaic is filled as its four quarters would be by themselves" (seed: u32) {
  var rng = random.new(seed)
  (width, height, hit_share) = (2 + rng.below(9), 2 + rng.below(9), rng.float())
  var grid = List.filled_by(width * height, _ => {
    u8(if rng.chance(hit_share) { 99 } else { rng.below(20) })
  })

  for index in [0, 1, width, width + 1] { grid[index] = u8(30 + index) }

  (left, top) = (each(0, 1), each(0, 1))
  quarter = List
    .filled_by(grid.size, index => index)
    .filter(index => index % width % 2 == left and index / width % 2 == top)
  whole = filled(width, grid, :color(:rggb))
  expect quarter.map(index => whole[index])
    == filled((width - left).ceil_div(2), quarter.map(index => grid[index]))
}
