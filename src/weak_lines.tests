import random
import ./measures { noise_of }
import ./scenes {
  Moon, Star, add_block, add_disk, add_moon, add_star, add_trail, any_part_around, empty_sky,
  expose, weaken, weaken_part,
}

fn found_in(scene: Image) -> WeakLines {
  image = expose(scene, 1)
  find(image, noise_of(image))
}

fn columns(numbers: [Int]) -> List<Line> { numbers.map(number => Line { axis: :column, number }) }

test "up to four lines are weak if they're over four times the noise below the sky" {
  (axis, count, depth) = (each(Axis.all), each(1..=5), each(3.4, 4.6))
  var image = expose(empty_sky(96, 96), 1)
  measured = noise_of(image)
  first = each(1, 62, 95 - count)
  (width, height) = if axis is :row { (96, count) } else { (count, 96) }
  add_block(
    edit image,
    first * axis.dy,
    first * axis.dx,
    width,
    height,
    -depth * measured.typical.deviation,
  )

  weak_count = if count <= 4 and depth > 4.0 { count } else { 0 }
  expect find(image, measured).lines()
    == List.filled_by(weak_count, k => Line { axis, number: first + k })
}

test "weak columns are found on a gradient, close together and beside a hot one" {
  var scene = empty_sky(64, 64)
  for index, edit pixel in scene.pixels { pixel += F32(300 + 3 * (index % 64 + index / 64)) }
  for x in [8, 11, 32, 56] { weaken(edit scene, :column, x, 0.3) }
  add_block(edit scene, 33, 0, 1, 64, 900.0)
  expect found_in(scene).lines() == columns([8, 11, 32, 56])
}

test "a weak column is found though stars cover most of it" {
  var scene = empty_sky(64, 120)
  for y in 10..120 by 20 {
    add_star(edit scene, Star { x: 31.0, y: F64(y), peak: 5e3, fwhm: 5.0 })
  }

  weaken(edit scene, :column, 30, 0.3)
  expect found_in(scene).lines() == columns([30])
}

test "a fault that begins partway down a column leaves the far end sound" {
  start = each(200, 250)
  var scene = empty_sky(48, 400)
  add_block(edit scene, 20, start, 1, 400 - start, -70.0)
  weak = found_in(scene)
  for y in start..400 { expect weak.has(20, y) }
  for y in 0..start - 128 { expect not weak.has(20, y) }
}

test "24 pixels of bare sky show a weak part, wherever it is" (seed: u32, axis: Axis) {
  var rng = random.new(seed), scene = empty_sky(200, 200)
  slope = F32(3.0 * rng.float())
  for index, edit pixel in scene.pixels { pixel += 900.0 + slope * F32(index % 200 + index / 200) }

  // An object of any size may divide those pixels.
  (first, count, along, radius) =
    (20 + rng.below(160), 1 + rng.below(4), rng.below(200), rng.below(40))
  (x, y) = Line { axis, number: first }.position(along)
  add_disk(edit scene, F64(x), F64(y), F64(2 * radius), 5000.0)
  (start, end) = any_part_around(edit rng, along, radius, 24, 200)
  share = 0.75 * rng.float()
  for number in first..first + count { weaken_part(edit scene, axis, number, start, end, share) }

  weak = found_in(scene)
  lines = List.filled_by(count, offset => Line { axis, number: first + offset })
  expect Set.of(weak.lines()) == Set.of(lines)
  for line in lines {
    for pixel in start..end { expect weak.covers(line, pixel) }
  }
}

test "a short weak part shows on the sky beside the Moon" {
  var scene = empty_sky(192, 128), rng = random.new(1)
  add_moon(edit scene, edit rng, Moon { x: 9.0, y: 31.0, radius: 42.0, light: 2e4, texture: 0.007 })
  weaken_part(edit scene, :column, 62, 20, 44, 0.3)
  weak = found_in(scene)
  expect weak.lines() == columns([62]) and weak.has(62, 20) and weak.has(62, 43)
}

test "a short weak part leaves the rest of its line sound" {
  start = each(0, 50, 116, 232)
  var scene = empty_sky(48, 256)
  weaken_part(edit scene, :column, 20, start, start + 24, 0.3)
  weak = found_in(scene)
  for y in start..start + 24 { expect weak.has(20, y) }
  for y in 0..256 { expect start - 8 <= y < start + 32 or not weak.has(20, y) }
}

test "dark pixels, padding and the sky between bright lines aren't weak lines" {
  var scene = empty_sky(128, 64)
  add_block(edit scene, 0, 0, 3, 64, -100.0)
  add_block(edit scene, 20, 30, 1, 9, -90.0)
  for x in [40, 42] { add_block(edit scene, x, 0, 1, 64, each(50.0, 900.0)) }
  for x in [80.0, 86.0] {
    add_trail(edit scene, Star { x, y: 0.0, peak: 900.0, fwhm: 3.0 }, 90.0.to_radians())
  }

  expect found_in(scene).is_empty()
}

test "the gaps in a crowd of stars aren't weak lines" {
  var scene = empty_sky(192, 192), rng = random.new(each(0..3))
  fwhm = each(2.0, 4.0)
  for _ in 0..3000 {
    (x, y) = (96.0 + 30.0 * rng.normal(), 96.0 + 30.0 * rng.normal())
    add_star(edit scene, Star { x, y, peak: 40.0 / (0.02 + rng.float()).powi(2), fwhm })
  }

  expect found_in(scene).lines() == []
}
