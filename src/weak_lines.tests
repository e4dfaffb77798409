import random
import ./filters
import ./scenes { Star, add_block, add_star, add_trail, empty_sky, expose, weaken }

fn noise_of(image: Image) -> Noise {
  noise.measure(image, filters.smoothed(image), 1.0) else panic("the image has known pixels")
}

fn found_in(scene: Image) -> WeakLines {
  image = expose(scene, 1)
  find(image, noise_of(image))
}

fn columns(numbers: [Int]) -> List<Line> { numbers.map(number => Line { axis: :column, number }) }

test "up to four lines are weak if they're over four times the noise below the sky" {
  (axis, count, depth) = (each(Axis.all), each(1..=5), each(3.4, 4.6))
  var image = expose(empty_sky(96, 96), 1)
  measured = noise_of(image)
  first = each(1, 62, 95 - count)
  (width, height) = if axis is :row { (96, count) } else { (count, 96) }
  add_block(
    edit image,
    first * axis.dy,
    first * axis.dx,
    width,
    height,
    -depth * measured.typical.deviation,
  )

  weak_count = if count <= 4 and depth > 4.0 { count } else { 0 }
  expect find(image, measured).lines()
    == List.filled_by(weak_count, k => Line { axis, number: first + k })
}

test "weak columns are found on a gradient, close together and beside a hot one" {
  var scene = empty_sky(64, 64)
  for index, edit pixel in scene.pixels { pixel += F32(300 + 3 * (index % 64 + index / 64)) }
  for x in [8, 11, 32, 56] { weaken(edit scene, :column, x, 0.3) }
  add_block(edit scene, 33, 0, 1, 64, 900.0)
  expect found_in(scene).lines() == columns([8, 11, 32, 56])
}

test "a weak column is found though stars cover most of it" {
  var scene = empty_sky(64, 120)
  for y in 10..120 by 20 {
    add_star(edit scene, Star { x: 31.0, y: F64(y), peak: 5e3, fwhm: 5.0 })
  }

  weaken(edit scene, :column, 30, 0.3)
  expect found_in(scene).lines() == columns([30])
}

test "a fault that begins partway down a column leaves the far end sound" {
  start = each(200, 250)
  var scene = empty_sky(48, 400)
  add_block(edit scene, 20, start, 1, 400 - start, -70.0)
  weak = found_in(scene)
  for y in start..400 { expect weak.has(20, y) }
  for y in 0..start - 128 { expect not weak.has(20, y) }
}

test "dark pixels, padding and the sky between bright lines aren't weak lines" {
  var scene = empty_sky(128, 64)
  add_block(edit scene, 0, 0, 3, 64, -100.0)
  add_block(edit scene, 20, 30, 1, 9, -90.0)
  for x in [40, 42] { add_block(edit scene, x, 0, 1, 64, each(50.0, 900.0)) }
  for x in [80.0, 86.0] {
    add_trail(edit scene, Star { x, y: 0.0, peak: 900.0, fwhm: 3.0 }, 90.0.to_radians())
  }

  expect found_in(scene).is_empty()
}

test "the gaps in a crowd of stars aren't weak lines" {
  var scene = empty_sky(192, 192), rng = random.new(each(0..3))
  fwhm = each(2.0, 4.0)
  for _ in 0..3000 {
    (x, y) = (96.0 + 30.0 * rng.normal(), 96.0 + 30.0 * rng.normal())
    add_star(edit scene, Star { x, y, peak: 40.0 / (0.02 + rng.float()).powi(2), fwhm })
  }

  expect found_in(scene).lines() == []
}
