import random
import ./image { Shape }

// Widths cover a whole vector loop and its tail. There are few levels, so that ties are common.
fn random_image(width: u8, height: u8, seed: u32) -> Image {
  shape = Shape { width: 1 + Int(width) % 70, height: 1 + Int(height) % 5 }
  var rng = random.new(seed)
  pixels =
    List.filled_by(shape.area(), _ => if rng.chance(0.1) { blank } else { F32(rng.below(20) - 5) })
  Image { shape, pixels }
}

test "the median filter agrees with sorting each window" (width: u8, height: u8, seed: u32) {
  image = random_image(width, height, seed)
  for index, median in smoothed(image).pixels {
    (x, y) = image.shape.position(index)
    window = List.filled_by(9, k => image.at(x + k % 3 - 1, y + k / 3 - 1))
    expect median == window.sorted()[4]
  }
}

// A network of comparisons that's right for all zeros and ones is right for any numbers.
test "the median network is right for every window of zeros and ones" {
  for bits in 0..512 {
    pixels = List.filled_by(9, k => F32((bits >> k) & 1))
    median = smoothed(Image { shape: Shape { width: 3, height: 3 }, pixels }).at(1, 1)
    expect median == pixels.sorted()[4]
  }
}

test "sharpness agrees with trying each axis" (width: u8, height: u8, seed: u32) {
  image = random_image(width, height, seed)
  var out = List.filled(image.shape.width, F32(-1))
  for y in 0..image.shape.height {
    sharpness_of_row(image, y, edit out)
    for x, found in out {
      var expected = F32(0)
      for (dx, dy) in [(1, 0), (0, 1)] {
        line = [image.at(x - dx, y - dy), image.at(x, y), image.at(x + dx, y + dy)]
        if not line.has(blank) {
          expected = max(expected, line[1] - (line[0] + line[2]) / 2.0)
        }
      }

      expect found == expected
    }
  }
}
