import random
import ./image { Shape, blank }
import ./scenes { Star, add_star }

fn profile_at(pixels: List<F32>, x: Int) -> Profile? {
  image = Image { shape: Shape { width: pixels.size, height: 1 }, pixels }
  along(image, Spot { x, y: 0, level: pixels[x], floor: 0.0 }, :row, 8)
}

test "the edges are the first pixels below half the height" {
  expect profile_at([1.0, 4.0, 10.0, 5.0, 3.0], 2) == Profile {
    peak: 10.0,
    before: Edge { distance: 1, height: 4.0 },
    after: Edge { distance: 2, height: 3.0 },
  }

  expect profile_at([1.0, blank, 10.0, 1.0], 2)?.width() == 2
  expect profile_at([10.0, 1.0], 0) is none
}

test "the fit gives a Gaussian's width wherever it's centered" {
  fwhm = each(1.3, 2.0, 3.7, 8.0)
  var image = Image.filled(Shape { width: 21, height: 1 }, 0.0)
  add_star(edit image, Star { x: 10.0 + each(0.0, 0.2, 0.5), y: 0.0, peak: 1000.0, fwhm })
  expect profile_at(image.pixels, 10)?.fitted_fwhm() is some(fitted)
    and F64(fitted).is_near(fwhm, 0.001)
}

test "no blend of stars falls faster than one star can, even if it's saturated" (seed: u32) {
  var rng = random.new(seed), image = Image.filled(Shape { width: 9, height: 1 }, 0.0)
  fwhm = 1.5 + 3.0 * rng.float()
  for _ in 0..=rng.below(3) {
    add_star(edit image, Star {
      x: 3.0 + 3.0 * rng.float(),
      y: 0.0,
      peak: 1000.0 * rng.float(),
      fwhm,
    })
  }

  pixels = image.pixels.map(level => min(level, 500.0))
  for x in 0..pixels.size {
    profile = profile_at(pixels, x) else continue
    expect profile.higher_edge() >= 0.9999 * profile.lowest_focused_edge(F32(fwhm))
  }
}
