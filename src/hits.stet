// Splits a mask into hits.
import ./image { Shape }

// Masked pixels that are joined by their sides or corners, as indexes into the image.
pub data Hit { pixels: List<Size> } where pixels.size > 0

pub spec fn times_listed(hits: [Hit], pixel: Int) -> Int {
  hits.sum(hit => hit.pixels.count(each => each == pixel))
}

// The hits come in the order of their first pixels.
pub fn group(shape: Shape, mask: [Bool]) -> List<Hit> {
  require mask.size == shape.area()

  // Each masked pixel is in exactly one hit, once, and no other pixel is in any.
  claim every pixel in 0..mask.size { times_listed(result, pixel) == Int(mask[pixel]) }

  var remaining = copy mask, hits = List<Hit>()
  for first in 0..mask.size {
    invariant every pixel in 0..first { not remaining[pixel] }
    invariant every pixel in 0..mask.size {
      times_listed(hits, pixel) + Int(remaining[pixel]) == Int(mask[pixel])
    }

    if remaining[first] { hits.push(take_hit(shape, edit remaining, first)) }
  }

  hits
}

// Clears the hit that has the pixel `first`, and returns it.
fn take_hit(shape: Shape, edit remaining: [Bool], first: Size) -> Hit {
  require first < remaining.size, remaining[first]

  claim not remaining[first]
  claim every pixel in 0..remaining.size {
    result.pixels.count(each => each == pixel) + Int(remaining[pixel])
      == Int((old remaining)[pixel])
  }

  remaining[first] = false
  var pixels: List<Size> = [first], next = 0
  while next < pixels.size {
    invariant every pixel in 0..remaining.size {
      pixels.count(each => each == pixel) + Int(remaining[pixel]) == Int((old remaining)[pixel])
    }

    for neighbor in shape.ring(pixels[next], 1) {
      invariant every pixel in 0..remaining.size {
        pixels.count(each => each == pixel) + Int(remaining[pixel]) == Int((old remaining)[pixel])
      }

      if remaining[neighbor] {
        remaining[neighbor] = false
        pixels.push(neighbor)
      }
    }

    next += 1
  }

  Hit { pixels }
}
