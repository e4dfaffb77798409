// Finds the pixels that particles have hit.
import parallel
import ./filters
import ./judge { Judge }

// How many standard deviations a pixel's sharpness has to reach for a hit to start there.
pub type Threshold = F32 where 0.0 < it < F32.infinity(), "has to be above 0"

// A pixel minus the mean of two others has the square root of 1.5 times one pixel's noise.
const sharpness_noise: F32 = 1.2247449

pub spec fn is_at_narrow_mark(judge: Judge, pixel: Int) -> Bool {
  any narrow: Size {
    judge.is_narrower_than_stars(narrow) and judge.image.shape.kings_moves(narrow, pixel) <= 1
  }
}

// Returns a mask that's true for each pixel of a hit. A hit is traced from its seeds for as long as
// it stays narrow. The fine structure isn't asked again, since inside a thick track it's the
// track's own. A steep neighbor holds leaked charge, so it's masked too, but the trace stops there.
pub fn find_mask(judge: Judge, threshold: Threshold) -> List<Bool> {
  // However bright a pixel is, it's only masked if it or a neighbor is narrower than the stars.
  claim every index, is_masked in result {
    if is_masked { is_at_narrow_mark(judge, index) }
  }

  var pending = find_seeds(judge, threshold)
  var mask = List.filled(judge.image.pixels.size, false)
  for seed in pending {
    invariant every index, is_masked in mask {
      if is_masked { is_at_narrow_mark(judge, index) }
    }

    mask[seed] = true
  }

  var is_judged = copy mask
  while pending.pop() is some(pixel) {
    invariant every index, is_masked in mask {
      if is_masked { is_at_narrow_mark(judge, index) }
    }

    invariant every index in pending { judge.is_narrower_than_stars(index) }

    for neighbor in judge.image.shape.ring(pixel, 1) {
      invariant every index, is_masked in mask {
        if is_masked { is_at_narrow_mark(judge, index) }
      }

      invariant every index in pending { judge.is_narrower_than_stars(index) }

      if is_judged[neighbor] { continue }
      is_judged[neighbor] = true

      verdict = judge.verdict(neighbor, :to_continue)
      if verdict is not :focused { mask[neighbor] = true }
      if verdict is :narrow { pending.push(neighbor) }
    }
  }

  mask
}

// Vector filters pass over the whole image, and only the few pixels that stand out from the noise
// are judged one by one.
fn find_seeds(judge: Judge, threshold: Threshold) -> List<Size> {
  claim every seed in result { judge.is_narrower_than_stars(seed) }

  parallel
    .filled_by(judge.image.shape.height, y => seeds_in_row(judge, threshold, y))
    .flat_map(row => row)
}

fn seeds_in_row(judge: Judge, threshold: Threshold, y: Int) -> List<Size> {
  claim every seed in result { judge.is_narrower_than_stars(seed) }

  shape = judge.image.shape
  var sharpness = List.filled(shape.width, F32(0)), noise = List.filled(shape.width, F32(0))
  filters.sharpness_of_row(judge.image, y, edit sharpness)
  judge.noise.of_row(y, judge.smooth.row(y), edit noise)

  // A pixel also has to stand out from its median, or two dark neighbors could make it seem sharp.
  (levels, medians) = (judge.image.row(y), judge.smooth.row(y))
  var seeds = List<Size>()
  for x in 0..shape.width {
    limit = threshold * noise[x]
    if sharpness[x] > sharpness_noise * limit and levels[x] - medians[x] > limit {
      index = shape.index(x, y)
      if judge.is_seed(index, sharpness[x]) { seeds.push(index) }
    }
  }

  seeds
}
