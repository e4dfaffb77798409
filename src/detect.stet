// Flags the pixels that particles have hit. Which of those hits are masked is decided later.
import parallel
import ./color_judge { ColorJudge }
import ./filters
import ./image { Image, Shape, places }
import ./judge { Judge, Verdict }
import ./mosaic { Mosaic }
import ./plane { Plane }
import ./stars { Fwhm }

// How many standard deviations a pixel's sharpness has to reach for a hit to start there.
pub type Threshold = F32 where 0.0 < it < F32.infinity(), "has to be above 0"

// A pixel minus the mean of two others has the square root of 1.5 times one pixel's noise.
const sharpness_noise: F32 = 1.2247449

// However bright a pixel is, it's only flagged if its own light falls away faster than a star's
// can, and it's either narrower than the stars too, or is beside a flagged pixel that's both.
pub spec fn spares_stars(judge: Judge, flagged: [Bool]) -> Bool {
  flagged.size == judge.plane.image.pixels.size and every pixel in 0..flagged.size {
    if flagged[pixel] {
      judge.is_steep(pixel) and is_at_narrow_mark(judge, flagged, pixel)
    }
  }
}

spec fn is_at_narrow_mark(judge: Judge, flagged: [Bool], pixel: Int) -> Bool {
  any narrow: Size {
    flagged.get(narrow) == true
      and judge.is_narrow_and_steep(narrow)
      and judge.plane.image.shape.kings_moves(narrow, pixel) <= 1
  }
}

// Bridges the plane's weak lines, and returns whether each pixel is in a hit.
pub fn flag_hits(edit plane: Plane, fwhm: Fwhm, threshold: Threshold) -> List<Bool> {
  claim plane.is_bridged_from(old plane)
  claim spares_stars(Judge { plane, fwhm }, result)

  plane.bridge(plane.find_weak_lines())
  judge = Judge { plane, fwhm }
  seeds = find_seeds(judge, threshold)
  traced_from(plane.image.shape, seeds, pixel => judge.verdict(pixel, :to_continue))
}

// A mosaic's pixel is steep or narrow among those of its own quarter. But the narrow one that it's
// beside has to touch it in the frame, and may have any color.
pub spec fn spares_colored_stars(judge: ColorJudge, flagged: [Bool]) -> Bool {
  flagged.size == judge.mosaic.shape.area() and every pixel in 0..flagged.size {
    if flagged[pixel] {
      judge.is_steep(pixel) and any narrow: Size {
        flagged.get(narrow) == true
          and judge.is_narrow_and_steep(narrow)
          and judge.mosaic.shape.kings_moves(narrow, pixel) <= 1
      }
    }
  }
}

// Does the same for a mosaic. Hits start in each quarter, but are traced in the whole frame. A
// trace within a quarter would step over a pixel, and pick up noise that the hit doesn't touch.
pub fn flag_mosaic_hits(
  edit mosaic: Mosaic,
  quarter_fwhm: Fwhm,
  threshold: Threshold,
) -> List<Bool> {
  claim every frame: Image {
    if (old mosaic).is_exactly_from(frame) { mosaic.is_from(frame) }
  }

  claim spares_colored_stars(ColorJudge { mosaic, quarter_fwhm }, result)

  mosaic.bridge()
  judge = ColorJudge { mosaic, quarter_fwhm }
  candidates = places.flat_map(place => {
    find_seeds(judge.of_quarter(place), threshold).map(seed => mosaic.frame_index(place, seed))
  })

  seeds = parallel.filter(candidates, pixel => judge.verdict(pixel, :to_start) is :narrow)
  traced_from(mosaic.shape, seeds, pixel => judge.verdict(pixel, :to_continue))
}

// A hit is traced from its seeds for as long as it stays narrow. The fine structure isn't asked
// again, since inside a thick track it's the track's own. A steep neighbor holds leaked charge, so
// it's flagged too, but the trace stops there.
fn traced_from(shape: Shape, seeds: [Size], verdict_at: pure fn(Size) -> Verdict) -> List<Bool> {
  claim is_traced(shape, seeds, verdict_at, result)

  var flagged = List.filled(shape.area(), false)
  for seed in seeds { flagged[seed] = true }

  var pending = copy seeds, is_judged = copy flagged
  while pending.pop() is some(pixel) {
    for neighbor in shape.ring(pixel, 1) {
      invariant is_traced(shape, seeds, verdict_at, flagged) and flagged.get(pixel) == true
      invariant every index in pending {
        flagged.get(index) == true and leads_on(seeds, verdict_at, index)
      }

      if is_judged[neighbor] { continue }
      is_judged[neighbor] = true

      verdict = verdict_at(neighbor)
      if verdict is not :focused { flagged[neighbor] = true }
      if verdict is :narrow { pending.push(neighbor) }
    }
  }

  flagged
}

spec fn leads_on(seeds: [Size], verdict_at: pure fn(Size) -> Verdict, pixel: Size) -> Bool {
  seeds.has(pixel) or verdict_at(pixel) is :narrow
}

// Each flagged pixel is a seed or isn't focused, and is at or beside a flagged one that leads on.
spec fn is_traced(
  shape: Shape,
  seeds: [Size],
  verdict_at: pure fn(Size) -> Verdict,
  flagged: [Bool],
) -> Bool {
  flagged.size == shape.area() and every pixel in 0..flagged.size {
    if flagged[pixel] {
      (seeds.has(pixel) or verdict_at(pixel) is not :focused) and any narrow: Size {
        flagged.get(narrow) == true
          and leads_on(seeds, verdict_at, narrow)
          and shape.kings_moves(narrow, pixel) <= 1
      }
    }
  }
}

// Vector filters pass over the whole image, and only the few pixels that stand out from the noise
// are judged one by one.
fn find_seeds(judge: Judge, threshold: Threshold) -> List<Size> {
  claim every seed in result { judge.is_narrow_and_steep(seed) }

  parallel
    .filled_by(judge.plane.image.shape.height, y => seeds_in_row(judge, threshold, y))
    .flat_map(row => row)
}

fn seeds_in_row(judge: Judge, threshold: Threshold, y: Int) -> List<Size> {
  claim every seed in result { judge.is_narrow_and_steep(seed) }

  shape = judge.plane.image.shape
  var sharpness = List.filled(shape.width, F32(0)), noise = List.filled(shape.width, F32(0))
  filters.sharpness_of_row(judge.plane.image, y, edit sharpness)
  judge.plane.noise.of_row(y, judge.plane.smooth.row(y), edit noise)

  // A pixel also has to stand out from its median, or two dark neighbors could make it seem sharp.
  (levels, medians) = (judge.plane.image.row(y), judge.plane.smooth.row(y))
  var seeds = List<Size>()
  for x in 0..shape.width {
    limit = threshold * noise[x]
    if sharpness[x] > sharpness_noise * limit and levels[x] - medians[x] > limit {
      index = shape.index(x, y)
      if judge.is_seed(index, sharpness[x]) { seeds.push(index) }
    }
  }

  seeds
}
