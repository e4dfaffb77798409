// Splits the flagged pixels into hits, and sets aside those that are too small to mask.
import ./image { Shape }

// Flagged pixels that are joined by their sides or corners, as indexes into the image.
pub data Hit { pixels: List<Size> } where pixels.size > 0

// The fewest pixels that a hit can have and be masked.
pub type MinPixels = Int where 1 <= it <= 1000

pub spec fn times_listed(hits: [Hit], pixel: Int) -> Int {
  hits.sum(hit => hit.pixels.count(each => each == pixel))
}

// Each flagged pixel is in exactly one hit, once, and no other pixel is in any. Here and below,
// `flags` may be those of every hit, or the mask, which has just those of the larger ones.
pub spec fn is_partition(hits: [Hit], flags: [Bool]) -> Bool {
  (every hit in hits {
    every pixel in hit.pixels { pixel < flags.size }
  }) and every pixel in 0..flags.size { times_listed(hits, pixel) == Int(flags[pixel]) }
}

// Counting some kind of pixel hit by hit gives the same as counting it among the flags.
pub proof fn counts_agree(hits: [Hit], flags: [Bool], is_counted: fn(Int) -> Bool) {
  require is_partition(hits, flags)

  claim hits.sum(hit => hit.pixels.count(pixel => is_counted(pixel)))
    == range_list(0, flags.size).count(pixel => flags.get(pixel) == true and is_counted(pixel))

  counts_agree_below(hits, flags, is_counted, flags.size)
}

proof fn counts_agree_below(hits: [Hit], flags: [Bool], is_counted: fn(Int) -> Bool, end: Int) {
  require is_partition(hits, flags), 0 <= end <= flags.size

  claim hits.sum(hit => hit.pixels.count(pixel => pixel < end and is_counted(pixel)))
    == range_list(0, end).count(pixel => flags.get(pixel) == true and is_counted(pixel))

  if end > 0 {
    last = end - 1
    counts_agree_below(hits, flags, is_counted, last)
    prove every hit in hits {
      hit.pixels.count(pixel => pixel < end and is_counted(pixel))
        == hit.pixels.count(pixel => pixel < last and is_counted(pixel))
          + if is_counted(last) { hit.pixels.count(each => each == last) } else { 0 }
    }

    prove hits.sum(hit => hit.pixels.count(pixel => pixel < end and is_counted(pixel)))
      == hits.sum(hit => hit.pixels.count(pixel => pixel < last and is_counted(pixel)))
        + if is_counted(last) { times_listed(hits, last) } else { 0 }
  }
}

// Each pixel touches an earlier one, so they're all in one piece.
spec fn is_joined(shape: Shape, pixels: [Size]) -> Bool {
  every later in 1..pixels.size {
    any earlier in 0..later { are_touching(shape, pixels[earlier], pixels[later]) }
  }
}

// No flagged pixel that touches the hit is left out of it.
spec fn is_whole(shape: Shape, flags: [Bool], hit: Hit) -> Bool {
  every pixel in hit.pixels {
    every other in 0..flags.size {
      if flags[other] and are_touching(shape, pixel, other) { hit.pixels.has(other) }
    }
  }
}

spec fn are_touching(shape: Shape, pixel: Int, other: Int) -> Bool {
  opaque
  shape.kings_moves(pixel, other) == 1
}

// The hits are the separate pieces of what's flagged.
pub spec fn are_pieces_of(hits: [Hit], shape: Shape, flags: [Bool]) -> Bool {
  is_partition(hits, flags)
    and every hit in hits { is_joined(shape, hit.pixels) and is_whole(shape, flags, hit) }
}

// The hits come in the order of their first pixels.
pub fn group(shape: Shape, flags: [Bool]) -> List<Hit> {
  require flags.size == shape.area()

  claim are_pieces_of(result, shape, flags)

  var remaining = copy flags, hits = List<Hit>()
  for first in 0..flags.size {
    invariant every pixel in 0..flags.size {
      times_listed(hits, pixel) + Int(remaining[pixel]) == Int(flags[pixel])
    }

    invariant every hit in hits { is_joined(shape, hit.pixels) and is_whole(shape, flags, hit) }

    // This is why a flagged neighbor of the next hit can't already be in an earlier one.
    invariant is_apart(shape, flags, remaining)

    if remaining[first] {
      spec before = remaining
      hit = take_hit(shape, edit remaining, first)
      proof takes_whole_hit(shape, flags, before, remaining, hit)
      hits.push(hit)
    }
  }

  hits
}

spec fn is_cleared_around(shape: Shape, remaining: [Bool], pixel: Int) -> Bool {
  every other in 0..remaining.size {
    if are_touching(shape, pixel, other) { not remaining[other] }
  }
}

// No remaining pixel touches one that has been taken.
spec fn is_apart(shape: Shape, flags: [Bool], remaining: [Bool]) -> Bool {
  remaining.size == flags.size and every pixel in 0..flags.size {
    if flags[pixel] and not remaining[pixel] { is_cleared_around(shape, remaining, pixel) }
  }
}

proof fn takes_whole_hit(shape: Shape, flags: [Bool], before: [Bool], after: [Bool], hit: Hit) {
  require is_apart(shape, flags, before), after.size == before.size
  require every pixel in hit.pixels {
    pixel < after.size and is_cleared_around(shape, after, pixel)
  }

  require every pixel in 0..after.size {
    hit.pixels.count(each => each == pixel) + Int(after[pixel]) == Int(before[pixel])
  }

  claim is_whole(shape, flags, hit) and is_apart(shape, flags, after)

  // Touching goes both ways, so a pixel that was taken earlier can't touch this hit.
  prove every pixel in hit.pixels {
    every other in 0..flags.size {
      are_touching(shape, pixel, other) == are_touching(shape, other, pixel)
    }
  }
}

// Clears the hit that has the pixel `first`, and returns it.
fn take_hit(shape: Shape, edit remaining: [Bool], first: Size) -> Hit {
  require remaining.size == shape.area(), first < remaining.size, remaining[first]

  claim not remaining[first] and is_joined(shape, result.pixels)
  claim every pixel in result.pixels {
    pixel < remaining.size and is_cleared_around(shape, remaining, pixel)
  }

  claim every pixel in 0..remaining.size {
    result.pixels.count(each => each == pixel) + Int(remaining[pixel])
      == Int((old remaining)[pixel])
  }

  remaining[first] = false
  var pixels: List<Size> = [first], next = 0
  while next < pixels.size {
    center = pixels[next]
    neighbors = shape.ring(center, 1)
    for number, neighbor in neighbors {
      invariant is_joined(shape, pixels) and every pixel in pixels { pixel < remaining.size }
      invariant every done in 0..next { is_cleared_around(shape, remaining, pixels[done]) }
      invariant every done in 0..number { remaining.get(neighbors[done]) == false }
      invariant every pixel in 0..remaining.size {
        pixels.count(each => each == pixel) + Int(remaining[pixel]) == Int((old remaining)[pixel])
      }

      if remaining[neighbor] {
        remaining[neighbor] = false
        pixels.push(neighbor)
      }
    }

    next += 1
  }

  Hit { pixels }
}

// Returns the hits that are large enough to mask, and then the rest. Both keep their order.
pub fn split_by_size(hits: [Hit], min_pixels: MinPixels) -> (List<Hit>, List<Hit>) {
  claim every pixel: Int {
    times_listed(result.0, pixel) + times_listed(result.1, pixel) == times_listed(hits, pixel)
  }

  claim every hit in result.0 { hits.has(hit) and hit.pixels.size >= min_pixels }
  claim every hit in result.1 { hits.has(hit) and hit.pixels.size < min_pixels }

  (
    hits.filter(hit => hit.pixels.size >= min_pixels),
    hits.filter(hit => hit.pixels.size < min_pixels),
  )
}

pub fn mask_of(shape: Shape, hits: [Hit]) -> List<Bool> {
  claim result.size == shape.area()
  claim every pixel in 0..result.size { result[pixel] == (times_listed(hits, pixel) > 0) }

  var mask = List.filled(shape.area(), false)
  for hit in hits {
    for pixel in hit.pixels { mask[pixel] = true }
  }

  mask
}

// Some of the flagged pieces are also the pieces of their own mask.
pub proof fn some_pieces(shape: Shape, chosen: [Hit], rest: [Hit], flagged: [Bool], mask: [Bool]) {
  require are_pieces_of(chosen + rest, shape, flagged), mask.size == flagged.size
  require every pixel in 0..mask.size { mask[pixel] == (times_listed(chosen, pixel) > 0) }

  claim are_pieces_of(chosen, shape, mask)
  claim every pixel, is_masked in mask { flagged[pixel] or not is_masked }

  prove every pixel in 0..mask.size {
    times_listed(chosen, pixel) + times_listed(rest, pixel) == Int(flagged[pixel])
  }
}

// The pixels that are flagged but not masked are those of the other hits.
pub proof fn counts_the_rest(chosen: [Hit], rest: [Hit], flagged: [Bool], mask: [Bool]) {
  require is_partition(chosen + rest, flagged),
    is_partition(chosen, mask),
    mask.size == flagged.size

  claim rest.sum(hit => hit.pixels.size) == range_list(0, flagged.size)
    .count(pixel => flagged.get(pixel) == true and mask.get(pixel) == false)

  counts_agree(chosen + rest, flagged, _ => true)
  counts_agree(chosen, mask, _ => true)

  prove every pixel in 0..mask.size { flagged[pixel] or not mask[pixel] }
  prove range_list(0, flagged.size).count(pixel => flagged.get(pixel) == true)
    == range_list(0, flagged.size).count(pixel => mask.get(pixel) == true)
      + range_list(0, flagged.size)
        .count(pixel => flagged.get(pixel) == true and mask.get(pixel) == false)
}
