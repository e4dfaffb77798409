// A weak line cuts a star into pieces that are narrow and steep. So hits are looked for in a copy
// of the exposure, where the light on each side of such a line is carried across it. The line can't
// just be scaled up, since the camera's bias is unknown, and it may have recorded nothing.
import ./image { Image, blank }
import ./noise { Noise }
import ./ranks
import ./weak_lines { Line, WeakLines, object_deviations }

// A line's own background is the median of its pixels that are within this distance. Near the end
// of a weak part, most of those may be sound, so there it's the level of the darker ones.
const background_reach = 16

pub fn bridged(image: Image, noise: Noise, weak: WeakLines) -> Image {
  // Only the pixels of weak lines differ.
  claim result.shape == image.shape
  claim every index, level in image.pixels {
    weak.has_pixel(image.shape, index) or identical(result.pixels[index], level)
  }

  var view = copy image
  for line in weak.lines() {
    levels = List.filled_by(weak_lines.length_along(image.shape, line.axis), along => {
      bridge_level(view, noise, weak, line, along)
    })

    for along, level in levels {
      (x, y) = line.position(along)
      index = image.shape.index(x, y)
      if weak.covers(line, along) { view.pixels[index] = level }
    }
  }

  view
}

// This is never below the nearest sound pixel on either side, so no mark ends at a weak line.
fn bridge_level(image: Image, noise: Noise, weak: WeakLines, line: Line, along: Int) -> F32 {
  has_light = shows_light(image, noise, line, along)
  carried = [-1, 1].map(side => {
    var distance = 1
    while weak.covers(line.beside(side * distance), along) { distance += 1 }
    carried_from(image, line.beside(side * distance), along, distance, has_light)
  })

  max(carried[0], carried[1])
}

// The light that's carried from `bank`, a sound line that's `distance` from the weak one. A round
// spot may be wider on the weak line, so light fans out from a piece that's three pixels long, or
// from any piece if the weak line shows light. A track's end is carried straight on.
fn carried_from(image: Image, bank: Line, along: Int, distance: Int, has_light: Bool) -> F32 {
  var level = bank.level(image, along)
  for source in along - distance - 1..=along + distance + 1 {
    light = if has_light {
      bank.level(image, source)
    } else {
      dimmest_of_three(image, bank, source)
    }

    if light < blank { level = max(level, light) }
  }

  level
}

fn dimmest_of_three(image: Image, line: Line, along: Int) -> F32 {
  min(min(line.level(image, along - 1), line.level(image, along)), line.level(image, along + 1))
}

// Whether the line is above its noise here for three pixels on end. A track across it raises fewer.
fn shows_light(image: Image, noise: Noise, line: Line, along: Int) -> Bool {
  var levels = List.filled_by(
    2 * background_reach + 1,
    step => line.level(image, along + step - background_reach),
  )
  levels.retain(level => level < blank)
  if levels.is_empty() { return false }

  (x, y) = line.position(along)
  (darker, median) = (ranks.percentile(edit levels, 25), ranks.median(edit levels))
  background = if median > object_level(noise, x, y, darker) { darker } else { median }
  limit = object_level(noise, x, y, background)
  [-1, 0, 1].any(step => dimmest_of_three(image, line, along + step) > limit)
}

// Above this level, a pixel has some object's light.
fn object_level(noise: Noise, x: Int, y: Int, background: F32) -> F32 {
  background + object_deviations * noise.at(x, y, background)
}
