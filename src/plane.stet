// The pixels of one color, with all that's been measured of them. A monochrome frame is one plane,
// and so is each quarter of a mosaic.
import ./bridges
import ./filters
import ./image { Image }
import ./noise { Noise }
import ./weak_lines { WeakLines }

// Stars are measured in a plane as it was recorded, and hits are looked for once its weak lines are
// bridged. Those aren't searched for until then, so that a refusal doesn't have to wait for that.
pub data Plane {
  image: Frozen<Image>,  // A monochrome exposure shares this, since a copy would be slow.
  smooth: Image,         // each pixel's 3x3 median
  noise: Noise,
  weak: WeakLines,  // the lines that have been bridged in `image`
}

pub spec fn Plane.has_own_medians(self) -> Bool {
  opaque
  filters.smoothed(@image) returns _ and identical(filters.smoothed(@image), @smooth)
}

// `step` is the difference between consecutive stored values. Returns none if there are too few
// pixels to measure the noise.
pub fn measure(image: Frozen<Image>, step: F32) -> Plane? {
  claim if result is some(plane) { identical(plane.image, image) and plane.has_own_medians() }

  smooth = filters.smoothed(image)
  measured = try noise.measure(image, smooth, step)
  Plane { image, smooth, noise: measured, weak: WeakLines() }
}

pub fn Plane.find_weak_lines(self) -> WeakLines { weak_lines.find(@image, @noise) }

// Nothing has changed but what bridging the weak lines does.
pub spec fn Plane.is_bridged_from(self, recorded: Plane) -> Bool {
  if @weak.is_empty() { return identical(self, Plane { ..recorded, weak: @weak }) }

  bridges.bridged(recorded.image, recorded.noise, @weak) returns _
    and identical(@image.value, bridges.bridged(recorded.image, recorded.noise, @weak))
    and @has_own_medians()
    and recorded.noise.with_tiles_of(@image, @smooth) returns _
    and identical(@noise, recorded.noise.with_tiles_of(@image, @smooth))
}

// Carries the light across these lines, and measures the plane again without them.
pub fn Plane.bridge(edit self, take weak: WeakLines) {
  claim @is_bridged_from(old self)

  @weak = weak
  if @weak.is_empty() { return }

  @image = Frozen.of(bridges.bridged(@image, @noise, @weak))
  @smooth = filters.smoothed(@image)
  @noise = @noise.with_tiles_of(@image, @smooth)
}
