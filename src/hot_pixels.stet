// On bare sky, a hot pixel has no body, and is never taken for a star. On a nebula it borrows the
// glow's light. This tells it from a sharp star there, since it adds nothing to its neighbors.
part of stars

// Light that's this far above the sky is a glow's.
const glow_deviations = 2.0

// A pixel stands out if it's this far above its neighbors, or by this share of its height. The
// noise that's expected on a glow errs high, so it can't be all that decides.
const spike_deviations: F32 = 5.0
const spike_share: F32 = 0.4

// Beside a star of two pixels or more, the light varies by over this share of its spike.
const star_unevenness: F32 = 0.45

// Noise and a glow's curve lift one pixel above its neighbors by less than the sum of these.
const rise_deviations: F32 = 4.0
const rise_share_of_glow: F32 = 0.15

// The mean of four pixels is steadier, and is lifted by less than this share of that.
const steadier_share: F32 = 0.6

// A pixel that stands out by `height`, and the light that it stands on.
type Spike { height: F32, base: Spot }

fn is_hot_pixel(plane: Plane, spot: Spot) -> Bool {
  lone_spike(plane, spot) is some(spike) and is_glow(plane.noise, spike.base)
}

fn spike_in_quarter(mosaic: Mosaic, x: Size, y: Size) -> Spike? {
  lone_spike(mosaic.quarters[place_at(x, y)], quarter_spot(mosaic, x, y))
}

fn is_glow(noise: Noise, spot: Spot) -> Bool {
  F64(spot.height()) > glow_deviations * noise.tile_at(spot.x, spot.y).deviation
}

// A pixel of a glow that rises this far above its neighbors has some of the spike's light.
fn rise_limit(noise: Noise, glow: Spot, spike_height: F32) -> F32 {
  by_noise = rise_deviations * noise.at(glow.x, glow.y, glow.level)
  min(by_noise + rise_share_of_glow * max(glow.height(), 0.0), star_unevenness * spike_height)
}

// Returns none unless the pixel stands out alone. Opposite neighbors are averaged, so that any
// slope cancels out. Even the sharpest star lights its sides more than its corners.
fn lone_spike(plane: Plane, spot: Spot) -> Spike? {
  image = plane.image.value
  noise = plane.noise
  means = [(1, 0), (0, 1), (1, 1), (1, -1)].map(((dx, dy)) => {
    0.5 * (image.at(spot.x + dx, spot.y + dy) + image.at(spot.x - dx, spot.y - dy))
  })

  (base, highest) = (Spot { ..spot, level: try means.min() }, try means.max())
  height = spot.level - highest
  least = min(spike_deviations * noise.at(spot.x, spot.y, base.level), spike_share * spot.height())
  sides_over_corners = 0.5 * (means[0] + means[1] - means[2] - means[3])
  is_lone = height > least
    and highest - base.level < star_unevenness * height
    and sides_over_corners < steadier_share * rise_limit(noise, base, height)
  if is_lone { Spike { height, base } } else { none }
}
