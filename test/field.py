#!/usr/bin/env python3
"""Runs the built program, $PROGRAM, on a synthetic field, and checks what it writes.

This shares no code with the program. Its stars are integrated over each pixel, and its tracks
share their charge between the pixels that they cross. Run with --demo, it only writes field.fits.
"""
import array
import math
import os
import random
import re
import subprocess
import sys
from pathlib import Path

SIDE = 600
FWHM = 2.8
COMET = (300, 280, 40)  # x, y and radius, as the program counts them
FILTERS = (0.6, 1, 1, 0.45)  # the share of the light at each place in a mosaic's cell


def add_star(light, x, y, flux, fwhm):
    scale = fwhm / (2 * math.sqrt(math.log(2)))

    def shares(center):
        for at in range(max(0, int(center - 3 * fwhm)), min(SIDE, int(center + 3 * fwhm) + 2)):
            offset = at - center
            yield at, (math.erf((offset + 0.5) / scale) - math.erf((offset - 0.5) / scale)) / 2

    columns = list(shares(x))
    for row, down in shares(y):
        for column, across in columns:
            light[row * SIDE + column] += flux * down * across


def sky(rng, fwhm=FWHM):
    """Stars, some of them saturated, with a comet and a meteor on a gradient."""
    light = [200 + 0.2 * (index % SIDE) for index in range(SIDE * SIDE)]
    for _ in range(400):
        x, y = rng.uniform(0, SIDE), rng.uniform(0, SIDE)
        add_star(light, x, y, 400 / rng.uniform(0.01, 1) ** 2, fwhm)
    add_star(light, COMET[0] - 1, COMET[1] - 1, 9e5, 30)
    add_star(light, COMET[0] - 1, COMET[1] - 1, 2e4, fwhm)
    for step in range(900):
        add_star(light, 60 + step * 0.5, 520 - step * 0.13, 2500, fwhm)
    return light


def particle_charge(rng):
    charge = {}
    for _ in range(250):
        x, y = rng.uniform(20, SIDE - 20), rng.uniform(20, SIDE - 20)
        angle = rng.uniform(0, math.tau)
        steps = rng.choice([4, 4, 8, 20, 60])
        rate = rng.uniform(150, 900)
        for step in range(steps):
            row, column = y + step / 4 * math.sin(angle), x + step / 4 * math.cos(angle)
            index = round(row) * SIDE + round(column)
            charge[index] = charge.get(index, 0) + rate * rng.uniform(0.6, 1.4)
    return charge


def expose(rng, light, charge):
    return [
        min(round(rng.gauss(level, math.sqrt(level)) + charge.get(index, 0)), 65535)
        for index, level in enumerate(light)
    ]


def write_fits(name, pixels, copies=1, **more_cards):
    """Writes the field as unsigned 16-bit samples, repeated `copies` times along each axis."""
    width = math.isqrt(len(pixels))
    side = width * copies
    cards = dict(SIMPLE="T", BITPIX=16, NAXIS=2, NAXIS1=side, NAXIS2=side, BZERO=32768)
    cards.update(more_cards)
    header = "".join(f"{key:8}= {value:>20}".ljust(80) for key, value in cards.items()) + "END"
    samples = array.array("h", [pixel - 32768 for pixel in pixels])
    if sys.byteorder == "little":
        samples.byteswap()
    rows = [samples[at:at + width].tobytes() * copies for at in range(0, len(samples), width)]
    data = b"".join(rows) * copies
    Path(name).write_bytes(header.ljust(2880).encode() + data + bytes(-len(data) % 2880))


def run(*arguments):
    return subprocess.check_output([os.environ["PROGRAM"], *arguments], text=True, timeout=120)


def check_field(light, charge):
    summary = run("field.fits", "out", "--target", "comet=%d,%d,%d" % COMET)
    mask = Path("out/mask.fits").read_bytes()[2880:]
    masked = {index for index, flag in enumerate(mask) if flag}
    before, after = Path("field.fits").read_bytes(), Path("out/cleaned.fits").read_bytes()
    assert len(before) == len(after)
    assert all(before[at] == after[at] or (at - 2880) // 2 in masked for at in range(len(before)))

    x, y, radius = COMET
    on_comet = sum(
        max(2 * abs(index % SIDE + 1 - x) - 1, 0) ** 2
        + max(2 * abs(index // SIDE + 1 - y) - 1, 0) ** 2 <= (2 * radius) ** 2
        for index in masked
    )
    assert on_comet > 1 and f"Target comet={x},{y},{radius}: {on_comet} pixels in" in summary

    def deviations(file, index):
        at = 2880 + 2 * index
        level = int.from_bytes(file[at:at + 2], "big", signed=True) + 32768
        return (level - light[index]) / math.sqrt(light[index])

    found = sum(charge[index] for index in masked & charge.keys()) / sum(charge.values())
    extra = masked - charge.keys()
    well_filled = sum(abs(deviations(after, index)) < 3 for index in masked) / len(masked)
    print(f"{found:.1%} of the charge found, {len(extra)} of {len(masked)} masked pixels not hit")
    print(f"{well_filled:.1%} filled to within 3 sigma")
    assert found > 0.97 and well_filled > 0.97

    # What's masked without having been hit is a little noise, and never a star's own light.
    assert len(extra) < 0.03 * len(masked)
    assert all(deviations(before, index) > 1 for index in extra)


def check_full_frame(pixels):
    """A 61-megapixel frame, as large as a full-frame camera's, gives its tiles' results."""
    write_fits("large.fits", pixels, copies=13)
    run("large.fits", "large")
    small, large = (Path(out, "mask.fits").read_bytes().count(1) for out in ["out", "large"])
    assert abs(large / 13**2 / small - 1) < 0.02


def check_min_pixels():
    """In the full frame, --min-pixels keeps just the rows of the hits that are large enough."""
    def rows_in(out):
        table = Path(out, "report.txt").read_text().split("\n\n")[-1]
        return [line.split()[1:] for line in table.splitlines()[1:]]

    run("large.fits", "long", "--min-pixels=5")
    rows = [row for row in rows_in("large") if int(row[2]) >= 5]
    assert rows and rows == rows_in("long")
    assert Path("long/mask.fits").read_bytes().count(1) == sum(int(row[2]) for row in rows)


def check_weak_lines(pixels, charge):
    """Weak lines through the comet and the meteor cost no light and hide no hits beside them."""
    def is_weak(index):
        return index % SIDE in (299, 300) or index // SIDE == 490

    dimmed = [round(0.3 * pixel) if is_weak(index) else pixel for index, pixel in enumerate(pixels)]
    write_fits("weak.fits", dimmed, copies=13)
    run("weak.fits", "weak")

    def first_tile(out):
        mask = Path(out, "mask.fits").read_bytes()[2880:]
        return {at for at in range(SIDE * SIDE) if mask[at // SIDE * 13 * SIDE + at % SIDE]}

    masked, usual = first_tile("weak"), first_tile("large")
    missed = {index for index in (usual - masked) & charge.keys() if not is_weak(index)}
    extra = masked - usual - charge.keys()
    print(f"with weak lines, {len(missed)} more pixels missed, and {len(extra)} more masked")
    assert not any(is_weak(index) for index in masked)

    # The lines shift the measured noise and width a little, which tips a few doubtful pixels.
    assert len(missed) + len(extra) < 0.005 * len(usual)


def masked_in(folder):
    mask = Path(folder, "mask.fits").read_bytes()[2880:]
    return {index for index, flag in enumerate(mask) if flag}


def place_of(index):
    return index % 2 + index // SIDE % 2 * 2


def split_by_hand(pixels, fwhm):
    """What's masked if each quarter of a mosaic is cleaned as an exposure by itself."""
    masked = set()
    for place in range(4):
        quarter = [index for index in range(len(pixels)) if place_of(index) == place]
        write_fits("quarter.fits", [pixels[index] for index in quarter])
        run("quarter.fits", f"quarter{place}-{fwhm}", f"--fwhm={fwhm / 2}")
        masked |= {quarter[index] for index in masked_in(f"quarter{place}-{fwhm}")}
    return masked


def check_mosaic(fwhm, least_found):
    """A mosaic has a monochrome frame's stars, and the hits that its quarters would show."""
    def stars_in(summary):
        return map(float, re.search(r"([0-9.]+) pixels, from ([0-9]+) stars", summary).groups())

    rng = random.Random(fwhm)
    light, charge = sky(rng, fwhm), particle_charge(rng)
    filtered = [level * FILTERS[place_of(index)] for index, level in enumerate(light)]
    pixels = expose(rng, filtered, charge)
    write_fits("plain.fits", expose(rng, light, charge))
    write_fits("color.fits", pixels, BAYERPAT="'RGGB'")
    plain_width, plain_count = stars_in(run("plain.fits", f"plain{fwhm}"))
    width, count = stars_in(run("color.fits", f"color{fwhm}"))
    assert abs(width / plain_width - 1) < 0.05 and abs(count / plain_count - 1) < 0.15

    def found_by(masked):
        return sum(charge.get(index, 0) for index in masked) / sum(charge.values())

    masked, by_hand = masked_in(f"color{fwhm}"), split_by_hand(pixels, width)
    touched = {index + dy * SIDE + dx for index in charge for dy in (-1, 0, 1) for dx in (-1, 0, 1)}
    for way, mask in [("in one run", masked), ("by hand", by_hand)]:
        print(f"mosaic of {fwhm}, {way}: {found_by(mask):.1%} found, {len(mask - touched)} specks")
    assert found_by(masked) > max(least_found, found_by(by_hand) - 0.01)
    assert masked <= touched
    return pixels


def check_full_mosaic(pixels, small_folder):
    write_fits("large.fits", pixels, copies=13, BAYERPAT="'RGGB'")
    run("large.fits", "large-color")
    large = Path("large-color", "mask.fits").read_bytes().count(1)
    assert abs(large / 13**2 / len(masked_in(small_folder)) - 1) < 0.02


def main():
    rng = random.Random(1)
    light, charge = sky(rng), particle_charge(rng)
    pixels = expose(rng, light, charge)
    write_fits("field.fits", pixels)
    if sys.argv[1:] != ["--demo"]:
        check_field(light, charge)
        check_full_frame(pixels)
        check_min_pixels()
        check_weak_lines(pixels, charge)
        check_mosaic(4, least_found=0.96)
        check_full_mosaic(check_mosaic(3, least_found=0.88), "color3")


main()
