#!/usr/bin/env python3
"""Checks that the three files which the built program, $PROGRAM, saves agree with one another.

It shares no code with the program, and covers what the proofs take on trust: reading and writing
headers, scaling samples, the rows of the hit list, and which bytes are saved under which name.
"""
import os
import random
import struct
import subprocess
from pathlib import Path

WIDTH, HEIGHT = 331, 203  # more pixels than the program decodes in one chunk
PIXELS = [(x, y) for y in range(1, HEIGHT + 1) for x in range(1, WIDTH + 1)]
TARGETS = {"middle": (150, 90, 60), "overlap": (200, 110, 45), "edge": (340, 200, 70)}

# For each BITPIX: its struct code, BZERO, BSCALE and the sample that stands for a blank.
FORMATS = {
    8: ("B", 0, 4, 0),
    16: ("h", 32768, 1, -32768),
    32: ("i", 1000, -2, 77777),
    64: ("q", 2**63, 1, 0),
    -32: ("f", 0, 1, float("nan")),
    -64: ("d", 0, 1, 1e300),
}


def header(**cards):
    text = "".join(f"{key:8}= {value:>20}".ljust(80) for key, value in cards.items()) + "END"
    return text.ljust(2880).encode()


def padded(data):
    return data + bytes(-len(data) % 2880)


def around(pixel, radius):
    steps = range(-radius, radius + 1)
    return [(pixel[0] + dx, pixel[1] + dy) for dy in steps for dx in steps]


def struck_sky(rng):
    """Each pixel's level, or None if it's blank. Every format can hold these levels exactly."""
    levels = {pixel: 4 * round(rng.gauss(30, 2)) for pixel in PIXELS}
    for x, y in rng.sample(PIXELS, 300):
        dx, dy = rng.choice([(1, 0), (0, 1), (1, 1), (1, -1)])
        for step in range(rng.randint(1, 9)):
            levels[x + step * dx, y + step * dy] = 4 * rng.randint(150, 255)
        levels[x - 1, y] = None
    return {pixel: levels[pixel] for pixel in PIXELS}


def exposure(levels, bitpix):
    """A file whose image is in an extension, with other bytes after it."""
    code, zero, scale, blank = FORMATS[bitpix]
    samples = [blank if level is None else (level - zero) // scale for level in levels.values()]
    cards = dict(BITPIX=bitpix, NAXIS=2, NAXIS1=WIDTH, NAXIS2=HEIGHT, BZERO=zero, BSCALE=scale)
    if bitpix > 0:
        cards["BLANK"] = blank
    return (
        header(SIMPLE="T", BITPIX=8, NAXIS=0)
        + header(XTENSION="'IMAGE'", **cards)
        + padded(struct.pack(f">{len(samples)}{code}", *samples))
        + b"anything that follows the image"
    )


def read_mask(file):
    masked = {pixel for pixel, flag in zip(PIXELS, file[2880:]) if flag}
    cards = header(SIMPLE="T", BITPIX=8, NAXIS=2, NAXIS1=WIDTH, NAXIS2=HEIGHT)
    assert file == cards + padded(bytes(pixel in masked for pixel in PIXELS))
    return masked


def fill_level(levels, flagged, pixel):
    for radius in range(1, WIDTH):
        near = [levels.get(other) for other in around(pixel, radius) if other not in flagged]
        clean = sorted(level for level in near if level is not None)
        if len(clean) >= 3:
            return clean[len(clean) // 2]


def pieces(masked):
    """The mask's connected pieces, in the order of their first pixels."""
    found = []
    for pixel in masked:
        touched = [piece for piece in found if not piece.isdisjoint(around(pixel, 1))]
        found = [piece for piece in found if piece not in touched] + [{pixel}.union(*touched)]
    return sorted(found, key=lambda piece: min((y, x) for x, y in piece))


def target_section(name, labeled_hits):
    x, y, radius = TARGETS[name]

    def is_on(pixel):
        gaps = [max(abs(pixel[0] - x) - 0.5, 0), max(abs(pixel[1] - y) - 0.5, 0)]
        return gaps[0] ** 2 + gaps[1] ** 2 <= radius**2

    counts = [sum(map(is_on, hit)) for _, hit in labeled_hits]
    lines = [
        f"  {label}: {count} pixel{'s' * (count > 1)} on the target, of {len(hit)} in all"
        for (label, hit), count in zip(labeled_hits, counts)
        if count > 0
    ]
    heading = f"Target {name}={x},{y},{radius}: {sum(counts)} pixels in {len(lines)} hits"
    return "\n".join([heading, *lines])


def check_report(report, levels, masked, small_hits=(), min_pixels=1):
    hits = pieces(masked)
    measures, *sections, table = report.split("\n\n")
    assert "\nStar FWHM:  3.40 pixels, as given\n" in measures
    totals = f"\nMasked:     {len(masked)} pixels in {len(hits)} hits"
    if min_pixels > 1:
        totals += f"\nLeft alone: {sum(map(len, small_hits))} pixels in {len(small_hits)} hits"
        totals += f" of under {min_pixels} pixels"
    assert measures.endswith(totals)

    def peak_of(hit):
        return min(hit, key=lambda pixel: (-levels[pixel], pixel[1], pixel[0]))

    labeled = [(f"hit {number}", hit) for number, hit in enumerate(hits, 1)]
    labeled += [("left alone at %d,%d" % peak_of(hit), hit) for hit in small_hits]
    assert sections == [target_section(name, labeled) for name in TARGETS]

    rows = [[int(cell) for cell in line.split()] for line in table.splitlines()[1:]]
    assert [row[0] for row in rows] == list(range(1, len(hits) + 1))
    for (_, x, y, size, peak), hit in zip(rows, hits):
        assert (x, y) in hit and size == len(hit)
        assert peak == levels[x, y] == max(levels[pixel] for pixel in hit)


def run(folder, *options):
    targets = ["--target=%s=%d,%d,%d" % (name, *circle) for name, circle in TARGETS.items()]
    command = [os.environ["PROGRAM"], "in.fits", folder, "--fwhm", "3.4", *targets, *options]
    subprocess.check_output(command, timeout=60)


def check_small_hits(bitpix, levels, flagged, min_pixels):
    """Of the pixels that are masked without --min-pixels, it only masks those of large hits."""
    folder = Path(f"large{bitpix}")
    run(folder, f"--min-pixels={min_pixels}")
    small_hits = [hit for hit in pieces(flagged) if len(hit) < min_pixels]
    masked = read_mask((folder / "mask.fits").read_bytes())
    assert len(small_hits) > 50 and masked == flagged.difference(*small_hits)

    filled = levels | {pixel: fill_level(levels, flagged, pixel) for pixel in masked}
    assert (folder / "cleaned.fits").read_bytes() == exposure(filled, bitpix)
    check_report((folder / "report.txt").read_text(), levels, masked, small_hits, min_pixels)


def check_format(bitpix):
    levels, folder = struck_sky(random.Random(str(bitpix))), Path(f"out{bitpix}")
    Path("in.fits").write_bytes(exposure(levels, bitpix))
    folder.mkdir()  # An empty folder is as good as a new one.
    run(folder)

    masked = read_mask((folder / "mask.fits").read_bytes())
    assert len(masked) > 1000 and all(levels[pixel] is not None for pixel in masked)

    filled = levels | {pixel: fill_level(levels, masked, pixel) for pixel in masked}
    assert (folder / "cleaned.fits").read_bytes() == exposure(filled, bitpix)
    check_report((folder / "report.txt").read_text(), levels, masked)
    check_small_hits(bitpix, levels, masked, min_pixels=4)


for each in FORMATS:
    check_format(each)
