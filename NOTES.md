# Notes

## Open questions
- **How should rule 3 measure a spot with hard edges?** The program counts whole pixels across its
  middle. A disk of just the stars' width can light too few, depending on where it lies, and is then
  removed. No telescope makes such edges. One that's a pixel wider is kept wherever it lies, though
  a very large one can lose a pixel or two that stick out of each side.
- **Should dead columns be marked by the observer?** The program recognizes one by itself, and a band
  that's over four times the noise below the sky. A band that reads the same as the sky can't be told
  from it, so what's left of a star that it cuts can be removed, against rule 3. Blank pixels are
  never taken for an edge, so making the band blank avoids that.
- **Should color exposures be cleaned?** SPEC.md names no file format. The program reads monochrome
  FITS. It refuses RGB cubes and raw Bayer mosaics, whose pixel-sized pattern would pass for hits.
- **What if the exposure has too few stars to measure?** The program stops and asks for their width.
  It doesn't guess, since a wrong guess could remove the event itself.

## Rules that must always hold
1. Only masked pixels change. Every other byte of my file comes back as it was.
2. A flagged pixel is never used to fill another.
3. A spot as wide as my stars is never removed, however bright it is.
4. Every hit that touches one of my targets is in the report, with its exact number of pixels there.
5. The mask and the report agree: each masked pixel belongs to exactly one reported hit.
6. My exposure and my earlier results are never overwritten, and I never get half a set of results.

## Other rules
- A pixel is on a target if any part of its square is in the circle or on its rim. A target's numbers
  are rounded to a millionth of a pixel, and can't be negative.
- Hits on a target are cleaned like any others. A target that covers no pixel is refused.
- Masked pixels that share a side or a corner are one hit. Its listed position is its brightest pixel.
- Hot pixels, hot columns and thin blooming spikes are too sharp to be stars, so they count as hits.
- A lone dark line between two bright ones may be taken for a dead column, and then both are kept.
- The stars' width is the median of at least three unsaturated stars, along their narrower axis. A
  mark of nine tenths of that width counts as being as wide as they are.
- If the measured stars could be hits whose charge has spread, they're kept, and the report suggests
  another `--fwhm`.
- A pixel is blank if it's NaN, equals BLANK, or is beyond a 32-bit float's range. Blank pixels are
  never masked or used as fill. A corner pixel is never masked, since it could be a star's edge.
- The primary image is cleaned, or if there's none, the first image extension. Any others are copied
  as they are. Compressed images are refused.
- The header isn't changed. If it has a checksum, the report warns that it no longer matches.
- The report warns if the sky is clipped or has no noise.
- The results folder has to be new or empty, and the folder above it has to exist.
