# Notes

## Open questions
None.

## Rules that must always hold
README.md lists the known limits of rules 3, 6 and 8.

1. Only masked pixels change. Every other byte of my file comes back as it was.
2. A pixel is never filled from one that's flagged, even if that hit is left alone, or from a line
   that was found to be weak. In a mosaic, it's only ever filled from its own color.
3. A spot as wide as my stars is never removed, whatever its brightness or color. That holds even if
   a track touches it, if my colors focus differently, or if it's cut by a column or row that's
   weak, even in part, and shows on the sky.
4. The mask and the report agree. Each masked pixel belongs to exactly one reported hit, and every
   hit that touches one of my targets is reported, with its exact number of pixels there.
5. My exposure and my earlier results are never overwritten, and I never get half a set of results.
6. A thin track that's well above the noise where it lies on bare sky is found there, even if it
   touches a star or runs up to a weak line, or is ten pixels from the Moon's limb (twenty in a
   mosaic).
7. A hit of `--min-pixels` or more is masked whole, and the option never masks a pixel that
   wouldn't be masked without it.
8. Lone hot pixels never set my stars' width, on a glow or on bare sky.

## Other rules
**Targets and hits**
- A pixel is on a target if any part of its square is in the circle or on its rim. A target's
  numbers are rounded to a millionth of a pixel, and can't be negative.
- Hits on a target are cleaned like any others. A target that covers no pixel is refused.
- Flagged pixels that share a side or a corner are one hit. Its listed position is its brightest
  pixel.
- Hot pixels, hot columns and thin blooming spikes are too sharp to be stars, so they count as hits.
- Where rules 3 and 6 clash, rule 3 wins: a track's pixel stays if it fills out the rim of a
  hard-edged spot, or if crossing tracks make such a spot.

**Weak lines**
- A line is weak if any stretch of 64 pixels shows it. It's then weak all along, except where three
  stretches on end are under twice the noise below the sky. The middle one is cleaned as usual.
- The 24 pixels of bare sky that show a weak part have to follow each other, but anything may lie
  between them. If no stretch shows that part, it only reaches a few pixels beyond the fault.
- The part of a line that's sound is masked and used as fill like any other.
- A dead column that shows on the sky is a weak one that records nothing.
- A lone dark line between two bright ones is taken for a dead column, and both are kept, unless
  they're one pixel thick, over three long and end sharply. Then they're two tracks.

**Stars and noise**
- The stars' width is the median of the stars that were measured, along the row or the column,
  whichever is narrower. A trail counts as one star at most. A mark of nine tenths of that width is
  as wide as they are.
- If the measured stars could be hits whose charge has spread, they're kept, and the report suggests
  another `--fwhm`. If a mosaic is refused for such stars, the refusal suggests one.
- Where the Moon, a dense crowd of stars or a bright part of the frame makes a tile much noisier
  than its darker sky, a hit on that sky is judged by the sky's own noise. The report's sky and
  noise are the whole frame's, so they may be the Moon's.
- The report warns if the sky is clipped or has no noise.

**Files**
- A pixel is blank if it's NaN, equals BLANK, or is beyond a 32-bit float's range.
- The primary image is cleaned, or if there's none, the first image extension. Compressed images are
  refused.
- If the header has a checksum and anything is masked, the report warns that it no longer matches.
- The results folder has to be new or empty, and the folder above it has to exist.

**Mosaics**
- A mosaic's cards are read from the primary header and the image's own, taken together. VALID
  beside a pattern doesn't disagree with it, and nor does a value that marks no mosaic, such as
  NONE. Offsets disagree if one is odd and one is even. One that isn't a whole number needs
  `--bayer`.
- `--bayer none` can be in capitals too. A `--fwhm` under 1.2 is a wrong argument, even for a
  mosaic.
- A line's stretches and bands are counted in pixels of one color, so they're twice as long and as
  wide.
- A star is measured in each quarter that it's bright in, and its width is their median. A lone
  pixel in a quarter isn't measured, unless the star's brightest is lone too.
- The two greens count as two colors when the sharpest is chosen, so the pattern's name changes
  nothing there.
