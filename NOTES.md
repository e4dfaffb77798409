# Notes

## Open questions
- **Should a hit of several pixels on a nebula be kept out of the stars' width too?** Rule 13 only
  names lone hot pixels, so a larger hit there can still count as a star. Ruling it out by its shape
  would also drop more real stars of under two pixels.

## Rules that must always hold
1. Only masked pixels change. Every other byte of my file comes back as it was.
2. A flagged pixel is never used to fill another, even if its hit is left alone.
3. A spot as wide as my stars is never removed, however bright it is, even if a track touches it,
   or it's cut by a column or row that's weak, even in part, and shows on the sky.
4. Every hit that touches one of my targets is in the report, with its exact number of pixels there.
5. The mask and the report agree: each masked pixel belongs to exactly one reported hit.
6. My exposure and my earlier results are never overwritten, and I never get half a set of results.
7. A thin track that's well above the noise where it lies on bare sky is found there, even if it
   touches a star or runs up to a weak line, or is ten pixels from the Moon's limb (twenty in a
   mosaic).
8. A mosaic's pixel is only ever filled from a clean pixel of its own color.
9. A spot as wide as my stars is never removed from a mosaic, whatever its color or brightness,
   even if my colors focus differently.
10. Cleaning mosaics changes nothing in a monochrome exposure's results.
11. A hit of `--min-pixels` or more is masked whole, and the option never masks a pixel that
    wouldn't be masked without it.
12. Without `--min-pixels`, or with 1, I get exactly the results that I did before there was one.
13. Lone hot pixels never set my stars' width, on a glow or on bare sky.
14. No pixel is ever filled from a line that was found to be weak.

## Other rules
- A pixel is on a target if any part of its square is in the circle or on its rim. A target's
  numbers are rounded to a millionth of a pixel, and can't be negative.
- Hits on a target are cleaned like any others. A target that covers no pixel is refused.
- Masked pixels that share a side or a corner are one hit. Its listed position is its brightest
  pixel.
- Hot pixels, hot columns and thin blooming spikes are too sharp to be stars, so they count as hits.
- A hard-edged spot that lights only a pixel or two of a mosaic is a hit, despite rule 9.
- `--min-pixels` is a whole number from 1 to 1000. It doesn't change which hits are found. One with
  fewer pixels in all keeps its values, is 0 in the mask, and has no number or row in the report.
- A hit that's left alone is still listed and counted under each target that it touches.
- If `--min-pixels` is over 1, the summary counts the hits that were left alone, even if it's none.
- Where rules 3 and 7 clash, rule 3 wins: a track's pixel stays if it fills out the rim of a
  hard-edged spot, or if crossing tracks make such a spot.
- A line is weak if any stretch of 64 pixels shows it. It's then weak all along, except where three
  stretches on end are under twice the noise below the sky. The middle one is cleaned as usual.
- A line is also weak where 24 pixels of bare sky on end show it, whatever lies between them. If no
  stretch shows that part, it only reaches a few pixels beyond the fault, and the rest is sound.
- A hit's pixel on a weak line stays, and isn't in a target's count. The part of a line that's sound
  is masked and used as fill like any other.
- A dead column that shows on the sky is a weak one that records nothing.
- A lone dark line between two bright ones is taken for a dead column, and both are kept, unless
  they're one pixel thick, over three long and end sharply. Then they're two tracks.
- The stars' width is the median of at least three unsaturated stars, along their narrower axis. A
  trail counts as one star at most. A mark of nine tenths of that width is as wide as they are.
- If the measured stars could be hits whose charge has spread, they're kept, and the report suggests
  another `--fwhm`.
- A pixel is blank if it's NaN, equals BLANK, or is beyond a 32-bit float's range. Blank pixels are
  never masked or used as fill. A corner pixel is never masked, since it could be a star's edge.
- The primary image is cleaned, or if there's none, the first image extension. Any others are copied
  as they are. Compressed images are refused.
- The header isn't changed. If it has a checksum and anything is masked, the report warns that it no
  longer matches.
- Where the Moon, a dense crowd of stars or a bright part of the frame makes a tile much noisier
  than its darker sky, a hit on that sky is judged by the sky's own noise. The report's sky and
  noise are the whole frame's, so they may be the Moon's.
- The report warns if the sky is clipped or has no noise.
- The results folder has to be new or empty, and the folder above it has to exist.
- A mosaic's cards are read from the primary header and the image's own, taken together. VALID
  beside a pattern doesn't disagree with it, and nor does a value that marks no mosaic, such as
  NONE. Offsets disagree if one is odd and one is even. One that isn't a whole number needs
  `--bayer`.
- If a mosaic's stars are too sharp but could be hits, the refusal suggests another `--fwhm`.
- `--bayer none` can be in capitals too. A `--fwhm` under 1.2 is a wrong argument, even for a
  mosaic.
- A mosaic's line is weak in both of its colors if either shows it. Its stretches and bands are
  counted in pixels of one color, so they're twice as long and as wide.
- A mosaic's hit is only traced through pixels that touch, whatever their colors.
- A mosaic's star is measured in each quarter that it's bright in, and its width is their median.
  A lone pixel in a quarter isn't measured, unless the star's brightest is lone too.
- If a color sets the stars' width, the report counts the stars that were measured in it. The two
  greens count as two colors for that, so the pattern's name still changes nothing.
