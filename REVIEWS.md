# Reviews

## 2027-01-08, of 5666e46
I ran the built program on synthetic frames, monochrome and mosaic. They had stars from 1 to 25
pixels wide (saturated, trailed, double, crowded and of pure colors), disks, nebulae, tracks, hot
pixels, and weak, dead, hot and blank lines. I also tried sample formats and scales, extensions,
tiny and cut files, links, pipes, odd arguments, 61-megapixel frames, a kill and four runs at once.
Nothing crashed, overwrote a file or left half of the results. There are three bugs.

Unless it says otherwise, each frame below is 16-bit, with a sky of 1000 and Gaussian noise of 10,
which is added last. A star adds `peak * 2^(-4 r² / width²)`. Positions count from 1.

### Bug 1: a star on a column that's weak for only part of its length is removed
- **Input:** 128 x 256. Stars of width 4 and peak 9000 are at x = 20 and y = 40, 100, 160 and 220.
  A nova of width 4 and peak 20000 is at 64,128. Multiply column 64 by 0.2, sky and all, in rows 85
  to 172. Run with `--target nova=64,128,6`.
- **Right:** the nova is kept, with `no hits found`, as it is if rows 81 to 176 or all of them are
  weak. Rule 3 keeps a star that's cut by a weak column that shows on the sky. This one is 80 times
  the noise below about 70 pixels of bare sky, so none of the README's limits covers it.
- **Seen:** 34 to 36 of the nova's pixels are masked and reported as a hit, with no warning. It
  loses 58% of its light, and pixel 63,128 goes from about 17800 to 3560.
- The same happens if the column is weak from row 217 to the frame's edge, with the nova at 64,236.
  In a mosaic with `--fwhm 6`, a nova of that width on a column that's weak in rows 45 to 210 loses
  13%.

### Bug 2: hot pixels on a nebula set a mosaic's star width, with no warning
- **Input:** 400 x 400, with `BAYERPAT = 'RGGB'`. Ten stars of width 5 and peak 5000 are at y = 20
  and x = 20, 60, … 380. A glow of width 130 and peak 1500 is at 200,200. Add 2000 to each pixel
  whose x and y are both multiples of 15 from 105 to 300. Add a track of 200 from 100,370 to
  119,370, which is on bare sky. Run with `--target a=110,370,15`.
- **Right:** a width of 5 from about 10 stars, and the track's 20 pixels on the target, as without
  the hot pixels. At the least, the report should suggest another `--fwhm`, as NOTES.md says it does
  if the stars could be hits. Without BAYERPAT the width is wrong too, at 1.3, but it does warn.
- **Seen:** `2.66 pixels, from 79 stars`, no warning, and `no hits found` on the target. Only 40 of
  the 196 hot pixels are masked.
- It also happens with hot pixels of random places and heights. Those can get a mosaic whose stars
  are 1.6 pixels wide cleaned as 2.6, where it should be refused.

### Bug 3: a hit beside a weak or dead column is filled from that column, which leaves a hole
- **Input:** 128 x 128. Add 5000 to x = 56 to 63 in rows 30 and 31. Multiply column 64 by 0.2, sky
  and all. Run with `--fwhm 4`.
- **Right:** all 16 pixels are filled with about 1000. The README says that hits are filled from
  clean neighbors, to within the noise, and the program knows that this column is weak.
- **Seen:** 63,30 and 63,31 become about 200, which is 80 times the noise below the sky, or about 0
  if the column is dead. They aren't on the column, so a flat field won't put them right.
- Thin tracks do it too, such as 63,30 63,31 62,31 62,32 61,32 61,33 60,33 60,34. Of random thin
  tracks that met a weak column, 3 to 5% of the masked pixels became holes.

### For the owner to decide
I tried the gaps that the README and the claims leave. These could hurt a user, and only the last
gives any warning.
- **`--min-pixels 2` still fills some lone hot pixels,** since noise beside one joins its hit. That
  was 6% of 1369 with stars of 3 pixels, and 9% with stars of 5. It was 1% with `--min-pixels 3`,
  and up to 3% in a mosaic with 2. The dark frame then leaves the holes that the ticket is about.
  The README doesn't mention it.
- **A mosaic of sharp stars misses tracks that are well above the noise,** despite rule 7 and
  `Threshold: 5 sigma`. With stars of 3 pixels it found none of 81 thin tracks on bare sky at 20
  times the noise, and needed 50. At 2.6 it needed 100, and at 2.4, 200. Monochrome needs about 10
  at those widths. The README gives only shares of the charge.
- **`no hits found` doesn't mean that a target is clean.** A hit of 10000 on the middle of a star
  of width 3 and peak 20000 gets that answer.
- **Stars under 1.2 pixels aren't refused in monochrome.** With 150 stars of width 1 and five
  galaxies, the width came out as 6.89, and 97 of the stars lost light, many of them all of it.
- **A weak line that doesn't show on the sky costs more than the README's "up to half".** A column
  that records the sky but a tenth of a star of width 4 cost it 62% of what was recorded. Two that
  record the sky and none of the star cost it 96%. One weak pixel cost a star of width 2.5 12%.
- **A mosaic with no cards is cleaned as monochrome.** With `--fwhm 3`, 15 of 60 colored stars lost
  up to 72% of their light.
- **What's missed of a hit is used as fill.** With stars of 3 pixels and tracks 2 thick, 37 of 1338
  masked pixels came out far brighter than they went in.
- **The `--fwhm` that's suggested can be a galaxy's.** For stars of 1.2 pixels and five galaxies, it
  suggested 6.9.
