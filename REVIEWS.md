# Reviews

## 2027-01-08, of 5666e46
I ran the built program on synthetic frames, monochrome and mosaic. They had stars from 1 to 25
pixels wide (saturated, trailed, double, crowded and of pure colors), disks, nebulae, tracks, hot
pixels, and weak, dead, hot and blank lines. I also tried sample formats and scales, extensions,
tiny and cut files, links, pipes, odd arguments, 61-megapixel frames, a kill and four runs at once.
Nothing crashed, overwrote a file or left half of the results. There are three bugs.

Unless it says otherwise, each frame below is 16-bit, with a sky of 1000 and Gaussian noise of 10,
which is added last. A star adds `peak * 2^(-4 r² / width²)`. Positions count from 1.

### Bug 1: a star on a column that's weak for only part of its length is removed
- **Input:** 128 x 256. Stars of width 4 and peak 9000 are at x = 20 and y = 40, 100, 160 and 220.
  A nova of width 4 and peak 20000 is at 64,128. Multiply column 64 by 0.2, sky and all, in rows 85
  to 172. Run with `--target nova=64,128,6`.
- **Right:** the nova is kept, with `no hits found`, as it is if rows 81 to 176 or all of them are
  weak. Rule 3 keeps a star that's cut by a weak column that shows on the sky. This one is 80 times
  the noise below about 70 pixels of bare sky, so none of the README's limits covers it.
- **Seen:** 34 to 36 of the nova's pixels are masked and reported as a hit, with no warning. It
  loses 58% of its light, and pixel 63,128 goes from about 17800 to 3560.
- The same happens if the column is weak from row 217 to the frame's edge, with the nova at 64,236.
  In a mosaic with `--fwhm 6`, a nova of that width on a column that's weak in rows 45 to 210 loses
  13%.

### Bug 2: hot pixels on a nebula set a mosaic's star width, with no warning
- **Input:** 400 x 400, with `BAYERPAT = 'RGGB'`. Ten stars of width 5 and peak 5000 are at y = 20
  and x = 20, 60, … 380. A glow of width 130 and peak 1500 is at 200,200. Add 2000 to each pixel
  whose x and y are both multiples of 15 from 105 to 300. Add a track of 200 from 100,370 to
  119,370, which is on bare sky. Run with `--target a=110,370,15`.
- **Right:** a width of 5 from about 10 stars, and the track's 20 pixels on the target, as without
  the hot pixels. At the least, the report should suggest another `--fwhm`, as NOTES.md says it does
  if the stars could be hits. Without BAYERPAT the width is wrong too, at 1.3, but it does warn.
- **Seen:** `2.66 pixels, from 79 stars`, no warning, and `no hits found` on the target. Only 40 of
  the 196 hot pixels are masked.
- It also happens with hot pixels of random places and heights. Those can get a mosaic whose stars
  are 1.6 pixels wide cleaned as 2.6, where it should be refused.

### Bug 3: a hit beside a weak or dead column is filled from that column, which leaves a hole
- **Input:** 128 x 128. Add 5000 to x = 56 to 63 in rows 30 and 31. Multiply column 64 by 0.2, sky
  and all. Run with `--fwhm 4`.
- **Right:** all 16 pixels are filled with about 1000. The README says that hits are filled from
  clean neighbors, to within the noise, and the program knows that this column is weak.
- **Seen:** 63,30 and 63,31 become about 200, which is 80 times the noise below the sky, or about 0
  if the column is dead. They aren't on the column, so a flat field won't put them right.
- Thin tracks do it too, such as 63,30 63,31 62,31 62,32 61,32 61,33 60,33 60,34. Of random thin
  tracks that met a weak column, 3 to 5% of the masked pixels became holes.

### For the owner to decide
I tried the gaps that the README and the claims leave. These could hurt a user, and only the last
gives any warning.
- **`--min-pixels 2` still fills some lone hot pixels,** since noise beside one joins its hit. That
  was 6% of 1369 with stars of 3 pixels, and 9% with stars of 5. It was 1% with `--min-pixels 3`,
  and up to 3% in a mosaic with 2. The dark frame then leaves the holes that the ticket is about.
  The README doesn't mention it.
- **A mosaic of sharp stars misses tracks that are well above the noise,** despite rule 7 and
  `Threshold: 5 sigma`. With stars of 3 pixels it found none of 81 thin tracks on bare sky at 20
  times the noise, and needed 50. At 2.6 it needed 100, and at 2.4, 200. Monochrome needs about 10
  at those widths. The README gives only shares of the charge.
- **`no hits found` doesn't mean that a target is clean.** A hit of 10000 on the middle of a star
  of width 3 and peak 20000 gets that answer.
- **Stars under 1.2 pixels aren't refused in monochrome.** With 150 stars of width 1 and five
  galaxies, the width came out as 6.89, and 97 of the stars lost light, many of them all of it.
- **A weak line that doesn't show on the sky costs more than the README's "up to half".** A column
  that records the sky but a tenth of a star of width 4 cost it 62% of what was recorded. Two that
  record the sky and none of the star cost it 96%. One weak pixel cost a star of width 2.5 12%.
- **A mosaic with no cards is cleaned as monochrome.** With `--fwhm 3`, 15 of 60 colored stars lost
  up to 72% of their light.
- **What's missed of a hit is used as fill.** With stars of 3 pixels and tracks 2 thick, 37 of 1338
  masked pixels came out far brighter than they went in.
- **The `--fwhm` that's suggested can be a galaxy's.** For stars of 1.2 pixels and five galaxies, it
  suggested 6.9.

## 2027-01-08, of 67d8f8b
The code is the same as in the review above, so I looked elsewhere. I tried other optics
(diffraction rings, defocus, a curved field, colors that focus differently and slanting trails), the
Moon, saturated glows, clustered hot columns, showers, curved tracks, faint stars beside hits, blank
and dark cores, and coarse or clipped samples. I also tried flipped and transposed frames, ways of
writing a header's numbers, odd folder and target names, widths up to 100, and a file of 2.2 GB,
which took 12 seconds. No input crashed it or was slow. There are four more bugs, and none of them
gives a warning.

The frames are as above, but unless it says otherwise, the noise's variance is 100 plus the pixel's
light above the sky.

### Bug 4: a mosaic's stars lose their red cores if red focuses more sharply than green
- **Input:** 256 x 256, with `BAYERPAT = 'RGGB'`. Every star has a width of 3 in the red pixels and
  5 in the others, as a lens that's focused for red gives. Six are at y = 21 and x = 21, 62, … 226,
  with peaks of 8000 in red and 3000 in the others. A nova is at 129,129, with peaks of 20000 and
  7000. There are no hits. Run with `--target nova=129,129,8`.
- **Right:** nothing is masked, as when all the widths are 3. The nova has the shape of the stars
  that were measured, and rule 9 keeps such a spot whatever its color.
- **Seen:** a width of 4.9 from 7 stars, and `4 pixels in 4 hits`, one of them on the target. The
  nova's center goes from about 21000 to 6700, which is 28% of its red light.
- With widths of 2.6 and 4, it loses 42% of its red light. With 3 and 6, ten pixels are masked.
  Stars were kept when green was the sharpest color.

### Bug 5: a bright track on bare sky is missed near the Moon
- **Input:** 512 x 512. Ten stars of width 4 and peak 9000 are at y = 490 and x = 20, 70, … 470. The
  Moon adds `30000 / (1 + e^(r - 85))` around 150,160. Add a track of 700 from 250,160 to 250,179,
  which is 15 pixels clear of it, where the sky is still 1000. Run with `--target s=250,170,12`.
- **Right:** the track's 20 pixels are on the target, as they are without the Moon. It's 70 times
  the noise, and rule 7 finds a thin track on bare sky. An occultation's target is just there.
- **Seen:** none of the track is masked, and the target has `no hits found`, in six draws of the
  noise out of six. A mosaic does the same with a Moon of radius 100 at 130,192.
- It depends on the place. Around a Moon of radius 300, I put 60 tracks of 800 at each of 15, 30, 45
  and 70 pixels from the limb. Monochrome missed 8, 1, 0 and 0, and a mosaic 19, 12, 9 and 0.

### Bug 6: a few hot columns near each other hide a bright track
- **Input:** 256 x 256, with a noise of 10 everywhere. Stars of width 4 and peak 9000 are at y = 200
  and x = 150, 180, 210 and 240. Add 3000 to all of columns 70, 79, 93 and 104. Add a track of 3000
  from 121,95 to 121,114. Run with `--target a=121,105,12`.
- **Right:** the track's 20 pixels are on the target, by rule 7, as they are without the columns.
  It's on bare sky, 17 pixels from the nearest one, and is 300 times the noise that's reported.
- **Seen:** only the columns are masked, and the target has `no hits found`. With columns 66, 72,
  78, 84 and 90 instead, it says `0 pixels in 0 hits`, though NOTES.md counts hot columns as hits.
- It's less regular with photon noise. With four to six columns at random from 65 to 105, a track
  of 1000 was missed in 18 of 60 frames. With three, it never was.

### Bug 7: a bright star's diffraction rings are removed and reported as hits
- **Input:** 128 x 128. Each star adds `peak * (2 J1(v) / v)²`, where v is 0.65 r and J1 is the
  Bessel function. That's a small telescope's image in steady air, and is 5 pixels wide. Four of
  peak 5000 are at y = 12 and x = 20, 50, 80 and 110. A nova of peak 50000 is at 64,64. There are no
  hits. Run with `--target nova=64,64,15`.
- **Right:** `no hits found`. SPEC.md's hits are sharper than anything the telescope can focus, and
  this is what it focuses. None of the README's limits covers it.
- **Seen:** in five draws of the noise out of six, 24 to 237 pixels on the target are masked and
  reported. The nova loses up to 2.4% of its light.
- A saturated star of width 4 and peak 300000 lost 10%. It still lost 3% when its light was averaged
  over each pixel and over a band of wavelengths. Mosaics do it too, but lose less.

### For the owner to decide
None of these gives a warning.
- **The sharpest stars of a badly curved field are removed.** With widths from 1.6 in the middle to
  4 at the edge, it measured 2.8, and 6 of 144 stars lost up to 97% of their light. From 2 to 6, all
  were kept. The README's Limits don't mention uneven focus.
- **A saturated star whose core reads the same as the sky is removed.** Some sensors turn such a
  core black. One of width 4 with 21 such pixels lost 87% of what was recorded. It was kept if the
  core was blank, or ten times the noise below the sky.
- **Slanting trails measure too wide.** Stars of width 3 that are trailed along a diagonal gave 4.2,
  or 4.9 with broad wings, though NOTES.md speaks of their narrower axis. No star was lost by it.
- **Many hot pixels hide tracks.** With 5% of the pixels hot, a noise of 10 was reported as 30, and
  a track of 500 was missed. With 4% it was found.
- **Noise is taken for hits if the sky is nearly clipped, or the samples are coarse.** A sky of 1
  with a noise of 10, cut off at 0, gave 82 false hits in 640 x 640. Samples in steps of 16 with a
  noise of 0.3 steps gave 388 in 256 x 256.
- **A second image in the file isn't cleaned.** NOTES.md says so, but the report doesn't.
