# crclean

When a cosmic ray or another particle hits a camera's sensor, it leaves a bright speck or track.
Stacking several exposures removes those, but of a nova, a meteor or an occultation you may have
only one. This command cleans that one exposure, by finding the marks that are too sharp to be
stars and filling them from the pixels around them. It also tells you which hits touched the objects
that you care about.

It measures the noise and the stars from the exposure itself, so it needs no camera settings. It
never changes your file. **It has only been tried on synthetic exposures,** so read its
[limits](#limits) before you rely on a result.

## Cleaning an exposure
Run these commands in the project's folder. They build the program, write a synthetic exposure
called `field.fits`, and clean it.

    stet build -o tmp/crclean
    cd tmp
    python3 ../test/field.py --demo
    ./crclean field.fits results --target comet=300,280,40

The last one prints this summary. A *target* is a circle whose hits you want listed, and FWHM is the
stars' width at half of their height.

```
Image:      600 x 600 pixels, 0 blank
Sky:        270, with a noise of 17.1
Star FWHM:  2.87 pixels, from 143 stars
Threshold:  5 sigma
Masked:     1663 pixels in 247 hits

Target comet=300,280,40: 33 pixels in 6 hits
  hit 87: 2 pixels on the target, of 6 in all
  hit 93: 2 pixels on the target, of 2 in all
  hit 100: 18 pixels on the target, of 20 in all
  hit 103: 3 pixels on the target, of 3 in all
  hit 105: 1 pixel on the target, of 1 in all
  hit 110: 7 pixels on the target, of 7 in all
```

It also creates the folder `results`, with three files in it:
- `cleaned.fits` is your file with the hits filled in.
- `mask.fits` has 1 for each pixel that was filled and 0 elsewhere. Those pixels are called
  *masked*.
- `report.txt` has the summary, and then a line for each masked hit.

Earlier results are never overwritten, so name another folder to run it again. Your own exposure
has to be a FITS image that hasn't been stretched, sharpened or resampled. It may be monochrome, or
a color camera's raw mosaic.

| Option | What it does |
|-|-|
| `--target NAME=X,Y,RADIUS` | Marks a circle whose hits you want listed, and can be repeated. The center of the file's first pixel is 1,1, as in DS9. |
| `--fwhm PIXELS` | Gives the stars' width, from 1.2 to 100, in place of measuring it. A lower one removes less, and one that's far too high can remove stars. For a mosaic, give the sharpest color's. |
| `--sigma N` | Sets how far above the noise a hit has to be. It's 5 by default. |
| `--bayer PATTERN` | Gives a mosaic's pattern in place of the header's: RGGB, BGGR, GRBG or GBRG. `none` cleans the exposure as monochrome, as a binned frame needs. |
| `--min-pixels N` | Leaves a hit alone if it has fewer than N pixels in all. N is a whole number from 1 to 1000, and is 1 by default. |

The exit code is 0 if the exposure was cleaned, 1 if it can't be read or cleaned, 2 for a wrong
argument, and 3 if the folder can't be created. If the summary can't be printed, the results are
still saved, and the exit code is 101.

A 61-megapixel frame takes about a second and a half on four cores, and 800 MB. With a few weak
lines, it takes two seconds and 1.1 GB. A mosaic takes three to four seconds and 1.1 GB.

### Leaving small hits alone
If your dark frame takes care of hot pixels, filling them first would leave holes. With
`--min-pixels`, hits are found as usual, but the smaller ones keep their values and are 0 in the
mask. They get no number, and are never used as fill. The summary counts them:

    Masked:     11 pixels in 2 hits
    Left alone: 4 pixels in 3 hits of under 3 pixels

**A small hit on a target is left alone too, but is still reported there,** by its brightest pixel.
So a target's totals and colors are the same with the option as without it.

    Target nova=30,36,6: 1 pixel in 1 hit
      left alone at 35,36: 1 pixel on the target, of 1 in all

Only size decides. A particle's hit stays if it's that small, and so does a short piece of a track
that a star or a weak line cuts. A hot column is still filled, as is a hot pixel that touches a
track.

### Color cameras
A raw mosaic is cleaned in one run, at full size. Its pattern comes from BAYERPAT or COLORTYP, and
gives the colors of pixels 1,1, then 2,1, then 1,2, then 2,2. An odd XBAYROFF swaps its columns, an
odd YBAYROFF its rows, and ROWORDER is ignored. If the cards give another pattern, say only VALID or
disagree, it asks for `--bayer`. Naming the wrong one of the four changes only the report's colors.

    Color:      RGGB mosaic, from the header
    Sky R:      44.0, with a noise of 0.698
    Sky G1:     52.0, with a noise of 0.698
    Sky G2:     54.0, with a noise of 0.698
    Sky B:      41.0, with a noise of 0.872

Those lines replace `Sky:`, and G1 is the green on the red's rows. A target with hits ends with a
line such as `by color: 3 red, 2 green, 0 blue`. Positions and widths are in the whole frame's
pixels.

The pixels at one place in the 2x2 cell are a *quarter*. Each pixel is judged and filled within its
own, so a star may shine in one color alone. But hits are traced through pixels that touch in the
whole frame, so noise two pixels away isn't picked up. A line is weak if either of its colors
shows it.

Your colors may focus differently. If three or more stars can be measured in a color, and are under
nine tenths as wide there as over all colors, the narrowest such color sets the stars' width. The
report then counts those stars. `--fwhm` is used as given, so **give the sharpest color's.**

## How it finds hits
Vector filters work out each pixel's sharpness and its 3x3 median. A hit starts at a pixel that
stands out from both the noise and the fine structure around it, whose mark is narrower than the
stars, and whose light falls away on both sides faster than a star's can. It's traced through
neighbors that are as steep. Each of its pixels then takes the median of its nearest clean
neighbors.

A dead pixel or column doesn't count as the edge of a mark, and nor does a *weak line*. That's a
column, a row or a band of up to four that, where it crosses bare sky, reads over four times the
noise below the sky on both sides. It may be weak for only part of its length, as long as that shows
on 24 pixels of bare sky, or 48 in a mosaic. A star that it cuts is kept, whatever share of the
light it records, and a track is masked right up to it. The line itself isn't masked, filled or
reported, so your flat field can still put it right. Nor is it ever used as fill.

A track that touches a star is found where it's thin and stands clear of the star's light. No hit
starts on the rim of a hard-edged spot that's as wide as the stars, and a track is only traced up to
it.

The Moon is far rougher than the sky, so the noise of the bare sky near it is measured by itself. A
thin track is found there if it's ten pixels or more from the limb, or twenty in a mosaic.

On synthetic monochrome fields, it finds over 99% of the charge of thin tracks if the stars are 3
pixels wide or more. The table shows how it does on the mosaics of `test/field.py`, with 250 thin
tracks. It compares that with splitting a mosaic into its quarters by hand, and cleaning each alone.

| Stars' width | Charge found | Splitting by hand | Specks of noise | Splitting by hand |
|-|-|-|-|-|
| 3 pixels | 95.2% | 94.9% | 0 | 18 |
| 4 pixels | 98.9% | 98.6% | 0 | 21 |

## Limits
These are grouped by what they can cost you.

### A star's light
**Faulty lines and pixels.** You can only mark one by making it blank, which protects the stars on
it.
- A weak line that doesn't show on the sky can cost nearly all of a star that it cuts. That's a line
  that's within four times the noise of the sky, is in a band of over four, or is at the frame's
  edge. The noise is the one in the report, which runs high if weak lines are packed across the
  frame, or if a bright star fills a tiny one.
- So can a weak part that shows on under 24 pixels of bare sky, or 48 in a mosaic. One that's only
  just that long and only just that dark may be hidden by the noise too.
- In a mosaic, a weak line in the outermost two pixels isn't found.
- A single dead column is recognized by itself, and so is a dead band that's over four times the
  noise below the sky. But a band that reads the same as the sky can cost a star that it cuts.
- A single weak pixel can cost some of a star. One with 10% of the normal response cost stars 2.5
  pixels wide up to 19% of their light.
- A star whose saturated core reads the same as the sky can lose nearly all of its light.
- A star that padding cuts can lose what's left of it.

**Stars that are sharper than the width that's used.**
- Don't use it on stars under 1.2 pixels wide. They can all be removed if a few galaxies set the
  width.
- So can the sharpest stars of a badly curved field.
- A bright star's sharp diffraction rings can be masked.
- A bright star may lose its core in a mosaic whose sharpest color goes unnoticed, as described
  under [A wrong width](#a-wrong-width).
- A mosaic is only known by its header or `--bayer`, and isn't guessed from its pixels. One with
  neither is cleaned as monochrome, and its stars may be damaged.

**Spots with hard edges.**
- Such a spot is measured by counting whole pixels across its middle, along the row and the column.
  If the middle is between two, both count. A spot that's as wide as the stars by that count is
  kept, though pixels that stick out of its rim may go. A disk of just the stars' width can light
  too few, depending on where it lies, and is then removed.
- Lines that record next to none of a spot can cost it the rim that sticks out of them.
- A tiny spot on a hit is part of the hit if it looks just like its leaked charge, or like the bulge
  of an equally bright track. No telescope makes such a spot.
- In a mosaic, a spot under five pixels wide can be taken for hits if it lights only one row or
  column. A pure red one may light just a pixel or two, and is then a hit. A color with under 15% of
  the brightest's light doesn't count. No telescope makes such a spot either.
- The Moon is kept, unless it varies from pixel to pixel by more than its photon noise.

### A missed hit
When in doubt, it leaves a pixel alone. **A hit that it misses isn't in a target's count,** so
`no hits found` doesn't prove that a target is clean. What's missed may also be used as fill.

**Hits that look like stars.**
- It misses a hit that's fainter than the star beneath it, or as wide as a star. The part of a track
  that a star hides may stay, so a track right through one can be two hits.
- The sharper your stars are, the less it finds. In monochrome, it finds 94% of the charge of thin
  tracks with stars of 2 pixels, and about half at 1.2. In a mosaic, it finds about 70% at 2.4.
- A mosaic's track needs about 50 times the noise with stars of 3 pixels, and 200 times at 2.4.
- Charge that has spread is harder to find. In monochrome, it finds 97% with stars of 4 pixels, and
  half at 2. In a mosaic where 8% leaks to each side, it finds 87% with stars of 4 pixels and 65% at
  3, much as splitting by hand does. With 20%, it finds 73% and 21%, where splitting finds 76% and
  43%, because such a hit can look just like a small colored spot.

**Hits beside lines and edges.**
- A hit's pixels on a weak line stay, so a track that crosses one is two hits. That goes for a
  little of the line beyond its weak part too, and there a pixel or two beside the line may stay.
- A track may stay where something could hide the rest of a star, since keeping the star comes
  first. That's one that runs right along the frame's outermost pixels, a blank line, a weak line or
  a dead column. It's also one that's fainter than the sky, within about a star's width of padding
  or a dead band of over four lines.
- With one line of sky between a track and such an edge, a blank line or another track, it's found
  if both of its ends are sharp and it's up to 100 pixels long. It has to be about 25 times the
  noise for stars of 3 pixels, and 100 times for stars of 2.
- In a mosaic those distances are doubled, since a pixel's own color is two away. So a track may
  stay where it runs along the outermost two pixels, or within two of a star's light or of a blank
  or weak line. So may two tracks with one line between them, if the stars are under 4.5 pixels.
- The pixel in each corner of the frame is never masked, since it could be a star's edge. In a
  mosaic, nor are the 2x2 pixels there.

**Hits where the noise seems high.**
- A track may be missed if it's under ten pixels from the Moon's limb, or twenty in a mosaic. So may
  a faint one in strong glare, or in a small corner of a frame that has no other open sky.
- Four hot columns close together can hide a track, and so can a frame in which 5% of the pixels are
  hot.

### A false hit
- Noise can be taken for hits if the sky is nearly clipped, or if the samples are coarse. The report
  doesn't always warn of that.
- `--min-pixels 2` still fills about one lone hot pixel in ten, since noise beside one can join it.
  So 3 serves better.
- Whatever a star loses in the ways above is reported as a hit too.

### A wrong width
A width that's too high can cost stars their light, and one that's too low misses hits. If the
summary's looks wrong, give `--fwhm`.
- Saturated stars aren't measured, but a flat top of only a few pixels can go unnoticed. If most
  stars are like that, the width can come out up to 1.8 times too high.
- If most of a mosaic's stars are just saturated, in red or blue alone, small ones can measure over
  a fifth wider than in monochrome.
- Stars that are trailed at a slant measure too wide.
- A mosaic's sharper color goes unnoticed unless three stars are brightest in it, or are 50 times
  its noise. Under 2 pixels they have to be brighter still, or they look like hot pixels.
- Stars on weak lines measure too narrow, which matters if most of yours are on them.
- On a nebula, a lone hot pixel isn't measured, and nor is a faint star of under two pixels that
  looks just like one. But a hit of several pixels there can still count as a star, and so can a
  mosaic's hot pixels that are two apart.
- If the report suggests another `--fwhm`, that may be the width of some galaxies.

### What it doesn't clean
- Only one image of a file is cleaned. Any others are copied as they are, and the report doesn't
  mention them.
- RGB cubes are refused.
- If fewer than three stars can be measured, it refuses the exposure and asks for `--fwhm`, since a
  wrong guess could remove the event itself.
- A mosaic is refused if its stars are under 2.4 pixels wide, whether that's measured or given, and
  even if it's in just one color.

## What's proved
Stet's compiler proves the rules below for every input, and `stet prove` checks them again. They
hold for the three results of any run that gets as far as saving them. A pixel is *flagged* if it's
in a hit that was found, whether that's masked or left alone. It's *blank* if the file gives it no
value.

**No proof says that any hit is found, or that every star is kept.** The proofs limit what can be
masked, and make the results agree with the mask. They also take some things as given, which are
only tested. Those are reading your options and the header, choosing the image, and telling each
pixel's brightness or that it's blank. So are measuring the stars, the background and the noise,
finding weak lines, and looking up a pixel's neighbors.

**The cleaned file**
- It's as long as yours, and differs only in the bytes of masked pixels.
- Every masked pixel gets the original value of a pixel that isn't flagged or blank, and isn't on a
  line where that was found to be weak. It's no further away than it takes to find three such. That
  it's their median is only tested. **It may be a pixel of a hit or a weak line that was missed.**
- In a mosaic, only pixels at the same place in the 2x2 cell count for that, so a pixel is only
  filled from its own color. If you gave `--bayer`, that decides whether it's a mosaic.

**The mask**
- However bright a pixel is, it's only masked if it's *steep*. That means that along its row or its
  column, its light falls away on both sides faster than that of a Gaussian 0.7 times as wide as the
  stars. The fall is measured at the nearest pixels below half its height, and has to average over
  three times the noise.
- Its mark also has to be narrower than the stars there, or it has to touch a masked pixel that's
  both steep and narrow.
- Those two rules alone don't keep a hard-edged spot, or a star that a dark pixel or line cuts,
  since both can have steep and narrow parts. Keeping them is only tested, and has the limits above.
- The stars' width in those rules is the one in the report, which is your `--fwhm` if you gave one.
  The effect of `--sigma` is only tested.
- No blank pixel, corner of the frame or pixel of a line that was found to be weak is masked. If
  there are such lines, steepness and noise are judged in a copy of the image that differs only on
  them. What the copy has there is only tested.
- A mosaic's pixel is judged in the same way within its own quarter, by half of the stars' width.
  The narrow pixel that it touches may be of any color. No mosaic is cleaned with a width under 2.4.
- A hit that's found is masked whole if it has `--min-pixels` or more, and not at all if it has
  fewer. Nothing else is masked. That the option doesn't change what's flagged, or what a masked
  pixel is filled with, is only tested.
- After its header, `mask.fits` has just that mask, and padding. The header's text is only tested.

**The report**
- Each masked pixel belongs to exactly one numbered hit, and no other pixel does. Each hit is in one
  piece, and no two touch.
- It gives the exact numbers of masked pixels and hits. If `--min-pixels` is over 1, it also gives
  the exact numbers that were left alone.
- It has a row for every masked hit. What a row says is only tested.
- It has a section for every target, with the exact number of flagged pixels on it. Each hit that
  was found there is listed, masked or not, with its exact count. The circle in the heading and the
  position of a hit that's left alone are only tested.
- In a mosaic, a target with hits also has its exact numbers of red, green and blue flagged pixels.
- The order of those parts is only tested, as are the report's other lines, that it lists no further
  hits, and that the same summary is printed.

**Your other files**
- The only thing that's written is the results folder, and the program never asks to replace one
  that has anything in it. That each result is saved there under the right name is only tested.

## What's only tested
`stet test --scripts` tries these on synthetic exposures, many of them drawn at random.
- Stars of any brightness are kept, saturated or not, and so are meteors, comets and asteroids.
- So are stars that dead columns cut, and hard-edged spots as wide as the stars, within the limits
  above.
- Stars and such spots are kept when a track touches or crosses them, or weak lines cut them, within
  the same limits. That holds wherever a line's weak part starts and ends.
- Hits are found and traced, and are filled to within the noise, also beside weak and dead lines.
- A thin track is masked wherever it's on bare sky and clear of a star that it touches, in any
  direction and however bright the star. That's tested on stars from 2.5 to 5 pixels wide.
- So is one that runs a line of sky away from the frame's edge, a blank line or another track, and
  one that runs up to a weak line, at up to 60 degrees from head on.
- So is one that's ten pixels from the Moon's limb, or twenty in a mosaic, and the Moon is kept.
- In a mosaic, stars and hard-edged spots of any color are kept, also on tracks and weak lines, and
  thin tracks are found in every color, within the limits above. Its stars count once each, and
  measure within a fifth of a monochrome frame's. They're kept whichever color focuses best.
- A mosaic's sky lines are those of its quarters by themselves, and the pattern's name changes
  neither the mask nor the cleaned file.
- In every sample format, the three saved files agree with a script that shares none of the code.
- Neither a meteor's trail nor well-saturated stars set the stars' width, and a dark border doesn't
  lower the noise that's expected on a bright object.
- Lone hot pixels aren't measured as stars, on a glow or on bare sky, and stars on a nebula are.
- The vector filters agree with plain versions.
- Damaged headers and extreme pixel values don't crash it. Indexes and sums that the compiler can't
  prove safe are checked at run time.
- After a kill, a power cut or two runs at once, the folder is whole or isn't there.
