# crclean

Removes particle hits from a single night-sky exposure, by finding marks that are too sharp to be
stars. It measures the noise and the stars from the exposure itself, so it needs no camera settings.

    stet build -o tmp/crclean
    cd tmp
    python3 ../test/field.py --demo    # writes field.fits, if you have no exposure at hand
    ./crclean field.fits results --target comet=300,280,40

That creates the folder `results`, with:
- `cleaned.fits`, which is your file with the hits filled in
- `mask.fits`, which has 1 for each pixel of a hit and 0 elsewhere
- `report.txt`, which has the summary that the command prints, and then a line for each hit

```
Image:      600 x 600 pixels, 0 blank
Sky:        270, with a noise of 17.1
Star FWHM:  2.88 pixels, from 156 stars
Threshold:  5 sigma
Masked:     1664 pixels in 246 hits

Target comet=300,280,40: 33 pixels in 6 hits
  hit 87: 2 pixels on the target, of 6 in all
  hit 93: 2 pixels on the target, of 2 in all
  hit 100: 18 pixels on the target, of 20 in all
  hit 103: 3 pixels on the target, of 3 in all
  hit 105: 1 pixel on the target, of 1 in all
  hit 110: 7 pixels on the target, of 7 in all
```

| Option | |
|-|-|
| `--target NAME=X,Y,RADIUS` | Marks a circle whose hits you want listed, and can be repeated. The center of the file's first pixel is 1,1, as in DS9. |
| `--fwhm PIXELS` | Gives the stars' width, from 1.2 to 100, in place of measuring it. A lower one removes less. |
| `--sigma N` | Sets how far above the noise a hit has to be. It's 5 by default. |

The exposure has to be a monochrome FITS image that hasn't been stretched, sharpened or resampled.
The exit code is 1 if it can't be read or cleaned, 2 for a wrong argument, and 3 if the folder can't
be created. A 61-megapixel frame takes just over a second on four cores, and 700 MB.

## How it decides
Vector filters work out each pixel's sharpness and its 3x3 median. A hit starts at a pixel that
stands out from both the noise and the fine structure around it, whose mark is narrower than the
stars, and whose light falls away on both sides faster than a star's can. It's traced through
neighbors that are as steep. Each of its pixels then takes the median of its nearest clean neighbors.

When in doubt, it leaves a pixel alone. So it misses a hit that's fainter than the star beneath it,
or as wide as a star, and **a hit that it misses isn't in a target's count**. On synthetic fields it
finds over 99% of the charge of thin tracks if the stars are 3 pixels wide or more, 95% at 2 pixels,
and about half at 1.2. Don't use it on sharper stars than that. Charge that has spread is harder
to find: 97% at 4 pixels, and half at 2. It hasn't been tried on a real camera's files.

## What's proved
- Cleaning changes no byte of the file but those of masked pixels. Finding where the pixels lie in
  the file is only tested.
- A pixel is only ever filled from an unmasked one, and only unmasked ones enter its median.
- However bright a pixel is, it's only masked if it or a pixel beside it is narrower than the stars,
  at half its height above the background. Measuring the stars and the background is only tested.
- Each masked pixel belongs to exactly one hit, and no other pixel does.
- Every hit that was found and has a pixel on a target is listed once, with its exact number of
  pixels there. Writing that list into the report, and the mask into its file, is only tested.
- The only thing that's written is the results folder, by a call that's never told to replace one.

## What's only tested
- Stars of any brightness are kept, saturated or not, and so are meteors, comets and asteroids.
- Hits are found and traced, and are filled to within the noise.
- The vector filters agree with plain versions.
- Damaged headers and extreme pixel values don't crash it.
- After a kill, a power cut or two runs at once, the folder is whole or isn't there.
