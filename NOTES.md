# Notes

## Open questions
- **Should color exposures be cleaned?** SPEC.md names no file format. The program reads monochrome
  FITS. It refuses RGB cubes and raw Bayer mosaics, whose pixel-sized pattern would pass for hits.
- **What if the exposure has too few stars to measure?** The program stops and asks for their width.
  It doesn't guess, since a wrong guess could remove the event itself.

## Rules that must always hold
1. Only masked pixels change. Every other byte of my file comes back as it was.
2. A flagged pixel is never used to fill another.
3. A spot as wide as my stars is never removed, however bright it is.
4. Every hit that touches one of my targets is in the report, with its exact number of pixels there.
5. The mask and the report agree: each masked pixel belongs to exactly one reported hit.
6. My exposure and my earlier results are never overwritten, and I never get half a set of results.
