// Judges a mosaic's pixel among those of its own quarter. A star may shine in one color alone, so
// the darkness of the others is never held against it. Indexes here are those of the whole frame.
part colored_spots

import ./image { Place, blank, place_at, places }
import ./judge { Evidence, Judge, Patch, Verdict }
import ./mosaic { Mosaic }
import ./profile { Axis }
import ./stars { Fwhm }

pub data ColorJudge {
  mosaic: read Mosaic,
  quarter_fwhm: Fwhm,  // in a quarter's pixels, so it's half of the stars' width
}

pub fn ColorJudge.of_quarter(self, place: Place) -> Judge {
  Judge { plane: @mosaic.quarters[place], fwhm: @quarter_fwhm }
}

fn ColorJudge.of_pixel(self, index: Size) -> Judge { @of_quarter(@mosaic.shape.place(index)) }

pub spec fn ColorJudge.is_steep(self, index: Size) -> Bool {
  opaque
  @of_pixel(index).is_steep(@mosaic.quarter_index(index))
}

pub spec fn ColorJudge.is_narrow_and_steep(self, index: Size) -> Bool {
  opaque
  @of_pixel(index).is_narrow_and_steep(@mosaic.quarter_index(index))
}

pub fn ColorJudge.verdict(self, index: Size, evidence: Evidence) -> Verdict {
  claim if result is not :focused { @is_steep(index) }
  claim if result is :narrow { @is_narrow_and_steep(index) }

  verdict = @of_pixel(index).verdict(@mosaic.quarter_index(index), evidence)
  if verdict is :focused or @is_in_wide_spot(index) { :focused } else { verdict }
}
