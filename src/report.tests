import ./scenes { Star, add_star, camera_file, struck_field, struck_mosaic }

fn target(text: Str) -> Target { Target.read(text) else panic("that's a target") }

test "the report has the measures, each target and each hit" {
  settings = Settings {
    threshold: 5.0,
    targets: [target("comet=60,65,3"), target("nova=17,17,5"), target("all=48,48,99")],
  }

  var file = camera_file(struck_field())
  findings = cleaner.clean(edit file, settings)
  expect summary(findings, settings) == """
    Image:      96 x 96 pixels, 0 blank
    Sky:        101, with a noise of 10.6
    Star FWHM:  2.98 pixels, from 9 stars
    Threshold:  5 sigma
    Masked:     6 pixels in 2 hits

    Target comet=60,65,3: 3 pixels in 1 hit
      hit 2: 3 pixels on the target, of 5 in all

    Target nova=17,17,5: no hits found

    Target all=48,48,99: 6 pixels in 2 hits
      hit 1: 1 pixel on the target, of 1 in all
      hit 2: 5 pixels on the target, of 5 in all

    """

  expect hit_list(findings).lines() == [
    "    hit       x       y  pixels    peak",
    "      1      33      11       1     900",
    "      2      65      65       5    2004",
  ]
}

test "a hit that's left alone has no number or row, but is still reported on a target" {
  targets = [target("hot=33,11,1"), target("all=48,48,99")]
  settings = Settings { threshold: 5.0, targets, min_pixels: 2 }
  var file = camera_file(struck_field())
  findings = cleaner.clean(edit file, settings)
  expect summary(findings, settings).ends_with("""

    Target hot=33,11,1: 1 pixel in 1 hit
      left alone at 33,11: 1 pixel on the target, of 1 in all

    Target all=48,48,99: 6 pixels in 2 hits
      hit 1: 5 pixels on the target, of 5 in all
      left alone at 33,11: 1 pixel on the target, of 1 in all

    """)

  expect hit_list(findings).lines()[1..] == ["      1      65      65       5    2004"]
}

test "a mosaic's target counts the colors of a hit that's left alone" {
  settings = Settings { threshold: 5.0, targets: [target("end=61,65,0.5")], min_pixels: 11 }
  var image = struck_mosaic(4.0)
  scenes.add(edit image, 63, 65, 500.0)
  var file = camera_file(image, [("BAYERPAT", "'RGGB'")])
  expect summary(cleaner.clean(edit file, settings), settings).ends_with("""
    Target end=61,65,0.5: 3 pixels in 1 hit
      left alone at 64,66: 3 pixels on the target, of 10 in all
      by color: 1 red, 2 green, 0 blue

    """)
}

test "it warns of a clipped sky and a stale checksum" {
  var image = struck_field()
  for edit level in image.pixels { level -= 105.0 }
  var file = camera_file(image, [("DATASUM", "'1'")])
  settings = Settings { fwhm: 3.0, threshold: 5.0 }
  text = summary(cleaner.clean(edit file, settings), settings)
  expect text.contains("3.00 pixels, as given")
  expect text.contains("the sky is clipped")
  expect text.contains("checksum")
}

test "it warns once if the sky is clipped in any of a mosaic's colors" {
  clipped = each([0, 0], [3, 3], [1, 2])
  var image = struck_mosaic(4.0)
  for index, edit level in image.pixels {
    if clipped.has(image.shape.place(index)) { level -= 240.0 }
  }

  var file = camera_file(image, [("BAYERPAT", "'RGGB'")])
  settings = Settings { fwhm: 4.0, threshold: 5.0 }
  expect summary(cleaner.clean(edit file, settings), settings).count("the sky is clipped") == 1
}

test "spots that could be stars or hits are kept, with a warning" {
  var image = struck_field()
  for k in 0..22 {
    add_star(edit image, Star {
      x: F64(4 + k % 11 * 8),
      y: F64(3 + k / 11 * 30),
      peak: 2000.0,
      fwhm: 1.3,
    })
  }

  var file = camera_file(image)
  settings = Settings { threshold: 5.0 }
  findings = cleaner.clean(edit file, settings)
  expect not findings.mask[image.shape.index(4, 3)]
  expect summary(findings, settings).contains("could be hits, and if so, try --fwhm 3.0")

  file = camera_file(image)
  expect cleaner.clean(edit file, Settings { ..settings, fwhm: 3.0 }).hits.size == 24
}

expect [0.0, 1234.56, -12.345, 0.00012345].map(rounded) == ["0", "1235", "-12.3", "0.000123"]
