// These tests run the real main on a simulated machine.
import random
import server/scenarios {
  CommandResult, check_all_or_nothing, check_concurrent, read_file, read_file_bytes, run_command,
  write_file,
}
import ./image { Image, Shape }
import ./profile { Axis }
import ./scenes {
  Moon, Star, Tint, add, add_block, add_moon, add_sharper_in, add_soft_disk, add_star, add_tinted,
  camera_file, color_sky, empty_sky, expose, struck_field, struck_mosaic, weaken, weaken_part,
  with_low_noise,
}

// A small frame with no stars, and a hit at FITS position (4, 6).
fn starless(cards: List<(Text, Text)> = []) -> List<u8> {
  var image = expose(empty_sky(16, 16), 1)
  add(edit image, 3, 5, 900.0)
  camera_file(image, cards)
}

fn with_tool(scene: fn()) {
  scenarios.run(main, autostart: false, files: [("notes.txt", "clear skies\n")], () => {
    write_file("starless.fits", starless())
    scene()
  })
}

fn contents(name: Str) -> List<u8> { read_file_bytes(name) else panic("there's no such file") }

fn refusal(exit_code: u8, message: Str) -> CommandResult {
  CommandResult { exit_code, stderr: "crclean: {message}\n" }
}

test "the cleaned file, the mask and the report agree" with scenarios {
  with_tool(() => {
    original = camera_file(struck_field()) + "anything that follows the image".bytes
    write_file("in.fits", original)
    outcome = run_command("in.fits out --target comet=60,65,3 -t nova=17,17,5")
    expect outcome.exit_code == 0
    expect outcome.stdout.contains("Target comet=60,65,3: 3 pixels in 1 hit\n")
    expect outcome.stdout.ends_with("Target nova=17,17,5: no hits found\n")
    expect contents("out/report.txt").starts_with(outcome.stdout)
    expect contents("out/report.txt").ends_with("      2      65      65       5    2004\n")
    expect contents("in.fits") == original

    // Putting back the masked pixels restores the whole file.
    mask = fits.decode(contents("out/mask.fits")).image.pixels
    expect mask.count(flag => flag == 1.0) == 6
    var restored = contents("out/cleaned.fits")
    for index, flag in mask {
      if flag == 0.0 { continue }
      at = 2880 + 2 * index
      expect restored.load_be16(at) != original.load_be16(at)
      restored.store_be16(at, original.load_be16(at))
    }

    expect restored == original
  })
}

test "the options set the stars' width and the threshold" with scenarios {
  with_tool(() => {
    expect run_command("starless.fits a --fwhm 3").stdout.contains("1 pixel in 1 hit")
    expect run_command("starless.fits b --fwhm 3 --sigma 500").stdout.contains("0 pixels in 0 hits")
    expect contents("b/cleaned.fits") == starless()
  })
}

test "a run that's refused says why, and writes nothing" with scenarios {
  with_tool(() => {
    expect run_command("x out") == refusal(1, "\"x\": no such file or folder")
    expect run_command("notes.txt out")
      == refusal(1, "can't clean the exposure: it isn't a FITS file")
    expect run_command("starless.fits out") == refusal(
      1,
      "can't clean the exposure: fewer than 3 of its stars can be measured, so give --fwhm",
    )
    expect run_command("starless.fits out -t far=30,3,2")
      == refusal(2, "the target far=30,3,2 is outside the image")
    for wrong in ["--fwhm 1", "--fwhm nan", "--sigma 0", "-t 1,2,3"] {
      expect run_command("starless.fits out {wrong}").exit_code == 2
    }

    expect read_file("out/report.txt") is none
  })
}

test "neither the exposure nor earlier results are overwritten" with scenarios {
  with_tool(() => {
    expect run_command("starless.fits starless.fits --fwhm 3").exit_code == 3
    expect contents("starless.fits") == starless()

    expect run_command("starless.fits out --fwhm 3").exit_code == 0
    first = contents("out/report.txt")
    expect run_command("out/cleaned.fits out --fwhm 4")
      == refusal(3, "can't create out: it already exists")
    expect contents("out/report.txt") == first
  })
}

test "a folder is refused if it has other files, or if the one above it is missing" with scenarios {
  with_tool(() => {
    write_file("night/in.fits", starless())
    expect run_command("night/in.fits night --fwhm 3").exit_code == 3
    expect contents("night/in.fits") == starless()
    expect read_file("night/report.txt") is none

    expect run_command("starless.fits missing/out --fwhm 3").exit_code == 3
    expect read_file("missing/out/report.txt") is none
  })
}

test "whatever fails, there are all of the results or none" with scenarios {
  with_tool(() => check_all_or_nothing("starless.fits out --fwhm 3"))
}

test "two runs at once don't mix their results" with scenarios {
  with_tool(() => {
    check_concurrent("starless.fits out --fwhm 3", "starless.fits out --fwhm 3 --sigma 500", busy: [
      "busy",
    ])
  })
}

// A frame like a low-noise camera's: a sky of 39 to 41, with a nova at FITS position (24, 24).
fn nova_frame(peak: F64, fwhm: F64) -> Image {
  var image = Image.filled(Shape { width: 48, height: 48 }, 40.0)
  add_star(edit image, Star { x: 23.0, y: 23.0, peak, fwhm })
  with_low_noise(image)
}

// Expects the summary to end with `ending`, and nothing but what `draw` adds to be masked or
// changed.
fn expect_cleaning(scene: Image, options: Str, ending: Str, draw: fn(edit Image)) {
  var image = copy scene
  draw(edit image)
  with_tool(() => {
    write_file("frame.fits", camera_file(image))
    expect run_command("frame.fits out {options}").stdout.cut_text("Masked:     ").1 == ending

    mask = fits.decode(contents("out/mask.fits")).image.pixels
    cleaned = fits.decode(contents("out/cleaned.fits")).image.pixels
    for index, level in fits.decode(contents("frame.fits")).image.pixels {
      if image.pixels[index] == scene.pixels[index] {
        expect mask[index] == 0.0 and cleaned[index] == level
      }
    }
  })
}

const four_on_nova = """
  4 pixels in 1 hit

  Target nova=24,24,6: 4 pixels in 1 hit
    hit 1: 4 pixels on the target, of 4 in all

  """

test "a track that touches a brighter nova is reported" with scenarios {
  expect_cleaning(nova_frame(80.0, 3.0), "-t nova=24,24,6 --fwhm 3", four_on_nova, (edit image) => {
    add_block(edit image, 26, 23, 4, 1, 24.0)
  })
}

test "a track that runs down a column into a wider nova is reported" with scenarios {
  ending = """
    4 pixels in 1 hit

    Target nova=24,24,5: 2 pixels in 1 hit
      hit 1: 2 pixels on the target, of 4 in all

    """
  expect_cleaning(nova_frame(80.0, 4.0), "-t nova=24,24,5 --fwhm 4", ending, (edit image) => {
    add_block(edit image, 23, 16, 1, 4, 24.0)
  })
}

test "a track right through a nova is two hits" with scenarios {
  ending = """
    10 pixels in 2 hits

    Target nova=24,24,4: 6 pixels in 2 hits
      hit 1: 3 pixels on the target, of 5 in all
      hit 2: 3 pixels on the target, of 5 in all

    """
  expect_cleaning(nova_frame(64.0, 3.0), "-t nova=24,24,4 --fwhm 3", ending, (edit image) => {
    add_block(edit image, 17, 23, 13, 1, 18.0)
  })
}

test "a track on a nova is reported when the stars are measured" with scenarios {
  var scene = nova_frame(80.0, 3.0)
  for (x, y, peak) in [(8.0, 8.0, 70.0), (38.0, 9.0, 60.0), (9.0, 38.0, 65.0), (38.0, 37.0, 75.0)] {
    add_star(edit scene, Star { x, y, peak, fwhm: 3.0 })
  }

  ending = """
    3 pixels in 1 hit

    Target nova=24,24,6: 3 pixels in 1 hit
      hit 1: 3 pixels on the target, of 3 in all

    Target check=9,9,6: no hits found

    """
  expect_cleaning(scene, "-t nova=24,24,6 -t check=9,9,6", ending, (edit image) => {
    add_block(edit image, 26, 23, 3, 1, 24.0)
  })
}

test "a nova with no track has no hits" with scenarios {
  ending = "0 pixels in 0 hits\n\nTarget nova=24,24,6: no hits found\n"
  expect_cleaning(nova_frame(80.0, 3.0), "-t nova=24,24,6 --fwhm 3", ending, (edit _image) => {})
}

test "a disk is kept while a track on a nova is reported" with scenarios {
  var scene = nova_frame(80.0, 3.0)
  for row, width in [1, 3, 5, 3, 1] {
    add_block(edit scene, 9 - width / 2, 35 + row, width, 1, 70.0)
  }

  ending = "{four_on_nova}\nTarget disk=10,38,5: no hits found\n"
  expect_cleaning(scene, "-t nova=24,24,6 -t disk=10,38,5 --fwhm 3", ending, (edit image) => {
    add_block(edit image, 26, 23, 4, 1, 24.0)
  })
}

// A sky of 43 to 45 over a bias of 32. The weak lines start at the 24th, as FITS counts.
fn weak_frame(novas: [Star], axis: Axis = :column, count: Int = 1, share: F64 = 0.3) -> Image {
  var image = Image.filled(Shape { width: 48, height: 48 }, 44.0)
  for nova in novas { add_star(edit image, nova) }
  for line in 23..23 + count { weaken(edit image, axis, line, share, bias: 32.0) }
  with_low_noise(image)
}

test "a nova that a weak column, row or band cuts has no hits" with scenarios {
  (x, y, fwhm, axis, count, share) = each(
    (23.0, 23.0, 4.0, Axis.column, 1, 0.3),
    (23.0, 23.5, 3.0, Axis.row, 1, 0.3),
    (23.5, 23.0, 3.0, Axis.column, 2, 0.1),
    (24.0, 23.0, 5.0, Axis.column, 1, 0.3),
  )

  scene = weak_frame([Star { x, y, peak: 80.0, fwhm }], axis, count, share)
  ending = "0 pixels in 0 hits\n\nTarget nova=24,24,6: no hits found\n"
  expect_cleaning(scene, "-t nova=24,24,6 --fwhm {fwhm}", ending, (edit _image) => {})
}

// One runs up to the weak column, and the other runs parallel to it.
fn add_two_tracks(edit image: Image) {
  add_block(edit image, 18, 8, 5, 1, 40.0)
  add_block(edit image, 27, 35, 1, 6, 40.0)
}

const three_on_sky = """
  Target sky=24,9,3: 3 pixels in 1 hit
    hit 1: 3 pixels on the target, of 5 in all

  """

test "tracks are reported while a nova on a weak column is kept" with scenarios {
  scene = weak_frame([Star { x: 23.3, y: 23.0, peak: 80.0, fwhm: 4.0 }])
  ending = "11 pixels in 2 hits\n\nTarget nova=24,24,6: no hits found\n\n{three_on_sky}"
  expect_cleaning(scene, "-t nova=24,24,6 -t sky=24,9,3 --fwhm 4", ending, add_two_tracks)
}

test "a weak column adds nothing to the report of the tracks near it" with scenarios {
  ending = "11 pixels in 2 hits\n\n{three_on_sky}"
  expect_cleaning(weak_frame([]), "-t sky=24,9,3 --fwhm 3", ending, add_two_tracks)
}

test "a hit beside a weak column is filled with sky" with scenarios {
  var image = weak_frame([], share: 0.25)
  add_block(edit image, 15, 19, 8, 2, 70.0)
  with_tool(() => {
    write_file("frame.fits", camera_file(image))
    outcome = run_command("frame.fits out --fwhm 4")
    expect outcome.stdout.ends_with("Masked:     16 pixels in 1 hit\n")

    mask = fits.decode(contents("out/mask.fits")).image.pixels
    for index, level in fits.decode(contents("out/cleaned.fits")).image.pixels {
      is_hit = image.pixels[index] > 100.0
      expect (mask[index] == 1.0) == is_hit
      expect if is_hit { 43.0 <= level <= 45.0 } else { level == image.pixels[index] }
    }
  })
}

// A nova on column 24, which is weak from one row to another. These are as FITS counts.
fn partly_weak_frame(nova_row: Int, first_row: Int, last_row: Int) -> Image {
  var image = Image.filled(Shape { width: 48, height: 256 }, 44.0)
  add_star(edit image, Star { x: 23.0, y: F64(nova_row - 1), peak: 80.0, fwhm: 4.0 })
  weaken_part(edit image, :column, 23, first_row - 1, last_row, 0.25, bias: 32.0)
  with_low_noise(image)
}

test "a nova is kept on a column that's weak for part of its length" with scenarios {
  ending = "0 pixels in 0 hits\n\nTarget nova=24,128,6: no hits found\n"
  scene = partly_weak_frame(128, 85, 172)
  expect_cleaning(scene, "-t nova=24,128,6 --fwhm 4", ending, (edit _image) => {})
}

test "a nova is kept on a column that's weak from near the frame's edge" with scenarios {
  ending = "8 pixels in 1 hit\n\nTarget nova=24,236,6: no hits found\n"
  scene = partly_weak_frame(236, 217, 256)
  expect_cleaning(scene, "-t nova=24,236,6 --fwhm 4", ending, (edit image) => {
    add_block(edit image, 29, 39, 8, 1, 40.0)
  })
}

test "a mosaic of no known pattern needs --bayer, which takes no other" with scenarios {
  with_tool(() => {
    write_file("valid.fits", starless([("BAYERPAT", "'VALID'")]))
    expect run_command("valid.fits out --fwhm 4") == refusal(
      1,
      "can't clean the exposure: its header doesn't give one known color pattern, so give --bayer",
    )

    outcome = run_command("valid.fits out --fwhm 4 --bayer RGBG")
    expect outcome.exit_code == 2 and outcome.stderr.contains("--bayer")
    expect read_file("out/report.txt") is none
  })
}

test "with --bayer none, a frame is cleaned as if its header marked no mosaic" with scenarios {
  with_tool(() => {
    write_file("binned.fits", starless([("BAYERPAT", each("'RGGB'", "'VALID'"))]))
    expect run_command("binned.fits a --fwhm 4 --bayer none")
      == run_command("starless.fits b --fwhm 4")
    expect contents("a/mask.fits") == contents("b/mask.fits")
    expect contents("a/cleaned.fits")[2880..] == contents("b/cleaned.fits")[2880..]
  })
}

test "a mosaic is refused if --fwhm is under 2.4" with scenarios {
  with_tool(() => {
    write_file("raw.fits", starless([("BAYERPAT", "'RGGB'")]))
    expect run_command("raw.fits out --fwhm 2.3") == refusal(
      1,
      "can't clean the exposure: at under 2.4 pixels wide, the stars are too sharp for a mosaic",
    )
    expect read_file("out/report.txt") is none
    expect run_command("raw.fits out --fwhm 2.4").exit_code == 0
  })
}

test "a refused mosaic's stars could be hits, so another --fwhm is suggested" with scenarios {
  var image = struck_mosaic(4.0)
  for k in 0..22 {
    (x, y) = (F64(4 + k % 11 * 8), F64(3 + k / 11 * 30))
    add_star(edit image, Star { x, y, peak: 2000.0, fwhm: 1.4 })
  }

  with_tool(() => {
    write_file("raw.fits", camera_file(image))
    outcome = run_command("raw.fits out --bayer rggb")
    expect outcome.exit_code == 1
    expect outcome.stderr.ends_with("too sharp for a mosaic, but if they're hits, try --fwhm 4.0\n")
  })
}

// A low-noise color camera's frame, with one star. Each sky varies by one either way.
fn color_frame(take image: Image, tint: Tint, star: Star) -> Image {
  add_tinted(edit image, tint, (edit light) => add_star(edit light, star))
  with_low_noise(image)
}

// What the summary says of the sky, if the pixels at one place in the cell are cleaned alone.
fn sky_of_quarter(frame: Image, place: Int) -> Text {
  shape = Shape {
    width: (frame.shape.width - place % 2).ceil_div(2),
    height: (frame.shape.height - place / 2).ceil_div(2),
  }

  pixels = List
    .filled_by(frame.pixels.size, index => index)
    .filter(index => frame.shape.place(index) == place)
    .map(index => frame.pixels[index])
  write_file("quarter.fits", camera_file(Image { shape, pixels }))
  run_command("quarter.fits out{place} --fwhm 2").stdout.lines()[1].trim_prefix("Sky:").trim()
}

data MosaicCase {
  scene: Image,
  hits: List<(Int, Int)>,  // as FITS counts
  left_alone: List<(Int, Int)> = [],
  cards: List<(Text, Text)> = [],
  options: Text,
  color: Text,
  sky_places: [Int; 4],  // where R, G1, G2 and B are in the cell
  ending: Text,
}

// Expects the whole summary, and that just the hits are masked and changed.
fn MosaicCase.check(self) {
  var image = copy @scene
  for (x, y) in @hits + @left_alone { add(edit image, x - 1, y - 1, 65.0) }
  with_tool(() => {
    write_file("frame.fits", camera_file(image, @cards))
    skies = @sky_places.map(place => sky_of_quarter(image, place))
    stdout = """
      Image:      {image.shape.width} x {image.shape.height} pixels, 0 blank
      Color:      {@color}
      Sky R:      {skies[0]}
      Sky G1:     {skies[1]}
      Sky G2:     {skies[2]}
      Sky B:      {skies[3]}
      {@ending}

      """
    expect run_command("frame.fits out {@options}") == CommandResult { exit_code: 0, stdout }

    mask = fits.decode(contents("out/mask.fits")).image.pixels
    cleaned = fits.decode(contents("out/cleaned.fits")).image.pixels
    for index, level in fits.decode(contents("frame.fits")).image.pixels {
      (x, y) = image.shape.position(index)
      is_hit = @hits.has((x + 1, y + 1))
      expect (mask[index] == 1.0) == is_hit and (cleaned[index] != level) == is_hit
    }
  })
}

test "a red nova is kept, and a track's pixels are divided by the pattern" with scenarios {
  nova = Star { x: 48.0, y: 48.0, peak: 75.0, fwhm: 5.0 }
  from_header = MosaicCase {
    scene: color_frame(color_sky(96, 96, [44.0, 52.0, 54.0, 41.0]), [1.0, 0.0, 0.0, 0.0], nova),
    hits: List.filled_by(8, step => (20 + step, 15)),
    cards: [("BAYERPAT", "'RGGB'")],
    options: "-t nova=49,49,8 -t sky=23,15,2 --fwhm 5",
    color: "RGGB mosaic, from the header",
    sky_places: [0, 1, 2, 3],
    ending: """
      Star FWHM:  5.00 pixels, as given
      Threshold:  5 sigma
      Masked:     8 pixels in 1 hit

      Target nova=49,49,8: no hits found

      Target sky=23,15,2: 5 pixels in 1 hit
        hit 1: 5 pixels on the target, of 8 in all
        by color: 3 red, 2 green, 0 blue
      """,
  }

  overridden = MosaicCase {
    ..from_header,
    cards: [("BAYERPAT", "'VALID'"), ("XBAYROFF", "1")],
    options: "{from_header.options} --bayer BGGR",
    color: "BGGR mosaic, as given",
    sky_places: [3, 2, 1, 0],
    ending: from_header.ending.replace("3 red, 2 green, 0 blue", "0 red, 2 green, 3 blue"),
  }

  if each(false, true) { overridden.check() } else { from_header.check() }
}

test "a green comet is kept in a mosaic with odd sides and no cards" with scenarios {
  comet = Star { x: 39.3, y: 59.0, peak: 65.0, fwhm: 4.0 }
  MosaicCase {
    scene: color_frame(color_sky(95, 97, [54.0, 41.0, 44.0, 52.0]), [1.0, 0.0, 0.0, 1.0], comet),
    hits: List.filled_by(6, step => (60 + step, 10 + step)) + [(70, 13)],
    options: "-t comet=40,60,6 -t sky=67,14,4 --fwhm 4 --bayer gbrg",
    color: "GBRG mosaic, as given",
    sky_places: [2, 3, 0, 1],
    ending: """
      Star FWHM:  4.00 pixels, as given
      Threshold:  5 sigma
      Masked:     7 pixels in 2 hits

      Target comet=40,60,6: no hits found

      Target sky=67,14,4: 4 pixels in 2 hits
        hit 1: 3 pixels on the target, of 6 in all
        hit 2: 1 pixel on the target, of 1 in all
        by color: 0 red, 3 green, 1 blue
      """,
  }.check()
}

test "a nova on a weak column is kept in a mosaic whose pattern is offset" with scenarios {
  nova = Star { x: 39.0, y: 39.0, peak: 75.0, fwhm: 6.0 }
  var scene = color_frame(color_sky(96, 96, [52.0, 44.0, 41.0, 54.0]), [0.6, 0.2, 1.0, 0.6], nova)
  weaken(edit scene, :column, 39, 0.3, bias: 32.0)
  MosaicCase {
    scene,
    hits: List.filled_by(6, step => (70, 70 + step)),
    cards: [
      ("BAYERPAT", "'RGGB'"),
      ("XBAYROFF", "1"),
      ("YBAYROFF", "2"),
      ("ROWORDER", "'BOTTOM-UP'"),
    ],
    options: "-t nova=40,40,9 -t sky=70,70,2 --fwhm 6",
    color: "GRBG mosaic, from the header",
    sky_places: [1, 0, 3, 2],
    ending: """
      Star FWHM:  6.00 pixels, as given
      Threshold:  5 sigma
      Masked:     6 pixels in 1 hit

      Target nova=40,40,9: no hits found

      Target sky=70,70,2: 3 pixels in 1 hit
        hit 1: 3 pixels on the target, of 6 in all
        by color: 1 red, 2 green, 0 blue
      """,
  }.check()
}

// Expects the summary from the stars' width on, and that just what `draw` adds is masked.
fn expect_measuring(
  scene: Image,
  cards: List<(Text, Text)>,
  options: Str,
  ending: Str,
  draw: fn(edit Image),
) {
  var image = copy scene
  draw(edit image)
  with_tool(() => {
    write_file("frame.fits", camera_file(image, cards))
    expect run_command("frame.fits out {options}").stdout.cut_text("Star FWHM:  ").1 == ending

    mask = fits.decode(contents("out/mask.fits")).image.pixels
    for index, level in fits.decode(contents("out/cleaned.fits")).image.pixels {
      is_hit = image.pixels[index] != scene.pixels[index]
      expect (mask[index] == 1.0) == is_hit and (level != image.pixels[index]) == is_hit
    }
  })
}

const rggb: List<(Text, Text)> = [("BAYERPAT", "'RGGB'")]

test "hot pixels on a nebula aren't measured as stars" with scenarios {
  var scene = Image.filled(Shape { width: 128, height: 192 }, 0.0)
  add_soft_disk(edit scene, 63.0, 127.0, 24.0, 3.0, 25.0)
  for edit pixel in scene.pixels { pixel += 44.0 }
  scene = with_low_noise(scene)

  // The stars have no noise, so that they measure just what the ticket's do.
  for x in [20, 48, 76, 104] {
    for k in 0..25 {
      scene.pixels[scene.shape.index(x - 2 + k % 5, 18 + k / 5)] = 44.0
    }

    add_star(edit scene, Star { x: F64(x), y: 20.0, peak: 76.0, fwhm: 4.0 })
  }

  for edit pixel in scene.pixels { pixel = pixel.round() }
  ending = """
    4.00 pixels, from 4 stars
    Threshold:  5 sigma
    Masked:     17 pixels in 10 hits

    Target sky=44,50,6: 8 pixels in 1 hit
      hit 1: 8 pixels on the target, of 8 in all

    """
  (cards, colors) = each((rggb, "  by color: 0 red, 4 green, 4 blue\n"), ([], ""))
  expect_measuring(scene, cards, "-t sky=44,50,6", ending + colors, (edit image) => {
    add_block(edit image, 39, 49, 8, 1, 40.0)
    for k in 0..9 { add(edit image, 52 + k % 3 * 11, 116 + k / 3 * 11, 55.0) }
  })
}

test "stars that are sharpest in red or in blue keep their cores" with scenarios {
  (place, nova) = each((0, "nova=47,21,8"), (3, "nova=48,22,8"))
  var scene = with_low_noise(Image.filled(Shape { width: 96, height: 96 }, 8256.0))
  for (column, row) in [(20, 20), (46, 20), (72, 20), (20, 72), (46, 72)] {
    star = Star { x: F64(column + place % 2), y: F64(row + place / 2), peak: 2048.0, fwhm: 5.0 }
    add_sharper_in(edit scene, [place], star, Star { ..star, peak: 5348.0, fwhm: 3.0 })
  }

  for edit pixel in scene.pixels { pixel = pixel.round() }
  ending = """
    3.00 pixels, from 5 stars
    Threshold:  5 sigma
    Masked:     0 pixels in 0 hits

    Target {nova}: no hits found

    """
  expect_measuring(scene, rggb, "-t {nova}", ending, (edit _image) => {})
}

test "a track is found 11 pixels from the Moon's limb" with scenarios {
  var scene = Image.filled(Shape { width: 192, height: 128 }, 44.0), rng = random.new(2)
  add_moon(edit scene, edit rng, Moon {
    x: 9.0,
    y: 31.0,
    radius: 42.0,
    light: 56.0,
    texture: 0.125,
  })

  ending = """
    16 pixels in 1 hit

    Target star=63,32,10: 16 pixels in 1 hit
      hit 1: 16 pixels on the target, of 16 in all

    """
  expect_cleaning(with_low_noise(scene), "-t star=63,32,10 --fwhm 4", ending, (edit image) => {
    for k, light in [33, 24, 28, 33, 36, 35, 25, 20, 21, 17, 23, 31, 33, 31, 26, 28] {
      add(edit image, 62, 23 + k, F64(light))
    }
  })
}

// These positions are as FITS counts.
const long_track: List<(Int, Int)> = List.filled_by(8, step => (20 + step, 20))
const short_track: List<(Int, Int)> = [(40, 12), (41, 13), (42, 14)]
const specks: List<(Int, Int)> = [(10, 6), (30, 8), (31, 9), (8, 40)]

const checksum: List<(Text, Text)> = [("CHECKSUM", "'9aEaAZCY9aCaAYCY'")]

data SmallHitsCase {
  masked: List<(Int, Int)>,
  left_alone: List<(Int, Int)> = [],
  cards: List<(Text, Text)> = [],
  options: Text,
  ending: Text,
}

// Expects the end of the summary, and that just the masked pixels' bytes change.
fn SmallHitsCase.check(self) {
  var image = Image.filled(Shape { width: 48, height: 48 }, 52.0)
  image = color_frame(image, [1.0; 4], Star { x: 29.0, y: 35.0, peak: 65.0, fwhm: 4.0 })
  for (x, y) in @masked + @left_alone { add(edit image, x - 1, y - 1, 65.0) }
  with_tool(() => {
    original = camera_file(image, @cards)
    write_file("frame.fits", original)
    outcome = run_command("frame.fits out --fwhm 4 {@options}")
    expect outcome.exit_code == 0 and outcome.stdout.cut_text("5 sigma\n").1 == "{@ending}\n"

    var restored = contents("out/cleaned.fits")
    for index, flag in fits.decode(contents("out/mask.fits")).image.pixels {
      (x, y) = image.shape.position(index)
      expect (flag == 1.0) == @masked.has((x + 1, y + 1))
      if flag == 0.0 { continue }

      at = 2880 + 2 * index
      expect restored.load_be16(at) != original.load_be16(at)
      restored.store_be16(at, original.load_be16(at))
    }

    expect restored == original
  })
}

test "hits of under --min-pixels are left alone, and the rest are renumbered" with scenarios {
  SmallHitsCase {
    masked: short_track + long_track,
    left_alone: specks,
    options: "-t nova=30,36,6 -t sky=18,20,3 --min-pixels 3",
    ending: """
      Masked:     11 pixels in 2 hits
      Left alone: 4 pixels in 3 hits of under 3 pixels

      Target nova=30,36,6: no hits found

      Target sky=18,20,3: 2 pixels in 1 hit
        hit 2: 2 pixels on the target, of 8 in all
      """,
  }.check()
}

test "--min-pixels 1 is the same as none" with scenarios {
  SmallHitsCase {
    masked: short_track + long_track + specks,
    options: "-t nova=30,36,6 -t sky=18,20,3" + each(" --min-pixels 1", ""),
    ending: """
      Masked:     15 pixels in 5 hits

      Target nova=30,36,6: no hits found

      Target sky=18,20,3: 2 pixels in 1 hit
        hit 4: 2 pixels on the target, of 8 in all
      """,
  }.check()
}

test "if every hit is left alone, the file and its checksum stay as they were" with scenarios {
  min_pixels = each(9, 1000)
  SmallHitsCase {
    masked: [],
    left_alone: short_track + long_track + specks,
    cards: checksum,
    options: "--min-pixels {min_pixels}",
    ending: """
      Masked:     0 pixels in 0 hits
      Left alone: 15 pixels in 5 hits of under {min_pixels} pixels
      """,
  }.check()
}

test "a hit of just --min-pixels is masked, and the summary says that none is left" with scenarios {
  SmallHitsCase {
    masked: long_track,
    cards: checksum,
    options: "--min-pixels 8",
    ending: """
      Masked:     8 pixels in 1 hit
      Left alone: 0 pixels in 0 hits of under 8 pixels
      Warning:    the header's checksum is the original's, and no longer matches
      """,
  }.check()
}

test "a hot pixel on a nova is left alone, but is reported" with scenarios {
  SmallHitsCase {
    masked: long_track,
    left_alone: [(35, 36)],
    options: "-t nova=30,36,6 --min-pixels 2",
    ending: """
      Masked:     8 pixels in 1 hit
      Left alone: 1 pixel in 1 hit of under 2 pixels

      Target nova=30,36,6: 1 pixel in 1 hit
        left alone at 35,36: 1 pixel on the target, of 1 in all
      """,
  }.check()
}

test "a mosaic's hit is sized by the pixels that touch, whatever their colors" with scenarios {
  star = Star { x: 48.0, y: 59.0, peak: 65.0, fwhm: 4.0 }
  MosaicCase {
    scene: color_frame(color_sky(96, 96, [44.0, 52.0, 54.0, 41.0]), [0.4, 0.2, 1.0, 1.0], star),
    hits: long_track + [(60, 10), (61, 10)],
    left_alone: [(11, 7), (70, 40), (72, 40)],
    cards: [("BAYERPAT", "'RGGB'")],
    options: "-t sky=23,20,2 --fwhm 4 --min-pixels 2",
    color: "RGGB mosaic, from the header",
    sky_places: [0, 1, 2, 3],
    ending: """
      Star FWHM:  4.00 pixels, as given
      Threshold:  5 sigma
      Masked:     10 pixels in 2 hits
      Left alone: 3 pixels in 3 hits of under 2 pixels

      Target sky=23,20,2: 5 pixels in 1 hit
        hit 2: 5 pixels on the target, of 8 in all
        by color: 0 red, 3 green, 2 blue
      """,
  }.check()
}

test "--min-pixels has to be a whole number from 1 to 1000" with scenarios {
  with_tool(() => {
    for wrong in ["0", "2.5", "1001", "-1", "two", "99999999999999999999"] {
      outcome = run_command("starless.fits out --fwhm 4 --min-pixels {wrong}")
      expect outcome.exit_code == 2 and outcome.stdout == ""
      expect outcome.stderr.contains("--min-pixels")
    }

    expect read_file("out/report.txt") is none
  })
}
