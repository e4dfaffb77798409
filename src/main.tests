// These tests run the real main on a simulated machine. Every position in them counts from 1, as
// the command's own do.
import random
import server/scenarios {
  CommandResult, check_all_or_nothing, check_concurrent, read_file, read_file_bytes, run_command,
  write_file,
}
import ./header
import ./image { Image, Shape, Side }
import ./profile { Axis }
import ./scenes {
  Moon, Star, Tint, add, add_moon, add_sharper_in, add_soft_disk, add_star, add_tinted, camera_file,
  color_sky, empty_sky, expose, positions_where, struck_field, struck_mosaic, weaken_part,
  with_low_noise,
}

type Position = (Int, Int)

fn block(left: Int, top: Int, width: Int, height: Int) -> List<Position> {
  List.filled_by(width * height, k => (left + k % width, top + k / width))
}

// The helpers in scenes.tests count from 0, so they're called through these.
fn from_zero(x: F64, y: F64) -> (F64, F64) { (x - 1.0, y - 1.0) }

fn struck(take image: Image, pixels: [Position], charge: F64 = 65.0) -> Image {
  for (x, y) in pixels { add(edit image, x - 1, y - 1, charge) }
  image
}

fn with_star(take image: Image, star: Star, tint: Tint = [1.0; 4]) -> Image {
  (x, y) = from_zero(star.x, star.y)
  add_tinted(edit image, tint, (edit light) => add_star(edit light, Star { ..star, x, y }))
  image
}

// The line is weak from its pixel `first` to its pixel `last`. With no light, those read 32.
fn weakened(take image: Image, axis: Axis, line: Int, share: F64, first: Int, last: Int) -> Image {
  weaken_part(edit image, axis, line - 1, first - 1, last, share, bias: 32.0)
  image
}

fn flat_sky(width: Side, height: Side, level: F32 = 44.0) -> Image {
  Image.filled(Shape { width, height }, level)
}

const rggb: List<(Text, Text)> = [("BAYERPAT", "'RGGB'")]

// A small frame with one hit and no stars.
fn starless(cards: List<(Text, Text)> = []) -> List<u8> {
  camera_file(struck(expose(empty_sky(16, 16), 1), [(4, 6)], 900.0), cards)
}

fn with_tool(scene: fn()) {
  scenarios.run(main, autostart: false, files: [("notes.txt", "clear skies\n")], () => {
    write_file("starless.fits", starless())
    scene()
  })
}

fn contents(name: Str) -> List<u8> { read_file_bytes(name) else panic("there's no such file") }

fn refusal(exit_code: u8, message: Str) -> CommandResult {
  CommandResult { exit_code, stderr: "crclean: {message}\n" }
}

// A run that succeeds, and all that's expected of it.
data Cleaning {
  file: List<u8>,
  start: Size = 2880,  // where the image's 16-bit samples begin
  blanks: Size = 0,
  options: Text,
  sky: Sky = :monochrome,
  stars: Text,  // what the summary says of their width
  sigma: Int = 5,
  ending: Text,  // the summary, from what it says was masked
  masked: List<Position> = [],
  fill: (F32, F32) = (43.0, 45.0),  // the lowest and the highest level that those may be given
}

type Sky =
  | monochrome
  | mosaic(color: Text, places: [Int; 4])  // where R, G1, G2 and B are in the cell

const rggb_sky = Sky.mosaic("RGGB mosaic, from the header", [0, 1, 2, 3])

fn Cleaning.check(self) { with_tool(() => @run_and_check()) }

// Cleans frame.fits into the folder out, inside `with_tool`.
fn Cleaning.run_and_check(self) {
  write_file("frame.fits", @file)
  frame = fits.decode(@file).image
  outcome = run_command("frame.fits out {@options}")
  expect outcome == CommandResult { exit_code: 0, stdout: @summary(frame) }
  expect contents("out/report.txt").starts_with(outcome.stdout)
  expect contents("frame.fits") == @file

  mask = fits.decode(contents("out/mask.fits")).image
  expect mask.shape == frame.shape and mask.pixels.all(flag => flag == 0.0 or flag == 1.0)
  masked = positions_where(mask, index => mask.pixels[index] == 1.0).map(((x, y)) => (x + 1, y + 1))
  expect masked.sorted() == @masked.sorted()

  // Each masked pixel is filled, and putting them back restores the whole file.
  var restored = contents("out/cleaned.fits")
  cleaned = fits.decode(restored).image
  for (x, y) in @masked {
    index = frame.shape.index(x - 1, y - 1)
    expect cleaned.pixels[index] != frame.pixels[index]
    expect @fill.0 <= cleaned.pixels[index] <= @fill.1
    restored.store_be16(@start + 2 * index, @file.load_be16(@start + 2 * index))
  }

  expect restored == @file
}

fn Cleaning.summary(self, frame: Image) -> Text {
  """
    Image:      {frame.shape.width} x {frame.shape.height} pixels, {@blanks} blank
    {@sky.lines(frame)}
    Star FWHM:  {@stars}
    Threshold:  {@sigma} sigma
    Masked:     {@ending}

    """
}

fn Sky.lines(self, frame: Image) -> Text {
  :mosaic(color, places) = self else return "Sky:        {sky_alone(frame, "whole")}"
  skies = places.map(place => sky_alone(quarter_of(frame, place), "quarter{place}"))
  """
    Color:      {color}
    Sky R:      {skies[0]}
    Sky G1:     {skies[1]}
    Sky G2:     {skies[2]}
    Sky B:      {skies[3]}
    """
}

// What the summary says of the sky, if these pixels are cleaned by themselves as monochrome.
fn sky_alone(image: Image, name: Str) -> Text {
  write_file("{name}.fits", camera_file(image))
  run_command("{name}.fits {name} --fwhm 2").stdout.lines()[1].trim_prefix("Sky:").trim()
}

fn quarter_of(frame: Image, place: Int) -> Image {
  shape = Shape {
    width: (frame.shape.width - place % 2).ceil_div(2),
    height: (frame.shape.height - place / 2).ceil_div(2),
  }

  pixels = List
    .filled_by(frame.pixels.size, index => index)
    .filter(index => frame.shape.place(index) == place)
    .map(index => frame.pixels[index])
  Image { shape, pixels }
}

// --- The results ---

test "the cleaned file, the mask and the report agree" with scenarios {
  with_tool(() => {
    Cleaning {
      file: camera_file(struck_field()) + "anything that follows the image".bytes,
      options: "--target comet=60,65,3 -t nova=17,17,5",
      stars: "2.98 pixels, from 9 stars",
      ending: """
        6 pixels in 2 hits

        Target comet=60,65,3: 3 pixels in 1 hit
          hit 2: 3 pixels on the target, of 5 in all

        Target nova=17,17,5: no hits found
        """,
      masked: block(61, 65, 5, 1) + [(33, 11)],
      fill: (85.0, 115.0),
    }.run_and_check()

    expect contents("out/report.txt").ends_with("      2      65      65       5    2004\n")
  })
}

test "only the first image extension is cleaned, and its blanks stay" with scenarios {
  track = block(16, 20, 6, 1)
  var image = struck(with_low_noise(flat_sky(48, 48)), track, 70.0)
  image = struck(image, [(5, 5), (22, 20), (40, 41)], 65_535.0)
  cards = "XTENSION='IMAGE' BITPIX=16 NAXIS=2 NAXIS1=48 NAXIS2=48 BZERO=32768 BLANK=32767"
  extension = header.encode_words(cards) + camera_file(image)[2880..]
  Cleaning {
    file: header.encode_words("SIMPLE=T BITPIX=8 NAXIS=0 EXTEND=T") + extension + extension,
    start: 2 * 2880,
    blanks: 3,
    options: "--target rim=18,22.5,2 --fwhm 4",
    stars: "4.00 pixels, as given",
    ending: """
      6 pixels in 1 hit

      Target rim=18,22.5,2: 1 pixel in 1 hit
        hit 1: 1 pixel on the target, of 6 in all
      """,
    masked: track,
  }.check()
}

test "a sky with no noise is cleaned, with a warning" with scenarios {
  var scene = with_star(flat_sky(48, 48), Star { x: 30.0, y: 30.0, peak: 70.0, fwhm: 4.0 })
  for edit pixel in scene.pixels { pixel = pixel.round() }
  with_tool(() => {
    Cleaning {
      file: camera_file(struck(scene, [(10, 12)], 50.0)),
      options: "--fwhm 4",
      stars: "4.00 pixels, as given",
      ending: """
        1 pixel in 1 hit
        Warning:    the sky is clipped or shows no noise, so noise may be taken for hits
        """,
      masked: [(10, 12)],
      fill: (44.0, 44.0),
    }.run_and_check()

    expect contents("out/report.txt").contains("Sky:        44.0, with a noise of 0.500\n")
  })
}

test "neither the exposure nor earlier results are overwritten" with scenarios {
  with_tool(() => {
    expect run_command("starless.fits starless.fits --fwhm 3").exit_code == 3
    expect contents("starless.fits") == starless()

    expect run_command("starless.fits out --fwhm 3").exit_code == 0
    first = contents("out/report.txt")
    expect run_command("out/cleaned.fits out --fwhm 4")
      == refusal(3, "can't create out: it already exists")
    expect contents("out/report.txt") == first
  })
}

test "a folder is refused if it has other files, or if the one above it is missing" with scenarios {
  with_tool(() => {
    write_file("night/in.fits", starless())
    expect run_command("night/in.fits night --fwhm 3").exit_code == 3
    expect contents("night/in.fits") == starless()
    expect read_file("night/report.txt") is none

    expect run_command("starless.fits missing/out --fwhm 3").exit_code == 3
    expect read_file("missing/out/report.txt") is none
  })
}

test "whatever fails, there are all of the results or none" with scenarios {
  with_tool(() => check_all_or_nothing("starless.fits out --fwhm 3"))
}

test "two runs at once don't mix their results" with scenarios {
  with_tool(() => {
    check_concurrent("starless.fits out --fwhm 3", "starless.fits out --fwhm 3 --sigma 500", busy: [
      "busy",
    ])
  })
}

// --- Options and refusals ---

test "the options set the stars' width and the threshold" with scenarios {
  with_tool(() => {
    expect run_command("starless.fits a --fwhm 3").stdout.contains("1 pixel in 1 hit")
    expect run_command("starless.fits b --fwhm 3 --sigma 500").stdout.contains("0 pixels in 0 hits")
    expect contents("b/cleaned.fits") == starless()
  })
}

test "a higher --sigma leaves a faint track alone" with scenarios {
  (bright, faint) = (block(10, 10, 6, 1), block(30, 30, 6, 1))
  Cleaning {
    file: camera_file(struck(struck(with_low_noise(flat_sky(48, 48)), bright, 70.0), faint, 14.0)),
    options: "--target faint=32,30,5 --fwhm 4 --sigma 30",
    stars: "4.00 pixels, as given",
    sigma: 30,
    ending: "6 pixels in 1 hit\n\nTarget faint=32,30,5: no hits found",
    masked: bright,
  }.check()
}

test "a run that's refused says why, and writes nothing" with scenarios {
  with_tool(() => {
    expect run_command("x out") == refusal(1, "\"x\": no such file or folder")
    expect run_command("notes.txt out")
      == refusal(1, "can't clean the exposure: it isn't a FITS file")
    expect run_command("starless.fits out") == refusal(
      1,
      "can't clean the exposure: fewer than 3 of its stars can be measured, so give --fwhm",
    )
    expect run_command("starless.fits out -t far=30,3,2")
      == refusal(2, "the target far=30,3,2 is outside the image")
    for wrong in ["--fwhm 1", "--fwhm nan", "--sigma 0", "-t 1,2,3"] {
      expect run_command("starless.fits out {wrong}").exit_code == 2
    }

    expect read_file("out/report.txt") is none
  })
}

test "a cube is refused, and so is a target that just misses the frame" with scenarios {
  with_tool(() => {
    cube = header.encode_words("SIMPLE=T BITPIX=8 NAXIS=3 NAXIS1=48 NAXIS2=48 NAXIS3=3")
    write_file("cube.fits", cube + List.filled(3 * 2880, u8(44)))
    expect run_command("cube.fits out --fwhm 4") == refusal(
      1,
      "can't clean the exposure: its image has several planes, so save one of them by itself",
    )

    write_file("frame.fits", camera_file(with_low_noise(flat_sky(48, 48))))
    expect run_command("frame.fits out --fwhm 4 --target far=52,24,3.4")
      == refusal(2, "the target far=52,24,3.4 is outside the image")
    expect read_file("out/report.txt") is none
  })
}

test "--min-pixels has to be a whole number from 1 to 1000" with scenarios {
  with_tool(() => {
    for wrong in ["0", "2.5", "1001", "-1", "two", "99999999999999999999"] {
      outcome = run_command("starless.fits out --fwhm 4 --min-pixels {wrong}")
      expect outcome.exit_code == 2 and outcome.stdout == ""
      expect outcome.stderr.contains("--min-pixels")
    }

    expect read_file("out/report.txt") is none
  })
}

test "a mosaic of no known pattern needs --bayer, which takes no other" with scenarios {
  with_tool(() => {
    write_file("valid.fits", starless([("BAYERPAT", "'VALID'")]))
    expect run_command("valid.fits out --fwhm 4") == refusal(
      1,
      "can't clean the exposure: its header doesn't give one known color pattern, so give --bayer",
    )

    outcome = run_command("valid.fits out --fwhm 4 --bayer RGBG")
    expect outcome.exit_code == 2 and outcome.stderr.contains("--bayer")
    expect read_file("out/report.txt") is none
  })
}

test "with --bayer none, a frame is cleaned as if its header marked no mosaic" with scenarios {
  with_tool(() => {
    write_file("binned.fits", starless([("BAYERPAT", each("'RGGB'", "'VALID'"))]))
    expect run_command("binned.fits a --fwhm 4 --bayer none")
      == run_command("starless.fits b --fwhm 4")
    expect contents("a/mask.fits") == contents("b/mask.fits")
    expect contents("a/cleaned.fits")[2880..] == contents("b/cleaned.fits")[2880..]
  })
}

test "a mosaic is refused if --fwhm is under 2.4" with scenarios {
  with_tool(() => {
    write_file("raw.fits", starless(rggb))
    expect run_command("raw.fits out --fwhm 2.3") == refusal(
      1,
      "can't clean the exposure: at under 2.4 pixels wide, the stars are too sharp for a mosaic",
    )
    expect read_file("out/report.txt") is none
    expect run_command("raw.fits out --fwhm 2.4").exit_code == 0
  })
}

test "a refused mosaic's stars could be hits, so another --fwhm is suggested" with scenarios {
  var image = struck_mosaic(4.0)
  for k in 0..22 {
    (x, y) = (F64(5 + k % 11 * 8), F64(4 + k / 11 * 30))
    image = with_star(image, Star { x, y, peak: 2000.0, fwhm: 1.4 })
  }

  with_tool(() => {
    write_file("raw.fits", camera_file(image))
    outcome = run_command("raw.fits out --bayer rggb")
    expect outcome.exit_code == 1
    expect outcome.stderr.ends_with("too sharp for a mosaic, but if they're hits, try --fwhm 4.0\n")
  })
}

// --- Tracks beside bright objects ---

// A sky of 39 to 41, with a nova at 24,24.
fn nova_frame(peak: F64, fwhm: F64) -> Image {
  with_low_noise(with_star(flat_sky(48, 48, 40.0), Star { x: 24.0, y: 24.0, peak, fwhm }))
}

// From the sky up to the nova's wing.
const beside_nova: (F32, F32) = (39.0, 46.0)

const four_on_nova = """
  4 pixels in 1 hit

  Target nova=24,24,6: 4 pixels in 1 hit
    hit 1: 4 pixels on the target, of 4 in all
  """

test "a track that touches a brighter nova is reported" with scenarios {
  track = block(27, 24, 4, 1)
  Cleaning {
    file: camera_file(struck(nova_frame(80.0, 3.0), track, 24.0)),
    options: "-t nova=24,24,6 --fwhm 3",
    stars: "3.00 pixels, as given",
    ending: four_on_nova,
    masked: track,
    fill: beside_nova,
  }.check()
}

test "a track that runs down a column into a wider nova is reported" with scenarios {
  track = block(24, 17, 1, 4)
  Cleaning {
    file: camera_file(struck(nova_frame(80.0, 4.0), track, 24.0)),
    options: "-t nova=24,24,5 --fwhm 4",
    stars: "4.00 pixels, as given",
    ending: """
      4 pixels in 1 hit

      Target nova=24,24,5: 2 pixels in 1 hit
        hit 1: 2 pixels on the target, of 4 in all
      """,
    masked: track,
    fill: beside_nova,
  }.check()
}

test "a track right through a nova is two hits" with scenarios {
  Cleaning {
    file: camera_file(struck(nova_frame(64.0, 3.0), block(18, 24, 13, 1), 18.0)),
    options: "-t nova=24,24,4 --fwhm 3",
    stars: "3.00 pixels, as given",
    ending: """
      10 pixels in 2 hits

      Target nova=24,24,4: 6 pixels in 2 hits
        hit 1: 3 pixels on the target, of 5 in all
        hit 2: 3 pixels on the target, of 5 in all
      """,
    masked: block(18, 24, 5, 1) + block(26, 24, 5, 1),
    fill: (39.0, 58.0),  // The nova's own light is 58 at the hits' inner ends.
  }.check()
}

test "a track on a nova is reported when the stars are measured" with scenarios {
  var scene = nova_frame(80.0, 3.0)
  for (x, y, peak) in [
    (9.0, 9.0, 70.0),
    (39.0, 10.0, 60.0),
    (10.0, 39.0, 65.0),
    (39.0, 38.0, 75.0),
  ] {
    scene = with_star(scene, Star { x, y, peak, fwhm: 3.0 })
  }

  track = block(27, 24, 3, 1)
  Cleaning {
    file: camera_file(struck(scene, track, 24.0)),
    options: "-t nova=24,24,6 -t check=9,9,6",
    stars: "2.97 pixels, from 5 stars",
    ending: """
      3 pixels in 1 hit

      Target nova=24,24,6: 3 pixels in 1 hit
        hit 1: 3 pixels on the target, of 3 in all

      Target check=9,9,6: no hits found
      """,
    masked: track,
    fill: beside_nova,
  }.check()
}

test "a nova with no track has no hits" with scenarios {
  Cleaning {
    file: camera_file(nova_frame(80.0, 3.0)),
    options: "-t nova=24,24,6 --fwhm 3",
    stars: "3.00 pixels, as given",
    ending: "0 pixels in 0 hits\n\nTarget nova=24,24,6: no hits found",
  }.check()
}

test "a disk is kept while a track on a nova is reported" with scenarios {
  var scene = nova_frame(80.0, 3.0)
  for row, width in [1, 3, 5, 3, 1] {
    scene = struck(scene, block(10 - width / 2, 36 + row, width, 1), 70.0)
  }

  track = block(27, 24, 4, 1)
  Cleaning {
    file: camera_file(struck(scene, track, 24.0)),
    options: "-t nova=24,24,6 -t disk=10,38,5 --fwhm 3",
    stars: "3.00 pixels, as given",
    ending: "{four_on_nova}\n\nTarget disk=10,38,5: no hits found",
    masked: track,
    fill: beside_nova,
  }.check()
}

test "a track is found 11 pixels from the Moon's limb" with scenarios {
  var image = flat_sky(192, 128), rng = random.new(2)
  (x, y) = from_zero(10.0, 32.0)
  add_moon(edit image, edit rng, Moon { x, y, radius: 42.0, light: 56.0, texture: 0.125 })
  image = with_low_noise(image)

  track = block(63, 24, 1, 16)
  for k, charge in [33, 24, 28, 33, 36, 35, 25, 20, 21, 17, 23, 31, 33, 31, 26, 28] {
    image = struck(image, [track[k]], F64(charge))
  }

  Cleaning {
    file: camera_file(image),
    options: "-t star=63,32,10 --fwhm 4",
    stars: "4.00 pixels, as given",
    ending: """
      16 pixels in 1 hit

      Target star=63,32,10: 16 pixels in 1 hit
        hit 1: 16 pixels on the target, of 16 in all
      """,
    masked: track,
  }.check()
}

// --- Weak lines ---

// A sky of 43 to 45, whose weak lines start at the 24th.
fn weak_frame(novas: [Star], axis: Axis = :column, count: Int = 1, share: F64 = 0.3) -> Image {
  var image = flat_sky(48, 48)
  for nova in novas { image = with_star(image, nova) }
  for line in 24..24 + count {
    image = weakened(image, axis, line, share, first: 1, last: 48)
  }

  with_low_noise(image)
}

test "a nova that a weak column, row or band cuts has no hits" with scenarios {
  (x, y, fwhm, axis, count, share) = each(
    (24.0, 24.0, 4.0, Axis.column, 1, 0.3),
    (24.0, 24.5, 3.0, Axis.row, 1, 0.3),
    (24.5, 24.0, 3.0, Axis.column, 2, 0.1),
    (25.0, 24.0, 5.0, Axis.column, 1, 0.3),
  )

  Cleaning {
    file: camera_file(weak_frame([Star { x, y, peak: 80.0, fwhm }], axis, count, share)),
    options: "-t nova=24,24,6 --fwhm {fwhm}",
    stars: "{fwhm.to_fixed(2)} pixels, as given",
    ending: "0 pixels in 0 hits\n\nTarget nova=24,24,6: no hits found",
  }.check()
}

// One runs up to the weak column, and the other runs parallel to it.
const two_tracks = block(19, 9, 5, 1) + block(28, 36, 1, 6)

const three_on_sky = """
  Target sky=24,9,3: 3 pixels in 1 hit
    hit 1: 3 pixels on the target, of 5 in all
  """

test "tracks are reported while a nova on a weak column is kept" with scenarios {
  scene = weak_frame([Star { x: 24.3, y: 24.0, peak: 80.0, fwhm: 4.0 }])
  Cleaning {
    file: camera_file(struck(scene, two_tracks, 40.0)),
    options: "-t nova=24,24,6 -t sky=24,9,3 --fwhm 4",
    stars: "4.00 pixels, as given",
    ending: "11 pixels in 2 hits\n\nTarget nova=24,24,6: no hits found\n\n{three_on_sky}",
    masked: two_tracks,
  }.check()
}

test "a weak column adds nothing to the report of the tracks near it" with scenarios {
  Cleaning {
    file: camera_file(struck(weak_frame([]), two_tracks, 40.0)),
    options: "-t sky=24,9,3 --fwhm 3",
    stars: "3.00 pixels, as given",
    ending: "11 pixels in 2 hits\n\n{three_on_sky}",
    masked: two_tracks,
  }.check()
}

test "a hit beside a weak column is filled with sky" with scenarios {
  hit = block(16, 20, 8, 2)
  Cleaning {
    file: camera_file(struck(weak_frame([], share: 0.25), hit, 70.0)),
    options: "--fwhm 4",
    stars: "4.00 pixels, as given",
    ending: "16 pixels in 1 hit",
    masked: hit,
    fill: (43.0, 45.0),
  }.check()
}

// A nova on column 24, which is weak from one row to another.
fn partly_weak_frame(nova_row: Int, first_row: Int, last_row: Int) -> Image {
  scene = with_star(flat_sky(48, 256), Star { x: 24.0, y: F64(nova_row), peak: 80.0, fwhm: 4.0 })
  with_low_noise(weakened(scene, :column, 24, 0.25, first_row, last_row))
}

test "a nova is kept on a column that's weak for part of its length" with scenarios {
  Cleaning {
    file: camera_file(partly_weak_frame(128, 85, 172)),
    options: "-t nova=24,128,6 --fwhm 4",
    stars: "4.00 pixels, as given",
    ending: "0 pixels in 0 hits\n\nTarget nova=24,128,6: no hits found",
  }.check()
}

test "a nova is kept on a column that's weak from near the frame's edge" with scenarios {
  track = block(30, 40, 8, 1)
  Cleaning {
    file: camera_file(struck(partly_weak_frame(236, 217, 256), track, 40.0)),
    options: "-t nova=24,236,6 --fwhm 4",
    stars: "4.00 pixels, as given",
    ending: "8 pixels in 1 hit\n\nTarget nova=24,236,6: no hits found",
    masked: track,
  }.check()
}

// --- Mosaics ---

// A low-noise color camera's frame, with one star. Each sky varies by one either way.
fn color_frame(take sky: Image, tint: Tint, star: Star) -> Image {
  with_low_noise(with_star(sky, star, tint))
}

// From the darkest color's sky to the brightest's.
const any_color: (F32, F32) = (40.0, 55.0)

test "a red nova is kept, and a track's pixels are divided by the pattern" with scenarios {
  nova = Star { x: 49.0, y: 49.0, peak: 75.0, fwhm: 5.0 }
  scene = color_frame(color_sky(96, 96, [44.0, 52.0, 54.0, 41.0]), [1.0, 0.0, 0.0, 0.0], nova)
  track = block(20, 15, 8, 1)
  from_header = Cleaning {
    file: camera_file(struck(scene, track), rggb),
    options: "-t nova=49,49,8 -t sky=23,15,2 --fwhm 5",
    sky: rggb_sky,
    stars: "5.00 pixels, as given",
    ending: """
      8 pixels in 1 hit

      Target nova=49,49,8: no hits found

      Target sky=23,15,2: 5 pixels in 1 hit
        hit 1: 5 pixels on the target, of 8 in all
        by color: 3 red, 2 green, 0 blue
      """,
    masked: track,
    fill: any_color,
  }

  overridden = Cleaning {
    ..from_header,
    file: camera_file(struck(scene, track), [("BAYERPAT", "'VALID'"), ("XBAYROFF", "1")]),
    options: "{from_header.options} --bayer BGGR",
    sky: :mosaic("BGGR mosaic, as given", [3, 2, 1, 0]),
    ending: from_header.ending.replace("3 red, 2 green, 0 blue", "0 red, 2 green, 3 blue"),
  }

  if each(false, true) { overridden.check() } else { from_header.check() }
}

test "a green comet is kept in a mosaic with odd sides and no cards" with scenarios {
  comet = Star { x: 40.3, y: 60.0, peak: 65.0, fwhm: 4.0 }
  scene = color_frame(color_sky(95, 97, [54.0, 41.0, 44.0, 52.0]), [1.0, 0.0, 0.0, 1.0], comet)
  hits = List.filled_by(6, step => (60 + step, 10 + step)) + [(70, 13)]
  Cleaning {
    file: camera_file(struck(scene, hits)),
    options: "-t comet=40,60,6 -t sky=67,14,4 --fwhm 4 --bayer gbrg",
    sky: :mosaic("GBRG mosaic, as given", [2, 3, 0, 1]),
    stars: "4.00 pixels, as given",
    ending: """
      7 pixels in 2 hits

      Target comet=40,60,6: no hits found

      Target sky=67,14,4: 4 pixels in 2 hits
        hit 1: 3 pixels on the target, of 6 in all
        hit 2: 1 pixel on the target, of 1 in all
        by color: 0 red, 3 green, 1 blue
      """,
    masked: hits,
    fill: any_color,
  }.check()
}

test "a nova on a weak column is kept in a mosaic whose pattern is offset" with scenarios {
  nova = Star { x: 40.0, y: 40.0, peak: 75.0, fwhm: 6.0 }
  scene = color_frame(color_sky(96, 96, [52.0, 44.0, 41.0, 54.0]), [0.6, 0.2, 1.0, 0.6], nova)
  track = block(70, 70, 1, 6)
  image = struck(weakened(scene, :column, 40, 0.3, first: 1, last: 96), track)
  offsets: List<(Text, Text)> = [("XBAYROFF", "1"), ("YBAYROFF", "2"), ("ROWORDER", "'BOTTOM-UP'")]
  Cleaning {
    file: camera_file(image, rggb + offsets),
    options: "-t nova=40,40,9 -t sky=70,70,2 --fwhm 6",
    sky: :mosaic("GRBG mosaic, from the header", [1, 0, 3, 2]),
    stars: "6.00 pixels, as given",
    ending: """
      6 pixels in 1 hit

      Target nova=40,40,9: no hits found

      Target sky=70,70,2: 3 pixels in 1 hit
        hit 1: 3 pixels on the target, of 6 in all
        by color: 1 red, 2 green, 0 blue
      """,
    masked: track,
    fill: any_color,
  }.check()
}

// --- Measuring the stars ---

// A nebula that's 25 above the sky, and four stars that are well clear of it.
fn nebula_frame() -> Image {
  var image = flat_sky(128, 192, 0.0)
  (x, y) = from_zero(64.0, 128.0)
  add_soft_disk(edit image, x, y, 24.0, 3.0, 25.0)
  for edit pixel in image.pixels { pixel += 44.0 }
  image = with_low_noise(image)

  // The stars' cores have no noise, so that they measure exactly 4 pixels.
  for middle in [21, 49, 77, 105] {
    for (column, row) in block(middle - 2, 19, 5, 5) {
      image.pixels[image.shape.index(column - 1, row - 1)] = 44.0
    }

    image = with_star(image, Star { x: F64(middle), y: 21.0, peak: 76.0, fwhm: 4.0 })
  }

  for edit pixel in image.pixels { pixel = pixel.round() }
  image
}

test "hot pixels on a nebula aren't measured as stars" with scenarios {
  track = block(40, 50, 8, 1)
  hot_pixels = List.filled_by(9, k => (53 + k % 3 * 11, 117 + k / 3 * 11))
  (cards, sky, colors) =
    each((rggb, rggb_sky, "\n  by color: 0 red, 4 green, 4 blue"), ([], :monochrome, ""))
  Cleaning {
    file: camera_file(struck(struck(nebula_frame(), track, 40.0), hot_pixels, 55.0), cards),
    options: "-t sky=44,50,6",
    sky,
    stars: "4.00 pixels, from 4 stars",
    ending: """
      17 pixels in 10 hits

      Target sky=44,50,6: 8 pixels in 1 hit
        hit 1: 8 pixels on the target, of 8 in all{colors}
      """,
    masked: track + hot_pixels,
    fill: (43.0, 70.0),
  }.check()
}

test "stars that are sharpest in red or in blue keep their cores" with scenarios {
  (place, nova) = each((0, "nova=47,21,8"), (3, "nova=48,22,8"))
  var scene = with_low_noise(flat_sky(96, 96, 8256.0))
  for (column, row) in [(21, 21), (47, 21), (73, 21), (21, 73), (47, 73)] {
    (x, y) = from_zero(F64(column + place % 2), F64(row + place / 2))
    star = Star { x, y, peak: 2048.0, fwhm: 5.0 }
    add_sharper_in(edit scene, [place], star, Star { ..star, peak: 5348.0, fwhm: 3.0 })
  }

  for edit pixel in scene.pixels { pixel = pixel.round() }
  Cleaning {
    file: camera_file(scene, rggb),
    options: "-t {nova}",
    sky: rggb_sky,
    stars: "3.00 pixels, from 5 stars",
    ending: "0 pixels in 0 hits\n\nTarget {nova}: no hits found",
  }.check()
}

// --- Small hits ---

const long_track = block(20, 20, 8, 1)
const short_track: List<Position> = [(40, 12), (41, 13), (42, 14)]
const specks: List<Position> = [(10, 6), (30, 8), (31, 9), (8, 40)]

const checksum: List<(Text, Text)> = [("CHECKSUM", "'9aEaAZCY9aCaAYCY'")]

// These hits on a sky of 51 to 53, with a nova at 30,36.
fn file_with(hits: [Position], cards: List<(Text, Text)> = []) -> List<u8> {
  scene = with_star(flat_sky(48, 48, 52.0), Star { x: 30.0, y: 36.0, peak: 65.0, fwhm: 4.0 })
  camera_file(struck(with_low_noise(scene), hits), cards)
}

test "hits of under --min-pixels are left alone, and the rest are renumbered" with scenarios {
  Cleaning {
    file: file_with(short_track + long_track + specks),
    options: "--fwhm 4 -t nova=30,36,6 -t sky=18,20,3 --min-pixels 3",
    stars: "4.00 pixels, as given",
    ending: """
      11 pixels in 2 hits
      Left alone: 4 pixels in 3 hits of under 3 pixels

      Target nova=30,36,6: no hits found

      Target sky=18,20,3: 2 pixels in 1 hit
        hit 2: 2 pixels on the target, of 8 in all
      """,
    masked: short_track + long_track,
    fill: (51.0, 53.0),
  }.check()
}

test "--min-pixels 1 is the same as none" with scenarios {
  Cleaning {
    file: file_with(short_track + long_track + specks),
    options: "--fwhm 4 -t nova=30,36,6 -t sky=18,20,3" + each(" --min-pixels 1", ""),
    stars: "4.00 pixels, as given",
    ending: """
      15 pixels in 5 hits

      Target nova=30,36,6: no hits found

      Target sky=18,20,3: 2 pixels in 1 hit
        hit 4: 2 pixels on the target, of 8 in all
      """,
    masked: short_track + long_track + specks,
    fill: (51.0, 53.0),
  }.check()
}

test "if every hit is left alone, the file and its checksum stay as they were" with scenarios {
  min_pixels = each(9, 1000)
  Cleaning {
    file: file_with(short_track + long_track + specks, checksum),
    options: "--fwhm 4 --min-pixels {min_pixels}",
    stars: "4.00 pixels, as given",
    ending: """
      0 pixels in 0 hits
      Left alone: 15 pixels in 5 hits of under {min_pixels} pixels
      """,
  }.check()
}

test "a hit of just --min-pixels is masked, and the summary says that none is left" with scenarios {
  Cleaning {
    file: file_with(long_track, checksum),
    options: "--fwhm 4 --min-pixels 8",
    stars: "4.00 pixels, as given",
    ending: """
      8 pixels in 1 hit
      Left alone: 0 pixels in 0 hits of under 8 pixels
      Warning:    the header's checksum is the original's, and no longer matches
      """,
    masked: long_track,
    fill: (51.0, 53.0),
  }.check()
}

test "a hot pixel on a nova is left alone, but is reported" with scenarios {
  Cleaning {
    file: file_with(long_track + [(35, 36)]),
    options: "--fwhm 4 -t nova=30,36,6 --min-pixels 2",
    stars: "4.00 pixels, as given",
    ending: """
      8 pixels in 1 hit
      Left alone: 1 pixel in 1 hit of under 2 pixels

      Target nova=30,36,6: 1 pixel in 1 hit
        left alone at 35,36: 1 pixel on the target, of 1 in all
      """,
    masked: long_track,
    fill: (51.0, 53.0),
  }.check()
}

test "a mosaic's hit is sized by the pixels that touch, whatever their colors" with scenarios {
  star = Star { x: 49.0, y: 60.0, peak: 65.0, fwhm: 4.0 }
  scene = color_frame(color_sky(96, 96, [44.0, 52.0, 54.0, 41.0]), [0.4, 0.2, 1.0, 1.0], star)
  large = long_track + [(60, 10), (61, 10)]
  Cleaning {
    file: camera_file(struck(scene, large + [(11, 7), (70, 40), (72, 40)]), rggb),
    options: "-t sky=23,20,2 --fwhm 4 --min-pixels 2",
    sky: rggb_sky,
    stars: "4.00 pixels, as given",
    ending: """
      10 pixels in 2 hits
      Left alone: 3 pixels in 3 hits of under 2 pixels

      Target sky=23,20,2: 5 pixels in 1 hit
        hit 2: 5 pixels on the target, of 8 in all
        by color: 0 red, 3 green, 2 blue
      """,
    masked: large,
    fill: any_color,
  }.check()
}

test "a small hit's colors are counted, and a second run changes nothing" with scenarios {
  scene = color_frame(flat_sky(96, 96), [1.0; 4], Star { x: 48.0, y: 60.0, peak: 65.0, fwhm: 4.0 })
  with_tool(() => {
    Cleaning {
      file: camera_file(struck(struck(scene, long_track + [(22, 26)]), [(23, 26)], 54.0), rggb),
      options: "--target sky=23,23,4 --target nova=48,60,6 --fwhm 4 --min-pixels 3",
      sky: rggb_sky,
      stars: "4.00 pixels, as given",
      ending: """
        8 pixels in 1 hit
        Left alone: 2 pixels in 1 hit of under 3 pixels

        Target sky=23,23,4: 9 pixels in 2 hits
          hit 1: 7 pixels on the target, of 8 in all
          left alone at 22,26: 2 pixels on the target, of 2 in all
          by color: 0 red, 4 green, 5 blue

        Target nova=48,60,6: no hits found
        """,
      masked: long_track,
    }.run_and_check()

    names = ["out/cleaned.fits", "out/mask.fits", "out/report.txt"]
    first = names.map(name => contents(name))
    expect run_command("frame.fits out --fwhm 4")
      == refusal(3, "can't create out: it already exists")
    expect names.map(name => contents(name)) == first
  })
}
