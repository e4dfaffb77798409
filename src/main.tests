// These tests run the real main on a simulated machine.
import server/scenarios {
  CommandResult, check_all_or_nothing, check_concurrent, read_file, read_file_bytes, run_command,
  write_file,
}
import ./scenes { add, camera_file, empty_sky, expose, struck_field }

// A small frame with no stars, and a hit at FITS position (4, 6).
fn starless() -> List<u8> {
  var image = expose(empty_sky(16, 16), 1)
  add(edit image, 3, 5, 900.0)
  camera_file(image)
}

fn with_tool(scene: fn()) {
  scenarios.run(main, autostart: false, files: [("notes.txt", "clear skies\n")], () => {
    write_file("starless.fits", starless())
    scene()
  })
}

fn contents(name: Str) -> List<u8> { read_file_bytes(name) else panic("there's no such file") }

fn refusal(exit_code: u8, message: Str) -> CommandResult {
  CommandResult { exit_code, stderr: "crclean: {message}\n" }
}

test "the cleaned file, the mask and the report agree" with scenarios {
  with_tool(() => {
    original = camera_file(struck_field()) + "anything that follows the image".bytes
    write_file("in.fits", original)
    outcome = run_command("in.fits out --target comet=60,65,3 -t nova=17,17,5")
    expect outcome.exit_code == 0
    expect outcome.stdout.contains("Target comet=60,65,3: 3 pixels in 1 hit\n")
    expect outcome.stdout.ends_with("Target nova=17,17,5: no hits found\n")
    expect contents("out/report.txt").starts_with(outcome.stdout)
    expect contents("out/report.txt").ends_with("      2      65      65       5    2004\n")
    expect contents("in.fits") == original

    // Putting back the masked pixels restores the whole file.
    mask = fits.decode(contents("out/mask.fits")).image.pixels
    expect mask.count(flag => flag == 1.0) == 6
    var restored = contents("out/cleaned.fits")
    for index, flag in mask {
      if flag == 0.0 { continue }
      at = 2880 + 2 * index
      expect restored.load_be16(at) != original.load_be16(at)
      restored.store_be16(at, original.load_be16(at))
    }

    expect restored == original
  })
}

test "the options set the stars' width and the threshold" with scenarios {
  with_tool(() => {
    expect run_command("starless.fits a --fwhm 3").stdout.contains("1 pixel in 1 hit")
    expect run_command("starless.fits b --fwhm 3 --sigma 500").stdout.contains("0 pixels in 0 hits")
    expect contents("b/cleaned.fits") == starless()
  })
}

test "a run that's refused says why, and writes nothing" with scenarios {
  with_tool(() => {
    expect run_command("x out") == refusal(1, "\"x\": no such file or folder")
    expect run_command("notes.txt out")
      == refusal(1, "can't clean the exposure: it isn't a FITS file")
    expect run_command("starless.fits out") == refusal(
      1,
      "can't clean the exposure: fewer than 3 of its stars can be measured, so give --fwhm",
    )
    expect run_command("starless.fits out -t far=30,3,2")
      == refusal(2, "the target far=30,3,2 is outside the image")
    for wrong in ["--fwhm 1", "--fwhm nan", "--sigma 0", "-t 1,2,3"] {
      expect run_command("starless.fits out {wrong}").exit_code == 2
    }

    expect read_file("out/report.txt") is none
  })
}

test "neither the exposure nor earlier results are overwritten" with scenarios {
  with_tool(() => {
    expect run_command("starless.fits starless.fits --fwhm 3").exit_code == 3
    expect contents("starless.fits") == starless()

    expect run_command("starless.fits out --fwhm 3").exit_code == 0
    first = contents("out/report.txt")
    expect run_command("out/cleaned.fits out --fwhm 4")
      == refusal(3, "can't create out: it already exists")
    expect contents("out/report.txt") == first
  })
}

test "a folder is refused if it has other files, or if the one above it is missing" with scenarios {
  with_tool(() => {
    write_file("night/in.fits", starless())
    expect run_command("night/in.fits night --fwhm 3").exit_code == 3
    expect contents("night/in.fits") == starless()
    expect read_file("night/report.txt") is none

    expect run_command("starless.fits missing/out --fwhm 3").exit_code == 3
    expect read_file("missing/out/report.txt") is none
  })
}

test "whatever fails, there are all of the results or none" with scenarios {
  with_tool(() => check_all_or_nothing("starless.fits out --fwhm 3"))
}

test "two runs at once don't mix their results" with scenarios {
  with_tool(() => {
    check_concurrent("starless.fits out --fwhm 3", "starless.fits out --fwhm 3 --sigma 500", busy: [
      "busy",
    ])
  })
}
