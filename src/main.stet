// The command: reads an exposure, and saves the results in a new folder.
import cli
import file_trees
import io
import system
import ./bayer { Sensor }
import ./cleaner { Findings, Refusal, Settings }
import ./detect { Threshold }
import ./fits { FitsError }
import ./header { HeaderError }
import ./hits { MinPixels }
import ./report
import ./stars { Fwhm, TooFewStars }
import ./targets { Target }

// Removes particle hits from a FITS exposure, either monochrome or a color camera's raw mosaic.
// Creates FOLDER, with cleaned.fits, mask.fits and report.txt in it.
data Options {
  exposure: cli.File,
  folder: cli.File,
  targets: List<Target>,  // report the hits in the circle NAME=X,Y,RADIUS; the first pixel is 1,1
  fwhm: Fwhm?,  // the stars' width, if it shouldn't be measured
  sigma: Threshold = 5.0,  // how far above the noise a hit has to be
  bayer: Sensor?,  // RGGB, BGGR, GRBG, GBRG or none, in place of what the header says
  min_pixels: MinPixels = 1,  // leave a hit alone if it has fewer pixels
}

Options is cli.Cli {
  exposure as "EXPOSURE",
  folder as "FOLDER",
  targets as "-t --target CIRCLE",
  fwhm as "--fwhm PIXELS",
  bayer as "--bayer PATTERN",
  min_pixels as "--min-pixels N"
}

const cannot_clean: u8 = 1
const bad_usage: u8 = 2
const cannot_save: u8 = 3

const too_sharp = "at under 2.4 pixels wide, the stars are too sharp for a mosaic"

type Failure { exit_code: u8, message: Text }

fn run(options: Options) {
  // The only way that anything is written is as a new folder.
  claim never uses files except [io.read, file_trees.save_tree_with, file_trees.TreeWriter.add_file]
  claim before file_trees.save_tree_with(_, how, _) { not how.replace_target }
  claim never uses files except [io.read, save]

  // All three results come from one cleaning of the file that was named.
  claim before save(_, cleaned, mask_file, report_text) {
    last io.read(path, _) returned original
      and path == options.exposure.path()
      and last cleaner.clean returned found
      and found.account_for(original, cleaned)
      and found.star_width.follows(options.fwhm)
      and found.sensor_follows(options.bayer)
      and found.min_pixels == options.min_pixels
      and fits.is_mask_file(mask_file, found.exposure.image.shape, found.mask)
      and last report.summary returned top
      and report.is_true_summary(top, found, options.targets)
      and last report.hit_list returned rows
      and report.lists_every_hit(rows, found)
      and report_text == "{top}\n{rows}"
  }

  settings = Settings {
    fwhm: options.fwhm,
    threshold: options.sigma,
    targets: options.targets,
    sensor: options.bayer,
    min_pixels: options.min_pixels,
  }

  var file = io.read(options.exposure.path()) catch e {
    fail Failure { exit_code: cannot_clean, message: "{e}" }
  }

  findings = clean_or_explain(edit file, settings)
  summary = report.summary(findings, settings)
  mask = fits.encode_mask(findings.exposure.image.shape, findings.mask)
  save(options.folder.path(), file, mask, "{summary}\n{report.hit_list(findings)}") catch e {
    fail Failure { exit_code: cannot_save, message: "can't create {options.folder.text()}: {e}" }
  }

  Console.print(summary.trim_end())
}

fn clean_or_explain(edit file: [u8], settings: Settings) -> Findings {
  cleaner.clean(edit file, settings) catch e {
    reason: Text = match e {
      FitsError(problem) => problem.message
      HeaderError(problem) => problem.message()
      TooFewStars(_) => "fewer than {stars.min_stars} of its stars can be measured, so give --fwhm"
      Refusal(:no_sky) => "it has too few pixels to measure its noise"
      Refusal(:unknown_pattern) =>
        "its header doesn't give one known color pattern, so give --bayer"
      Refusal(:too_sharp(none)) => too_sharp
      Refusal(:too_sharp(some(rival))) =>
        "{too_sharp}, but if they're hits, try --fwhm {rival.to_fixed(1)}"
      Refusal(:target_outside(target)) => fail Failure {
        exit_code: bad_usage,
        message: "the target {target} is outside the image",
      }
    }

    fail Failure { exit_code: cannot_clean, message: "can't clean the exposure: {reason}" }
  }
}

// The folder appears with all three files or not at all, and never replaces anything.
fn save(folder: Path, cleaned: [u8], mask: [u8], report_text: Str) {
  options = system.TreeOptions {
    max_total_bytes: Size.largest(),
    mode: 0o666,
    allow_empty_target: true,
  }

  file_trees.save_tree_with(folder, options, (edit tree) => {
    tree.add_file("cleaned.fits", add => add(cleaned))
    tree.add_file("mask.fits", add => add(mask))
    tree.add_file("report.txt", add => add(report_text))
  })
}

fn main() -> u8 {
  options = cli.read<Options>("crclean") catch e { return cli.report(e) }
  run(options) catch failure {
    return io.report(failure.exit_code, "crclean: {system.unquoted_line(failure.message)}")
  }

  0
}
