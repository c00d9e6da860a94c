// The command. This is the only module that reads or writes anything.
import cli
import io
import system
import ./bands { Band }
import ./evidence
import ./frame { Dpi, Frame }
import ./interlace
import ./pattern { Pattern }
import ./picture { Picture }
import ./png
import ./repeats
import ./report
import ./scene { Scene }
import ./strays
import ./strips
import ./survey { Mistake, Survey }
import ./tucks
import ./weave { Weave }

// Weaves surveyed center lines into interlaced straps, and draws them at full size.
data Options {
  survey: cli.File,      // the center lines, widths and visible crossings
  out: cli.File?,        // where to save the picture, as a PNG
  dpi: Dpi = 300,        // its pixels per inch
  strips: Millimeters?,  // cut it into strips at most MM high, and make --out their folder
  list: Bool,            // also list every strap and crossing
} where strips is none or out is not none, "--strips needs --out"

type Millimeters = u32 where it > 0, "must be at least 1"

Options is cli.Cli {
  survey as "SURVEY", out as "-o --out PATH", strips as "--strips MM"
}

const bad_survey: u8 = 1
const cannot_start: u8 = 2
const output_lost: u8 = 3

type Failure { exit_code: u8, message: Text }

// Whatever is reported or drawn is woven to fit the `over` lines of the survey that was read.
claim before report.summary(pattern, woven) {
  last survey.parse(_) returned surveyed and is_woven_from(surveyed, pattern, woven)
}

claim before report.listing(pattern, woven) {
  last survey.parse(_) returned surveyed and is_woven_from(surveyed, pattern, woven)
}

claim before Scene.of(pattern, _, _, woven) {
  last survey.parse(_) returned surveyed and is_woven_from(surveyed, pattern, woven)
}

spec fn is_woven_from(surveyed: Survey, pattern: Pattern, woven: Weave) -> Bool {
  last repeats.rebuild(_) returned traced
    and evidence.surveyed_tops(traced, surveyed.sightings) returns seen
    and evidence.records(seen, traced, surveyed.sightings)
    and tucks.set_apart(traced, seen) returns (_, still_seen)
    and tucks.is_set_apart(traced, seen, pattern, still_seen)
    and woven.is_right_for(still_seen, pattern.links)
}

// No file is replaced or removed until it's been found not to be the survey.
claim before io.save_with(path) { is_not_the_survey(path) }
claim before io.remove(path) { is_not_the_survey(path) }
claim never uses files except [files.read, io.make_folders, io.remove, io.save_with]

spec fn is_not_the_survey(path: Path) -> Bool {
  last io.read_text(surveyed) returned _ and io.is_same_file(surveyed, path) returned false
}

fn run(options: Options) {
  (pattern, woven) = interlace.weave_survey(survey.parse(read_survey(options)))
  bands = Band.all_of(pattern)
  (overlaps, stray_overlaps) = strays.sort_out(pattern, bands, woven)

  var findings = report.summary(pattern, woven)
  findings.add(report.strays(pattern, stray_overlaps))
  findings.add(report.repairs(pattern))
  if options.list { findings.add(report.listing(pattern, woven)) }

  if options.out is some(out) {
    scene = Scene.of(pattern, bands, overlaps, woven)
    findings.add(draw(scene, out.path(), options))
  }

  io.write_stdout(findings)
}

// Saves the picture or its strips, and returns a line about each file.
fn draw(take scene: Scene, out: Path, options: Options) -> Text {
  frame = Frame.around(scene.bands, options.dpi)
  if max(frame.width, frame.height) > png.max_side {
    fail Failure { exit_code: cannot_start, message: "that's too large for a PNG. Lower --dpi" }
  }

  picture = Picture.of(scene, frame)
  if options.strips is some(height) {
    return save_strips(picture, out, height, options.survey.path())
  }

  io.save_with(out, add => picture.write(0, frame.height, add))
  report.placement("picture", frame, 0, frame.height)
}

fn save_strips(picture: Picture, folder: Path, strip_height: Millimeters, source: Path) -> Text {
  max_rows = Int(strip_height) * picture.frame.pixels_per_meter / 1000
  if max_rows == 0 {
    fail Failure { exit_code: cannot_start, message: "--strips is less than one row of pixels" }
  }

  parts = strips.cut(picture.frame.height, max_rows)
  names = List.filled_by(parts.size, index => strips.file_name(index, parts.size))
  paths: List<Path> = names.map(name => "{folder}/{name}")
  for checked, path in paths {
    invariant every index in 0..checked { io.is_same_file(source, paths[index]) returned false }

    spare_survey(source, path)
  }

  // If this run stops halfway, an earlier run's strips mustn't make the set look complete.
  io.make_folders(folder)
  for path in paths { io.remove(path) }

  var placements = ""
  for index, strip in parts {
    io.save_with(paths[index], add => picture.write(strip.first, strip.end, add))
    placements.add(report.placement(names[index], picture.frame, strip.first, strip.end))
  }

  placements
}

fn read_survey(options: Options) -> Text {
  path = options.survey.path()
  text = io.read_text(path) catch e { fail Failure { exit_code: cannot_start, message: "{e}" } }
  if options.out is some(out) { spare_survey(path, out.path()) }
  text
}

fn spare_survey(source: Path, output: Path) {
  if io.is_same_file(source, output) {
    fail Failure { exit_code: cannot_start, message: "--out would overwrite the survey" }
  }
}

fn complain(exit_code: u8, message: Str) -> u8 {
  io.report(exit_code, "straps: {system.unquoted_line(message)}")
}

fn main() -> u8 {
  options = cli.read<Options>("straps") catch e { return cli.report(e) }
  run(options) catch e {
    return match e {
      Mistake(mistake) => complain(bad_survey, "line {mistake.line_number}: {mistake.message}")
      Failure(failure) => complain(failure.exit_code, failure.message)
      io.Error(error) => complain(output_lost, "{error}")
    }
  }

  0
}
