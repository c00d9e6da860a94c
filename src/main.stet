// The command. This is the only module that reads or writes anything.
import cli
import io
import system
import ./evidence
import ./pattern { Pattern }
import ./report
import ./survey { Mistake }
import ./weaver

// Weaves surveyed center lines into interlaced straps, and draws them at full size.
data Options {
  survey: cli.File,  // the center lines, widths and visible crossings
  list: Bool,        // also list every strap and crossing
}

Options is cli.Cli { survey as "SURVEY" }

const bad_survey: u8 = 1
const cannot_start: u8 = 2
const output_lost: u8 = 3

type Failure { exit_code: u8, message: Text }

fn run(options: Options) {
  text = io.read_text(options.survey.path()) catch e {
    fail Failure { exit_code: cannot_start, message: "{e}" }
  }

  surveyed = survey.parse(text)
  pattern = Pattern.of(surveyed)
  woven = weaver.weave_pattern(pattern, evidence.surveyed_tops(pattern, surveyed.sightings))

  var findings = report.summary(pattern, woven)
  if options.list { findings.add(report.listing(pattern, woven)) }
  io.write_stdout(findings) catch e { fail Failure { exit_code: output_lost, message: "{e}" } }
}

fn complain(exit_code: u8, message: Str) -> u8 {
  io.report(exit_code, "straps: {system.unquoted_line(message)}")
}

fn main() -> u8 {
  options = cli.read<Options>("straps") catch e { return cli.report(e) }
  run(options) catch e {
    return match e {
      Mistake(mistake) => complain(bad_survey, "line {mistake.line_number}: {mistake.message}")
      Failure(failure) => complain(failure.exit_code, failure.message)
    }
  }

  0
}
