// The diskloss command. This is the only module that reads files or prints.
import cli
import io
import printf
import system
import ./map_file
import ./placement { Placement }
import ./report
import ./risk

// Counts the combinations of disk failures that lose data.
data Options {
  map: cli.File,    // the racks, and where each piece of data lives
  up_to: Size = 4,  // the most disks that fail at once
  each_rack: Bool,  // also print a table for each dead rack
}

Options is cli.Cli { map as "MAP", up_to as "-n --up-to N" }

type Failure { exit_code: u8, message: Text }

const invalid_map: u8 = 1
const unreadable_map: u8 = 2
const lost_output: u8 = 3

fn name_of(file: cli.File) -> Text { printf.replace_control_chars(file.text()) }

fn load(file: cli.File) -> Placement {
  text = io.read_text(file.path()) catch e {
    fail Failure { exit_code: unreadable_map, message: "{e.unquoted()}" }
  }

  map_file.parse(text) catch mistake {
    place = if mistake.line is some(line) { "{name_of(file)}:{line}" } else { name_of(file) }
    fail Failure { exit_code: invalid_map, message: "{place}: {mistake.message}" }
  }
}

fn run(options: Options) {
  placement = load(options.map)
  assessment = risk.assess(placement, options.up_to)
  output = report.of_placement(name_of(options.map), placement, assessment, options.each_rack)
  io.with_stdout(print => print(output)) catch e {
    fail Failure { exit_code: lost_output, message: "the output is incomplete: {e.text()}" }
  }
}

fn main() -> u8 {
  options = cli.read<Options>("diskloss") catch e { return cli.report(e) }
  run(options) catch failure {
    return io.report(failure.exit_code, "diskloss: {system.unquoted_line(failure.message)}")
  }

  0
}
