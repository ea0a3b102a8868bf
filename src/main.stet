// The diskloss command. This is the only module that reads files or prints.
import cli
import io
import printf
import system
import ./chance { Chance, Chances }
import ./map_file
import ./overall { Outlook }
import ./placement { Placement }
import ./ranking
import ./report { Findings, Style }
import ./risk
import ./same_disks

// Counts the combinations of disk failures that lose data.
data Options {
  map: cli.File,         // the racks, and where each piece of data lives
  other: cli.File?,      // another placement on the same disks, to compare with it
  up_to: Size = 4,       // the most disks that fail at once
  each_rack: Bool,       // also print a table for each dead rack
  disk_chance: Chance?,  // the chance that each disk fails, such as 0.001, 0.1% or 1/18250
  rack_chance: Chance?,  // the same for each rack; either one adds an overall chance of loss
  one_in: Bool,          // write chances of loss as "1 in N"
}

Options is cli.Cli {
  map as "MAP",
  other as "OTHER",
  up_to as "-n --up-to N",
  disk_chance as "--disk-chance P",
  rack_chance as "--rack-chance Q"
}

// If only one chance is given, the other is 0.
fn Options.chances(self) -> Chances? {
  if @disk_chance is none and @rack_chance is none { return none }
  Chances { disk: @disk_chance else Chance.zero(), rack: @rack_chance else Chance.zero() }
}

fn Options.style(self) -> Style {
  Style { notation: if @one_in { :one_in } else { :percent }, shows_each_rack: @each_rack }
}

type Failure { exit_code: u8, message: Text }

const invalid_map: u8 = 1
const unreadable_map: u8 = 2
const lost_output: u8 = 3

fn name_of(file: cli.File) -> Text { printf.replace_control_chars(file.text()) }

// A file goes by its own name, with its number added if the other file's name is the same.
spec fn is_title(title: Str, own: Str, other: Str, number: Str) -> Bool {
  if own == other { title == own + number } else { title == own }
}

fn names_of(first: cli.File, second: cli.File) -> report.Names {
  claim is_title(result.first, name_of(first), name_of(second), " (1)")
  claim is_title(result.second, name_of(second), name_of(first), " (2)")

  report.Names(name_of(first), name_of(second))
}

fn load(file: cli.File) -> Placement {
  // The placement is read from this file, and from all of it.
  claim if succeeds {
    any io.read_text(path, _) returned contents {
      path == file.path()
        and any map_file.parse(source) returned parsed { source == contents and result == parsed }
    }
  }

  text = io.read_text(file.path()) catch e {
    fail Failure { exit_code: unreadable_map, message: "{e.unquoted()}" }
  }

  map_file.parse(text) catch mistake {
    place = if mistake.line is some(line) { "{name_of(file)}:{line}" } else { name_of(file) }
    fail Failure { exit_code: invalid_map, message: "{place}: {mistake.message}" }
  }
}

spec fn is_or_zero(chance: Chance, option: Chance?) -> Bool {
  if option is some(given) { chance == given } else { chance.failing.value() == 0 }
}

// There's an outlook just if a chance was given, and it's at the chances and the limit that were.
spec fn is_outlook_of(outlook: Outlook?, placement: Placement, options: Options) -> Bool {
  known = outlook else return options.disk_chance is none and options.rack_chance is none
  (options.disk_chance is not none or options.rack_chance is not none)
    and is_or_zero(known.chances.disk, options.disk_chance)
    and is_or_zero(known.chances.rack, options.rack_chance)
    and known.limit == options.up_to
    and known.range.describes(placement, known.chances, options.up_to)
}

spec fn are_findings_of(findings: Findings, placement: Placement, options: Options) -> Bool {
  findings.placement == placement
    and findings.assessment.describes(placement, options.up_to)
    and is_outlook_of(findings.outlook, placement, options)
}

fn examine(take placement: Placement, options: Options) -> Findings {
  claim are_findings_of(result, old placement, options)
  claim if result.outlook is some(outlook) { outlook.chances == options.chances() }

  assessment = risk.assess(placement, options.up_to)
  outlook =
    options.chances().map(chances => overall.assess(placement, assessment, chances, options.up_to))
  Findings { placement, assessment, outlook }
}

fn report_on_one(options: Options) -> Text {
  claim before report.of_placement(title, shown, _) {
    last load(options.map) returned loaded
      and title == name_of(options.map)
      and are_findings_of(shown, loaded, options)
  }

  claim if succeeds { report.of_placement returned result }

  report.of_placement(name_of(options.map), examine(load(options.map), options), options.style())
}

fn report_on_two(options: Options, other: cli.File) -> Text {
  // Each file's tables and warnings are under its own name.
  claim before report.of_placement(title, shown, _) {
    any load(file) returned loaded {
      are_findings_of(shown, loaded, options)
        and ((file == options.map and title == names_of(options.map, other).first)
          or (file == other and title == names_of(options.map, other).second))
    }
  }

  // So are the counts that the verdict is on, and they're counts of the same combinations.
  claim before report.of_comparison(titles, list, limit) {
    limit == options.up_to
      and titles == names_of(options.map, other)
      and any load(one_file) returned one {
        one_file == options.map and any load(other_file) returned another {
          other_file == other
            and same_disks.have_same_disks(one, another)
            and ranking.are_contests_of(list, one, another, options.up_to)
        }
      }
  }

  // A file that's called safer has the lower true chance of losing something.
  claim before report.safety_text(titles, safety) {
    titles == names_of(options.map, other)
      and options.chances() is some(chances)
      and any load(one_file) returned one {
        one_file == options.map and any load(other_file) returned another {
          other_file == other and safety.is_true_of(one, another, chances)
        }
      }
  }

  // A mistake in either map is reported before the slow work on the first one starts.
  (first_map, second_map) = (load(options.map), load(other))
  if same_disks.mismatched_disk(first_map, second_map) is some(disk) {
    message = "can't compare the maps: they don't both have disk {disk} in the same rack"
    fail Failure { exit_code: invalid_map, message }
  }

  (first, second) = (examine(first_map, options), examine(second_map, options))
  contests = ranking.contests(first.assessment, second.assessment)
  proof ranking.contests_are_the_placements_own(
    first.placement, second.placement, first.assessment, second.assessment, options.up_to,
  )
  names = names_of(options.map, other)
  sections = [
    report.of_placement(names.first, first, options.style()),
    report.of_placement(names.second, second, options.style()),
    report.of_comparison(names, contests, options.up_to),
  ]
  var text = sections.join("\n") + report.size_note(first.placement, second.placement)
  if first.outlook is some(ours) and second.outlook is some(theirs) {
    proof overall.safer_is_really_safer(
      ours.range, theirs.range, first.placement, second.placement, ours.chances, options.up_to,
    )
    text.add(report.safety_text(names, overall.compare(ours.range, theirs.range)))
  }

  text
}

fn run(options: Options) {
  // A run that succeeds prints one whole report, and nothing else.
  claim if succeeds {
    if options.other is none {
      any report_on_one(given) returned text { given == options and io.printed() == text }
    } else {
      any report_on_two(given, other) returned text {
        given == options and other == options.other and io.printed() == text
      }
    }
  }

  output = if options.other is some(other) {
    report_on_two(options, other)
  } else {
    report_on_one(options)
  }

  io.with_stdout(print => print(output)) catch e {
    fail Failure { exit_code: lost_output, message: "the output is incomplete: {e.text()}" }
  }
}

fn main() -> u8 {
  options = cli.read<Options>("diskloss") catch e { return cli.report(e) }
  run(options) catch failure {
    return io.report(failure.exit_code, "diskloss: {system.unquoted_line(failure.message)}")
  }

  0
}
