// The command. It only reads a file and prints, and the other modules are the library.
import cli
import io
import json
import system
import ./day { Day }
import ./print
import ./problem { BadMatch }
import ./report
import ./season { Season }

// Checks children's playing time against a league's guarantee, and plans substitutions.
type Command =
  | check(file: cli.FileOrDash)              // report each child's minutes and shortfalls
  | plan(file: cli.FileOrDash, PlanOptions)  // draft the substitutions for the next match
  | day(file: cli.FileOrDash, DayOptions)    // draft them for the day's later matches too

data PlanOptions {
  json: Bool,  // print the plan as an entry for the season's matches
}

data DayOptions {
  json: Bool,  // print the plan as a list of entries for the season's matches
}

Command is cli.Cli
PlanOptions is cli.Cli
DayOptions is cli.Cli

data NoNextMatch {}

fn run(command: Command) -> Text {
  match command {
    :check(file) => print.season_report(report.check(read_season(file)))
    :plan(file, options) => plan_next(read_season(file), options)
    :day(file, options) => plan_day(read_season(file), options)
  }
}

fn plan_next(team: Season, options: PlanOptions) -> Text {
  drafted = day_of(team).next()
  if not options.json { return print.match_plan(drafted, team.policy.team_size) }

  json.pretty(json.encode(drafted.entry())) + "\n"
}

fn plan_day(team: Season, options: DayOptions) -> Text {
  planned = day_of(team)
  if not options.json { return print.day_plan(planned, team) }

  json.pretty(json.encode(planned.entries())) + "\n"
}

fn day_of(team: Season) -> Day {
  next = team.next else fail NoNextMatch {}
  day.for_matches(team, next, team.later)
}

fn read_season(file: cli.FileOrDash) -> Season {
  season.read(io.reader_or_stdin(file.path()).read_all())
}

// Prints the message on standard error, with any control characters escaped, and returns the code.
fn report_error(exit_code: u8, message: Str) -> u8 {
  io.report(exit_code, "fair-minutes: {system.unquoted_line(message)}")
}

fn main() -> u8 {
  command = cli.read<Command>("fair-minutes") catch e { return cli.report(e) }
  output = run(command) catch failure {
    return match failure {
      json.Error(e) => report_error(1, "{e}")
      BadMatch(e) => report_error(1, "{e}")
      NoNextMatch(_) => report_error(1, "the season has no \"next\" match to plan")
      io.Error(e) => report_error(2, "{e}")
    }
  }

  io.with_stdout(add => add(output)) catch e {
    return report_error(3, "the output is incomplete: {e}")
  }

  0
}
