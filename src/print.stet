// Lays out reports as plain text.
import unicode
import ./day { Day }
import ./guarantee { Minutes }
import ./plan { Change, Plan }
import ./report { Line, MatchReport, Report }
import ./season { Season }

pub fn season_report(checked: Report) -> Text {
  (checked.matches.map(match_table) + [standings_table("Season", checked)]).join("\n")
}

pub fn match_plan(drafted: Plan, team_size: Int) -> Text {
  [lineups_and_minutes(drafted, team_size), season_if_followed(drafted.after)].join("\n")
}

pub fn day_plan(planned: Day, team: Season) -> Text {
  matches = planned.by_kickoff().map(drafted => lineups_and_minutes(drafted, team.policy.team_size))
  (matches + [day_table(planned, team), season_if_followed(planned.after())]).join("\n")
}

fn lineups_and_minutes(drafted: Plan, team_size: Int) -> Text {
  var rows: List<List<Text>> = [["Time", "Goal", "Outfield", "Off", "On"]]
  for index, change in drafted.changes() {
    lineup = change.lineup
    rows.push([
      "{change.substitution.at}",
      lineup.keeper else "-",
      names(lineup.players.filter(child => not lineup.is_in_goal(child))),
      names(change.substitution.off),
      if index == 0 { "-" } else { names(change.substitution.on) },
      warnings(change, team_size),
    ])
  }

  "Plan\n{unicode.format_table(rows, [])}\n{match_table(drafted.match_report())}"
}

fn names(children: [Text]) -> Text {
  if children.is_empty() { "-" } else { children.sorted().join(", ") }
}

fn warnings(change: Change, team_size: Int) -> Text {
  var notes = List<Text>()
  missing = team_size - change.lineup.players.size
  if not change.is_at_break { notes.push("between breaks") }
  if missing > 0 { notes.push("{missing.with_noun("player", "players")} short") }
  notes.join(", ")
}

fn match_table(played: MatchReport) -> Text {
  var rows: List<List<Text>> = [
    ["Child", "Available", "Played", "In goal", "Credited", "Owed", "Short"],
  ]
  for line in played.lines {
    rows.push([
      line.child,
      "{line.tally.available}",
      "{line.tally.played}",
      "{line.tally.in_goal}",
      number(line.credited),
      number(line.owed),
      number_or_dash(line.shortfall),
      limits_broken(line),
    ])
  }

  "{played.date} {played.kickoff}, {minutes(played.minutes)} of play\n{columns(rows)}"
}

fn limits_broken(line: Line) -> Text {
  var notes = List<Text>()
  if line.over_daily_limit > 0 {
    notes.push("{minutes(line.over_daily_limit)} over the daily limit")
  }

  if line.over_goal_limit > 0 {
    notes.push("{minutes(line.over_goal_limit)} too long in goal")
  }

  notes.join(", ")
}

fn day_table(planned: Day, team: Season) -> Text {
  date = planned.next().fixture.date
  kickoffs = planned.matches.map(each_match => "{each_match.kickoff}")
  var rows: List<List<Text>> = [["Child"] + kickoffs + ["Total", "Left"]]
  for child in team.squad(date) {
    played = planned.matches.map(each_match => "{each_match.played_by(child.name)}")
    total = planned.after().played_on(date, child.name)
    left = child.limit_under(team.policy, date).map(limit => "{max(limit - total, 0)}") else "-"
    rows.push([child.name] + played + ["{total}", left])
  }

  "Day, if the plan is followed\n{columns(rows)}"
}

fn season_if_followed(after: Report) -> Text {
  standings_table("Season, if the plan is followed", after)
}

fn standings_table(title: Str, checked: Report) -> Text {
  var rows: List<List<Text>> = [["Child", "Available", "Played", "In goal", "Credited", "Behind"]]
  for child, standing in checked.standings {
    rows.push([
      child,
      "{standing.available}",
      "{standing.played}",
      "{standing.in_goal}",
      number(standing.credited),
      number_or_dash(standing.behind),
    ])
  }

  "{title}\n{columns(rows)}"
}

// The first row has the headings. After the name, each column with a heading holds numbers.
fn columns(rows: [List<Text>]) -> Text {
  alignments =
    List.filled_by(rows[0].size, column => if column == 0 { unicode.Align.left } else { :right })
  unicode.format_table(rows, alignments)
}

fn minutes(count: Int) -> Text { count.with_noun("minute", "minutes") }

fn number(amount: Minutes) -> Text { amount.text().without_trailing_zeros() }

fn number_or_dash(amount: Minutes) -> Text {
  if amount == 0 { "-" } else { number(amount) }
}
