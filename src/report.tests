import random
import ./fixture { Period }
import ./helpers { four_children, march, played_by }
import ./model
import ./plan
import ./sheet { TeamSheet }

fn Report.behind(self) -> List<Minutes> { @standings.values().map(standing => standing.behind) }

fn MatchReport.shortfalls(self) -> List<Minutes> { @lines.map(line => line.shortfall) }

test "children who sat out are short, and a late one less so" {
  late = `"arrivals": [{"child": "Di", "at": "10:25"}]`
  report = check(four_children([played_by("Ana", "Ben", 6, more: late)]))
  expect report.matches[0].shortfalls() == [0, 0, 20, 7.5]
}

test "a shortfall stays until it is made up, whatever order the matches are listed in" {
  report = check(four_children([played_by("Ana", "Cy", 13), played_by("Ana", "Ben", 6)]))
  expect report.matches.map(played => played.date.day) == [6, 13]
  expect report.behind() == [0, 20, 0, 40]
  expect report.standings.get("Ana")
    == Standing { available: 80, played: 80, in_goal: 80, credited: 80 }
}

test "a missed match changes nothing in a child's standing" {
  first = played_by("Ana", "Ben", 6)
  missed = played_by("Ana", "Ben", 13, more: `"absences": [{"child": "Di"}]`)
  expect check(four_children([first, missed])).standings.get("Di")
    == check(four_children([first])).standings.get("Di")
}

test "a shortened match owes less" {
  report = check(four_children([played_by("Ana", "Ben", 6, more: `"ended_at": "10:12"`)]))
  expect report.behind() == [0, 0, 6, 6]
}

test "a daily limit covers all of one day's matches, and starts again the next day" {
  matches = [
    played_by("Ana", "Ben", 6),
    played_by("Ana", "Cy", 6, "12:00"),
    played_by("Ana", "Cy", 7),
  ]
  report = check(four_children(matches, `"daily_limit": 50`))
  expect report.matches.map(played => played.lines[0].over_daily_limit) == [0, 30, 0]
  expect report.matches[1].shortfalls() == [0, 10, 0, 20]
}

test "a limit changes nothing in the matches outside its dates" (limit: Length) {
  plain = four_children([6, 13, 20].map(day => played_by("Ana", "Ben", day)), `"daily_limit": 35`)
  has_ended = each(true, false)
  var limited = copy plain
  for edit child in limited.children {
    child.daily_limit = limit
    if has_ended { child.limit_until = march(5) } else { child.limit_from = march(21) }
  }

  expect check(limited) == check(plain)
}

test "too long in goal is reported" {
  report = check(four_children([played_by("Ana", "Ben", 6)], `"goal_limit": 25`))
  expect report.matches[0].lines.map(line => line.over_goal_limit) == [15, 0, 0, 0]
}

test "an injured child may stay on the sheet outfield, or in goal if nobody else is playing" {
  (injuries, played) = each(
    (`{"child": "Ben", "from": "10:05"}`, [40, 5, 0, 0]),
    (`{"child": "Ana", "from": "10:10"}, {"child": "Ben", "from": "10:05"}`, [10, 5, 0, 0]),
    (`{"child": "Ana", "from": "10:40"}`, [40, 40, 0, 0]),
  )
  report = check(four_children([played_by("Ana", "Ben", 6, more: "\"injuries\": [{injuries}]")]))
  expect report.matches[0].lines.map(line => Int(line.tally.played)) == played
}

test "a child is owed nothing from before they joined, and can't have played then" {
  var team = four_children([played_by("Ana", "Ben", 6), played_by("Ana", "Ben", 13)])
  team.children[3].joined = march(7)
  expect check(team).behind() == [0, 0, 40, 20]

  team.children[1].joined = team.children[3].joined
  expect check(team) fails BadMatch { problem: :not_on_team("Ben"), .. }
}

test "a misspelled name is refused wherever it is" {
  more = each(
    `"arrivals": [{"child": "Dee", "at": "10:05"}]`,
    `"injuries": [{"child": "Dee"}]`,
    `"absences": [{"child": "Dee"}]`,
    `"substitutions": [{"at": "10:05", "off": ["Ben"], "on": ["Dee"]}]`,
  )
  expect check(four_children([played_by("Ana", "Ben", 6, more: more)])) fails BadMatch {
    problem: :not_on_team("Dee"),
    ..,
  }
}

test "matches may follow each other, but not overlap" {
  first = played_by("Ana", "Ben", 6)
  expect check(four_children([first, played_by("Cy", "Di", 6, "10:40")])).matches.size == 2
  expect check(four_children([
    first,
    played_by("Cy", "Di", 6, each("10:00", "10:39")),
  ])) fails BadMatch { problem: :before_last_match_ended, .. }
}

test "a match may take the kickoff of one that was called off, whichever is listed first" {
  called_off = played_by("Ana", "Ben", 6, more: `"ended_at": "10:00"`)
  friendly = played_by("Cy", "Di", 6)
  expect check(four_children([friendly, called_off]))
    == check(four_children([called_off, friendly]))
}

test "a match may be played across the kickoff of one that was called off" {
  called_off = played_by("Ana", "Ben", 6, "10:20", `"ended_at": "09:00"`)
  report = check(four_children([called_off, played_by("Cy", "Di", 6)]))
  expect report.behind() == [20, 20, 0, 0]
}

// Some are called off, at their kickoff or earlier, and others are cut short.
fn crowded_fixture(edit rng: random.Rng) -> Fixture {
  kickoff = 600 + rng.below(8) * 10
  ended_at = Time { minute: kickoff + rng.between(-1, 4) * 10 }
  Fixture {
    date: march(rng.between(6, 7)),
    periods: [Period { start: Time { minute: kickoff }, minutes: rng.below(4) * 10 }],
    ended_at: if rng.chance(0.8) { ended_at } else { none },
  }
}

fn minutes_taken(fixture: Fixture) -> List<(Int, Int)> {
  model.minutes_of_play(fixture).map(((minute, _)) => (Int(fixture.date.day), minute))
}

test "matches are refused just when two share a minute, and the next must follow all" (seed: u32) {
  var rng = random.new(seed), team = four_children([]), taken = List<(Int, Int)>()
  for _ in 0..5 {
    fixture = crowded_fixture(edit rng)
    minutes = minutes_taken(fixture)
    if minutes.all(minute => taken.all(earlier => earlier < minute)) {
      expect plan.for_match(team, fixture).match_report().minutes == minutes.size
    } else {
      expect plan.for_match(team, fixture) fails BadMatch { problem: :before_last_match_ended, .. }
    }

    played = PlayedMatch.new(fixture, TeamSheet { starters: [] })
    team.matches.insert(rng.between(0, team.matches.size), played)
    if minutes.any(minute => taken.has(minute)) {
      expect check(team) fails BadMatch { problem: :before_last_match_ended, .. }
      return
    }

    taken += minutes
    expect check(team).matches.sum(each_match => each_match.minutes) == taken.size
  }
}
