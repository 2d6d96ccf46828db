import ./helpers { fixture_on, four_children, played_by }

const called_off = `"ended_at": "08:00"`

// Returns the kickoffs in the order that they are planned, or else why they are refused.
fn verdict(next: Fixture, later: [Fixture], played: [Text] = []) -> Text {
  team = four_children(played)
  matches = of_day(team, report.check(team), next, later) catch bad { return "{bad}" }
  matches.map(coming => "{coming.fixture.kickoff()}").join(" ")
}

fn overlap_at(kickoff: Str) -> Text {
  "the match on 2027-03-06 at {kickoff}: it starts before another planned match has ended"
}

test "later matches may be in any order, and may start as the one before ends" {
  expect verdict(fixture_on(6, "10:00"), [fixture_on(6, "11:20"), fixture_on(6, "10:40")])
    == "10:00 10:40 11:20"
}

test "a later match on another date is refused, even if it's called off" {
  date = each(5, 7)
  later = fixture_on(date, "11:00", each("", called_off))
  expect verdict(fixture_on(6, "10:00"), [later], [played_by("Ana", "Ben", 6, "09:00")])
    == "the match on 2027-03-0{date} at 11:00: it isn't on the same day as the next match"
}

test "a later match that starts before the next has ended is refused" {
  kickoff = each("10:39", "10:00", "09:30", "08:00")
  expect verdict(fixture_on(6, "10:00"), [fixture_on(6, kickoff)]) == overlap_at(kickoff)
}

test "a later match that starts before another later one has ended is refused" {
  later = [fixture_on(6, "12:39"), fixture_on(6, "12:10", called_off), fixture_on(6, "12:00")]
  expect verdict(fixture_on(6, "10:00"), later) == overlap_at("12:39")
}

test "a stoppage makes a planned match end later, and an early end sooner" {
  stopped = fixture_on(6, "10:00", `"stoppages": [{"from": "10:10", "until": "10:15"}]`)
  expect verdict(stopped, [fixture_on(6, "10:44")]) == overlap_at("10:44")
  expect verdict(fixture_on(6, "10:00", `"ended_at": "10:20"`), [fixture_on(6, "10:20")])
    == "10:00 10:20"
}

test "a called-off match is in nobody's way" {
  kickoff = each("09:00", "10:00", "10:20")
  expect verdict(fixture_on(6, "10:00"), [fixture_on(6, kickoff, called_off)]) == "10:00 {kickoff}"
  expect verdict(fixture_on(6, "10:00", called_off), [fixture_on(6, kickoff)]) == "10:00 {kickoff}"
}

test "a later match is checked as the next is" {
  played = [played_by("Ana", "Ben", 6, "12:30")]
  (kickoff, slip, problem) = each(
    ("14:00", `"injuries": [{"child": "Dee"}]`, "Dee isn't on the team that day"),
    (
      "14:00",
      `"ended_at": "2:30"`,
      "02:30 is more than 8 hours before the kickoff, and times are on the 24-hour clock",
    ),
    ("23:30", "", "the match runs past midnight"),
    ("13:00", "", "it starts before another recorded match has ended"),
  )
  expect verdict(fixture_on(6, "10:00", called_off), [fixture_on(6, kickoff, slip)], played)
    == "the match on 2027-03-06 at {kickoff}: {problem}"
}
