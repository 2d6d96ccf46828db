// Helpers that the tests share. In each, `more` is any other fields as JSON, with no leading comma.
import json
import time
import ./clock { Time }
import ./fixture { Fixture }
import ./plan { Plan }
import ./season { Season }

pub fn at(text: Str) -> Time { Time.read(text) else panic("a test's time is valid") }

pub fn march(day: Int) -> time.Date { time.Date { year: 2027, month: 3, day } }

pub fn after_comma(more: Str) -> Text {
  if more.is_empty() { "" } else { ", {more}" }
}

// Two halves of 20 minutes at 10:00 and 10:25, each with a break in the middle.
pub fn two_halves(more: Str = "") -> Fixture {
  fixture_from(
    `"periods": [{"start": "10:00", "minutes": 20, "breaks": [10]},`
      + `{"start": "10:25", "minutes": 20, "breaks": [10]}]`
      + after_comma(more)
  )
}

pub fn fixture_from(fields: Str) -> Fixture {
  json.decode_strict<Fixture>("\{\"date\": \"2027-03-06\", {fields}}")
}

// Ana, Ben, Cy and Di, in a team of two with a guarantee of half of each match. `more` is added to
// the policy.
pub fn four_children(matches: [Text], more: Str = "") -> Season {
  season.read("""
    \{
      "policy": \{"team_size": 2, "guarantee_percent": 50{after_comma(more)}},
      "children": [\{"name": "Ana"}, \{"name": "Ben"}, \{"name": "Cy"}, \{"name": "Di"}],
      "matches": [{matches.join(", ")}]
    }
    """)
}

// A match in March of one 40-minute period, with a break every 10 minutes.
pub fn match_on(day: Int, start: Str, more: Str = "") -> Text {
  period = "\{\"start\": \"{start}\", \"minutes\": 40, \"breaks\": [10, 20, 30]}"
  "\{\"date\": \"2027-03-{day.zero_pad(2)}\", \"periods\": [{period}]{after_comma(more)}}"
}

// The same, with two children who play all of it. The first is in goal.
pub fn played_by(keeper: Str, other: Str, day: Int, start: Str = "10:00", more: Str = "") -> Text {
  match_on(
    day,
    start,
    "\"starters\": [\"{keeper}\", \"{other}\"], \"keeper\": \"{keeper}\"{after_comma(more)}",
  )
}

// The match that `match_on` gives, ready to be planned.
pub fn fixture_on(day: Int, start: Str, more: Str = "") -> Fixture {
  json.decode_strict<Fixture>(match_on(day, start, more))
}

pub fn minutes_played(drafted: Plan) -> List<Int> {
  drafted.match_report().lines.map(line => Int(line.tally.played))
}

// The message that the attempt fails with, if it does.
pub fn refusal_from<E: Shown>(attempt: fn() fails E) -> Text? {
  attempt() catch e { return "{e}" }
  none
}
