import json
import ./helpers { at, fixture_from, two_halves }

fn Timeline.breaks(self) -> Text {
  @ticks.filter(tick => tick.is_break).map(tick => "{Time { minute: tick.minute }}").join(" ")
}

fn Timeline.period_starts(self) -> Text {
  @ticks.filter(tick => tick.starts_period).map(tick => "{Time { minute: tick.minute }}").join(" ")
}

test "half-time isn't playing time" {
  timeline = of(two_halves())
  expect timeline.ticks.size == 40
  expect timeline.breaks() == "10:00 10:10 10:25 10:35"
  expect timeline.end == at("10:45")
}

test "a stoppage delays the rest of its period" {
  timeline = of(two_halves(`"stoppages": [{"from": "10:30", "until": "11:00"}]`))
  expect timeline.ticks.size == 40
  expect timeline.breaks() == "10:00 10:10 10:25 11:05"
  expect timeline.end == at("11:15")
}

test "with a running clock a stoppage is lost, and a break in it waits for play to resume" {
  timeline =
    of(two_halves(`"running_clock": true, "stoppages": [{"from": "10:08", "until": "10:14"}]`))
  expect timeline.ticks.size == 34
  expect timeline.breaks() == "10:00 10:14 10:25 10:35"
  expect timeline.end == at("10:45")
}

test "stoppages that overlap, or come out of order, are only lost once" {
  stoppages = `[{"from": "10:18", "until": "10:28"}, {"from": "10:15", "until": "10:19"}]`
  expect of(two_halves("\"running_clock\": true, \"stoppages\": {stoppages}")).ticks.size == 32
}

test "a match can be cut short at any time" {
  (end, minutes) = each(("09:00", 0), ("10:07", 7), ("10:22", 20), ("10:30", 25), ("12:00", 40))
  expect of(two_halves("\"ended_at\": \"{end}\"")).ticks.size == minutes
}

test "a match that is abandoned in a stoppage never reaches its second half" {
  timeline =
    of(two_halves(`"stoppages": [{"from": "10:12", "until": "10:50"}], "ended_at": "10:50"`))
  expect timeline.ticks.size == 12
}

test "a match that is abandoned at half-time lasts until then, so a change before that can stand" {
  expect of(two_halves(`"ended_at": "10:24"`)).end == at("10:24")
}

test "a period may start just as the one before it ends, even if that ran late" {
  periods = `"periods": [{"start": "10:00", "minutes": 20}, {"start": "10:20", "minutes": 20}]`
  expect of(fixture_from(periods)).breaks() == "10:00 10:20"
  expect of(two_halves(`"stoppages": [{"from": "10:05", "until": "10:10"}]`)).breaks()
    == "10:00 10:15 10:25 10:35"
}

test "a period starts with its first minute of play, and a stoppage doesn't start another" {
  (more, starts) = each(
    ("", "10:00 10:25"),
    (`"stoppages": [{"from": "10:08", "until": "10:13"}]`, "10:00 10:25"),
    (`"stoppages": [{"from": "10:22", "until": "10:27"}]`, "10:00 10:27"),
    (`"stoppages": [{"from": "10:00", "until": "10:37"}], "running_clock": true`, "10:37"),
    // The first half resumes after the second was due, and is then abandoned.
    (`"stoppages": [{"from": "10:08", "until": "10:30"}], "ended_at": "10:40"`, "10:00"),
  )
  expect of(two_halves(more)).period_starts() == starts
}

test "periods can't overlap" {
  expect of(
    two_halves(`"stoppages": [{"from": "10:05", "until": "10:11"}]`)
  ) fails Problem.periods_overlap(at("10:25"))

  backwards = `"periods": [{"start": "11:00", "minutes": 20}, {"start": "10:00", "minutes": 20}]`
  expect of(fixture_from("{backwards}, \"ended_at\": \"11:10\"")) fails Problem.periods_overlap(
    at("10:00")
  )
}

test "a match has to end by midnight" {
  expect of(fixture_from(`"periods": [{"start": "23:40", "minutes": 20}]`)).end == at("24:00")
  expect of(
    fixture_from(`"periods": [{"start": "23:41", "minutes": 20}]`)
  ) fails Problem.past_midnight
}

test "a fixture that makes no sense isn't read" {
  fields = each(
    `"periods": []`,
    `"periods": [{"start": "10:00", "minutes": -1}]`,
    `"periods": [{"start": "10:00", "minutes": 20, "breaks": [21]}]`,
  )
  expect fixture_from(fields) fails json.Error { .. }
  expect two_halves(`"stoppages": [{"from": "10:30", "until": "10:29"}]`) fails json.Error { .. }
}
