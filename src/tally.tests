import ./helpers { at, two_halves }
import ./lineup { Lineup }
import ./timeline

// Ana is in goal for the first half and on the field until 10:35.
fn tally_ana(fixture: Fixture) -> Tally {
  frames = timeline.of(fixture).ticks.map(tick => {
    players: List<Text> = if tick.minute < at("10:35").minute { ["Ana", "Ben"] } else { ["Ben"] }
    keeper = if tick.minute < at("10:20").minute { "Ana" } else { "Ben" }
    Frame { minute: tick.minute, lineup: Lineup { players, keeper } }
  })

  of("Ana", fixture, frames)
}

test "minutes are counted on the field, in goal and on the bench" {
  expect tally_ana(two_halves()) == Tally { available: 40, played: 30, in_goal: 20 }
}

test "a stoppage is neither played nor available" {
  fixture = two_halves(`"running_clock": true, "stoppages": [{"from": "10:05", "until": "10:10"}]`)
  expect tally_ana(fixture) == Tally { available: 35, played: 25, in_goal: 15 }
}

test "a late child's minutes start when they arrive" {
  fixture = two_halves(`"arrivals": [{"child": "Ana", "at": "10:22"}]`)
  expect tally_ana(fixture) == Tally { available: 20, played: 10, in_goal: 0 }
}

test "an injury lasts for the rest of the match unless it has an end" {
  expect tally_ana(two_halves(`"injuries": [{"child": "Ana", "from": "10:15"}]`))
    == Tally { available: 15, played: 15, in_goal: 15 }
  expect tally_ana(two_halves(`"injuries": [{"child": "Ana", "from": "10:15", "until": "10:27"}]`))
    == Tally { available: 33, played: 23, in_goal: 15 }
}

test "time away for two reasons is only taken off once" {
  fixture = two_halves(
    `"arrivals": [{"child": "Ana", "at": "10:10"}], "injuries": [{"child": "Ana", "until": "10:15"}]`
  )
  expect tally_ana(fixture) == Tally { available: 25, played: 15, in_goal: 5 }
}

test "an absence covers the whole match, for that child alone" {
  expect tally_ana(two_halves(`"absences": [{"child": "Ana"}]`)).available == 0
  expect tally_ana(two_halves(`"absences": [{"child": "Ben"}]`)).available == 40
}
