import ./guarantee { Policy }
import ./helpers { at, fixture_from, fixture_on, four_children, minutes_played }
import ./season { Child }
import ./sheet { Substitution, TeamSheet }

// One at a time, the two would play all of the first three matches, and none of the fourth.
test "children who are behind still get their share of the day's last match" {
  set_time_limit(120s)
  names = List.filled_by(10, number => "child {number}")
  var team = Season {
    policy: Policy { team_size: 7, guarantee_percent: 50, daily_limit: 120 },
    children: names.map(name => Child { name }),
  }

  for day in 1..=3 {
    starters = names.first_items(8).filter(name => name != names[day])
    sheet = TeamSheet { starters, keeper: starters[day] }
    team.matches.push(PlayedMatch.new(fixture_on(day, "10:00"), sheet))
  }

  later = ["10:00", "11:00", "12:00"].map(start => fixture_on(6, start))
  planned = for_matches(team, fixture_on(6, "09:00"), later)
  for drafted in planned.plans {
    expect minutes_played(drafted).sum() == 7 * 40
    expect minutes_played(drafted).all(minutes => minutes >= 20)
  }

  expect names[8..].all(name => planned.after().standings[name].played == 120)
}

// Two halves of 30 minutes from that hour, with a break every five.
fn long_match(hour: Int) -> Fixture {
  halves = ["00", "35"].map(
    minute => "\{\"start\": \"{hour}:{minute}\", \"minutes\": 30, \"breaks\": [5, 10, 15, 20, 25]}"
  )
  fixture_from("\"periods\": [{halves.join(", ")}]")
}

test "a child whose limit just covers their shares gets one in each match" {
  set_time_limit(120s)
  (team_size, matches, keeper_per_period) = each((11, 5, false), (9, 3, true))
  var team = Season {
    policy: Policy { team_size, guarantee_percent: 50, keeper_per_period },
    children: List.filled_by(14, number => Child { name: "child {number}" }),
  }

  team.children[0].daily_limit = matches * 30
  fixtures = List.filled_by(matches, number => long_match(9 + number * 2))
  planned = for_matches(team, fixtures[0], fixtures[1..])
  expect planned.plans.map(drafted => minutes_played(drafted)[0]) == List.filled(matches, 30)
}

// One child sat out the last match and is 24 behind. The keeper and the rest are 4 behind.
test "the child who is furthest behind doesn't have their limit used up in goal" {
  set_time_limit(120s)
  names = List.filled_by(10, number => "child {number}")
  furthest = each(0, 4, 9)
  others = names.filter(name => name != names[furthest])
  sheet = TeamSheet {
    starters: others[..5],
    keeper: others[0],
    substitutions: [Substitution { at: at("10:20"), off: others[1..5], on: others[5..] }],
  }

  team = Season {
    policy: Policy {
      team_size: 5,
      guarantee_percent: 60,
      goal_credit_percent: 50,
      daily_limit: 50,
    },
    children: names.map(name => Child { name }),
    matches: [PlayedMatch.new(fixture_on(1, "10:00"), sheet)],
  }

  planned = for_matches(team, fixture_on(6, "09:00"), [fixture_on(6, "11:00")])
  expect planned.plans.map(drafted => drafted.match_report().lines[furthest].credited) == [20, 20]
}

test "children are rested in one match to keep the team full in the next" {
  team = four_children([], `"daily_limit": 40`)
  later = fixture_on(6, "11:00", `"absences": [{"child": "Cy"}, {"child": "Di"}]`)
  expect for_matches(team, fixture_on(6, "10:00"), [later]).plans.map(minutes_played)
    == [[0, 0, 40, 40], [40, 40, 0, 0]]
}

// Resting Ana for half of the first match would leave as few places empty, and nobody out.
test "a child isn't rested unless another takes the place" {
  var team = four_children([])
  team.children = [Child { name: "Ana", daily_limit: 40 }, Child { name: "Ben" }]
  planned = for_matches(team, fixture_on(6, "10:00"), [fixture_on(6, "11:00")])
  expect planned.plans.map(minutes_played) == [[40, 40], [0, 40]]
}

// The first match could be full, but then all four would miss the second.
test "when the limits can't fill the day, a place that's empty early counts as one that's empty late" {
  team = four_children([], `"daily_limit": 20`)
  planned = for_matches(team, fixture_on(6, "10:00"), [fixture_on(6, "11:00")])
  expect planned.plans.map(drafted => minutes_played(drafted).sorted())
    == [[10, 20, 20, 20], [0, 0, 0, 10]]
}

test "a day with nobody on the team has empty plans" {
  team = Season { ..four_children([]), children: [] }
  planned = for_matches(team, fixture_on(6, "10:00"), [fixture_on(6, "11:00")])
  expect planned.entries().map(entry => entry.sheet.value)
    == List.filled(2, TeamSheet { starters: [] })
}
