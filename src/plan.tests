import ./fixture { Arrival, TimeAway }
import ./guarantee { Minutes, Policy }
import ./helpers {
  at, fixture_from, fixture_on, four_children, march, minutes_played, played_by, two_halves,
}
import ./season { Child, PlayedMatch }

fn plan_after(matches: [Text], next: Fixture, policy: Str = "") -> Plan {
  for_match(four_children(matches, policy), next)
}

fn Plan.behind(self) -> List<Minutes> { @after.standings.values().map(standing => standing.behind) }

test "a first match is shared equally, with changes only at its breaks" {
  plan = plan_after([], fixture_on(6, "10:00"))
  expect minutes_played(plan) == [20, 20, 20, 20]
  expect plan.changes().all(change => change.is_at_break)
}

test "an absent child's minutes make up the largest shortfall" {
  late = `"arrivals": [{"child": "Cy", "at": "10:30"}]`
  first = played_by("Ana", "Ben", 6, more: late)
  plan = plan_after([first], fixture_on(13, "10:00", `"absences": [{"child": "Ana"}]`))
  expect minutes_played(plan) == [0, 20, 20, 40]
  expect plan.behind() == [0, 0, 5, 0]
}

test "a late child gets their share of what is left" {
  plan = plan_after([], fixture_on(6, "10:00", `"arrivals": [{"child": "Di", "at": "10:25"}]`))
  expect minutes_played(plan)[3] == 10
  expect plan.behind() == [0, 0, 0, 0]
}

test "a shortened match is shared equally too" {
  expect minutes_played(plan_after([], fixture_on(6, "10:00", `"ended_at": "10:20"`)))
    == [10, 10, 10, 10]
}

test "earlier matches of a tournament use up the daily limit" {
  first = played_by("Ana", "Ben", 6)
  expect minutes_played(plan_after([first], fixture_on(6, "12:00"), `"daily_limit": 40`))
    == [0, 0, 40, 40]
  expect minutes_played(plan_after([first], fixture_on(7, "12:00"), `"daily_limit": 40`))
    == [20, 20, 20, 20]
}

test "a child's own limit applies when it is the lower" {
  var team = four_children([], `"daily_limit": 60`)
  team.children[0].daily_limit = 15
  expect minutes_played(for_match(team, fixture_on(6, "10:00")))[0] == 10
}

test "a player who has to come off between breaks is replaced" {
  plan = plan_after([], fixture_on(6, "10:00", `"ended_at": "10:10"`), `"daily_limit": 6`)
  expect minutes_played(plan).sorted() == [4, 4, 6, 6]
  expect plan.changes().map(change => change.is_at_break) == [true, false]
}

test "a child who will reach their daily limit still takes a turn in goal before then" {
  next = fixture_on(6, "10:00", `"absences": [{"child": "Cy"}, {"child": "Di"}]`)
  var team = four_children([], `"goal_limit": 20`)
  team.children[0].daily_limit = each(25, 30)
  lines = for_match(team, next).match_report().lines
  expect lines.map(line => line.tally.in_goal) == [20, 20, 0, 0]
}

test "a child who leaves early takes a turn in goal first, if that keeps to the goal limit" {
  next = fixture_from(
    `"periods": [{"start": "10:00", "minutes": 40, "breaks": [25]}],`
      + `"absences": [{"child": "Ben", "from": "10:10"}]`
  )
  var team = four_children([], `"goal_limit": 15`)
  team.policy.team_size = 4
  expect for_match(team, next).match_report().lines.all(line => line.over_goal_limit == 0)
}

// Starting Ana would need no change between breaks, but would waste Ben's five minutes.
test "keeping the team full comes before changing only at breaks" {
  away = `"absences": [{"child": "Ben", "from": "10:05"}, {"child": "Di"}]`
  var team = four_children([])
  team.children[0].daily_limit = 10
  expect minutes_played(for_match(team, fixture_on(6, "10:00", away))) == [10, 5, 40, 0]
}

// Di has to be on until she leaves, and then Ana and Ben have just enough to finish the match.
test "a child who leaves early plays until then, if the team would otherwise end up short" {
  next = fixture_on(6, "10:00", `"absences": [{"child": "Di", "from": "10:25"}]`)
  var team = four_children([])
  team.children[0].daily_limit = 5
  team.children[1].daily_limit = 10
  expect minutes_played(for_match(team, next)) == [5, 10, 40, 25]
}

test "the team is kept full when the daily limits leave just enough minutes" {
  next = fixture_on(6, "10:00", `"absences": [{"child": "Di"}]`)
  var team = four_children([])
  team.children[0].daily_limit = 14
  team.children[1].daily_limit = 36
  team.children[2].daily_limit = 30
  expect minutes_played(for_match(team, next)) == [14, 36, 30, 0]
}

// Starting Cy would give her five minutes, but then Ben would have to keep goal for the other 35.
test "keeping to the goal limit comes before giving everyone some time" {
  next = fixture_from(
    `"periods": [{"start": "10:00", "minutes": 50, "breaks": [40]}],`
      + `"arrivals": [{"child": "Ben", "at": "10:05"}],`
      + `"absences": [{"child": "Ana", "from": "10:20", "until": "10:40"},`
      + `{"child": "Cy", "from": "10:05"}, {"child": "Di"}]`
  )
  var team = four_children([], `"goal_limit": 30`)
  team.policy.team_size = 1
  expect minutes_played(for_match(team, next)) == [20, 30, 0, 0]
}

// The names are those of the keepers in turn, each with the time that they go in goal.
fn Plan.keepers(self) -> Text {
  changes = @changes().filter(change => change.substitution.keeper is not none)
  changes.map(change => "{change.substitution.at} {change.lineup.keeper else "-"}").join(", ")
}

const one_keeper = `"goal_limit": 20, "keeper_per_period": true`

// If Ana or Ben started in goal, nobody would pass the goal limit.
test "a keeper who can't finish the period isn't picked just to share the goal out" {
  away = `"absences": [{"child": "Ana", "from": "10:20"}, {"child": "Di"}]`
  var team = four_children([], one_keeper)
  team.children[1].daily_limit = each(20, 25)
  expect for_match(team, fixture_on(6, "10:00", away)).keepers() == "10:00 Cy"
}

test "a keeper who is injured is replaced at once, and doesn't take the goal back" {
  away = `"injuries": [{"child": "Ana", "from": "10:05", "until": "10:08"}],`
    + `"arrivals": [{"child": "Ben", "at": "10:02"}],`
    + `"absences": [{"child": "Cy"}, {"child": "Di"}]`
  plan = plan_after([], fixture_on(6, "10:00", away), one_keeper)
  expect plan.keepers() == "10:00 Ana, 10:05 Ben"
  expect minutes_played(plan) == [37, 38, 0, 0]
}

test "if a period is longer than the daily limit, a keeper stays until they reach it" {
  plan = plan_after([], fixture_on(6, "10:00"), one_keeper + `, "daily_limit": 30`)
  expect plan.keepers().split(',').map(turn => turn.trim().first_bytes(5)) == ["10:00", "10:30"]
  expect minutes_played(plan).sum() == 80 and minutes_played(plan).all(minutes => minutes <= 30)
}

// Ana could keep all of the first half, but then nobody would be left for the second.
test "a full team comes before one keeper a period" {
  next = two_halves(
    `"ended_at": "10:35",`
      + `"absences": [{"child": "Ben", "from": "10:10"}, {"child": "Cy"}, {"child": "Di"}]`
  )
  var team = four_children([], one_keeper + `, "daily_limit": 20`)
  team.policy.team_size = 1
  expect for_match(team, next).keepers() == "10:00 Ben, 10:10 Ana"
}

// Ana could finish the match if Ben had a turn while he is there.
test "a keeper who could play on isn't rested to save their minutes" {
  away = `"arrivals": [{"child": "Ben", "at": "10:10"}],`
    + `"absences": [{"child": "Ben", "from": "10:20"}, {"child": "Cy"}, {"child": "Di"}]`
  var team = four_children([], one_keeper + `, "daily_limit": 30`)
  team.policy.team_size = 1
  expect minutes_played(for_match(team, fixture_on(6, "10:00", away))) == [30, 0, 0, 0]
}

test "a child who has left the team isn't picked" {
  var team = four_children([])
  team.children[0].left = march(5)
  expect not for_match(team, fixture_on(6, "10:00")).sheet().names().has("Ana")
}

test "a match that is called off has an empty plan" {
  plan = plan_after([], fixture_on(6, "10:00", `"ended_at": "10:00"`))
  expect plan.sheet() == TeamSheet { starters: [] }
}

test "the next match has to come after those that were played, and name only the team" {
  expect plan_after([played_by("Ana", "Ben", 13)], fixture_on(6, "10:00")) fails BadMatch {
    problem: :before_last_match_ended,
    ..,
  }

  expect plan_after([], fixture_on(6, "10:00", `"injuries": [{"child": "Dee"}]`)) fails BadMatch {
    problem: :not_on_team("Dee"),
    ..,
  }
}

test "the next match may be before one that was called off" {
  called_off = played_by("Ana", "Ben", each(6, 13), "14:00", `"ended_at": "09:00"`)
  expect minutes_played(plan_after([called_off], fixture_on(6, "10:00"))) == [20, 20, 20, 20]
}

test "a team that follows its plans all season is never short, and shares time and goal evenly" {
  set_time_limit(120s)
  policy = Policy { team_size: 7, guarantee_percent: 50, goal_credit_percent: 50, goal_limit: 25 }
  var team = Season {
    policy,
    children: List.filled_by(11, number => Child { name: "child {number}" }),
  }

  for day in 1..=10 {
    var next = fixture_from(
      `"periods": [{"start": "10:00", "minutes": 25, "breaks": [12]},`
        + `{"start": "10:30", "minutes": 25, "breaks": [12]}]`
    )
    next.date = march(day)
    next.arrivals = [Arrival { child: "child {day}", at: at("10:08") }]
    next.absences = [TimeAway { child: "child {(day + 4) % 11}" }]
    plan = for_match(team, next)
    expect plan.changes().all(change => change.is_at_break)
    expect plan.match_report().lines.all(line => line.shortfall == 0 and line.over_goal_limit == 0)
    team.matches.push(PlayedMatch.new(next, plan.sheet()))
  }

  // An even share is a little over 66%, and an even time in goal is 45 minutes, give or
  // take a spell.
  for _, standing in report.check(team).standings {
    expect 64 <= standing.credited.units / standing.available <= 68
    expect 33 <= standing.in_goal <= 58
  }
}
