// Plays whole seasons, drawn at random, and compares the library with the model in model.tests.
import json
import random
import ./day
import ./guarantee { Minutes }
import ./hand_sheets { careless_sheet, sheet_by_hand }
import ./helpers { refusal_from }
import ./model {
  Goal, add_match, daily_limits, end_of, entrances_while_away, follow, goal_by_minute, is_there,
  kickoff_of, period_of, read_sheet,
}
import ./plan
import ./problem { BadMatch }
import ./report { Report, Standing }
import ./samples { random_changing_team, random_day, random_fixture, random_slip, random_team }
import ./season { PlayedMatch }
import ./tally { Tally }

test "every plan keeps the rules, and every report matches the model" (seed: u32) {
  set_time_limit(120s)
  var rng = random.new(seed), team = random_team(edit rng)
  var left = Map<Text, Int>(), behind = team.children.map(_ => 0)
  team.policy.keeper_per_period = each(false, true)
  policy = team.policy
  for number in 0..4 {
    fixture = random_fixture(edit rng, team, number)
    if number % 2 == 0 { left = daily_limits(team, fixture.date) }
    drafted = plan.for_match(team, fixture)
    left_at_kickoff = copy left
    tallies = follow(team, fixture, drafted.sheet(), edit left)

    team.matches.push(PlayedMatch.new(fixture, drafted.sheet()))
    checked = report.check(team)
    expect checked == drafted.after
    for child, line in checked.matches[number].lines {
      Tally { available, played, in_goal } = tallies[child]
      owed = min(available * policy.guarantee_percent, left_at_kickoff[line.child] * 100)
      credited = (played - in_goal) * 100 + in_goal * policy.goal_credit_percent
      behind[child] = max(behind[child] + owed - credited, 0)
      expect line.tally == tallies[child]
      expect line.shortfall == Minutes.units(max(owed - credited, 0))
      expect checked.standings[line.child].behind == Minutes.units(behind[child])
    }
  }
}

test "a season kept by hand matches the model, and plans made from it keep the rules" (seed: u32) {
  set_time_limit(120s)
  var rng = random.new(seed), team = random_changing_team(edit rng), left = Map<Text, Int>()
  var expected = Report {
    matches: [],
    standings: Map.of(team.children, child => (child.name, Standing {})),
  }

  team.policy.keeper_per_period = each(false, true)
  for number in 0..6 {
    fixture = random_fixture(edit rng, team, number)
    if number % 2 == 0 { left = daily_limits(team, fixture.date) }
    if number % 2 == 1 {
      var left_if_planned = copy left
      planned = plan.for_match(team, fixture).sheet()
      expect read_sheet(team, fixture, planned)?.values()
        == follow(team, fixture, planned, edit left_if_planned)
    }

    sheet = sheet_by_hand(edit rng, team, fixture)
    tallies = read_sheet(team, fixture, sheet) else panic("the sheet has no slips")
    add_match(edit expected, team.policy, fixture, tallies, left)
    for name, minutes in tallies { left[name] = max(left[name] - minutes.played, 0) }
    team.matches.insert(rng.between(0, number), PlayedMatch.new(fixture, sheet))
  }

  expect report.check(team) == expected
}

test "a day's plans keep the rules, and its entries give the same report as the model" (seed: u32) {
  set_time_limit(120s)
  var rng = random.new(seed), team = random_changing_team(edit rng)
  var expected = Report {
    matches: [],
    standings: Map.of(team.children, child => (child.name, Standing {})),
  }

  team.policy.keeper_per_period = each(false, true)
  fixtures = random_day(edit rng, team)
  var left = daily_limits(team, fixtures[0].date)
  sheet = sheet_by_hand(edit rng, team, fixtures[0])
  by_hand = read_sheet(team, fixtures[0], sheet) else panic("the sheet has no slips")
  add_match(edit expected, team.policy, fixtures[0], by_hand, left)
  for name, minutes in by_hand { left[name] = max(left[name] - minutes.played, 0) }
  team.matches.push(PlayedMatch.new(fixtures[0], sheet))

  planned = day.for_matches(team, fixtures[1], rng.sample(fixtures[2..], fixtures.size - 2))
  entries = json.decode_strict<List<PlayedMatch>>(json.encode(planned.entries()))
  expect entries.map(entry => entry.fixture.value) == fixtures[1..]
  for entry in entries {
    (fixture, written) = (entry.fixture.value, entry.sheet.value)
    tallies = read_sheet(team, fixture, written) else panic("a plan's sheet has no slips")
    add_match(edit expected, team.policy, fixture, tallies, left)
    expect follow(team, fixture, written, edit left) == tallies.values()
  }

  team.matches += entries
  expect report.check(team) == expected
  expect planned.after() == expected and planned.matches == expected.matches
}

// Without daily limits, nothing else depends on who is in goal, so being there is enough.
test "a period has one keeper whenever some child could have kept all of it" (seed: u32) {
  set_time_limit(120s)
  var rng = random.new(seed), team = random_team(edit rng)
  team.policy.keeper_per_period = true
  has_limits = each(true, false)
  if not has_limits {
    team.policy.daily_limit = none
    for edit child in team.children { child.daily_limit = none }
  }

  fixtures = random_day(edit rng, team)
  for drafted in day.for_matches(team, fixtures[0], fixtures[1..2]).plans {
    for period in 0..drafted.fixture.periods.size {
      frames = drafted.frames.filter(frame => period_of(drafted.fixture, frame.minute) == period)
      keepers = Set.of(frames.filter_map(frame => frame.lineup.keeper))
      if keepers.size <= 1 { continue }
      for child in team.children {
        expect not frames.all(frame => frame.lineup.players.has(child.name))
        expect has_limits
          or not frames.all(frame => is_there(drafted.fixture, child.name, frame.minute))
      }
    }
  }
}

test "a sheet with a stray entry is refused just when it can't be true" (seed: u32) {
  set_time_limit(120s)
  var rng = random.new(seed), team = random_changing_team(edit rng)
  fixture = random_fixture(edit rng, team, 2)
  for _ in 0..10 {
    var sheet = sheet_by_hand(edit rng, team, fixture)
    slip = random_slip(edit rng, team, kickoff_of(fixture), end_of(fixture))
    sheet.substitutions.insert(rng.between(0, sheet.substitutions.size), slip)
    team.matches = [PlayedMatch.new(fixture, sheet)]
    if read_sheet(team, fixture, sheet) is some(tallies) {
      expect report.check(team).matches[0].lines.map(line => line.tally) == tallies.values()
    } else {
      expect report.check(team) fails BadMatch { .. }
    }
  }
}

test "a sheet is refused just when a substitute is away, or its keeper is while others play" (
  seed: u32,
) {
  set_time_limit(120s)
  var rng = random.new(seed), team = random_changing_team(edit rng)
  for _ in 0..5 {
    fixture = random_fixture(edit rng, team, 2)
    sheet = careless_sheet(edit rng, team, fixture)
    team.matches = [PlayedMatch.new(fixture, sheet)]
    refusal = refusal_from(() => { _ = report.check(team) })
    blamed = "the match on {fixture.date} at {fixture.kickoff()}"
    first = goal_by_minute(team, fixture, sheet).first_where(goal => goal.stand_in is not none)
    if first is some(Goal { at, keeper: some(keeper), .. }) {
      expect read_sheet(team, fixture, sheet) is none
      expect refusal == "{blamed}: {keeper} is in goal at {at}, but isn't available"
    } else if entrances_while_away(fixture, sheet).first() is some((name, at)) {
      expect read_sheet(team, fixture, sheet) is none
      expect refusal == "{blamed}: {name} comes on at {at}, but isn't available"
    } else {
      expect read_sheet(team, fixture, sheet)?.values()
        == report.check(team).matches[0].lines.map(line => line.tally)
    }
  }
}
