// Plays whole seasons, drawn at random, and compares the library with a slow model that is written
// from the rules and calls none of the library's functions.
import json
import random
import time
import ./clock { Time }
import ./day
import ./fixture { Arrival, Fixture, Period, TimeAway }
import ./guarantee { Minutes, Policy }
import ./plan
import ./problem { BadMatch }
import ./report { Line, MatchReport, Report, Standing }
import ./samples {
  random_changing_team, random_day, random_fixture, random_sheet, random_slip, random_team,
}
import ./season { Child, PlayedMatch, Season }
import ./sheet { Substitution, TeamSheet }
import ./tally { Tally }

fn in_stoppage(fixture: Fixture, minute: Int) -> Bool {
  fixture.stoppages.any(stop => minute >= stop.from.minute and minute < stop.until.minute)
}

// What the match clock shows for that period as the minute begins.
fn match_clock(fixture: Fixture, period: Period, minute: Int) -> Int {
  var shown = 0
  for earlier in period.start.minute..minute {
    if fixture.running_clock or not in_stoppage(fixture, earlier) { shown += 1 }
  }

  shown
}

// When the period ends, unless the match is cut short.
fn full_time(fixture: Fixture, period: Period) -> Int {
  var end: Int = period.start.minute
  while match_clock(fixture, period, end) < period.minutes { end += 1 }
  end
}

// Returns each minute of play, and how many breaks there have been by then.
pub fn minutes_of_play(fixture: Fixture) -> List<(Int, Int)> {
  var minutes = List<(Int, Int)>(), earlier_breaks = 0
  for period in fixture.periods {
    for minute in period.start.minute..full_time(fixture, period) {
      shown = match_clock(fixture, period, minute)
      is_over = fixture.ended_at is some(end) and minute >= end.minute
      if is_over or in_stoppage(fixture, minute) { continue }
      minutes.push((minute, earlier_breaks + 1 + period.breaks.count(offset => offset <= shown)))
    }

    earlier_breaks += 1 + period.breaks.size
  }

  minutes
}

// The position of the period that a minute of play belongs to.
pub fn period_of(fixture: Fixture, minute: Int) -> Int {
  fixture.periods.find_where(period => minute < full_time(fixture, period))
    else panic("it's a minute of play")
}

fn end_of(fixture: Fixture) -> Int {
  end = full_time(fixture, fixture.periods[fixture.periods.size - 1])
  max(min(end, fixture.ended_at?.minute else end), kickoff_of(fixture))
}

fn kickoff_of(fixture: Fixture) -> Int { fixture.periods[0].start.minute }

pub fn squad_for(team: Season, fixture: Fixture) -> List<Text> {
  var names = List<Text>()
  for child in team.children {
    if child.joined is some(first) and fixture.date < first { continue }
    if child.left is some(last) and fixture.date > last { continue }
    names.push(child.name)
  }

  names
}

pub fn daily_limits(team: Season, date: time.Date) -> Map<Text, Int> {
  league = team.policy.daily_limit else 1440
  Map.of(team.children, child => {
    has_yet_to_begin = child.limit_from is some(first) and date < first
    has_ended = child.limit_until is some(last) and date > last
    own = if has_yet_to_begin or has_ended { 1440 } else { child.daily_limit else 1440 }
    (child.name, Int(min(own, league)))
  })
}

pub fn is_there(fixture: Fixture, name: Str, minute: Int) -> Bool {
  fixture.arrivals.all(arrival => arrival.child != name or arrival.at.minute <= minute)
    and (fixture.injuries + fixture.absences).all(
      away => away.child != name or minute < away.from.minute or minute >= away.until.minute
    )
}

fn is_on(sheet: TeamSheet, name: Text, minute: Int) -> Bool {
  last = sheet.substitutions.last_where(
    made => made.at.minute <= minute and (made.on.has(name) or made.off.has(name))
  )
  if last is some(made) { made.on.has(name) } else { sheet.starters.has(name) }
}

fn is_keeper(sheet: TeamSheet, name: Text, minute: Int) -> Bool {
  last =
    sheet.substitutions.last_where(made => made.at.minute <= minute and made.keeper is not none)
  is_on(sheet, name, minute) and name == if last is some(made) { made.keeper } else { sheet.keeper }
}

// Follows a planned sheet minute by minute, expecting each rule of a plan to hold, and returns each
// child's minutes. `left` is what remains of their daily limits.
fn follow(
  team: Season,
  fixture: Fixture,
  sheet: TeamSheet,
  edit left: Map<Text, Int>,
) -> List<Tally> {
  names = squad_for(team, fixture)
  minutes = minutes_of_play(fixture)
  for at, (minute, breaks) in minutes {
    able = names.filter(name => is_there(fixture, name, minute) and left[name] > 0)
    playing = names.filter(name => is_on(sheet, name, minute))
    expect playing.all(name => able.has(name))
    expect playing.size == min(able.size, team.policy.team_size)
    expect playing.count(name => is_keeper(sheet, name, minute)) == min(able.size, 1)
    if at > 0 and minutes[at - 1].1 == breaks {
      expect able.all(name => playing.has(name) or not is_on(sheet, name, minutes[at - 1].0))
    }

    if team.policy.keeper_per_period
        and at > 0
        and period_of(fixture, minutes[at - 1].0) == period_of(fixture, minute) {
      expect able.all(
        name => is_keeper(sheet, name, minute) or not is_keeper(sheet, name, minutes[at - 1].0)
      )
    }

    for name in playing { left[name] -= 1 }
  }

  names.map(name => {
    Tally {
      available: minutes.count(((minute, _)) => is_there(fixture, name, minute)),
      played: minutes.count(((minute, _)) => is_on(sheet, name, minute)),
      in_goal: minutes.count(((minute, _)) => is_keeper(sheet, name, minute)),
    }
  })
}

test "every plan keeps the rules, and every report matches the model" (seed: u32) {
  set_time_limit(120s)
  var rng = random.new(seed), team = random_team(edit rng)
  var left = Map<Text, Int>(), behind = team.children.map(_ => 0)
  team.policy.keeper_per_period = each(false, true)
  policy = team.policy
  for number in 0..4 {
    fixture = random_fixture(edit rng, team, number)
    if number % 2 == 0 { left = daily_limits(team, fixture.date) }
    drafted = plan.for_match(team, fixture)
    left_at_kickoff = copy left
    tallies = follow(team, fixture, drafted.sheet(), edit left)

    team.matches.push(PlayedMatch.new(fixture, drafted.sheet()))
    checked = report.check(team)
    expect checked == drafted.after
    for child, line in checked.matches[number].lines {
      Tally { available, played, in_goal } = tallies[child]
      owed = min(available * policy.guarantee_percent, left_at_kickoff[line.child] * 100)
      credited = (played - in_goal) * 100 + in_goal * policy.goal_credit_percent
      behind[child] = max(behind[child] + owed - credited, 0)
      expect line.tally == tallies[child]
      expect line.shortfall == Minutes.units(max(owed - credited, 0))
      expect checked.standings[line.child].behind == Minutes.units(behind[child])
    }
  }
}

// Each child who is brought on, and when, if they are away in the first minute of play from then.
fn entrances_while_away(fixture: Fixture, sheet: TeamSheet) -> List<(Text, Time)> {
  in_play = minutes_of_play(fixture).map(((minute, _)) => minute)
  var entrances = List<(Text, Time)>()
  for made in sheet.substitutions {
    first = in_play.first_where(minute => minute >= made.at.minute) else continue
    for name in made.on {
      if not is_there(fixture, name, first) { entrances.push((name, made.at)) }
    }
  }

  entrances
}

// Follows any sheet by the watch, and returns the squad's minutes, or none if it can't be true.
pub fn read_sheet(team: Season, fixture: Fixture, sheet: TeamSheet) -> Map<Text, Tally>? {
  squad = squad_for(team, fixture)
  (kickoff, end) = (kickoff_of(fixture), end_of(fixture))
  in_play = minutes_of_play(fixture).map(((minute, _)) => minute)
  if sheet.substitutions.any(made => not kickoff <= made.at.minute <= end) { return none }
  if not entrances_while_away(fixture, sheet).is_empty() { return none }

  start = Substitution { at: Time { minute: kickoff }, on: sheet.starters, keeper: sheet.keeper }
  entries = [start] + sheet.substitutions
  var tallies = Map.of(squad, name => (name, Tally { available: 0, played: 0, in_goal: 0 }))
  var is_in_goal = Map<Text, Bool>()  // This has just the children on the field.
  for minute in kickoff..=end {
    for made in entries.filter(entry => entry.at.minute == minute) {
      for name in made.off { _ = try is_in_goal.swap_remove(name) }
      for name in made.on {
        if is_in_goal.has(name) or not squad.has(name) { return none }
        is_in_goal[name] = false
      }

      if made.keeper is some(keeper) {
        if not is_in_goal.has(keeper) { return none }
        for name, edit in_goal in is_in_goal { in_goal = name == keeper }
      }
    }

    if not in_play.has(minute) { continue }
    if is_in_goal.size > team.policy.team_size { return none }
    if is_in_goal.size > 0 and not is_in_goal.values().has(true) { return none }
    playing = is_in_goal.keys().filter(name => is_there(fixture, name, minute))
    if playing.size > 0 and not playing.any(name => is_in_goal[name]) { return none }
    for name, edit minutes in tallies {
      if not is_there(fixture, name, minute) { continue }
      minutes.available += 1
      if is_in_goal.has(name) { minutes.played += 1 }
      if is_in_goal.get(name) == true { minutes.in_goal += 1 }
    }
  }

  tallies
}

// Adds a match to the model's report. `left` is what remained of the daily limits at its kickoff.
fn add_match(
  edit expected: Report,
  policy: Policy,
  fixture: Fixture,
  tallies: Map<Text, Tally>,
  left: Map<Text, Int>,
) {
  var lines = List<Line>()
  for child, minutes in tallies {
    Tally { available, played, in_goal } = minutes
    owed = Minutes.units(min(available * policy.guarantee_percent, left[child] * 100))
    credited = Minutes.units((played - in_goal) * 100 + in_goal * policy.goal_credit_percent)
    lines.push(Line {
      child,
      tally: minutes,
      credited,
      owed,
      shortfall: max(owed - credited, 0),
      over_daily_limit: max(played - left[child], 0),
      over_goal_limit: max(in_goal - (policy.goal_limit else 1440), 0),
    })

    edit standing = expected.standings[child]
    standing.available += available
    standing.played += played
    standing.in_goal += in_goal
    standing.credited += credited
    standing.behind = max(standing.behind + owed - credited, 0)
  }

  expected.matches.push(MatchReport {
    date: fixture.date,
    kickoff: Time { minute: kickoff_of(fixture) },
    end: Time { minute: end_of(fixture) },
    minutes: minutes_of_play(fixture).size,
    lines,
  })
}

// Its only possible mistakes are a keeper or a substitute who is away.
fn careless_sheet(edit rng: random.Rng, team: Season, fixture: Fixture) -> TeamSheet {
  squad = squad_for(team, fixture)
  random_sheet(edit rng, squad, team.policy.team_size, kickoff_of(fixture), end_of(fixture))
}

fn in_time_order(sheet: TeamSheet) -> TeamSheet {
  TeamSheet { ..sheet, substitutions: sheet.substitutions.sorted_by(made => made.at.minute) }
}

// A sheet's keeper in one minute of play. If they are away, `stand_in` is any child who is playing.
data Goal { at: Time, keeper: Text?, stand_in: Text? }

fn goal_by_minute(team: Season, fixture: Fixture, sheet: TeamSheet) -> List<Goal> {
  names = squad_for(team, fixture)
  in_order = in_time_order(sheet)
  minutes_of_play(fixture).map(((minute, _)) => {
    keeper: Text? = names.first_where(name => is_keeper(in_order, name, minute))
    playing =
      names.filter(name => is_on(in_order, name, minute) and is_there(fixture, name, minute))
    stand_in: Text? = if playing.any(name => name == keeper) { none } else { playing.first() }
    Goal { at: Time { minute }, keeper, stand_in }
  })
}

// Writes down who was in goal while the keeper was away. It draws nothing, so seeds keep their
// teams.
fn with_stand_ins(team: Season, fixture: Fixture, sheet: TeamSheet) -> TeamSheet {
  var complete = copy sheet, standing_in: Text? = none
  for goal in goal_by_minute(team, fixture, sheet) {
    if goal.stand_in is none and standing_in is none { continue }
    complete.substitutions.push(Substitution {
      at: goal.at,
      keeper: goal.stand_in else goal.keeper,
    })

    standing_in = goal.stand_in
  }

  complete
}

// Has each substitute wait until they are there, which changes nobody's minutes.
fn with_substitutes_waiting(team: Season, fixture: Fixture, sheet: TeamSheet) -> TeamSheet {
  if entrances_while_away(fixture, sheet).is_empty() { return sheet }
  in_order = in_time_order(sheet)
  var rewritten = TeamSheet { ..sheet, substitutions: [] }, before = copy sheet.starters
  for (minute, _) in minutes_of_play(fixture) {
    after = squad_for(team, fixture).filter(
      name => is_on(in_order, name, minute)
        and (before.has(name) or is_there(fixture, name, minute))
    )
    rewritten.substitutions.push(Substitution {
      at: Time { minute },
      off: before.filter(name => not after.has(name)),
      on: after.filter(name => not before.has(name)),
      keeper: after.first_where(name => is_keeper(in_order, name, minute)) else after.first(),
    })

    before = after
  }

  rewritten
}

pub fn sheet_by_hand(edit rng: random.Rng, team: Season, fixture: Fixture) -> TeamSheet {
  careless = careless_sheet(edit rng, team, fixture)
  with_substitutes_waiting(team, fixture, with_stand_ins(team, fixture, careless))
}

test "a season kept by hand matches the model, and plans made from it keep the rules" (seed: u32) {
  set_time_limit(120s)
  var rng = random.new(seed), team = random_changing_team(edit rng), left = Map<Text, Int>()
  var expected = Report {
    matches: [],
    standings: Map.of(team.children, child => (child.name, Standing {})),
  }

  team.policy.keeper_per_period = each(false, true)
  for number in 0..6 {
    fixture = random_fixture(edit rng, team, number)
    if number % 2 == 0 { left = daily_limits(team, fixture.date) }
    if number % 2 == 1 {
      var left_if_planned = copy left
      planned = plan.for_match(team, fixture).sheet()
      expect read_sheet(team, fixture, planned)?.values()
        == follow(team, fixture, planned, edit left_if_planned)
    }

    sheet = sheet_by_hand(edit rng, team, fixture)
    tallies = read_sheet(team, fixture, sheet) else panic("the sheet has no slips")
    add_match(edit expected, team.policy, fixture, tallies, left)
    for name, minutes in tallies { left[name] = max(left[name] - minutes.played, 0) }
    team.matches.insert(rng.between(0, number), PlayedMatch.new(fixture, sheet))
  }

  expect report.check(team) == expected
}

test "a day's plans keep the rules, and its entries give the same report as the model" (seed: u32) {
  set_time_limit(120s)
  var rng = random.new(seed), team = random_changing_team(edit rng)
  var expected = Report {
    matches: [],
    standings: Map.of(team.children, child => (child.name, Standing {})),
  }

  team.policy.keeper_per_period = each(false, true)
  fixtures = random_day(edit rng, team)
  var left = daily_limits(team, fixtures[0].date)
  sheet = sheet_by_hand(edit rng, team, fixtures[0])
  by_hand = read_sheet(team, fixtures[0], sheet) else panic("the sheet has no slips")
  add_match(edit expected, team.policy, fixtures[0], by_hand, left)
  for name, minutes in by_hand { left[name] = max(left[name] - minutes.played, 0) }
  team.matches.push(PlayedMatch.new(fixtures[0], sheet))

  planned = day.for_matches(team, fixtures[1], rng.sample(fixtures[2..], fixtures.size - 2))
  entries = json.decode_strict<List<PlayedMatch>>(json.encode(planned.entries()))
  expect entries.map(entry => entry.fixture.value) == fixtures[1..]
  for entry in entries {
    (fixture, written) = (entry.fixture.value, entry.sheet.value)
    tallies = read_sheet(team, fixture, written) else panic("a plan's sheet has no slips")
    add_match(edit expected, team.policy, fixture, tallies, left)
    expect follow(team, fixture, written, edit left) == tallies.values()
  }

  team.matches += entries
  expect report.check(team) == expected
  expect planned.after() == expected and planned.matches == expected.matches
}

// Without daily limits, nothing else depends on who is in goal, so being there is enough.
test "a period has one keeper whenever some child could have kept all of it" (seed: u32) {
  set_time_limit(120s)
  var rng = random.new(seed), team = random_team(edit rng)
  team.policy.keeper_per_period = true
  has_limits = each(true, false)
  if not has_limits {
    team.policy.daily_limit = none
    for edit child in team.children { child.daily_limit = none }
  }

  fixtures = random_day(edit rng, team)
  for drafted in day.for_matches(team, fixtures[0], fixtures[1..2]).plans {
    for period in 0..drafted.fixture.periods.size {
      frames = drafted.frames.filter(frame => period_of(drafted.fixture, frame.minute) == period)
      keepers = Set.of(frames.filter_map(frame => frame.lineup.keeper))
      if keepers.size <= 1 { continue }
      for child in team.children {
        expect not frames.all(frame => frame.lineup.players.has(child.name))
        expect has_limits
          or not frames.all(frame => is_there(drafted.fixture, child.name, frame.minute))
      }
    }
  }
}

test "a sheet with a stray entry is refused just when it can't be true" (seed: u32) {
  set_time_limit(120s)
  var rng = random.new(seed), team = random_changing_team(edit rng)
  fixture = random_fixture(edit rng, team, 2)
  for _ in 0..10 {
    var sheet = sheet_by_hand(edit rng, team, fixture)
    slip = random_slip(edit rng, team, kickoff_of(fixture), end_of(fixture))
    sheet.substitutions.insert(rng.between(0, sheet.substitutions.size), slip)
    team.matches = [PlayedMatch.new(fixture, sheet)]
    if read_sheet(team, fixture, sheet) is some(tallies) {
      expect report.check(team).matches[0].lines.map(line => line.tally) == tallies.values()
    } else {
      expect report.check(team) fails BadMatch { .. }
    }
  }
}

test "a sheet is refused just when a substitute is away, or its keeper is while others play" (
  seed: u32,
) {
  set_time_limit(120s)
  var rng = random.new(seed), team = random_changing_team(edit rng)
  for _ in 0..5 {
    fixture = random_fixture(edit rng, team, 2)
    sheet = careless_sheet(edit rng, team, fixture)
    team.matches = [PlayedMatch.new(fixture, sheet)]
    first = goal_by_minute(team, fixture, sheet).first_where(goal => goal.stand_in is not none)
    if first is some(Goal { at, keeper: some(keeper), .. }) {
      expect read_sheet(team, fixture, sheet) is none
      expect problem_with(team) == "{keeper} is in goal at {at}, but isn't available"
    } else if entrances_while_away(fixture, sheet).first() is some((name, at)) {
      expect read_sheet(team, fixture, sheet) is none
      expect problem_with(team) == "{name} comes on at {at}, but isn't available"
    } else {
      expect read_sheet(team, fixture, sheet)?.values()
        == report.check(team).matches[0].lines.map(line => line.tally)
    }
  }
}

fn problem_with(team: Season) -> Text? {
  _ = report.check(team) catch bad { return "{bad.problem}" }
  none
}

fn expect_behind_are_favored(seed: u32) {
  var rng = random.new(seed), team = random_team(edit rng)
  for edit child in team.children { child.daily_limit = none }
  team.policy.keeper_per_period = each(false, true)

  // Some children play all of two earlier days' matches, and the rest fall behind.
  for number in [0, 2] {
    starters = rng.sample(
      team.children.map(child => child.name),
      min(team.policy.team_size, team.children.size),
    )
    fixture = random_fixture(edit rng, team, number)
    sheet = with_stand_ins(team, fixture, TeamSheet { starters, keeper: starters[0] })
    team.matches.push(PlayedMatch.new(fixture, sheet))
  }

  next = Fixture { ..random_fixture(edit rng, team, 4), arrivals: [], injuries: [], absences: [] }
  drafted = plan.for_match(team, next)
  expect_favored_among(drafted.match_report().lines, drafted)
}

fn expect_favored_among(alike: [Line], drafted: plan.Plan) {
  for one in alike {
    if drafted.after.standings[one.child].behind == 0 { continue }
    for other in alike {
      if drafted.before.standings[one.child].behind > drafted.before.standings[other.child].behind {
        expect one.credited >= other.credited
      }
    }
  }
}

test "of two children who are alike, the one still behind never gets the lesser match" (seed: u32) {
  set_time_limit(120s)
  expect_behind_are_favored(seed)
}

test "that holds when the daily limit forces a change of keeper between breaks" {
  expect_behind_are_favored(949103713)
}

test "that holds when the rota's keepers have to be changed" { expect_behind_are_favored(1503) }

// Gives the second child the first one's arrival, injuries and absences.
fn copy_time_away(edit fixture: Fixture, from: Str, to: Str) {
  fixture.arrivals.retain(late => late.child != to)
  fixture.arrivals += fixture.arrivals
    .filter(late => late.child == from)
    .map(late => Arrival { ..late, child: to })
  fixture.injuries = with_copies(fixture.injuries, from, to)
  fixture.absences = with_copies(fixture.absences, from, to)
}

fn with_copies(times: [TimeAway], from: Str, to: Str) -> List<TimeAway> {
  copies = times.filter(away => away.child == from).map(away => TimeAway { ..away, child: to })
  times.filter(away => away.child != to) + copies
}

test "that holds of twins who are late, injured or absent together" (seed: u32) {
  set_time_limit(120s)
  var rng = random.new(seed), team = random_team(edit rng)
  team.policy.keeper_per_period = each(false, true)
  sibling = team.children[0].name
  team.children.insert(rng.between(0, team.children.size), Child {
    ..team.children[0],
    name: "twin",
  })

  for number in [0, 2] {
    fixture = random_fixture(edit rng, team, number)
    team.matches.push(PlayedMatch.new(fixture, sheet_by_hand(edit rng, team, fixture)))
  }

  var next = random_fixture(edit rng, team, 4)
  from = Time { minute: kickoff_of(next) + rng.below(20) }
  away = TimeAway { child: sibling, from, until: Time { minute: from.minute + rng.below(60) } }
  match rng.below(4) {
    0 => next.arrivals.push(Arrival { child: sibling, at: from })
    1 => next.injuries.push(away)
    2 => next.absences.push(away)
    else => {}
  }

  copy_time_away(edit next, sibling, "twin")
  drafted = plan.for_match(team, next)
  twins = drafted.match_report().lines.filter(line => line.child == sibling or line.child == "twin")
  expect_favored_among(twins, drafted)
}
