// Plays whole seasons, drawn at random, and compares the library with a slow model that is written
// from the rules and calls none of the library's functions.
import random
import time
import ./clock { Time }
import ./fixture { Arrival, Fixture, Period, Stoppage, TimeAway }
import ./guarantee { Minutes, Policy }
import ./plan
import ./report
import ./season { Child, PlayedMatch, Season }
import ./sheet { TeamSheet }
import ./tally { Tally }

fn random_team(edit rng: random.Rng) -> Season {
  policy = Policy {
    team_size: rng.between(1, 5),
    guarantee_percent: rng.between(0, 100),
    goal_credit_percent: rng.between(0, 100),
    goal_limit: if rng.chance(0.5) { rng.below(30) } else { none },
    daily_limit: if rng.chance(0.5) { rng.below(70) } else { none },
  }

  children = List.filled_by(rng.between(1, 8), number => {
    Child {
      name: "child {number}",
      daily_limit: if rng.chance(0.2) { rng.below(50) } else { none },
    }
  })

  Season { policy, children }
}

// There are two matches a day, three hours apart. Periods start far enough apart for any stoppages.
fn random_fixture(edit rng: random.Rng, team: Season, number: Int) -> Fixture {
  kickoff = 600 + number % 2 * 180
  periods = List.filled_by(rng.between(1, 3), period => {
    minutes = rng.below(21)
    breaks: List<clock.Length> = List.filled_by(rng.below(3), _ => rng.between(0, minutes))
    Period { start: Time { minute: kickoff + period * 40 }, minutes, breaks }
  })

  var fixture = Fixture {
    date: time.Date { year: 2027, month: 3, day: 1 + number / 2 },
    periods,
    running_clock: rng.chance(0.5),
    ended_at: if rng.chance(0.2) { Time { minute: kickoff + rng.below(100) } } else { none },
  }

  for _ in 0..rng.below(3) {
    from = kickoff - 5 + rng.below(100)
    until = from + rng.below(11)
    fixture.stoppages.push(Stoppage { from: Time { minute: from }, until: Time { minute: until } })
  }

  for child in team.children {
    from = Time { minute: kickoff + rng.below(60) }
    away = TimeAway { child: child.name, from, until: Time { minute: from.minute + rng.below(60) } }
    if rng.chance(0.15) {
      fixture.arrivals.push(Arrival { child: child.name, at: from })
    }

    if rng.chance(0.15) { fixture.injuries.push(away) }
    if rng.chance(0.1) { fixture.absences.push(TimeAway { child: child.name }) }
  }

  fixture
}

fn in_stoppage(fixture: Fixture, minute: Int) -> Bool {
  fixture.stoppages.any(stop => minute >= stop.from.minute and minute < stop.until.minute)
}

// What the match clock shows for that period as the minute begins.
fn match_clock(fixture: Fixture, period: Period, minute: Int) -> Int {
  var shown = 0
  for earlier in period.start.minute..minute {
    if fixture.running_clock or not in_stoppage(fixture, earlier) { shown += 1 }
  }

  shown
}

// Returns each minute of play, and how many breaks there have been by then.
fn minutes_of_play(fixture: Fixture) -> List<(Int, Int)> {
  var minutes = List<(Int, Int)>(), earlier_breaks = 0
  for period in fixture.periods {
    for minute in period.start.minute..period.start.minute + 40 {
      shown = match_clock(fixture, period, minute)
      is_over = shown >= period.minutes or (fixture.ended_at is some(end) and minute >= end.minute)
      if is_over or in_stoppage(fixture, minute) { continue }
      minutes.push((minute, earlier_breaks + 1 + period.breaks.count(offset => offset <= shown)))
    }

    earlier_breaks += 1 + period.breaks.size
  }

  minutes
}

fn is_there(fixture: Fixture, name: Str, minute: Int) -> Bool {
  fixture.arrivals.all(arrival => arrival.child != name or arrival.at.minute <= minute)
    and (fixture.injuries + fixture.absences).all(
      away => away.child != name or minute < away.from.minute or minute >= away.until.minute
    )
}

fn is_on(sheet: TeamSheet, name: Text, minute: Int) -> Bool {
  last = sheet.substitutions.last_where(
    made => made.at.minute <= minute and (made.on.has(name) or made.off.has(name))
  )
  if last is some(made) { made.on.has(name) } else { sheet.starters.has(name) }
}

fn is_keeper(sheet: TeamSheet, name: Text, minute: Int) -> Bool {
  last =
    sheet.substitutions.last_where(made => made.at.minute <= minute and made.keeper is not none)
  is_on(sheet, name, minute) and name == if last is some(made) { made.keeper } else { sheet.keeper }
}

// Follows a planned sheet minute by minute, expecting each rule of a plan to hold, and returns each
// child's minutes. `left` is what remains of their daily limits.
fn follow(
  team: Season,
  fixture: Fixture,
  sheet: TeamSheet,
  edit left: Map<Text, Int>,
) -> List<Tally> {
  names = team.children.map(child => child.name)
  minutes = minutes_of_play(fixture)
  for at, (minute, breaks) in minutes {
    able = names.filter(name => is_there(fixture, name, minute) and left[name] > 0)
    playing = names.filter(name => is_on(sheet, name, minute))
    expect playing.all(name => able.has(name))
    expect playing.size == min(able.size, team.policy.team_size)
    expect playing.count(name => is_keeper(sheet, name, minute)) == min(able.size, 1)
    if at > 0 and minutes[at - 1].1 == breaks {
      expect able.all(name => playing.has(name) or not is_on(sheet, name, minutes[at - 1].0))
    }

    for name in playing { left[name] -= 1 }
  }

  names.map(name => {
    Tally {
      available: minutes.count(((minute, _)) => is_there(fixture, name, minute)),
      played: minutes.count(((minute, _)) => is_on(sheet, name, minute)),
      in_goal: minutes.count(((minute, _)) => is_keeper(sheet, name, minute)),
    }
  })
}

test "every plan keeps the rules, and every report matches the model" (seed: u32) {
  set_time_limit(120s)
  var rng = random.new(seed), team = random_team(edit rng)
  var left = Map<Text, Int>(), behind = team.children.map(_ => 0)
  policy = team.policy
  for number in 0..4 {
    if number % 2 == 0 {
      for child in team.children {
        left[child.name] = min(child.daily_limit else 1440, policy.daily_limit else 1440)
      }
    }

    fixture = random_fixture(edit rng, team, number)
    drafted = plan.for_match(team, fixture)
    left_at_kickoff = copy left
    tallies = follow(team, fixture, drafted.sheet(), edit left)

    team.matches.push(PlayedMatch.new(fixture, drafted.sheet()))
    checked = report.check(team)
    expect checked == drafted.after
    for child, line in checked.matches[number].lines {
      Tally { available, played, in_goal } = tallies[child]
      owed = min(available * policy.guarantee_percent, left_at_kickoff[line.child] * 100)
      credited = (played - in_goal) * 100 + in_goal * policy.goal_credit_percent
      behind[child] = max(behind[child] + owed - credited, 0)
      expect line.tally == tallies[child]
      expect line.shortfall == Minutes.units(max(owed - credited, 0))
      expect checked.standings[line.child].behind == Minutes.units(behind[child])
    }
  }
}

fn expect_behind_are_favored(seed: u32) {
  var rng = random.new(seed), team = random_team(edit rng)
  for edit child in team.children { child.daily_limit = none }

  // Some children play all of two earlier days' matches, and the rest fall behind.
  for number in [0, 2] {
    starters = rng.sample(
      team.children.map(child => child.name),
      min(team.policy.team_size, team.children.size),
    )
    sheet = TeamSheet { starters, keeper: starters[0] }
    team.matches.push(PlayedMatch.new(random_fixture(edit rng, team, number), sheet))
  }

  next = Fixture { ..random_fixture(edit rng, team, 4), arrivals: [], injuries: [], absences: [] }
  drafted = plan.for_match(team, next)
  for one in drafted.outcome().lines {
    if drafted.after.standings[one.child].behind == 0 { continue }
    for other in drafted.outcome().lines {
      if drafted.before.standings[one.child].behind > drafted.before.standings[other.child].behind {
        expect one.credited >= other.credited
      }
    }
  }
}

test "of two children who are alike, the one still behind never gets the lesser match" (seed: u32) {
  set_time_limit(120s)
  expect_behind_are_favored(seed)
}

test "that holds when the daily limit forces a change of keeper between breaks" {
  expect_behind_are_favored(949103713)
}
