// Teams and matches that are drawn at random. Some tests keep a seed that once found a bug, and
// changing what these functions draw would give that seed another season.
import random
import time
import ./clock { Time }
import ./fixture { Arrival, Fixture, Period, Stoppage, TimeAway }
import ./guarantee { Policy }
import ./helpers { march }
import ./season { Child, Season }
import ./sheet { Substitution, TeamSheet }

pub fn random_team(edit rng: random.Rng) -> Season {
  policy = Policy {
    team_size: rng.between(1, 5),
    guarantee_percent: rng.between(0, 100),
    goal_credit_percent: rng.between(0, 100),
    goal_limit: if rng.chance(0.5) { rng.below(30) } else { none },
    daily_limit: if rng.chance(0.5) { rng.below(70) } else { none },
  }

  children = List.filled_by(rng.between(1, 8), number => {
    Child {
      name: "child {number}",
      daily_limit: if rng.chance(0.2) { rng.below(50) } else { none },
    }
  })

  Season { policy, children }
}

// There are two matches a day, three hours apart. Periods start far enough apart for any stoppages.
pub fn random_fixture(edit rng: random.Rng, team: Season, number: Int) -> Fixture {
  random_fixture_at(edit rng, team, march(1 + number / 2), 600 + number % 2 * 180)
}

// Three or four matches on one day, in order.
pub fn random_day(edit rng: random.Rng, team: Season) -> List<Fixture> {
  List.filled_by(rng.between(3, 4), number => {
    random_fixture_at(edit rng, team, march(2), 540 + number * 180)
  })
}

fn random_fixture_at(edit rng: random.Rng, team: Season, date: time.Date, kickoff: Int) -> Fixture {
  periods = List.filled_by(rng.between(1, 3), period => {
    minutes = rng.below(21)
    breaks: List<clock.Length> = List.filled_by(rng.below(3), _ => rng.between(0, minutes))
    Period { start: Time { minute: kickoff + period * 40 }, minutes, breaks }
  })

  var fixture = Fixture {
    date,
    periods,
    running_clock: rng.chance(0.5),
    ended_at: if rng.chance(0.2) { Time { minute: kickoff + rng.below(100) } } else { none },
  }

  for _ in 0..rng.below(3) {
    from = kickoff - 5 + rng.below(100)
    until = from + rng.below(11)
    fixture.stoppages.push(Stoppage { from: Time { minute: from }, until: Time { minute: until } })
  }

  for child in team.children {
    from = Time { minute: kickoff + rng.below(60) }
    away = TimeAway { child: child.name, from, until: Time { minute: from.minute + rng.below(60) } }
    if rng.chance(0.15) {
      fixture.arrivals.push(Arrival { child: child.name, at: from })
    }

    if rng.chance(0.15) { fixture.injuries.push(away) }
    if rng.chance(0.1) { fixture.absences.push(TimeAway { child: child.name }) }
  }

  fixture
}

// Some children join or leave during the first three days, and some have a limit for a few of them.
pub fn random_changing_team(edit rng: random.Rng) -> Season {
  team = random_team(edit rng)
  children = team.children.map(child => {
    (joined, left) = random_dates(edit rng, 0.25)
    if child.daily_limit is none { return Child { ..child, joined, left } }
    (limit_from, limit_until) = random_dates(edit rng, 0.5)
    Child { ..child, joined, left, limit_from, limit_until }
  })

  Season { ..team, children }
}

// A first and a last day, each of which is given with that chance.
fn random_dates(edit rng: random.Rng, chance: F64) -> (time.Date?, time.Date?) {
  first = if rng.chance(chance) { rng.between(1, 3) } else { none }
  last = if rng.chance(chance) { rng.between(first else 1, 3) } else { none }
  (first.map(day => march(day)), last.map(day => march(day)))
}

// A sheet as a coach might keep it by hand. It takes no notice of breaks, stoppages, limits or who
// is away, it may leave the team short, and its times are listed in any order.
pub fn random_sheet(
  edit rng: random.Rng,
  squad: [Text],
  team_size: Int,
  kickoff: Int,
  end: Int,
) -> TeamSheet {
  var players = random_players(edit rng, squad, team_size)
  var sheet = TeamSheet { starters: players, keeper: players.first() }
  var times = List.filled_by(rng.below(7), _ => rng.between(kickoff, end)).sorted()
  times.dedup()
  var entries = List<List<Substitution>>()
  for minute in times {
    at = Time { minute }
    next = random_players(edit rng, squad, team_size)
    off = players.filter(name => not next.has(name))
    on = next.filter(name => not players.has(name))
    keeper: Text? = if next.first() == players.first() { none } else { next.first() }
    if rng.chance(0.5) {
      entries.push([Substitution { at, off, on, keeper }])
    } else {
      entries.push([Substitution { at, on }, Substitution { at, off }, Substitution { at, keeper }])
    }

    players = next
  }

  rng.shuffle(edit entries)
  for entry in entries { sheet.substitutions.extend(entry) }
  sheet
}

// The first is in goal.
fn random_players(edit rng: random.Rng, squad: [Text], team_size: Int) -> List<Text> {
  most = min(team_size, squad.size)
  rng.sample(squad, if rng.chance(0.8) { most } else { rng.between(0, most) })
}

// An entry that may make a sheet impossible, by its time or by the children that it names.
pub fn random_slip(edit rng: random.Rng, team: Season, kickoff: Int, end: Int) -> Substitution {
  names = team.children.map(child => child.name)
  Substitution {
    at: Time { minute: rng.between(kickoff - 2, end + 2) },
    off: rng.sample(names, rng.below(2)),
    on: rng.sample(names, rng.below(2)),
    keeper: if rng.chance(0.3) { rng.choice(names) } else { none },
  }
}

// Up to four periods, which are often of unequal length.
pub fn random_periods(edit rng: random.Rng, longest: Int) -> List<Int> {
  periods = List.filled_by(rng.between(1, 4), _ => rng.between(1, longest))
  if rng.chance(0.5) { periods } else { periods.map(_ => periods[0]) }
}

// Each child's spells in a full match in which all have their share, and each of `kept` is a period
// with one keeper. Returns none if the keepers that it drew leave too little for the others.
pub fn known_match(
  edit rng: random.Rng,
  children: Int,
  team_size: Int,
  spells: Int,
  share: Int,
  kept: [Int],
) -> List<Int>? {
  var in_goal = List.filled(children, 0)
  keepers = rng.between(1, children)
  for period in kept { in_goal[rng.below(keepers)] += period }

  var played = in_goal.map(kept_spells => max(kept_spells, share))
  if played.sum() > team_size * spells { return none }

  // The spare spells are either spread out, or heaped on a few.
  at_once = if rng.chance(0.5) { 1 } else { spells }
  while played.sum() < team_size * spells {
    child = rng.below(children)
    played[child] += min(at_once, min(spells - played[child], team_size * spells - played.sum()))
  }

  played
}
