// Compares plans for small matches with every plan that a coach could make at the breaks. The aims
// are written from NOTES.md, and nothing here calls the planner's own cost or its search.
import random
import time
import ./clock { Length, Time }
import ./fixture { Arrival, Fixture, Period, TimeAway }
import ./guarantee { Policy }
import ./model { daily_limits, is_there, minutes_of_play, read_sheet, sheet_by_hand }
import ./plan
import ./report { Standing }
import ./samples { random_fixture }
import ./season { Child, PlayedMatch, Season }

// A child before the match, and their minutes in it so far.
data Player {
  name: Text,
  standing: Standing,
  allowance: Int,
  available: Int,
  played: Int = 0,
  in_goal: Int = 0,
}

// How far a plan misses each aim, from the most important.
data Misses {
  empty_places: Int = 0,
  too_long_in_goal: Int = 0,
  left_out: Int = 0,
  shortfall: Int = 0,
  behind: Int = 0,
  uneven: Int = 0,
}

Misses is Ordered

fn misses_of(policy: Policy, minutes: Int, players: [Player]) -> Misses {
  var misses = Misses { empty_places: policy.team_size * minutes }
  for player in players {
    Player { standing, allowance, available, played, in_goal, .. } = player
    owed = min(available * policy.guarantee_percent, allowance * 100)
    credited = (played - in_goal) * 100 + in_goal * policy.goal_credit_percent
    misses.empty_places -= played
    misses.too_long_in_goal += max(in_goal - (policy.goal_limit else minutes), 0).pow(2)
    if owed > 0 and played == 0 { misses.left_out += 1 }
    misses.shortfall += max(owed - credited, 0)
    misses.behind += max(standing.behind.units + owed - credited, 0).pow(2)
    squares =
      (standing.credited.units + credited).pow(2) + ((standing.in_goal + in_goal) * 100).pow(2)
    misses.uneven += squares / max(standing.available + available, 1)
  }

  misses
}

// A spell is the minutes between two breaks.
data SmallMatch { team: Season, fixture: Fixture, spells: List<List<Int>>, players: List<Player> }

// Three or four children, after a morning match that was kept by hand.
fn small_match(seed: u32) -> SmallMatch {
  var rng = random.new(seed), team = small_team(edit rng)
  morning = random_fixture(edit rng, team, 0)
  team.matches.push(PlayedMatch.new(morning, sheet_by_hand(edit rng, team, morning)))
  fixture = small_fixture(edit rng, team, morning.date)
  minutes = minutes_of_play(fixture)
  spells =
    minutes.chunks_by(((_, breaks)) => breaks).map(spell => spell.map(((minute, _)) => minute))
  players = report.check(team).standings.map((name, standing) => {
    allowance = max(daily_limits(team)[name] - standing.played, 0)
    available = minutes.count(((minute, _)) => is_there(fixture, name, minute))
    Player { name, standing, allowance, available }
  })

  SmallMatch { team, fixture, spells, players }
}

fn small_team(edit rng: random.Rng) -> Season {
  policy = Policy {
    team_size: rng.between(1, 3),
    guarantee_percent: [25, 50, 50, 75][rng.below(4)],
    goal_credit_percent: [0, 50, 100][rng.below(3)],
    goal_limit: if rng.chance(0.5) { rng.between(5, 20) } else { none },
  }

  children = List.filled_by(rng.between(3, 4), number => {
    Child {
      name: "child {number}",
      daily_limit: if rng.chance(0.3) { rng.below(50) } else { none },
    }
  })

  Season { policy, children }
}

// It has two to four spells of unequal length, and any child may be late, injured or absent.
fn small_fixture(edit rng: random.Rng, team: Season, date: time.Date) -> Fixture {
  kickoff = 13 * 60
  var minutes = 0, breaks = List<Length>()
  for _ in 0..rng.between(2, 4) {
    breaks.push(minutes)
    minutes += rng.between(4, 14)
  }

  var fixture = Fixture {
    date,
    periods: [Period { start: Time { minute: kickoff }, minutes, breaks }],
  }

  for child in team.children {
    from = Time { minute: kickoff + rng.below(minutes) }
    away = TimeAway { child: child.name, from, until: Time { minute: from.minute + rng.below(20) } }
    if rng.chance(0.2) {
      fixture.arrivals.push(Arrival { child: child.name, at: from })
    }

    if rng.chance(0.2) { fixture.injuries.push(away) }
    if rng.chance(0.05) { fixture.absences.push(TimeAway { child: child.name }) }
  }

  fixture
}

fn SmallMatch.misses(self, players: [Player]) -> Misses {
  misses_of(@team.policy, @spells.sum(spell => spell.size), players)
}

// Whether those children can be the team for the whole spell, by the rules of a plan.
fn SmallMatch.can_field(self, picked: [Int], spell: [Int], players: [Player]) -> Bool {
  for elapsed, minute in spell {
    for child, player in players {
      played = player.played + if picked.has(child) { elapsed } else { 0 }
      can_play = played < player.allowance and is_there(@fixture, player.name, minute)
      if picked.has(child) and not can_play { return false }
      if can_play and not picked.has(child) and picked.size < @team.policy.team_size {
        return false
      }
    }
  }

  picked.size <= @team.policy.team_size
}

// Tries every team and keeper for each of those spells. Returns none if every plan needs a change
// between breaks.
fn SmallMatch.least_misses(self, spells: [List<Int>], players: [Player]) -> Misses? {
  spell = spells.first() else return @misses(players)
  var found = List<Misses?>()
  for choice in 0..(1 << players.size) {
    picked =
      List.filled_by(players.size, child => Int(child)).filter(child => (choice >> child) % 2 == 1)
    if not @can_field(picked, spell, players) { continue }
    if picked.is_empty() { found.push(@least_misses(spells[1..], players)) }
    for keeper in picked {
      var after = copy players
      for child in picked { after[child].played += spell.size }
      after[keeper].in_goal += spell.size
      found.push(@least_misses(spells[1..], after))
    }
  }

  found.filter_map(misses => misses).min()
}

// Returns none if the library's plan has a change between breaks.
fn SmallMatch.planned_misses(self) -> Misses? {
  sheet = plan.for_match(@team, @fixture).sheet()
  breaks = @spells.map(spell => spell[0])
  if sheet.substitutions.any(made => not breaks.has(made.at.minute)) { return none }
  tallies = read_sheet(@team, @fixture, sheet) else panic("a plan's sheet can be followed")
  @misses(@players.map(player => {
    minutes = tallies[player.name]
    Player { ..player, played: minutes.played, in_goal: minutes.in_goal }
  }))
}

// The search isn't sure to find the best, so these are a fixed sample, and not generated. None of
// them is the rare match in which a change between breaks keeps the team fuller (see plan.tests).
test "a plan meets the aims as well as any can, for 500 small matches" {
  set_time_limit(120s)
  var seed: u32 = 0, compared = 0
  while compared < 500 {
    small = small_match(seed)
    seed += 1
    best = small.least_misses(small.spells, small.players) else continue
    expect small.planned_misses() == best
    compared += 1
  }
}

test "that holds when a child's daily limit runs out at a break, and leaves the team short" {
  small = small_match(each(785, 2211, 5137, 8769, 8837, 9090))
  best = small.least_misses(small.spells, small.players)
  expect best is not none and small.planned_misses() == best
}
