// Draws ordinary days that are known to allow everyone their share, because each is made from a
// plan that does, and most daily limits are just the minutes of that plan.
import random
import ./clock { Length, Time, minutes_in_day }
import ./day
import ./fixture { Fixture, Period }
import ./guarantee { Policy }
import ./hand_sheets { sheet_by_hand }
import ./helpers { march }
import ./model { period_of }
import ./report { Standing }
import ./samples { known_match, random_fixture, random_periods }
import ./season { Child, PlayedMatch, Season }

// The periods are measured in spells, and every spell has that many minutes.
fn match_of(periods: [Int], spell: Int, kickoff: Int) -> Fixture {
  Fixture {
    date: march(6),
    periods: List.filled_by(periods.size, at => {
      Period {
        start: Time { minute: kickoff + periods[..at].sum() * spell },
        minutes: periods[at] * spell,
        breaks: List.filled_by(periods[at], number => Length(number * spell)),
      }
    }),
  }
}

fn known_day(edit rng: random.Rng, keeper_per_period: Bool) -> (Season, List<Fixture>)? {
  children = rng.between(2, 18)
  team_size = rng.between(1, min(children, 11))
  periods = random_periods(edit rng, 6)
  spell = rng.between(1, 10)
  spells = periods.sum()
  most = team_size * spells / children
  share = if rng.chance(0.5) { most } else { rng.between(0, most) }
  fixtures = List.filled_by(rng.between(1, 5), number => match_of(periods, spell, number * 240))

  var limits = List.filled_by(children, _ => rng.below(spell))
  for _ in fixtures {
    kept = if keeper_per_period { periods[..] } else { periods[..0] }
    played = try known_match(edit rng, children, team_size, spells, share, kept)
    for child, edit limit in limits { limit += played[child] * spell }
  }

  var team = Season {
    policy: Policy { team_size, guarantee_percent: share * 100 / spells, keeper_per_period },
    children: List.filled_by(children, child => {
      Child {
        name: "child {child}",
        daily_limit: if rng.chance(0.9) { limits[child] } else { none },
      }
    }),
  }

  earlier = random_fixture(edit rng, team, 0)
  team.matches.push(PlayedMatch.new(earlier, sheet_by_hand(edit rng, team, earlier)))
  (team, fixtures)
}

fn expect_every_share(team: Season, fixtures: [Fixture]) {
  policy = team.policy
  for drafted in day.for_matches(team, fixtures[0], fixtures[1..]).plans {
    share = drafted.frames.size * policy.guarantee_percent
    expect drafted.match_report().lines.all(line => line.tally.played * 100 >= share)
    expect drafted.frames.all(frame => frame.lineup.players.size == policy.team_size)
    expect drafted.changes().all(change => change.is_at_break)
    if not policy.keeper_per_period { continue }

    turns =
      drafted.frames.map(frame => (period_of(drafted.fixture, frame.minute), frame.lineup.keeper))
    expect Set.of(turns).size == drafted.fixture.periods.size
  }
}

test "everyone has their share on 30 ordinary days that allow it, with either rule for keepers" {
  set_time_limit(480s)
  keeper_per_period = each(false, true)
  var rng = random.new(1), compared = 0
  while compared < 30 {
    (team, fixtures) = known_day(edit rng, keeper_per_period) else continue
    expect_every_share(team, fixtures)
    compared += 1
  }
}

// This leaves out the search, so it can try far more days.
test "the rota that is built for an ordinary day is full, and keeps to the shares and limits" (
  seed: u32,
) {
  var rng = random.new(seed), spells = List<Spell>()
  (team, fixtures) = known_day(edit rng, each(false, true)) else return
  for in_match, fixture in fixtures {
    for period in fixture.periods {
      minutes: Size = period.minutes / period.breaks.size
      present = team.children.map(_ => minutes)
      spells += period.breaks.map(offset => Spell {
        in_match,
        minutes,
        starts_period: offset == 0,
        present,
      })
    }
  }

  available: Size = fixtures[0].periods.sum(period => Int(period.minutes))
  entrants = team.children.map(child => {
    allowance = child.daily_limit else minutes_in_day
    Entrant { standing: Standing {}, allowance, available: fixtures.map(_ => available) }
  })

  built = roles(team.policy, entrants, spells) else panic("the day allows every share")
  var played = entrants.map(_ => List.filled(fixtures.size, 0))
  for at, spell in spells {
    expect built[at].count(role => role == :goal) == 1
    expect built[at].count(role => role != :bench) == team.policy.team_size
    if team.policy.keeper_per_period and not spell.starts_period {
      expect built[at].find(:goal) == built[at - 1].find(:goal)
    }

    for child, role in built[at] {
      if role != :bench { played[child][spell.in_match] += spell.minutes }
    }
  }

  for child, by_match in played {
    expect by_match.all(minutes => minutes * 100 >= available * team.policy.guarantee_percent)
    expect by_match.sum() <= entrants[child].allowance
  }
}
