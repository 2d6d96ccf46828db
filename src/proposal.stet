// Chooses the lineups to ask for in one match, or in several on the same day.
import ./cost { Entrant }
import ./cover { Stretch }
import ./fixture { Fixture }
import ./guarantee { Policy }
import ./lineup { Lineup, empty_field }
import ./ordinary
import ./report { Report }
import ./rota
import ./season { Child, Season }
import ./spells { Role, Spell }
import ./timeline { Tick }
import ./upcoming { Upcoming }

// Returns a lineup for each tick, and saves no minutes for later matches.
pub fn for_match(season: Season, before: Report, coming: Upcoming) -> List<Lineup> {
  for_day(season, before, [coming])[0]
}

// Returns a lineup for each tick of each match.
pub fn for_day(season: Season, before: Report, matches: [Upcoming]) -> List<List<Lineup>> {
  policy = season.policy
  date = matches[0].fixture.date
  squad = season.squad(date).sorted_by(child => -before.standings[child.name].behind)
  names = squad.map(child => child.name)
  entrants = entrants_of(squad, policy, before, matches)
  by_spell = rota.choose(policy, entrants, spells_of(names, matches))
  by_minute = cover.choose(policy, matches.size, entrants, stretches_of(names, matches), by_spell)
  var by_match = List<List<Lineup>>(), start = 0
  for coming in matches {
    end = start + coming.play.ticks.size
    by_match.push(by_minute[start..end].map(roles => lineup_of(names, roles)))
    start = end
  }

  by_match
}

// Asks for nobody in particular, so the plan takes the first children who can play.
pub fn unsearched(coming: Upcoming) -> List<Lineup> {
  List.filled(coming.play.ticks.size, empty_field)
}

// Whether the match is ordinary, and yet no rota is found that gives a full team their shares with
// no handovers. Keepers for whole periods come from a search, so such a rota may still exist.
pub fn finds_no_fair_rota(season: Season, before: Report, coming: Upcoming) -> Bool {
  squad = season.squad(coming.fixture.date)
  ordinary.finds_no_allotment(
    season.policy,
    entrants_of(squad, season.policy, before, [coming]),
    spells_of(squad.map(child => child.name), [coming]),
  )
}

// Returns one for each child, in the same order.
pub fn entrants_of(
  squad: [Child],
  policy: Policy,
  before: Report,
  matches: [Upcoming],
) -> List<Entrant> {
  squad.map(child => {
    Entrant {
      standing: before.standings[child.name],
      allowance: before.allowance(policy, child, matches[0].fixture.date),
      available: matches.map(
        coming => minutes_available(child.name, coming.fixture, coming.play.ticks)
      ),
    }
  })
}

fn spells_of(names: [Text], matches: [Upcoming]) -> List<Spell> {
  var spells = List<Spell>()
  for in_match, coming in matches {
    for part in split_at_breaks(coming.play.ticks) {
      present: List<Size> = names.map(child => minutes_available(child, coming.fixture, part))
      spells.push(Spell {
        in_match,
        minutes: part.size,
        starts_period: part[0].starts_period,
        present,
      })
    }
  }

  spells
}

// Each match begins with a break, so no stretch runs on into the next.
fn stretches_of(names: [Text], matches: [Upcoming]) -> List<Stretch> {
  var stretches = List<Stretch>()
  for in_match, coming in matches {
    for tick in coming.play.ticks {
      is_there = names.map(child => coming.fixture.is_available(child, tick.minute))
      if not tick.is_break and edit stretches.last() is some(last) and last.is_there == is_there {
        last.minutes += 1
      } else {
        Tick { is_break, starts_period, .. } = tick
        stretches.push(Stretch { in_match, minutes: 1, is_break, starts_period, is_there })
      }
    }
  }

  stretches
}

fn split_at_breaks(ticks: [Tick]) -> List<List<Tick>> {
  var parts = List<List<Tick>>()
  for tick in ticks {
    if tick.is_break { parts.push([]) }
    edit part = parts.last() else panic("play begins with a break")
    part.push(tick)
  }

  parts
}

fn minutes_available(child: Str, fixture: Fixture, ticks: [Tick]) -> Size {
  ticks.count(tick => fixture.is_available(child, tick.minute))
}

fn lineup_of(names: [Text], roles: [Role]) -> Lineup {
  var lineup = empty_field
  for child, role in roles {
    if role != :bench { lineup.players.push(names[child]) }
    if role == :goal { lineup.keeper = names[child] }
  }

  lineup
}
