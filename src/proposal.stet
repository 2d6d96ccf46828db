// Chooses the lineups to ask for in a match.
import ./cost { Entrant }
import ./cover { Stretch }
import ./fixture { Fixture }
import ./lineup { Lineup, empty_field }
import ./report { Report }
import ./rota { Role, Spell }
import ./season { Season }
import ./timeline { Tick }

// Returns a lineup for each tick.
pub fn make(season: Season, before: Report, fixture: Fixture, ticks: [Tick]) -> List<Lineup> {
  policy = season.policy
  squad = season.squad(fixture.date).sorted_by(child => -before.standings[child.name].behind)
  names = squad.map(child => child.name)
  entrants = squad.map(child => {
    Entrant {
      standing: before.standings[child.name],
      allowance: before.allowance(policy, child, fixture.date),
      available: minutes_available(child.name, fixture, ticks),
    }
  })

  spells = split_at_breaks(ticks).map(part => {
    present: List<Size> = names.map(child => minutes_available(child, fixture, part))
    Spell { minutes: part.size, present }
  })

  by_spell = rota.choose(policy, entrants, spells)
  by_minute = cover.choose(policy, entrants, stretches_of(names, fixture, ticks), by_spell)
  by_minute.map(roles => lineup_of(names, roles))
}

fn stretches_of(names: [Text], fixture: Fixture, ticks: [Tick]) -> List<Stretch> {
  var stretches = List<Stretch>()
  for tick in ticks {
    is_there = names.map(child => fixture.is_available(child, tick.minute))
    if not tick.is_break and edit stretches.last() is some(last) and last.is_there == is_there {
      last.minutes += 1
    } else {
      stretches.push(Stretch { minutes: 1, is_break: tick.is_break, is_there })
    }
  }

  stretches
}

fn split_at_breaks(ticks: [Tick]) -> List<List<Tick>> {
  var parts = List<List<Tick>>()
  for tick in ticks {
    if tick.is_break { parts.push([]) }
    edit part = parts.last() else panic("play begins with a break")
    part.push(tick)
  }

  parts
}

fn minutes_available(child: Str, fixture: Fixture, ticks: [Tick]) -> Size {
  ticks.count(tick => fixture.is_available(child, tick.minute))
}

fn lineup_of(names: [Text], roles: [Role]) -> Lineup {
  var lineup = empty_field
  for child, role in roles {
    if role != :bench { lineup.players.push(names[child]) }
    if role == :goal { lineup.keeper = names[child] }
  }

  lineup
}
