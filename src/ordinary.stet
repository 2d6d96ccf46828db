// Builds a rota in which everyone has their share, on an ordinary day that allows it. The search
// can miss such a rota, since it may take exchanges in several matches at once to get any nearer.
import ./cost { Entrant }
import ./guarantee { Policy }
import ./quota { Allotment, Needs }
import ./spells { Role, Spell }
import ./tally { Tally }

const max_children = 18
const max_matches = 5

// Returns each child's role in each spell, if the day is ordinary and an allotment is found.
pub fn roles(policy: Policy, entrants: [Entrant], spells: [Spell]) -> List<List<Role>>? {
  needs = try needs_of(policy, entrants, spells)
  allotment = try quota.allot(needs)
  List.filled_by(needs.matches, at => lay_out(needs, allotment, at)).flat_map(by_spell => by_spell)
}

// Whether the day is ordinary, and yet no allotment is found for it.
pub fn finds_no_allotment(policy: Policy, entrants: [Entrant], spells: [Spell]) -> Bool {
  needs_of(policy, entrants, spells) is some(needs) and quota.allot(needs) is none
}

// Returns none unless the day is ordinary. A called-off match has no spells, so it isn't counted.
fn needs_of(policy: Policy, entrants: [Entrant], spells: [Spell]) -> Needs? {
  minutes = (try spells.first()).minutes
  formats = formats_of(spells)
  is_ordinary = policy.team_size <= entrants.size <= max_children
    and formats.size <= max_matches
    and formats.all(format => format == formats[0])
    and spells.all(spell => spell.minutes == minutes and spell.present.all(own => own == minutes))
    and policy.goal_credit_percent == 100
    and policy.goal_limit is none
  if not is_ordinary { return none }

  var periods = List<quota.TurnInGoal>()
  if policy.keeper_per_period {
    for in_match, format in formats {
      periods += format.map(length => quota.TurnInGoal { in_match, spells: length })
    }
  }

  unplayed = Tally { available: formats[0].sum() * minutes, played: 0, in_goal: 0 }
  Needs {
    team_size: policy.team_size,
    matches: formats.size,
    spells: formats[0].sum(),
    share: policy.share(unplayed).units.ceil_div(minutes * 100),
    limits: entrants.map(entrant => Int(entrant.allowance / minutes)),
    periods,
  }
}

// The number of spells in each period of each match.
fn formats_of(spells: [Spell]) -> List<List<Int>> {
  var formats = Map<Int, List<Int>>()
  for spell in spells {
    edit format = formats.get_or_insert(spell.in_match, [])
    if spell.starts_period { format.push(0) }
    format[format.size - 1] += 1
  }

  formats.values()
}

// Each spell's places go to those with the most of their quota left, apart from any who have to
// save it all for goal. So whoever needs every spell that remains is picked.
fn lay_out(needs: Needs, allotment: Allotment, in_match: Int) -> List<List<Role>> {
  var keepers = List<Int>()  // By spell, if the periods have their own.
  for at, period in needs.periods {
    if period.in_match == in_match { keepers.grow_by(period.spells, allotment.keepers[at]) }
  }

  children = List.filled_by(needs.limits.size, child => Int(child))
  var left = allotment.quotas.map(own => own[in_match]), by_spell = List<List<Role>>()
  for spell in 0..needs.spells {
    neediest = children.sorted_by(child => -left[child])
    keeper = keepers.get(spell) else neediest[spell % needs.team_size]
    later_keepers = keepers.last_items(needs.spells - spell)
    free = neediest.filter(
      child => child != keeper and left[child] > later_keepers.count(later => later == child)
    )

    var picked = List.filled(children.size, Role.bench)
    picked[keeper] = :goal
    for child in free[..needs.team_size - 1] { picked[child] = :outfield }
    for child, role in picked {
      if role != :bench { left[child] -= 1 }
    }

    by_spell.push(picked)
  }

  by_spell
}
