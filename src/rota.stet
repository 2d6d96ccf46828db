// Chooses who should play, and who should keep goal, in each spell between two breaks.
part search

import random
import ./cost { Cost, Duty, Entrant }
import ./guarantee { Policy }
import ./ordinary
import ./spells { Role, Spell }

// Children, matches and spells are known by their positions.
type Rota {
  policy: Policy,
  entrants: List<Entrant>,
  spells: List<Spell>,
  roles: List<List<Role>>,   // By spell, and then by child.
  duties: List<List<Duty>>,  // By child, and then by match.
  costs: List<Cost>,
  total: Cost,
}

// How many steps the search may take before it settles for the best rota that it has found. A
// typical match takes a fraction of a second, and this keeps a huge one from taking hours.
const default_effort = 10_000_000

// Returns each child's role in each spell.
pub fn choose(policy: Policy, entrants: [Entrant], spells: [Spell]) -> List<List<Role>> {
  var rota = Rota.all_on_bench(policy, entrants, spells)
  if policy.keeper_per_period {
    for spell in 0..spells.size {
      if spells[spell].starts_period { rota.appoint_keeper(spell) }
    }
  }

  for spell in 0..spells.size { rota.fill(spell) }
  found = search(rota, default_effort)
  if found.total.gaps == 0 and found.total.shortfall == 0 { return found.roles }

  // The search never makes a rota worse, so from this start it only serves the lesser aims.
  fair = ordinary.roles(policy, entrants, spells) else return found.roles
  for spell, roles in fair {
    for child, role in roles { rota.assign(spell, child, role) }
  }

  search(rota, default_effort).roles
}

fn Rota.all_on_bench(policy: Policy, entrants: [Entrant], spells: [Spell]) -> Rota {
  costs = entrants.map(entrant => cost.of(policy, entrant, _ => Duty {}))
  var total = Cost {}
  for each_cost in costs { total = total.plus(each_cost) }
  Rota {
    policy,
    entrants,
    spells,
    roles: spells.map(_ => List.filled(entrants.size, Role.bench)),
    duties: entrants.map(entrant => entrant.available.map(_ => Duty {})),
    costs,
    total,
  }
}

// Gives the goal, for all of an empty period, to the child for whom that costs the least.
fn Rota.appoint_keeper(edit self, spell: Int) {
  (first, end) = @period_around(spell)
  var totals = List<Cost>()
  for child in 0..@entrants.size {
    for part in first..end { @assign(part, child, :goal) }
    totals.push(@total)
    for part in first..end { @assign(part, child, :bench) }
  }

  keeper = totals.find_min_by(total => total) else return
  for part in first..end { @assign(part, keeper, :goal) }
}

// Returns the first spell of this one's period, and the one after its last.
fn Rota.period_around(self, spell: Int) -> (Int, Int) {
  var first = spell, end = spell + 1
  while not @spells[first].starts_period { first -= 1 }
  while end < @spells.size and not @spells[end].starts_period { end += 1 }
  (first, end)
}

// Gives a spell's places to the children who would gain the most by them. It's empty so far, but
// for any keeper of its period.
fn Rota.fill(edit self, spell: Int) {
  appointed = @roles[spell].count(role => role == :goal)
  children =
    List.filled_by(@entrants.size, child => child).filter(child => @roles[spell][child] == :bench)
  neediest = children.sorted_by(child => @total_if(spell, child, :outfield))
  players = neediest.first_items(@policy.team_size - appointed)
  for child in players { @assign(spell, child, :outfield) }
  if appointed == 0 and players.min_by(child => @total_if(spell, child, :goal)) is some(keeper) {
    @assign(spell, keeper, :goal)
  }
}

fn Rota.total_if(self, spell: Int, child: Int, role: Role) -> Cost {
  @total.replacing(@costs[child], @cost_if(spell, child, role))
}

fn Rota.cost_if(self, spell: Int, child: Int, role: Role) -> Cost {
  changed = @duty_if(spell, child, role)
  cost.of(@policy, @entrants[child], at => {
    if at == @spells[spell].in_match { changed } else { @duties[child][at] }
  })
}

fn Rota.duty_if(self, spell: Int, child: Int, role: Role) -> Duty {
  before = @roles[spell][child]
  playing_change = one_if(role != :bench) - one_if(before != :bench)
  goal_change = one_if(role == :goal) - one_if(before == :goal)
  present = @spells[spell].present[child]
  missed = @spells[spell].minutes - present
  duty = @duties[child][@spells[spell].in_match]
  Duty {
    minutes: duty.minutes + playing_change * present,
    in_goal: duty.in_goal + goal_change * present,
    missed: duty.missed + playing_change * missed,
    missed_in_goal: duty.missed_in_goal + goal_change * missed,
  }
}

fn one_if(condition: Bool) -> Int {
  if condition { 1 } else { 0 }
}

fn Rota.assign(edit self, spell: Int, child: Int, role: Role) {
  @duties[child][@spells[spell].in_match] = @duty_if(spell, child, role)
  @roles[spell][child] = role
  new_cost = cost.of(@policy, @entrants[child], at => @duties[child][at])
  @total = @total.replacing(@costs[child], new_cost)
  @costs[child] = new_cost
}
