// Improves a rota by having children exchange roles. They do that spell by spell, so each spell
// keeps its number of players and its one goalkeeper.
part of rota

const restarts = 100
const exchanges_per_restart = 4
const steps_per_spell_exchanged = 4  // Two children are weighed, and then again as it's undone.

// An exchange with another child, which would be a gain if it cost them nothing. A chain only goes
// on from one of these.
data Lead { spell: Int, other: Int }

// Spells of unequal length can trap a search in a rota that no chain of exchanges improves, so this
// shakes the best one up and tries again. The seed is fixed, so a season always gets the same plan.
fn search(take first: Rota, effort: Size) -> Rota {
  var best = first, steps_left: Int = effort, rng = random.new(1)
  if best.spells.is_empty() or best.entrants.is_empty() { return best }

  best.improve(edit steps_left)

  // Daily limits tie each match to every other, so a day has more such traps.
  matches = best.entrants[0].available.size
  for _ in 0..restarts * matches * matches {
    if steps_left <= 0 { break }
    var trial = copy best
    for _ in 0..exchanges_per_restart {
      children = trial.entrants.size
      trial.exchange(rng.below(trial.spells.size), rng.below(children), rng.below(children))
    }

    trial.improve(edit steps_left)
    if trial.total <= best.total { best = trial }
  }

  best
}

fn Rota.improve(edit self, edit steps_left: Int) {
  loop {
    before = @total
    for child in 0..@entrants.size {
      if steps_left <= 0 { return }
      var in_chain = List.filled(@entrants.size, false)
      _ = @extend_chain(child, @total, edit in_chain, edit steps_left)
      for other in 0..child {
        if steps_left <= 0 { return }
        @try_trading_days(child, other)
        steps_left -= @spells.size
      }
    }

    if @total == before { return }
  }
}

// Looks for a chain of exchanges, starting with this child, that brings the total below `target`.
// For example, a late child takes Ben's place in the second half, and Ben takes Cy's in the first.
// If it finds none, it returns false and leaves the rota as it was.
fn Rota.extend_chain(
  edit self,
  child: Int,
  target: Cost,
  edit in_chain: List<Bool>,
  edit steps_left: Int,
) -> Bool {
  in_chain[child] = true
  var leads = List<Lead>()
  for spell in 0..@spells.size {
    if steps_left <= 0 { return false }
    if @try_in_spell(spell, child, target, edit leads, edit steps_left) { return true }
    if @policy.keeper_per_period
        and @spells[spell].starts_period
        and @try_for_period(spell, child, target, edit leads, edit steps_left) {
      return true
    }
  }

  for Lead { spell, other } in leads {
    if in_chain[other] { continue }
    @exchange(spell, child, other)
    if @extend_chain(other, target, edit in_chain, edit steps_left) { return true }
    @exchange(spell, child, other)
  }

  false
}

// Makes the child's first exchange in that spell alone that brings the total below `target`, and
// returns whether there was one. It adds the leads that it passes.
fn Rota.try_in_spell(
  edit self,
  spell: Int,
  child: Int,
  target: Cost,
  edit leads: List<Lead>,
  edit steps_left: Int,
) -> Bool {
  steps_left -= @entrants.size
  own_role = @roles[spell][child]
  if @is_for_period(own_role) { return false }
  for role in Role.all {
    if role == own_role or @is_for_period(role) { continue }
    total_so_far = @total_if(spell, child, role)
    if total_so_far >= target { continue }
    for other in 0..@entrants.size {
      if @roles[spell][other] != role { continue }
      if total_so_far.replacing(@costs[other], @cost_if(spell, other, own_role)) < target {
        @exchange(spell, child, other)
        return true
      }

      leads.push(Lead { spell, other })
    }
  }

  false
}

// Does the same for exchanges with the keeper of the period that starts with that spell. Each of
// these covers several spells, so it has to be made in order to be weighed.
fn Rota.try_for_period(
  edit self,
  spell: Int,
  child: Int,
  target: Cost,
  edit leads: List<Lead>,
  edit steps_left: Int,
) -> Bool {
  (first, end) = @period_around(spell)
  for other in 0..@entrants.size {
    if other == child or not @exchanges_period(spell, child, other) { continue }
    steps_left -= (end - first) * steps_per_spell_exchanged
    others_cost = @costs[other]
    @exchange(spell, child, other)
    if @total < target { return true }
    total_so_far = @total.replacing(@costs[other], others_cost)
    @exchange(spell, child, other)
    if total_so_far < target { leads.push(Lead { spell, other }) }
  }

  false
}

// Has two children trade their whole days, if that's better. This is what gives the longer day to
// the one who is further behind, when no single exchange is a gain.
fn Rota.try_trading_days(edit self, one: Int, other: Int) {
  before = @total
  for spell in 0..@spells.size { @swap_roles(spell, one, other) }
  if @total < before { return }
  for spell in 0..@spells.size { @swap_roles(spell, one, other) }
}

// If either child keeps goal for the spell's whole period, they exchange all of that period.
fn Rota.exchange(edit self, spell: Int, one: Int, other: Int) {
  (first, end) = if @exchanges_period(spell, one, other) {
    @period_around(spell)
  } else {
    (spell, spell + 1)
  }

  for part in first..end { @swap_roles(part, one, other) }
}

fn Rota.exchanges_period(self, spell: Int, one: Int, other: Int) -> Bool {
  @is_for_period(@roles[spell][one]) or @is_for_period(@roles[spell][other])
}

fn Rota.is_for_period(self, role: Role) -> Bool { @policy.keeper_per_period and role == :goal }

fn Rota.swap_roles(edit self, spell: Int, one: Int, other: Int) {
  role = @roles[spell][one]
  if role == @roles[spell][other] { return }
  @assign(spell, one, @roles[spell][other])
  @assign(spell, other, role)
}
