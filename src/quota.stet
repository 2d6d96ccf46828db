// Works out how many spells each child should play in each match of an ordinary day, so that all
// have their share, the team is full and nobody passes a daily limit.
import random

// Every length here is a number of spells. Children and matches are known by their positions.
pub data Needs {
  team_size: Int,
  matches: Size,
  spells: Int,                // In each match.
  share: Int,                 // The least that each child has to play in each match.
  limits: List<Int>,          // The most that each child may play that day.
  periods: List<TurnInGoal>,  // Those that need one keeper throughout.
}

// A period that one child has to keep from start to end.
pub data TurnInGoal { in_match: Int, spells: Int }

// Spells, by child and then by match.
pub type Quotas = List<List<Int>>

// There is a keeper for each period, whose quota includes it.
pub data Allotment { keepers: List<Int>, quotas: Quotas }

// How far some quotas are from being part of a whole day's. The fields are compared in order.
data Misfit { excess: Int = 0, unfillable: Int = 0 }

Misfit is Ordered

// Fitting periods into daily limits is bin packing, so keepers are found by a search, which has to
// give up on a day that has none. With up to four periods a match, it usually takes under a hundred
// tries.
const tries_per_period = 100_000
const most_tries = 5_000_000
const tries_per_shake = 500

// Returns none if the needs can't be met, or no keepers are found with whom they can.
pub fn allot(needs: Needs) -> Allotment? {
  if needs.misfit(needs.least_with([])) != Misfit {} { return none }
  keepers = try needs.find_keepers()
  Allotment { keepers, quotas: needs.filled_up(needs.least_with(keepers)) }
}

// The least that each child can play, if those children keep goal.
fn Needs.least_with(self, keepers: [Int]) -> Quotas {
  var quotas = @limits.map(_ => List.filled(@matches, 0))
  for at, keeper in keepers { quotas[keeper][@periods[at].in_match] += @periods[at].spells }
  for edit own in quotas {
    for edit quota in own { quota = max(quota, @share) }
  }

  quotas
}

// This is zero just when the quotas can be raised to fill every match within the limits.
fn Needs.misfit(self, quotas: Quotas) -> Misfit {
  var excess = 0
  for child, own in quotas { excess += max(own.sum() - @limits[child], 0) }
  for at in 0..@matches {
    excess += max(quotas.sum(own => own[at]) - @team_size * @spells, 0)
  }

  if excess > 0 { return Misfit { excess } }

  var unfillable = 0
  for group in 1..1 << @matches { unfillable = max(unfillable, @unfillable_in(group, quotas)) }
  Misfit { unfillable }
}

// The places that some matches have left if each child gives them all that the other matches leave.
// By the max-flow min-cut theorem, a day can be filled if no group has any. `group` has a bit for
// each of its matches.
fn Needs.unfillable_in(self, group: Int, quotas: Quotas) -> Int {
  whole = Int(u64(group).count_ones()) * @spells
  var places = @team_size * whole
  for child, own in quotas {
    var left = @limits[child]
    for at, quota in own {
      if ((group >> at) & 1) == 0 { left -= quota }
    }

    places -= min(left, whole)
  }

  places
}

// Passes periods from child to child, and now and then keeps a try that is worse, to get out of a
// trap. The seed is fixed, so a season always gets the same plan.
fn Needs.find_keepers(self) -> List<Int>? {
  var keepers = List.filled_by(@periods.size, at => Int(at % @limits.size))
  var misfit = @misfit(@least_with(keepers)), rng = random.new(1), tries = 0
  while misfit != Misfit {} {
    if tries == min(tries_per_period * @periods.size, most_tries) { return none }
    tries += 1
    trial = passed_on(keepers, @limits.size, edit rng)
    trial_misfit = @misfit(@least_with(trial))
    if trial_misfit <= misfit or tries % tries_per_shake == 0 {
      keepers = trial
      misfit = trial_misfit
    }
  }

  keepers
}

// A child takes a period, its keeper takes another, and so on. Often the chain closes into a ring.
fn passed_on(keepers: [Int], children: Size, edit rng: random.Rng) -> List<Int> {
  chain = List.filled_by(rng.between(1, 3), _ => rng.below(keepers.size))
  is_ring = chain.size > 1 and rng.chance(0.5)
  var after = copy keepers
  var child: Int = if is_ring { keepers[chain[chain.size - 1]] } else { rng.below(children) }
  for period in chain { child = replace(edit after[period], child) }
  after
}

// Gives out the spare spells in turn, each to a child who can have it and leave the day fillable.
fn Needs.filled_up(self, take least: Quotas) -> Quotas {
  var quotas = least
  for _ in @share..@spells {
    for child in 0..quotas.size {
      for at in 0..@matches {
        if quotas[child][at] == @spells { continue }
        quotas[child][at] += 1
        if @misfit(quotas) != Misfit {} { quotas[child][at] -= 1 }
      }
    }
  }

  quotas
}
