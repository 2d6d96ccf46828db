// Says how bad a rota is for one child. A rota's cost is the sum over its children.
import ./clock { Length }
import ./guarantee { Policy }
import ./report { Standing }
import ./tally { Tally }

// What the planner knows about a child before the first match. `available` is for each match.
pub data Entrant { standing: Standing, allowance: Length, available: List<Size> }

// The minutes that a rota gives a child in one match. `missed` are those for which they won't be
// there, and aren't among the `minutes`.
pub data Duty { minutes: Int = 0, in_goal: Int = 0, missed: Int = 0, missed_in_goal: Int = 0 }

// Costs are compared a field at a time, so each of these matters more than all those below it. A
// square makes it better to help whoever is worst off.
pub data Cost {
  gaps: i128 = 0,  // Minutes that the child can't play, which force a change between breaks.
  goal_gaps: i128 = 0,  // Those of them that may be in goal.
  over_goal_limit: i128 = 0,  // Minutes over the limit in each match, squared.
  left_out: i128 = 0,  // Matches in which the child has a share, and gets no time at all.
  shortfall: i128 = 0,  // From their share of each match.
  behind: i128 = 0,  // Over the season, after the last match, squared.
  uneven_share: i128 = 0,  // Of playing time and of time in goal, over the season.
}

pub Cost is Ordered

// How far a whole plan misses the aims. These are compared in order, as a Cost's fields are.
pub data Outcome {
  empty_places: Int = 0,
  handovers: Int = 0,  // Of the goal within a period. They only count with `keeper_per_period`.
  changes_between_breaks: Int = 0,
  cost: Cost = Cost {},
}

pub Outcome is Ordered

// Whether it meets every aim down to giving everyone their share.
pub fn Outcome.is_faultless(self) -> Bool {
  self == Outcome { cost: Cost { behind: @cost.behind, uneven_share: @cost.uneven_share } }
}

// `duty_in` gives the child's duty in a match, by its position in the day.
pub fn of(policy: Policy, entrant: Entrant, duty_in: fn(Int) -> Duty) -> Cost {
  var cost = Cost {}, standing = entrant.standing, left = entrant.allowance
  for at, available in entrant.available {
    duty = duty_in(at)
    played = min(duty.minutes, left)
    minutes = Tally { available, played, in_goal: min(duty.in_goal, played) }
    over_limit = duty.minutes - played
    cost.gaps += duty.missed + over_limit
    cost.goal_gaps += duty.missed_in_goal + min(duty.in_goal, over_limit)
    cost.over_goal_limit += square(policy.over_goal_limit(minutes.in_goal))

    // This isn't cut to what is left of the limit, or using that up early would pass for fairness.
    share = policy.share(minutes)
    if played == 0 and share > 0 { cost.left_out += 1 }
    cost.shortfall += max(share - policy.credited(minutes), 0).units

    // For the same reason, only what was played before the plan can cut what is owed.
    standing = standing.after(policy, minutes, entrant.allowance)
    left -= played
  }

  Cost { ..cost, behind: square(standing.behind.units), uneven_share: uneven_share(standing) }
}

// The sum of these is least when all children have the same share of their available time credited,
// and the same share in goal. The two are added, since if goal came second, then tiny gains in
// credit would decide who keeps goal.
fn uneven_share(standing: Standing) -> i128 {
  if standing.available == 0 { return 0 }
  (square(standing.credited.units) + square(standing.in_goal * 100)) / standing.available
}

fn square(n: Int) -> i128 { i128(n) * n }

pub fn Cost.plus(self, other: Cost) -> Cost { @replacing(Cost {}, other) }

// Returns this sum with one of its terms changed.
pub fn Cost.replacing(self, before: Cost, after: Cost) -> Cost {
  Cost {
    gaps: @gaps - before.gaps + after.gaps,
    goal_gaps: @goal_gaps - before.goal_gaps + after.goal_gaps,
    over_goal_limit: @over_goal_limit - before.over_goal_limit + after.over_goal_limit,
    left_out: @left_out - before.left_out + after.left_out,
    shortfall: @shortfall - before.shortfall + after.shortfall,
    behind: @behind - before.behind + after.behind,
    uneven_share: @uneven_share - before.uneven_share + after.uneven_share,
  }
}
