// The league's policy, and what it owes a child for a match.
import json { Json }
import ./clock { Length, minutes_in_day }
import ./tally { Tally }

// A percentage of whole minutes is exact in hundredths, so nothing is ever rounded.
pub type Minutes = Decimal(2)

pub type Percent = Int where 0 <= it <= 100
pub type TeamSize = Int where it >= 1

pub data Policy is Json {
  team_size: TeamSize,  // This includes the goalkeeper.
  guarantee_percent: Percent,  // The share of a child's available minutes that they are promised.
  goal_credit_percent: Percent = 100,  // How much of a minute in goal counts toward that promise.
  goal_limit: Length? = none,  // The most that a child should be in goal in one match.
  daily_limit: Length? = none,  // The most that a child may play in one day, in any position.
  keeper_per_period: Bool = false,  // Whether a plan leaves changes of keeper to the intervals.
}

// What the child would be owed if they had no daily limit.
pub fn Policy.share(self, tally: Tally) -> Minutes { @owed(tally, minutes_in_day) }

// `allowance` is what was left of the child's daily limit at the kickoff. The league can't promise
// minutes that it also forbids.
pub fn Policy.owed(self, tally: Tally, allowance: Length) -> Minutes {
  claim result.units == min(tally.available * @guarantee_percent, allowance * 100)

  Minutes.units(min(tally.available * @guarantee_percent, allowance * 100))
}

pub fn Policy.credited(self, tally: Tally) -> Minutes {
  claim result.units == tally.played * 100 - tally.in_goal * (100 - @goal_credit_percent)

  Minutes.units((tally.played - tally.in_goal) * 100 + tally.in_goal * @goal_credit_percent)
}

pub fn Policy.shortfall(self, tally: Tally, allowance: Length) -> Minutes {
  claim result.units == max(@owed(tally, allowance).units - @credited(tally).units, 0)

  // A coach only answers for minutes that the child was there for, and spent on the bench or in
  // goal.
  claim result.units <= (tally.available - tally.played + tally.in_goal) * 100

  max(@owed(tally, allowance) - @credited(tally), 0)
}

// Returns how far behind a child is after a match. Extra minutes make up for earlier shortfalls,
// but aren't saved against later ones.
pub fn Policy.behind_after(self, before: Minutes, tally: Tally, allowance: Length) -> Minutes {
  claim result.units
    == max(before.units + @owed(tally, allowance).units - @credited(tally).units, 0)

  // Missing a match neither adds to what a child is owed nor wipes it out.
  claim if tally.available == 0 and before >= 0 { result == before }

  max(before + @owed(tally, allowance) - @credited(tally), 0)
}

pub fn Policy.over_goal_limit(self, in_goal: Size) -> Size {
  if @goal_limit is some(limit) { max(in_goal - limit, 0) } else { 0 }
}

// Of two children who played the same, the one who was away for longer is never the more short.
pub proof fn time_away_never_adds_shortfall(
  policy: Policy,
  more: Tally,
  less: Tally,
  allowance: Length,
) {
  require less.available <= more.available
  require less.played == more.played and less.in_goal == more.in_goal
  claim policy.shortfall(less, allowance) <= policy.shortfall(more, allowance)
}
