import ./clock { minutes_in_day }

const half = Policy { team_size: 7, guarantee_percent: 50 }
const no_limit = minutes_in_day

test "a child is owed a share of the time that they were available, without rounding" {
  expect half.shortfall(Tally { available: 25, played: 10, in_goal: 0 }, no_limit) == 2.5
  expect half.shortfall(Tally { available: 25, played: 13, in_goal: 0 }, no_limit) == 0
}

test "time in goal counts as much as the league says" {
  (goal_credit_percent, shortfall) = each((100, 0), (50, 10), (0, 20))
  policy = Policy { ..half, goal_credit_percent }
  expect policy.shortfall(Tally { available: 40, played: 20, in_goal: 20 }, no_limit)
    == Minutes.units(shortfall * 100)
}

test "no more is owed than the daily limit allows" {
  expect half.owed(Tally { available: 40, played: 0, in_goal: 0 }, 15) == 15
}

test "extra minutes make up a shortfall, and no more" {
  long_game = Tally { available: 40, played: 30, in_goal: 0 }
  expect half.behind_after(15, long_game, no_limit) == 5
  expect half.behind_after(5, long_game, no_limit) == 0
}
