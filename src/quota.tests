import ./samples { known_match, random_periods }

// The limits are just the spells of a plan that meets the needs. Small teams are the hardest, since
// most of their time is in goal.
fn known_needs(edit rng: random.Rng) -> Needs? {
  children = rng.between(2, 18)
  team_size = rng.between(1, min(children, if rng.chance(0.5) { 3 } else { 11 }))
  lengths = random_periods(edit rng, if rng.chance(0.8) { 6 } else { 30 })
  spells = lengths.sum()
  most = team_size * spells / children
  share = if rng.chance(0.5) { max(most - rng.below(3), 0) } else { rng.between(0, most) }
  matches = rng.between(1, 5)
  var limits = List.filled(children, 0), periods = List<TurnInGoal>()
  for in_match in 0..matches {
    played = try known_match(edit rng, children, team_size, spells, share, lengths)
    for child, edit limit in limits { limit += played[child] }
    periods += lengths.map(length => TurnInGoal { in_match, spells: length })
  }

  Needs { team_size, matches, spells, share, limits, periods }
}

fn expect_met(needs: Needs) {
  Allotment { keepers, quotas } = allot(needs) else panic("the needs can be met")
  for at in 0..needs.matches {
    expect quotas.sum(own => own[at]) == needs.team_size * needs.spells
  }

  for child, own in quotas {
    expect own.sum() <= needs.limits[child]
    expect own.all(quota => needs.share <= quota <= needs.spells)
  }

  var outfield = copy quotas
  for at, period in needs.periods { outfield[keepers[at]][period.in_match] -= period.spells }
  expect outfield.all(own => own.all(spells => spells >= 0))
}

test "an allotment is found for 5,000 days that have no spell to spare" {
  set_time_limit(240s)
  var rng = random.new(1), compared = 0
  while compared < 5000 {
    expect_met(known_needs(edit rng) else continue)
    compared += 1
  }
}

// Two matches of ten spells for a team of two, in each of which a child's share is three.
fn two_matches(take limits: List<Int>) -> Needs {
  Needs { team_size: 2, matches: 2, spells: 10, share: 3, limits, periods: [] }
}

test "there is no allotment if a limit is below the shares, or there are too many or few places" {
  expect allot(two_matches([20, 20, 5])) is none
  expect allot(two_matches([99, 10, 9])) is none
  expect allot(two_matches(List.filled(7, 20))) is none
}

// In the second, two children could each keep a match, but then the other's would be a place short.
test "there is no allotment if the limits only fill the day with handovers of the goal" {
  needs = two_matches(each([10, 10, 10, 10], [15, 13, 6, 6]))
  expect_met(needs)
  periods = [0, 1].map(in_match => TurnInGoal { in_match, spells: 10 })
  expect allot(Needs { ..needs, periods }) is none
}
