import random
import ./guarantee { Minutes }

// A child's minutes in each match, which keep to their limit.
fn random_duties(edit rng: random.Rng, entrant: Entrant) -> List<Duty> {
  var left: Int = entrant.allowance
  entrant.available.map(available => {
    minutes = rng.between(0, min(available, left))
    left -= minutes
    Duty { minutes, in_goal: rng.between(0, minutes) }
  })
}

fn credit(policy: Policy, duty: Duty) -> Int {
  (duty.minutes - duty.in_goal) * 100 + duty.in_goal * policy.goal_credit_percent
}

test "a child only counts as less short, or less behind, if some match credits them more" (
  seed: u32,
) {
  var rng = random.new(seed)
  for _ in 0..100 {
    policy = Policy {
      team_size: 5,
      guarantee_percent: rng.between(0, 100),
      goal_credit_percent: rng.between(0, 100),
    }

    entrant = Entrant {
      standing: Standing { behind: Minutes.units(rng.below(4000)) },
      allowance: rng.below(100),
      available: List.filled_by(rng.between(1, 4), _ => rng.between(0, 40)),
    }

    one = random_duties(edit rng, entrant)
    other = random_duties(edit rng, entrant)
    gains = List.filled_by(one.size, at => credit(policy, one[at]) - credit(policy, other[at]))
    if gains.any(gain => gain > 0) { continue }

    with_less = of(policy, entrant, at => one[at])
    with_more = of(policy, entrant, at => other[at])
    expect with_less.shortfall >= with_more.shortfall
    expect with_less.behind >= with_more.behind
  }
}
