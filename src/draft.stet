// Turns the lineups that are wanted into those of a plan. The rules of a plan are kept here,
// whatever is wanted, so the search that chooses those lineups needs no proof.
import ./clock { Length }
import ./fixture { Fixture }
import ./guarantee { Policy, TeamSize }
import ./lineup { Frame, Lineup, empty_field }
import ./timeline { Tick }

// The children who may be picked, and the most minutes that each may play.
pub type Allowances = Map<Text, Length>

// `wanted` has a lineup for each tick.
pub fn frames(
  fixture: Fixture,
  ticks: [Tick],
  policy: Policy,
  allowances: Allowances,
  wanted: [Lineup],
) -> List<Frame> {
  claim result.map(frame => frame.minute) == ticks.map(tick => tick.minute)
  claim every child, allowance in allowances { played(result, child) <= allowance }
  claim every at in 0..result.size {
    keeps_rules(fixture, ticks[at], policy, allowances, result[..at], result[at].lineup)
  }

  var drafted = List<Frame>(), left = copy allowances, lineup = empty_field
  for now, tick in ticks {
    invariant every child, minutes in left { minutes == allowances[child] - played(drafted, child) }

    // A lineup is judged only by the frames before it, so a later one can't spoil it.
    invariant every at in 0..now {
      keeps_rules(fixture, ticks[at], policy, allowances, drafted[..at], drafted[at].lineup)
    }

    ready =
      left.keys().filter(child => left[child] > 0 and fixture.is_available(child, tick.minute))
    if tick.is_break {
      keeper_stays = policy.keeper_per_period and not tick.starts_period
      lineup = if keeper_stays { only_keeper(lineup) } else { empty_field }
    }

    lineup = nearest_lineup(lineup, wanted[now], ready, policy.team_size)
    prove every child: Text {
      ready.has(child) == can_play(fixture, tick, allowances, drafted, child)
    }

    prove keeps_rules(fixture, tick, policy, allowances, drafted, lineup)
    for child, edit minutes in left {
      if lineup.has(child) { minutes -= 1 }
    }

    drafted.push(Frame { minute: tick.minute, lineup })
  }

  drafted
}

pub spec fn played(drafted: [Frame], child: Text) -> Int {
  drafted.count(frame => frame.lineup.players.has(child))
}

// Whether a child is in the squad, is there, and has minutes left after the frames so far.
pub spec fn can_play(
  fixture: Fixture,
  tick: Tick,
  allowances: Allowances,
  so_far: [Frame],
  child: Text,
) -> Bool {
  allowances.get(child) is some(allowance)
    and played(so_far, child) < allowance
    and fixture.is_there(child, tick.minute)
}

// What must hold of the lineup for one minute, after the frames so far.
pub spec fn keeps_rules(
  fixture: Fixture,
  tick: Tick,
  policy: Policy,
  allowances: Allowances,
  so_far: [Frame],
  lineup: Lineup,
) -> Bool {
  all_can_play = every child in lineup.players {
    can_play(fixture, tick, allowances, so_far, child)
  }

  nobody_is_spare = every child, _ in allowances {
    if can_play(fixture, tick, allowances, so_far, child) { lineup.players.has(child) }
  }

  nobody_is_taken_off = if so_far.last() is some(before) {
    every child in before.lineup.players {
      if can_play(fixture, tick, allowances, so_far, child) { lineup.players.has(child) }
    }
  }

  keeper_stays = if so_far.last() is some(before) and before.lineup.keeper is some(keeper) {
    if can_play(fixture, tick, allowances, so_far, keeper) { lineup.keeper == keeper }
  }

  is_legal(lineup, policy.team_size)
    and all_can_play
    and (lineup.players.size == policy.team_size or nobody_is_spare)
    and (tick.is_break or (nobody_is_taken_off and keeper_stays))
    and if policy.keeper_per_period and not tick.starts_period { keeper_stays }
}

// There aren't too many players, none is counted twice, and one of them is in goal.
pub spec fn is_legal(lineup: Lineup, team_size: Int) -> Bool {
  lineup.players.size <= team_size
    and (every i in 0..lineup.players.size { not lineup.players[..i].has(lineup.players[i]) })
    and lineup.has_one_keeper()
}

// Keeps those on the field who are ready to play. Any other places go to those who are wanted, and
// then to anyone who is ready.
fn nearest_lineup(on_field: Lineup, wanted: Lineup, ready: [Text], team_size: TeamSize) -> Lineup {
  claim is_legal(result, team_size)
  claim every child in result.players { ready.has(child) }
  claim result.players.size == team_size or every child in ready { result.players.has(child) }
  claim if on_field.players.size <= team_size {
    every child in on_field.players {
      if ready.has(child) { result.players.has(child) }
    }
  }

  claim if on_field.keeper is some(keeper) and result.players.has(keeper) {
    result.keeper == keeper
  }

  var players = List<Text>()
  for child in on_field.players {
    if players.size < team_size and ready.has(child) { players.push_unique(child) }
  }

  for child in wanted.players {
    if players.size < team_size and ready.has(child) { players.push_unique(child) }
  }

  for child in ready {
    if players.size < team_size { players.push_unique(child) }
  }

  keeper = keeper_among(players, on_field) else keeper_among(players, wanted) else players.last()
  Lineup { players, keeper }
}

fn only_keeper(lineup: Lineup) -> Lineup {
  keeper = lineup.keeper else return empty_field
  Lineup { players: [keeper], keeper }
}

fn keeper_among(players: [Text], lineup: Lineup) -> Text? {
  if lineup.keeper is some(child) and players.has(child) { child } else { none }
}
