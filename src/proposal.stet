// Chooses the lineups to ask for at a match's breaks.
import ./cost { Cost, Duty, Entrant }
import ./draft
import ./fixture { Fixture }
import ./guarantee { Policy }
import ./lineup { Frame, Lineup, empty_field }
import ./report { Report }
import ./rota { Role, Spell }
import ./season { Season }
import ./tally
import ./timeline { Tick }

// `wanted` has a lineup for each break, by its minute. `order` is who to ask first to fill a gap.
pub data Proposal { wanted: Map<Int, Lineup>, order: List<Text> }

type Planner {
  policy: Policy,
  fixture: Fixture,
  ticks: List<Tick>,
  entrants: Map<Text, Entrant>,
  // The roles at each break, by its minute. They go to the children by position in an order.
  roles: Map<Int, List<Role>>,
}

// These are compared in order, as a Cost's fields are.
data Outcome { empty_minutes: Int, changes_between_breaks: Int, cost: Cost }

Outcome is Ordered

// With the players settled, there is far less to search.
const keepers_effort = rota.default_effort / 10

pub fn make(season: Season, before: Report, fixture: Fixture, ticks: [Tick]) -> Proposal {
  policy = season.policy
  squad = season.squad(fixture.date).sorted_by(child => -before.standings[child.name].behind)
  entrants = Map.of(squad, child => {
    entrant = Entrant {
      standing: before.standings[child.name],
      allowance: before.allowance(policy, child, fixture.date),
      available: minutes_available(child.name, fixture, ticks),
    }

    (child.name, entrant)
  })

  roles = roles_at_breaks(policy, fixture, ticks, entrants)
  var planner = Planner { policy, fixture, ticks, entrants, roles }, order = entrants.keys()
  outcome = planner.improve_order(edit order)
  if outcome.empty_minutes > 0 or outcome.changes_between_breaks > 0 {
    second_try = Planner { ..planner, roles: planner.roles_with_new_keepers(order) }
    if second_try.outcome(order) < outcome {
      planner = second_try
      _ = planner.improve_order(edit order)
    }
  }

  Proposal { wanted: planner.wanted(order), order }
}

fn roles_at_breaks(
  policy: Policy,
  fixture: Fixture,
  ticks: [Tick],
  entrants: Map<Text, Entrant>,
) -> Map<Int, List<Role>> {
  parts = split_at_breaks(ticks)
  spells = parts.map(part => {
    present: List<Size> = entrants.keys().map(child => minutes_available(child, fixture, part))
    Spell { minutes: part.size, present }
  })

  var by_minute = Map<Int, List<Role>>()
  for spell, roles in rota.choose(policy, entrants.values(), spells) {
    by_minute[parts[spell][0].minute] = roles
  }

  by_minute
}

// The rota can't tell who will fill a gap between breaks, so it may leave the wrong child with the
// worse match. This has children trade places for as long as the minutes that are really drafted
// get better. It returns the outcome of the order that it leaves.
fn Planner.improve_order(self, edit order: List<Text>) -> Outcome {
  var best = @outcome(order), steps_left = rota.default_effort
  loop {
    before = best
    for one in 0..order.size {
      for other in 0..one {
        steps_left -= @ticks.size * order.size
        if steps_left <= 0 { return best }
        order.swap(one, other)
        outcome = @outcome(order)
        if outcome < best { best = outcome } else { order.swap(one, other) }
      }
    }

    if best == before { return best }
  }
}

// Nor can the rota tell when a child's daily limit will run out, so it keeps such a child out of
// goal altogether. This keeps the players that are really drafted, and shares goal out among them
// again.
fn Planner.roles_with_new_keepers(self, order: [Text]) -> Map<Int, List<Role>> {
  frames = @frames(order)
  var starts = List<Frame>(), spells = List<Spell>(), at = 0
  for part in split_at_breaks(@ticks) {
    played = frames[at..at + part.size]
    present: List<Size> = order.map(child => played.count(frame => frame.lineup.has(child)))
    starts.push(played[0])
    spells.push(Spell { minutes: part.size, present })
    at += part.size
  }

  entrants = order.map(child => @entrants[child])
  var by_minute = Map<Int, List<Role>>()
  for spell, roles in rota.choose(@policy, entrants, spells, keepers_effort) {
    edit start = starts[spell]
    start.lineup.keeper = lineup_of(order, roles).keeper
    by_minute[start.minute] = order.map(child => role_in(start.lineup, child))
  }

  by_minute
}

fn Planner.frames(self, order: [Text]) -> List<Frame> {
  allowances = Map.of(order, child => (child, @entrants[child].allowance))
  draft.frames(@fixture, @ticks, @policy.team_size, allowances, @wanted(order))
}

fn Planner.outcome(self, order: [Text]) -> Outcome {
  frames = @frames(order)
  var outcome = Outcome { empty_minutes: 0, changes_between_breaks: 0, cost: Cost {} }
  for at, frame in frames {
    outcome.empty_minutes += min(@policy.team_size, order.size) - frame.lineup.players.size
    if not @ticks[at].is_break and frame.lineup != frames[at - 1].lineup {
      outcome.changes_between_breaks += 1
    }
  }

  for child, entrant in @entrants {
    minutes = tally.of(child, @fixture, frames)
    duty = Duty { minutes: minutes.played, in_goal: minutes.in_goal }
    outcome.cost = outcome.cost.replacing(Cost {}, cost.of(@policy, entrant, duty))
  }

  outcome
}

fn Planner.wanted(self, order: [Text]) -> Map<Int, Lineup> {
  Map.of_pairs(@roles.map((minute, roles) => (minute, lineup_of(order, roles))))
}

fn split_at_breaks(ticks: [Tick]) -> List<List<Tick>> {
  var parts = List<List<Tick>>()
  for tick in ticks {
    if tick.is_break { parts.push([]) }
    edit part = parts.last() else panic("play begins with a break")
    part.push(tick)
  }

  parts
}

fn minutes_available(child: Str, fixture: Fixture, ticks: [Tick]) -> Size {
  ticks.count(tick => fixture.is_available(child, tick.minute))
}

fn lineup_of(names: [Text], roles: [Role]) -> Lineup {
  var lineup = empty_field
  for child, role in roles {
    if role != :bench { lineup.players.push(names[child]) }
    if role == :goal { lineup.keeper = names[child] }
  }

  lineup
}

fn role_in(lineup: Lineup, child: Str) -> Role {
  if not lineup.has(child) { :bench } else if lineup.is_in_goal(child) { :goal } else { :outfield }
}
