// A coach's team sheet: who started, and the substitutions.
part proofs/sheet

import json { Json }
import ./clock { Time }
import ./fixture { Fixture }
import ./lineup { Frame, Lineup, empty_field }
import ./problem { Problem }
import ./tally { is_goal_kept }
import ./timeline { Timeline }

// The keeper is one of the starters.
pub data TeamSheet is Json {
  starters: List<Text>,
  keeper: Text? = none,
  substitutions: List<Substitution> = [],
}

pub data Substitution is Json {
  at: Time,
  off: List<Text> = [],
  on: List<Text> = [],
  keeper: Text? = none,  // Who is in goal from now on, if that changes.
}

// Every name that the sheet puts on the field.
pub fn TeamSheet.names(self) -> List<Text> {
  @starters + @substitutions.flat_map(substitution => substitution.on)
}

// Whether the sheet has the child on the field in that minute.
pub spec fn TeamSheet.has_on(self, child: Text, minute: Int) -> Bool {
  is_on_after(@starters, @made_by(minute), child)
}

// The frame has the players and the goalkeeper that the sheet gives for its minute.
pub spec fn TeamSheet.gives(self, frame: Frame) -> Bool {
  leads_to(@starters, @keeper, @made_by(frame.minute), frame.lineup)
}

// Making those substitutions in order, from that start, leaves this lineup on the field.
pub spec fn leads_to(
  starters: [Text],
  keeper: Text?,
  made: [Substitution],
  lineup: Lineup,
) -> Bool {
  lineup.keeper == keeper_after(keeper, made) and every child: Text {
    lineup.players.has(child) == is_on_after(starters, made, child)
  }
}

// Substitutions may be listed in any order, and those at the same time are made in the order given.
pub spec fn TeamSheet.in_time_order(self) -> [Substitution] {
  @substitutions.sorted_by(made => made.at.minute)
}

pub spec fn TeamSheet.made_by(self, minute: Int) -> [Substitution] {
  @in_time_order().filter(made => made.at.minute <= minute)
}

pub spec fn is_on_after(starters: [Text], made: [Substitution], child: Text) -> Bool {
  claim if result {
    starters.has(child) or any substitution in made { substitution.on.has(child) }
  }

  last = made.last() else return starters.has(child)
  was_on = is_on_after(starters, made[..made.size - 1], child)
  last.on.has(child) or (was_on and not last.off.has(child))
}

pub spec fn keeper_after(first: Text?, made: [Substitution]) -> Text? {
  last = made.last() else return first
  if last.keeper is not none { return last.keeper }
  keeper = keeper_after(first, made[..made.size - 1])
  if keeper is some(child) and last.off.has(child) { none } else { keeper }
}

// Each child who is brought on is there for the next of those minutes of play, so it counts for
// them.
pub spec fn Substitution.brings_on_those_there(self, fixture: Fixture, minutes: [Int]) -> Bool {
  every now, minute in minutes {
    if @at.minute <= minute and (now == 0 or minutes[now - 1] < @at.minute) {
      every child in @on { fixture.is_there(child, minute) }
    }
  }
}

// Returns the lineup for each minute of play.
pub fn TeamSheet.replay(self, fixture: Fixture, play: Timeline, team_size: Int) -> List<Frame>
    fails Problem {
  proved require timeline.is_in_order(play.ticks)
  claim if succeeds {
    result.map(frame => frame.minute) == play.ticks.map(tick => tick.minute)
  }

  claim if succeeds {
    every frame in result { @gives(frame) }
  }

  claim if succeeds {
    every frame in result { is_goal_kept(frame, fixture) }
  }

  claim if succeeds {
    every substitution in @substitutions {
      substitution.brings_on_those_there(fixture, play.minutes())
    }
  }

  for substitution in @substitutions {
    if not fixture.kickoff().minute <= substitution.at.minute <= play.end.minute {
      fail :outside_match(substitution.at)
    }
  }

  var lineup = empty_field
  Substitution { at: fixture.kickoff(), on: @starters, keeper: @keeper }.apply_to(edit lineup)
  in_order = @substitutions.sorted_by(substitution => substitution.at.minute)
  prove in_order == @in_time_order() by {
    stable_sorts_agree(
      in_order,
      @in_time_order(),
      @substitutions,
      (a, b) => a.at.minute < b.at.minute,
    )
  }

  var made = 0, frames = List<Frame>()
  for done, tick in play.ticks {
    invariant if lineup.keeper is some(keeper) { lineup.players.has(keeper) }
    invariant made <= in_order.size and leads_to(@starters, @keeper, in_order[..made], lineup)
    invariant made == 0
      or (done > 0 and in_order[made - 1].at.minute <= play.ticks[done - 1].minute)

    while in_order.get(made) is some(next) and next.at.minute <= tick.minute {
      invariant made <= in_order.size and leads_to(@starters, @keeper, in_order[..made], lineup)
      invariant if lineup.keeper is some(keeper) { lineup.players.has(keeper) }

      next.apply_to(edit lineup)
      made += 1
    }

    prove every i in 0..in_order.size { (in_order[i].at.minute <= tick.minute) == (i < made) }
    prove @made_by(tick.minute) == in_order[..made] by {
      filter_is_prefix(in_order, made, tick.minute)
    }

    // These are checked only as play goes on, so that one change can be written as several.
    now = Time { minute: tick.minute }
    if lineup.players.size > team_size { fail :too_many_players(now) }
    check_keeper(lineup, fixture, now)
    frames.push(Frame { minute: tick.minute, lineup })
  }

  for after_play in in_order[made..] { after_play.apply_to(edit lineup) }
  for substitution in @substitutions { substitution.check_available(fixture, play) }
  frames
}

// After the last minute of play, nobody has to be there.
fn Substitution.check_available(self, fixture: Fixture, play: Timeline) fails Problem {
  proved require timeline.is_in_order(play.ticks)
  claim succeeds == @brings_on_those_there(fixture, play.minutes())

  first = play.ticks.first_where(tick => @at.minute <= tick.minute) else return
  for child in @on {
    if not fixture.is_available(child, first.minute) { fail :substitute_away(child, @at) }
  }
}

// A keeper who is away needs no successor while all the other players are away too.
fn check_keeper(lineup: Lineup, fixture: Fixture, now: Time) fails Problem {
  if lineup.players.is_empty() { return }
  keeper = lineup.keeper else fail :no_keeper(now)
  if not fixture.is_available(keeper, now.minute)
      and lineup.players.any(child => fixture.is_available(child, now.minute)) {
    fail :keeper_away(keeper, now)
  }
}

fn Substitution.apply_to(self, edit lineup: Lineup) fails Problem {
  claim if succeeds { lineup.keeper == keeper_after(old lineup.keeper, [self]) }
  claim if succeeds {
    every child: Text {
      lineup.players.has(child) == is_on_after(old lineup.players, [self], child)
    }
  }

  for done, child in @off {
    invariant every other: Text {
      lineup.players.has(other) == ((old lineup.players).has(other) and not @off[..done].has(other))
    }

    invariant lineup.keeper
      == if old lineup.keeper is some(keeper) and @off[..done].has(keeper) {
        none
      } else {
        old lineup.keeper
      }

    if not lineup.has(child) { fail :not_on(child, @at) }
    if lineup.is_in_goal(child) { lineup.keeper = none }
    lineup.players.retain(player => player != child)
  }

  spec stayed = lineup
  for done, child in @on {
    invariant lineup.keeper == stayed.keeper and lineup.players == stayed.players + @on[..done]

    if lineup.has(child) { fail :already_on(child, @at) }
    lineup.players.push(child)
  }

  if @keeper is some(child) {
    if not lineup.has(child) { fail :not_on(child, @at) }
    lineup.keeper = child
  }
}

// The substitution that turns one lineup into another.
pub fn Substitution.between(before: Lineup, after: Lineup, at: Time) -> Substitution {
  claim result.at == at and result.is_difference(before, after)

  Substitution {
    at,
    off: before.players.filter(child => not after.has(child)),
    on: after.players.filter(child => not before.has(child)),
    keeper: if after.keeper == before.keeper { none } else { after.keeper },
  }
}

// It names just those who come off, those who come on, and any new goalkeeper.
pub spec fn Substitution.is_difference(self, before: Lineup, after: Lineup) -> Bool {
  names_the_players = every child: Text {
    @off.has(child) == (before.players.has(child) and not after.players.has(child))
      and @on.has(child) == (after.players.has(child) and not before.players.has(child))
  }

  names_the_players and @keeper == if after.keeper == before.keeper { none } else { after.keeper }
}

pub fn Substitution.is_empty(self) -> Bool {
  @off.is_empty() and @on.is_empty() and @keeper is none
}
