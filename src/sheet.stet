// A coach's team sheet: who started, and the substitutions.
import json { Json }
import ./clock { Time }
import ./fixture { Fixture }
import ./lineup { Frame, Lineup }
import ./problem { Problem }
import ./timeline { Timeline }

// The keeper is one of the starters.
pub data TeamSheet is Json {
  starters: List<Text>,
  keeper: Text? = none,
  substitutions: List<Substitution> = [],
}

pub data Substitution is Json {
  at: Time,
  off: List<Text> = [],
  on: List<Text> = [],
  keeper: Text? = none,  // Who is in goal from now on, if that changes.
}

// Every name that the sheet puts on the field.
pub fn TeamSheet.names(self) -> List<Text> {
  @starters + @substitutions.flat_map(substitution => substitution.on)
}

// Returns the lineup for each minute of play. Substitutions may be listed in any order, and those
// at the same time are made in the order given.
pub fn TeamSheet.replay(self, fixture: Fixture, play: Timeline, team_size: Int) -> List<Frame>
    fails Problem {
  claim if succeeds {
    result.map(frame => frame.minute) == play.ticks.map(tick => tick.minute)
  }

  for substitution in @substitutions {
    if not fixture.kickoff().minute <= substitution.at.minute <= play.end.minute {
      fail :outside_match(substitution.at)
    }
  }

  var lineup = Lineup { players: [], keeper: none }
  Substitution { at: fixture.kickoff(), on: @starters, keeper: @keeper }.apply_to(edit lineup)
  in_order = @substitutions.sorted_by(substitution => substitution.at.minute)
  var made = 0, frames = List<Frame>()
  for tick in play.ticks {
    while in_order.get(made) is some(next) and next.at.minute <= tick.minute {
      next.apply_to(edit lineup)
      made += 1
    }

    // These are checked only as play goes on, so that one change can be written as several.
    now = Time { minute: tick.minute }
    if lineup.players.size > team_size { fail :too_many_players(now) }
    if lineup.keeper is none and not lineup.players.is_empty() { fail :no_keeper(now) }
    frames.push(Frame { minute: tick.minute, lineup })
  }

  for after_play in in_order[made..] { after_play.apply_to(edit lineup) }
  frames
}

fn Substitution.apply_to(self, edit lineup: Lineup) fails Problem {
  for child in @off {
    if not lineup.has(child) { fail :not_on(child, @at) }
    if lineup.is_in_goal(child) { lineup.keeper = none }
    lineup.players.retain(player => player != child)
  }

  for child in @on {
    if lineup.has(child) { fail :already_on(child, @at) }
    lineup.players.push(child)
  }

  if @keeper is some(child) {
    if not lineup.has(child) { fail :not_on(child, @at) }
    lineup.keeper = child
  }
}

// The substitution that turns one lineup into another.
pub fn Substitution.between(before: Lineup, after: Lineup, at: Time) -> Substitution {
  Substitution {
    at,
    off: before.players.filter(child => not after.has(child)),
    on: after.players.filter(child => not before.has(child)),
    keeper: if after.keeper == before.keeper { none } else { after.keeper },
  }
}

pub fn Substitution.is_empty(self) -> Bool {
  @off.is_empty() and @on.is_empty() and @keeper is none
}
