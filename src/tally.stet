// Counts one child's minutes in one match.
import ./fixture { Fixture }
import ./lineup { Frame }

// The minutes in goal are among those played.
pub data Tally { available: Size, played: Size, in_goal: Size } where in_goal <= played <= available

// A child who is away isn't playing, even if the coach never recorded taking them off.
pub spec fn played_in(frames: [Frame], fixture: Fixture, child: Str) -> Int {
  frames.count(frame => is_playing(frame, fixture, child))
}

pub spec fn is_playing(frame: Frame, fixture: Fixture, child: Str) -> Bool {
  fixture.is_there(child, frame.minute) and frame.lineup.players.has(child)
}

pub spec fn is_in_goal(frame: Frame, fixture: Fixture, child: Str) -> Bool {
  is_playing(frame, fixture, child) and frame.lineup.keeper == child
}

// If any child is playing, so is the keeper.
pub spec fn is_goal_kept(frame: Frame, fixture: Fixture) -> Bool {
  if any child in frame.lineup.players { fixture.is_there(child, frame.minute) } {
    frame.lineup.keeper is some(keeper) and is_playing(frame, fixture, keeper)
  }
}

pub spec fn Tally.counts(self, child: Str, fixture: Fixture, frames: [Frame]) -> Bool {
  @available == frames.count(frame => fixture.is_there(child, frame.minute))
    and @played == played_in(frames, fixture, child)
    and @in_goal == frames.count(frame => is_in_goal(frame, fixture, child))
}

pub fn of(child: Str, fixture: Fixture, frames: [Frame]) -> Tally {
  claim result.counts(child, fixture, frames)

  var available = 0, played = 0, in_goal = 0
  for frame in frames {
    if not fixture.is_available(child, frame.minute) { continue }
    available += 1
    if not frame.lineup.has(child) { continue }
    played += 1
    if frame.lineup.is_in_goal(child) { in_goal += 1 }
  }

  Tally { available, played, in_goal }
}
