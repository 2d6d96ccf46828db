// Who is on the field, minute by minute.
import ./clock { Minute }

// The goalkeeper is one of the players. There is none only when the field is empty.
pub data Lineup { players: List<Text>, keeper: Text? }

pub const empty_field = Lineup { players: [], keeper: none }

// One minute of play, and the lineup for it.
pub data Frame { minute: Minute, lineup: Lineup }

pub fn Lineup.has(self, child: Str) -> Bool { @players.any(player => player == child) }

pub fn Lineup.is_in_goal(self, child: Str) -> Bool { @keeper is some(keeper) and keeper == child }

// One of the players is in goal, unless the field is empty.
pub spec fn Lineup.has_one_keeper(self) -> Bool {
  if @keeper is some(keeper) { @players.has(keeper) } else { @players.size == 0 }
}
