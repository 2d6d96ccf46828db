// Why a replay gives the lineups that the sheet does.
part of sheet

proof fn filter_is_prefix(all: [Substitution], count: Int, minute: Int) {
  require 0 <= count <= all.size
  require every i in 0..all.size { (all[i].at.minute <= minute) == (i < count) }
  claim all.filter(made => made.at.minute <= minute) == all[..count]
}

pub proof fn only_named_children_play(written: TeamSheet, frame: Frame) {
  require written.gives(frame)
  claim every child in frame.lineup.players { written.names().has(child) }
}
