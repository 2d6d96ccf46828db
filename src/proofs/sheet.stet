// Why a replay gives the lineups that the sheet does.
part of sheet

spec fn TeamSheet.leads_to(self, made: [Substitution], lineup: Lineup) -> Bool {
  lineup.keeper == keeper_after(@keeper, made) and every child: Text {
    lineup.players.has(child) == is_on_after(@starters, made, child)
  }
}

proof fn filter_is_prefix(all: [Substitution], count: Int, minute: Int) {
  require 0 <= count <= all.size
  require every i in 0..all.size { (all[i].at.minute <= minute) == (i < count) }
  claim all.filter(made => made.at.minute <= minute) == all[..count]
}
