// Why a plan's minutes and substitutions are those of its lineups.
part of plan

proof fn all_picked_minutes_count(frames: [Frame], fixture: Fixture, child: Text) {
  require every frame in frames {
    if frame.lineup.players.has(child) { fixture.is_there(child, frame.minute) }
  }

  claim tally.played_in(frames, fixture, child) == draft.played(frames, child)
}

proof fn difference_leads_on(
  made: [Substitution],
  before: Lineup,
  next: Substitution,
  after: Lineup,
) {
  require before.has_one_keeper() and after.has_one_keeper()
  require leads_to([], none, made, before) and next.is_difference(before, after)
  claim leads_to([], none, made + [next], after)
  claim if next.is_empty() { leads_to([], none, made, after) }
}

proof fn all_are_made(changes: [Change], minute: Int) {
  require every change in changes { change.substitution.at.minute <= minute }
  claim made_by(changes, minute) == substitutions(changes)
}

// A first change that puts a lineup on an empty field is the same as starting with that lineup.
proof fn first_change_as_starters(first: Substitution, start: Lineup, rest: [Substitution]) {
  require first.is_difference(empty_field, start)
  claim sheet.keeper_after(none, [first] + rest) == sheet.keeper_after(start.keeper, rest)
  claim every child: Text {
    sheet.is_on_after([], [first] + rest, child) == sheet.is_on_after(start.players, rest, child)
  }

  if rest.size > 0 {
    first_change_as_starters(first, start, rest[..rest.size - 1])
  }
}

proof fn sheet_gives(written: TeamSheet, changes: [Change], frame: Frame) {
  require changes.size > 0 and is_in_order(changes)
  require changes[0].substitution.is_difference(empty_field, changes[0].lineup)
  require changes[0].substitution.at.minute <= frame.minute
  require written.starters == changes[0].lineup.players
    and written.keeper == changes[0].lineup.keeper
  require written.substitutions == substitutions(changes[1..])
  require leads_to([], none, made_by(changes, frame.minute), frame.lineup)
  claim written.gives(frame)

  rest = written.substitutions
  stable_sorts_agree(rest, written.in_time_order(), rest, (a, b) => a.at.minute < b.at.minute)
  first_change_as_starters(
    changes[0].substitution,
    changes[0].lineup,
    written.made_by(frame.minute),
  )
}

pub proof fn only_those_back_are_picked(drafted: Plan, season: Season) {
  require drafted.keeps_rules(season)
  claim every other: Fixture {
    if returns.agree(season, other, drafted.fixture) { drafted.waits_for_returns_in(other) }
  }
}
