// Why a report has the minutes that the team sheets give.
part of report

proof fn frames_count_as_sheet(played: PlayedMatch, frames: [Frame], child: Text) {
  require frames.map(frame => Int(frame.minute)) == timeline.minutes_of_play(played.fixture.value)
  require every frame in frames { played.sheet.value.gives(frame) }
  claim tally.played_in(frames, played.fixture.value, child) == played.played_by(child)
}

// No two children have the same name, so a child's total comes from their own line alone.
proof fn one_line_each(
  added: MatchReport,
  season: Season,
  fixture: Fixture,
  frames: [Frame],
  child: Child,
) {
  require season.children.has(child) and child.is_on_team(fixture.date)
  require added.counts(
    season.children.filter(other => other.is_on_team(fixture.date)),
    fixture,
    frames,
  )
  claim added.total(child.name) == tally.played_in(frames, fixture, child.name)

  squad = season.children.filter(other => other.is_on_team(fixture.date))
  prove every i in 0..squad.size {
    every j in 0..i { squad[i].name != squad[j].name }
  }
}
