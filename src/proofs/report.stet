// Why a report has the minutes that the team sheets give.
part of report

proof fn frames_count_as_sheet(played: PlayedMatch, frames: [Frame], child: Text) {
  require frames.map(frame => Int(frame.minute)) == timeline.minutes_of_play(played.fixture.value)
  require every frame in frames { played.sheet.value.gives(frame) }
  claim tally.played_in(frames, played.fixture.value, child) == played.played_by(child)
}

// No two children have the same name, so a child's total comes from their own line alone.
pub proof fn one_line_each(
  added: MatchReport,
  season: Season,
  fixture: Fixture,
  frames: [Frame],
  child: Child,
) {
  require season.children.has(child) and child.is_on_team(fixture.date)
  require added.counts(
    season.children.filter(other => other.is_on_team(fixture.date)),
    fixture,
    frames,
  )
  claim added.total(child.name) == tally.played_in(frames, fixture, child.name)

  squad = season.children.filter(other => other.is_on_team(fixture.date))
  prove every i in 0..squad.size {
    every j in 0..i { squad[i].name != squad[j].name }
  }
}

// No two children have the same name, so a keeper who is on the team is counted just once.
pub proof fn keeper_counts_once(season: Season, fixture: Fixture, frame: Frame) {
  require tally.is_goal_kept(frame, fixture)
  require every name in frame.lineup.players {
    any child in season.children { child.name == name and child.is_on_team(fixture.date) }
  }

  claim counts_one_keeper(
    season.children.filter(child => child.is_on_team(fixture.date)),
    fixture,
    frame,
  )

  squad = season.children.filter(child => child.is_on_team(fixture.date))
  prove every i in 0..squad.size {
    every j in 0..i { squad[i].name != squad[j].name }
  }
}
