// Compares a day's matches, so that none has a child back sooner than an earlier one says.
import ./fixture { Fixture }
import ./problem { BadMatch, Problem }
import ./season { Season }
import ./timeline

// Compares the season's played matches and those planned ones, each with all the others.
pub fn check(season: Season, planned: [Fixture]) fails BadMatch {
  claim if succeeds {
    every fixture in planned {
      (every played in season.matches { agree(season, played.fixture.value, fixture) })
        and every other in planned { agree(season, other, fixture) }
    }
  }

  fixtures = season.matches.map(played => played.fixture.value) + planned
  for done, later in fixtures {
    invariant every checked in fixtures[..done] {
      every other in fixtures { agree(season, other, checked) }
    }

    for compared, earlier in fixtures {
      invariant every other in fixtures[..compared] { agree(season, other, later) }

      compare(season, earlier, later) catch problem { fail later.blame(problem) }
    }
  }
}

// No child on the team is available for a minute of play that the earlier match keeps them out of.
pub spec fn agree(season: Season, earlier: Fixture, later: Fixture) -> Bool {
  every child in season.children {
    every minute in timeline.minutes_of_play(later) {
      if child.is_on_team(later.date) and later.is_there(child.name, minute) {
        not earlier.keeps_out_of(later, child.name, minute)
      }
    }
  }
}

// Of two matches with the same kickoff, one is called off, and that one counts as the earlier.
fn compare(season: Season, earlier: Fixture, later: Fixture) fails Problem {
  claim if succeeds { agree(season, earlier, later) }

  if earlier.date != later.date or earlier.kickoff().minute > later.kickoff().minute { return }
  play = timeline.of(later)
  for away in earlier.time_away_with_end() {
    is_too_soon = play.ticks.any(
      tick => away.covers(away.child, tick.minute) and later.is_available(away.child, tick.minute)
    )
    if is_too_soon and season.squad(later.date).any(child => child.name == away.child) {
      fail :still_away(away.child, away.until)
    }
  }
}
