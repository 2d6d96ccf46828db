// Checks the matches that are to be planned.
import ./clock { start_of_day }
import ./fixture { Fixture }
import ./problem { BadMatch }
import ./report { Report }
import ./returns
import ./season { Season }
import ./timeline { Timeline, is_called_off }

// A match that has passed the checks, and its minutes of play.
pub type Upcoming { pub readonly fixture: Fixture, pub readonly play: Timeline }
  claim @fixture.has_plausible_times()
  claim @play.minutes() == timeline.minutes_of_play(@fixture) and timeline.is_in_order(@play.ticks)
  claim every tick in @play.ticks {
    not @fixture.has_stoppage_at(tick.minute) and tick.is_marked_for(@fixture)
  }

// Returns `next`, and then the later matches in order of kickoff. `before` is the report of the
// season's played matches.
pub fn of_day(season: Season, before: Report, next: Fixture, later: [Fixture]) -> List<Upcoming>
    fails BadMatch {
  claim if succeeds {
    is_whole_day(result.map(coming => coming.fixture), next, later)
      and every coming in result { coming.fixture.date == next.date }
  }

  claim if succeeds {
    every coming in result {
      (every played in season.matches {
        returns.agree(season, played.fixture.value, coming.fixture)
      }) and every other in result { returns.agree(season, other.fixture, coming.fixture) }
    }
  }

  in_order = [next] + later.sorted_by(fixture => fixture.place_in_season())
  var matches = List<Upcoming>(), last_end = start_of_day
  for done, fixture in in_order {
    invariant matches.map(coming => coming.fixture) == in_order[..done]

    if fixture.date != next.date { fail fixture.blame(:on_another_day) }
    checked = check_one(season, before, fixture)
    if not is_called_off(fixture.kickoff(), checked.play.end) {
      if fixture.kickoff().minute < last_end.minute {
        fail fixture.blame(:before_planned_match_ended)
      }

      last_end = checked.play.end
    }

    matches.push(checked)
  }

  returns.check(season, in_order)
  matches
}

// This is private, so that no match is planned until it has been compared with the day's others.
fn check_one(season: Season, before: Report, fixture: Fixture) -> Upcoming fails BadMatch {
  claim if succeeds { result.fixture == fixture }

  play = timeline.of(fixture) catch problem { fail fixture.blame(problem) }
  before.check_can_follow(season, fixture, play) catch problem { fail fixture.blame(problem) }
  Upcoming { fixture, play }
}

// The next match is first, and each of the later ones follows once.
pub spec fn is_whole_day(fixtures: [Fixture], next: Fixture, later: [Fixture]) -> Bool {
  fixtures.size > 0 and fixtures[0] == next and is_permutation(fixtures[1..], later)
}
