// Plans the next match together with the day's later ones.
import ./fixture { Fixture }
import ./plan { Plan }
import ./problem { BadMatch }
import ./proposal
import ./report { MatchReport, Report, place_in_season }
import ./season { PlayedMatch, Season }
import ./upcoming { Upcoming }

pub type Day {
  // The first is for the next match, and the rest are in order of kickoff. Each starts from the
  // season as the one before leaves it.
  pub readonly plans: List<Plan>,
  // All of that day's matches, played or planned, in the order that a report would list them.
  pub readonly matches: List<MatchReport>,
}

// `later` may be in any order.
pub fn for_matches(season: Season, next: Fixture, later: [Fixture]) -> Day fails BadMatch {
  before = report.check(season)
  matches = upcoming.of_day(season, before, next, later)
  plans = one_at_a_time(season, before, matches)
  Day { plans, matches: played_or_planned(season, before, plans) }
}

fn one_at_a_time(season: Season, before: Report, matches: [Upcoming]) -> List<Plan> {
  var plans = List<Plan>(), so_far = copy before
  for coming in matches {
    wanted = proposal.make(season, so_far, [coming])[0]
    drafted = plan.nearest_to(wanted, season, so_far, coming)
    so_far = drafted.after
    plans.push(drafted)
  }

  plans
}

// A played match may come after a planned one, if either is called off.
fn played_or_planned(season: Season, before: Report, plans: [Plan]) -> List<MatchReport> {
  places = season.matches.map(played => place_in_season(played.fixture.value)).sorted()
  played = List.filled_by(places.size, at => (places[at], before.matches[at]))
  planned = plans.map(drafted => (place_in_season(drafted.fixture), drafted.outcome()))
  (played + planned)
    .filter(((_, outcome)) => outcome.date == plans[0].fixture.date)
    .sorted_by(((place, _)) => place)
    .map(((_, outcome)) => outcome)
}

pub fn Day.next(self) -> read Plan { @plans[0] }

// The season, if every plan is followed.
pub fn Day.after(self) -> read Report { @plans[@plans.size - 1].after }

// The next match is first, unless a later one kicks off before it and either is called off.
pub fn Day.by_kickoff(self) -> List<Plan> {
  @plans.sorted_by(drafted => place_in_season(drafted.fixture))
}

// The plans as entries for the season's matches.
pub fn Day.entries(self) -> List<PlayedMatch> { @by_kickoff().map(drafted => drafted.entry()) }
