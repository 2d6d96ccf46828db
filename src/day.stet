// Plans the next match together with the day's later ones.
import ./fixture { Fixture }
import ./plan { Plan }
import ./problem { BadMatch }
import ./proposal
import ./report { Report }
import ./season { Season }
import ./upcoming { Upcoming }

// The first plan is for the next match, and the rest are in order of kickoff. Each starts from the
// season as the one before leaves it.
pub type Day { pub readonly plans: List<Plan> }

// `later` may be in any order.
pub fn for_matches(season: Season, next: Fixture, later: [Fixture]) -> Day fails BadMatch {
  before = report.check(season)
  matches = upcoming.of_day(season, before, next, later)
  Day { plans: one_at_a_time(season, before, matches) }
}

fn one_at_a_time(season: Season, before: Report, matches: [Upcoming]) -> List<Plan> {
  var plans = List<Plan>(), so_far = copy before
  for coming in matches {
    wanted = proposal.make(season, so_far, coming.fixture, coming.play.ticks)
    drafted = plan.nearest_to(wanted, season, so_far, coming)
    so_far = drafted.after
    plans.push(drafted)
  }

  plans
}

pub fn Day.next(self) -> read Plan { @plans[0] }
