// Plans the next match together with the day's later ones.
import ./cost { Cost, Duty, Entrant, Outcome }
import ./fixture { Fixture }
import ./lineup { Lineup }
import ./plan { Plan }
import ./problem { BadMatch }
import ./proposal
import ./report { MatchReport, Report, place_in_season }
import ./season { PlayedMatch, Season }
import ./upcoming { Upcoming }

pub type Day {
  // The first is for the next match, and the rest are in order of kickoff. Each starts from the
  // season as the one before leaves it.
  pub readonly plans: List<Plan>,
  // All of that day's matches, played or planned, in the order that a report would list them.
  pub readonly matches: List<MatchReport>,
}

// `later` may be in any order.
pub fn for_matches(season: Season, next: Fixture, later: [Fixture]) -> Day fails BadMatch {
  before = report.check(season)
  matches = upcoming.of_day(season, before, next, later)
  var plans = one_at_a_time(season, before, matches)

  // The search can miss, so what it finds for the whole day has to earn its place.
  if matches.count(coming => coming.play.ticks.size > 0) > 1 {
    joint = together(season, before, matches)
    if outcome_of(season, joint) < outcome_of(season, plans) { plans = joint }
  }

  Day { plans, matches: played_or_planned(season, before, plans) }
}

fn one_at_a_time(season: Season, before: Report, matches: [Upcoming]) -> List<Plan> {
  in_turn(season, before, matches, (at, so_far) => proposal.make(season, so_far, [matches[at]])[0])
}

fn together(season: Season, before: Report, matches: [Upcoming]) -> List<Plan> {
  wanted = proposal.make(season, before, matches)
  in_turn(season, before, matches, (at, _) => wanted[at])
}

// `wanted_in` is given a match's position and the season before it, and returns lineups to ask for.
fn in_turn(
  season: Season,
  before: Report,
  matches: [Upcoming],
  wanted_in: fn(Int, Report) -> List<Lineup>,
) -> List<Plan> {
  var plans = List<Plan>(), so_far = copy before
  for at, coming in matches {
    drafted = plan.nearest_to(wanted_in(at, so_far), season, so_far, coming)
    so_far = drafted.after
    plans.push(drafted)
  }

  plans
}

// This goes by the plans as they were drafted, and not by what the search expected of them.
fn outcome_of(season: Season, plans: [Plan]) -> Outcome {
  Plan { fixture, before, .. } = plans[0]
  squad = season.squad(fixture.date)
  places = min(season.policy.team_size, squad.size)
  var outcome = Outcome {}
  for drafted in plans {
    outcome.empty_places += drafted.frames.sum(frame => places - frame.lineup.players.size)
    outcome.changes_between_breaks += drafted.changes().count(change => not change.is_at_break)
  }

  reports = plans.map(drafted => drafted.outcome())
  for row, child in squad {
    tallies = reports.map(planned => planned.lines[row].tally)
    entrant = Entrant {
      standing: before.standings[child.name],
      allowance: before.allowance(season.policy, child, fixture.date),
      available: tallies.map(minutes => minutes.available),
    }

    own = cost.of(season.policy, entrant, at => Duty {
      minutes: tallies[at].played,
      in_goal: tallies[at].in_goal,
    })

    outcome.cost = outcome.cost.replacing(Cost {}, own)
  }

  outcome
}

// A played match may come after a planned one, if either is called off.
fn played_or_planned(season: Season, before: Report, plans: [Plan]) -> List<MatchReport> {
  places = season.matches.map(played => place_in_season(played.fixture.value)).sorted()
  played = List.filled_by(places.size, at => (places[at], before.matches[at]))
  planned = plans.map(drafted => (place_in_season(drafted.fixture), drafted.outcome()))
  (played + planned)
    .filter(((_, outcome)) => outcome.date == plans[0].fixture.date)
    .sorted_by(((place, _)) => place)
    .map(((_, outcome)) => outcome)
}

pub fn Day.next(self) -> read Plan { @plans[0] }

// The season, if every plan is followed.
pub fn Day.after(self) -> read Report { @plans[@plans.size - 1].after }

// The next match is first, unless a later one kicks off before it and either is called off.
pub fn Day.by_kickoff(self) -> List<Plan> {
  @plans.sorted_by(drafted => place_in_season(drafted.fixture))
}

// The plans as entries for the season's matches.
pub fn Day.entries(self) -> List<PlayedMatch> { @by_kickoff().map(drafted => drafted.entry()) }
