// Plans the next match together with the day's later ones.
import time
import ./cost { Cost, Duty, Outcome }
import ./draft
import ./fixture { Fixture }
import ./lineup { Lineup }
import ./plan { Plan }
import ./problem { BadMatch }
import ./proposal
import ./report { MatchReport, Report }
import ./returns
import ./season { PlayedMatch, Season, played_on }
import ./upcoming { Upcoming }

pub type Day {
  // The first is for the next match, and the rest are in order of kickoff. Each starts from the
  // season as the one before leaves it.
  pub readonly plans: List<Plan>,
  // All of that day's matches, played or planned, in the order that a report would list them.
  pub readonly matches: List<MatchReport>,
}

// `later` may be in any order.
pub fn for_matches(season: Season, next: Fixture, later: [Fixture]) -> Day fails BadMatch {
  // It refuses only a mistake in the records, and never because a plan is hard to make.
  claim if report.check(season) returns so_far
      and upcoming.of_day(season, so_far, next, later) succeeds {
    succeeds
  }

  claim if succeeds {
    every played in season.matches { played.fixture.value.has_plausible_times() }
  }

  // Each match has one plan, which keeps every rule, counting the plans before it.
  claim if succeeds {
    upcoming.is_whole_day(result.plans.map(drafted => drafted.fixture), next, later)
  }

  claim if succeeds { keep_rules_in_turn(season, next.date, result.plans) }

  // No child who is picked ends the day over a daily limit.
  claim if succeeds { keep_daily_limits(season, next.date, result.plans) }

  // No child is picked while an earlier match, played or planned, says that they aren't back yet.
  claim if succeeds {
    every drafted in result.plans {
      (every played in season.matches { drafted.waits_for_returns_in(played.fixture.value) })
        and every other in result.plans { drafted.waits_for_returns_in(other.fixture) }
    }
  }

  before = report.check(season)
  matches = upcoming.of_day(season, before, next, later)
  plans = best_plans(season, before, matches)
  prove every at, drafted in plans { drafted.fixture == matches[at].fixture }
  prove every drafted in plans {
    every other: Fixture {
      if returns.agree(season, other, drafted.fixture) { drafted.waits_for_returns_in(other) }
    }
  } by {
    plan.only_those_back_are_picked(drafted, season)
  }

  Day { plans, matches: played_or_planned(season, before, plans) }
}

spec fn keep_rules_in_turn(season: Season, date: time.Date, plans: [Plan]) -> Bool {
  every at, drafted in plans {
    drafted.fixture.date == date
      and drafted.keeps_rules(season)
      and counts_day(drafted.before, season, date, plans[..at])
      and counts_day(drafted.after, season, date, plans[..at + 1])
  }
}

// The report has each child's minutes from that day's team sheets, and from those plans.
spec fn counts_day(so_far: Report, season: Season, date: time.Date, plans: [Plan]) -> Bool {
  every child in season.children {
    if child.is_on_team(date) {
      so_far.total_on(date, child.name)
        == played_on(season.matches, date, child.name) + minutes_planned(plans, child.name)
    }
  }
}

spec fn keep_daily_limits(season: Season, date: time.Date, plans: [Plan]) -> Bool {
  every child in season.children {
    if child.limit_under(season.policy, date) is some(limit) {
      planned = minutes_planned(plans, child.name)
      planned == 0 or planned + played_on(season.matches, date, child.name) <= limit
    }
  }
}

spec fn minutes_planned(plans: [Plan], child: Text) -> Int {
  plans.sum(drafted => draft.played(drafted.frames, child))
}

// Plans the matches together, and keeps those plans if they beat planning them one at a time, since
// the search can miss. It's inline so that its caller is the one to prove what `in_turn` requires.
inline fn best_plans(season: Season, before: Report, matches: [Upcoming]) -> List<Plan> {
  if matches.count(coming => coming.play.has_minutes()) <= 1 {
    return in_turn(season, before, matches, (at, so_far) => {
      proposal.for_match(season, so_far, matches[at])
    })
  }

  wanted = proposal.for_day(season, before, matches)
  joint = in_turn(season, before, matches, (at, _) => wanted[at])
  to_beat = outcome_of(season, matches, joint)
  separate = in_turn(season, before, matches, (at, so_far) => {
    lineups_to_rival(to_beat, season, so_far, matches[at])
  })

  if to_beat < outcome_of(season, matches, separate) { joint } else { separate }
}

// The lineups for a match by itself, in plans that are only kept if they do as well as `to_beat`.
// If that is faultless, every match has to be. So where no fair rota is found for an ordinary
// match, the search is skipped: it would be at its slowest, with next to no chance. The plans are
// still compared, since the unsearched lineups may happen to be a fair rota that was missed.
fn lineups_to_rival(
  to_beat: Outcome,
  season: Season,
  before: Report,
  coming: Upcoming,
) -> List<Lineup> {
  if to_beat.is_faultless() and proposal.finds_no_fair_rota(season, before, coming) {
    proposal.unsearched(coming)
  } else {
    proposal.for_match(season, before, coming)
  }
}

// `wanted_in` is given a match's position and the season before it, and returns lineups to ask for.
fn in_turn(
  season: Season,
  before: Report,
  matches: [Upcoming],
  wanted_in: fn(Int, Report) -> List<Lineup>,
) -> List<Plan> {
  proved require matches.size > 0 and before.adds_up(season.children, season.matches)
  proved require every coming in matches { coming.fixture.date == matches[0].fixture.date }
  claim result.map(drafted => drafted.fixture) == matches.map(coming => coming.fixture)
  claim keep_rules_in_turn(season, matches[0].fixture.date, result)
  claim keep_daily_limits(season, matches[0].fixture.date, result)

  spec date = matches[0].fixture.date
  var plans = List<Plan>(), so_far = copy before
  for at, coming in matches {
    invariant plans.size == at
      and every done, made in plans { made.fixture == matches[done].fixture }
    invariant counts_day(so_far, season, date, plans)

    // A plan is judged only by those before it, so a later one can't spoil it.
    invariant keep_rules_in_turn(season, date, plans)

    drafted = plan.nearest_to(wanted_in(at, so_far), season, so_far, coming)
    so_far = drafted.after
    plans.push(drafted)
  }

  plans
}

// This goes by the plans as they were drafted, and not by what the search expected of them.
fn outcome_of(season: Season, matches: [Upcoming], plans: [Plan]) -> Outcome {
  Plan { fixture, before, .. } = plans[0]
  squad = season.squad(fixture.date)
  places = min(season.policy.team_size, squad.size)
  var outcome = Outcome {}
  for drafted in plans {
    outcome.empty_places += drafted.frames.sum(frame => places - frame.lineup.players.size)
    if season.policy.keeper_per_period { outcome.handovers += handovers_in(drafted) }
    outcome.changes_between_breaks += drafted.changes().count(change => not change.is_at_break)
  }

  reports = plans.map(drafted => drafted.match_report())
  for row, entrant in proposal.entrants_of(squad, season.policy, before, matches) {
    own = cost.of(season.policy, entrant, at => {
      minutes = reports[at].lines[row].tally
      Duty { minutes: minutes.played, in_goal: minutes.in_goal }
    })

    outcome.cost = outcome.cost.plus(own)
  }

  outcome
}

// How often a child takes the goal who wasn't the last to keep it in that period.
fn handovers_in(drafted: Plan) -> Int {
  var handovers = 0, last_keeper: Text? = none
  for at, frame in drafted.frames {
    if drafted.ticks[at].starts_period { last_keeper = none }
    keeper = frame.lineup.keeper else continue
    if last_keeper is some(last) and last != keeper { handovers += 1 }
    last_keeper = keeper
  }

  handovers
}

// A played match may come after a planned one, if either is called off.
fn played_or_planned(season: Season, before: Report, plans: [Plan]) -> List<MatchReport> {
  // `before` is the season's report, which has one match for each of these, in the same order.
  places = season.matches_in_order().map(played => played.fixture.value.place_in_season())
  played = List.filled_by(places.size, at => (places[at], before.matches[at]))
  planned = plans.map(drafted => (drafted.fixture.place_in_season(), drafted.match_report()))
  (played + planned)
    .filter(((_, figures)) => figures.date == plans[0].fixture.date)
    .sorted_by(((place, _)) => place)
    .map(((_, figures)) => figures)
}

pub fn Day.next(self) -> read Plan { @plans[0] }

// The season, if every plan is followed.
pub fn Day.after(self) -> read Report { @plans[@plans.size - 1].after }

// The next match is first, unless a later one kicks off before it and either is called off.
pub fn Day.by_kickoff(self) -> List<Plan> {
  @plans.sorted_by(drafted => drafted.fixture.place_in_season())
}

// The plans as entries for the season's matches.
pub fn Day.entries(self) -> List<PlayedMatch> { @by_kickoff().map(drafted => drafted.entry()) }
