// Drafts the substitutions for one match.
part proofs/plan

import time
import ./clock { Time }
import ./draft { Allowances }
import ./fixture { Fixture }
import ./lineup { Frame, Lineup, empty_field }
import ./problem { BadMatch }
import ./proposal
import ./report { MatchReport, Report }
import ./returns
import ./season { Child, PlayedMatch, Season, played_on }
import ./sheet { Substitution, TeamSheet, leads_to }
import ./tally
import ./timeline { Tick }
import ./upcoming { Upcoming }

// There is a frame for each tick. `after` is the season if the plan is followed, so its last match
// is the planned one.
pub type Plan {
  pub readonly fixture: Fixture,
  pub readonly ticks: List<Tick>,
  pub readonly frames: List<Frame>,
  pub readonly before: Report,
  pub readonly after: Report,
}
  claim @frames.size == @ticks.size and timeline.is_in_order(@ticks)
  claim every at, frame in @frames {
    frame.minute == @ticks[at].minute and frame.lineup.has_one_keeper()
  }

// A substitution, and the lineup that it makes.
pub data Change { substitution: Substitution, lineup: Lineup, is_at_break: Bool }

// Plans a match by itself, and saves no minutes for later ones.
pub fn for_match(season: Season, fixture: Fixture) -> Plan fails BadMatch {
  // It refuses only a mistake in the records, and never because a plan is hard to make.
  claim if report.check(season) returns so_far
      and timeline.of(fixture) returns minutes
      and so_far.check_can_follow(season, fixture, minutes) succeeds
      and returns.check(season, [fixture]) succeeds {
    succeeds
  }

  // No plan is made from a match that has a time long before its kickoff.
  claim if succeeds {
    fixture.has_plausible_times()
      and every played in season.matches { played.fixture.value.has_plausible_times() }
  }

  // It starts from the season's own report, and keeps every rule of a plan.
  claim if succeeds { identical(result.before, report.check(season)) }
  claim if succeeds { result.fixture == fixture and result.keeps_rules(season) }
  claim if succeeds { result.ticks == timeline.of(fixture).ticks }
  claim if succeeds {
    every played in season.matches { result.waits_for_returns_in(played.fixture.value) }
  }

  // With the day's earlier matches, no child who is picked goes over a daily limit.
  claim if succeeds {
    every child in season.children {
      if child.limit_under(season.policy, fixture.date) is some(limit) {
        planned = draft.played(result.frames, child.name)
        planned == 0 or planned + played_on(season.matches, fixture.date, child.name) <= limit
      }
    }
  }

  before = report.check(season)
  coming = upcoming.of_day(season, before, fixture, [])[0]
  nearest_to(proposal.for_match(season, before, coming), season, before, coming)
}

// The plan that keeps the rules, and otherwise has the lineup that is wanted for each tick.
pub fn nearest_to(wanted: [Lineup], season: Season, before: Report, coming: Upcoming) -> Plan {
  claim result.fixture == coming.fixture and result.ticks == coming.play.ticks
  claim identical(result.before, before)
  claim result.keeps_rules(season)

  // The next plan of the day will count these minutes against the limits.
  claim every child in season.children {
    if child.is_on_team(coming.fixture.date) {
      result.after.total_on(coming.fixture.date, child.name)
        == before.total_on(coming.fixture.date, child.name)
          + draft.played(result.frames, child.name)
    } else {
      draft.played(result.frames, child.name) == 0
    }
  }

  fixture = coming.fixture
  play = coming.play
  allowances = allowances_on(fixture.date, season, before)
  frames = draft.frames(fixture, play.ticks, season.policy, allowances, wanted)
  prove frames.size <= clock.minutes_in_day
  prove every at in 0..frames.size {
    every child in season.children {
      can_play(season, before, fixture, child, frames[..at], frames[at].minute)
        == draft.can_play(fixture, play.ticks[at], allowances, frames[..at], child.name)
    }
  }

  prove every frame in frames {
    report.counts_one_keeper(season.squad(fixture.date), fixture, frame)
  } by {
    report.keeper_counts_once(season, fixture, frame)
  }

  var after = copy before
  after.add(season, fixture, play, frames)
  spec added = after.matches[after.matches.size - 1]
  prove every child in season.children {
    tally.played_in(frames, fixture, child.name) == draft.played(frames, child.name)
  } by {
    all_picked_minutes_count(frames, fixture, child.name)
  }

  prove every child in season.children {
    if child.is_on_team(fixture.date) {
      added.total(child.name) == draft.played(frames, child.name)
    }
  } by {
    report.one_line_each(added, season, fixture, frames, child)
  }

  Plan { fixture, ticks: play.ticks, frames, before, after }
}

// What must hold of a plan, whether its match is planned alone or with others.
pub spec fn Plan.keeps_rules(self, season: Season) -> Bool {
  @covers_match()
    and @shows_own_minutes(season)
    and @has_legal_lineups(season)
    and @keeps_daily_limits(season)
    and @is_full_when_possible(season)
    and @waits_for_breaks(season)
    and if season.policy.keeper_per_period { @keeper_waits_for_intervals(season) }
}

// Nobody is picked before the time that the other match, if it's earlier, gives for their return.
pub spec fn Plan.waits_for_returns_in(self, other: Fixture) -> Bool {
  every frame in @frames {
    every child in frame.lineup.players { not other.keeps_out_of(@fixture, child, frame.minute) }
  }
}

// No minute of play goes without a lineup, and the breaks and periods are the fixture's.
spec fn Plan.covers_match(self) -> Bool {
  @fixture.has_plausible_times()
    and @frames.map(frame => Int(frame.minute)) == timeline.minutes_of_play(@fixture)
    and every tick in @ticks { tick.is_marked_for(@fixture) }
}

// The minutes that it shows are those of its lineups.
spec fn Plan.shows_own_minutes(self, season: Season) -> Bool {
  @after.matches.last() is some(planned)
    and planned.counts(
      season.children.filter(child => child.is_on_team(@fixture.date)),
      @fixture,
      @frames,
    )
}

// Every lineup is legal, is for a minute when play isn't stopped, and has only children who are on
// the team that day and are there.
spec fn Plan.has_legal_lineups(self, season: Season) -> Bool {
  every frame in @frames {
    draft.is_legal(frame.lineup, season.policy.team_size)
      and not @fixture.has_stoppage_at(frame.minute)
      and every name in frame.lineup.players {
        @fixture.is_there(name, frame.minute) and any child in season.children {
          child.name == name and child.is_on_team(@fixture.date)
        }
      }
  }
}

// With the day's earlier matches, no child who is picked goes over a daily limit.
spec fn Plan.keeps_daily_limits(self, season: Season) -> Bool {
  every child in season.children {
    if child.limit_under(season.policy, @fixture.date) is some(limit) {
      planned = draft.played(@frames, child.name)
      planned == 0 or planned + @before.total_on(@fixture.date, child.name) <= limit
    }
  }
}

// The team is never short while a child who could play is on the bench.
spec fn Plan.is_full_when_possible(self, season: Season) -> Bool {
  every at, frame in @frames {
    frame.lineup.players.size == season.policy.team_size or every child in season.children {
      frame.lineup.players.has(child.name)
        or not can_play(season, @before, @fixture, child, @frames[..at], frame.minute)
    }
  }
}

// Between breaks, a child who could play on stays on, and stays in goal if they were there.
spec fn Plan.waits_for_breaks(self, season: Season) -> Bool {
  every at, frame in @frames {
    every child in season.children {
      if at > 0
          and not timeline.is_break_at(@fixture, frame.minute)
          and can_play(season, @before, @fixture, child, @frames[..at], frame.minute) {
        keeps_place(child.name, @frames[at - 1].lineup, frame.lineup)
      }
    }
  }
}

// Within a period, a keeper who could play on stays in goal.
spec fn Plan.keeper_waits_for_intervals(self, season: Season) -> Bool {
  every at, frame in @frames {
    every child in season.children {
      if at > 0
          and not timeline.starts_period_at(@fixture, frame.minute)
          and @frames[at - 1].lineup.keeper == child.name
          and can_play(season, @before, @fixture, child, @frames[..at], frame.minute) {
        frame.lineup.keeper == child.name
      }
    }
  }
}

// Whether a child is on the team, is there, and is still under their daily limit after the day's
// earlier matches and this one's frames so far.
spec fn can_play(
  season: Season,
  before: Report,
  fixture: Fixture,
  child: Child,
  so_far: [Frame],
  minute: Int,
) -> Bool {
  today = before.total_on(fixture.date, child.name) + draft.played(so_far, child.name)
  child.is_on_team(fixture.date)
    and fixture.is_there(child.name, minute)
    and if child.limit_under(season.policy, fixture.date) is some(limit) { today < limit }
}

spec fn keeps_place(child: Text, before: Lineup, after: Lineup) -> Bool {
  stays_on = if before.players.has(child) { after.players.has(child) }
  stays_in_goal = if before.keeper == child { after.keeper == child }
  stays_on and stays_in_goal
}

fn allowances_on(date: time.Date, season: Season, before: Report) -> Allowances {
  claim every child in season.squad(date) { result.has(child.name) }
  claim every name, _ in result {
    any child in season.children { child.name == name and child.is_on_team(date) }
  }

  claim every child in season.children {
    if result.get(child.name) is some(allowance) {
      allowance == before.minutes_left(season.policy, child, date)
    }
  }

  Map.of(season.squad(date), child => (child.name, before.allowance(season.policy, child, date)))
}

// Each child's minutes in the planned match.
pub fn Plan.match_report(self) -> MatchReport {
  @after.matches.last() else panic("the planned match was added")
}

// The first change puts the starters on. There are none if the match has no minutes of play.
pub fn Plan.changes(self) -> List<Change> {
  // A coach who makes each change at its time has the planned lineup in every minute.
  claim every frame in @frames {
    leads_to([], none, made_by(result, frame.minute), frame.lineup)
  }

  // They are in order, and each tells the truth about the minute that it's for.
  claim is_in_order(result)
  claim every change in result {
    any at in 0..@frames.size { change.describes(@ticks, @frames, at) }
  }

  claim if @frames.size > 0 { result.size > 0 and result[0].describes(@ticks, @frames, 0) }

  var changes = List<Change>(), previous = empty_field
  for at, frame in @frames {
    invariant if at > 0 {
      changes.size > 0 and changes[0].describes(@ticks, @frames, 0)
    }

    invariant every change in changes {
      at > 0 and change.substitution.at.minute <= @frames[at - 1].minute
    }

    invariant every earlier in @frames[..at] {
      leads_to([], none, made_by(changes, earlier.minute), earlier.lineup)
    }

    substitution = Substitution.between(previous, frame.lineup, Time { minute: frame.minute })
    proof difference_leads_on(substitutions(changes), previous, substitution, frame.lineup)
    if at == 0 or not substitution.is_empty() {
      changes.push(Change { substitution, lineup: frame.lineup, is_at_break: @ticks[at].is_break })
    }

    proof all_are_made(changes, frame.minute)
    previous = frame.lineup
  }

  changes
}

spec fn substitutions(changes: [Change]) -> [Substitution] {
  changes.map(change => change.substitution)
}

spec fn made_by(changes: [Change], minute: Int) -> [Substitution] {
  substitutions(changes).filter(made => made.at.minute <= minute)
}

spec fn is_in_order(changes: [Change]) -> Bool {
  every later in 0..changes.size {
    every earlier in 0..later {
      changes[earlier].substitution.at.minute < changes[later].substitution.at.minute
    }
  }
}

spec fn Change.describes(self, ticks: [Tick], frames: [Frame], at: Int) -> Bool {
  frames.get(at) is some(frame)
    and ticks.get(at) is some(tick)
    and tick.minute == @substitution.at.minute
    and tick.is_break == @is_at_break
    and @lineup == frame.lineup
    and @substitution.is_difference(
      if at == 0 { empty_field } else { frames[at - 1].lineup },
      frame.lineup,
    )
}

// The plan as a coach would record it after the match.
pub fn Plan.sheet(self) -> TeamSheet {
  // The sheet has the planned lineup in every minute.
  claim every frame in @frames { result.gives(frame) } by { sheet_gives(result, @changes(), frame) }

  changes = @changes()
  first = changes.first() else return TeamSheet { starters: [] }
  TeamSheet {
    starters: first.lineup.players,
    keeper: first.lineup.keeper,
    substitutions: changes[1..].map(change => change.substitution),
  }
}

// The plan as an entry for the season's matches.
pub fn Plan.entry(self) -> PlayedMatch { PlayedMatch.new(@fixture, @sheet()) }
