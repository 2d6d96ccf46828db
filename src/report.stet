// Checks each match of a season against the guarantee, and carries the shortfalls forward.
part proofs/report

import time
import ./clock { Length, Time, minutes_in_day }
import ./fixture { Fixture }
import ./guarantee { Minutes, Policy }
import ./lineup { Frame }
import ./problem { BadMatch, Problem }
import ./returns
import ./season { Child, PlayedMatch, Season, played_on }
import ./sheet { only_named_children_play }
import ./tally { Tally }
import ./timeline { Timeline, is_called_off }

// The matches are in the order that they were played, and the standings are by name.
pub data Report { matches: List<MatchReport>, standings: Map<Text, Standing> }

pub data MatchReport { date: time.Date, kickoff: Time, end: Time, minutes: Size, lines: List<Line> }

// One child's match. The last two fields are the minutes played beyond a limit.
pub data Line {
  child: Text,
  tally: Tally,
  credited: Minutes,
  owed: Minutes,
  shortfall: Minutes,
  over_daily_limit: Size,
  over_goal_limit: Size,
}

// One child's season so far. `behind` is their shortfalls, less what has since been made up.
pub data Standing {
  available: Size = 0,
  played: Size = 0,
  in_goal: Size = 0,
  credited: Minutes = 0,
  behind: Minutes = 0,
}

// The report has a match for each of `season.matches_in_order()`, at the same position.
pub fn check(season: Season) -> Report fails BadMatch {
  claim if succeeds { result.adds_up(season.children, season.matches) }
  claim if succeeds {
    every played in season.matches { played.fixture.value.has_plausible_times() }
  }

  claim if succeeds {
    every played in season.matches { played.counts_substitutes() }
  }

  standings = Map.of(season.children, child => (child.name, Standing {}))
  var report = Report { matches: [], standings }
  in_order = season.matches_in_order()
  for done, played in in_order {
    invariant report.adds_up(season.children, in_order[..done])
    invariant every earlier in in_order[..done] { earlier.fixture.value.has_plausible_times() }
    invariant every earlier in in_order[..done] { earlier.counts_substitutes() }

    report.add_played(season, played) catch problem { fail played.fixture.value.blame(problem) }
  }

  returns.check(season, [])
  report
}

// For each day that a child is on the team, the report has the minutes that those matches give.
pub spec fn Report.adds_up(self, children: [Child], matches: [PlayedMatch]) -> Bool {
  every child in children {
    every date: time.Date {
      if child.is_on_team(date) {
        @total_on(date, child.name) == played_on(matches, date, child.name)
      }
    }
  }
}

fn Report.add_played(edit self, season: Season, played: PlayedMatch) fails Problem {
  claim if succeeds { played.fixture.value.has_plausible_times() }
  claim if succeeds {
    every child in season.children {
      every date: time.Date {
        if child.is_on_team(date) {
          added = if played.fixture.value.date == date { played.played_by(child.name) } else { 0 }
          @total_on(date, child.name) == (old self).total_on(date, child.name) + added
        }
      }
    }
  }

  fixture = played.fixture.value
  sheet = played.sheet.value
  play = timeline.of(fixture)
  @check_can_follow(season, fixture, play)
  check_names(sheet.names(), season.squad(fixture.date))
  frames = sheet.replay(fixture, play, season.policy.team_size)
  prove every child in season.children {
    tally.played_in(frames, fixture, child.name) == played.played_by(child.name)
  } by {
    frames_count_as_sheet(played, frames, child.name)
  }

  prove every frame in frames {
    counts_one_keeper(season.squad(fixture.date), fixture, frame)
  } by {
    only_named_children_play(sheet, frame)
    keeper_counts_once(season, fixture, frame)
  }

  @add(season, fixture, play, frames)
  spec added = @matches[@matches.size - 1]
  prove every child in season.children {
    if child.is_on_team(fixture.date) { added.total(child.name) == played.played_by(child.name) }
  } by {
    one_line_each(added, season, fixture, frames, child)
  }
}

// Fails unless the fixture comes after every match so far, and names only the season's children.
pub fn Report.check_can_follow(self, season: Season, fixture: Fixture, play: Timeline)
    fails Problem {
  if not is_called_off(fixture.kickoff(), play.end)
      and @matches.last_where(other => not is_called_off(other.kickoff, other.end)) is some(last)
      and fixture.start() < (last.date.day_number(), last.end.minute) {
    fail :before_last_match_ended
  }

  check_names(fixture.names(), season.children)
}

fn check_names(names: [Text], children: [Child]) fails Problem {
  claim if succeeds {
    every name in names {
      any child in children { child.name == name }
    }
  }

  for name in names {
    if not children.any(child => child.name == name) { fail :not_on_team(name) }
  }
}

// Adds the season's next match, whether it was played or is only planned.
pub fn Report.add(edit self, season: Season, fixture: Fixture, play: Timeline, frames: [Frame]) {
  proved require every frame in frames {
    counts_one_keeper(season.squad(fixture.date), fixture, frame)
  }

  claim @matches.size == old @matches.size + 1 and @matches[..old @matches.size] == old @matches
  claim @matches.last() is some(added)
    and added.date == fixture.date
    and added.counts(season.squad(fixture.date), fixture, frames)

  // Each child is judged by their own minutes, and by what was left of their limit at the kickoff.
  claim every at, child in season.squad(fixture.date) {
    @matches[@matches.size - 1].lines.get(at) is some(line)
      and line.follows(season.policy, (old self).minutes_left(season.policy, child, fixture.date))
  }

  policy = season.policy
  squad = season.squad(fixture.date)
  var lines = List<Line>()
  for done, child in squad {
    invariant lines.size == done
    invariant every at, line in lines {
      line.follows(policy, (old self).minutes_left(policy, squad[at], fixture.date))
    }

    invariant every at, line in lines {
      line.child == squad[at].name and line.tally.counts(line.child, fixture, frames)
    }

    minutes = tally.of(child.name, fixture, frames)
    allowance = @allowance(policy, child, fixture.date)
    lines.push(Line.of(child.name, policy, minutes, allowance))
    edit standing = @standings.get(child.name) else panic("every child has a standing")
    standing = standing.after(policy, minutes, allowance)
  }

  kickoff = fixture.kickoff()
  @matches.push(MatchReport {
    date: fixture.date,
    kickoff,
    end: play.end,
    minutes: frames.size,
    lines,
  })
}

// If any child is counted as playing in that minute, exactly one is counted as in goal.
pub spec fn counts_one_keeper(squad: [Child], fixture: Fixture, frame: Frame) -> Bool {
  if any child in squad { tally.is_playing(frame, fixture, child.name) } {
    squad.count(child => tally.is_in_goal(frame, fixture, child.name)) == 1
  }
}

// There is a line for each child in the squad, which has their minutes in those frames.
pub spec fn MatchReport.counts(self, squad: [Child], fixture: Fixture, frames: [Frame]) -> Bool {
  @lines.size == squad.size and every at, line in @lines {
    line.child == squad[at].name and line.tally.counts(line.child, fixture, frames)
  }
}

// The line's other figures are what the policy makes of its minutes.
spec fn Line.follows(self, policy: Policy, allowance: Int) -> Bool {
  Tally { available, played, in_goal } = @tally
  @owed.units == min(available * policy.guarantee_percent, allowance * 100)
    and @credited.units == played * 100 - in_goal * (100 - policy.goal_credit_percent)
    and @shortfall.units == max(@owed.units - @credited.units, 0)
    and @over_daily_limit == max(played - allowance, 0)
    and @over_goal_limit == max(in_goal - (policy.goal_limit else in_goal), 0)
}

fn Line.of(child: Str, policy: Policy, minutes: Tally, allowance: Length) -> Line {
  Line {
    child,
    tally: minutes,
    credited: policy.credited(minutes),
    owed: policy.owed(minutes, allowance),
    shortfall: policy.shortfall(minutes, allowance),
    over_daily_limit: max(minutes.played - allowance, 0),
    over_goal_limit: policy.over_goal_limit(minutes.in_goal),
  }
}

pub fn Standing.after(self, policy: Policy, minutes: Tally, allowance: Length) -> Standing {
  Standing {
    available: @available + minutes.available,
    played: @played + minutes.played,
    in_goal: @in_goal + minutes.in_goal,
    credited: @credited + policy.credited(minutes),
    behind: policy.behind_after(@behind, minutes, allowance),
  }
}

// How many more minutes the child may play on that day.
pub spec fn Report.minutes_left(self, policy: Policy, child: Child, date: time.Date) -> Int {
  if child.limit_under(policy, date) is some(limit) {
    max(limit - @total_on(date, child.name), 0)
  } else {
    minutes_in_day
  }
}

pub fn Report.allowance(self, policy: Policy, child: Child, date: time.Date) -> Length {
  claim result == @minutes_left(policy, child, date)

  limit = child.limit_under(policy, date) else return minutes_in_day
  max(limit - @played_on(date, child.name), 0)
}

pub fn Report.played_on(self, date: time.Date, child: Str) -> Size {
  claim result == @total_on(date, child)

  @matches.sum(each_match => if each_match.date == date { each_match.played_by(child) } else { 0 })
}

pub fn MatchReport.played_by(self, child: Str) -> Size {
  claim result == @total(child)

  @lines.sum(line => if line.child == child { line.tally.played } else { 0 })
}

// These are the same sums with no limit on their size, so a claim can use them for any report.
pub spec fn Report.total_on(self, date: time.Date, child: Str) -> Int {
  @matches.sum(each_match => if each_match.date == date { each_match.total(child) } else { 0 })
}

pub spec fn MatchReport.total(self, child: Str) -> Int {
  @lines.sum(line => if line.child == child { line.tally.played } else { 0 })
}
