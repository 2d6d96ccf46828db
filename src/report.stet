// Checks each match of a season against the guarantee, and carries the shortfalls forward.
import time
import ./clock { Length, Time, minutes_in_day }
import ./fixture { Fixture }
import ./guarantee { Minutes, Policy }
import ./lineup { Frame }
import ./problem { BadMatch, Problem }
import ./season { Child, PlayedMatch, Season }
import ./tally { Tally }
import ./timeline { Timeline }

// The matches are in the order that they were played, and the standings are by name.
pub data Report { matches: List<MatchReport>, standings: Map<Text, Standing> }

pub data MatchReport { date: time.Date, kickoff: Time, end: Time, minutes: Size, lines: List<Line> }

// One child's match. The last two fields are the minutes played beyond a limit.
pub data Line {
  child: Text,
  tally: Tally,
  credited: Minutes,
  owed: Minutes,
  shortfall: Minutes,
  over_daily_limit: Size,
  over_goal_limit: Size,
}

// One child's season so far. `behind` is their shortfalls, less what has since been made up.
pub data Standing {
  available: Size = 0,
  played: Size = 0,
  in_goal: Size = 0,
  credited: Minutes = 0,
  behind: Minutes = 0,
}

pub fn check(season: Season) -> Report fails BadMatch {
  standings = Map.of(season.children, child => (child.name, Standing {}))
  var report = Report { matches: [], standings }
  for played in season.matches.sorted_by(played => start_of(played.fixture.value)) {
    report.add_played(season, played) catch problem { fail blame(played.fixture.value, problem) }
  }

  report
}

fn start_of(fixture: Fixture) -> (Int, Int) {
  (fixture.date.day_number(), fixture.kickoff().minute)
}

pub fn blame(fixture: Fixture, take problem: Problem) -> BadMatch {
  BadMatch { date: fixture.date, kickoff: fixture.kickoff(), problem }
}

fn Report.add_played(edit self, season: Season, played: PlayedMatch) fails Problem {
  fixture = played.fixture.value
  sheet = played.sheet.value
  @check_can_follow(season, fixture)
  check_names(sheet.names(), season.squad(fixture.date))
  play = timeline.of(fixture)
  @add(season, fixture, play, sheet.replay(fixture, play, season.policy.team_size))
}

// Fails unless the fixture comes after every match so far, and names only the season's children.
pub fn Report.check_can_follow(self, season: Season, fixture: Fixture) fails Problem {
  if @matches.last() is some(last)
      and start_of(fixture) < (last.date.day_number(), last.end.minute) {
    fail :before_last_match_ended
  }

  check_names(fixture.names(), season.children)
}

fn check_names(names: [Text], children: [Child]) fails Problem {
  for name in names {
    if not children.any(child => child.name == name) { fail :not_on_team(name) }
  }
}

// Adds the season's next match, whether it was played or is only planned.
pub fn Report.add(edit self, season: Season, fixture: Fixture, play: Timeline, frames: [Frame]) {
  policy = season.policy
  var lines = List<Line>()
  for child in season.squad(fixture.date) {
    minutes = tally.of(child.name, fixture, frames)
    allowance = @allowance(policy, child, fixture.date)
    lines.push(Line.of(child.name, policy, minutes, allowance))
    edit standing = @standings.get(child.name) else panic("every child has a standing")
    standing = standing.after(policy, minutes, allowance)
  }

  kickoff = fixture.kickoff()
  @matches.push(MatchReport {
    date: fixture.date,
    kickoff,
    end: play.end,
    minutes: frames.size,
    lines,
  })
}

fn Line.of(child: Str, policy: Policy, minutes: Tally, allowance: Length) -> Line {
  Line {
    child,
    tally: minutes,
    credited: policy.credited(minutes),
    owed: policy.owed(minutes, allowance),
    shortfall: policy.shortfall(minutes, allowance),
    over_daily_limit: max(minutes.played - allowance, 0),
    over_goal_limit: policy.over_goal_limit(minutes.in_goal),
  }
}

pub fn Standing.after(self, policy: Policy, minutes: Tally, allowance: Length) -> Standing {
  Standing {
    available: @available + minutes.available,
    played: @played + minutes.played,
    in_goal: @in_goal + minutes.in_goal,
    credited: @credited + policy.credited(minutes),
    behind: policy.behind_after(@behind, minutes, allowance),
  }
}

// How many more minutes the child may play on that day.
pub fn Report.allowance(self, policy: Policy, child: Child, date: time.Date) -> Length {
  claim result
    == if child.limit_under(policy) is some(limit) {
      max(limit - @played_on(date, child.name), 0)
    } else {
      minutes_in_day
    }

  limit = child.limit_under(policy) else return minutes_in_day
  max(limit - @played_on(date, child.name), 0)
}

pub fn Report.played_on(self, date: time.Date, child: Str) -> Size {
  @matches.sum(each_match => if each_match.date == date { each_match.played_by(child) } else { 0 })
}

fn MatchReport.played_by(self, child: Str) -> Size {
  @lines.sum(line => if line.child == child { line.tally.played } else { 0 })
}
