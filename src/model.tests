// A slow model of matches, team sheets and reports, for tests to compare the library with. It's
// written from the rules, and has to stay independent: it calls none of the library's functions.
import time
import ./clock { Time }
import ./fixture { Fixture, Period }
import ./guarantee { Minutes, Policy }
import ./report { Line, MatchReport, Report }
import ./season { Season }
import ./sheet { Substitution, TeamSheet }
import ./tally { Tally }

fn in_stoppage(fixture: Fixture, minute: Int) -> Bool {
  fixture.stoppages.any(stop => minute >= stop.from.minute and minute < stop.until.minute)
}

// What the match clock shows for that period as the minute begins.
fn match_clock(fixture: Fixture, period: Period, minute: Int) -> Int {
  var shown = 0
  for earlier in period.start.minute..minute {
    if fixture.running_clock or not in_stoppage(fixture, earlier) { shown += 1 }
  }

  shown
}

// When the period ends, unless the match is cut short.
fn full_time(fixture: Fixture, period: Period) -> Int {
  var end: Int = period.start.minute
  while match_clock(fixture, period, end) < period.minutes { end += 1 }
  end
}

// Returns each minute of play, and how many breaks there have been by then.
pub fn minutes_of_play(fixture: Fixture) -> List<(Int, Int)> {
  var minutes = List<(Int, Int)>(), earlier_breaks = 0
  for period in fixture.periods {
    for minute in period.start.minute..full_time(fixture, period) {
      shown = match_clock(fixture, period, minute)
      is_over = fixture.ended_at is some(end) and minute >= end.minute
      if is_over or in_stoppage(fixture, minute) { continue }
      minutes.push((minute, earlier_breaks + 1 + period.breaks.count(offset => offset <= shown)))
    }

    earlier_breaks += 1 + period.breaks.size
  }

  minutes
}

// The position of the period that a minute of play belongs to.
pub fn period_of(fixture: Fixture, minute: Int) -> Int {
  fixture.periods.find_where(period => minute < full_time(fixture, period))
    else panic("it's a minute of play")
}

pub fn end_of(fixture: Fixture) -> Int {
  end = full_time(fixture, fixture.periods[fixture.periods.size - 1])
  max(min(end, fixture.ended_at?.minute else end), kickoff_of(fixture))
}

pub fn kickoff_of(fixture: Fixture) -> Int { fixture.periods[0].start.minute }

pub fn squad_for(team: Season, fixture: Fixture) -> List<Text> {
  var names = List<Text>()
  for child in team.children {
    if child.joined is some(first) and fixture.date < first { continue }
    if child.left is some(last) and fixture.date > last { continue }
    names.push(child.name)
  }

  names
}

pub fn daily_limits(team: Season, date: time.Date) -> Map<Text, Int> {
  league = team.policy.daily_limit else 1440
  Map.of(team.children, child => {
    has_yet_to_begin = child.limit_from is some(first) and date < first
    has_ended = child.limit_until is some(last) and date > last
    own = if has_yet_to_begin or has_ended { 1440 } else { child.daily_limit else 1440 }
    (child.name, Int(min(own, league)))
  })
}

pub fn is_there(fixture: Fixture, name: Str, minute: Int) -> Bool {
  fixture.arrivals.all(arrival => arrival.child != name or arrival.at.minute <= minute)
    and (fixture.injuries + fixture.absences).all(
      away => away.child != name or minute < away.from.minute or minute >= away.until.minute
    )
}

pub fn is_on(sheet: TeamSheet, name: Text, minute: Int) -> Bool {
  last = sheet.substitutions.last_where(
    made => made.at.minute <= minute and (made.on.has(name) or made.off.has(name))
  )
  if last is some(made) { made.on.has(name) } else { sheet.starters.has(name) }
}

pub fn is_keeper(sheet: TeamSheet, name: Text, minute: Int) -> Bool {
  last =
    sheet.substitutions.last_where(made => made.at.minute <= minute and made.keeper is not none)
  is_on(sheet, name, minute) and name == if last is some(made) { made.keeper } else { sheet.keeper }
}

// Follows a planned sheet minute by minute, expecting each rule of a plan to hold, and returns each
// child's minutes. `left` is what remains of their daily limits.
pub fn follow(
  team: Season,
  fixture: Fixture,
  sheet: TeamSheet,
  edit left: Map<Text, Int>,
) -> List<Tally> {
  names = squad_for(team, fixture)
  minutes = minutes_of_play(fixture)
  for at, (minute, breaks) in minutes {
    able = names.filter(name => is_there(fixture, name, minute) and left[name] > 0)
    playing = names.filter(name => is_on(sheet, name, minute))
    expect playing.all(name => able.has(name))
    expect playing.size == min(able.size, team.policy.team_size)
    expect playing.count(name => is_keeper(sheet, name, minute)) == min(able.size, 1)
    if at > 0 and minutes[at - 1].1 == breaks {
      expect able.all(name => playing.has(name) or not is_on(sheet, name, minutes[at - 1].0))
    }

    if team.policy.keeper_per_period
        and at > 0
        and period_of(fixture, minutes[at - 1].0) == period_of(fixture, minute) {
      expect able.all(
        name => is_keeper(sheet, name, minute) or not is_keeper(sheet, name, minutes[at - 1].0)
      )
    }

    for name in playing { left[name] -= 1 }
  }

  names.map(name => {
    Tally {
      available: minutes.count(((minute, _)) => is_there(fixture, name, minute)),
      played: minutes.count(((minute, _)) => is_on(sheet, name, minute)),
      in_goal: minutes.count(((minute, _)) => is_keeper(sheet, name, minute)),
    }
  })
}

// Each child who is brought on, and when, if they are away in the first minute of play from then.
pub fn entrances_while_away(fixture: Fixture, sheet: TeamSheet) -> List<(Text, Time)> {
  in_play = minutes_of_play(fixture).map(((minute, _)) => minute)
  var entrances = List<(Text, Time)>()
  for made in sheet.substitutions {
    first = in_play.first_where(minute => minute >= made.at.minute) else continue
    for name in made.on {
      if not is_there(fixture, name, first) { entrances.push((name, made.at)) }
    }
  }

  entrances
}

// Follows any sheet by the watch, and returns the squad's minutes, or none if it can't be true.
pub fn read_sheet(team: Season, fixture: Fixture, sheet: TeamSheet) -> Map<Text, Tally>? {
  squad = squad_for(team, fixture)
  (kickoff, end) = (kickoff_of(fixture), end_of(fixture))
  in_play = minutes_of_play(fixture).map(((minute, _)) => minute)
  if sheet.substitutions.any(made => not kickoff <= made.at.minute <= end) { return none }
  if not entrances_while_away(fixture, sheet).is_empty() { return none }

  start = Substitution { at: Time { minute: kickoff }, on: sheet.starters, keeper: sheet.keeper }
  entries = [start] + sheet.substitutions
  var tallies = Map.of(squad, name => (name, Tally { available: 0, played: 0, in_goal: 0 }))
  var is_in_goal = Map<Text, Bool>()  // This has just the children on the field.
  for minute in kickoff..=end {
    for made in entries.filter(entry => entry.at.minute == minute) {
      for name in made.off { _ = try is_in_goal.swap_remove(name) }
      for name in made.on {
        if is_in_goal.has(name) or not squad.has(name) { return none }
        is_in_goal[name] = false
      }

      if made.keeper is some(keeper) {
        if not is_in_goal.has(keeper) { return none }
        for name, edit in_goal in is_in_goal { in_goal = name == keeper }
      }
    }

    if not in_play.has(minute) { continue }
    if is_in_goal.size > team.policy.team_size { return none }
    if is_in_goal.size > 0 and not is_in_goal.values().has(true) { return none }
    playing = is_in_goal.keys().filter(name => is_there(fixture, name, minute))
    if playing.size > 0 and not playing.any(name => is_in_goal[name]) { return none }
    for name, edit minutes in tallies {
      if not is_there(fixture, name, minute) { continue }
      minutes.available += 1
      if is_in_goal.has(name) { minutes.played += 1 }
      if is_in_goal.get(name) == true { minutes.in_goal += 1 }
    }
  }

  tallies
}

// Adds a match to the model's report. `left` is what remained of the daily limits at its kickoff.
pub fn add_match(
  edit expected: Report,
  policy: Policy,
  fixture: Fixture,
  tallies: Map<Text, Tally>,
  left: Map<Text, Int>,
) {
  var lines = List<Line>()
  for child, minutes in tallies {
    Tally { available, played, in_goal } = minutes
    owed = Minutes.units(min(available * policy.guarantee_percent, left[child] * 100))
    credited = Minutes.units((played - in_goal) * 100 + in_goal * policy.goal_credit_percent)
    lines.push(Line {
      child,
      tally: minutes,
      credited,
      owed,
      shortfall: max(owed - credited, 0),
      over_daily_limit: max(played - left[child], 0),
      over_goal_limit: max(in_goal - (policy.goal_limit else 1440), 0),
    })

    edit standing = expected.standings[child]
    standing.available += available
    standing.played += played
    standing.in_goal += in_goal
    standing.credited += credited
    standing.behind = max(standing.behind + owed - credited, 0)
  }

  expected.matches.push(MatchReport {
    date: fixture.date,
    kickoff: Time { minute: kickoff_of(fixture) },
    end: Time { minute: end_of(fixture) },
    minutes: minutes_of_play(fixture).size,
    lines,
  })
}

pub fn in_time_order(sheet: TeamSheet) -> TeamSheet {
  TeamSheet { ..sheet, substitutions: sheet.substitutions.sorted_by(made => made.at.minute) }
}

// A sheet's keeper in one minute of play. If they are away, `stand_in` is any child who is playing.
pub data Goal { at: Time, keeper: Text?, stand_in: Text? }

pub fn goal_by_minute(team: Season, fixture: Fixture, sheet: TeamSheet) -> List<Goal> {
  names = squad_for(team, fixture)
  in_order = in_time_order(sheet)
  minutes_of_play(fixture).map(((minute, _)) => {
    keeper: Text? = names.first_where(name => is_keeper(in_order, name, minute))
    playing =
      names.filter(name => is_on(in_order, name, minute) and is_there(fixture, name, minute))
    stand_in: Text? = if playing.any(name => name == keeper) { none } else { playing.first() }
    Goal { at: Time { minute }, keeper, stand_in }
  })
}
