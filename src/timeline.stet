// Works out from a fixture's clock times in which minutes the ball is in play.
part proofs/timeline

import ./clock { Minute, Time, end_of_day, minutes_in_day }
import ./fixture { Fixture, Period }
import ./problem { Problem }

// One minute of play. If `is_break` is true, players may be changed just before it. A period's
// first minute of play has `starts_period`, and is always a break.
pub data Tick { minute: Minute, is_break: Bool, starts_period: Bool }

pub data Timeline { ticks: List<Tick>, end: Time }

// A match that is called off takes up no time, so it is never in another's way.
pub fn is_called_off(kickoff: Time, end: Time) -> Bool { end == kickoff }

// A match may have no minutes of play without being called off, as when it's wholly rained out.
pub fn Timeline.has_minutes(self) -> Bool { @ticks.size > 0 }

pub fn of(fixture: Fixture) -> Timeline fails Problem {
  claim if succeeds { fixture.has_plausible_times() }

  // Playing time is only ever counted in ticks, so a stoppage is nobody's playing time.
  claim if succeeds {
    every tick in result.ticks { is_live(fixture, tick.minute) }
  }

  // Each minute of play has one tick, in order, and there are no others.
  claim if succeeds { result.minutes() == minutes_of_play(fixture) }
  claim if succeeds { is_in_order(result.ticks) }

  // The permitted breaks and the starts of periods are marked, and nothing else is.
  claim if succeeds {
    every tick in result.ticks { tick.is_marked_for(fixture) }
  }

  fixture.check_times()
  for index in 1..fixture.periods.size {
    invariant every later in 0..index {
      every earlier in 0..=later {
        fixture.periods[earlier].start.minute <= fixture.periods[later].start.minute
      }
    }

    before = fixture.periods[index - 1]
    start = fixture.periods[index].start
    if start.minute < before.start.minute + before.minutes { fail :periods_overlap(start) }
  }

  var timeline = Timeline { ticks: [], end: fixture.kickoff() }
  for done, period in fixture.periods {
    invariant timeline.minutes() == played_between(fixture, 0, timeline.end.minute)

    // This is why there is no play from that end until the next period starts.
    invariant every earlier in fixture.periods[..done] {
      is_over(fixture, earlier, timeline.end.minute)
    }

    if fixture.ended_at is some(end)
        and end.minute <= max(timeline.end.minute, period.start.minute) {
      spec due = max(timeline.end.minute, period.start.minute)
      proof no_play_between(fixture, done, timeline.end.minute, due)
      proof no_play_between(fixture, fixture.periods.size, due, minutes_in_day)
      timeline.end.minute = max(timeline.end.minute, end.minute)
      break
    }

    // A stoppage may have made the last period run late.
    if period.start.minute < timeline.end.minute { fail :periods_overlap(period.start) }
    proof no_play_between(fixture, done, timeline.end.minute, period.start.minute)
    proof next_is_current(fixture, done, timeline.end.minute)
    timeline.add_period(fixture, period)
  }

  proof no_play_between(fixture, fixture.periods.size, timeline.end.minute, minutes_in_day)
  timeline
}

pub spec fn Timeline.minutes(self) -> [Int] { @ticks.map(tick => Int(tick.minute)) }

pub spec fn is_in_order(ticks: [Tick]) -> Bool {
  every later in 0..ticks.size {
    every earlier in 0..later { ticks[earlier].minute < ticks[later].minute }
  }
}

pub spec fn minutes_of_play(fixture: Fixture) -> [Int] {
  played_between(fixture, 0, minutes_in_day)
}

spec fn played_between(fixture: Fixture, from: Int, until: Int) -> [Int] {
  range_list(from, until).filter(minute => is_in_play(fixture, minute))
}

pub spec fn is_in_play(fixture: Fixture, minute: Int) -> Bool {
  is_live(fixture, minute) and any period in fixture.periods { is_during(fixture, period, minute) }
}

pub spec fn Tick.is_marked_for(self, fixture: Fixture) -> Bool {
  @is_break == is_break_at(fixture, @minute)
    and @starts_period == starts_period_at(fixture, @minute)
}

// Whether that minute of play is its period's first.
pub spec fn starts_period_at(fixture: Fixture, minute: Int) -> Bool {
  fixture.periods.first_where(period => is_during(fixture, period, minute)) is some(period)
    and is_first_play_from(fixture, period, 0, minute)
}

// Whether players may be changed just before that minute of play. If a late period is abandoned
// after the next was due, the next never starts, so only the first one's breaks count.
pub spec fn is_break_at(fixture: Fixture, minute: Int) -> Bool {
  fixture.periods.first_where(period => is_during(fixture, period, minute)) is some(period)
    and (is_first_play_from(fixture, period, 0, minute)
      or any offset in period.breaks { is_first_play_from(fixture, period, offset, minute) })
}

// The match clock has reached `offset`, and there has been no play since it did.
spec fn is_first_play_from(fixture: Fixture, period: Period, offset: Int, minute: Int) -> Bool {
  offset <= clock_at(fixture, period, minute) and every earlier in period.start.minute..minute {
    clock_at(fixture, period, earlier) < offset or fixture.has_stoppage_at(earlier)
  }
}

spec fn is_during(fixture: Fixture, period: Period, minute: Int) -> Bool {
  period.start.minute <= minute and clock_at(fixture, period, minute) < period.minutes
}

// What the match clock shows for that period as the minute begins.
spec fn clock_at(fixture: Fixture, period: Period, minute: Int) -> Int {
  range_list(period.start.minute, minute)
    .count(earlier => fixture.running_clock or not fixture.has_stoppage_at(earlier))
}

spec fn is_live(fixture: Fixture, minute: Int) -> Bool {
  not fixture.has_stoppage_at(minute) and if fixture.ended_at is some(end) { minute < end.minute }
}

fn is_cut_short_by(fixture: Fixture, minute: Minute) -> Bool {
  fixture.ended_at is some(end) and end.minute <= minute
}

fn Timeline.add_period(edit self, fixture: Fixture, period: Period) fails Problem {
  proved require fixture.periods.has(period)
  proved require @minutes() == played_between(fixture, 0, period.start.minute)
  proved require is_current(fixture, period)
  proved require every tick in @ticks { tick.is_marked_for(fixture) }
  claim every tick in @ticks { tick.is_marked_for(fixture) }
  claim if succeeds { @minutes() == played_between(fixture, 0, @end.minute) }
  claim if succeeds {
    period.start.minute <= @end.minute and is_over(fixture, period, @end.minute)
  }

  var now = period.start.minute, match_clock = 0, is_break = true, starts_period = true
  spec var last_played = -1  // The match clock in the latest minute of play.
  while match_clock < period.minutes and not is_cut_short_by(fixture, now) {
    invariant period.start.minute <= now and match_clock == clock_at(fixture, period, now)
    invariant @minutes() == played_between(fixture, 0, now)
    invariant -1 <= last_played < match_clock
    invariant every offset in 0..=minutes_in_day {
      is_first_play_from(fixture, period, offset, now) == (last_played < offset <= match_clock)
    }

    invariant starts_period == (last_played < 0)
    invariant (is_break or any offset in period.breaks { offset == match_clock })
      == (last_played < 0 or any offset in period.breaks { last_played < offset <= match_clock })

    if now == end_of_day.minute { fail :past_midnight }

    // A break that falls in a stoppage is taken when play resumes.
    if period.breaks.any(offset => offset == match_clock) { is_break = true }
    is_stopped = fixture.is_stopped(now)
    if not is_stopped {
      spec last_played = match_clock
      @ticks.push(Tick { minute: now, is_break, starts_period })
      is_break = false
      starts_period = false
    }

    if not is_stopped or fixture.running_clock { match_clock += 1 }
    now += 1
  }

  @end = Time { minute: now }
}
