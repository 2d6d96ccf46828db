// Works out from a fixture's clock times in which minutes the ball is in play.
import ./clock { Minute, Time, end_of_day }
import ./fixture { Fixture, Period }
import ./problem { Problem }

// One minute of play. If `is_break` is true, players may be changed just before it.
pub data Tick { minute: Minute, is_break: Bool }

pub data Timeline { ticks: List<Tick>, end: Time }

pub fn of(fixture: Fixture) -> Timeline fails Problem {
  // Playing time is only ever counted in ticks, so a stoppage is nobody's playing time.
  claim if succeeds {
    every tick in result.ticks { is_live(fixture, tick.minute) }
  }

  for index in 1..fixture.periods.size {
    before = fixture.periods[index - 1]
    start = fixture.periods[index].start
    if start.minute < before.start.minute + before.minutes { fail :periods_overlap(start) }
  }

  var timeline = Timeline { ticks: [], end: fixture.kickoff() }
  for period in fixture.periods {
    if fixture.ended_at is some(end)
        and end.minute <= max(timeline.end.minute, period.start.minute) {
      timeline.end.minute = max(timeline.end.minute, end.minute)
      break
    }

    // A stoppage may have made the last period run late.
    if period.start.minute < timeline.end.minute { fail :periods_overlap(period.start) }
    timeline.add_period(fixture, period)
  }

  timeline
}

spec fn is_live(fixture: Fixture, minute: Int) -> Bool {
  not fixture.is_stopped(minute) and if fixture.ended_at is some(end) { minute < end.minute }
}

fn is_cut_short_by(fixture: Fixture, minute: Minute) -> Bool {
  fixture.ended_at is some(end) and end.minute <= minute
}

fn Timeline.add_period(edit self, fixture: Fixture, period: Period) fails Problem {
  var now = period.start.minute, match_clock = 0, is_break = true
  while match_clock < period.minutes and not is_cut_short_by(fixture, now) {
    if now == end_of_day.minute { fail :past_midnight }

    // A break that falls in a stoppage is taken when play resumes.
    if period.breaks.any(offset => offset == match_clock) { is_break = true }
    is_stopped = fixture.is_stopped(now)
    if not is_stopped {
      @ticks.push(Tick { minute: now, is_break })
      is_break = false
    }

    if not is_stopped or fixture.running_clock { match_clock += 1 }
    now += 1
  }

  @end = Time { minute: now }
}
