// Why no minute of play is missed between periods, or after the last.
part of timeline

// The period has no more play from this minute on.
spec fn is_over(fixture: Fixture, period: Period, minute: Int) -> Bool {
  (fixture.ended_at is some(end) and end.minute <= minute)
    or clock_at(fixture, period, minute) >= period.minutes
}

proof fn clock_never_runs_back(fixture: Fixture, period: Period, earlier: Int, later: Int) {
  about clock_at(fixture, period, earlier), clock_at(fixture, period, later)
  claim if earlier <= later {
    clock_at(fixture, period, earlier) <= clock_at(fixture, period, later)
  }
}

// The first `done` periods are over by `from`, and the rest don't start before `until`.
proof fn no_play_between(fixture: Fixture, done: Int, from: Int, until: Int) {
  require 0 <= done <= fixture.periods.size and 0 <= from <= until
  require every period in fixture.periods[..done] { is_over(fixture, period, from) }
  require from == until or every period in fixture.periods[done..] { until <= period.start.minute }
  claim played_between(fixture, 0, until) == played_between(fixture, 0, from)
  decreases until - from

  if from < until { no_play_between(fixture, done, from, until - 1) }
}

// No earlier period is still running once this one has started.
spec fn is_current(fixture: Fixture, period: Period) -> Bool {
  every minute in 0..minutes_in_day {
    if is_live(fixture, minute) and is_during(fixture, period, minute) {
      fixture.periods.first_where(other => is_during(fixture, other, minute)) == period
    }
  }
}

proof fn next_is_current(fixture: Fixture, done: Int, from: Int) {
  require 0 <= done < fixture.periods.size and from <= fixture.periods[done].start.minute
  require every period in fixture.periods[..done] { is_over(fixture, period, from) }
  claim is_current(fixture, fixture.periods[done])
}
