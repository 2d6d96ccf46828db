// What is known about a match apart from who plays: its periods and its stoppages.
import json { Json }
import time
import ./clock { Length, Time }

pub data Fixture is Json {
  date: time.Date,
  periods: List<Period>,
  stoppages: List<Stoppage> = [],
  // If true, the match clock runs through a stoppage and those minutes are lost. Otherwise the
  // period finishes that much later.
  running_clock: Bool = false,
  // When the referee cut the match short, if they did.
  ended_at: Time? = none,
} where periods.size > 0, "a match needs at least one period"

pub data Period is Json {
  start: Time,
  minutes: Length,
  // The permitted breaks inside the period, in minutes on the match clock since its start. The
  // start of a period is always one.
  breaks: List<Length> = [],
} where breaks.all(offset => offset <= minutes), "a break must be inside its period"

pub data Stoppage is Json { from: Time, until: Time }
  where from.minute <= until.minute, "a stoppage can't end before it begins"

pub fn Fixture.kickoff(self) -> Time { @periods[0].start }

pub fn Fixture.is_stopped(self, minute: Int) -> Bool {
  claim result
    == any stoppage in @stoppages { stoppage.from.minute <= minute < stoppage.until.minute }

  @stoppages.any(stoppage => stoppage.from.minute <= minute < stoppage.until.minute)
}
