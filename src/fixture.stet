// What is known about a match apart from who plays: its periods, its stoppages and who is away.
import json { Json }
import time
import ./clock { Length, Minute, Time, end_of_day, minutes_in_day, start_of_day }
import ./problem { BadMatch, Problem }

// A time that is further than this before the kickoff is taken for one on the 12-hour clock.
pub const max_hours_early = 8

pub data Fixture is Json {
  date: time.Date,
  periods: List<Period>,
  stoppages: List<Stoppage> = [],
  // If true, the match clock runs through a stoppage and those minutes are lost. Otherwise the
  // period finishes that much later.
  running_clock: Bool = false,
  // When the referee cut the match short, if they did.
  ended_at: Time? = none,
  arrivals: List<Arrival> = [],
  injuries: List<TimeAway> = [],
  absences: List<TimeAway> = [],
} where periods.size > 0, "a match needs at least one period"

pub data Period is Json {
  start: Time,
  minutes: Length,
  // The permitted breaks inside the period, in minutes on the match clock since its start. The
  // start of a period is always one.
  breaks: List<Length> = [],
} where breaks.all(offset => offset <= minutes), "a break must be inside its period"

pub data Stoppage is Json { from: Time, until: Time }
  where from.minute <= until.minute, "a stoppage can't end before it begins"

pub data Arrival is Json { child: Text, at: Time }

// With neither time given, it covers the whole match.
pub data TimeAway is Json { child: Text, from: Time = start_of_day, until: Time = end_of_day }
  where from.minute <= until.minute, "time away can't end before it begins"

pub fn Fixture.kickoff(self) -> Time { @periods[0].start }

// The day's number, and the minute of the kickoff.
pub fn Fixture.start(self) -> (Int, Int) { (@date.day_number(), @kickoff().minute) }

// Matches are sorted by this. One that was called off comes before one that took its kickoff.
pub fn Fixture.place_in_season(self) -> ((Int, Int), Int) {
  (@start(), @ended_at?.minute else minutes_in_day)
}

// Says that this is the match with the problem.
pub fn Fixture.blame(self, take problem: Problem) -> BadMatch {
  BadMatch { date: @date, kickoff: @kickoff(), problem }
}

// Whether the fixture says that something happened then. Time away from 00:00 only means that the
// child was away from the start.
spec fn Fixture.has_event_at(self, at: Time) -> Bool {
  @ended_at == at
    or (any stoppage in @stoppages { stoppage.from == at or stoppage.until == at })
    or (any arrival in @arrivals { arrival.at == at })
    or any away in @injuries + @absences { (away.from == at and at.minute > 0) or away.until == at }
}

// Nothing is more than 8 hours before the kickoff, as 1:40 would be if it were written for 13:40.
pub spec fn Fixture.has_plausible_times(self) -> Bool {
  every at: Time {
    if @has_event_at(at) { @kickoff().minute - at.minute <= 8 * 60 }
  }
}

pub fn Fixture.check_times(self) fails Problem {
  claim succeeds == @has_plausible_times()
  claim if fails :too_early(named) {
    @has_event_at(named) and every at: Time {
      if @has_event_at(at) { named.minute <= at.minute }
    }
  }

  earliest = @event_times().min_by(at => at.minute) else return
  if earliest.minute < @kickoff().minute - max_hours_early * 60 { fail :too_early(earliest) }
}

fn Fixture.event_times(self) -> List<Time> {
  claim every at: Time { result.has(at) == @has_event_at(at) }

  times_away = @injuries + @absences
  var times = @stoppages.map(stoppage => stoppage.from)
    + @stoppages.map(stoppage => stoppage.until)
    + @arrivals.map(arrival => arrival.at)
    + times_away.map(away => away.from).filter(from => from != start_of_day)
    + times_away.map(away => away.until)
  if @ended_at is some(end) { times.push(end) }
  times
}

pub spec fn Fixture.has_stoppage_at(self, minute: Int) -> Bool {
  any stoppage in @stoppages { stoppage.from.minute <= minute < stoppage.until.minute }
}

pub fn Fixture.is_stopped(self, minute: Int) -> Bool {
  claim result == @has_stoppage_at(minute)

  @stoppages.any(stoppage => stoppage.from.minute <= minute < stoppage.until.minute)
}

// A child is available unless they have yet to arrive, are injured or are absent.
pub spec fn Fixture.is_there(self, child: Str, minute: Int) -> Bool {
  has_arrived = every arrival in @arrivals {
    if arrival.child == child { arrival.at.minute <= minute }
  }

  is_away = any away in @injuries + @absences {
    away.child == child and away.from.minute <= minute < away.until.minute
  }

  has_arrived and not is_away
}

pub fn Fixture.is_available(self, child: Str, minute: Int) -> Bool {
  claim result == @is_there(child, minute)

  not @arrivals.any(arrival => arrival.child == child and minute < arrival.at.minute)
    and not @injuries.any(injury => injury.covers(child, minute))
    and not @absences.any(absence => absence.covers(child, minute))
}

// Whether this match has the child away in that minute of a later one that day. Time away that has
// no end belongs to its own match alone.
pub spec fn Fixture.keeps_out_of(self, later: Fixture, child: Str, minute: Int) -> Bool {
  has_yet_to_arrive = any arrival in @arrivals {
    arrival.child == child and minute < arrival.at.minute < 24 * 60
  }

  has_yet_to_return = any away in @injuries + @absences {
    away.child == child and away.from.minute <= minute < away.until.minute < 24 * 60
  }

  @date == later.date
    and @kickoff().minute <= later.kickoff().minute
    and (has_yet_to_arrive or has_yet_to_return)
}

// The late arrivals, injuries and absences that give a time for the child's return.
pub fn Fixture.time_away_with_end(self) -> List<TimeAway> {
  claim every later: Fixture {
    every child: Text {
      every minute: Minute {
        if @keeps_out_of(later, child, minute) {
          any away in result { away.covers(child, minute) }
        }
      }
    }
  }

  late = @arrivals.map(arrival => TimeAway { child: arrival.child, until: arrival.at })
  (late + @injuries + @absences).filter(away => away.until != end_of_day)
}

pub fn TimeAway.covers(self, child: Str, minute: Int) -> Bool {
  @child == child and @from.minute <= minute < @until.minute
}

// Every name that the fixture mentions.
pub fn Fixture.names(self) -> List<Text> {
  @arrivals.map(arrival => arrival.child) + (@injuries + @absences).map(away => away.child)
}
