import json
import random
import ./helpers { four_children, march, refusal_from }
import ./plan
import ./problem { BadMatch }
import ./report
import ./season { PlayedMatch, Season }
import ./sheet { TeamSheet }

// Midnight, a time within a minute of 8 hours before the kickoff, one in the match, or any other.
fn random_time(edit rng: random.Rng, kickoff: Int) -> Time {
  minute = match rng.below(4) {
    0 => 0
    1 => max(kickoff - 480 + rng.between(-1, 1), 0)
    2 => kickoff + rng.below(20)
    else => rng.between(0, 1440)
  }

  Time { minute }
}

fn random_span(edit rng: random.Rng, kickoff: Int) -> (Time, Time) {
  ends = List.filled_by(2, _ => random_time(edit rng, kickoff)).sorted_by(at => at.minute)
  (ends[0], ends[1])
}

// Returns a match with such times in any of its fields, and those of them that the limit is for.
fn fixture_with_times(edit rng: random.Rng, kickoff: Int) -> (Fixture, List<Time>) {
  var times = List<Time>()
  var drawn = Fixture {
    date: march(6),
    periods: [0, 15].map(after => Period { start: Time { minute: kickoff + after }, minutes: 10 }),
    running_clock: true,
    ended_at: if rng.chance(0.3) { random_time(edit rng, kickoff) } else { none },
  }

  if drawn.ended_at is some(end) { times.push(end) }
  for _ in 0..rng.below(4) {
    (from, until) = random_span(edit rng, kickoff)
    times.push(until)
    match rng.below(4) {
      0 => drawn.arrivals.push(Arrival { child: "Ben", at: until })
      1 => {
        drawn.stoppages.push(Stoppage { from, until })
        times.push(from)
      }
      else => {
        edit list = if rng.chance(0.5) { drawn.injuries } else { drawn.absences }
        list.push(TimeAway { child: "Ana", from, until })
        if from != start_of_day { times.push(from) }
      }
    }
  }

  (drawn, times)
}

test "a match is refused just when a time is too early, and the earliest is named" (seed: u32) {
  var rng = random.new(seed)
  for _ in 0..10 {
    kickoff = Time { minute: rng.below(1400) }
    (drawn, times) = fixture_with_times(edit rng, kickoff.minute)
    earliest = times.filter(at => at.minute + 480 < kickoff.minute).min_by(at => at.minute)
    expected = earliest.map(at => {
      "the match on 2027-03-06 at {kickoff}: {at} is more than 8 hours before the kickoff, "
        + "and times are on the 24-hour clock"
    })

    team = four_children([])
    played = Season { ..team, matches: [PlayedMatch.new(drawn, TeamSheet { starters: [] })] }
    expect refusal_from(() => { _ = report.check(played) }) == expected
    expect refusal_from(() => { _ = plan.for_match(team, drawn) }) == expected
  }
}

test "a plan's own entry is accepted, whatever its times and the day's other matches" (seed: u32) {
  set_time_limit(120s)
  var rng = random.new(seed), team = four_children([], `"daily_limit": 15`)
  for _ in 0..10 {
    (drawn, _) = fixture_with_times(edit rng, 450 + rng.below(20) * 5)
    drafted = plan.for_match(team, drawn) catch BadMatch {
      problem: :too_early(_) | :before_last_match_ended | :still_away(_, _),
      ..,
    } {
      continue
    }

    entry = json.encode(PlayedMatch.new(drawn, drafted.sheet()))
    team.matches.push(json.decode_strict<PlayedMatch>(entry))
    expect report.check(team).standings == drafted.after.standings
  }
}
