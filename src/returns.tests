// Draws days on which time away reaches from one match into others, and compares the library with a
// slow model of which matches to refuse.
import random
import ./clock { Time, end_of_day, start_of_day }
import ./day
import ./fixture { Arrival, Fixture, Period, Stoppage, TimeAway }
import ./helpers { four_children, march, refusal_from }
import ./model { is_there, minutes_of_play, squad_for }
import ./plan
import ./report
import ./season { PlayedMatch, Season }
import ./sheet { TeamSheet }

// It has up to ten minutes of play, and time away may begin and end at any time that morning.
fn short_match(edit rng: random.Rng, team: Season, day_of_month: Int, kickoff: Int) -> Fixture {
  var drawn = Fixture {
    date: march(day_of_month),
    periods: [Period { start: Time { minute: kickoff }, minutes: 10 }],
    stoppages: [
      Stoppage { from: Time { minute: kickoff }, until: Time { minute: kickoff + rng.below(4) } },
    ],
    running_clock: true,
  }

  for _ in 0..rng.below(3) {
    child = team.children[rng.below(3)].name
    from = Time { minute: 590 + rng.below(40) }
    until = if rng.chance(0.4) { end_of_day } else { Time { minute: from.minute + rng.below(15) } }
    match rng.below(3) {
      0 => drawn.arrivals.push(Arrival { child, at: until })
      1 => drawn.injuries.push(TimeAway { child, from, until })
      else => drawn.absences.push(TimeAway { child, from: start_of_day, until })
    }
  }

  drawn
}

fn called_off_match(edit rng: random.Rng, team: Season) -> Fixture {
  kickoff = 595 + rng.below(8) * 5
  Fixture { ..short_match(edit rng, team, 6, kickoff), ended_at: Time { minute: kickoff } }
}

// Every message with which these matches could rightly be refused.
fn refusals(team: Season, fixtures: [Fixture]) -> List<Text> {
  var messages = List<Text>()
  for earlier in fixtures {
    spans = earlier.arrivals.map(late => (late.child, start_of_day, late.at))
      + (earlier.injuries + earlier.absences).map(away => (away.child, away.from, away.until))
    for later in fixtures {
      if later.date != earlier.date or later.kickoff().minute < earlier.kickoff().minute {
        continue
      }

      for (child, from, until) in spans {
        if until == end_of_day or not squad_for(team, later).has(child) { continue }
        minutes = minutes_of_play(later).map(((minute, _)) => minute)
        if minutes.any(at => from.minute <= at < until.minute and is_there(later, child, at)) {
          messages.push(
            "the match on {later.date} at {later.kickoff()}: "
              + "an earlier match has {child} away until {until}, so list that here too"
          )
        }
      }
    }
  }

  messages
}

fn expect_model_agrees(team: Season, compared: [Fixture], refusal: Text?) {
  allowed = refusals(team, compared)
  if refusal is some(message) { expect allowed.has(message) } else { expect allowed == [] }
}

test "a match is refused just when it has a child available too soon, and entries never are" (
  seed: u32,
) {
  set_time_limit(120s)
  var rng = random.new(seed), team = four_children([])
  team.children[2].left = march(5)
  for _ in 0..10 {
    played: List<Fixture> = [
      short_match(edit rng, team, 6, 610),
      called_off_match(edit rng, team),
      short_match(edit rng, team, rng.between(5, 6), 600),
    ]
    next = if rng.chance(0.2) {
      called_off_match(edit rng, team)
    } else {
      short_match(edit rng, team, 6, 620)
    }

    later: List<Fixture> = [short_match(edit rng, team, 6, 630), called_off_match(edit rng, team)]
    team.matches = played.map(drawn => PlayedMatch.new(drawn, TeamSheet { starters: [] }))
    of_report = refusal_from(() => { _ = report.check(team) })
    of_match = refusal_from(() => { _ = plan.for_match(team, next) })
    of_day = refusal_from(() => { _ = day.for_matches(team, next, later) })
    expect_model_agrees(team, played, of_report)
    expect_model_agrees(team, played + [next], of_match)
    expect_model_agrees(team, played + [next] + later, of_day)

    planned = day.for_matches(team, next, later) catch _ { continue }
    team.matches += planned.entries()
    expect report.check(team).standings == planned.after().standings
  }
}
