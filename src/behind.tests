// Checks on random seasons that a plan favors the children who are furthest behind.
import random
import ./clock { Time }
import ./fixture { Arrival, Fixture, TimeAway }
import ./hand_sheets { sheet_by_hand, with_stand_ins }
import ./model { kickoff_of }
import ./plan
import ./report { Line }
import ./samples { random_fixture, random_team }
import ./season { Child, PlayedMatch }
import ./sheet { TeamSheet }

fn expect_behind_are_favored(seed: u32) {
  var rng = random.new(seed), team = random_team(edit rng)
  for edit child in team.children { child.daily_limit = none }
  team.policy.keeper_per_period = each(false, true)

  // Some children play all of two earlier days' matches, and the rest fall behind.
  for number in [0, 2] {
    starters = rng.sample(
      team.children.map(child => child.name),
      min(team.policy.team_size, team.children.size),
    )
    fixture = random_fixture(edit rng, team, number)
    sheet = with_stand_ins(team, fixture, TeamSheet { starters, keeper: starters[0] })
    team.matches.push(PlayedMatch.new(fixture, sheet))
  }

  next = Fixture { ..random_fixture(edit rng, team, 4), arrivals: [], injuries: [], absences: [] }
  drafted = plan.for_match(team, next)
  expect_favored_among(drafted.match_report().lines, drafted)
}

fn expect_favored_among(alike: [Line], drafted: plan.Plan) {
  for one in alike {
    if drafted.after.standings[one.child].behind == 0 { continue }
    for other in alike {
      if drafted.before.standings[one.child].behind > drafted.before.standings[other.child].behind {
        expect one.credited >= other.credited
      }
    }
  }
}

test "of two children who are alike, the one still behind never gets the lesser match" (seed: u32) {
  set_time_limit(120s)
  expect_behind_are_favored(seed)
}

test "a child who is behind is favored when a daily limit forces a new keeper between breaks" {
  expect_behind_are_favored(949103713)
}

test "a child who is behind is favored when the rota's keepers have to be changed" {
  expect_behind_are_favored(1503)
}

// Gives the second child the first one's arrival, injuries and absences.
fn copy_time_away(edit fixture: Fixture, from: Str, to: Str) {
  fixture.arrivals.retain(late => late.child != to)
  fixture.arrivals += fixture.arrivals
    .filter(late => late.child == from)
    .map(late => Arrival { ..late, child: to })
  fixture.injuries = with_copies(fixture.injuries, from, to)
  fixture.absences = with_copies(fixture.absences, from, to)
}

fn with_copies(times: [TimeAway], from: Str, to: Str) -> List<TimeAway> {
  copies = times.filter(away => away.child == from).map(away => TimeAway { ..away, child: to })
  times.filter(away => away.child != to) + copies
}

test "of twins who are away together, the one still behind never gets less" (seed: u32) {
  set_time_limit(120s)
  var rng = random.new(seed), team = random_team(edit rng)
  team.policy.keeper_per_period = each(false, true)
  sibling = team.children[0].name
  team.children.insert(rng.between(0, team.children.size), Child {
    ..team.children[0],
    name: "twin",
  })

  for number in [0, 2] {
    fixture = random_fixture(edit rng, team, number)
    team.matches.push(PlayedMatch.new(fixture, sheet_by_hand(edit rng, team, fixture)))
  }

  var next = random_fixture(edit rng, team, 4)
  from = Time { minute: kickoff_of(next) + rng.below(20) }
  away = TimeAway { child: sibling, from, until: Time { minute: from.minute + rng.below(60) } }
  match rng.below(4) {
    0 => next.arrivals.push(Arrival { child: sibling, at: from })
    1 => next.injuries.push(away)
    2 => next.absences.push(away)
    else => {}
  }

  copy_time_away(edit next, sibling, "twin")
  drafted = plan.for_match(team, next)
  twins = drafted.match_report().lines.filter(line => line.child == sibling or line.child == "twin")
  expect_favored_among(twins, drafted)
}
