import ./guarantee { Minutes }
import ./helpers { four_children, match_on, played_by }

fn plan_after(matches: [Text], next: Str, policy: Str = "") -> Plan {
  team = four_children(matches, policy, ", \"next\": {next}")
  for_match(team, team.next else panic("it was given"))
}

fn Plan.played(self) -> List<Int> { @outcome().lines.map(line => Int(line.tally.played)) }

fn Plan.behind(self) -> List<Minutes> { @after.standings.values().map(standing => standing.behind) }

test "a first match is shared equally, with changes only at its breaks" {
  plan = plan_after([], match_on(6, "10:00"))
  expect plan.played() == [20, 20, 20, 20]
  expect plan.changes().all(change => change.is_at_break)
}

test "an absent child's minutes make up the largest shortfall" {
  late = `, "arrivals": [{"child": "Cy", "at": "10:30"}]`
  first = played_by("Ana", "Ben", 6, more: late)
  plan = plan_after([first], match_on(13, "10:00", `, "absences": [{"child": "Ana"}]`))
  expect plan.played() == [0, 20, 20, 40]
  expect plan.behind() == [0, 0, 5, 0]
}

test "a late child gets their share of what is left" {
  plan = plan_after([], match_on(6, "10:00", `, "arrivals": [{"child": "Di", "at": "10:25"}]`))
  expect plan.played()[3] == 10
  expect plan.behind() == [0, 0, 0, 0]
}

test "a shortened match is shared equally too" {
  expect plan_after([], match_on(6, "10:00", `, "ended_at": "10:20"`)).played() == [10, 10, 10, 10]
}

test "earlier matches of a tournament use up the daily limit" {
  first = played_by("Ana", "Ben", 6)
  expect plan_after([first], match_on(6, "12:00"), `, "daily_limit": 40`).played() == [0, 0, 40, 40]
  expect plan_after([first], match_on(7, "12:00"), `, "daily_limit": 40`).played()
    == [20, 20, 20, 20]
}

test "a child's own limit applies when it is the lower" {
  var team = four_children([], `, "daily_limit": 60`, ", \"next\": {match_on(6, "10:00")}")
  team.children[0].daily_limit = 15
  expect for_match(team, team.next else panic("it was given")).played()[0] == 10
}

test "a player who has to come off between breaks is replaced" {
  plan = plan_after([], match_on(6, "10:00", `, "ended_at": "10:10"`), `, "daily_limit": 6`)
  expect plan.played().sorted() == [4, 4, 6, 6]
  expect plan.changes().map(change => change.is_at_break) == [true, false]
}

test "a child who has left the team isn't picked" {
  var team = four_children([], more: ", \"next\": {match_on(6, "10:00")}")
  team.children[0].left = time.Date { year: 2027, month: 3, day: 5 }
  expect not for_match(team, team.next else panic("it was given")).sheet().names().has("Ana")
}

test "a match that is called off has an empty plan" {
  plan = plan_after([], match_on(6, "10:00", `, "ended_at": "10:00"`))
  expect plan.sheet() == TeamSheet { starters: [] }
}

test "the next match has to come after those that were played, and name only the team" {
  expect plan_after([played_by("Ana", "Ben", 13)], match_on(6, "10:00")) fails BadMatch {
    problem: :before_last_match_ended,
    ..,
  }

  expect plan_after([], match_on(6, "10:00", `, "injuries": [{"child": "Dee"}]`)) fails BadMatch {
    problem: :not_on_team("Dee"),
    ..,
  }
}
