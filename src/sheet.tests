import json
import ./helpers { at, two_halves }
import ./tally { Tally }

// Ana starts in goal and Ben on the field, in a team of two.
fn replay(substitutions: Str) -> List<Frame> {
  sheet = TeamSheet {
    starters: ["Ana", "Ben"],
    keeper: "Ana",
    substitutions: json.decode_strict<List<Substitution>>("[{substitutions}]"),
  }

  sheet.replay(two_halves(), timeline.of(two_halves()), 2)
}

fn minutes(child: Str, frames: [Frame]) -> (Int, Int) {
  Tally { played, in_goal, .. } = tally.of(child, two_halves(), frames)
  (played, in_goal)
}

test "a substitution counts from its minute" {
  frames = replay(`{"at": "10:07", "off": ["Ben"], "on": ["Cy"]}`)
  expect minutes("Ana", frames) == (40, 40)
  expect minutes("Ben", frames) == (7, 0)
  expect minutes("Cy", frames) == (33, 0)
}

test "a change at any time in half-time counts from the second half" {
  time = each("10:20", "10:22", "10:25")
  frames = replay("\{\"at\": \"{time}\", \"keeper\": \"Ben\"}")
  expect minutes("Ana", frames) == (40, 20)
  expect minutes("Ben", frames) == (40, 20)
}

test "substitutions may be out of order" {
  frames = replay(
    `{"at": "10:35", "off": ["Cy"], "on": ["Ben"]}, {"at": "10:10", "off": ["Ben"], "on": ["Cy"]}`
  )
  expect minutes("Ben", frames) == (20, 0)
}

test "one change can be written as several" {
  frames = replay(
    `{"at": "10:10", "on": ["Cy"]}, {"at": "10:10", "off": ["Ana"]}, {"at": "10:10", "keeper": "Cy"}`
  )
  expect minutes("Cy", frames) == (30, 30)
}

test "a team may play short" {
  expect minutes("Ben", replay(`{"at": "10:05", "off": ["Ben"]}`)) == (5, 0)
}

test "a sheet that can't be true is refused" {
  now = at("10:10")
  expect replay(`{"at": "10:10", "off": ["Cy"]}`) fails Problem.not_on("Cy", now)
  expect replay(`{"at": "10:10", "keeper": "Cy"}`) fails Problem.not_on("Cy", now)
  expect replay(`{"at": "10:10", "on": ["Ben"]}`) fails Problem.already_on("Ben", now)
  expect replay(`{"at": "10:10", "on": ["Cy"]}`) fails Problem.too_many_players(now)
  expect replay(`{"at": "10:10", "off": ["Ana"], "on": ["Cy"]}`) fails Problem.no_keeper(now)
  expect replay(`{"at": "09:59", "off": ["Ben"]}`) fails Problem.outside_match(at("09:59"))
  expect replay(`{"at": "10:46", "off": ["Ben"]}`) fails Problem.outside_match(at("10:46"))
}

test "a change at the final whistle is checked too" {
  expect replay(`{"at": "10:45", "off": ["Cy"]}`) fails Problem.not_on("Cy", at("10:45"))
}
