import ./clock { Time }
import ./helpers { two_halves }
import ./timeline

const pairs = Policy { team_size: 2, guarantee_percent: 50 }

// Drafts a team of two in which Ana, in goal, and Ben are wanted throughout. Returns each new
// lineup and its time.
fn changes(fixture: Fixture, allowances: [(Text, Length)], policy: Policy = pairs) -> List<Text> {
  ticks = timeline.of(fixture).ticks
  wanted = List.filled(ticks.size, Lineup { players: ["Ana", "Ben"], keeper: "Ana" })
  var drafted = frames(fixture, ticks, policy, Map.of_pairs(allowances), wanted)
  drafted.dedup_by(frame => frame.lineup)
  drafted.map(frame => {
    players = frame.lineup.players.sorted().join(" ")
    "{Time { minute: frame.minute }} {players}, goal {frame.lineup.keeper else "empty"}"
  })
}

test "the wanted lineup plays if it can" {
  expect changes(two_halves(), [("Cy", 40), ("Ana", 40), ("Ben", 40)])
    == ["10:00 Ana Ben, goal Ana"]
}

test "a child comes off at their limit, and is replaced" {
  expect changes(two_halves(), [("Ana", 13), ("Ben", 40), ("Cy", 40)])
    == ["10:00 Ana Ben, goal Ana", "10:13 Ben Cy, goal Cy"]
}

test "between breaks, what is wanted only decides who fills an empty place or goal" {
  fixture = two_halves(`"ended_at": "10:10"`)
  later = Lineup { players: ["Di", "Cy"], keeper: "Di" }
  wanted = [Lineup { players: ["Ana", "Ben"], keeper: "Ana" }] + List.filled(9, later)
  allowances: Allowances = Map.of_pairs([("Ana", 5), ("Ben", 40), ("Cy", 40), ("Di", 40)])
  drafted = frames(fixture, timeline.of(fixture).ticks, pairs, allowances, wanted)
  expect drafted[4].lineup == wanted[0]
  expect drafted[5].lineup == Lineup { players: ["Ben", "Di"], keeper: "Di" }
}

test "a late child waits for a break, unless the team is short" {
  fixture = two_halves(`"arrivals": [{"child": "Ben", "at": "10:03"}]`)
  expect changes(fixture, [("Ana", 40), ("Ben", 40), ("Cy", 40)])
    == ["10:00 Ana Cy, goal Ana", "10:10 Ana Ben, goal Ana"]
  expect changes(fixture, [("Ana", 40), ("Ben", 40)])
    == ["10:00 Ana, goal Ana", "10:03 Ana Ben, goal Ana"]
}

test "the team plays short sooner than break a limit" {
  expect changes(two_halves(), [("Ana", 0), ("Ben", 5)])
    == ["10:00 Ben, goal Ben", "10:05 , goal empty"]
}

test "with one keeper a period, a stand-in stays in goal until the interval" {
  fixture = two_halves(`"injuries": [{"child": "Ana", "from": "10:03", "until": "10:06"}]`)
  policy = Policy { ..pairs, keeper_per_period: true }
  expect changes(fixture, [("Ana", 40), ("Ben", 40), ("Cy", 40)], policy) == [
    "10:00 Ana Ben, goal Ana",
    "10:03 Ben Cy, goal Cy",
    "10:10 Ana Cy, goal Cy",
    "10:25 Ana Ben, goal Ana",
  ]
}
