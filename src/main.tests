// These tests run the real main on a simulated machine.
import server/scenarios { CommandResult, run_command }
import ./helpers { after_comma, fixture_on, four_children, march, played_by }
import ./plan
import ./season { PlayedMatch }

const example: [u8] = embed "../examples/season.json"

// A case is a season in NAME.json. What a command should print for it is beside it, such as
// NAME.check.txt for `check` or NAME.day_json.txt for `day --json`.
const cases = embed "cases/"

fn example_with(old_text: Str, new_text: Str) -> Text {
  example.utf8_lossy().replace(old_text, new_text)
}

fn case_file(wanted: Str) -> Text {
  (_, contents) = cases.first_where(((name, _)) => name == wanted) else panic("the file is there")
  contents.utf8_lossy()
}

fn with_tool(scene: fn()) { scenarios.run(main, autostart: false, scene) }

fn expect_result(command: Str, input: Str, expected: CommandResult) {
  with_tool(() => { expect run_command("{command} -", input) == expected })
}

fn expect_case(command: Str, name: Str) {
  stdout = case_file("{name}.{command.replace(" --", "_")}.txt")
  expect_result(command, case_file("{name}.json"), CommandResult { stdout })
}

fn refusal(kickoff: Str, problem: Str) -> CommandResult {
  CommandResult {
    exit_code: 1,
    stderr: "fair-minutes: the match on 2027-03-06 at {kickoff}: {problem}\n",
  }
}

// Ana starts in goal and Ben on the field at 13:00, and the next match is at 15:00. `played` and
// `next` are any other fields of those matches.
fn afternoon(played: Str, next: Str = "") -> Text {
  """
    \{
      "policy": \{
        "guarantee_percent": 50, "team_size": 2, "daily_limit": 60,
        "goal_credit_percent": 50, "goal_limit": 20
      },
      "children": [\{"name": "Ana"}, \{"name": "Ben"}, \{"name": "Cy"}],
      "matches": [
        \{
          {halves_at("13:00", "13:25")},
          "starters": ["Ana", "Ben"], "keeper": "Ana"{after_comma(played)}
        }
      ],
      "next": \{{halves_at("15:00", "15:25")}{after_comma(next)}}
    }
    """
}

fn halves_at(first: Str, second: Str) -> Text {
  half = `"minutes": 20, "breaks": [10]`
  """
    "date": "2027-03-06",
    "periods": [\{"start": "{first}", {half}}, \{"start": "{second}", {half}}]
    """
}

// ---- Reading the season ----

test "a file that can't be read exits with 2" with scenarios {
  with_tool(() => {
    expect run_command("check x")
      == CommandResult { exit_code: 2, stderr: "fair-minutes: \"x\": no such file or folder\n" }
  })
}

test "a mistake in the season exits with 1, and says where it is" with scenarios {
  (old_text, new_text, message) = each(
    (
      `"off": ["Ben"]`,
      `"off": ["Eli"]`,
      "the match on 2027-03-06 at 10:00: Eli isn't on the field at 10:55",
    ),
    (
      `"10:30"`,
      `"10.30"`,
      `"matches[0].arrivals[0].at": must be a time on the 24-hour clock, such as 09:30`,
    ),
  )
  expect_result("check", example_with(old_text, new_text), CommandResult {
    exit_code: 1,
    stderr: "fair-minutes: {message}\n",
  })
}

test "a damaged season is reported or refused, and never panics" (position: u16, new_byte: u8) {
  var input = copy example
  input[Int(position) % input.size] = new_byte
  team = season.read(input) catch _ { return }
  _ = print.season_report(report.check(team)) catch _ { return }
  _ = plan_next(team, PlanOptions { json: false }) catch _ { return }
  _ = plan_day(team, DayOptions { json: false }) catch _ { return }
}

// ---- What check prints ----

// The storm stops the first half after 12 minutes, so it ends at 10:35, and Flo is there for its
// last 5.
test "check reports each match and the season" with scenarios {
  expected = """
    2027-03-06 10:00, 40 minutes of play
    Child  Available  Played  In goal  Credited  Owed  Short
    Ana           40      40        0        40    20      -
    Ben           40      35       20        25    20      -
    Cy            25      25        0        25  12.5      -
    Di            40      40       20        30    20      -
    Eli           40       5        0         5    20     15
    Flo           25      15        0        15  12.5      -

    Season
    Child  Available  Played  In goal  Credited  Behind
    Ana           40      40        0        40       -
    Ben           40      35       20        25       -
    Cy            25      25        0        25       -
    Di            40      40       20        30       -
    Eli           40       5        0         5      15
    Flo           25      15        0        15       -

    """
  expect_result("check", example.utf8_lossy(), CommandResult { stdout: expected })
}

test "check puts matches in order, and owes nothing for lost minutes or before a child joined"
    with scenarios {
  expect_case("check", "cut_short")
}

test "a broken limit is named beside the child" {
  team = four_children([played_by("Ana", "Ben", 6)], `"daily_limit": 39, "goal_limit": 25`)
  expect print.season_report(report.check(team))
    .contains("-  1 minute over the daily limit, 15 minutes too long in goal\n")
}

// ---- What plan prints ----

// Ana and Di have 20 minutes of their daily limit left, Ben has 25, and Eli is 15 behind.
test "plan drafts the next match" with scenarios {
  expected = """
    Plan
    Time   Goal  Outfield       Off       On
    13:00  Eli   Ana, Ben, Flo  -         -
    13:10  Flo   Ana, Ben, Eli  -         -
    13:25  Flo   Cy, Di, Eli    Ana, Ben  Cy, Di
    13:35  Cy    Di, Eli, Flo   -         -

    2027-03-06 13:00, 40 minutes of play
    Child  Available  Played  In goal  Credited  Owed  Short
    Ana           40      20        0        20    20      -
    Ben           40      20        0        20    20      -
    Cy            25      20       10        15  12.5      -
    Di            40      20        0        20    20      -
    Eli           40      40       10        35    20      -
    Flo           40      40       20        30    20      -

    Season, if the plan is followed
    Child  Available  Played  In goal  Credited  Behind
    Ana           80      60        0        60       -
    Ben           80      55       20        45       -
    Cy            50      45       10        40       -
    Di            80      60       20        50       -
    Eli           80      45       10        40       -
    Flo           65      55       20        45       -

    """
  expect_result("plan", example.utf8_lossy(), CommandResult { stdout: expected })
}

test "a plan in JSON can be added to the season as a played match" with scenarios {
  with_tool(() => {
    written = run_command("plan --json -", input: example.utf8_lossy()).stdout
    var team = season.read(example)
    drafted = plan.for_match(team, team.next else panic("the example has one"))
    team.matches.push(json.decode_strict<PlayedMatch>(written))
    expect report.check(team) == drafted.after
  })
}

test "a plan marks a change between breaks, and a team that is short" {
  away = `"absences": [{"child": "Ana"}, {"child": "Ben"}, {"child": "Cy", "from": "10:05"}]`
  team = Season { ..four_children([]), next: fixture_on(6, "10:00", away) }
  expect plan_next(team, PlanOptions { json: false })
    .contains("10:05  Di    -         Cy   -   between breaks, 1 player short\n")
}

test "planning needs a next match" with scenarios {
  command = each("plan", "day")
  expect_result(command, json.encode(four_children([])), CommandResult {
    exit_code: 1,
    stderr: "fair-minutes: the season has no \"next\" match to plan\n",
  })
}

// ---- What day prints ----

test "day shows each match, the day and the season, with no Left if there is no limit"
    with scenarios {
  input = """
    \{
      "policy": \{"team_size": 2, "guarantee_percent": 50, "goal_credit_percent": 0},
      "children": [\{"name": "Ana", "daily_limit": 22}, \{"name": "Ben"}],
      "next": \{
        "date": "2027-03-06",
        "periods": [\{"start": "10:00", "minutes": 10}, \{"start": "10:15", "minutes": 12}]
      },
      "later": [\{"date": "2027-03-06", "periods": [\{"start": "11:00", "minutes": 10}]}]
    }
    """
  expected = """
    Plan
    Time   Goal  Outfield  Off  On
    10:00  Ben   Ana       -    -
    10:15  Ana   Ben       -    -

    2027-03-06 10:00, 22 minutes of play
    Child  Available  Played  In goal  Credited  Owed  Short
    Ana           22      22       12        10    11      1
    Ben           22      22       10        12    11      -

    Plan
    Time   Goal  Outfield  Off  On
    11:00  Ben   -         -    -   1 player short

    2027-03-06 11:00, 10 minutes of play
    Child  Available  Played  In goal  Credited  Owed  Short
    Ana           10       0        0         0     0      -
    Ben           10      10       10         0     5      5

    Day, if the plan is followed
    Child  10:00  11:00  Total  Left
    Ana       22      0     22     0
    Ben       22     10     32     -

    Season, if the plan is followed
    Child  Available  Played  In goal  Credited  Behind
    Ana           32      22       12        10       1
    Ben           32      32       20        12       5

    """
  expect_result("day", input, CommandResult { stdout: expected })
}

test "with no later matches, day is plan with the day's table" with scenarios {
  day_table = """
    Day, if the plan is followed
    Child  10:00  13:00  Total  Left
    Ana       40     20     60     0
    Ben       35     20     55     5
    Cy        25     20     45    15
    Di        40     20     60     0
    Eli        5     40     45    15
    Flo       15     40     55     5

    """
  with_tool(() => {
    planned = run_command("plan -", input: example.utf8_lossy()).stdout
    expect run_command("day -", input: example.utf8_lossy())
      == CommandResult { stdout: planned.replace("Season,", "{day_table}\nSeason,") }
  })
}

test "a day's matches are planned together" with scenarios {
  (command, name) = each(
    ("day", "rest_first"),
    ("plan", "rest_first"),
    ("day", "three_matches"),
    ("day", "after_a_match"),
    ("day", "behind_in_goal"),
    ("day --json", "own_limits"),
  )
  expect_case(command, name)
}

// Ana and Ben are already over the limit, and Di has left.
test "the day's table has just that day's team and matches, with called-off ones in their place" {
  called_off = `"ended_at": "08:00"`
  played = [
    played_by("Ana", "Ben", 6, "13:00", called_off),
    played_by("Ana", "Ben", 6, "09:00"),
    played_by("Cy", "Di", 5),
  ]
  var team = four_children(played, `"daily_limit": 30`)
  team.next = fixture_on(6, "11:00")
  team.later = [fixture_on(6, "10:00", called_off)]
  team.children[3].left = march(5)
  expect plan_day(team, DayOptions { json: false }).contains("""
    Day, if the plan is followed
    Child  09:00  10:00  11:00  13:00  Total  Left
    Ana       40      0      0      0     40     0
    Ben       40      0      0      0     40     0
    Cy         0      0     30      0     30     0

    """)
}

// ---- Matches that overlap, or are called off ----

// Ana, Ben and Cy, with a match of two halves from 10:00 to 10:25, and those later matches.
fn morning_and(later: Str) -> Text {
  halves = `[{"start": "10:00", "minutes": 10}, {"start": "10:15", "minutes": 10}]`
  """
    \{
      "policy": \{"team_size": 2, "guarantee_percent": 50},
      "children": [\{"name": "Ana"}, \{"name": "Ben"}, \{"name": "Cy"}],
      "next": \{"date": "2027-03-06", "periods": {halves}},
      "later": [{later}]
    }
    """
}

test "planning refuses a later match that is out of place, and check ignores it" with scenarios {
  command = each("plan", "plan --json", "day", "day --json")
  (later, message) = each(
    (
      `{"date": "2027-03-07", "periods": [{"start": "11:00", "minutes": 10}]}`,
      "the match on 2027-03-07 at 11:00: it isn't on the same day as the next match",
    ),
    (
      `{"date": "2027-03-06", "periods": [{"start": "12:00", "minutes": 10}]},`
        + `{"date": "2027-03-06", "periods": [{"start": "10:20", "minutes": 10}]}`,
      "the match on 2027-03-06 at 10:20: it starts before another planned match has ended",
    ),
  )
  with_tool(() => {
    expect run_command("{command} -", input: morning_and(later))
      == CommandResult { exit_code: 1, stderr: "fair-minutes: {message}\n" }
    expect run_command("check -", input: morning_and(later))
      == CommandResult { stdout: run_command("check -", input: morning_and("")).stdout }
  })
}

test "a match that is wholly rained out still takes up time" with scenarios {
  (command, input, kickoff, kind) = each(
    ("day", "rained_out_next.json", "10:10", "planned"),
    ("check", "rained_out_played.json", "10:19", "recorded"),
  )
  message = "it starts before another {kind} match has ended"
  expect_result(command, case_file(input), refusal(kickoff, message))
}

test "a match that is called off takes up no time, and has an empty plan" with scenarios {
  expect_case("day", "called_off_next")
}

test "a called-off next match keeps its place in the day, and plan still shows it alone" {
  alone = Season { ..four_children([]), next: fixture_on(6, "11:00", `"ended_at": "11:00"`) }
  team = Season { ..alone, later: [fixture_on(6, "10:00")] }
  entries = json.decode_strict<List<PlayedMatch>>(plan_day(team, DayOptions { json: true }))
  expect entries.map(entry => "{entry.fixture.value.kickoff()}") == ["10:00", "11:00"]
  expect plan_next(team, PlanOptions { json: false })
    == plan_next(alone, PlanOptions { json: false })
}

// ---- Times on the 12-hour clock ----

const too_early = "is more than 8 hours before the kickoff, and times are on the 24-hour clock"

test "a played match with a time on the 12-hour clock is refused" with scenarios {
  command = each("check", "plan", "plan --json")
  (slip, named) = each(
    (`"ended_at": "1:40"`, "01:40"),
    (`"injuries": [{"child": "Ben", "from": "04:59"}]`, "04:59"),
    (`"absences": [{"child": "Cy", "until": "1:25"}]`, "01:25"),
  )
  expect_result(command, afternoon(slip), refusal("13:00", "{named} {too_early}"))
}

test "plan names the next match's earliest time on the 12-hour clock" with scenarios {
  slips = `"arrivals": [{"child": "Cy", "at": "3:15"}],`
    + `"stoppages": [{"from": "3:05", "until": "3:08"}]`
  expect_result("plan", afternoon("", slips), refusal("15:00", "03:05 {too_early}"))
}

test "check accepts just 8 hours before, time away from 00:00, and a slip in next" with scenarios {
  played = `"injuries": [{"child": "Ben", "from": "05:00", "until": "13:10"}],`
    + `"absences": [{"child": "Cy", "from": "00:00", "until": "13:25"}]`
  next = `"arrivals": [{"child": "Cy", "at": "3:15"}]`
  expected = """
    2027-03-06 13:00, 40 minutes of play
    Child  Available  Played  In goal  Credited  Owed  Short
    Ana           40      40       40        20    20      -  20 minutes too long in goal
    Ben           30      30        0        30    15      -
    Cy            20       0        0         0    10     10

    Season
    Child  Available  Played  In goal  Credited  Behind
    Ana           40      40       40        20       -
    Ben           30      30        0        30       -
    Cy            20       0        0         0      10

    """
  expect_result("check", afternoon(played, next), CommandResult { stdout: expected })
}

// ---- A child who is away, and on the team sheet ----

test "a keeper who is away while another child plays is refused" with scenarios {
  command = each("check", "plan")
  (slip, problem) = each(
    (`"injuries": [{"child": "Ana", "from": "13:05"}]`, "Ana is in goal at 13:05"),
    (`"absences": [{"child": "Ana"}]`, "Ana is in goal at 13:00"),
    (
      `"injuries": [{"child": "Ana", "from": "13:21"}],`
        + `"substitutions": [{"at": "13:26", "off": ["Ana"], "on": ["Cy"], "keeper": "Ben"}]`,
      "Ana is in goal at 13:25",
    ),
    (
      `"arrivals": [{"child": "Cy", "at": "13:15"}],`
        + `"substitutions": [{"at": "13:10", "off": ["Ana"], "on": ["Cy"], "keeper": "Cy"}]`,
      "Cy is in goal at 13:10",
    ),
  )
  expect_result(command, afternoon(slip), refusal("13:00", "{problem}, but isn't available"))
}

test "an injured keeper's successor may be named as play resumes" with scenarios {
  played = `"injuries": [{"child": "Ana", "from": "13:05"}],`
    + `"stoppages": [{"from": "13:05", "until": "13:08"}],`
    + `"substitutions": [{"at": "13:08", "off": ["Ana"], "on": ["Cy"], "keeper": "Ben"}]`
  expected = """
    2027-03-06 13:00, 40 minutes of play
    Child  Available  Played  In goal  Credited  Owed  Short
    Ana            5       5        5       2.5   2.5      -
    Ben           40      40       35      22.5    20      -  15 minutes too long in goal
    Cy            40      35        0        35    20      -

    Season
    Child  Available  Played  In goal  Credited  Behind
    Ana            5       5        5       2.5       -
    Ben           40      40       35      22.5       -
    Cy            40      35        0        35       -

    """
  expect_result("check", afternoon(played), CommandResult { stdout: expected })
}

test "a substitution that brings on a child who is away is refused" with scenarios {
  command = each("check", "plan", "day")
  expect_result(
    command,
    case_file("no_until.json"),
    refusal("09:00", "Ben comes on at 09:10, but isn't available"),
  )
}

test "a child may start or stay on while away, and come on if they're back as play resumes"
    with scenarios {
  expect_case("check", "back_at_half_time")
}

// ---- Time away that reaches a later match ----

test "a match is refused if an earlier one has a child away who is available in it" with scenarios {
  (command, input, away) = each(
    ("day", "still_injured.json", "Ben away until 15:00"),
    ("plan", "still_injured.json", "Ben away until 15:00"),
    ("check", "yet_to_arrive.json", "Cy away until 11:01"),
  )
  expect_result(
    command,
    case_file(input),
    refusal("11:00", "an earlier match has {away}, so list that here too"),
  )
}

test "planning refuses a played match for time away in an earlier one that is called off"
    with scenarios {
  message = "an earlier match has Ben away until 10:05, so list that here too"
  expect_result("plan", case_file("injured_when_called_off.json"), refusal("10:00", message))
}

test "check accepts time away that is over, has no end, is listed again or only reaches next"
    with scenarios {
  expect_case("check", "back_in_time")
}

test "time away needn't be listed again for a child who has left the team" with scenarios {
  expect_case("check", "injured_after_leaving")
}

test "a child may be picked before their time away begins, or after an arrival at 24:00"
    with scenarios {
  expect_case("day", "away_later")
}

// ---- One keeper a period ----

test "keeper_per_period gives each period of a plan one keeper, and check ignores it"
    with scenarios {
  (command, name) = each(
    ("plan", "keeper_each_half"),
    ("plan", "keeper_each_spell"),
    ("plan", "long_periods"),
    ("plan", "keeper_through_stoppage"),
    ("day", "keeper_each_match"),
    ("plan --json", "one_a_side"),
    ("check", "keeper_changed_by_hand"),
  )
  expect_case(command, name)
}

test "a plan keeps an injured keeper's successor in goal, and says how far over the limit"
    with scenarios {
  expect_case("plan", "keeper_injured")
}

test "keeper_per_period has to be true or false" with scenarios {
  command = each("check", "plan", "day")
  value = each(`"yes"`, `"true"`, "1", "null", "[]")
  problem = if value == "null" { "is null" } else { "must be true or false" }
  input = example_with(`"goal_limit"`, "\"keeper_per_period\": {value}, \"goal_limit\"")
  expect_result(command, input, CommandResult {
    exit_code: 1,
    stderr: "fair-minutes: \"policy.keeper_per_period\": {problem}\n",
  })
}

// ---- Limits with dates ----

test "a child's own limit applies only between its dates" with scenarios {
  (command, name) = each(("check", "dated_limits"), ("plan", "limit_begins"))
  expect_case(command, name)
}

test "the day's table has what is left of that day's limits" {
  team = season.read(case_file("limit_begins.json"))
  expect plan_day(team, DayOptions { json: false }).contains("""
    Child  10:00  Total  Left
    Ana       10     10     0
    Ben       20     20     -

    """)
}
