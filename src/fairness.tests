// Compares plans for small days with every plan that a coach could make by the rules. The aims
// are written from NOTES.md, and nothing here calls the planner's own cost or its search.
import random
import time
import ./clock { Length, Time }
import ./day
import ./fixture { Arrival, Fixture, Period, TimeAway }
import ./guarantee { Policy }
import ./hand_sheets { sheet_by_hand }
import ./helpers { march, two_halves }
import ./model { daily_limits, is_there, minutes_of_play, period_of }
import ./plan { Plan }
import ./report { Standing }
import ./samples { random_fixture }
import ./season { Child, PlayedMatch, Season }

// A child before the first planned match.
data Player {
  name: Text,
  standing: Standing,
  allowance: Int,
  is_there: List<Bool>,  // For each minute of play that day.
  available: List<Int>,  // For each match.
}

// How far a coach has got through a day of up to three matches. Children are known by their
// positions.
data Progress {
  minutes: Int = 0,
  today: [Int; 4] = [0; 4],
  played: [[Int; 4]; 3] = [[0; 4]; 3],  // By match, and then by child.
  in_goal: [[Int; 4]; 3] = [[0; 4]; 3],
  is_on: [Bool; 4] = [false; 4],
  keeper: Int? = none,
  last_keeper: Int? = none,  // In this period, even if the field has since emptied.
  empty_places: Int = 0,
  handovers: Int = 0,
  changes_between_breaks: Int = 0,
}

// How far a plan misses each aim, from the most important.
data Misses {
  empty_places: Int,
  handovers: Int = 0,
  changes_between_breaks: Int,
  too_long_in_goal: Int = 0,
  left_out: Int = 0,
  shortfall: Int = 0,
  behind: Int = 0,
  uneven: Int = 0,
}

Misses is Ordered

// `ended` is how many matches are over. The last two aims only count once they all are.
fn SmallDay.misses(self, end: Progress, ended: Int) -> Misses {
  policy = @team.policy
  Progress { minutes, empty_places, handovers, changes_between_breaks, .. } = end
  var misses = Misses { empty_places, handovers, changes_between_breaks }
  for child, player in @players {
    standing = player.standing
    var behind = standing.behind.units
    var all_credited = standing.credited.units, all_in_goal: Int = standing.in_goal
    for at in 0..ended {
      (played, in_goal) = (end.played[at][child], end.in_goal[at][child])
      share = player.available[at] * policy.guarantee_percent
      credited = (played - in_goal) * 100 + in_goal * policy.goal_credit_percent
      misses.too_long_in_goal += max(in_goal - (policy.goal_limit else minutes), 0).pow(2)
      if share > 0 and played == 0 { misses.left_out += 1 }
      misses.shortfall += max(share - credited, 0)
      behind = max(behind + min(share, player.allowance * 100) - credited, 0)
      all_credited += credited
      all_in_goal += in_goal
    }

    if ended < @fixtures.size { continue }
    misses.behind += behind.pow(2)
    squares = all_credited.pow(2) + (all_in_goal * 100).pow(2)
    misses.uneven += squares / max(standing.available + player.available.sum(), 1)
  }

  misses
}

// `in_match`, `is_break` and `starts_period` are for each minute of play.
data SmallDay {
  team: Season,
  fixtures: List<Fixture>,
  in_match: List<Int>,
  is_break: List<Bool>,
  starts_period: List<Bool>,
  players: List<Player>,
}

// Three or four children, after a morning match that was kept by hand.
fn small_match(seed: u32) -> SmallDay {
  var rng = random.new(seed), team = small_team(edit rng)
  morning = random_fixture(edit rng, team, 0)
  team.matches.push(PlayedMatch.new(morning, sheet_by_hand(edit rng, team, morning)))
  SmallDay.new(team, [small_fixture(edit rng, team, morning.date)])
}

// The daily limits add up to little more than the minutes that the team needs.
fn tight_match(seed: u32) -> SmallDay {
  var rng = random.new(seed), team = small_team(edit rng)
  fixture = small_fixture(edit rng, team, march(6))
  share = fixture.periods[0].minutes * team.policy.team_size / team.children.size
  for edit child in team.children { child.daily_limit = rng.between(share / 2, share * 2) }
  SmallDay.new(team, [fixture])
}

// Two or three short matches, after one that was kept by hand, that morning or a day before. Most
// daily limits are near the minutes that the team needs, on either side.
fn small_day(seed: u32) -> SmallDay {
  var rng = random.new(seed), team = small_team(edit rng)
  earlier = random_fixture(edit rng, team, 0)
  team.matches.push(PlayedMatch.new(earlier, sheet_by_hand(edit rng, team, earlier)))
  is_same_day = rng.chance(0.3)
  date = if is_same_day { earlier.date } else { march(6) }
  matches = rng.between(2, 3)
  fixtures = List.filled_by(matches, at => {
    spells = rng.between(1, if matches == 2 and at == 0 { 3 } else { 2 })
    fixture_at(edit rng, team, date, (13 + at) * 60, spells)
  })

  needed = fixtures.sum(fixture => fixture.periods[0].minutes) * team.policy.team_size
  share = needed / team.children.size
  standings = report.check(team).standings
  for edit child in team.children {
    used = if is_same_day { standings[child.name].played } else { 0 }
    if rng.chance(0.8) { child.daily_limit = used + rng.between(share / 2, share * 2) }
  }

  SmallDay.new(team, fixtures)
}

// The team has played one match at most.
fn SmallDay.new(take team: Season, take fixtures: List<Fixture>) -> SmallDay {
  var in_match = List<Int>(), is_break = List<Bool>(), starts_period = List<Bool>()
  for index, fixture in fixtures {
    minutes = minutes_of_play(fixture)
    in_match.grow_by(minutes.size, index)
    is_break += List.filled_by(minutes.size, at => at == 0 or minutes[at].1 != minutes[at - 1].1)
    periods = minutes.map(((minute, _)) => period_of(fixture, minute))
    starts_period += List.filled_by(minutes.size, at => at == 0 or periods[at] != periods[at - 1])
  }

  has_played_today = team.matches.any(played => played.fixture.value.date == fixtures[0].date)
  players = report.check(team).standings.map((name, standing) => {
    by_match = fixtures.map(fixture => {
      minutes_of_play(fixture).map(((minute, _)) => is_there(fixture, name, minute))
    })

    used = if has_played_today { standing.played } else { 0 }
    Player {
      name,
      standing,
      allowance: max(daily_limits(team, fixtures[0].date)[name] - used, 0),
      is_there: by_match.flat_map(minutes => minutes),
      available: by_match.map(minutes => Int(minutes.count(is_present => is_present))),
    }
  })

  SmallDay { team, fixtures, in_match, is_break, starts_period, players }
}

// The same day with one keeper a period. Some breaks become intervals, which take no time.
fn SmallDay.with_keeper_per_period(self, seed: u32) -> SmallDay {
  var rng = random.new(~seed), team = copy @team, fixtures = copy @fixtures
  team.policy.keeper_per_period = true
  for edit fixture in fixtures {
    whole = copy fixture.periods[0]
    starts = whole.breaks.filter(offset => offset == 0 or rng.chance(0.35))
    fixture.periods = List.filled_by(starts.size, at => {
      (from, until) = (starts[at], starts.get(at + 1) else whole.minutes)
      Period {
        start: Time { minute: whole.start.minute + from },
        minutes: until - from,
        breaks: whole.breaks.filter(offset => from < offset < until).map(offset => offset - from),
      }
    })
  }

  SmallDay.new(team, fixtures)
}

fn small_team(edit rng: random.Rng) -> Season {
  policy = Policy {
    team_size: rng.between(1, 3),
    guarantee_percent: [25, 50, 50, 75][rng.below(4)],
    goal_credit_percent: [0, 50, 100][rng.below(3)],
    goal_limit: if rng.chance(0.5) { rng.between(5, 20) } else { none },
  }

  children = List.filled_by(rng.between(3, 4), number => {
    Child {
      name: "child {number}",
      daily_limit: if rng.chance(0.3) { rng.below(50) } else { none },
    }
  })

  Season { policy, children }
}

fn small_fixture(edit rng: random.Rng, team: Season, date: time.Date) -> Fixture {
  spells = rng.between(2, 4)
  fixture_at(edit rng, team, date, 13 * 60, spells)
}

// Its spells are of unequal length, and any child may be late, injured or absent.
fn fixture_at(
  edit rng: random.Rng,
  team: Season,
  date: time.Date,
  kickoff: Int,
  spells: Int,
) -> Fixture {
  var minutes = 0, breaks = List<Length>()
  for _ in 0..spells {
    breaks.push(minutes)
    minutes += rng.between(4, 14)
  }

  var fixture = Fixture {
    date,
    periods: [Period { start: Time { minute: kickoff }, minutes, breaks }],
  }

  for child in team.children {
    from = Time { minute: kickoff + rng.below(minutes) }
    away = TimeAway { child: child.name, from, until: Time { minute: from.minute + rng.below(20) } }
    if rng.chance(0.2) {
      fixture.arrivals.push(Arrival { child: child.name, at: from })
    }

    if rng.chance(0.2) { fixture.injuries.push(away) }
    if rng.chance(0.05) { fixture.absences.push(TimeAway { child: child.name }) }
  }

  fixture
}

// Tries every team and keeper that the rules allow in the next minute, and goes on from each.
fn SmallDay.find_best(self, now: Progress, edit best: Misses) {
  if (now.empty_places, now.handovers, now.changes_between_breaks)
      > (best.empty_places, best.handovers, best.changes_between_breaks) {
    return
  }

  if now.minutes == @is_break.size {
    best = min(best, @misses(now, @fixtures.size))
    return
  }

  ended = @in_match[now.minutes]
  if ended > 0 and @is_break[now.minutes] and @misses(now, ended) > best { return }

  // Between breaks, those who can play on do, and so does the keeper.
  var is_ready = [false; 4], must_stay = [false; 4]
  for child, player in @players {
    is_ready[child] = player.is_there[now.minutes] and now.today[child] < player.allowance
    must_stay[child] = is_ready[child] and now.is_on[child] and not @is_break[now.minutes]
  }

  // With one keeper a period, the keeper plays on at its breaks too.
  if @team.policy.keeper_per_period
      and not @starts_period[now.minutes]
      and now.keeper is some(keeper) {
    must_stay[keeper] = is_ready[keeper]
  }

  size = min(is_ready.count(ready => ready), @team.policy.team_size)
  for is_on in all_teams {
    if is_on.count(on => on) != size { continue }
    if not is_within(must_stay, is_on) or not is_within(is_on, is_ready) { continue }
    if size == 0 { @find_best(@after_minute(now, is_on, none), edit best) }
    for keeper in 0..4 {
      if now.keeper is some(before) and must_stay[before] and keeper != before { continue }
      if is_on[keeper] { @find_best(@after_minute(now, is_on, keeper), edit best) }
    }
  }
}

const all_teams: List<[Bool; 4]> =
  List.filled_by(16, bits => [(bits & 1) > 0, (bits & 2) > 0, (bits & 4) > 0, (bits & 8) > 0])

fn is_within(part: [Bool; 4], whole: [Bool; 4]) -> Bool {
  [0, 1, 2, 3].all(child => whole[child] or not part[child])
}

fn SmallDay.after_minute(self, now: Progress, is_on: [Bool; 4], keeper: Int?) -> Progress {
  var after = Progress { ..now, minutes: now.minutes + 1, is_on, keeper }
  after.empty_places += @team.policy.team_size - is_on.count(on => on)
  if is_on != now.is_on and not @is_break[now.minutes] { after.changes_between_breaks += 1 }
  at = @in_match[now.minutes]
  for child, on in is_on {
    if not on { continue }
    after.today[child] += 1
    after.played[at][child] += 1
  }

  if @starts_period[now.minutes] { after.last_keeper = none }
  if keeper is some(child) {
    after.in_goal[at][child] += 1
    is_new = after.last_keeper is some(last) and last != child
    if @team.policy.keeper_per_period and is_new { after.handovers += 1 }
    after.last_keeper = child
  }

  after
}

fn SmallDay.plans(self) -> List<Plan> { day.for_matches(@team, @fixtures[0], @fixtures[1..]).plans }

// Plans each match by itself, and records it as played before going on.
fn SmallDay.plans_one_at_a_time(self) -> List<Plan> {
  var team = copy @team, plans = List<Plan>()
  for fixture in @fixtures {
    drafted = plan.for_match(team, fixture)
    team.matches.push(drafted.entry())
    plans.push(drafted)
  }

  plans
}

fn SmallDay.misses_of(self, plans: [Plan]) -> Misses {
  var now = Progress {}
  for frame in plans.flat_map(drafted => drafted.frames) {
    var is_on = [false; 4]
    for child, player in @players { is_on[child] = frame.lineup.players.has(player.name) }
    keeper = @players.find_where(player => player.name == frame.lineup.keeper)
    now = @after_minute(now, is_on, keeper)
  }

  @misses(now, @fixtures.size)
}

fn expect_best_plan(small: SmallDay) {
  var best = Misses { empty_places: Int.max_value(), changes_between_breaks: 0 }
  small.find_best(Progress {}, edit best)
  expect small.misses_of(small.plans()) == best
}

// The search isn't sure to find the best, so these are fixed samples, and not generated.
test "a plan meets the aims as well as any can, for 1,000 small matches" {
  set_time_limit(120s)
  for seed in 0..1000 { expect_best_plan(small_match(u32(seed))) }
}

test "a plan meets the aims as well as any can, for 500 matches in which daily limits run out" {
  set_time_limit(120s)
  for seed in 0..500 { expect_best_plan(tight_match(u32(seed))) }
}

test "a plan is the best when a child's daily limit runs out at a break, and leaves the team short" {
  expect_best_plan(small_match(each(785, 2211, 5137, 8769, 8837, 9090)))
}

test "a day's plan meets the aims as well as any can, for 300 small days" {
  set_time_limit(960s)
  for seed in 0..300 { expect_best_plan(small_day(u32(seed))) }
}

test "a day's best plan is found when that takes many restarts" {
  set_time_limit(120s)
  expect_best_plan(small_day(each(686, 699, 3043)))
}

test "a day's best plan is found when it needs more than one queue between two breaks" {
  set_time_limit(120s)
  expect_best_plan(small_day(each(568, 842, 1034, 1732, 1841)))
}

test "with one keeper a period, a plan is the best of such plans, for 1,500 small matches" {
  set_time_limit(480s)
  for seed in 0..u32(1000) {
    expect_best_plan(small_match(seed).with_keeper_per_period(seed))
  }

  for seed in 0..u32(500) {
    expect_best_plan(tight_match(seed).with_keeper_per_period(seed))
  }
}

test "with one keeper a period, the best plan is found when it needs several queues in a spell" {
  expect_best_plan(small_match(9741).with_keeper_per_period(9741))
}

test "with one keeper a period, a day's plan is the best of such plans, for 300 small days" {
  set_time_limit(960s)
  for seed in 0..u32(300) {
    expect_best_plan(small_day(seed).with_keeper_per_period(seed))
  }
}

test "a day's plan is never worse than planning and playing its matches one at a time" (seed: u32) {
  set_time_limit(240s)
  small = each(small_day(seed), small_day(seed).with_keeper_per_period(seed))
  expect small.misses_of(small.plans()) <= small.misses_of(small.plans_one_at_a_time())
}

test "with no later matches, a day's plan is the match's own" (seed: u32) {
  set_time_limit(120s)
  small = each(small_match(seed), tight_match(seed))
  expect small.plans() == small.plans_one_at_a_time()
}

// Each child's minutes when a coach picks a full team at random at each break, and replaces those
// who reach a limit. Returns none if that coach runs out of children.
fn minutes_at_random(
  edit rng: random.Rng,
  fixture: Fixture,
  size: Int,
  limits: [Int],
) -> List<Int>? {
  children = List.filled_by(limits.size, child => Int(child))
  var played = limits.map(_ => 0), on = List<Int>(), last_breaks = 0
  for (_, breaks) in minutes_of_play(fixture) {
    on.retain(child => breaks == last_breaks and played[child] < limits[child])
    bench = children.filter(child => not on.has(child) and played[child] < limits[child])
    if on.size + bench.size < size { return none }
    on += rng.sample(bench, size - on.size)
    for child in on { played[child] += 1 }
    last_breaks = breaks
  }

  played
}

test "a team of seven is kept full when its limits are just the minutes of a known plan" {
  set_time_limit(120s)
  var rng = random.new(1), compared = 0
  while compared < 20 {
    limits = List.filled_by(rng.between(8, 12), _ => rng.between(10, 60))
    played = minutes_at_random(edit rng, two_halves(), 7, limits) else continue
    children = List.filled_by(played.size, child => {
      Child { name: "child {child}", daily_limit: Length(played[child]) }
    })

    team = Season { policy: Policy { team_size: 7, guarantee_percent: 50 }, children }
    expect plan.for_match(team, two_halves()).frames.all(frame => frame.lineup.players.size == 7)
    compared += 1
  }
}
