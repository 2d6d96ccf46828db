// Plans matches minute by minute, for when a rota leaves gaps. A rota only has whole spells, so it
// can't tell who will cover for a child who comes off, or when a daily limit will run out.
import random
import ./clock { Length }
import ./cost { Cost, Duty, Entrant, Outcome }
import ./guarantee { Policy }
import ./spells { Role }

// Minutes of play in which nobody arrives or leaves. Only the first may follow a break.
pub data Stretch {
  in_match: Int,
  minutes: Size,
  is_break: Bool,
  starts_period: Bool,
  is_there: List<Bool>,
}

// Who is asked first to fill an empty place, and who to fill an empty goal. Each list has every
// child once.
data Queues { players: List<Int>, keepers: List<Int> }

// Children and matches are known by their positions.
type Cover {
  policy: Policy,
  matches: Size,
  entrants: List<Entrant>,
  stretches: List<Stretch>,
  queues: List<Queues>,
  queues_used: List<Int>,  // For each stretch, a position in `queues`. Several may share one.
}

// How a day stands, partway through being played.
data Field {
  roles: List<Role>,
  minutes_left: List<Length>,
  duties: List<List<Duty>>,  // By match, and then by child.
  last_keeper: Int? = none,  // In this period, even if the field has since emptied.
}

// Two children trade places in one or both of the queues at that position.
data Swap { at: Int, one: Int, other: Int, in_players: Bool = true, in_keepers: Bool = true }

const restarts = 50
const shuffles_per_restart = 2
const tries_per_child = 40  // For each pair of queues.

// A typical match takes a fraction of a second. This keeps a huge one from taking hours.
const effort = 500_000_000

// Returns each child's role in each minute. `rota` has their roles in each spell.
pub fn choose(
  policy: Policy,
  matches: Size,
  entrants: [Entrant],
  stretches: [Stretch],
  rota: [List<Role>],
) -> List<List<Role>> {
  var cover = Cover {
    policy,
    matches,
    entrants,
    stretches,
    queues: rota.map(Queues.of),
    queues_used: spell_of_each(stretches),
  }

  outcome = cover.outcome()
  has_gaps = outcome.empty_places > 0 or outcome.handovers > 0 or outcome.changes_between_breaks > 0
  if entrants.size > 0 and has_gaps {
    cover = search(cover)
    if matches > 1 or policy.keeper_per_period {
      cover.split_queues()
      cover = search(cover)
    }
  }

  var by_minute = List<List<Role>>()
  _ = cover.play((roles, minutes) => by_minute.grow_by(minutes, copy roles))
  by_minute
}

fn Queues.of(roles: [Role]) -> Queues {
  children = List.filled_by(roles.size, child => Int(child))
  Queues {
    players: children.sorted_by(child => roles[child] == :bench),
    keepers: children.sorted_by(child => roles[child] != :goal),
  }
}

// A spell lasts from one break to the next.
fn spell_of_each(stretches: [Stretch]) -> List<Int> {
  var spells = List<Int>(), spell = -1
  for stretch in stretches {
    if stretch.is_break { spell += 1 }
    spells.push(spell)
  }

  spells
}

// Gives each stretch its own queues, without changing the plan. A queue always prefers the same one
// of two children, but it may be best to start with one, and later call on the other first.
fn Cover.split_queues(edit self) {
  @queues = @queues_used.map(at => @queues[at])
  @queues_used = List.filled_by(@queues.size, at => Int(at))
}

fn Cover.outcome(self) -> Outcome {
  @play((_, _) => {})
}

// Plays the matches by their queues. `hold` is told each set of roles, and how many minutes it
// lasts.
fn Cover.play(self, hold: fn([Role], Size)) -> Outcome {
  var field = Field.new(@entrants, @matches), outcome = Outcome {}
  places = min(@policy.team_size, @entrants.size)
  for at, stretch in @stretches {
    if stretch.is_break { field.take_break(@policy, stretch) }
    var elapsed = 0
    while elapsed < stretch.minutes {
      (players, is_changed) = field.fill_places(places, @queues[@queues_used[at]], stretch)
      if is_changed and (elapsed > 0 or not stretch.is_break) {
        outcome.changes_between_breaks += 1
      }

      if @policy.keeper_per_period and field.note_handover() { outcome.handovers += 1 }
      minutes = field.play_on(stretch.in_match, stretch.minutes - elapsed)
      outcome.empty_places += (places - players) * minutes
      hold(field.roles, minutes)
      elapsed += minutes
    }
  }

  for child, entrant in @entrants {
    outcome.cost = outcome.cost.plus(cost.of(@policy, entrant, at => field.duties[at][child]))
  }

  outcome
}

fn Field.new(entrants: [Entrant], matches: Size) -> Field {
  Field {
    roles: List.filled(entrants.size, Role.bench),
    minutes_left: entrants.map(entrant => entrant.allowance),
    duties: List.filled_by(matches, _ => List.filled(entrants.size, Duty {})),
  }
}

// Everyone comes off before that stretch, apart from a keeper who has to finish the period.
fn Field.take_break(edit self, policy: Policy, stretch: Stretch) {
  if stretch.starts_period { @last_keeper = none }
  keeper_stays = policy.keeper_per_period and not stretch.starts_period
  for edit role in @roles {
    if not (keeper_stays and role == :goal) { role = :bench }
  }
}

// Takes off those who can't play, and fills the team and its goal. Returns how many are then
// playing, and whether anyone moved.
fn Field.fill_places(edit self, places: Int, queues: Queues, stretch: Stretch) -> (Int, Bool) {
  var is_changed = false, players = 0
  for child in 0..@roles.size {
    if @roles[child] == :bench { continue }
    if @can_play(child, stretch) {
      players += 1
    } else {
      @roles[child] = :bench
      is_changed = true
    }
  }

  for child in queues.players {
    if players == places { break }
    if @roles[child] != :bench or not @can_play(child, stretch) { continue }
    @roles[child] = :outfield
    players += 1
    is_changed = true
  }

  if not @roles.has(:goal)
      and queues.keepers.first_where(child => @roles[child] != :bench) is some(keeper) {
    @roles[keeper] = :goal
  }

  (players, is_changed)
}

fn Field.can_play(self, child: Int, stretch: Stretch) -> Bool {
  stretch.is_there[child] and @minutes_left[child] > 0
}

// Remembers who is in goal, and returns whether they took it from another in this period.
fn Field.note_handover(edit self) -> Bool {
  keeper = @roles.find(:goal) else return false
  is_handover = @last_keeper is some(last) and last != keeper
  @last_keeper = keeper
  is_handover
}

// Plays for at most that long, or until a player's limit runs out, and returns the minutes.
fn Field.play_on(edit self, in_match: Int, at_most: Size) -> Size {
  var minutes = at_most
  for child, role in @roles {
    if role != :bench { minutes = min(minutes, @minutes_left[child]) }
  }

  for child, role in @roles {
    if role == :bench { continue }
    @minutes_left[child] -= minutes
    edit duty = @duties[in_match][child]
    duty.minutes += minutes
    if role == :goal { duty.in_goal += minutes }
  }

  minutes
}

// Improves the queues, and then again from several shaken copies of the best so far. The seed is
// fixed, so a season always gets the same plan.
fn search(take first: Cover) -> Cover {
  var best = first, rng = random.new(1)

  // The roles can change with each stretch, and whenever a child's daily limit runs out.
  children = best.entrants.size
  steps_per_try = children * (best.stretches.size + children)
  tries = min(tries_per_child * children * best.queues.size, effort / restarts / steps_per_try)
  best.improve(tries, edit rng)

  // A day's matches are also planned one at a time, so the more it has, the less is spent here.
  steps_per_restart = max(tries * steps_per_try, 1)
  for _ in 0..min(restarts, effort / best.matches / steps_per_restart) {
    var trial = copy best
    for _ in 0..shuffles_per_restart {
      edit queues = trial.queues[rng.below(trial.queues.size)]
      rng.shuffle(edit queues.players)
      rng.shuffle(edit queues.keepers)
    }

    trial.improve(tries, edit rng)
    if trial.outcome() <= best.outcome() { best = trial }
  }

  best.trade_days(tries)
  best
}

// A try that makes no difference is kept too, since it may open the way to a gain.
fn Cover.improve(edit self, tries: Int, edit rng: random.Rng) {
  var least = @outcome()
  for _ in 0..tries { @keep_unless_worse(@random_swaps(edit rng), edit least) }
}

// Has pairs of children trade their whole days, for as long as that's a gain. Of two who are
// alike, this gives the better day to the one who is further behind.
fn Cover.trade_days(edit self, tries: Int) {
  var least = @outcome(), tries_left = tries
  loop {
    before = least
    for one in 0..@entrants.size {
      for other in 0..one {
        if tries_left == 0 { return }
        tries_left -= 1
        swaps = List.filled_by(@queues.size, at => Swap { at, one, other })
        @keep_unless_worse(swaps, edit least)
      }
    }

    if least == before { return }
  }
}

// `least` is the outcome of the queues, both before and after.
fn Cover.keep_unless_worse(edit self, swaps: [Swap], edit least: Outcome) {
  for swap in swaps { @apply(swap) }
  outcome = @outcome()
  if outcome <= least {
    least = outcome
  } else {
    for swap in reverse swaps { @apply(swap) }
  }
}

// Each swap shares a child with the one before, so that minutes lost in one spell can be made up in
// another.
fn Cover.random_swaps(self, edit rng: random.Rng) -> List<Swap> {
  var swaps = List<Swap>(), one = rng.below(@entrants.size)
  for _ in 0..rng.between(1, 3) {
    other = rng.below(@entrants.size)
    in_players = rng.chance(0.75)
    in_keepers = not in_players or rng.chance(0.5)
    swaps.push(Swap { at: rng.below(@queues.size), one, other, in_players, in_keepers })
    if rng.chance(0.5) { one = other }
  }

  swaps
}

fn Cover.apply(edit self, swap: Swap) {
  edit queues = @queues[swap.at]
  if swap.in_players { trade(edit queues.players, swap.one, swap.other) }
  if swap.in_keepers { trade(edit queues.keepers, swap.one, swap.other) }
}

fn trade(edit queue: List<Int>, one: Int, other: Int) {
  for edit child in queue {
    if child == one { child = other } else if child == other { child = one }
  }
}
