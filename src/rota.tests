import ./report { Standing }

const pairs = Policy { team_size: 2, guarantee_percent: 50 }

// A child for `rota_for`. `there` has a character for each spell, which is "-" if they're away.
data Given { there: Text = "xxxx", behind: Int = 0, allowance: Int = 40 }

// Returns a row for each child, with G for a spell in goal, O for outfield and - for the bench.
// Each spell is 10 minutes long, and each period has two.
fn rota_for(policy: Policy, children: [Given]) -> List<Text> {
  entrants = children.map(child => {
    standing = Standing { behind: guarantee.Minutes.units(child.behind * 100) }
    Entrant { standing, allowance: child.allowance, available: [child.there.count("x") * 10] }
  })

  spells = List.filled_by(children[0].there.size, spell => {
    Spell {
      in_match: 0,
      minutes: 10,
      starts_period: spell % 2 == 0,
      present: children.map(child => if child.there[spell] == 'x' { 10 } else { 0 }),
    }
  })

  roles = choose(policy, entrants, spells)
  List.filled_by(children.size, child => roles.map(spell => letter(spell[child])).join(""))
}

table letter(role: Role) -> Str {
  :bench    => "-"
  :outfield => "O"
  :goal     => "G"
}

fn spells_played(rows: [Text]) -> List<Int> { rows.map(row => row.count("O") + row.count("G")) }

test "equal children get equal time, and equal time in goal" {
  rows = rota_for(pairs, List.filled(4, Given {}))
  expect rows.all(row => row.count("O") == 1 and row.count("G") == 1)
}

test "spare time goes to whoever is furthest behind" {
  rows = rota_for(pairs, [Given { behind: 5 }, Given {}, Given { behind: 30 }])
  expect spells_played(rows) == [2, 2, 4]
}

test "an old shortfall isn't made up by causing a new one" {
  rows = rota_for(pairs, [Given {}, Given {}, Given {}, Given { behind: 90 }])
  expect spells_played(rows) == [2, 2, 2, 2]
}

test "with too many children, those who are behind come first, but nobody is left out" {
  rows = rota_for(pairs, [Given {}, Given {}] + List.filled(3, Given { behind: 90 }))
  expect spells_played(rows) == [1, 1, 2, 2, 2]
}

test "a child is only given spells that they can finish" {
  late = Given { there: "--xx", behind: 90 }
  tired = Given { allowance: 15, behind: 90 }
  rows = rota_for(pairs, [late, tired, Given {}, Given {}])
  expect rows[0].starts_with("--") and spells_played(rows)[1] == 1
}

test "a squad that is too small all play" { expect rota_for(pairs, [Given {}]) == ["GGGG"] }

test "with one keeper a period, the goal goes to children who can finish it" {
  policy = Policy { ..pairs, goal_limit: 10, keeper_per_period: true }
  rows = rota_for(policy, [
    Given { there: "x-xx" },
    Given { there: "xx-x" },
    Given { allowance: 15 },
    Given { there: "-xx-" },
  ])
  expect rows[0].ends_with("GG") and rows[1].starts_with("GG")
  expect rows.sum(row => row.count("G")) == 4
}

// A small match, drawn at random, with spells of unequal length and every kind of limit.
fn small_rota(edit rng: random.Rng) -> Rota {
  children = rng.between(3, 4)
  policy = Policy {
    team_size: rng.between(1, 3),
    guarantee_percent: [25, 50, 50, 75][rng.below(4)],
    goal_credit_percent: [0, 50, 100][rng.below(3)],
    goal_limit: if rng.chance(0.5) { 20 } else { none },
  }

  spells = List.filled_by(rng.between(2, 4), _ => {
    minutes = rng.between(8, 14)
    present: List<Size> =
      List.filled_by(children, _ => if rng.chance(0.8) { minutes } else { rng.below(minutes) })
    Spell { in_match: 0, minutes, starts_period: true, present }
  })

  entrants = List.filled_by(children, child => {
    behind = guarantee.Minutes.units(max(rng.between(-20, 30), 0) * 100)
    allowance = if rng.chance(0.7) { 60 } else { rng.below(40) }
    Entrant {
      standing: Standing { behind },
      allowance,
      available: [spells.sum(spell => spell.present[child])],
    }
  })

  var rota = Rota.all_on_bench(policy, entrants, spells)
  for spell in 0..spells.size { rota.fill(spell) }
  rota
}

// Tries every way of handing out each spell's roles, from this spell and this child on.
fn Rota.least_total(edit self, spell: Int, child: Int) -> Cost {
  if spell == @spells.size { return @total }
  if child == @entrants.size { return @least_total(spell + 1, 0) }
  var least = @least_total(spell, child + 1), tried: List<Role> = [@roles[spell][child]]
  for other in child + 1..@entrants.size {
    if tried.has(@roles[spell][other]) { continue }
    tried.push(@roles[spell][other])
    @exchange(spell, child, other)
    least = min(least, @least_total(spell, child + 1))
    @exchange(spell, child, other)
  }

  least
}

// The search isn't sure to find the best, so these are a fixed sample, and not generated.
test "the search finds the best of all rotas for 500 small matches" {
  set_time_limit(120s)
  var rng = random.new(7)
  for _ in 0..500 {
    var rota = small_rota(edit rng)
    expect search(rota, default_effort).total == rota.least_total(0, 0)
  }
}

test "a search that runs out of steps leaves a rota that is no worse" (seed: u32, effort: u8) {
  var rng = random.new(seed)
  first = small_rota(edit rng)
  found = search(first, effort)
  expect found.total <= first.total
  expect found.roles.all(roles => roles.count(role => role == :goal) == 1)
  expect found.roles.all(roles => roles.count(role => role != :bench) == first.policy.team_size)
}
