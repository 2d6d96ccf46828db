import ./report { Standing }

const pairs = Policy { team_size: 2, guarantee_percent: 50 }

// A child for `rota_for`. `there` has a character for each spell, which is "-" if they're away.
data Given { there: Text = "xxxx", behind: Int = 0, allowance: Int = 40 }

// Returns a row for each child, with G for a spell in goal, O for outfield and - for the bench.
// Each spell is 10 minutes long.
fn rota_for(policy: Policy, children: [Given]) -> List<Text> {
  entrants = children.map(child => {
    standing = Standing { behind: guarantee.Minutes.units(child.behind * 100) }
    Entrant { standing, allowance: child.allowance, available: child.there.count("x") * 10 }
  })

  spells = List.filled_by(children[0].there.size, spell => {
    Spell {
      minutes: 10,
      present: children.map(child => if child.there[spell] == 'x' { 10 } else { 0 }),
    }
  })

  roles = choose(policy, entrants, spells)
  List.filled_by(children.size, child => roles.map(spell => letter(spell[child])).join(""))
}

table letter(role: Role) -> Str {
  :bench    => "-"
  :outfield => "O"
  :goal     => "G"
}

fn spells_played(rows: [Text]) -> List<Int> { rows.map(row => row.count("O") + row.count("G")) }

test "equal children get equal time, and equal time in goal" {
  rows = rota_for(pairs, List.filled(4, Given {}))
  expect rows.all(row => row.count("O") == 1 and row.count("G") == 1)
}

test "an old shortfall isn't made up by causing a new one" {
  rows = rota_for(pairs, [Given {}, Given {}, Given {}, Given { behind: 90 }])
  expect spells_played(rows) == [2, 2, 2, 2]
}

test "with too many children, those who are behind come first, but nobody is left out" {
  rows = rota_for(pairs, [Given {}, Given {}] + List.filled(3, Given { behind: 90 }))
  expect spells_played(rows) == [1, 1, 2, 2, 2]
}

test "a child is only given spells that they can finish" {
  late = Given { there: "--xx", behind: 90 }
  tired = Given { allowance: 15, behind: 90 }
  rows = rota_for(pairs, [late, tired, Given {}, Given {}])
  expect rows[0].starts_with("--") and spells_played(rows)[1] == 1
}

test "a squad that is too small all play" { expect rota_for(pairs, [Given {}]) == ["GGGG"] }
