// Team sheets as a coach might keep them. A careless one is drawn at random, and two repairs make
// it one that can be true. The repairs draw nothing, so that saved seeds keep their seasons.
import random
import ./clock { Time }
import ./fixture { Fixture }
import ./model {
  end_of, entrances_while_away, goal_by_minute, in_time_order, is_keeper, is_on, is_there,
  kickoff_of, minutes_of_play, squad_for,
}
import ./samples { random_sheet }
import ./season { Season }
import ./sheet { Substitution, TeamSheet }

pub fn sheet_by_hand(edit rng: random.Rng, team: Season, fixture: Fixture) -> TeamSheet {
  careless = careless_sheet(edit rng, team, fixture)
  with_substitutes_waiting(team, fixture, with_stand_ins(team, fixture, careless))
}

// Its only possible mistakes are a keeper or a substitute who is away.
pub fn careless_sheet(edit rng: random.Rng, team: Season, fixture: Fixture) -> TeamSheet {
  squad = squad_for(team, fixture)
  random_sheet(edit rng, squad, team.policy.team_size, kickoff_of(fixture), end_of(fixture))
}

// Writes down who was in goal while the keeper was away.
pub fn with_stand_ins(team: Season, fixture: Fixture, sheet: TeamSheet) -> TeamSheet {
  var complete = copy sheet, standing_in: Text? = none
  for goal in goal_by_minute(team, fixture, sheet) {
    if goal.stand_in is none and standing_in is none { continue }
    complete.substitutions.push(Substitution {
      at: goal.at,
      keeper: goal.stand_in else goal.keeper,
    })

    standing_in = goal.stand_in
  }

  complete
}

// Has each substitute wait until they are there, which changes nobody's minutes.
fn with_substitutes_waiting(team: Season, fixture: Fixture, sheet: TeamSheet) -> TeamSheet {
  if entrances_while_away(fixture, sheet).is_empty() { return sheet }
  in_order = in_time_order(sheet)
  var rewritten = TeamSheet { ..sheet, substitutions: [] }, before = copy sheet.starters
  for (minute, _) in minutes_of_play(fixture) {
    after = squad_for(team, fixture).filter(
      name => is_on(in_order, name, minute)
        and (before.has(name) or is_there(fixture, name, minute))
    )
    rewritten.substitutions.push(Substitution {
      at: Time { minute },
      off: before.filter(name => not after.has(name)),
      on: after.filter(name => not before.has(name)),
      keeper: after.first_where(name => is_keeper(in_order, name, minute)) else after.first(),
    })

    before = after
  }

  rewritten
}
