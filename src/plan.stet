// Drafts the substitutions for the season's next match.
import time
import ./clock { Time }
import ./cost { Entrant }
import ./draft { Allowances }
import ./fixture { Fixture }
import ./lineup { Frame, Lineup }
import ./problem { BadMatch }
import ./report { MatchReport, Report }
import ./rota { Role, Spell }
import ./season { Child, Season }
import ./sheet { Substitution, TeamSheet }
import ./timeline { Tick }

// There is a frame for each tick. `after` is the season if the plan is followed, so its last match
// is the planned one.
pub data Plan { ticks: List<Tick>, frames: List<Frame>, before: Report, after: Report }

// A substitution, and the lineup that it makes.
pub data Change { substitution: Substitution, lineup: Lineup, is_at_break: Bool }

pub fn for_match(season: Season, fixture: Fixture) -> Plan fails BadMatch {
  before = report.check(season)
  play = {
    before.check_can_follow(season, fixture)
    timeline.of(fixture)
  } catch problem {
    fail report.blame(fixture, problem)
  }

  allowances = allowances_on(fixture.date, season, before)
  wanted = wanted_lineups(season, before, fixture, play.ticks, allowances)
  frames = draft.frames(fixture, play.ticks, season.policy.team_size, allowances, wanted)
  var after = copy before
  after.add(season, fixture, play, frames)
  Plan { ticks: play.ticks, frames, before, after }
}

// Those who are furthest behind come first.
fn allowances_on(date: time.Date, season: Season, before: Report) -> Allowances {
  squad = season.squad(date).sorted_by(child => -before.standings[child.name].behind)
  Map.of(squad, child => (child.name, before.allowance(season.policy, child, date)))
}

// Asks the rota for a lineup for each break.
fn wanted_lineups(
  season: Season,
  before: Report,
  fixture: Fixture,
  ticks: [Tick],
  allowances: Allowances,
) -> Map<Int, Lineup> {
  names = allowances.keys()
  spell_ticks = split_at_breaks(ticks)
  spells = spell_ticks.map(part => {
    Spell {
      minutes: part.size,
      present: names.map(child => minutes_available(child, fixture, part)),
    }
  })

  entrants = names.map(child => {
    available = minutes_available(child, fixture, ticks)
    Entrant { standing: before.standings[child], allowance: allowances[child], available }
  })

  var wanted = Map<Int, Lineup>()
  for spell, roles in rota.choose(season.policy, entrants, spells) {
    wanted[spell_ticks[spell][0].minute] = lineup_of(names, roles)
  }

  wanted
}

fn split_at_breaks(ticks: [Tick]) -> List<List<Tick>> {
  var parts = List<List<Tick>>()
  for tick in ticks {
    if tick.is_break { parts.push([]) }
    edit part = parts.last() else panic("play begins with a break")
    part.push(tick)
  }

  parts
}

fn minutes_available(child: Str, fixture: Fixture, ticks: [Tick]) -> Size {
  ticks.count(tick => fixture.is_available(child, tick.minute))
}

fn lineup_of(names: [Text], roles: [Role]) -> Lineup {
  var lineup = Lineup { players: [], keeper: none }
  for child, role in roles {
    if role != :bench { lineup.players.push(names[child]) }
    if role == :goal { lineup.keeper = names[child] }
  }

  lineup
}

// Each child's minutes in the planned match.
pub fn Plan.outcome(self) -> MatchReport {
  @after.matches.last() else panic("the planned match was added")
}

// The first change puts the starters on. There are none if the match has no minutes of play.
pub fn Plan.changes(self) -> List<Change> {
  var changes = List<Change>(), previous = Lineup { players: [], keeper: none }
  for at, frame in @frames {
    substitution = Substitution.between(previous, frame.lineup, Time { minute: frame.minute })
    if at == 0 or not substitution.is_empty() {
      changes.push(Change { substitution, lineup: frame.lineup, is_at_break: @ticks[at].is_break })
    }

    previous = frame.lineup
  }

  changes
}

// The plan as a coach would record it after the match.
pub fn Plan.sheet(self) -> TeamSheet {
  changes = @changes()
  first = changes.first() else return TeamSheet { starters: [] }
  TeamSheet {
    starters: first.lineup.players,
    keeper: first.lineup.keeper,
    substitutions: changes[1..].map(change => change.substitution),
  }
}
