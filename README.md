# Fair Playing Minutes

A library, and a small command, for youth soccer coaches. It checks each child's playing time against
the league's guarantee, and drafts the next match's substitutions so that the children who are
furthest behind catch up.

## The command

    stet release -o out/fair-minutes

    out/fair-minutes check examples/season.json        # minutes and shortfalls
    out/fair-minutes plan examples/season.json         # the next match's substitutions
    out/fair-minutes plan --json examples/season.json  # the same, as an entry for "matches"

A plan begins like this, and goes on to show each child's minutes if it's followed:

    Time   Goal  Outfield       Off       On
    13:00  Eli   Ana, Ben, Flo  -         -
    13:10  Flo   Ana, Ben, Eli  -         -
    13:25  Flo   Cy, Di, Eli    Ana, Ben  Cy, Di
    13:35  Cy    Di, Eli, Flo   -         -

A child is **owed** the league's percentage of the minutes that they were **available**, and is
**credited** with the minutes that they played, with time in goal counted as the league says. They are
**short** by any difference, and stay **behind** until extra minutes in later matches make it up.

A file of `-` is standard input. The exit code is 0 for a report, even one with shortfalls, 1 for a
mistake in the season, 2 for a wrong command line or an unreadable file, and 3 if output was lost.

## The season file

[examples/season.json](examples/season.json) is a whole one. Times are `HH:MM` on the 24-hour clock,
and lengths are whole minutes. A field marked ? may be left out.

| Field | Meaning |
|-|-|
| **policy** | |
| `team_size` | Players on the field, with the goalkeeper |
| `guarantee_percent` | The share of their available minutes that each child is promised |
| `goal_credit_percent`? | How much of a minute in goal counts toward that. The default is 100 |
| `goal_limit`? | The most minutes that a child should be in goal in one match |
| `daily_limit`? | The most minutes that a child may play in one day |
| **children** | A list of `{name, daily_limit?, joined?, left?}`. Of two daily limits, the lower applies |
| **next**?, and each of **matches**? | |
| `date` | Such as `2027-03-06` |
| `periods` | A list of `{start, minutes, breaks?}`. A plan may change players at the start of a period, and at each of `breaks`, which are minutes into it |
| `stoppages`? | A list of `{from, until}`. A stoppage makes its period finish later |
| `running_clock`? | If true, a stoppage's minutes are lost instead |
| `ended_at`? | When the match was cut short |
| `arrivals`? | A list of `{child, at}`, for those who are late |
| `injuries`?, `absences`? | Lists of `{child, from?, until?}`. With neither time, it's the whole match |
| **matches** only | |
| `starters`, `keeper` | Who started, and which of them was in goal |
| `substitutions`? | A list of `{at, off?, on?, keeper?}`. `off` and `on` are lists of names |

## The library

Every module in src/ but main.stet is the library, and does no input or output. A module beside them
can call it like this:

```stet
import ./guarantee { Minutes }
import ./plan { Change }
import ./report
import ./season

pub fn minutes_behind(season_json: [u8], child: Str) -> Minutes? {
  report.check(season.read(season_json)).standings.get(child)?.behind
}

pub fn next_changes(season_json: [u8]) -> List<Change>? {
  team = season.read(season_json)
  plan.for_match(team, try team.next).changes()
}
```

A `Season` can also be built directly. `season.read` fails with a `json.Error`, and `report.check` and
`plan.for_match` with a `problem.BadMatch`.

## What's proved, and what's tested

Proved of every plan that is returned:
- Each minute of play has a lineup. It has no more than the team's size, nobody twice, and exactly one
  goalkeeper unless it's empty. It's short only if everyone in the squad who is available and has
  minutes left that day is on the field.
- Nobody is picked during a stoppage, or while they're unavailable.
- Nobody is picked beyond their own or the league's daily limit, given the minutes found in the day's
  earlier matches.

Proved of the parts, whose joining together is only tested:
- No minute of play is in a stoppage, or after a match was cut short. A team sheet is replayed over
  exactly the minutes of play, and a child's minutes played and available are counted from those in
  which they were available.
- What's owed, credited, short and behind follows the policy exactly, with no rounding. Being available
  for less time never adds to a shortfall for the same minutes played, and missing a match leaves a
  child exactly as far behind as they were.
- Between breaks, a draft never takes off a child who could play on.

Only tested, by examples, and for most of these against a slow model on random seasons:
- Reading the file, finding the minutes of play and the breaks, who is in the squad and available,
  replaying substitutions, and adding up a day's earlier minutes.
- Turning a plan's lineups into substitutions, and printing.
- That a plan favors those who are furthest behind. It comes from a search, which isn't sure to find
  the fairest plan, though it matches an exhaustive one on 500 small matches. The search stops early
  on a huge match, and what's proved still holds then.
