# Fair Playing Minutes

Fair Playing Minutes is for youth soccer coaches whose league promises every child a share of each match.
You keep the season in one file. The program tells you who has had less than their share, and drafts the
substitutions for the next match, or for a whole tournament day, so that those furthest behind catch up.

It's proved that a plan never picks a child while they are listed as away, and never takes their recorded
minutes over a daily limit. It's also proved to have a full team, with one goalkeeper, whenever enough
children are there with minutes left. That it shares the time out fairly is only tested, and a plan isn't
always the best possible.

A coach needs this page as far as [Known limits](#known-limits). The rest is
[for programmers](#for-programmers), and says in full what's proved and what's tested.

## A first season

Build the command once, from this folder, with the Stet toolchain. It takes a few minutes, because it runs
the proofs and the tests.

    stet release -o out/fair-minutes

### 1. Write the season down

This is [examples/tournament.json](examples/tournament.json), which you can copy for your own team. Six
children play four a side. The league promises each of them half of every match, allows them 60 minutes a
day, and wants one keeper for each half. They played one match last week, and have two today, in which
players may also be changed 10 minutes into each half.

```json
{
  "policy": {"team_size": 4, "guarantee_percent": 50, "daily_limit": 60, "keeper_per_period": true},
  "children": [
    {"name": "Ana"}, {"name": "Ben"}, {"name": "Cy"},
    {"name": "Di"}, {"name": "Eli"}, {"name": "Flo"}
  ],
  "matches": [
    {
      "date": "2027-02-27",
      "periods": [{"start": "10:00", "minutes": 20}, {"start": "10:25", "minutes": 20}],
      "arrivals": [{"child": "Flo", "at": "10:15"}],
      "starters": ["Ana", "Ben", "Cy", "Di"],
      "keeper": "Ben",
      "substitutions": [
        {"at": "10:25", "off": ["Cy"], "on": ["Flo"], "keeper": "Di"},
        {"at": "10:40", "off": ["Ben"], "on": ["Eli"]}
      ]
    }
  ],
  "next": {
    "date": "2027-03-06",
    "periods": [
      {"start": "09:00", "minutes": 20, "breaks": [10]},
      {"start": "09:25", "minutes": 20, "breaks": [10]}
    ]
  },
  "later": [
    {
      "date": "2027-03-06",
      "periods": [
        {"start": "11:00", "minutes": 20, "breaks": [10]},
        {"start": "11:25", "minutes": 20, "breaks": [10]}
      ]
    }
  ]
}
```

### 2. Check who is behind

`check` prints a table for each match that has been played, and one for the season.

```
$ out/fair-minutes check examples/tournament.json
2027-02-27 10:00, 40 minutes of play
Child  Available  Played  In goal  Credited  Owed  Short
Ana           40      40        0        40    20      -
Ben           40      35       20        35    20      -
Cy            40      20        0        20    20      -
Di            40      40       20        40    20      -
Eli           40       5        0         5    20     15
Flo           25      20        0        20  12.5      -

Season
Child  Available  Played  In goal  Credited  Behind
Ana           40      40        0        40       -
Ben           40      35       20        35       -
Cy            40      20        0        20       -
Di            40      40       20        40       -
Eli           40       5        0         5      15
Flo           25      20        0        20       -
```

- A child is **available** in each minute of play unless they are late, injured or absent.
- They are **credited** with the minutes that they played, with time in goal counted as the league says.
- They are **owed** the league's percentage of their available minutes, but never more than was left of
  their daily limit at the kickoff. Flo came 15 minutes late, so she was owed half of 25.
- They are **short** if they are credited with less than they are owed, and stay **behind** until extra
  minutes in later matches make it up. Eli played 5 minutes and was owed 20, so he is 15 behind.

### 3. Plan the day

`day` plans the `next` match and any `later` ones together, and tries not to spend a child's daily limit
before a match that needs it. For each match, it prints the lineups and then the minutes that they give.

```
$ out/fair-minutes day examples/tournament.json
Plan
Time   Goal  Outfield       Off       On
09:00  Cy    Ana, Eli, Flo  -         -
09:10  Cy    Ben, Di, Eli   Ana, Flo  Ben, Di
09:25  Eli   Ben, Cy, Di    -         -
09:35  Eli   Ana, Cy, Flo   Ben, Di   Ana, Flo

2027-03-06 09:00, 40 minutes of play
Child  Available  Played  In goal  Credited  Owed  Short
Ana           40      20        0        20    20      -
Ben           40      20        0        20    20      -
Cy            40      40       20        40    20      -
Di            40      20        0        20    20      -
Eli           40      40       20        40    20      -
Flo           40      20        0        20    20      -

Plan
Time   Goal  Outfield       Off       On
11:00  Ana   Ben, Eli, Flo  -         -
11:10  Ana   Ben, Di, Eli   Flo       Di
11:25  Flo   Ben, Cy, Di    Ana, Eli  Cy, Flo
11:35  Flo   Ana, Cy, Di    Ben       Ana

2027-03-06 11:00, 40 minutes of play
Child  Available  Played  In goal  Credited  Owed  Short
Ana           40      30       20        30    20      -
Ben           40      30        0        30    20      -
Cy            40      20        0        20    20      -
Di            40      30        0        30    20      -
Eli           40      20        0        20    20      -
Flo           40      30       20        30    20      -

Day, if the plan is followed
Child  09:00  11:00  Total  Left
Ana       20     30     50    10
Ben       20     30     50    10
Cy        40     20     60     0
Di        20     30     50    10
Eli       40     20     60     0
Flo       20     30     50    10

Season, if the plan is followed
Child  Available  Played  In goal  Credited  Behind
Ana          120      90       20        90       -
Ben          120      85       20        85       -
Cy           120      80       20        80       -
Di           120      90       20        90       -
Eli          120      65       20        65       -
Flo          105      70       20        70       -
```

Each row of a plan says who plays from that time on. Eli plays all of the first match, which makes up his
15 minutes, and still has his share of the second. The Day table shows what is **left** of each daily limit.

### 4. Record a match once it's played

The quickest way to record a match is to start from its plan. This prints the next match's plan in the form
that the season file uses:

    out/fair-minutes plan --json examples/tournament.json

Add what it prints to the list of `matches`, after a comma, and correct it to what really happened. Empty
lists can be left out. Suppose that Cy was hurt at 09:30, so that Ana came on early and Ben stayed on:

```json
{
  "date": "2027-03-06",
  "periods": [
    {"start": "09:00", "minutes": 20, "breaks": [10]},
    {"start": "09:25", "minutes": 20, "breaks": [10]}
  ],
  "injuries": [{"child": "Cy", "from": "09:30"}],
  "starters": ["Eli", "Ana", "Cy", "Flo"],
  "keeper": "Cy",
  "substitutions": [
    {"at": "09:10", "off": ["Ana", "Flo"], "on": ["Ben", "Di"]},
    {"at": "09:25", "keeper": "Eli"},
    {"at": "09:30", "off": ["Cy"], "on": ["Ana"]},
    {"at": "09:35", "off": ["Di"], "on": ["Flo"]}
  ]
}
```

Then move the 11:00 match from `later` to `next`, in place of the one that was played. Cy has to rest until
its second half, so add `"injuries": [{"child": "Cy", "until": "11:25"}]` to it. The file is now
[examples/tournament_recorded.json](examples/tournament_recorded.json). `check` reports the new match, and
`plan` drafts the next one from the minutes that were really played:

```
$ out/fair-minutes plan examples/tournament_recorded.json
Plan
Time   Goal  Outfield      Off      On
11:00  Flo   Ben, Di, Eli  -        -
11:25  Ana   Ben, Cy, Flo  Di, Eli  Ana, Cy
11:35  Ana   Cy, Di, Flo   Ben      Di
...
```

## The commands

| Command | What it prints |
|-|-|
| `check FILE` | Each child's minutes and shortfalls, for each played match and for the season |
| `day FILE` | The plans for the next match and the later ones, in order of kickoff, and the day's minutes |
| `plan FILE` | The next match's part of that day's plan |
| `plan --json FILE` | The next match's plan, as an entry for `matches` |
| `day --json FILE` | All of the day's plans, as a list of such entries |

A file of `-` is standard input. The exit code is 0 for a report, even one with shortfalls, 1 for a
mistake in the season, 2 for a wrong command line or an unreadable file, and 3 if output was lost.

## The season file

Times are `HH:MM` on the 24-hour clock, and lengths are whole minutes. A field marked ? may be left out.
[examples/season.json](examples/season.json) shows a stoppage, and a policy on time in goal.

| Field | Meaning |
|-|-|
| **policy** | It covers the whole season, so a change to it also changes how earlier matches are judged |
| `team_size` | Players on the field, with the goalkeeper |
| `guarantee_percent` | The share of their available minutes that each child is promised |
| `goal_credit_percent`? | How much of a minute in goal counts toward that. The default is 100 |
| `goal_limit`? | The most minutes that a child should be in goal in one match |
| `daily_limit`? | The most minutes that a child may play in one day |
| `keeper_per_period`? | If true, a plan picks one keeper for each period, and `breaks` are for changing outfield players. The default is false |
| **children** | A list of `{name, daily_limit?, limit_from?, limit_until?, joined?, left?}`. Of two daily limits, the lower applies |
| `limit_from`?, `limit_until`? | The first and last days of that child's own `daily_limit`, which they need. On other days only the league's applies. A missing date leaves that end open |
| **next**?, and each of **later**? and **matches**? | |
| `date` | Such as `2027-03-06` |
| `periods` | A list of `{start, minutes, breaks?}`. A plan may change players at the start of a period, and at each of `breaks`, which are minutes into it |
| `stoppages`? | A list of `{from, until}`. A stoppage makes its period finish later |
| `running_clock`? | If true, a stoppage's minutes are lost instead |
| `ended_at`? | When the match was cut short |
| `arrivals`? | A list of `{child, at}`, for those who are late |
| `injuries`?, `absences`? | Lists of `{child, from?, until?}`. With neither time, it's the whole match |
| **matches** only | |
| `starters`, `keeper` | Who started, and which of them was in goal |
| `substitutions`? | A list of `{at, off?, on?, keeper?}`. `off` and `on` are lists of names |

`later` lists the matches after `next`, in any order. Planning refuses one that's on another date, or
that starts before `next` or an earlier one of them has ended. `check` reads `next` and `later`, but
makes no use of them.

With `keeper_per_period`, the goal limit gives way when a period is longer than it. A keeper who is
injured, leaves or reaches a daily limit is still replaced at once, and the new one stays for the rest of
the period. A plan avoids that where it can, unless more places would be empty. `check` ignores the field.

### Mistakes that are refused

A match is refused if its `ended_at`, or a time in a stoppage, an arrival, an injury or an absence, is
more than 8 hours before its kickoff, as `1:40` would be if it were typed for `13:40`. For something
that really happened earlier, write the kickoff's time. An injury or absence may still have no `from`,
or be from `00:00`, which both mean from the start of the day.

A match is refused if it has a child available in a minute of play when an earlier match that day, even a
called-off one, has them injured, absent or yet to arrive. List that time away in both. Time away with no
`until`, or until `24:00`, belongs to its own match alone. `check` compares the played matches, and
planning compares them all.

A played match is refused if, in any minute of play, its keeper is injured, absent or yet to arrive
while another child on the field is there. Name the new `keeper` in a substitution at that minute, or
after a stoppage or an interval, by the time that play resumes.

It's also refused if a substitution brings on a child who is away in the first minute of play from its
time on. An outfield player who starts or stays on while away is accepted.

## How fair a plan is

A plan first keeps the team full, and its changes to the breaks. It then tries to give every child their
share of each match, and gives the spare minutes to those furthest behind. [NOTES.md](NOTES.md) lists all
of its aims in order.

A day is **ordinary** if it has up to eighteen children and five matches of one format, equal spells between
breaks, full credit for goal, no goal limit and nobody away. If such a day allows everyone their share of
each match, with a full team, no handovers and changes only at breaks, the plan achieves that. A
**handover** is a change of keeper within a period, and only counts with `keeper_per_period`. The next
section has the one exception, and says what can happen on other days.

## Known limits

### In the records
- The policy covers the whole season. A new league limit or percentage changes what earlier matches owed,
  and a lower `team_size` has those with more players refused.
- A kickoff on the 12-hour clock isn't caught. With a start of `1:00`, a child who arrives at `13:05` is
  never available.
- Nor is `1:00` for 13:00 when the kickoff is at 09:00 or earlier, since that's within 8 hours of it.
- An `ended_at` that slips to before the kickoff, such as `12:40` for `13:40`, calls off a played match that
  has no substitutions. It then counts toward nobody's daily limit.
- If a child stays on the sheet through an injury that has no `until`, any minutes after they really came
  back don't count toward their daily limit.
- `check` refuses a `next` or `later` that it can't read, such as one whose `start` is `TBD`.

### In the plans
- A child can get no time at all, to save a change between breaks. With 20-minute halves and no breaks, one
  whose limit is 19, or who leaves after 19 minutes, may not play. Short shows it.
- A team can end short though the daily limits add up to enough, since a fit player isn't rested between
  breaks. The plan says so.
- On a day that isn't ordinary, the search can miss the best plan. That's rare with a few children, and
  common with a dozen or more and three or more matches. It can then use up a child's daily limit early,
  and give them little or none of a later match. Short doesn't show that, so look at the table that `day`
  prints. The same goes for an ordinary day that doesn't allow everyone their share.
- With `keeper_per_period`, an ordinary day's keepers come from a search too. It has only been seen to miss
  with five or more periods of unequal length, one or two a side, and limits that leave next to nothing
  to spare.
- With a break every minute or two, a day whose limits force changes between breaks or handovers can take
  half a minute to plan.

## For programmers

`stet prove` checks the proofs, and `stet test --scripts` runs the tests. [NOTES.md](NOTES.md) has the rules
that a change has to keep.

### The library

Every module in src/ but main.stet is the library, and does no input or output. A module beside them
can call it like this:

```stet
import ./day
import ./guarantee { Minutes }
import ./plan { Change }
import ./report
import ./season

pub fn minutes_behind(season_json: [u8], child: Str) -> Minutes? {
  report.check(season.read(season_json)).standings.get(child)?.behind
}

pub fn next_changes(season_json: [u8]) -> List<Change>? {
  team = season.read(season_json)
  day.for_matches(team, try team.next, team.later).next().changes()
}
```

It isn't a package, so another project can't get it with `stet add`, and has to copy those modules.

`day.for_matches` gives a plan for each match, and `plan.for_match` plans one match by itself.
A `Season` can also be built directly. `season.read` fails with a `json.Error`, and `report.check`,
`day.for_matches` and `plan.for_match` with a `problem.BadMatch`.

### What's proved, and what's tested

The proofs are about the reports and plans that the library gives for a season that has been read. That a
season with no mistakes is accepted, and that the library never panics, are only tested.

They take the records at their word. A child who is listed as away isn't counted as playing then, even if
the team sheet has them on.

These things are proved of every plan, for a match by itself or for each match of a day:
- Each minute of play has a lineup, and no other minute does, so nobody is picked during a stoppage.
- A lineup has no more than the team's size, nobody twice, and exactly one goalkeeper unless it's empty.
  It's short only if everyone on the team who is there and has minutes left that day is on the field.
  That it spends the daily limits so as to keep the team full to the end is only tested.
- Nobody is picked who isn't on the team that day, has yet to arrive, is injured or is absent.
- Nor is anyone picked while an earlier match that day, played or planned with it, has them away until a
  time before `24:00`.
- Nobody is picked beyond the league's daily limit, or their own on the days that it covers, counting that
  day's played matches and all of the day's plans.
- Between the permitted breaks, a child who could play on is never taken off, or out of goal.
- With `keeper_per_period`, a keeper who could play on stays in goal until the period ends, through any
  break or stoppage. That the plan picks a keeper who can finish the period is only tested.
- Making the plan's changes at their times, or following its team sheet, gives exactly those lineups.
  Each change names just who comes off, who comes on and any new keeper, and says rightly whether it's
  at a break.
- Neither its match nor a played one breaks the rule above on times over 8 hours before the kickoff.
- A plan is never refused for being hard to make, but only when the checks on the matches refuse one.
- A day has a plan for the next match and one for each later match, and they are all on the same date.

These things are proved of every report:
- A child's total for a day is the minutes of play in which they were there and a team sheet had them on.
- None of its matches breaks the 8-hour rule.
- Each child whom a substitution brings on is there in the first minute of play from its time on.
- In any minute in which a child is counted as playing, exactly one is counted as in goal. That goes
  for the minutes that a plan shows too.

These things are proved of the library's parts. That the other figures in a report or a plan come from
those parts is only tested.
- The minutes of play, the breaks and the starts of periods are exactly those that the periods, the
  stoppages and an early end give, each once and in order.
- The check on a match's times refuses just those more than 8 hours early, and names the earliest.
- Replaying a team sheet gives each minute of play the players and the keeper that the sheet says.
- A match has a line for each child on the team that day. It has their minutes available, played and in
  goal, none of which count time away. What's owed, credited, short and over a limit follows from those
  by the policy and what was left of their daily limit, with no rounding.
- Being available for less time never adds to a shortfall for the same minutes played. One match changes
  how far behind a child is as the policy says, and missing it changes nothing.

These things are only tested, against the slow model in src/model.tests. The tests draw seasons at random,
with some sheets that were planned and some that were kept by hand.
- Matches are put in order, those that overlap are refused, and totals and shortfalls are carried from one
  to the next.
- A team sheet is refused just when it can't be true, and the first minute with its keeper away is the one
  named. A plan's own entry for "matches" is accepted.
- A match is refused for an earlier one's time away just when it has the child available too soon.
- A day's entries are accepted, and a report then has the same minutes as the day's plan.

These things are only tested by examples:
- Planned matches are put in order, and those that overlap are refused.
- Periods that overlap, play past midnight and unknown names are refused.
- The file is read, and the tables and JSON are written, as this page says.

The aims in NOTES.md are only tested too: the fewest empty places, handovers of the goal and changes
between breaks, the goal limit, giving each child their share, and favoring those who are furthest behind.
A plan comes from a search, which isn't sure to find the best one, and stops early on a huge match or a
long day. What's proved still holds then.
- On 1,500 matches of up to four children, with late, injured and absent ones and limits that run out,
  the plan is as good as the best that the rules allow. The test measures the aims with its own code.
- So is the plan on 300 such days of two or three matches. In a trial of 10,000, the search missed on two.
- With `keeper_per_period`, the plan is the best on those matches and days too, cut into periods at random.
  Random tests check that a period has one keeper if some child plays all of it or, when there are no
  daily limits, is there for all of it.
- On 60 ordinary days that allow everyone their share, most with no spell to spare, the plan gives it. The
  part that finds keepers and shares out the spells is tried by itself on 5,000 more, of up to four periods.
- Random tests check that a child never counts as less short or less behind, in choosing a plan, unless
  some match credits them more.
- A day's plan is never worse than planning and playing its matches one at a time. That's checked on
  every call, by making both plans and keeping the better. If the day's plan meets every aim down to the
  shares, an ordinary match in which no way is found to do that alone isn't searched further. Random tests
  check the rule by their own measure.
- On 20 matches of seven a side, whose limits leave no minute to spare, the team is kept full. On other
  such matches the search can miss, and the plan then says when the team is short.
- Random tests check that of two children who are otherwise alike, one who was further behind and still
  hasn't caught up is never credited with less.
