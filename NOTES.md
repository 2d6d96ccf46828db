# Notes

## Open questions
- May a child be picked before their time away has begun? It's read as yes: if the 09:00 match has Ben
  absent from 13:00 until 15:00, he can still play at 11:00. So rule 12 holds from the `from` on.
- Does an arrival at `24:00` reach later matches? It's read as time away until `24:00`, so it doesn't.

## Rules that must always hold
1. A drafted lineup has the right number of players and exactly one goalkeeper when enough children
   are available. When there are too few, everyone who can play does.
2. No plan takes a child over their daily limit, counting all of that day's played and planned matches,
   or plays a child who is injured or absent.
3. Stoppages count as nobody's playing time.
4. Time spent injured or absent never counts against the coach.
5. A plan takes off a child who could play on, or takes them out of goal, only at a permitted break.
6. Spare minutes go first to the children who are furthest behind over the season.
7. No report or plan is made from a match that has a time more than 8 hours before its kickoff, other
   than the `00:00` that an injury or absence is from.
8. In an accepted match, whenever any child is counted as playing, exactly one is counted as in goal.
9. A plan's own entries for "matches" are always accepted, and `check` then shows the same minutes.
10. By the aims below, in their order, a day's plan is never worse than planning and playing its matches
    one at a time.
11. With `keeper_per_period`, a plan never rotates the goal within a period just to share it out. A keeper
    who could play on stays in goal until the period ends.
12. No plan picks a child before a return time that an earlier match that day gives for their time away.
13. Cutting what a child is owed never makes a plan count as fairer.
14. If an ordinary day, as README.md defines it, allows everyone their share, with a full team, no
    handovers and changes only at breaks, the plan achieves that, within seconds.

## Other rules
- A fair share is a percentage, set by the league, of the minutes that each child was available. So a
  child who waited on the bench and was then injured, or whose match was then abandoned, is still owed
  a share of the time that they waited.
- A child is short even if no break could have let them on. One who arrives a minute after the last
  break is owed a share of the rest, and one who must leave a minute before half-time may not be picked.
- Extra time in one match only makes up for earlier shortfalls, and doesn't excuse a later one.
- The daily limit applies on every day, and not only at tournaments.
- When a player has to come off between breaks, or a late child reaches a team that is short, the plan
  fills the gap at once, and marks that change.
- A fit player isn't rested between breaks to keep the team full later. So when the daily limits leave
  almost nothing to spare, a team can end a few minutes short.
- With `keeper_per_period`, rules 1 and 2 still come first. A keeper who is injured, leaves or reaches a
  daily limit is replaced at once. The new keeper stays for the rest of the period, even if the first
  comes back.
- With `keeper_per_period`, a plan starts a keeper who can't finish the period if that leaves fewer
  places empty. But a keeper who could play on is never rested at a break to save their minutes, so when
  the daily limits leave almost nothing to spare, a team can end short where rotating would fill it.
- A plan's aims, from the most important: leave the fewest places empty; with `keeper_per_period`, hand
  the goal over the fewest times within periods; make the fewest changes between breaks; keep to the
  goal limit in each match; give everyone who has a share of a match some of it; leave the fewest
  credited minutes short of those shares, match by match; help those furthest behind; even out the
  season's shares of playing time and of time in goal. Each is totalled over the planned matches before
  the next is considered, and the last two go by how the children stand when the day ends.
- So a keeper who can't finish a period isn't picked for the sake of the goal limit or anyone's share.
  The goal is handed over when a child takes it who wasn't the last to keep it in that period.
- In those aims, a share is the league's percentage of the child's available minutes, however little is
  left of their limit. In how far behind they are, what each planned match owes them is capped by what
  was left of their limit before the first planned match. The tables still show what `check` would.
- Whether a day is ordinary goes by its planned matches, apart from any that are called off.
- Empty places are counted in each minute of play. All who move in the same minute make one change.
- Empty places are totalled over the day, so an earlier match has no more claim to be full than a later
  one. When the limits can't fill the day, an early match may end short.
- Minutes over the goal limit, and minutes behind, are weighed by their squares, so a plan spreads them.
- So an old shortfall isn't made up by causing a new one, and a child whose stay or daily limit
  doesn't cover a whole spell between breaks is left short of it unless the team needs them.
- The goal limit gives way to having a goalkeeper, to changing only at breaks, and to
  `keeper_per_period`. The report says when it was passed.
- A child is never owed more than what was left of their daily limit at the kickoff.
- A plan saves minutes for the matches in `later` only by resting a child while another takes the place.
- A child who is injured or absent isn't playing, even if the team sheet has them on the field. If
  they return and were never taken off, they are playing again.
- Which match is earlier goes by the kickoff. At the same kickoff, it's the one that was called off.
  So planning can refuse a played match, for what an earlier, called-off planned one says.
- A child who isn't on the team that day needn't be listed again in a later match.
- Substitutions in a played match may be at any time during it, and a team may have played short. Too
  many players, or nobody in goal, is refused. That goes by the sheet alone, so an injured child has to
  be taken off before another can have their place.
- When a sheet is refused because its keeper is away, the first such minute of play is named.
- A substitute who is away is refused even if they come on at the kickoff, or go off again before play
  resumes. One who comes on after the last minute of play is accepted.
- A break that falls in a stoppage is taken when play resumes. A stoppage doesn't start a new period.
- `keeper_per_period` only affects planning. A played match may have changed its keeper at any time.
- A match has to end by midnight. Matches can't overlap, and the next one has to follow all the rest.
  One that was called off takes up no time, so neither rule counts it.
- So a match in `later` may kick off before `next` only if one of the two is called off. One on another
  date is refused even if it's called off.
- Of several mistakes in planned matches, one in `next` is named first, and then the earliest match's.
  A wrong date is named before any other mistake in that match. Time away that should have been listed
  again is named last.
- Of several times that are too long before the kickoff, the earliest is named. The limit covers every
  `until`, even of time away from the start of the day. Only `plan` and `day` apply it to the
  matches that they plan.
- Names have to match exactly. An unknown name or field is refused.
- The same season always gets the same plan.
