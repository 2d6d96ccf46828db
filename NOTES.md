# Notes

## Rules that must always hold
1. A drafted lineup has the right number of players and exactly one goalkeeper when enough children
   are available. When there are too few, everyone who can play does.
2. No plan takes a child over their daily limit, counting all of that day's played and planned matches,
   or plays a child who is injured or absent.
3. Stoppages count as nobody's playing time.
4. Time spent injured or absent never counts against the coach.
5. A plan takes off a child who could play on, or takes them out of goal, only at a permitted break.
6. Spare minutes go first to the children who are furthest behind over the season.
7. No report or plan is made from a match that has a time more than 8 hours before its kickoff, other
   than the `00:00` that an injury or absence is from.
8. In an accepted match, whenever any child is counted as playing, exactly one is counted as in goal.
9. A plan's own entries for "matches" are always accepted, and `check` then shows the same minutes.
10. By the aims below, in their order, a day's plan is never worse than planning and playing its matches
    one at a time.
11. With `keeper_per_period`, a keeper who could play on stays in goal until the period ends. That holds
    even if a change would share the goal out or save their minutes, or the keeper they replaced is back.
12. No plan picks a child during time away for which an earlier match that day gives a return time.
13. Cutting what a child is owed never makes a plan count as fairer.
14. If an ordinary day, as README.md defines it, allows everyone their share, with a full team, no
    handovers and changes only at breaks, the plan achieves that, within seconds. The exception is that
    with `keeper_per_period`, the keepers come from a search that can miss. It has only been seen to with
    five or more periods of unequal length, one or two a side, and next to no minutes to spare.

## Other rules

### What a child is owed
- A child who waited on the bench and was then injured, or whose match was then abandoned, is still owed
  a share of the time that they waited.
- A child is short even if no break could have let them on. One who arrives a minute after the last
  break is owed a share of the rest.
- Extra time in one match doesn't excuse a shortfall in a later one.
- The daily limit applies on every day, and not only at tournaments.

### Choosing a plan
- A plan has these aims, from the most important. Each is totalled over the planned matches before the
  next is considered, and the last two go by how the children stand when the day ends.
  1. Leave the fewest places empty, counting them in each minute of play.
  2. With `keeper_per_period`, hand the goal over the fewest times. It's handed over when a child takes it
     who wasn't the last to keep it in that period. So a keeper who can't finish a period may start it to
     keep the team full, but not for the sake of the goal limit or anyone's share.
  3. Make the fewest changes between breaks. All who move in the same minute make one change. So a child
     whose stay or daily limit doesn't cover a whole spell is left out of it, unless the team needs them.
  4. Keep to the goal limit in each match. The report says when it was passed.
  5. Give everyone who has a share of a match some of it.
  6. Leave the fewest credited minutes short of those shares, match by match.
  7. Help those who are furthest behind. So an old shortfall isn't made up by causing a new one.
  8. Even out the season's shares of playing time and of time in goal.
- Minutes over the goal limit, and minutes behind, are weighed by their squares, so a plan spreads them.
- In aims 5 and 6, a share isn't cut to what is left of the child's limit. In aim 7, what each planned
  match owes them is capped by what was left of it before the first planned match. The tables still show
  what `check` would.
- Whether a day is ordinary goes by its planned matches, apart from any that have no minutes of play.
- The same season always gets the same plan.

### Keeping the team full
- When a player has to come off between breaks, or a late child reaches a team that is short, the plan
  fills the gap at once, and marks that change.
- A plan saves a child's minutes, for later in the match or the day, only by resting them where rules 5
  and 11 allow, and while another takes the place. So when the daily limits leave almost nothing to
  spare, a team can end short. That may be in an early match, which has no more claim to be full than a
  later one.

### The times of matches
- A break that falls in a stoppage is taken when play resumes. A stoppage doesn't start a new period.
- A match has to end by midnight. Matches can't overlap, and the next one has to follow all the played ones.
- A match that ends at its kickoff, or has an `ended_at` before it, is called off. It takes up no time, so
  it overlaps nothing and needn't follow anything, and a match in `later` may kick off before `next` if
  either is called off. It still has to be on `next`'s date to be in `later`. A match whose minutes are
  all lost to a stoppage isn't called off, and does take up time.
- Which match is earlier goes by the kickoff. At the same kickoff, it's the one that was called off.

### Time away
- A child may be picked before their time away has begun. If the 09:00 match has Ben absent from 13:00
  until 15:00, he can still play at 11:00.
- An arrival at `24:00` is time away until `24:00`, so it doesn't reach later matches.
- A child who isn't on the team that day needn't be listed again in a later match.
- Planning can refuse a played match, for time away that an earlier, called-off planned one lists.

### Team sheets
- A child who returns from time away, and was never taken off the sheet, is playing again.
- Substitutions and changes of keeper in a played match may be at any time during it, and a team may have
  played short. Too many players, or nobody in goal, is refused. That goes by the sheet alone, so an
  injured child has to be taken off before another can have their place.
- A substitute who is away is refused even if they come on at the kickoff, or go off again before play
  resumes. One who comes on after the last minute of play is accepted.

### Mistakes, and which is named
- Names have to match exactly. An unknown name or field is refused.
- Rule 7 covers every `until`, even of time away from the start of the day. Of several times that break
  it, the earliest is named.
- When a sheet is refused because its keeper is away, the first such minute of play is named.
- Of several mistakes in planned matches, one in `next` is named first, and then the earliest match's.
  A wrong date is named before any other mistake in that match. Time away that should have been listed
  again is named last.
