# Reviews

## 2027-01-08, at e3acdf0

### Tried
- Over 14,000 random matches and days through the built program, with `keeper_per_period` on and off,
  tight limits, stoppages, late arrivals and absences. A separate model found no plan that broke rule 1,
  2, 3, 5 or 11 in NOTES.md. On 2,600 of them, `check` took the entries back and gave the model's totals.
- A separate search, on over 10,000 of those. It never beat a plan on empty places, handovers of the goal
  or the goal limit. It sometimes did on the other aims, mostly as in the bug below.
- Odd names, wrong, repeated and misspelled fields, a file cut short or doubled, a match listed twice, no
  children, limits of 0, midnight, the edge of the 8 hours, a full disk and README.md's library sample.

### Bug: a day's plan uses up a child's daily limit early, leaves them out, and shows no shortfall
Fourteen children play eleven a side in five matches of two 30-minute halves, with breaks every five
minutes. Each is promised half. Nobody is away or behind, and only Ana has a daily limit, of 150.

```sh
python3 - <<'END' | tmp/main day -
import json
names = "Ana Ben Cy Di Eli Flo Gus Hal Ivy Jo Kit Lu Max Ned".split()
children = [{"name": name} for name in names]
children[0]["daily_limit"] = 150
half = lambda start: {"start": start, "minutes": 30, "breaks": [5, 10, 15, 20, 25]}
day = [{"date": "2027-03-06", "periods": [half(f"{h}:00"), half(f"{h}:35")]} for h in range(9, 18, 2)]
policy = {"team_size": 11, "guarantee_percent": 50}
print(json.dumps({"policy": policy, "children": children, "next": day[0], "later": day[1:]}))
END
```

- **Right answer:** Ana plays 30 minutes of each match. Everyone then gets their share, with a full team
  and changes only at breaks. I made such a plan, and `check` accepts it. By NOTES.md's aims, shares come
  before evening out the time.
- **What it did:** Ana plays 45, 50, 45, 10 and 0. Her Short and Behind are `-` in every table.

With fourteen children, the same halves, nine a side and `keeper_per_period`:
- Over three matches, with her limit at 90, she gets 40, 35 and 15, where 30 in each is possible.
- Over four, with just a league limit of 160 and Ana 20 minutes behind, she gets 60, 40, 40 and 20,
  where she could catch up and have at least 30 in each.

Of 600 random days like these (10 to 18 children, three to five matches, 5 or 10 minutes between breaks),
143 left someone below their share. The owner allows the search to miss the best plan, but this is the
very outcome that the tournament ticket was filed to stop: children who "played all of the first three and
sat out the fourth, with no shortfall shown".

### For the owner to decide
README.md or NOTES.md allows each of these, but each could hurt.
1. **A child can really go over their daily limit when an injury has no `until`.** Ben is hurt from 09:05,
   and the sheet takes him off then and puts him back on at 09:10. It's accepted without a word, and counts
   5 of his 35 minutes. With a limit of 40, the next plan gives him 35 more. Refuse to bring on a child who
   is away for the rest of the match?
2. **A child can get no time at all, to save one change between breaks.** With five children, four a side
   and 20-minute halves with no breaks, a child whose daily limit is 19 plays 0. So does one who leaves
   after 19 minutes. Short does show it. Should some time for everyone come first?
3. **A kickoff on the 12-hour clock isn't caught.** With a start of `1:00` and Ben arriving at `13:05`,
   `check` has him available for 0 minutes, playing 0 and owed 0, though he is on the sheet.
4. **A team can end short though the limits add up to enough.** Six children with a limit of 25, five a
   side, for 30 minutes with breaks every 10, end two short for 5 minutes. The plan says so. Only resting
   fit players between breaks would fill it.
5. **Small days still have rare misses.** With `keeper_per_period`, 9 of 8,000 cases of three to five
   children missed the best plan. All were days of two matches, and none cost over a minute of shares.
6. **Planning slows down with a break every minute,** as for rolling substitutions. With
   `keeper_per_period`, the slowest days took 22 to 26 s, for eight or nine children. Five 40-minute
   matches for eighteen, with a limit of 120, took 9 s, against the ticket's "a few seconds at most".

## 2027-01-08, at 39a849d

The bug and the questions above still stand, and aren't repeated.

### Tried
- 3,400 random matches and days of real sizes, most after a few weeks of uneven matches, with partial
  credit for goal, running clocks and early ends. A separate search found a plan to compare on 2,800, and
  on 460 more days with tight limits. It never did better on empty places, handovers, changes between
  breaks or the goal limit. On single matches it did better on shares just once, by 2 minutes. On
  days with tight limits it often did, as in the bug above.
- 2,400 matches and days, asking whether a child who was further behind, and hasn't caught up, is credited
  with less than one who is otherwise alike. That never happened in a single match. It did on 14 days,
  which led to the bug below.
- Ten seasons of twelve weeks, with each plan fed back as a played match, and with children who join,
  leave, are always late or have their own limit. Behind matched a separate model, and the goal went round.
- The tickets' "as before": 600 seasons got the same output from `day` as at e8d7109, and those with one
  match the same from `plan` as at 601f30a.
- Wrong, repeated and null fields inside a played match, odd numbers, dates and times, a byte order mark,
  control characters in names and the largest `team_size`. Nothing panicked or was misread.
- 72 matches and days that can't be kept full, in a release build. The slowest took 24 s, as in 6 above.

### Bug: a day's plan credits the child who is furthest behind least, by using up their limit in goal
Ten children play five a side. Each is promised 60%, time in goal counts half, and the daily limit is 50.
Ana sat out last week and is 24 minutes behind. Everyone else is 4 behind. There are two matches today.

```sh
python3 - <<'END' | tmp/main day -
import json
names = "Ana Ben Cy Di Eli Flo Gus Hal Ivy Jo".split()
half = lambda start: {"start": start, "minutes": 20, "breaks": [10]}
match = lambda date, h: {"date": date, "periods": [half(f"{h}:00"), half(f"{h}:25")]}
sheet = {"starters": names[1:6], "keeper": "Ben",
         "substitutions": [{"at": "10:25", "off": names[2:6], "on": names[6:]}]}
policy = {"team_size": 5, "guarantee_percent": 60, "goal_credit_percent": 50, "daily_limit": 50}
print(json.dumps({"policy": policy, "children": [{"name": name} for name in names],
                  "matches": [match("2027-02-27", 10) | sheet],
                  "next": match("2027-03-06", 9), "later": [match("2027-03-06", 11)]}))
END
```

- **Right answer:** there isn't enough time for every share, but Ana should be credited with no less than
  a child who is otherwise alike. SPEC.md favors those furthest behind, and the tournament ticket says
  "Using up a child's limit early mustn't pass for fairness". Giving her Ben's day, and him hers, is
  just as good on every aim above helping those behind, and `check` accepts it.
- **What it did:** Ana keeps goal for all 40 minutes of the first match, and plays 10 of the second, where
  her Owed is 10 and her Short is `-`. She plays the most, but is credited with 30. Nobody gets less, and
  five get 40. Whichever of the ten sat out last week gets that day. With a limit of 80, she gets 40.

This isn't the search missing, as in the last review. By NOTES.md's "How far behind they are is what `check`
would show", this plan is the better one: Ana ends 28 behind with 30 minutes credited, and would end 32
behind with 40. So that line is in question too. In 26 of 648 days of two or three matches with a limit,
the one who was furthest behind was credited with less than another. All 26 had less than full credit
for goal.

### For the owner to decide
1. **A day's plan picks a child who the file says is still injured.** `next` is at 09:00 and lists Ben as
   injured `until` `15:00`. `day` gives him 30 minutes of the 11:00 match, without a word. It's the same if
   he is absent until 15:00, or arrives at 12:00. NOTES.md says that an injury belongs to one match. Should
   a time that reaches into a later match count there too, or be refused?
2. **A new daily limit rewrites the past.** Flo played 5 of 40 minutes for three weeks, and is 45 behind.
   Give her a limit of 10 for her next match, and she is 15 behind. A child who played those matches in
   full, and gets that limit, is shown as 30 minutes over it in each. Likewise, lowering `team_size` for
   one tournament has the earlier matches refused. Should limits and the policy have dates?
3. **The 8-hour rule misses the 12-hour clock at an early kickoff.** At 09:00, Ben is absent until `1:00`,
   meaning 13:00. That's accepted, and the plan gives him 30 minutes. So it does at 08:30, if he arrives at
   `1:00`.
4. **A slip in `ended_at` can still erase a played match.** A 13:00 match with starters, no substitutions
   and an `ended_at` of `12:40` for `13:40` is taken as called off, so it counts toward nobody's daily
   limit. Refuse a called-off match that has starters?
5. **`check` doesn't quite ignore `next`,** as README.md says it does. With a `start` of `TBD` there, no
   periods or a break outside its period, there is no report. The message does name the field.
