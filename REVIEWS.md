# Reviews

## 2027-01-08, at e3acdf0

### Tried
- Over 14,000 random matches and days through the built program, with `keeper_per_period` on and off,
  tight limits, stoppages, late arrivals and absences. A separate model found no plan that broke rule 1,
  2, 3, 5 or 11 in NOTES.md. On 2,600 of them, `check` took the entries back and gave the model's totals.
- A separate search, on over 10,000 of those. It never beat a plan on empty places, handovers of the goal
  or the goal limit. It sometimes did on the other aims, mostly as in the bug below.
- Odd names, wrong, repeated and misspelled fields, a file cut short or doubled, a match listed twice, no
  children, limits of 0, midnight, the edge of the 8 hours, a full disk and README.md's library sample.

### Bug: a day's plan uses up a child's daily limit early, leaves them out, and shows no shortfall
Fourteen children play eleven a side in five matches of two 30-minute halves, with breaks every five
minutes. Each is promised half. Nobody is away or behind, and only Ana has a daily limit, of 150.

```sh
python3 - <<'END' | tmp/main day -
import json
names = "Ana Ben Cy Di Eli Flo Gus Hal Ivy Jo Kit Lu Max Ned".split()
children = [{"name": name} for name in names]
children[0]["daily_limit"] = 150
half = lambda start: {"start": start, "minutes": 30, "breaks": [5, 10, 15, 20, 25]}
day = [{"date": "2027-03-06", "periods": [half(f"{h}:00"), half(f"{h}:35")]} for h in range(9, 18, 2)]
policy = {"team_size": 11, "guarantee_percent": 50}
print(json.dumps({"policy": policy, "children": children, "next": day[0], "later": day[1:]}))
END
```

- **Right answer:** Ana plays 30 minutes of each match. Everyone then gets their share, with a full team
  and changes only at breaks. I made such a plan, and `check` accepts it. By NOTES.md's aims, shares come
  before evening out the time.
- **What it did:** Ana plays 45, 50, 45, 10 and 0. Her Short and Behind are `-` in every table.

With fourteen children, the same halves, nine a side and `keeper_per_period`:
- Over three matches, with her limit at 90, she gets 40, 35 and 15, where 30 in each is possible.
- Over four, with just a league limit of 160 and Ana 20 minutes behind, she gets 60, 40, 40 and 20,
  where she could catch up and have at least 30 in each.

Of 600 random days like these (10 to 18 children, three to five matches, 5 or 10 minutes between breaks),
143 left someone below their share. The owner allows the search to miss the best plan, but this is the
very outcome that the tournament ticket was filed to stop: children who "played all of the first three and
sat out the fourth, with no shortfall shown".

### For the owner to decide
README.md or NOTES.md allows each of these, but each could hurt.
1. **A child can really go over their daily limit when an injury has no `until`.** Ben is hurt from 09:05,
   and the sheet takes him off then and puts him back on at 09:10. It's accepted without a word, and counts
   5 of his 35 minutes. With a limit of 40, the next plan gives him 35 more. Refuse to bring on a child who
   is away for the rest of the match?
2. **A child can get no time at all, to save one change between breaks.** With five children, four a side
   and 20-minute halves with no breaks, a child whose daily limit is 19 plays 0. So does one who leaves
   after 19 minutes. Short does show it. Should some time for everyone come first?
3. **A kickoff on the 12-hour clock isn't caught.** With a start of `1:00` and Ben arriving at `13:05`,
   `check` has him available for 0 minutes, playing 0 and owed 0, though he is on the sheet.
4. **A team can end short though the limits add up to enough.** Six children with a limit of 25, five a
   side, for 30 minutes with breaks every 10, end two short for 5 minutes. The plan says so. Only resting
   fit players between breaks would fill it.
5. **Small days still have rare misses.** With `keeper_per_period`, 9 of 8,000 cases of three to five
   children missed the best plan. All were days of two matches, and none cost over a minute of shares.
6. **Planning slows down with a break every minute,** as for rolling substitutions. With
   `keeper_per_period`, the slowest days took 22 to 26 s, for eight or nine children. Five 40-minute
   matches for eighteen, with a limit of 120, took 9 s, against the ticket's "a few seconds at most".
