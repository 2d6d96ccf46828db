#!/usr/bin/env python3
# Runs the built program on whole days: an ordinary tournament, and one that never stops.
import json
import os
import subprocess


def clock(minute):
    return f"{minute // 60:02}:{minute % 60:02}"


def fixture(kickoff, minutes, between_breaks):
    breaks = list(range(0, minutes, between_breaks))
    period = {"start": clock(kickoff), "minutes": minutes, "breaks": breaks}
    return {"date": "2027-03-06", "periods": [period]}


def season_of(children, daily_limit, fixtures):
    return {
        "policy": {"team_size": 11, "guarantee_percent": 10, "daily_limit": daily_limit},
        "children": [{"name": f"child-{number}"} for number in range(children)],
        "next": fixtures[0],
        "later": fixtures[1:],
    }


def run(season, *arguments):
    command = [os.environ["PROGRAM"], *arguments, "-"]
    done = subprocess.run(command, input=json.dumps(season), capture_output=True, text=True)
    assert done.returncode == 0, done.stderr
    return done.stdout


# Checks what `day` showed against `check` and the limit, and returns the minutes of each match.
def minutes_by_match(season, shown):
    *matches, day_table, standings = shown.split("\n\n")
    entries = json.loads(run(season, "day", "--json"))
    checked = run({**season, "matches": entries}, "check").split("\n\n")
    assert checked == matches[1::2] + [standings.replace(", if the plan is followed", "")]

    by_child = [[int(cell) for cell in row.split()[1:-2]] for row in day_table.splitlines()[2:]]
    assert max(map(sum, by_child)) <= season["policy"]["daily_limit"], day_table
    return list(zip(*by_child))


# An injury in each match, and a tight limit, bring in the slowest part of the search.
five = [fixture(kickoff, 40, 5) for kickoff in range(540, 840, 60)]
for number, match in enumerate(five):
    match["injuries"] = [{"child": f"child-{number}", "from": clock(563 + number * 60)}]

tournament = season_of(18, 123, five)
shown = run(tournament, "day")
assert os.times().children_user < 10, "five matches for eighteen children take a few seconds"
for minutes in minutes_by_match(tournament, shown):
    assert sum(minutes) == 11 * 40 and min(minutes) > 0, minutes

# An ordinary day with a break at every minute, whose limits leave no minute to spare.
halves = [fixture(kickoff, 30, 1) for kickoff in range(540, 1140, 120)]
for number, match in enumerate(halves):
    match["periods"] += fixture(575 + number * 120, 30, 1)["periods"]

rolling = season_of(18, 225, halves)
rolling["policy"] |= {"guarantee_percent": 50, "keeper_per_period": True}
for child in rolling["children"][:10]:
    child["daily_limit"] = 150

started = os.times().children_user
shown = run(rolling, "day")
assert os.times().children_user - started < 12, "an ordinary day takes a few seconds"
for minutes in minutes_by_match(rolling, shown):
    assert sum(minutes) == 11 * 60 and min(minutes) == 30, minutes

all_hours = season_of(100, 200, [fixture(kickoff, 60, 1) for kickoff in range(0, 1440, 60)])
for minutes in minutes_by_match(all_hours, run(all_hours, "day")):
    assert sum(minutes) == 11 * 60, minutes

# Each of these matches is one period, which most of the children could finish.
for season in [tournament, all_hours]:
    season["policy"]["keeper_per_period"] = True
    for entry in json.loads(run(season, "day", "--json")):
        assert len(entry["starters"]) == 11, entry
        assert not any(made.get("keeper") for made in entry["substitutions"]), entry
