#!/usr/bin/env python3
# Runs the built program on the longest match there can be, with a break at every minute, after a
# long season with a very large squad.
import datetime
import json
import os
import subprocess

NAMES = [f"child {number}" for number in range(100)]
DAILY_LIMIT = 200


def fixture(day):
    date = datetime.date(2027, 1, 1) + datetime.timedelta(day)
    period = {"start": "00:00", "minutes": 1440, "breaks": list(range(1440))}
    return {"date": str(date), "periods": [period]}


def played(day):
    starters = [NAMES[(day * 7 + place) % len(NAMES)] for place in range(11)]
    return {**fixture(day), "starters": starters, "keeper": starters[0]}


def run(*arguments):
    command = [os.environ["PROGRAM"], *arguments, "-"]
    done = subprocess.run(command, input=json.dumps(season), capture_output=True, text=True)
    assert done.returncode == 0, done.stderr
    return done.stdout


season = {
    "policy": {"team_size": 11, "guarantee_percent": 10, "daily_limit": DAILY_LIMIT},
    "children": [{"name": name} for name in NAMES],
    "matches": [played(day) for day in range(200)],
    "next": fixture(200),
}

season["matches"].append(json.loads(run("plan", "--json")))
last_match = run("check").split("\n\n")[-2].splitlines()[2:]
minutes = [int(row.split()[3]) for row in last_match]
assert sum(minutes) == 11 * 1440, sum(minutes)
assert 144 <= min(minutes) and max(minutes) <= DAILY_LIMIT, minutes

# Nobody may play the whole period, so each keeper stays until their daily limit.
season["policy"]["keeper_per_period"] = True
season["matches"].pop()
season["matches"].append(json.loads(run("plan", "--json")))
rows = [row.split() for row in run("check").split("\n\n")[-2].splitlines()[2:]]
assert sum(int(row[3]) for row in rows) == 11 * 1440, rows
keepers = [row for row in rows if int(row[4]) > 0]
assert sum(int(row[3]) < DAILY_LIMIT for row in keepers) <= 1, keepers
