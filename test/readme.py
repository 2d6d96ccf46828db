#!/usr/bin/env python3
# Checks that README.md's example runs as it's shown. Output that ends in "..." is only the start.
import json
import os
import pathlib
import re
import subprocess

project = pathlib.Path(__file__).resolve().parent.parent
readme = (project / "README.md").read_text()

runs = re.findall(r"^\$ out/fair-minutes (.*?)\n(.*?)```", readme, re.DOTALL | re.MULTILINE)
assert runs, "README.md shows no commands"
for arguments, shown in runs:
    command = [os.environ["PROGRAM"], *arguments.split()]
    printed = subprocess.check_output(command, cwd=project, text=True)
    if shown.endswith("...\n"):
        assert printed.startswith(shown.removesuffix("...\n")), printed
    else:
        assert printed == shown, printed

season, entry = re.findall(r"```json\n(.*?)```", readme, re.DOTALL)
assert season == (project / "examples/tournament.json").read_text()
recorded = json.loads((project / "examples/tournament_recorded.json").read_text())
assert recorded["matches"] == json.loads(season)["matches"] + [json.loads(entry)]
