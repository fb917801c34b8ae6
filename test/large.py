#!/usr/bin/env python3
"""Strips two hundred submissions. Set PACKAGES for a larger heap than the gate's."""
import os
import sys

sys.dont_write_bytecode = True
from builder import BUILT, put, put_npm_project, run

packages = int(os.environ.get("PACKAGES", 15))
script = "".join(f"const part{n} = require('./part{n % 20}'); use(value{n});\n" for n in range(60))

# One team in ten lists everything as its demo, and another has lost its lock file.
for team in range(200):
    project = f"heap/team{team:03}/web"
    put_npm_project(project, [f"p{package}" for package in range(packages)])
    for package in range(packages):
        for part in range(20):
            put(f"{project}/node_modules/p{package}/lib/part{part}.js", script, at=BUILT)
    if team % 10 == 0:
        put(f"heap/team{team:03}/DEMO.txt", "web\n")
    if team % 10 == 1:
        os.remove(f"{project}/package-lock.json")

# A strip of one team searches the packages of all the others, and leaves them for the next runs.
put_npm_project("heap/early/web")
total = run("strip", teams=["early/"]).total()
assert total.startswith("Total for 1 team: ") and total.endswith(" in 1 folder")
assert not os.path.exists("heap/early/web/node_modules")

for command in ["plan", "strip"]:
    total = run(command).total()
    assert " in 160 folders, with doubts about " in total and total.endswith(" in 40 folders")

for team in range(200):
    left = set(os.listdir(f"heap/team{team:03}/web")) - {"package.json", "package-lock.json"}
    assert left == ({"node_modules"} if team % 10 < 2 else set()), (team, left)
