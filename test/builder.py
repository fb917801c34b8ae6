"""Helpers for the scripts, which build heaps on the real disk and run the built program."""
import json
import os
import resource
import subprocess
import time
from typing import NamedTuple

PROJECT = os.path.dirname(os.path.dirname(os.path.abspath(__file__)))
RECIPES = os.path.join(PROJECT, "recipes.json")
BUILT = time.time() - 3600
WRITTEN = BUILT - 7200


def put(path, text="x", at=WRITTEN):
    os.makedirs(os.path.dirname(path), exist_ok=True)
    with open(path, "w") as file:
        file.write(text)
    os.utime(path, (at, at))


def put_npm_project(folder, packages=(), links=()):
    """Its locks list pad, and the other packages and links that the caller is going to add."""
    entries = {f"node_modules/{name}": {"version": "1.0.0"} for name in ["pad", *packages]}
    entries.update({f"node_modules/{name}": {"link": True} for name in links})
    lock = json.dumps({"packages": entries})
    put(f"{folder}/package.json", "{}")
    put(f"{folder}/package-lock.json", lock)
    put(f"{folder}/node_modules/.package-lock.json", lock, at=BUILT)
    put(f"{folder}/node_modules/pad/index.js", at=BUILT)


class Run(NamedTuple):
    output: str
    seconds: float
    megabytes: int  # the most memory that this run or an earlier one has used

    def rows(self):
        """Returns each folder's row as its verb and its path, such as "keep web/dist"."""
        rows = [line for line in self.output.splitlines() if line.startswith("  ")]
        return [" ".join(row.split()[:2]) for row in rows]

    def total(self):
        return self.output.splitlines()[-1]


def run(command, exit_code=0, time_limit=None, teams=()):
    """Runs a command on the folder called heap, with the sample recipes, and prints what it cost."""
    arguments = [os.environ["PROGRAM"], command, "heap", "--recipes", RECIPES]
    options = [word for team in teams for word in ["--team", team]]
    start = time.monotonic()
    result = subprocess.run(arguments + options, capture_output=True, text=True, timeout=time_limit)
    seconds = time.monotonic() - start
    megabytes = resource.getrusage(resource.RUSAGE_CHILDREN).ru_maxrss // 1000
    print(*[command, *options], f"took {seconds:.1f} s and {megabytes} MB")
    assert result.returncode == exit_code, result
    return Run(result.stdout + result.stderr, seconds, megabytes)
