"""Helpers for the scripts, which build heaps on the real disk and run the built program."""
import json
import os
import subprocess
import time

RECIPES = os.path.join(os.path.dirname(os.path.abspath(__file__)), "..", "recipes.json")
BUILT = time.time() - 3600
WRITTEN = BUILT - 7200


def put(path, text="x", at=WRITTEN):
    os.makedirs(os.path.dirname(path), exist_ok=True)
    with open(path, "w") as file:
        file.write(text)
    os.utime(path, (at, at))


def put_npm_project(folder, packages=(), links=()):
    """Its locks list pad, and the other packages and links that the caller is going to add."""
    entries = {f"node_modules/{name}": {"version": "1.0.0"} for name in ["pad", *packages]}
    entries.update({f"node_modules/{name}": {"link": True} for name in links})
    lock = json.dumps({"packages": entries})
    put(f"{folder}/package.json", "{}")
    put(f"{folder}/package-lock.json", lock)
    put(f"{folder}/node_modules/.package-lock.json", lock, at=BUILT)
    put(f"{folder}/node_modules/pad/index.js", at=BUILT)


def run(command, exit_code=0, seconds=None, teams=()):
    arguments = [os.environ["PROGRAM"], command, "heap", "--recipes", RECIPES]
    arguments += [word for team in teams for word in ["--team", team]]
    result = subprocess.run(arguments, capture_output=True, text=True, timeout=seconds)
    assert result.returncode == exit_code, result
    return result.stdout + result.stderr
