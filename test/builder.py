"""Helpers for the scripts, which build heaps on the real disk and run the built program."""
import os
import subprocess
import time

RECIPES = os.path.join(os.path.dirname(os.path.abspath(__file__)), "..", "recipes.json")
BUILT = time.time() - 3600
WRITTEN = BUILT - 7200


def put(path, text="x", at=WRITTEN):
    os.makedirs(os.path.dirname(path), exist_ok=True)
    with open(path, "w") as file:
        file.write(text)
    os.utime(path, (at, at))


def put_npm_project(folder):
    put(f"{folder}/package.json")
    put(f"{folder}/package-lock.json")
    put(f"{folder}/node_modules/.package-lock.json", at=BUILT)
    put(f"{folder}/node_modules/pad/index.js", at=BUILT)


def run(command, exit_code=0, seconds=None):
    arguments = [os.environ["PROGRAM"], command, "heap", "--recipes", RECIPES]
    result = subprocess.run(arguments, capture_output=True, text=True, timeout=seconds)
    assert result.returncode == exit_code, result
    return result.stdout + result.stderr
