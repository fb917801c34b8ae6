#!/usr/bin/env python3
"""Tries the built program and the sample recipes on what only a real kernel has."""
import fcntl
import os
import py_compile
import sys

sys.dont_write_bytecode = True
from builder import BUILT, put, put_npm_project, run

# Python's own output goes, unless a source is lost.
for team in ["compiled", "lost"]:
    for name in ["app", "model"]:
        put(f"heap/{team}/{name}.py")
        py_compile.compile(f"heap/{team}/{name}.py", f"heap/{team}/__pycache__/{name}.cpython-3.pyc")
os.remove("heap/lost/model.py")

# A link out of a removed folder isn't followed, and a hard link's bytes aren't counted as saved.
put_npm_project("heap/links", links=["out"])
put("outside/precious.txt")
os.symlink(os.path.abspath("outside"), "heap/links/node_modules/out")
put("heap/links/model.bin", "x" * 5_000_000, at=BUILT)
os.link("heap/links/model.bin", "heap/links/node_modules/pad/model.bin")

# A link that reaches the heap by another name, or has a name that isn't UTF-8, still counts.
odd = os.fsdecode(b"caf\xe9")
put_npm_project(f"heap/alias/{odd}")
os.symlink("heap", "nickname")
os.symlink(os.path.abspath(f"nickname/alias/{odd}/node_modules/pad"), "heap/alias/pad")

# Pipes don't hang a run, and a link is found where a long page is read in two pieces.
put_npm_project("heap/pipes", ["pipe"])
os.mkfifo("heap/pipes/page.html")
os.mkfifo("heap/pipes/node_modules/pipe")
put_npm_project("heap/long")
put("heap/long/index.html", " " * (2**20 - 20) + '<script src="node_modules/pad/index.js">')

# Nor does a pipe that has a record's name, and the sample recipe finds a package that isn't listed.
put_npm_project("heap/piped_lock")
os.mkfifo("heap/piped_lock/npm-shrinkwrap.json")
put_npm_project("heap/unlisted")
put("heap/unlisted/node_modules/ours/index.js", at=BUILT)

# A tag may be longer than the pieces overlap, or than a piece, when it has a picture in it.
for team, start, size in [("wide", 2**20 - 20, 50_000), ("wider", 0, 3 * 2**20)]:
    put_npm_project(f"heap/{team}")
    tag = f'<img srcset="data:,{"x" * size} 1x, node_modules/pad/index.js 2x">'
    put(f"heap/{team}/index.html", " " * start + tag)

# Each piece of a long page is in the same encoding as its first.
put_npm_project("heap/utf16")
with open("heap/utf16/index.html", "w", encoding="utf-16") as file:
    file.write(" " * (2**20 - 20) + f'<img srcset="data:,{"x" * 50_000} 1x, node_modules/pad 2x">')

# Trees may be deeper than a path can be long.
put_npm_project("heap/deep")
for top in ["heap/deep", "heap/deep/node_modules/pad"]:
    folder = os.open(top, os.O_RDONLY)
    for _ in range(300):
        os.mkdir("a-long-folder-name", dir_fd=folder)
        inner = os.open("a-long-folder-name", os.O_RDONLY, dir_fd=folder)
        os.close(folder)
        folder = inner

lock = os.open("heap", os.O_RDONLY)
fcntl.flock(lock, fcntl.LOCK_EX)
assert run("strip", exit_code=2).output == "declutter: another run is using the heap\n"
os.close(lock)

plan = run("plan").output
report = run("strip").output
print(report)
assert plan.splitlines()[-1].replace("would free", "freed") == report.splitlines()[-1]
assert "MB" not in next(line for line in report.splitlines() if line.startswith("links:"))
for gone in ["compiled/__pycache__", "links/node_modules", "pipes/node_modules", "deep/node_modules"]:
    assert not os.path.lexists(f"heap/{gone}"), gone
for kept in ["lost/__pycache__", "alias/pad/index.js", "long/node_modules", "../outside/precious.txt"]:
    assert os.path.exists(f"heap/{kept}"), kept
assert os.path.exists("heap/wide/node_modules") and os.path.exists("heap/wider/node_modules")
assert "can't make sense of npm-shrinkwrap.json" in report and "ours isn't as" in report
assert os.path.exists("heap/utf16/node_modules")
assert os.path.getsize("heap/links/model.bin") == 5_000_000
assert not [name for name in os.listdir("heap") if name.startswith(".")]
