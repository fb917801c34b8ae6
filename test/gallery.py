#!/usr/bin/env python3
"""Plans for a page whose links go to and fro between two folders as large as a dataset's."""
import os
import sys

sys.dont_write_bytecode = True
from builder import put, put_npm_project, run

put_npm_project("heap/ann/web")
for folder in ["faces", "thumbs"]:
    for n in range(202_599):
        path, original = f"heap/ann/{folder}/{n}.jpg", f"heap/ann/{folder}/{n - n % 1000}.jpg"
        # Hard links are far quicker to make than files.
        put(path) if path == original else os.link(original, path)

links = "".join(f'<img src="faces/{n}.jpg"><img src="thumbs/{n}.jpg">' for n in range(500))
put("heap/ann/index.html", links + '<script src="web/node_modules/pad/index.js">')

plan = run("plan", time_limit=60)
assert "ann/index.html links into it" in plan.output, plan
