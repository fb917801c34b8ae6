#!/usr/bin/env python3
"""Plans for a demo whose folders all have symbolic links to each other, which their pages name."""
import os
import sys

sys.dont_write_bytecode = True
from builder import put, put_npm_project, run

rooms = range(int(os.environ.get("ROOMS", 12)))
put_npm_project("heap/ann/admin")
put_npm_project("heap/ann/web")
os.symlink("../room0", "heap/ann/web/show")
links = "".join(f'<a href="to{n}/"><a href="to{n}/p.html">' for n in rooms)
for room in rooms:
    put(f"heap/ann/room{room}/p.html", links + '<script src="../node_modules/pad/index.js">')
    for other in rooms:
        os.symlink(f"../room{other}", f"heap/ann/room{room}/to{other}")

for line in ["web/show", "web/show/p.html"]:
    put("heap/ann/DEMO.txt", line)
    rows = run("plan", time_limit=60).rows()
    assert rows == ["remove admin/node_modules", "keep web/node_modules"], rows
