#!/usr/bin/env python3
"""Plans for a demo whose one file names thousands of folders, each a starting place for its words."""
import sys

sys.dont_write_bytecode = True
from builder import BUILT, put, put_npm_project, run

put_npm_project("heap/ann/web", [f"p{n}" for n in range(3000)])
put_npm_project("heap/ann/api")
put_npm_project("heap/ann/unused")
lines = ["node_modules lib"]
for n in range(3000):
    put(f"heap/ann/web/node_modules/p{n}/lib/.keep", at=BUILT)
    words = " ".join(f"word{n}_{k}" for k in range(25))
    lines.append(f'p{n} require("../p{n}") require("../gone{n}") call().method{n} {words}')
put("heap/ann/web/node_modules/p2999/lib/last.js", "api/node_modules", at=BUILT)
put("heap/ann/web/bundle.js", "\n".join(lines + ["last.js"]))
put("heap/ann/DEMO.txt", "web/bundle.js")

# It takes about a second, and minutes if each word is tried from each folder.
rows = run("plan", time_limit=45).rows()
assert rows == ["keep api/node_modules", "remove unused/node_modules", "keep web/node_modules"], rows
