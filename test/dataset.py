#!/usr/bin/env python3
"""Plans for a demo with a dataset in it. Set MEGABYTES for a larger one than the gate's."""
import os
import random
import sys

sys.dont_write_bytecode = True
from builder import put, put_npm_project, run

size = int(os.environ.get("MEGABYTES", 100)) * 10**6
put_npm_project("heap/ann/admin")
put_npm_project("heap/ann/web")
put("heap/ann/DEMO.txt", "app.py")
put("heap/ann/app.py", 'read_csv("data.csv")')

# The pictures' names start as the rows' numbers do.
for n in range(100):
    put(f"heap/ann/faces/{n}.jpg")

draw = random.Random(1)
with open("heap/ann/data.csv", "w") as file:
    file.write("node_modules,score\n")
    for start in range(0, size, 1000):
        file.writelines(
            f"{n},{draw.random():.6f},{draw.random() * 100:.5f},u{draw.getrandbits(32):08x},2026-10-18\n"
            for n in range(start, start + 1000)
        )
        if file.tell() >= size:
            break
    file.write("web,0.763775\n")

plan = run("plan")
assert plan.rows() == ["remove admin/node_modules", "keep web/node_modules"], plan
assert plan.megabytes < 200
