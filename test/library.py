#!/usr/bin/env python3
"""Checks a venv with a 1 GB library in it. Set MODULES for more small files than the gate's."""
import base64
import hashlib
import os
import sys

sys.dont_write_bytecode = True
from builder import BUILT, put, run

SITE = "heap/ann/.venv/lib/python3.11/site-packages"
LIBRARY = f"{SITE}/big/big.so"
SIZE = 10**9


def row(path):
    digest = hashlib.sha256()
    with open(f"{SITE}/{path}", "rb") as file:
        while piece := file.read(2**20):
            digest.update(piece)
    return f"{path},sha256={base64.urlsafe_b64encode(digest.digest()).decode().rstrip('=')},\r\n"


# The library is sparse, so it takes up no disk.
def end_library_with(last_byte):
    with open(LIBRARY, "r+b") as file:
        file.seek(SIZE - 1)
        file.write(last_byte)
    os.utime(LIBRARY, (BUILT, BUILT))


modules = [f"big/part{n % 100}/m{n}.py" for n in range(int(os.environ.get("MODULES", 2000)))]
for path in modules:
    put(f"{SITE}/{path}", path, at=BUILT)
put(LIBRARY)
end_library_with(b"a")
rows = "".join(map(row, modules + ["big/big.so"])) + "big-1.0.dist-info/RECORD,,\r\n"
put(f"{SITE}/big-1.0.dist-info/RECORD", rows, at=BUILT)
put("heap/ann/requirements.txt", "big\n")

plan = run("plan")
assert plan.rows() == ["remove .venv"] and plan.megabytes < 500, plan

end_library_with(b"b")
plan = run("plan")
assert plan.output.splitlines()[1].endswith("site-packages/big/big.so differs from what was installed")
assert plan.megabytes < 500
