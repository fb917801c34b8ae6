#!/usr/bin/env python3
"""Runs the example in README.md, and checks that it prints what's shown there."""
import os
import re
import shutil
import subprocess
import sys

sys.dont_write_bytecode = True
from builder import PROJECT, RECIPES


def shell(commands):
    return subprocess.run(["sh", "-ec", commands], check=True, stdout=subprocess.PIPE, text=True).stdout


def without_sizes(report):
    """The sizes depend on the disk, and the columns' widths on the sizes."""
    return re.sub(r" +[\d.]+ k?B", " SIZE", report)


with open(f"{PROJECT}/README.md") as file:
    readme = file.read()
[setup] = re.findall(r"```sh\nstet build -o tmp/declutter\n(.*?)```", readme, re.DOTALL)
plan, strip = re.findall(r"```console\n\$ (.*?)\n(.*?)```", readme, re.DOTALL)

# The program has been built already.
os.mkdir("tmp")
os.symlink(os.environ["PROGRAM"], "tmp/declutter")
shutil.copy(RECIPES, "recipes.json")

shell(setup)
for command, shown in [plan, strip]:
    printed = shell(command)
    assert without_sizes(printed) == without_sizes(shown), printed

assert not os.path.exists("tmp/heap/ann/__pycache__") and os.path.exists("tmp/heap/bob/__pycache__")
