#!/usr/bin/env python3
"""Tries the built program and the sample recipes on what only a real kernel has."""
import fcntl
import os
import py_compile
import sys
from os.path import exists, lexists

sys.dont_write_bytecode = True
from builder import BUILT, put, put_npm_project, run

PIECE = 2**20  # how much of a page the program reads at a time


def case(check):
    """Runs a check in a folder of its own, so that it has its own heap."""
    print(check.__name__)
    os.mkdir(check.__name__)
    os.chdir(check.__name__)
    check()
    os.chdir("..")


def strip():
    """Strips the heap and returns the report. It has to free what was planned, and leave no ticket."""
    plan, done = run("plan"), run("strip")
    print(done.output)
    assert plan.total().replace("would free", "freed") == done.total()
    assert not [name for name in os.listdir("heap") if name.startswith(".")]
    return done.output


@case
def pythons_own_output_goes_unless_a_source_is_lost():
    for team in ["heap/compiled", "heap/lost"]:
        for name in ["app", "model"]:
            put(f"{team}/{name}.py")
            py_compile.compile(f"{team}/{name}.py", f"{team}/__pycache__/{name}.cpython-3.pyc")
    os.remove("heap/lost/model.py")
    strip()
    assert not lexists("heap/compiled/__pycache__")
    assert exists("heap/lost/__pycache__")


@case
def a_link_out_of_a_removed_folder_is_not_followed():
    put_npm_project("heap/ann", links=["out"])
    put("outside/precious.txt")
    os.symlink(os.path.abspath("outside"), "heap/ann/node_modules/out")
    strip()
    assert not lexists("heap/ann/node_modules")
    assert exists("outside/precious.txt")


@case
def a_hard_links_bytes_are_not_counted_as_saved():
    put_npm_project("heap/ann")
    put("heap/ann/model.bin", "x" * 5_000_000, at=BUILT)
    os.link("heap/ann/model.bin", "heap/ann/node_modules/pad/model.bin")
    assert "MB" not in strip()
    assert not lexists("heap/ann/node_modules")
    assert os.path.getsize("heap/ann/model.bin") == 5_000_000


@case
def a_link_counts_by_another_name_for_the_heap_and_with_a_name_that_is_not_utf8():
    odd = os.fsdecode(b"caf\xe9")
    put_npm_project(f"heap/ann/{odd}")
    os.symlink("heap", "nickname")
    os.symlink(os.path.abspath(f"nickname/ann/{odd}/node_modules/pad"), "heap/ann/pad")
    strip()
    assert exists("heap/ann/pad/index.js")


@case
def pipes_do_not_hang_a_run():
    put_npm_project("heap/ann", ["pipe"])
    os.mkfifo("heap/ann/page.html")
    os.mkfifo("heap/ann/node_modules/pipe")
    strip()
    assert not lexists("heap/ann/node_modules")


@case
def a_pipe_with_a_records_name_makes_no_sense():
    put_npm_project("heap/ann")
    os.mkfifo("heap/ann/npm-shrinkwrap.json")
    assert "can't make sense of npm-shrinkwrap.json" in strip()


@case
def the_sample_recipe_finds_a_package_that_is_not_listed():
    put_npm_project("heap/ann")
    put("heap/ann/node_modules/ours/index.js", at=BUILT)
    assert "ours isn't as" in strip()


@case
def a_link_is_found_where_a_long_page_is_read_in_two_pieces():
    put_npm_project("heap/ann")
    put("heap/ann/index.html", " " * (PIECE - 20) + '<script src="node_modules/pad/index.js">')
    strip()
    assert exists("heap/ann/node_modules")


@case
def a_tag_with_a_picture_in_it_may_be_longer_than_the_overlap_or_than_a_piece():
    for team, start, size in [("wide", PIECE - 20, 50_000), ("wider", 0, 3 * PIECE)]:
        put_npm_project(f"heap/{team}")
        tag = f'<img srcset="data:,{"x" * size} 1x, node_modules/pad/index.js 2x">'
        put(f"heap/{team}/index.html", " " * start + tag)
    strip()
    assert exists("heap/wide/node_modules") and exists("heap/wider/node_modules")


@case
def each_piece_of_a_long_page_is_in_the_same_encoding_as_its_first():
    put_npm_project("heap/ann")
    tag = f'<img srcset="data:,{"x" * 50_000} 1x, node_modules/pad 2x">'
    with open("heap/ann/index.html", "w", encoding="utf-16") as file:
        file.write(" " * (PIECE - 20) + tag)
    strip()
    assert exists("heap/ann/node_modules")


@case
def trees_may_be_deeper_than_a_path_can_be_long():
    put_npm_project("heap/ann")
    for top in ["heap/ann", "heap/ann/node_modules/pad"]:
        folder = os.open(top, os.O_RDONLY)
        for _ in range(300):
            os.mkdir("a-long-folder-name", dir_fd=folder)
            inner = os.open("a-long-folder-name", os.O_RDONLY, dir_fd=folder)
            os.close(folder)
            folder = inner
        os.close(folder)
    strip()
    assert not lexists("heap/ann/node_modules")


@case
def a_strip_refuses_a_heap_that_is_locked():
    put_npm_project("heap/ann")
    lock = os.open("heap", os.O_RDONLY)
    fcntl.flock(lock, fcntl.LOCK_EX)
    assert run("strip", exit_code=2).output == "declutter: another run is using the heap\n"
    os.close(lock)
    strip()
    assert not lexists("heap/ann/node_modules")
