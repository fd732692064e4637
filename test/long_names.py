#!/usr/bin/env python3
# Gives one of the example's stencils a long name, on a real disk.
import os

from helpers.jobs import copy_example, files_in, save_settings
from helpers.program import refusal, run

settings = copy_example("job")


def rename_sea(name):
    settings["stencils"][3]["name"] = name
    save_settings("job", settings)


for name in ["s" * 200, "海" * 66 + "ab"]:
    rename_sea(name)
    run("job", "out", "--recut", "32", "--replace")
    before = files_in("out")
    assert len(before) == 26 and os.path.exists(f"out/overlap-4-{name}.png")

for name in ["s" * 246, "s" * 201, "海" * 67]:
    rename_sea(name)
    assert "200" in refusal("job", "out", "--recut", "32", "--replace"), name
    assert files_in("out") == before, name
