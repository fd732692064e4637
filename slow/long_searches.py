#!/usr/bin/env python3
# Runs the slow jobs that are too costly for the gate. PROGRAM is the built program's whole path.
import os
import pathlib
import subprocess
import sys
import tempfile

PROJECT = pathlib.Path(__file__).resolve().parent.parent
sys.path.append(str(PROJECT / "test"))

from helpers.jobs import read_settings, save_settings
from helpers.program import SLOW_WARNING, kill_once_warned, outcome
from helpers.slow_jobs import patchwork

with tempfile.TemporaryDirectory() as folder:
    os.chdir(folder)

    # Nine grainy A3 scans, at the default levels.
    subprocess.run(["cc", "-O2", PROJECT / "bench/make_job.c", "-o", "make_job", "-lz", "-lm"], check=True)
    subprocess.run(["./make_job"], env={"STENCILS": "9"}, check=True)
    settings = read_settings(".")
    del settings["sequences"], settings["slip"]
    for stencil in settings["stencils"]:
        del stencil["blank"], stencil["solid"]
    save_settings(".", settings)
    assert kill_once_warned(".", "grainy") == SLOW_WARNING

    # A search that has warned still runs to its end.
    patchwork("patchwork", 3)
    code, report, errors = outcome("patchwork", "out")
    assert (code, errors) == (0, SLOW_WARNING), errors
    assert report.splitlines()[2].split()[1] == "19.05", report
    assert pathlib.Path("out/report.txt").read_text() == report and "warning" not in report
