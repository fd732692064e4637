#!/usr/bin/env python3
# Kills a run with --replace while it's comparing orders, in a folder that holds earlier results.
import shutil

from helpers.jobs import EXAMPLE, files_in
from helpers.program import SLOW_WARNING, kill_once_warned, run
from helpers.slow_jobs import grays

run(EXAMPLE, "out", "--recut", "32")
before = files_in("out")
assert len(before) == 26

grays("grays", 1)
assert kill_once_warned("grays", "out", "--replace") == SLOW_WARNING
assert files_in("out") == before

# A run that would remove its own job is refused at once, and not after its search.
shutil.copytree("grays", "out/recut", dirs_exist_ok=True)
assert "would remove this file of the job" in kill_once_warned("out/recut", "out", "--replace")
