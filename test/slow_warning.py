#!/usr/bin/env python3
# Runs jobs that are slow to order for different reasons, until each one warns.
from helpers.program import SLOW_WARNING, kill_once_warned
from helpers.slow_jobs import grays, grid, patchwork

grays("grays", 3)
patchwork("patchwork", 1)
grid("grid", 1)
for job in ["grays", "patchwork", "grid"]:
    assert kill_once_warned(job, f"{job}/out") == SLOW_WARNING, job

# The search mustn't keep the warning waiting on a single core, or in a recut.
assert kill_once_warned("grays", "out", "--recut", "32", STET_CORES="1") == SLOW_WARNING
