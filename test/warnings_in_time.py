#!/usr/bin/env python3
# Draws jobs of every slow kind, from a few stencils to many. Whichever of them turn out to be slow,
# none may go five seconds in silence, none may warn twice, and a quick one mustn't be called slow.
import concurrent.futures
import random
import subprocess
import time

from helpers.program import SLOW_WARNING, start
from helpers.slow_jobs import grays, grid, patchwork, specks


def check(job):
    began = time.monotonic()
    with start(job, f"{job}/out") as process:
        try:
            assert process.wait(5) == 0, job
        except subprocess.TimeoutExpired:
            process.kill()
        seconds = time.monotonic() - began
        lines = process.stderr.readlines()
    assert lines in ([], [SLOW_WARNING]) or (len(lines) == 1 and "stencils overlap at" in lines[0]), (job, lines)
    assert seconds < 5 or lines, f"{job} was silent for five seconds"
    assert seconds > 1 or SLOW_WARNING not in lines, f"{job} was quick, but was called slow"


rng, jobs = random.Random(1), []
for make, counts in [(grays, [6, 18]), (patchwork, [12, 30]), (grid, [20, 60]), (specks, [5, 9, 10])]:
    for count in counts:
        seed = rng.randrange(1000)
        jobs.append(f"{make.__name__}-{count}-{seed}")
        make(jobs[-1], seed, count)

with concurrent.futures.ThreadPoolExecutor(2) as pool:
    list(pool.map(check, jobs))
