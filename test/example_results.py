#!/usr/bin/env python3
# Compares the example's results with those that are known to be right.
import hashlib
import pathlib

from helpers.jobs import EXAMPLE, files_in
from helpers.program import run


# Covers the name and the bytes of every file.
def digest_of(folder):
    files = files_in(folder)
    lines = [f"{folder}/{name} {hashlib.sha256(files[name]).hexdigest()}\n" for name in sorted(files, key=pathlib.Path)]
    return hashlib.sha256("".join(lines).encode()).hexdigest()[:16]


rows = [line.split(maxsplit=2) for line in run(EXAMPLE, "five", "--proofs", "5").splitlines()[2:7]]
assert [difference for _, difference, _ in rows] == ["1.91", "1.99", "2.12", "2.22", "8.23"], rows
assert rows[4][2] == "sea, sky, dusk, hills, sun, boat", rows

# These need new digests after any change that's meant to alter a result, even just its packing.
run(EXAMPLE, "usual")
run(EXAMPLE, "recut", "--recut", "32")
digests = digest_of("usual"), digest_of("recut")
assert digests == ("d498299d9bda1733", "9dbe53ced355d01d"), digests
