#!/usr/bin/env python3
# Runs the example again into a folder that holds its earlier results.
import os
import pathlib
import shutil

from helpers.jobs import EXAMPLE, copy_example, files_in, remove_folders
from helpers.program import refusal, run, start


def write(name, contents):
    pathlib.Path(name).parent.mkdir(parents=True, exist_ok=True)
    pathlib.Path(name).write_bytes(contents)


# Starts afresh, with the example in job/ and its results at --recut 32 in out/.
def reset():
    remove_folders("job", "out", "new")
    copy_example("job")
    run("job", "out", "--recut", "32")
    return files_in("out")


# Returns the files in out/, once they've been compared with a new folder's.
def replace(*options, kept={}):
    assert run("job", "out", "--replace", *options) == run("job", "new", *options)
    assert files_in("out") == files_in("new") | kept
    return files_in("out")


assert "--replace" in run("--help")

reset()
kinds = sorted(name.split("-")[0] for name in replace("--proofs", "1"))
assert kinds == ["gaps.png"] + ["overlap"] * 4 + ["proof", "report.txt"] + ["slip"] * 3
assert not os.path.exists("out/recut")

reset()
files = replace("--recut", "0")
assert b"Nothing was added." in files["report.txt"]
assert not any(name.startswith("cut-") for name in files)

reset()
write("job/job.json", files_in("job")["job.json"].replace(b'"sea"', b'"water"'))
files = replace("--recut", "32")
assert all(f"{kind}4-water.png" in files for kind in ["slip-", "overlap-", "cut-", "recut/"])
assert not any("sea" in name for name in files)

reset()
mine = {name: name.encode() for name in ["notes.txt", "proof-final.png", "old/proof-1.png", "recut/notes.txt"]}
for name, contents in mine.items():
    write(f"out/{name}", contents)
write(os.fsdecode(b"out/cut-1-\xff.png"), b"A name needn't be UTF-8.")
replace(kept=mine)
assert os.listdir("out/recut") == ["notes.txt"]

before = reset()
scan = files_in("job")["sea.png"]
for size in [len(scan) // 2, len(scan) - 1]:
    write("job/sea.png", scan[:size])
    assert "sea.png" in refusal("job", "out", "--replace")
    assert files_in("out") == before

# None of these may touch the folder either.
write("job/sea.png", scan)
assert refusal("job", "out") == "inkorder: out: the results need a new or empty folder, or --replace\n"
assert "--replace" in refusal("job", "out/recut")
assert "255" in refusal("job", "out", "--replace", "--recut", "256", exit_code=2)
os.symlink("out/recut", "link")
for job in ["out/recut", "link", os.path.abspath("out/recut")]:
    assert "would remove this file of the job" in refusal("--replace", job, "out")
os.remove("job/drawing.png")
assert "drawing.png" in refusal("job", "out", "--replace")
assert files_in("out") == before
assert "drawing.png" in refusal("job", "new", "--replace") and not os.path.exists("new")

# A copy of recut/ can be run into the folder that it came from, even one made of hard links.
shutil.copytree("out/recut", "copy", copy_function=os.link)
copied = files_in("copy")
run("copy", "out", "--replace")
assert files_in("copy") == copied and files_in("out")["proof-1.png"] == before["recut-proof.png"]

# Runs that start together take turns.
reset()
choices = [["--proofs", "1"], ["--proofs", "5"], ["--recut", "0"], ["--recut", "255"]]
for process in [start("job", "out", "--replace", *options) for options in choices]:
    assert process.communicate()[1] == "" and process.returncode == 0
for index, options in enumerate(choices):
    run("job", f"new/{index}", *options)
assert any(files_in("out") == files_in(f"new/{index}") for index in range(len(choices)))
assert files_in("job") == files_in(EXAMPLE)
