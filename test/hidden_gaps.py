#!/usr/bin/env python3
# Puts a ground under the example, and a varnish over it.
from helpers.jobs import EXAMPLE, copy_example, save_png, save_settings
from helpers.program import run

WIDTH, HEIGHT = 600, 420
CAUTION = "Gaps may be hidden by these stencils, which cover nearly all of the print: "


# Recuts the example with one more stencil, which is solid but for a border, and returns the report.
def report_with(job, stencil, border, is_first, paper="#f7f1e3"):
    settings = copy_example(job)
    edge, middle = b"\xff" * WIDTH, b"\xff" * border + bytes(WIDTH - 2 * border) + b"\xff" * border
    save_png(f"{job}/coat.png", WIDTH, [middle if border <= y < HEIGHT - border else edge for y in range(HEIGHT)])
    for other in settings["stencils"]:
        settings["sequences"].append([stencil["name"], other["name"]][::1 if is_first else -1])
    settings["stencils"].append(stencil | {"scan": "coat.png"})
    save_settings(job, settings | {"paper": paper})
    return run(job, f"{job}/out", "--recut", "32")


assert "hidden" not in run(EXAMPLE, "out")

report = report_with("ground", {"name": "ground", "color": "#f7f1e3", "opacity": 1}, 0, True, "#101010")
assert f"open no gaps.\n\n{CAUTION}ground\n\nRecut for" in report, report

varnish = {"name": "varnish", "color": "#ffffff", "opacity": 0.01}
report = report_with("varnish", varnish, 28, False)
assert f"\n\n{CAUTION}varnish\n\nRecut for" in report, report

report = report_with("clear", varnish | {"opacity": 0}, 28, False)
assert "hidden" not in report and "4,769 before, 104 after" in report, report
