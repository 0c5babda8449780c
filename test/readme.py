#!/usr/bin/env python3
"""Runs the examples in README.md as they're written there, and compares what they print."""

import pathlib
import re
import subprocess
import sys


def check(what, program, shown):
    path = pathlib.Path("tmp/readme_example.stet")
    path.parent.mkdir(exist_ok=True)
    path.write_text(program.replace("import local/waves", "import waves"))
    printed = subprocess.run(["stet", "run", path], stdout=subprocess.PIPE, text=True, check=True)
    if printed.stdout != shown:
        sys.exit(f"{what} prints:\n{printed.stdout}but the README shows:\n{shown}")


def add_to_main(program, lines):
    return program.replace("waves { ", "waves { Cut, ", 1).removesuffix("}\n") + lines + "}\n"


readme = pathlib.Path("README.md").read_text()
ring, spiral, cuts = re.findall(r"```stet\n(.*?)```\n```text\n(.*?)```", readme, re.DOTALL)
check("The ring", *ring)
check("The spiral", *spiral)
check("The trial of cuts", add_to_main(spiral[0], cuts[0]), spiral[1] + cuts[1])

# What becomes of a cut mustn't depend on where the example happens to stop looking.
longer, run_count = re.subn(r"until: ", "until: 10 * ", cuts[0])
assert run_count > 0
check("With longer runs, the trial of cuts", add_to_main(spiral[0], longer), spiral[1] + cuts[1])
