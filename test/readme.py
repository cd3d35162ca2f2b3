#!/usr/bin/env python3
"""Runs the example in README.md just as it's shown, with $PROGRAM on the PATH as one-reply."""
import os, pathlib, re, subprocess
from program import PROGRAM

readme = (pathlib.Path(__file__).parent.parent / "README.md").read_text()
example = "".join(re.findall(r"^```sh\n(.*?)^```$", readme, re.MULTILINE | re.DOTALL))
os.mkdir("bin")
os.symlink(PROGRAM, "bin/one-reply")
os.mkdir("empty")
environment = {**os.environ, "PATH": os.path.abspath("bin") + ":" + os.environ["PATH"]}
printed = subprocess.run(["sh", "-ec", example], cwd="empty", env=environment, text=True,
                         stdout=subprocess.PIPE, check=True, timeout=60).stdout

for text in ["  waiting  ", "Queued the reply to cy@example.com.", "\n\nYes, it is on its way.\n",
             "Reopened cy@example.com.", "--- Closed by bob"]:
    assert text in printed, f"no {text!r} in {printed!r}"
