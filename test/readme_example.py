#!/usr/bin/env python3
"""Runs README.md's example on the built server, and checks that it prints what README.md says."""
import os
import re
import subprocess
from pathlib import Path

readme = (Path(__file__).resolve().parent.parent / "README.md").read_text()
example = re.search(r"```sh\n(.*?)```", readme, re.DOTALL)[1]
expected = re.search(r"```text\n(.*?)```", readme, re.DOTALL)[1]

os.environ["ORGANIZER_TOKEN"] = "the-organizer-token-for-this-script"
server = subprocess.Popen([os.environ["PROGRAM"]], stdout=subprocess.PIPE)
try:
    assert server.stdout.readline(), "the server didn't start"
    printed = subprocess.check_output(["sh", "-ec", example], text=True, timeout=60)
    assert printed == expected, printed
finally:
    server.kill()
