#!/usr/bin/env python3
"""Runs the example in README.md, and checks that it prints what's shown there."""
import os
import pathlib
import re
import shutil
import subprocess
import sys

sys.dont_write_bytecode = True  # Or the import would leave a cache in test/helpers/.
from helpers.server import ADMIN, with_server


def run_example(_volunteer, _reviewer):
    readme = (pathlib.Path(__file__).parent.parent / "README.md").read_text("utf-8")
    example = "".join(re.findall(r"^```sh\n(.*?)^```", readme, re.DOTALL | re.MULTILINE))
    shown = re.findall(r"^# (.*)", example, re.MULTILINE)
    settings = {**os.environ, "ADMIN_TOKEN": ADMIN}
    printed = subprocess.check_output(["sh", "-ec", example], env=settings, encoding="utf-8")
    assert shown and printed.splitlines() == shown, printed


if shutil.which("curl") and shutil.which("jq"):
    with_server(run_example)
else:
    with open(os.environ["SKIP_FILE"], "w") as reason:
        reason.write("It needs curl and jq, as the example does.")
