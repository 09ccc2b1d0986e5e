#!/usr/bin/env python3
"""Runs README.md's example on this script's program and port, and expects the report that it shows."""
import os
import re
import shlex
import shutil
import signal
import subprocess
import sys
from contextlib import suppress
from pathlib import Path

from harness import PORT, PROGRAM, read_json

if not (shutil.which("curl") and shutil.which("jq")):
    Path(os.environ["SKIP_FILE"]).write_text("the example needs curl and jq")
    sys.exit()

readme = (Path(__file__).parent.parent / "README.md").read_text()
commands = "".join(re.findall(r"```sh\n(.*?)```", readme, re.S))
[report] = re.findall(r"```json\n(.*?)```", readme, re.S)
for shown, here in [("stet build\n", ""), (":8080", f":{PORT}"), ("tmp/main", shlex.quote(PROGRAM))]:
    commands = commands.replace(shown, here)

with subprocess.Popen(["sh", "-ec", commands], stdout=subprocess.PIPE, start_new_session=True) as shell:
    try:
        printed, _ = shell.communicate(timeout=60)
    finally:
        # An example that stops early leaves its server running.
        with suppress(ProcessLookupError):
            os.killpg(shell.pid, signal.SIGKILL)

replies = [read_json(line) for line in printed.splitlines() if line.startswith(b"{")]
assert shell.returncode == 0 and not any("error" in reply for reply in replies), printed
assert replies[-1] == read_json(report), replies[-1]
