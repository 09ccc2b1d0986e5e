#!/usr/bin/env python3
"""A new book with no owner could never be used, so the server refuses to start one."""
import subprocess

from harness import PROGRAM

refused = subprocess.run([PROGRAM], capture_output=True, timeout=30)
assert refused.returncode == 2 and b"OWNER_NAME" in refused.stderr, refused
