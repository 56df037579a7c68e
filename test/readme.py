#!/usr/bin/env python3
"""Runs README.md's example on the built server, and checks that it prints what README.md says."""
import os
import re
import subprocess
from pathlib import Path

readme = (Path(__file__).resolve().parent.parent / "README.md").read_text()
tokens = re.search(r"ADMIN_TOKENS=(\S+)", readme)[1]
example = re.search(r"```sh\n(.*?)```", readme, re.DOTALL)[1].replace("8080", os.environ["PORT"])
expected = re.findall(r"^#> (.*)", example, re.MULTILINE)

env = dict(os.environ, ADMIN_TOKENS=tokens)
with open("server.log", "ab") as log:
    server = subprocess.Popen([env["PROGRAM"]], env=env, stdout=subprocess.PIPE, stderr=log)
try:
    assert server.stdout.readline().decode() == f"ready {env['PORT']}\n"
    printed = subprocess.check_output(["sh", "-e", "-c", example], text=True, timeout=60).splitlines()
finally:
    server.kill()

assert len(printed) == len(expected), printed
for line, wanted in zip(printed, expected):
    assert re.fullmatch(".*".join(map(re.escape, wanted.split("…"))), line), (line, wanted)
