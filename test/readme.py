#!/usr/bin/env python3
# Runs README.md's example, with $PROGRAM as its build and $PORT as its port, and checks that it
# prints the report that's shown there.
import os
import pathlib
import re
import shlex
import socket
import subprocess
import textwrap
import time

PROJECT = pathlib.Path(__file__).resolve().parent.parent
PORT = os.environ["PORT"]


def wait_for_server():
    deadline = time.monotonic() + 60
    while True:
        with socket.socket() as probe:
            if probe.connect_ex(("127.0.0.1", int(PORT))) == 0:
                return
        assert time.monotonic() < deadline, "the file server didn't start"
        time.sleep(0.1)


blocks = re.findall(r"^    .*\n(?:\n?    .*\n)*", (PROJECT / "README.md").read_text(), re.MULTILINE)
commands, report = map(textwrap.dedent, blocks[:2])
build, serve, *rest = commands.replace("8000", PORT).splitlines()
assert build == "stet build" and serve.endswith(" &")

server = subprocess.Popen("exec " + serve.removesuffix(" &"), shell=True, cwd=PROJECT)
try:
    wait_for_server()
    script = "\n".join(rest).replace("tmp/main", shlex.quote(os.path.abspath(os.environ["PROGRAM"])))
    result = subprocess.run(script, shell=True, cwd=PROJECT, capture_output=True, text=True, timeout=60)
finally:
    server.kill()
assert (result.returncode, result.stdout, result.stderr) == (1, report, ""), result
