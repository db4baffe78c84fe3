#!/usr/bin/env python3
"""Starts the built server on data folders that it has to refuse."""
import os
import subprocess

from harness import PORT, command_line, museum


def exit_code(port, **settings):
    return subprocess.run(command_line(port), env={**os.environ, **settings}, timeout=60).returncode


assert exit_code(PORT, DATA="missing", DATA_THERE="1") == 2
assert not os.path.exists("missing")

with museum() as (server, conservator, _):
    conservator.ask("ROOM east 50")
    assert exit_code(PORT + 1, DATA=server.folder) == 3
    assert conservator.ask("ROOMS") == [{"room": "east", "maximum": "50"}]
