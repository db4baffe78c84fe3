#!/usr/bin/env python3
"""Keeps the built server answering long requests while its store compacts the readings' files."""
import pathlib
import sys
import time

sys.path.insert(0, str(pathlib.Path(__file__).resolve().parent.parent / "test"))
from harness import day, light_north, museum

ROOMS = 100

with museum() as (server, conservator, registrar):
    # Each DUE spends seconds on rooms that have no readings, and only then reads those of north.
    conservator.ask_all(f"ROOM r{i} 50" for i in range(ROOMS))
    conservator.ask_all(f"OBJECT o{i} 439000 1" for i in range(ROOMS))
    registrar.ask_all(f"MOVE o{i} r{i} {day(-400)}" for i in range(ROOMS))
    conservator.ask_all(["ROOM north 50", "OBJECT quilt 150000 1"])
    registrar.ask(f"MOVE quilt north {day(-100)}")
    light_north(server, conservator)

    # The store compacts within about a minute of the readings.
    end = time.monotonic() + 90
    while time.monotonic() < end:
        assert conservator.ask(f"DUE {day(3650)}") == []
