#!/usr/bin/env python3
"""Fills the built server to its quotas, and prints how long the heaviest requests take."""
import pathlib
import random
import sys
import time
from concurrent.futures import ThreadPoolExecutor

sys.path.insert(0, str(pathlib.Path(__file__).resolve().parent.parent / "test"))
from harness import DAY, MIDNIGHT, iso, museum

YEAR = 365 * DAY
ROOMS, MONITORED, OBJECTS, REPORTS = 1_000, 100, 100_000, 50_000
random.seed(1)

with museum() as (server, conservator, registrar):
    conservator.ask_all(f"ROOM r{i} 50" for i in range(ROOMS))
    conservator.ask_all(f"OBJECT o{i} {random.randrange(10**7)} 100" for i in range(OBJECTS))
    conservator.ask_all(f"CASE c{i} r{i % ROOMS}" for i in range(OBJECTS))

    # One reading a day makes as many rows as one a minute would. r0 has all the sensors it may.
    rooms = list(range(MONITORED)) + [0] * 99
    conservator.ask_all(f"SENSOR s{i} r{room} {iso(MIDNIGHT - 10 * YEAR)}" for i, room in enumerate(rooms))
    server.report((f"s{i}", at, 40) for at in range(MIDNIGHT - 10 * YEAR, MIDNIGHT, DAY) for i in range(len(rooms)))

    conservator.ask_all(f"MAXIMUM r999 {50 + i % 2} {iso(MIDNIGHT - i * 6000)}" for i in reversed(range(REPORTS)))
    registrar.ask_all(f"{['COVER', 'UNCOVER'][i % 2]} c0 {iso(MIDNIGHT - i * 6000)}" for i in range(REPORTS))
    registrar.ask_all(f"MOVE o0 c{i % 2} {iso(MIDNIGHT - i * 6000)}" for i in range(REPORTS))
    registrar.ask("GROUP suite " + " ".join(f"o{i}" for i in range(1, 201)))

    for request in ["ROOM extra 50", "OBJECT extra 1 1", "CASE extra r0", "SENSOR extra r0 now"]:
        assert conservator.refusal(request).startswith("ERR full")
    for request in ["COVER c0 1999-01-01", "MOVE o0 r0 1999-01-01"]:
        assert registrar.refusal(request).startswith("ERR full")

    def timed_beside_sensors(request, client):
        """Checks that sensors are answered promptly while a heavy write is being worked out."""
        with ThreadPoolExecutor() as pool:
            write = pool.submit(client.timed, request)
            while not write.done():
                sent = time.monotonic()
                server.report([("s0", MIDNIGHT, 40)])
                assert time.monotonic() - sent < 1
                time.sleep(0.1)
            write.result()

    timed_beside_sensors("MOVE suite c0 1970-01-02", registrar)

    for name in ["o0", "suite"]:
        registrar.timed(f"STATUS {name}")
        registrar.timed(f"ROTATE {name}")
        registrar.timed(f"FITS {name} r1 now {iso(MIDNIGHT + 10 * YEAR)}")
        registrar.timed(f"FITS {name} r1 {iso(MIDNIGHT + 9 * YEAR)} {iso(MIDNIGHT + 10 * YEAR)} {iso(MIDNIGHT + 8 * YEAR)}")
    assert len(registrar.timed("MAXIMUMS r999")) == REPORTS + 1
    assert len(registrar.timed("MOVES o0")) == REPORTS
    assert len(registrar.timed("COVERS c0")) == REPORTS
    for request in ["HISTORY o0 1970-01-02 now", "LIGHT r0 1970-01-02 now", "PATTERN r0", "SENSORS r0", "ROOMS"]:
        registrar.timed(request)

    # The largest group, with the longest history, has all the bookings that it may.
    conservator.ask_all(f"ALLOW o{i} {40_000_000 + i} 100" for i in range(1, 201))
    for show in reversed(range(20)):
        opening = MIDNIGHT + 5 * YEAR + show * 90 * DAY
        timed_beside_sensors(f"BOOK s{show} suite r1 {iso(opening)} {iso(opening + 80 * DAY)} now", conservator)
    timed_beside_sensors(f"RESCHEDULE s0 {iso(MIDNIGHT + 4 * YEAR)}", conservator)
    assert len(registrar.timed("BOOKINGS suite")) == 200 * 20
    registrar.timed("ROTATE suite")
    registrar.timed(f"FITS suite r1 {iso(MIDNIGHT + 10 * YEAR - DAY)} {iso(MIDNIGHT + 10 * YEAR)}")
    conservator.timed("CANCEL s0 suite")
    registrar.timed("RETRACT MOVE suite 1970-01-02")

    def display(objects, rooms):
        registrar.ask_all(f"MOVE o{i} r{i % rooms} {iso(MIDNIGHT - random.randrange(YEAR))}" for i in objects)
        registrar.timed(f"DUE {iso(MIDNIGHT + 90 * DAY)}")
        registrar.timed(f"DUE {iso(MIDNIGHT + 10 * YEAR)}")

    display(range(1, 5_000), MONITORED)
    display(range(5_000, OBJECTS), ROOMS)
