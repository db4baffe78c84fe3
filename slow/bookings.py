#!/usr/bin/env python3
"""Gives 100,000 objects 20 bookings each, with the longest names, and times the heaviest requests."""
import pathlib
import random
import sys

sys.path.insert(0, str(pathlib.Path(__file__).resolve().parent.parent / "test"))
from harness import DAY, MIDNIGHT, iso, museum

ROOMS, OBJECTS, GROUP_SIZE, SHOWS = 1_000, 100_000, 200, 20
GROUPS = OBJECTS // GROUP_SIZE
random.seed(1)


def name(kind, number):
    return f"{kind}{number:063}"


with museum() as (server, conservator, registrar):
    conservator.ask_all(f"ROOM {name('r', i)} 50" for i in range(ROOMS))
    conservator.ask_all(f"OBJECT {name('o', i)} {random.randrange(450_000, 600_000)} 5" for i in range(OBJECTS))
    for group in range(GROUPS):
        members = (name("o", group * GROUP_SIZE + i) for i in range(GROUP_SIZE))
        registrar.ask(f"GROUP g{group} {' '.join(members)}")

    # Each group has its own dates, and each show takes 36,000 lux-hours.
    for show in range(SHOWS):
        for group in range(GROUPS):
            opening = MIDNIGHT + (100 + 180 * show) * DAY + group * 60
            place = name("r", random.randrange(ROOMS))
            conservator.ask(f"BOOK {name('s', show)} g{group} {place} {iso(opening)} {iso(opening + 30 * DAY)}")
    extra = f"BOOK extra g0 {name('r', 0)} {iso(MIDNIGHT + 2 * DAY)} {iso(MIDNIGHT + 3 * DAY)}"
    assert conservator.refusal(extra).startswith("ERR full")

    server.crash()
    conservator, registrar = server.sign_in("conservator"), server.sign_in("registrar")
    registrar.ask_all(f"MOVE g{group} {name('r', group)} now" for group in range(GROUPS))

    # These lines are only counted, since there are too many to parse and keep.
    assert len(conservator.timed("BOOKINGS", parse=bool)) == OBJECTS * SHOWS
    assert len(conservator.timed(f"DUE {iso(MIDNIGHT + 3650 * DAY)}")) == GROUPS

    # Every object is in this show. The second time is a repeat.
    for _ in range(2):
        assert len(conservator.timed(f"RESCHEDULE {name('s', 0)} {iso(MIDNIGHT + 50 * DAY)}")) == OBJECTS
    assert conservator.refusal(f"RESCHEDULE {name('s', 0)} {iso(MIDNIGHT + 280 * DAY)}").startswith("ERR conflict")
    conservator.timed(f"CANCEL {name('s', 0)}")
    assert len(conservator.timed("BOOKINGS g0")) == GROUP_SIZE * (SHOWS - 1)
    conservator.timed(extra)
    assert len(conservator.timed(f"RESCHEDULE extra {iso(MIDNIGHT + 4 * DAY)}")) == GROUP_SIZE
