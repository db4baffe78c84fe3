#!/usr/bin/env python3
"""Times the built server's forecasts for 5,000 objects that only just keep to their allowances."""
import contextlib
import os
import random
import tempfile
import time

from gallery import DAY, Server, iso

OBJECTS, GROUP_SIZE, TIME_LIMIT = 5_000, 200, 10
NOW = int(time.time()) // 300 * 300

os.environ["TZ"] = "EST5EDT,M3.2.0,M11.1.0"
time.tzset()


def day(number):
    return iso(NOW + number * DAY)


def daylight(seconds):
    return 41 if 8 <= time.localtime(seconds).tm_hour < 18 else 0


@contextlib.contextmanager
def museum():
    """A new server. `hall` has no sensors, and is charged 438,300 lux-hours a year."""
    os.environ["DATA"] = tempfile.mkdtemp(dir=".")
    with Server() as server:
        conservator, registrar = server.sign_in("conservator"), server.sign_in("registrar")
        conservator.ask("ROOM hall 50")
        yield server, conservator, registrar


def light_north(server, conservator):
    """Has `north` measured at about 149,750 lux-hours a year, for the last 400 days."""
    conservator.ask(f"SENSOR n1 north {day(-400)}")
    server.report(("n1", at, daylight(at)) for at in range(NOW - 400 * DAY, NOW + 1, 300))


def add_groups(registrar):
    groups = [f"g{i}" for i in range(OBJECTS // GROUP_SIZE)]
    for i, group in enumerate(groups):
        members = (f"o{i * GROUP_SIZE + member}" for member in range(GROUP_SIZE))
        registrar.ask(f"GROUP {group} {' '.join(members)}")
    return groups


def promptly(client, *requests):
    """Returns the lines of all the replies, which have one time limit between them."""
    start = time.monotonic()
    client.socket.settimeout(TIME_LIMIT)
    lines = [line for request in requests for line in client.ask(request)]
    client.socket.settimeout(300)
    seconds = time.monotonic() - start
    print(f"{seconds:6.2f} s {len(lines):5} lines  {requests[0]}", flush=True)
    assert seconds < TIME_LIMIT
    return lines


def due_in_a_measured_room():
    with museum() as (server, conservator, registrar):
        conservator.ask("ROOM north 50")
        conservator.ask_all(f"OBJECT o{i} 150000 1" for i in range(OBJECTS))
        registrar.ask_all(f"MOVE o{i} north {day(-30 - i % 360)}" for i in range(OBJECTS))
        light_north(server, conservator)
        assert promptly(conservator, f"DUE {day(3650)}") == []


def due_in_a_room_without_sensors():
    with museum() as (_, conservator, registrar):
        conservator.ask_all(f"OBJECT o{i} 439000 1" for i in range(OBJECTS))
        registrar.ask_all(f"MOVE o{i} hall {day(-400)}" for i in range(OBJECTS))
        assert promptly(conservator, f"DUE {day(3650)}") == []
        conservator.ask_all(f"ALLOW o{i} 438300 1" for i in range(OBJECTS))
        assert promptly(conservator, f"DUE {day(3650)}") == []


def long_bookings():
    with museum() as (_, conservator, registrar):
        conservator.ask_all(f"OBJECT o{i} 439000 1" for i in range(OBJECTS))
        groups = add_groups(registrar)
        promptly(conservator, *(f"BOOK perm {group} hall {day(10)} {day(3600)}" for group in groups))
        for request in ["BOOKINGS", f"RESCHEDULE perm {day(20)}"]:
            assert [line["fits"] for line in promptly(conservator, request)] == ["yes"] * OBJECTS


def varied_objects():
    """No two objects are alike, and some are a little short of light."""
    rng = random.Random(1)
    with museum() as (server, conservator, registrar):
        conservator.ask_all(["ROOM north 50", "ROOM annex 50"])
        cases = [f"c{i}" for i in range(5)]
        for i, case in enumerate(cases):
            conservator.ask(f"CASE {case} north")
            for midnight in range(NOW // DAY * DAY - 400 * DAY, NOW - DAY, DAY):
                dusk, dawn = midnight + 3600 + 60 * i, midnight + 36_000  # Both are in the dark.
                registrar.ask_all([f"COVER {case} {iso(dusk)}", f"UNCOVER {case} {iso(dawn)}"])

        objects, moves = [], []
        for i in range(OBJECTS):
            years, arrival = rng.randint(1, 5), NOW - rng.randrange(DAY, 399 * DAY)
            if rng.random() < 0.5:
                yearly, places = 149_750, ["north", rng.choice(cases)]
            else:
                yearly, places = 438_300, ["hall", "annex"]
            objects.append(f"OBJECT o{i} {yearly * years + rng.randrange(-20, 400)} {years}")
            moves.append(f"MOVE o{i} {rng.choice(places)} {iso(arrival)}")
            moves.append(f"MOVE o{i} {rng.choice(places)} {iso(rng.randrange(arrival + 60, NOW))}")
        conservator.ask_all(objects)
        registrar.ask_all(moves)
        light_north(server, conservator)
        assert 0 < len(promptly(conservator, f"DUE {day(3650)}")) < OBJECTS / 2


def displays_with_long_bookings():
    """The light that's kept for a booking is worked out by a search of its own."""
    with museum() as (_, conservator, registrar):
        conservator.ask_all(f"OBJECT o{i} {5 * 438_300 + i % 700} 5" for i in range(OBJECTS))
        groups = add_groups(registrar)
        registrar.ask_all(f"MOVE {group} hall {day(-2000)}" for group in groups)
        promptly(conservator, *(f"BOOK perm {group} hall {day(10)} {day(3600)}" for group in groups))
        assert [line["for"] for line in promptly(conservator, f"DUE {day(3650)}")] == ["perm"] * len(groups)

        # They've now had a rest, and their bookings are a little short of light.
        registrar.ask_all(f"MOVE {group} storage {day(-1800)}" for group in groups)
        registrar.ask_all(f"MOVE {group} hall {day(-1780)}" for group in groups)
        conservator.ask_all(f"ALLOW o{i} {5 * 438_300 - 1 - i % 700} 5" for i in range(OBJECTS))
        assert [line["for"] for line in promptly(conservator, f"DUE {day(3650)}")] == ["perm"] * len(groups)


if __name__ == "__main__":
    due_in_a_measured_room()
    due_in_a_room_without_sensors()
    long_bookings()
    varied_objects()
    displays_with_long_bookings()
