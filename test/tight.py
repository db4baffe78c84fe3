#!/usr/bin/env python3
"""Times the built server's forecasts for 5,000 objects that only just keep to their allowances."""
import random

from harness import DAY, MIDNIGHT, NOW, day, iso, light_north, museum

OBJECTS, GROUP_SIZE, TIME_LIMIT = 5_000, 200, 10
ADD_HALL = "ROOM hall 50"  # It has no sensors, and is charged 438,300 lux-hours a year.


def add_groups(registrar):
    groups = [f"g{i}" for i in range(OBJECTS // GROUP_SIZE)]
    for i, group in enumerate(groups):
        members = (f"o{i * GROUP_SIZE + member}" for member in range(GROUP_SIZE))
        registrar.ask(f"GROUP {group} {' '.join(members)}")
    return groups


def due_in_a_measured_room():
    with museum() as (server, conservator, registrar):
        conservator.ask("ROOM north 50")
        conservator.ask_all(f"OBJECT o{i} 150000 1" for i in range(OBJECTS))
        registrar.ask_all(f"MOVE o{i} north {day(-30 - i % 360)}" for i in range(OBJECTS))
        light_north(server, conservator)
        assert conservator.timed(f"DUE {day(3650)}", limit=TIME_LIMIT) == []


def due_in_a_room_without_sensors():
    with museum() as (_, conservator, registrar):
        conservator.ask(ADD_HALL)
        conservator.ask_all(f"OBJECT o{i} 439000 1" for i in range(OBJECTS))
        registrar.ask_all(f"MOVE o{i} hall {day(-400)}" for i in range(OBJECTS))
        assert conservator.timed(f"DUE {day(3650)}", limit=TIME_LIMIT) == []
        conservator.ask_all(f"ALLOW o{i} 438300 1" for i in range(OBJECTS))
        assert conservator.timed(f"DUE {day(3650)}", limit=TIME_LIMIT) == []


def long_bookings():
    with museum() as (_, conservator, registrar):
        conservator.ask(ADD_HALL)
        conservator.ask_all(f"OBJECT o{i} 439000 1" for i in range(OBJECTS))
        groups = add_groups(registrar)
        bookings = (f"BOOK perm {group} hall {day(10)} {day(3600)}" for group in groups)
        conservator.timed(*bookings, limit=TIME_LIMIT)
        for request in ["BOOKINGS", f"RESCHEDULE perm {day(20)}"]:
            lines = conservator.timed(request, limit=TIME_LIMIT)
            assert [line["fits"] for line in lines] == ["yes"] * OBJECTS


def varied_objects():
    """No two objects are alike, and some are a little short of light."""
    rng = random.Random(1)
    with museum() as (server, conservator, registrar):
        conservator.ask_all([ADD_HALL, "ROOM north 50", "ROOM annex 50"])
        cases = [f"c{i}" for i in range(5)]
        for i, case in enumerate(cases):
            conservator.ask(f"CASE {case} north")
            for midnight in range(MIDNIGHT - 400 * DAY, NOW - DAY, DAY):
                dusk, dawn = midnight + 3600 + 60 * i, midnight + 36_000  # Both are in the dark.
                registrar.ask_all([f"COVER {case} {iso(dusk)}", f"UNCOVER {case} {iso(dawn)}"])

        objects, moves = [], []
        for i in range(OBJECTS):
            years, arrival = rng.randint(1, 5), NOW - rng.randrange(DAY, 399 * DAY)
            if rng.random() < 0.5:
                yearly, places = 149_750, ["north", rng.choice(cases)]
            else:
                yearly, places = 438_300, ["hall", "annex"]
            objects.append(f"OBJECT o{i} {yearly * years + rng.randrange(-20, 400)} {years}")
            moves.append(f"MOVE o{i} {rng.choice(places)} {iso(arrival)}")
            moves.append(f"MOVE o{i} {rng.choice(places)} {iso(rng.randrange(arrival + 60, NOW))}")
        conservator.ask_all(objects)
        registrar.ask_all(moves)
        light_north(server, conservator)
        assert 0 < len(conservator.timed(f"DUE {day(3650)}", limit=TIME_LIMIT)) < OBJECTS / 2


def displays_with_long_bookings():
    """The light that's kept for a booking is worked out by a search of its own."""
    with museum() as (_, conservator, registrar):
        conservator.ask(ADD_HALL)
        conservator.ask_all(f"OBJECT o{i} {5 * 438_300 + i % 700} 5" for i in range(OBJECTS))
        groups = add_groups(registrar)
        registrar.ask_all(f"MOVE {group} hall {day(-2000)}" for group in groups)
        bookings = (f"BOOK perm {group} hall {day(10)} {day(3600)}" for group in groups)
        conservator.timed(*bookings, limit=TIME_LIMIT)
        lines = conservator.timed(f"DUE {day(3650)}", limit=TIME_LIMIT)
        assert [line["for"] for line in lines] == ["perm"] * len(groups)

        # They've now had a rest, and their bookings are a little short of light.
        registrar.ask_all(f"MOVE {group} storage {day(-1800)}" for group in groups)
        registrar.ask_all(f"MOVE {group} hall {day(-1780)}" for group in groups)
        conservator.ask_all(f"ALLOW o{i} {5 * 438_300 - 1 - i % 700} 5" for i in range(OBJECTS))
        lines = conservator.timed(f"DUE {day(3650)}", limit=TIME_LIMIT)
        assert [line["for"] for line in lines] == ["perm"] * len(groups)


if __name__ == "__main__":
    due_in_a_measured_room()
    due_in_a_room_without_sensors()
    long_bookings()
    varied_objects()
    displays_with_long_bookings()
