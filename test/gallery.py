#!/usr/bin/env python3
"""Sends the built server four weeks of readings over real sockets, kills it, and reads the totals."""
from harness import DAY, MIDNIGHT, iso, museum


def main():
    opening = MIDNIGHT - 28 * DAY
    outage = range(MIDNIGHT - 2 * DAY, MIDNIGHT - 2 * DAY + 3600)

    # The largest group, with the longest names. The last member has the smallest allowance.
    prints = [f"{i:064}" for i in range(200)]

    with museum() as (server, conservator, registrar):
        conservator.ask_all(["ROOM east 200", f"SENSOR e1 east {iso(opening)}", "OBJECT extra 1 1"])
        conservator.ask_all(f"OBJECT {name} {50_199 - i} 10" for i, name in enumerate(prints))
        too_many = registrar.refusal(f"GROUP suite {' '.join(prints)} extra")
        assert too_many == "ERR full: there's no room for more members in suite"
        registrar.ask(f"GROUP suite {' '.join(prints)}")
        registrar.ask_all([f"MOVE suite storage {iso(MIDNIGHT)}", f"MOVE suite east {iso(opening)}"])
        server.report(("e1", at, 50) for at in range(opening, MIDNIGHT, 60) if at not in outage)
        server.crash()

        reader = server.sign_in("conservator")
        used = (28 * 24 - 1) * 50 + 200
        statuses = reader.ask("STATUS suite")
        assert [line["object"] for line in statuses] == prints
        assert {(line["lux-hours"], line["estimated"]) for line in statuses} == {(str(used), "200")}

        # What remains is 325 hours at 50 lux.
        start = MIDNIGHT + 10 * DAY
        end = start + 325 * 3600
        assert reader.ask(f"FITS suite east {iso(start)} {iso(end)}")[0]["fits"] == "yes"
        verdict = reader.ask(f"FITS suite east {iso(start)} {iso(end + 60)}")[0]
        assert (verdict["fits"], verdict["limited-by"]) == ("no", prints[-1])


if __name__ == "__main__":
    main()
