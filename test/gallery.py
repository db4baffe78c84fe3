#!/usr/bin/env python3
"""Sends the built server four weeks of readings over real sockets, kills it, and reads the totals."""
import hmac
import itertools
import os
import socket
import subprocess
import time

PORT = int(os.environ["PORT"])
SENSOR_KEY = "secret-of-the-sensors"
DAY = 86_400
NOW = int(time.time()) // DAY * DAY  # the latest midnight


def iso(seconds):
    return time.strftime("%Y-%m-%dT%H:%MZ", time.gmtime(seconds))


def batches(items, size):
    items = iter(items)
    while batch := list(itertools.islice(items, size)):
        yield batch


class Client:
    def __init__(self):
        self.socket = socket.create_connection(("127.0.0.1", PORT), timeout=300)
        self.replies = self.socket.makefile()

    def read_reply(self):
        lines = []
        while (line := self.replies.readline().strip()) != "OK":
            assert line and not line.startswith("ERR"), line or "the connection was closed"
            lines.append(dict(field.split("=") for field in line.split()))
        return lines

    def ask(self, request):
        self.socket.sendall(f"{request}\n".encode())
        return self.read_reply()

    def refusal(self, request):
        self.socket.sendall(f"{request}\n".encode())
        return self.replies.readline().strip()

    def ask_all(self, requests):
        for batch in batches(requests, 100):
            self.socket.sendall("".join(f"{request}\n" for request in batch).encode())
            for _ in batch:
                self.read_reply()


class Server:
    def __enter__(self):
        self.start()
        return self

    def __exit__(self, failure, *_):
        self.process.terminate()
        code = self.process.wait()
        assert failure or code == 0, f"the server exited with {code}"

    def start(self):
        staff = "registrar:token-of-a-registrar,conservator:token-of-a-conservator"
        addresses = ["--listen", f"127.0.0.1:{PORT}", "--sensors", f"127.0.0.1:{PORT}"]
        self.process = subprocess.Popen(
            [os.environ["PROGRAM"], *addresses],
            env={**os.environ, "STAFF": staff, "SENSOR_KEY": SENSOR_KEY, "TZ": "EST5EDT,M3.2.0,M11.1.0"},
            stdout=subprocess.PIPE,
        )
        assert self.process.stdout.readline().startswith(b"listening")

    def crash(self):
        self.process.kill()
        self.process.wait()
        self.start()

    def sign_in(self, role):
        client = Client()
        client.ask(f"LOGIN token-of-a-{role}")
        return client

    def report(self, readings):
        """Sends each reading until it's acknowledged, as a sensor would."""
        with socket.socket(type=socket.SOCK_DGRAM) as udp:
            udp.connect(("127.0.0.1", PORT))
            udp.settimeout(2)
            for batch in batches(readings, 100):
                waiting = {f"OK {name} {at}\n": f"{name} {at} {lux}" for name, at, lux in batch}
                for _ in range(10):
                    for message in waiting.values():
                        signature = hmac.digest(SENSOR_KEY.encode(), message.encode(), "sha256")
                        udp.send(f"{message} {signature.hex()}".encode())
                    try:
                        while waiting:
                            waiting.pop(udp.recv(512).decode(), None)
                    except TimeoutError:
                        continue
                assert not waiting, "some readings were never acknowledged"


def main():
    opening = NOW - 28 * DAY
    outage = range(NOW - 2 * DAY, NOW - 2 * DAY + 3600)

    # The largest group, with the longest names. The last member has the smallest allowance.
    prints = [f"{i:064}" for i in range(200)]

    with Server() as server:
        conservator, registrar = server.sign_in("conservator"), server.sign_in("registrar")
        conservator.ask_all(["ROOM east 200", f"SENSOR e1 east {iso(opening)}", "OBJECT extra 1 1"])
        conservator.ask_all(f"OBJECT {name} {50_199 - i} 10" for i, name in enumerate(prints))
        too_many = registrar.refusal(f"GROUP suite {' '.join(prints)} extra")
        assert too_many == "ERR full: there's no room for more members in suite"
        registrar.ask(f"GROUP suite {' '.join(prints)}")
        registrar.ask_all([f"MOVE suite storage {iso(NOW)}", f"MOVE suite east {iso(opening)}"])
        server.report(("e1", at, 50) for at in range(opening, NOW, 60) if at not in outage)
        server.crash()

        reader = server.sign_in("conservator")
        used = (28 * 24 - 1) * 50 + 200
        statuses = reader.ask("STATUS suite")
        assert [line["object"] for line in statuses] == prints
        assert {(line["lux-hours"], line["estimated"]) for line in statuses} == {(str(used), "200")}

        # What remains is 325 hours at 50 lux.
        start = NOW + 10 * DAY
        end = start + 325 * 3600
        assert reader.ask(f"FITS suite east {iso(start)} {iso(end)}")[0]["fits"] == "yes"
        verdict = reader.ask(f"FITS suite east {iso(start)} {iso(end + 60)}")[0]
        assert (verdict["fits"], verdict["limited-by"]) == ("no", prints[-1])


if __name__ == "__main__":
    main()
