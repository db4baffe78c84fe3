"""Starts the built server and talks to it, for the scripts in test/ and slow/."""
import contextlib
import hmac
import itertools
import os
import socket
import subprocess
import tempfile
import time

PORT = int(os.environ["PORT"])
SENSOR_KEY = "secret-of-the-sensors"
REPLY_TIMEOUT = 300
DAY = 86_400
NOW = int(time.time()) // 300 * 300  # the start of these five minutes
MIDNIGHT = NOW // DAY * DAY  # the latest one in UTC

# These are for the server, and `light_north` uses the same time zone.
os.environ["STAFF"] = "registrar:token-of-a-registrar,conservator:token-of-a-conservator"
os.environ["SENSOR_KEY"] = SENSOR_KEY
os.environ["TZ"] = "EST5EDT,M3.2.0,M11.1.0"
time.tzset()


def iso(seconds):
    return time.strftime("%Y-%m-%dT%H:%MZ", time.gmtime(seconds))


def day(number):
    return iso(NOW + number * DAY)


def fields(line):
    return dict(field.split("=") for field in line.split())


def batches(items, size):
    items = iter(items)
    while batch := list(itertools.islice(items, size)):
        yield batch


class Client:
    def __init__(self):
        self.socket = socket.create_connection(("127.0.0.1", PORT), timeout=REPLY_TIMEOUT)
        self.replies = self.socket.makefile()

    def read_reply(self, parse=fields):
        lines = []
        while (line := self.replies.readline().strip()) != "OK":
            assert line and not line.startswith("ERR"), line or "the connection was closed"
            lines.append(parse(line))
        return lines

    def ask(self, request, parse=fields):
        self.socket.sendall(f"{request}\n".encode())
        return self.read_reply(parse)

    def refusal(self, request):
        self.socket.sendall(f"{request}\n".encode())
        return self.replies.readline().strip()

    def ask_all(self, requests):
        for batch in batches(requests, 100):
            self.socket.sendall("".join(f"{request}\n" for request in batch).encode())
            for _ in batch:
                self.read_reply()

    def timed(self, *requests, limit=REPLY_TIMEOUT, parse=fields):
        """Prints how long the requests take, and returns all their lines. They share one time limit."""
        start = time.monotonic()
        self.socket.settimeout(limit)
        lines = [line for request in requests for line in self.ask(request, parse)]
        self.socket.settimeout(REPLY_TIMEOUT)
        seconds = time.monotonic() - start
        print(f"{seconds:6.2f} s {len(lines):7} lines  {requests[0][:72]}", flush=True)
        assert seconds < limit
        return lines


def command_line(port):
    return [os.environ["PROGRAM"], "--listen", f"127.0.0.1:{port}", "--sensors", f"127.0.0.1:{port}"]


class Server:
    def __init__(self, folder):
        self.folder = folder

    def __enter__(self):
        self.start()
        return self

    def __exit__(self, failure, *_):
        self.process.terminate()
        code = self.process.wait()
        assert failure or code == 0, f"the server exited with {code}"

    def start(self):
        settings = {**os.environ, "DATA": self.folder}
        self.process = subprocess.Popen(command_line(PORT), env=settings, stdout=subprocess.PIPE)
        assert self.process.stdout.readline().startswith(b"listening")

    def crash(self):
        self.process.kill()
        self.process.wait()
        self.start()

    def sign_in(self, role):
        client = Client()
        client.ask(f"LOGIN token-of-a-{role}")
        return client

    def report(self, readings):
        """Sends each reading until it's acknowledged, as a sensor would."""
        with socket.socket(type=socket.SOCK_DGRAM) as udp:
            udp.connect(("127.0.0.1", PORT))
            udp.settimeout(2)
            for batch in batches(readings, 100):
                waiting = {f"OK {name} {at}\n": f"{name} {at} {lux}" for name, at, lux in batch}
                for _ in range(10):
                    for message in waiting.values():
                        signature = hmac.digest(SENSOR_KEY.encode(), message.encode(), "sha256")
                        udp.send(f"{message} {signature.hex()}".encode())
                    try:
                        while waiting:
                            waiting.pop(udp.recv(512).decode(), None)
                    except TimeoutError:
                        continue
                assert not waiting, "some readings were never acknowledged"


@contextlib.contextmanager
def museum():
    """A server with no records, and its staff. Its data is in a new folder, which is then removed."""
    with tempfile.TemporaryDirectory(dir=".") as folder, Server(folder) as server:
        yield server, server.sign_in("conservator"), server.sign_in("registrar")


def light_north(server, conservator):
    """Has `north` measured at about 149,750 lux-hours a year, for the last 400 days."""
    conservator.ask(f"SENSOR n1 north {day(-400)}")
    times = range(NOW - 400 * DAY, NOW + 1, 300)
    server.report(("n1", at, 41 if 8 <= time.localtime(at).tm_hour < 18 else 0) for at in times)
