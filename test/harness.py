"""What the scripts here and in slow/ share. It has no #! line, so the test runner doesn't run it.

The test runner sets PROGRAM and PORT, and starts each script in an empty folder.
"""
import os
import socket
import subprocess
import time

PORT = int(os.environ["PORT"])
MAX_SECONDS = 10  # The server cuts off a query that computes for longer than this.
EVERY_ACCESS = ["READS", "WRITES", "UPDATES"]


class Server:
    """The built server, which runs for the length of a `with` block and then has to stop cleanly."""

    def __init__(self, folder="data"):
        self.command = [os.environ["PROGRAM"], "--port", str(PORT), "--data", folder]

    def __enter__(self):
        self.start()
        return self

    def __exit__(self, failure, *_):
        try:
            if failure is None:
                self.process.terminate()
                assert self.process.wait(20) == 0, "the server didn't stop cleanly"
        finally:
            self.kill()

    def start(self):
        self.process = subprocess.Popen(self.command, stdout=subprocess.PIPE)
        if not self.process.stdout.readline().startswith(b"listening"):
            self.kill()
            raise AssertionError("the server didn't start")

    def kill(self):
        self.process.kill()
        self.process.wait()

    def connect(self):
        return socket.create_connection(("127.0.0.1", PORT), timeout=60).makefile("rw")


def send(console, line, expected="OK"):
    began = time.monotonic()
    console.write(line + "\n")
    console.flush()
    reply = "".join(iter(lambda: console.readline() or "\n", "\n"))
    assert reply.startswith(expected), f"{line[:80]} got {reply[:200]!r}"
    took = time.monotonic() - began
    assert took < MAX_SECONDS, f"{line[:20]} took {took:.1f} s, for {len(reply)} bytes"
    return reply


def send_each(console, command, names):
    for name in names:
        send(console, f"{command} {name}")


def longest(prefix, count):
    return [f"{prefix}{i}".ljust(64, "_") for i in range(count)]


def uses(accesses, table, columns):
    """Pieces of a description. One list of a wide table's columns is all that a line can hold."""
    return [f"{access} {table}.{','.join(columns)}" for access in accesses]


def describe_wide_version(console, version, pieces):
    send(console, f"VERSION {version} {pieces[0]}")
    extend_version(console, version, pieces[1:])


def extend_version(console, version, pieces):
    for piece in pieces:
        send(console, f"VERSION {version} FROM {version} {piece}")


def copy_version(console, base, versions):
    for version in versions:
        send(console, f"VERSION {version} FROM {base}")
