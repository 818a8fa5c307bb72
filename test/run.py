#!/usr/bin/env python3
"""Runs the built server on real sockets: a kill, a web page's request, and the largest sizes.

The test runner sets PROGRAM and PORT, and starts this in an empty folder.
"""
import os
import socket
import subprocess
import time

PORT = int(os.environ["PORT"])
MAX_SECONDS = 10  # The server cuts off a query that computes for longer than this.
server = None


def start(folder="data"):
    global server
    command = [os.environ["PROGRAM"], "--port", str(PORT), "--data", folder]
    server = subprocess.Popen(command, stdout=subprocess.PIPE)
    assert server.stdout.readline().startswith(b"listening"), "the server didn't start"
    return connect()


def stop():
    server.terminate()
    assert server.wait(20) == 0, "the server didn't stop cleanly"


def connect():
    return socket.create_connection(("127.0.0.1", PORT), timeout=60).makefile("rw")


def send(console, line, expected="OK"):
    began = time.monotonic()
    console.write(line + "\n")
    console.flush()
    reply = "".join(iter(lambda: console.readline() or "\n", "\n"))
    assert reply.startswith(expected), f"{line[:80]} got {reply[:200]!r}"
    took = time.monotonic() - began
    assert took < MAX_SECONDS, f"{line[:20]} took {took:.1f} s, for {len(reply)} bytes"
    return reply


def check_kill(console):
    for line in ["TABLE users id! name", "PROPOSE users DROP name", "APPROVE users move_reads"]:
        send(console, line)
    send(console, "ADD users bio")
    server.kill()
    server.wait()
    console = start()
    assert "[>] move_reads" in send(console, "CHECKLIST users")
    assert send(console, "TABLES users") == "OK users id! name bio\n"
    return console


def check_web_page(console):
    page = connect()
    try:
        page.write("POST / HTTP/1.1\r\nHost: a\r\n\r\nDONE users move_reads\n")
        page.flush()
        page.read()
    except ConnectionError:
        pass  # The server may reset the connection.
    assert "[>] move_reads" in send(console, "CHECKLIST users")


def longest(prefix, count):
    return [f"{prefix}{i}".ljust(64, "_") for i in range(count)]


def check_largest(console):
    """200 running versions with 10,000 reads and writes each, and a split into 800 columns."""
    wide, columns, parts = longest("t", 3), longest("c", 1600), longest("p", 800)
    table = "split".ljust(64, "_")
    used = {wide[0]: columns, wide[1]: columns, wide[2]: columns[:1000], table: columns[:800]}
    for name, names in used.items():
        send(console, f"TABLE {name} {'! '.join(names)}")
    for i in range(1000 - 5):
        send(console, f"TABLE small{i} id")

    versions = longest("v", 200)
    send(console, f"VERSION {versions[0]} READS {table}.{columns[0]}")
    for name, names in used.items():
        for access in ["READS", "WRITES"]:
            mentions = f"{access} {name}.{','.join(names)}"
            send(console, f"VERSION {versions[0]} FROM {versions[0]} {mentions}")
    send(console, f"VERSION {versions[0]} FROM {versions[0]} READS small0.id", "ERR limit")
    for version in versions[1:]:
        send(console, f"VERSION {version} FROM {versions[0]}")
    for version in versions:
        send(console, f"START {version}")

    send(console, f"TABLE {wide[0]} {'! '.join(longest('x', 1600))}", "ERR breaks")
    plan = send(console, f"PROPOSE {table} SPLIT {columns[0]} {'! '.join(parts)}")
    assert plan.count("without maintaining") == 200
    for move in ["APPROVE {} add", "DONE {} add", "APPROVE {} write_both"]:
        send(console, move.format(table))
    send(console, f"DONE {table} write_both", "ERR breaks")

    # The most columns that an ADD can add, under a change or not, and a line that's full of names.
    send(console, f"PROPOSE {wide[2]} DROP {columns[0]}")
    for name, added in [(wide[2], columns[1000:]), ("small1", columns[1:])]:
        assert send(console, f"ADD {name} {' '.join(added)}") == f"OK {name} has 1,600 columns\n"
    send(console, f"ADD small2 {' '.join(f'{i:x}' for i in range(27000))}", "ERR limit")

    for version in versions:
        send(console, f"STOP {version}")
    for stage in ["write_both", "fill", "move_reads"]:
        if stage != "write_both":
            send(console, f"APPROVE {table} {stage}")
        send(console, f"DONE {table} {stage}")
    assert send(console, f"CHECKLIST {table}").count("can start again after") == 200

    # The last move outdates two uses in each version, and then the name comes back.
    for move in ["APPROVE", "DONE"]:
        send(console, f"{move} {table} constraints")
    for stage in ["stop_writes", "remove"]:
        send(console, f"APPROVE {table} {stage}", "WAIT")
        for move in ["CONFIRM", "DONE"]:
            send(console, f"{move} {table} {stage}")
    plan = send(console, f"PROPOSE {table} RENAME {columns[1]} {columns[0]}")
    assert plan.count("can't start again") == 200
    send(console, f"VERSION {versions[1]} FROM {versions[0]}")
    assert send(console, f"START {versions[1]}", "ERR breaks").count("which was removed") == 2

    send(console, f"PROPOSE {wide[0]} DROP {columns[0]}")
    for line in [f"APPROVE {wide[0]} move_reads", f"CHECKLIST {wide[0]}"]:
        assert "may be stale" in send(console, line)

    for _ in range(100):
        send(console, f"PROPOSE small0 SPLIT id {' '.join(longest('p', 1599))}")
    for line in ["HISTORY small0", "TABLES", "VERSIONS", f"VERSIONS {versions[0]}"]:
        send(console, line)


def check_many_wide_tables(console):
    """200 stopped versions, each of which inserts into all of 1,000 of the widest tables."""
    tables, columns = [f"t{i}" for i in range(1000)], longest("c", 1599)
    for table in tables:
        send(console, f"TABLE {table} {columns[0]}! {' '.join(columns[1:])}")

    writes = " ".join(f"{table}.{columns[0]}" for table in tables)
    for i in range(200):
        for line in [f"VERSION v{i} WRITES {writes}", f"START v{i}", f"STOP v{i}"]:
            send(console, line)
    for line in [f"PROPOSE t0 RENAME {columns[0]} renamed", "CHECKLIST t0"]:
        assert send(console, line).count("can start again now") == 200

    # Every other command, with the versions stopped and then running.
    for verb in ["START", "STOP"]:
        for line in [
            *(f"{move} t0 add" for move in ["APPROVE", "DONE", "UNDO", "UNDONE"]),
            *["CHECKLIST t0", "WITHDRAW t0", f"PROPOSE t0 RENAME {columns[0]} renamed"],
            *[f"TABLE t1 {' '.join(columns)}", "ADD t1 more", "TABLES", "TABLES t1", "HISTORY t0"],
            *["CHECK v0", "VERSIONS", "VERSIONS v0"],
            *(f"{verb} v{i}" for i in range(200)),
        ]:
            send(console, line)
    for line in ["FORGET VERSION v0", "VERSION v0 FROM v1", "FORGET TABLE t999", "CHECKLIST t0"]:
        send(console, line)


if __name__ == "__main__":
    try:
        console = check_kill(start())
        check_web_page(console)
        check_largest(console)
        stop()
        check_many_wide_tables(start("wide"))
        stop()
    finally:
        server.kill()
