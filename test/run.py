#!/usr/bin/env python3
"""Runs the built server on real sockets: a kill, a web page's request, and the largest sizes."""
from harness import Server, copy_version, describe_wide_version, longest, send, send_each, uses


def check_kill(server):
    console = server.connect()
    for line in ["TABLE users id! name", "PROPOSE users DROP name", "APPROVE users move_reads"]:
        send(console, line)
    send(console, "ADD users bio")
    server.kill()
    server.start()
    console = server.connect()
    assert "[>] move_reads" in send(console, "CHECKLIST users")
    assert send(console, "TABLES users") == "OK users id! name bio\n"


def check_web_page(server):
    page = server.connect()
    try:
        page.write("POST / HTTP/1.1\r\nHost: a\r\n\r\nDONE users move_reads\n")
        page.flush()
        page.read()
    except ConnectionError:
        pass  # The server may reset the connection.
    assert "[>] move_reads" in send(server.connect(), "CHECKLIST users")


def check_largest(console):
    """200 running versions with 10,000 reads and writes each, and a split into 800 columns."""
    wide, columns, parts = longest("t", 3), longest("c", 1600), longest("p", 800)
    table = "split".ljust(64, "_")
    used = {wide[0]: columns, wide[1]: columns, wide[2]: columns[:1000], table: columns[:800]}
    for name, names in used.items():
        send(console, f"TABLE {name} {'! '.join(names)}")
    for i in range(1000 - 5):
        send(console, f"TABLE small{i} id")

    versions = longest("v", 200)
    pieces = [piece for name in used for piece in uses(["READS", "WRITES"], name, used[name])]
    describe_wide_version(console, versions[0], pieces)
    send(console, f"VERSION {versions[0]} FROM {versions[0]} READS small0.id", "ERR limit")
    copy_version(console, versions[0], versions[1:])
    send_each(console, "START", versions)

    send(console, f"TABLE {wide[0]} {'! '.join(longest('x', 1600))}", "ERR breaks")
    plan = send(console, f"PROPOSE {table} SPLIT {columns[0]} {'! '.join(parts)}")
    assert plan.count("without maintaining") == 200
    for move in ["APPROVE {} add", "DONE {} add", "APPROVE {} write_both"]:
        send(console, move.format(table))
    send(console, f"DONE {table} write_both", "ERR breaks")

    # The most columns that an ADD can add, under a change or not, and a line that's full of names.
    send(console, f"PROPOSE {wide[2]} DROP {columns[0]}")
    for name, added in [(wide[2], columns[1000:]), ("small1", columns[1:])]:
        assert send(console, f"ADD {name} {' '.join(added)}") == f"OK {name} has 1,600 columns\n"
    send(console, f"ADD small2 {' '.join(f'{i:x}' for i in range(27000))}", "ERR limit")

    send_each(console, "STOP", versions)
    for stage in ["write_both", "fill", "move_reads"]:
        if stage != "write_both":
            send(console, f"APPROVE {table} {stage}")
        send(console, f"DONE {table} {stage}")
    assert send(console, f"CHECKLIST {table}").count("can start again after") == 200

    # The last move outdates two uses in each version, and then the name comes back.
    for move in ["APPROVE", "DONE"]:
        send(console, f"{move} {table} constraints")
    for stage in ["stop_writes", "remove"]:
        send(console, f"APPROVE {table} {stage}", "WAIT")
        for move in ["CONFIRM", "DONE"]:
            send(console, f"{move} {table} {stage}")
    plan = send(console, f"PROPOSE {table} RENAME {columns[1]} {columns[0]}")
    assert plan.count("can't start again") == 200
    send(console, f"VERSION {versions[1]} FROM {versions[0]}")
    assert send(console, f"START {versions[1]}", "ERR breaks").count("which was removed") == 2

    send(console, f"PROPOSE {wide[0]} DROP {columns[0]}")
    for line in [f"APPROVE {wide[0]} move_reads", f"CHECKLIST {wide[0]}"]:
        assert "may be stale" in send(console, line)

    for _ in range(100):
        send(console, f"PROPOSE small0 SPLIT id {' '.join(longest('p', 1599))}")
    for line in ["HISTORY small0", "TABLES", "VERSIONS", f"VERSIONS {versions[0]}"]:
        send(console, line)


def check_many_wide_tables(console):
    """200 stopped versions, each of which inserts into all of 1,000 of the widest tables."""
    tables, columns = [f"t{i}" for i in range(1000)], longest("c", 1599)
    for table in tables:
        send(console, f"TABLE {table} {columns[0]}! {' '.join(columns[1:])}")

    writes = " ".join(f"{table}.{columns[0]}" for table in tables)
    for i in range(200):
        for line in [f"VERSION v{i} WRITES {writes}", f"START v{i}", f"STOP v{i}"]:
            send(console, line)
    for line in [f"PROPOSE t0 RENAME {columns[0]} renamed", "CHECKLIST t0"]:
        assert send(console, line).count("can start again now") == 200

    # Every other command, with the versions stopped and then running.
    for verb in ["START", "STOP"]:
        for line in [
            *(f"{move} t0 add" for move in ["APPROVE", "DONE", "UNDO", "UNDONE"]),
            *["CHECKLIST t0", "WITHDRAW t0", f"PROPOSE t0 RENAME {columns[0]} renamed"],
            *[f"TABLE t1 {' '.join(columns)}", "ADD t1 more", "TABLES", "TABLES t1", "HISTORY t0"],
            *["CHECK v0", "VERSIONS", "VERSIONS v0"],
            *(f"{verb} v{i}" for i in range(200)),
        ]:
            send(console, line)
    for line in ["FORGET VERSION v0", "VERSION v0 FROM v1", "FORGET TABLE t999", "CHECKLIST t0"]:
        send(console, line)


with Server() as server:
    check_kill(server)
    check_web_page(server)
    check_largest(server.connect())
with Server("wide") as server:
    check_many_wide_tables(server.connect())
