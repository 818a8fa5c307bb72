#!/usr/bin/env python3
"""Sends each command to the built server, with the most tables and the largest versions."""
from harness import Server, copy_version, describe_wide_version, longest, send, send_each, uses

COLUMNS, VERSIONS = longest("c", 1600), longest("v", 200)
WIDEST, ALSO_WIDEST, WIDENED, SPLIT = longest("t", 4)
USED = {WIDEST: COLUMNS, ALSO_WIDEST: COLUMNS, WIDENED: COLUMNS[:1000], SPLIT: COLUMNS[:800]}


def set_up(console):
    """1,000 tables, and 200 running versions with 10,000 reads and writes each."""
    pieces = []
    for table, columns in USED.items():
        send(console, f"TABLE {table} {'! '.join(columns)}")
        pieces += uses(["READS", "WRITES"], table, columns)
    for i in range(1000 - len(USED)):
        send(console, f"TABLE small{i} id")

    describe_wide_version(console, VERSIONS[0], pieces)
    send(console, f"VERSION {VERSIONS[0]} FROM {VERSIONS[0]} READS small0.id", "ERR limit")
    copy_version(console, VERSIONS[0], VERSIONS[1:])
    send_each(console, "START", VERSIONS)


def check_correction(console):
    """A table is described again without any of the columns that the running versions use."""
    send(console, f"TABLE {WIDEST} {'! '.join(longest('x', 1600))}", "ERR breaks")


def check_additions(console):
    """The most columns that an ADD can add, under a change or not, and a line that's full of names."""
    send(console, f"PROPOSE {WIDENED} DROP {COLUMNS[0]}")
    for table, added in [(WIDENED, COLUMNS[1000:]), ("small1", COLUMNS[1:])]:
        assert send(console, f"ADD {table} {' '.join(added)}") == f"OK {table} has 1,600 columns\n"
    send(console, f"ADD small2 {' '.join(f'{i:x}' for i in range(27000))}", "ERR limit")


def check_split(console):
    """A column is split into 800, which can be finished only once every version has stopped."""
    plan = send(console, f"PROPOSE {SPLIT} SPLIT {COLUMNS[0]} {'! '.join(longest('p', 800))}")
    assert plan.count("without maintaining") == 200
    for move in ["APPROVE {} add", "DONE {} add", "APPROVE {} write_both"]:
        send(console, move.format(SPLIT))
    send(console, f"DONE {SPLIT} write_both", "ERR breaks")

    send_each(console, "STOP", VERSIONS)
    send(console, f"DONE {SPLIT} write_both")
    for stage in ["fill", "move_reads"]:
        for move in ["APPROVE", "DONE"]:
            send(console, f"{move} {SPLIT} {stage}")
    assert send(console, f"CHECKLIST {SPLIT}").count("can start again after") == 200

    for move in ["APPROVE", "DONE"]:
        send(console, f"{move} {SPLIT} constraints")
    for stage in ["stop_writes", "remove"]:
        send(console, f"APPROVE {SPLIT} {stage}", "WAIT")
        for move in ["CONFIRM", "DONE"]:
            send(console, f"{move} {SPLIT} {stage}")


def check_outdated_uses(console):
    """The split has outdated two uses in each version, and now their name comes back."""
    plan = send(console, f"PROPOSE {SPLIT} RENAME {COLUMNS[1]} {COLUMNS[0]}")
    assert plan.count("can't start again") == 200
    send(console, f"VERSION {VERSIONS[1]} FROM {VERSIONS[0]}")
    assert send(console, f"START {VERSIONS[1]}", "ERR breaks").count("which was removed") == 2


def check_drop(console):
    """Only the stopped versions write the column."""
    send(console, f"PROPOSE {WIDEST} DROP {COLUMNS[0]}")
    for line in [f"APPROVE {WIDEST} move_reads", f"CHECKLIST {WIDEST}"]:
        assert "may be stale" in send(console, line)


def check_history(console):
    """A whole page of the widest splits."""
    for _ in range(100):
        send(console, f"PROPOSE small0 SPLIT id {' '.join(longest('p', 1599))}")
    send(console, "HISTORY small0")


def check_listings(console):
    for line in ["TABLES", "VERSIONS", f"VERSIONS {VERSIONS[0]}"]:
        send(console, line)


def check_many_wide_tables(console):
    """200 stopped versions, each of which inserts into all of 1,000 of the widest tables."""
    tables, columns = [f"t{i}" for i in range(1000)], longest("c", 1599)
    for table in tables:
        send(console, f"TABLE {table} {columns[0]}! {' '.join(columns[1:])}")

    writes = " ".join(f"{table}.{columns[0]}" for table in tables)
    for i in range(200):
        for line in [f"VERSION v{i} WRITES {writes}", f"START v{i}", f"STOP v{i}"]:
            send(console, line)
    for line in [f"PROPOSE t0 RENAME {columns[0]} renamed", "CHECKLIST t0"]:
        assert send(console, line).count("can start again now") == 200

    # Every other command, with the versions stopped and then running.
    for verb in ["START", "STOP"]:
        for line in [
            *(f"{move} t0 add" for move in ["APPROVE", "DONE", "UNDO", "UNDONE"]),
            *["CHECKLIST t0", "WITHDRAW t0", f"PROPOSE t0 RENAME {columns[0]} renamed"],
            *[f"TABLE t1 {' '.join(columns)}", "ADD t1 more", "TABLES", "TABLES t1", "HISTORY t0"],
            *["CHECK v0", "VERSIONS", "VERSIONS v0"],
            *(f"{verb} v{i}" for i in range(200)),
        ]:
            send(console, line)
    for line in ["FORGET VERSION v0", "VERSION v0 FROM v1", "FORGET TABLE t999", "CHECKLIST t0"]:
        send(console, line)


# Setting up is slow, so these checks share a server, and each begins where the last left off.
with Server() as server:
    console = server.connect()
    set_up(console)
    check_correction(console)
    check_additions(console)
    check_split(console)
    check_outdated_uses(console)
    check_drop(console)
    check_history(console)
    check_listings(console)

with Server("wide") as server:
    check_many_wide_tables(server.connect())
