#!/usr/bin/env python3
"""Opens the largest change on each of 1,000 tables. This takes two minutes and 3 GB of memory.

    stet build && PROGRAM=tmp/main PORT=7071 slow/many_changes.py
"""
import pathlib
import sys
import tempfile

sys.path.insert(0, str(pathlib.Path(__file__).parent.parent / "test"))
from harness import Server, copy_version, describe_wide_version, longest, send, send_each

TABLES, COLUMNS, VERSIONS = longest("t", 1000), longest("c", 1600), longest("v", 200)


def check_most_cautions(console):
    """A version writes less of every dropped column than some version that has run."""
    for table in TABLES:
        send(console, f"TABLE {table} {' '.join(COLUMNS)}")
    for version, first in zip(VERSIONS, range(0, 1000, 6)):
        updates = [f"UPDATES {table}.{','.join(COLUMNS)}" for table in TABLES[first : first + 6]]
        describe_wide_version(console, version, [f"READS {TABLES[0]}.{COLUMNS[0]}", *updates])
        for verb in ["START", "STOP"]:
            send(console, f"{verb} {version}")

    drops = ", ".join(f"DROP {name}" for name in COLUMNS[1:])
    for table in TABLES:
        send(console, f"PROPOSE {table} {drops}")
    reader = VERSIONS[-1]
    description = f"VERSION {reader} READS {TABLES[0]}.{COLUMNS[0]}"
    for line in [description, f"CHECK {reader}", f"START {reader}"]:
        assert send(console, line).count("writes less of") == 1000 * 1599

    # The cautions outlast every version that they came from.
    send_each(console, "FORGET VERSION", VERSIONS[: len(range(0, 1000, 6))])
    assert send(console, f"CHECK {reader}").count("writes less of") == 1000 * 1599


def check_most_renames(console):
    """200 stopped versions, each of which has ten uses in every table."""
    for table in TABLES:
        send(console, f"TABLE {table} {' '.join(COLUMNS[:805])}")
    updated = ",".join(COLUMNS[:9])
    pieces = [f"READS {table}.{COLUMNS[0]} UPDATES {table}.{updated}" for table in TABLES]
    describe_wide_version(console, VERSIONS[0], pieces)
    copy_version(console, VERSIONS[0], VERSIONS[1:])
    send_each(console, "START", VERSIONS)

    renames = ", ".join(f"RENAME {a} {b}" for a, b in zip(COLUMNS[10:805], longest("n", 795)))
    for table in TABLES:
        send(console, f"PROPOSE {table} {renames}")
    send_each(console, "STOP", VERSIONS)
    assert send(console, f"CHECKLIST {TABLES[0]}").count("can start again now") == 200


for check in [check_most_cautions, check_most_renames]:
    with tempfile.TemporaryDirectory() as folder, Server(folder) as server:
        check(server.connect())
