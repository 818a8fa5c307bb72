#!/usr/bin/env python3
"""Corrects the most versions, and rolls back the widest change, in the built server."""
from harness import (
    EVERY_ACCESS, Server, copy_version, describe_wide_version, extend_version, longest, send, uses,
)


def check_most_corrections(console):
    """200 versions that have run are corrected in a drop, and then tied by the widest rollback."""
    table, columns, new = "t" * 64, longest("c", 1600), longest("n", 1598)
    first, *others = versions = longest("v", 200)
    send(console, f"TABLE {table} {' '.join(columns)}")
    describe_wide_version(console, first, uses(EVERY_ACCESS, table, columns))
    for version in versions:
        for line in [f"VERSION {version} FROM {first}", f"START {version}", f"STOP {version}"]:
            send(console, line)

    send(console, f"PROPOSE {table} {', '.join(f'DROP {name}' for name in columns[1:])}")
    copy_version(console, first, versions)
    send(console, f"FORGET VERSION {first}")
    reply = send(console, f"VERSION {first} READS {table}.{columns[0]}")
    assert reply.count("writes less of") == 1599
    for move in ["APPROVE", "DONE"]:
        send(console, f"{move} {table} move_reads")
    reply = send(console, f"APPROVE {table} stop_writes", "WAIT")
    assert reply.count("and 1579 more, but isn't recorded as running") == 199
    for line in [f"UNDO {table} move_reads", f"UNDONE {table} move_reads", f"WITHDRAW {table}"]:
        send(console, line)

    send(console, f"TABLE {table} {columns[0]} {columns[1]}")
    extend_version(console, first, uses(EVERY_ACCESS, table, new))
    copy_version(console, first, others)
    for source, outdated in [(columns[0], 0), (columns[0], 0), (columns[1], 2)]:
        send(console, f"PROPOSE {table} SPLIT {source} {' '.join(new)}")
        assert send(console, f"CHECK {others[-1]}").count("1578 more, which was removed") == outdated
        for move in ["APPROVE", "UNDO", "UNDONE"]:
            send(console, f"{move} {table} add")
    send(console, f"WITHDRAW {table}")
    send(console, f"ADD {table} {' '.join(new)}")

    # A line takes away as many columns as a version can have.
    names = [f"c{i}" for i in range(10000)]
    send(console, f"VERSION {first} READS u.{','.join(names)}")
    reply = send(console, f"VERSION {first} FROM {first} READS -u.{','.join(names[:-3])}")
    assert f" u.{','.join(names[-3:])}, which" in reply


with Server() as server:
    check_most_corrections(server.connect())
