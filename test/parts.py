#!/usr/bin/env python3
"""Takes the changes with the most parts through the built server."""
from harness import (
    EVERY_ACCESS, Server, copy_version, describe_wide_version, longest, send, send_each, uses,
)


def check_most_parts(console):
    """800 renames and 1,599 drops, under 200 versions that use every column in every way."""
    (renamed, dropped), columns, new = longest("t", 2), longest("c", 1600), longest("n", 800)
    versions = longest("v", 200)
    pieces = []
    for table, names in [(renamed, columns[:800]), (dropped, columns)]:
        send(console, f"TABLE {table} {' '.join(names)}")
        pieces += uses(EVERY_ACCESS, table, names)
    describe_wide_version(console, versions[0], pieces)
    copy_version(console, versions[0], versions[1:])
    send_each(console, "START", versions)

    renames = ", ".join(f"RENAME {old} {name}" for old, name in zip(columns, new))
    drops = ", ".join(f"DROP {name}" for name in columns[1:])
    for table, parts in [(renamed, renames), (dropped, drops)]:
        assert send(console, f"PROPOSE {table} {parts}").count("still writes") == 200
    send_each(console, "STOP", versions)
    reply = send(console, f"VERSION {versions[0]} READS {dropped}.{columns[0]}")
    assert reply.count("writes less of") == 1599
    reply = send(console, f"APPROVE {dropped} move_reads")
    assert reply.endswith(f"{dropped}.{','.join(columns[1:])} may be stale\n")

    for table, old, left in [(dropped, columns[1:], columns[:1]), (renamed, columns[:800], new)]:
        while "finished" not in reply.partition("\n")[0]:
            checklist = send(console, f"CHECKLIST {table}")
            reply = send(console, checklist.partition("Next: ")[2].partition("\n")[0], ("OK", "WAIT"))
            assert reply.startswith("OK") or f" {table}.{','.join(old)} will " in reply
        reply = send(console, f"TABLES {table}")
        assert reply.split()[2:] == left

    send(console, f"TABLE {dropped} {' '.join(columns)}")
    for _ in range(100):
        send(console, f"PROPOSE {dropped} {drops}")
    assert send(console, f"HISTORY {dropped}").count(f"drop {dropped}.") == 100 * 1599


with Server() as server:
    check_most_parts(server.connect())
