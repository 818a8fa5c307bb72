# Safe Table Change Rehearsal

A TCP console that rehearses a change to a table against the application versions that are running.
