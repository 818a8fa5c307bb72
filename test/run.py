#!/usr/bin/env python3
"""Runs the built server on real sockets: a kill, and a web page's request."""
from harness import Server, send


def check_kill(server):
    console = server.connect()
    for line in ["TABLE users id! name", "PROPOSE users DROP name", "APPROVE users move_reads"]:
        send(console, line)
    send(console, "ADD users bio")
    server.kill()
    server.start()
    console = server.connect()
    assert "[>] move_reads" in send(console, "CHECKLIST users")
    assert send(console, "TABLES users") == "OK users id! name bio\n"


def check_web_page(server):
    page = server.connect()
    try:
        page.write("POST / HTTP/1.1\r\nHost: a\r\n\r\nDONE users move_reads\n")
        page.flush()
        page.read()
    except ConnectionError:
        pass  # The server may reset the connection.
    assert "[>] move_reads" in send(server.connect(), "CHECKLIST users")


with Server() as server:
    check_kill(server)
    check_web_page(server)
