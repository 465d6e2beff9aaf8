#!/usr/bin/env python3
"""One truck opens more connections than the server has room for, and the others still get in."""
import socket

from support.server import PORT, Client, running, token

MAX_FILES = 256

with running(["greedy", "other"], max_files=MAX_FILES):
    held = []
    for _ in range(MAX_FILES):
        connection = socket.create_connection(("127.0.0.1", PORT), timeout=120)
        connection.sendall(f"TRUCK {token('greedy')}\n".encode())
        reply = connection.makefile().readline()
        if reply == "OK\n":
            held.append(connection)
        else:
            assert reply == "ERR busy\n", reply
            connection.close()

    compartments = {number: Client("TRUCK", "other") for number in range(1, 9)}
    for number, truck in compartments.items():
        assert truck.upload(number, 0, ["4.0 4.0 20.0 shut running"]) == "OK 1"
    assert Client("STAFF", "ann").query("WORSENING") == []
