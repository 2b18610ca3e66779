#!/usr/bin/env python3
"""Sends a sheet at 400 bytes a second, through a relay that hides that from the sender.

Run it in an empty folder, with PROGRAM and PORT set. It takes about ten minutes.
"""
import os
import select
import socket
import sys
import time

sys.dont_write_bytecode = True
sys.path.insert(0, os.path.join(os.path.dirname(__file__), "..", "test"))
from harness import PORT, run, server, start, write_sheet

BYTES_PER_SECOND = 400


def relay(near, far):
    """Takes all that the sender writes at once, as a tunnel does, and passes it on slowly."""
    waiting = b""
    while True:
        for source in select.select([near, far], [], [], 0)[0]:
            data = source.recv(1 << 20)
            if not data:
                return
            if source is near:
                waiting += data
            else:
                near.sendall(data)

        far.sendall(waiting[:BYTES_PER_SECOND])
        waiting = waiting[BYTES_PER_SECOND:]
        time.sleep(1)


write_sheet([f"p{product:06}", f"{product}.50"] for product in range(14_000))
with server(), socket.create_server(("127.0.0.1", PORT + 1)) as listener:
    listener.settimeout(60)
    client = start("send", "sheet.csv", port=PORT + 1)
    with listener.accept()[0] as near, socket.create_connection(("127.0.0.1", PORT)) as far:
        relay(near, far)

    assert client.wait() == 0
    with open("sheet.csv", "rb") as file:
        assert run("fetch") == file.read()
