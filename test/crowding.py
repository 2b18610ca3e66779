#!/usr/bin/env python3
"""Has a supplier stall on more connections than the server can hold, and asks for a change list."""
import contextlib
import socket
import sys
import time

sys.dont_write_bytecode = True
from harness import PORT, READER_TOKEN, publish, server, start, write_sheet

MAX_FILES = 128


def record_request(*command):
    with socket.create_server(("127.0.0.1", PORT + 1)) as listener:
        listener.settimeout(60)
        with start(*command, port=PORT + 1) as client, listener.accept()[0] as connection:
            size = connection.recv(4, socket.MSG_WAITALL)
            request = size + connection.recv(int.from_bytes(size, "big"), socket.MSG_WAITALL)
            client.kill()

    return request


def check_crowd(*command):
    request = record_request(*command)
    with server(MAX_FILES), contextlib.ExitStack() as crowd:
        for _ in range(MAX_FILES):
            crowd.enter_context(socket.create_connection(("127.0.0.1", PORT))).sendall(request)
            time.sleep(0.01)

        with start("changes", token=READER_TOKEN) as client:
            lines = client.communicate(timeout=30)[0].splitlines()
        assert client.returncode == 0 and len(lines) == 2 + ROWS, command


# The sheet and its list are too long for the network to hold.
ROWS = 64
write_sheet([str(row).ljust(200_000, "x")] for row in range(ROWS))
with server():
    publish()

write_sheet([["another sheet"]])
for stalled in [["send", "sheet.csv"], ["changes"], ["fetch"]]:
    check_crowd(*stalled)
