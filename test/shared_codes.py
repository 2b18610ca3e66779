#!/usr/bin/env python3
"""Updates sheets in which a great many rows share a code, and checks that none takes long."""
import subprocess
import sys

sys.dont_write_bytecode = True
from harness import count_changes, publish, server, start, write_sheet

SECONDS_ALLOWED = 30  # Each takes a few.


def sheet(row_count, width, flags_of):
    yield ["code", *(f"flag {column}" for column in range(width))]
    for row in range(row_count):
        yield ["007", *flags_of(row, width)]


def no_flags(_row, width):
    return [""] * width


def one_flag(row, width):
    return ["x" if column == row % width else "" for column in range(width)]


def check_update(width, old_count, old_flags, new_count, new_flags):
    write_sheet([])
    publish()
    write_sheet(sheet(old_count, width, old_flags))
    publish()

    write_sheet(sheet(new_count, width, new_flags))
    with start("send", "sheet.csv") as client:
        try:
            assert client.wait(SECONDS_ALLOWED) == 0
        except subprocess.TimeoutExpired:
            client.kill()
            sys.exit(f"{width} columns took over {SECONDS_ALLOWED} s")

    counts = count_changes()
    assert counts.get("row_inserted", 0) - counts.get("row_removed", 0) == new_count - old_count


if __name__ == "__main__":
    with server():
        check_update(1_000, 4_000, no_flags, 2_000, one_flag)
