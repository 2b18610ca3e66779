#!/usr/bin/env python3
"""Takes sheets at each of the limits through send, fetch and changes.

Run it in an empty folder, with PROGRAM and PORT set. It takes minutes, and some 5 GB of memory.
"""
import hashlib
import os
import shutil
import sys

sys.dont_write_bytecode = True
sys.path.insert(0, os.path.join(os.path.dirname(__file__), "..", "test"))
from harness import count_changes, publish, run, server, start, write_sheet


def check_size(rows, columns, cell_bytes):
    print(f"{rows} rows of {columns} cells of {cell_bytes} bytes")

    def sheet(order, fill):
        """The first row and the first column stay the same, whatever the fill."""
        for row in range(rows):
            yield [
                f"{row}/{column}".rjust(cell_bytes, fill if row and column else "0")
                for column in order
            ]

    with server():
        write_sheet(sheet(range(columns), "0"))
        assert publish()[0] == rows * columns
        first = hashlib.sha256(run("fetch")).digest()

        order = [0, columns, *range(1, columns - 1)]
        write_sheet(sheet(order, "0"))
        assert publish()[0] == rows
        assert count_changes() == {"column_removed": 1, "column_inserted": 1}
        assert count_changes("--since", "1") == {"column_removed": 1, "column_inserted": 1}
        assert hashlib.sha256(run("fetch", "--at", "1")).digest() == first

        first_time = run("history").decode().splitlines()[1].split(",")[1]
        assert hashlib.sha256(run("fetch", "--at", first_time)).digest() == first
        assert count_changes("--since", first_time) == {"column_removed": 1, "column_inserted": 1}

        write_sheet(sheet(order, "x"))
        publish()
        assert count_changes() == {"cell_changed": (rows - 1) * (columns - 1)}

        with open("sheet.csv", "a") as file:
            file.write(",".join("x" * columns) + "\n")
        assert start("send", "sheet.csv").wait() == 1, "one more row is over a limit"

    shutil.rmtree("data")


check_size(2_000_000, 20, 13)
check_size(20_000, 2_000, 13)
check_size(512, 4, 256 << 10)
