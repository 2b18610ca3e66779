#!/usr/bin/env python3
"""Sends sheets until their older versions pass 512 MiB, and then 1,001 versions of a small one.

Run it in an empty folder, with PROGRAM and PORT set. It takes about a minute.
"""
import os
import shutil
import sys

sys.dont_write_bytecode = True
sys.path.insert(0, os.path.join(os.path.dirname(__file__), "..", "test"))
from harness import kept_versions, publish, report_usage, run, server, write_sheet


def send_megabytes(megabytes, fill, price="1.50"):
    """Each row takes a little under 256 KiB."""
    write_sheet([str(row), fill * 262_100, price] for row in range(4 * megabytes))
    publish()


with server() as process:
    for fill in "abcd":
        send_megabytes(200, fill)
    assert kept_versions() == [2, 3, 4]

    # New prices take almost no room, however large the sheet is.
    for price in ["1.60", "1.70", "1.80"]:
        send_megabytes(200, "d", price)
    assert kept_versions() == [2, 3, 4, 5, 6, 7]
    assert run("fetch", "--at", "4").count(b"d,1.50\n") == 800

    send_megabytes(500, "e")
    assert kept_versions() == [3, 4, 5, 6, 7, 8]
    send_megabytes(1, "f")
    assert kept_versions() == [8, 9]
    report_usage(process)

shutil.rmtree("data")
with server(options=["--keep", "1000"]):
    for week in range(1, 1002):
        write_sheet([f"product {row}", str(week if row == week % 50 else 0)] for row in range(50))
        run("send", "sheet.csv")
    assert kept_versions() == list(range(2, 1002))
    assert b"product 2,2\n" in run("fetch", "--at", "2")
