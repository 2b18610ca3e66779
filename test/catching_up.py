#!/usr/bin/env python3
"""Sends a sheet of 200,000 products each week, and then reads the first and what has changed.

It runs for 13 weeks, or as many as its argument says.
"""
import os
import random
import shutil
import sys
import time

sys.dont_write_bytecode = True
from harness import kept_versions, report_usage, run, server

PRODUCTS = 200_000
WEEKS = int(sys.argv[1]) if len(sys.argv) > 1 else 13
SECONDS_ALLOWED = 10
DISK_ALLOWED = 2 * 320_000_000

rng = random.Random(1)


def priced(start):
    return f"{start},{rng.randrange(100, 9999) / 100:.2f}\n"


def product(number):
    return priced(
        f"{number:07},product {number},b{number % 50},{1 + number % 12}kg,UK,dry,"
        f"aisle {number % 40},{rng.randrange(10 ** 9)},{rng.randrange(500)}"
    )


def send(lines):
    with open("sheet.csv", "w") as file:
        file.write("code,name,brand,pack,origin,storage,place,barcode,stock,price\n")
        file.writelines(lines)
    run("send", "sheet.csv")


def timed(*command):
    started = time.monotonic()
    output = run(*command)
    seconds = time.monotonic() - started
    print(f"{' '.join(command)} took {seconds:.1f} s")
    assert seconds < SECONDS_ALLOWED
    return output


first = [product(number) for number in range(PRODUCTS)]
last = list(first)
with server() as process:
    send(first)
    first_text = run("fetch")
    assert len(first_text) == os.path.getsize("sheet.csv") > 13_000_000

    for week in range(1, WEEKS):
        for at in rng.sample(range(PRODUCTS), PRODUCTS // 100):
            last[at] = priced(last[at].rpartition(",")[0])
        for number in range(100):
            del last[rng.randrange(len(last))]
            last.insert(rng.randrange(len(last)), product(PRODUCTS + 100 * week + number))
        send(last)

    assert report_usage(process) < DISK_ALLOWED

with server() as process:
    assert kept_versions() == list(range(1, WEEKS + 1))
    assert timed("fetch", "--at", "1") == first_text
    since_first = timed("changes", "--since", "1")
    report_usage(process)

    # Several versions may share a second, and then the last of them counts.
    times = [line.split(",")[1] for line in run("history").decode().splitlines()[1:]]
    last_in_second = {published: str(at + 1) for at, published in enumerate(times)}
    since, at = times[0], times[WEEKS // 2]
    assert timed("fetch", "--at", since) == run("fetch", "--at", last_in_second[since])
    assert timed("changes", "--since", since, "--at", at) == run(
        "changes", "--since", last_in_second[since], "--at", last_in_second[at]
    )

shutil.rmtree("data")
with server():
    send(first)
    send(last)
    assert run("changes") == since_first and since_first.count(b"\n") > PRODUCTS // 3 * WEEKS // 52
