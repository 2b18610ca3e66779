#!/usr/bin/env python3
"""Times tall and wide sheets of shared codes, as they grow and as they shrink.

Run it in an empty folder, with PROGRAM and PORT set. It takes about a minute.
"""
import os
import random
import sys

sys.dont_write_bytecode = True
sys.path.insert(0, os.path.join(os.path.dirname(__file__), "..", "test"))
from harness import server
from shared_codes import check_update, no_flags, one_flag


def some_flags(_row, width):
    return rng.choices(["", "x"], k=width)


rng = random.Random(1)
with server():
    for width, many in [(18, 100_000), (100, 20_000), (1_000, 4_000)]:
        for varied in [some_flags, one_flag]:
            check_update(width, many, no_flags, many // 2, varied)
            check_update(width, many // 2, varied, many, no_flags)
