#!/usr/bin/env python3
"""Updates sheets of 20,000 products, where few or all have two packs, and checks each change."""
import random
import sys

sys.dont_write_bytecode = True
from harness import publish, run, server, write_sheet

PRODUCTS = 20_000


def send(rows):
    write_sheet([["code", "name", "pack", "price"], *rows])
    return publish()[0]


def check_update(two_packs_every):
    before, after, removed, repriced = [], [], [], []
    for product in range(PRODUCTS):
        code = f"{product:06}"
        for pack in ["1kg", "25kg"] if product % two_packs_every == 0 else ["each"]:
            labels = [code, f"item{product}", pack]
            was = now = f"{len(before) % 997}.00"
            before.append([*labels, was])
            old_row = len(before) + 1
            if pack == "1kg" and product % 30 == 0:
                removed.append(f"row_removed,,,{old_row},,{code},,,")
                continue

            if rng.random() < 0.5:
                now = f"{len(before) % 997}.00"  # the next row's old price
                row = len(after) + 2
                repriced.append(f"cell_changed,{row},4,{old_row},4,{code},price,{was},{now}")
            after.append([*labels, now])

    send(before)
    send(after)
    assert run("changes").decode().splitlines()[1:] == removed + repriced

    rng.shuffle(after)
    assert send(after) == 0


rng = random.Random(1)
with server():
    check_update(two_packs_every=30)
    check_update(two_packs_every=1)
