#!/usr/bin/env python3
"""Sends a sheet of 200,000 products through a cut connection and a kill, and then updates it."""
import os
import select
import socket
import sys

sys.dont_write_bytecode = True
from harness import PORT, count_changes, publish, server, start, write_sheet

PRODUCTS = 200_000


def price_sheet(headings, products, repriced=()):
    yield headings
    for product in products:
        cents = product * 7919 % 9973 + (product in repriced)
        cells = {
            "code": f"{product:08}",
            "price": f"{cents / 100:.2f}",
            "stock": ["", "0", "00", "12"][product % 4],
            "brand": f"b{product % 50}",
        }
        yield [cells.get(heading, f"the {heading} of product {product}") for heading in headings]


def send_until_cut_off(byte_limit):
    with socket.create_server(("127.0.0.1", PORT + 1)) as relay:
        relay.settimeout(60)
        client = start("send", "sheet.csv", port=PORT + 1)
        with relay.accept()[0] as near, socket.create_connection(("127.0.0.1", PORT)) as far:
            while byte_limit > 0:
                source = select.select([near, far], [], [], 60)[0][0]
                data = source.recv(65536)
                assert data
                (far if source is near else near).sendall(data)
                byte_limit -= len(data)

    assert client.wait() == 1


headings = "code name origin pack storage notes stock price".split()
write_sheet(price_sheet(headings, range(PRODUCTS)))
with server():
    send_until_cut_off(os.path.getsize("sheet.csv") // 2)

with server() as process:
    cells, _ = publish()
    assert 0.45 < cells / (PRODUCTS * len(headings)) < 0.55

    # A column and some rows are inserted, removed and moved, and one price in 100 changes.
    headings = "code price name brand origin pack storage stock".split()
    products = [*range(500, PRODUCTS), *range(300), *range(PRODUCTS, PRODUCTS + 100)]
    repriced = range(1000, PRODUCTS, 100)
    write_sheet(price_sheet(headings, products, repriced))

    cells, exchanged = publish()
    brand_column, new_rows = 1 + len(products), 100 * (len(headings) - 1)
    assert cells == brand_column + new_rows + len(repriced)
    assert exchanged < os.path.getsize("sheet.csv") / 9
    assert count_changes() == {
        "column_removed": 1,
        "column_inserted": 1,
        "column_moved": 1,
        "row_removed": 200,
        "row_inserted": 100,
        "row_moved": 300,
        "cell_changed": len(repriced),
    }

    process.terminate()
    assert process.wait(20) == 0
