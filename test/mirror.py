#!/usr/bin/env python3
"""Reviews days on which one key fetches all of a large catalog, in 1 GB for each 100,000 products.

PRODUCTS sets the size of the catalog, and DAYS for how many days it has changed every hour.
"""
import os
from concurrent.futures import ThreadPoolExecutor
from itertools import islice

from built_server import BATCH, at, call, server, timed

CATALOG = [f"town-{number:06}" for number in range(int(os.environ.get("PRODUCTS", 10_000)))]
DAYS = int(os.environ.get("DAYS", 3))
MEMORY = f"{len(CATALOG) // 100}M"
DAY = 86_400


def load(name, records):
    while batch := list(islice(records, BATCH)):
        call("POST", f"/{name}", {name: batch})


def fetch(key, products, seconds, status=200):
    line = {"id": "1", "key": key, "status": status}
    load("requests", ({**line, "product": p, "at": t} for t in map(at, seconds) for p in products))


def review(label, midnight):
    with server(STET_MEMORY=MEMORY), timed(label):
        summary = call("POST", "/reviews", {"day": at(midnight)[:10]})
    steps = [(step["key"], step["level"]) for step in summary["steps"]]
    return summary["keys"], summary["wasteful"], steps


midnight = (DAYS - 1) * DAY
with server(), ThreadPoolExecutor(8) as pool, timed("loading"):
    list(pool.map(lambda name: call("PUT", f"/products/{name}", {"kind": "essential"}), CATALOG))
    hourly = [{"at": at(3600 * hour), "version": f"{hour}"} for hour in range(24 * DAYS)]
    load("publications", ({**change, "product": name} for name in CATALOG for change in hourly))
    for key in "ann", "mirror", "zed":
        call("POST", "/keys", {"key": key, "holder": key}, status=201)

    fetch("mirror", CATALOG, [midnight + 60])
    for key in "ann", "zed":
        fetch(key, CATALOG[:1], range(midnight, midnight + 200 * 60, 60))

    # On the first day each allowance is one request, so every product passes it.
    fetch("mirror", CATALOG, [60, 120, 180])
    fetch("mirror", CATALOG, [-DAY, 60 - DAY], status=403)

assert review("each product refused", -DAY) == (3, 0, [])
assert review("each product once", midnight) == (3, 2, [("ann", "warned"), ("zed", "warned")])
assert review("each product wasted", 0) == (3, 1, [])
