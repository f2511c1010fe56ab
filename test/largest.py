#!/usr/bin/env python3
"""Sends the built server its largest batches, reviews them, and checks what survives a kill.

BATCHES sets how many batches of 10,000 requests one key makes in the day.
"""
import os
from concurrent.futures import ThreadPoolExecutor

from built_server import BATCH, START, at, call, server, timed

BATCHES = int(os.environ.get("BATCHES", 20))
KEY, PRODUCT = "k" * 64, "p" * 64
DAY = START.date().isoformat()
WARNING = "w" * ((8 << 20) - 200)


def second_of(number):
    return number * 86_400 // (BATCH * BATCHES)


def judged_requests():
    """Counts those before the second in which the key passes a million."""
    return sum(second_of(number) < second_of(1_000_000) for number in range(BATCH * BATCHES))


def log_lines(first, count):
    return [
        {
            "id": f"{number:0128}",
            "key": KEY,
            "product": PRODUCT,
            "at": at(second_of(number)),
            "status": 200,
            "bytes": 100_000_000_000,
        }
        for number in range(first, first + count)
    ]


with server():
    call("PUT", f"/products/{PRODUCT}", {"kind": "standard"})
    call("PUT", "/products/alerts", {"kind": "severe_warning"})
    secret = call("POST", "/keys", {"key": KEY, "holder": "h" * 200}, status=201)["secret"]

    with timed("loading publications"):
        warning = {"product": "alerts", "at": at(0), "version": "1", "content": WARNING}
        call("POST", "/publications", {"publications": [warning]})
        every_two_minutes = [
            {"product": PRODUCT, "at": at(-120 * n), "version": f"{n:0128}", "content": "c" * 500}
            for n in range(1, BATCH + 1)
        ]
        call("POST", "/publications", {"publications": every_two_minutes})

    with timed("loading requests"):
        for batch in range(BATCHES):
            reply = call("POST", "/requests", {"requests": log_lines(batch * BATCH, BATCH)})
            assert reply["added"] == BATCH

    assert call("POST", "/requests", {"requests": log_lines(0, BATCH)})["added"] == 0
    call("POST", "/requests", {"requests": log_lines(0, BATCH + 1)}, status=400)

    with timed("review"):
        assert call("POST", "/reviews", {"day": DAY})["steps"][0]["level"] == "warned"

with server():
    with timed("report"):
        findings = call("GET", f"/keys/{KEY}/days/{DAY}", token=secret)["findings"]

    assert findings[0]["wasted"] == findings[0]["requests"] - 1
    assert findings[0]["requests"] == judged_requests()
    assert len(findings[0]["poll_at"]) == 720
    assert findings[0]["recheck_at"] == []
    assert call("GET", f"/keys/{KEY}/notices", token=secret)["notices"][0]["findings"] == findings
    assert call("GET", "/feed/alerts", token=secret)["content"] == WARNING

# This is room for a review and a report or two.
with server(STET_MEMORY=f"{max(512, 20 * BATCHES)}M"), ThreadPoolExecutor(30) as pool:
    with timed("30 reports at once, and reviews"):
        path = f"/keys/{KEY}/days/{DAY}"
        reports = [pool.submit(call, "GET", path, token=secret) for _ in range(30)]
        while not all(report.done() for report in reports):
            assert call("POST", "/reviews", {"day": DAY})["wasteful"] == 1

    assert all(report.result()["findings"] == findings for report in reports)

# These outages each cover one second of the morning. One more has the longest span and body.
OUTAGES = 2_000
with server(), ThreadPoolExecutor(8) as pool:
    def declare(number, **more):
        second = {"starts": at(20 * number), "ends": at(20 * number), "reason": "r" * 500}
        return call("PUT", f"/outages/{number:064}", {**second, **more})["days_to_review"]

    with timed("declaring outages"):
        assert all(days == [DAY] for days in pool.map(declare, range(OUTAGES)))

    with timed("report with outages"):
        report = call("GET", f"/keys/{KEY}/days/{DAY}", token=secret)

    seconds = [second_of(number) for number in range(judged_requests())]
    covered = sum(second % 20 == 0 and second < 20 * OUTAGES for second in seconds)
    assert report["findings"][0]["verdicts"]["during_outage"] == covered
    assert report["findings"][0]["wasted"] == sum(s > 20 * (OUTAGES - 1) + 300 for s in seconds)
    assert report["outages"] == [f"{number:064}" for number in range(OUTAGES)]

    with timed("the largest outage, and its review"):
        week = {"starts": at(0), "ends": at(7 * 86_400), "products": [PRODUCT] * 120_000}
        assert declare(OUTAGES, **week) == [DAY]
        assert call("POST", "/reviews", {"day": DAY})["steps"][0]["level"] == "good"
        assert declare(OUTAGES, **week) == []

    assert len(call("GET", f"/outages?day={DAY}&limit=200", token=secret)["outages"]) == 200

    # Looking up each product's outages mustn't copy their lists.
    catalog = [f"place-{number}" for number in range(2_000)]
    list(pool.map(lambda name: call("PUT", f"/products/{name}", {"kind": "standard"}), catalog))
    call("POST", "/keys", {"key": "wide", "holder": "Wide"}, status=201)
    line = {"id": "1", "key": "wide", "at": at(-3600), "status": 404}
    call("POST", "/requests", {"requests": [{**line, "product": name} for name in catalog]})
    hour = {"starts": at(-3600), "ends": at(-1), "products": catalog}
    list(pool.map(lambda number: declare(OUTAGES + 1 + number, **hour), range(300)))
    with timed("report on a large catalog, with outages that list all of it"):
        report = call("GET", f"/keys/wide/days/{at(-3600)[:10]}")

    assert [each["verdicts"] for each in report["findings"]] == [{"during_outage": 1}] * 2_000
    assert len(report["outages"]) == 300

    # Changes 16 minutes apart give the most rechecks. This key makes them all, and finds nothing.
    changes = [{"at": at(86_400 + 960 * n), "version": f"{n}"} for n in range(90)]
    followed = catalog[:100]
    published = [{**change, "product": name} for name in followed for change in changes]
    call("POST", "/publications", {"publications": published})
    day = at(2 * 86_400)[:10]
    schedule = call("GET", f"/products/{followed[0]}/schedule?day={day}")
    assert len(schedule["poll_at"]) == len(schedule["recheck_at"]) == 90
    for times in schedule["poll_at"], schedule["recheck_at"]:
        checks = [{**line, "at": f"{day}T{clock}Z", "status": 304} for clock in times]
        lines = [{**check, "product": name} for name in followed for check in checks]
        call("POST", "/requests", {"requests": lines})

    with timed("report and review of a key that makes every recheck"):
        report = call("GET", f"/keys/wide/days/{day}")
        assert call("POST", "/reviews", {"day": day})["wasteful"] == 0

    assert report["grade"] == "clean"
    assert [each["wasted"] for each in report["findings"]] == [179] * 100
    assert all(each["recheck_at"] == schedule["recheck_at"] for each in report["findings"])
