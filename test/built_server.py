"""Starts the built server and calls it, for the scripts beside this file."""
import json
import os
import secrets
import subprocess
import time
import urllib.error
import urllib.request
from contextlib import contextmanager
from datetime import datetime, timedelta, timezone

BATCH = 10_000
OPERATOR = secrets.token_hex(16)
START = datetime(2025, 6, 1, tzinfo=timezone.utc)


def call(method, path, body=None, token=OPERATOR, status=200):
    request = urllib.request.Request(
        os.environ["URL"] + path,
        method=method,
        data=None if body is None else json.dumps(body).encode(),
        headers={"authorization": f"Bearer {token}", "content-type": "application/json"},
    )
    try:
        reply = urllib.request.urlopen(request, timeout=300)
    except urllib.error.HTTPError as refusal:
        reply = refusal
    text = reply.read()
    assert reply.status == status, (method, path, reply.status, text[:300])
    return json.loads(text)


@contextmanager
def server(**more):
    settings = {**os.environ, **more, "OPERATOR_TOKENS": f"olga:{OPERATOR}"}
    process = subprocess.Popen([os.environ["PROGRAM"]], env=settings)
    try:
        for _ in range(600):
            try:
                call("GET", "/products")
                break
            except urllib.error.URLError:
                time.sleep(0.1)
        yield
    finally:
        process.kill()
        process.wait()


@contextmanager
def timed(label):
    began = time.monotonic()
    yield
    print(f"{label}: {time.monotonic() - began:.1f} s")


def at(seconds):
    return (START + timedelta(seconds=seconds)).isoformat()
