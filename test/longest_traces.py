#!/usr/bin/env python3
# Re-grades the traces that take the most work: the longest, against the most stages, with noise
# that keeps crossing their thresholds.
import json, random

from harness import MAX_SAMPLES, MAX_STAGES, expect, running_server

LONG_EVENTS = 16


def configure(min_bp):
    stages = [
        {"stage": n, "threshold_mhz": 48_450 + n, "min_bp": min_bp, "max_bp": 1_000}
        for n in range(1, MAX_STAGES + 1)
    ]
    expect(200, "PUT", "/regions/north", {"stages": stages})


def upload(minute, trace):
    event = {
        "region": "north",
        "started_at": f"2027-01-05T10:{minute:02}:00Z",
        "served_kw": 1_000_000,
        "trace": trace,
        "trips": [{"stage": 1, "at_ms": 0, "shed_kw": 60_000}],
    }
    expect(201, "POST", "/events", event)


def check():
    configure(min_bp=601)
    noise = random.Random(1)
    trace = [
        {"at_ms": 16 * n, "frequency_mhz": noise.randint(48_000, 49_000)} for n in range(MAX_SAMPLES)
    ]
    for minute in range(LONG_EVENTS):
        upload(minute, trace)

    configure(min_bp=600)
    total = json.loads(expect(200, "GET", "/report"))["total"]
    assert (total["passed"], total["failed"]) == (LONG_EVENTS, LONG_EVENTS * (MAX_STAGES - 1)), total


with running_server():
    check()
