#!/usr/bin/env python3
# Re-grades the traces that take the most work: the longest, against the most stages, with noise
# that keeps crossing their thresholds. Some are withdrawn meanwhile, and graded as they're restored.
import json, random

from harness import MAX_SAMPLES, MAX_STAGES, expect, running_server

LONG_EVENTS, WITHDRAWN_EVENTS = 16, 2


def configure(min_bp):
    stages = [
        {"stage": n, "threshold_mhz": 48_450 + n, "min_bp": min_bp, "max_bp": 1_000}
        for n in range(1, MAX_STAGES + 1)
    ]
    expect(200, "PUT", "/regions/north", {"stages": stages})


def upload(minute, trace):
    event = {
        "region": "north",
        "started_at": f"2020-01-05T10:{minute:02}:00Z",
        "served_kw": 1_000_000,
        "trace": trace,
        "trips": [{"stage": 1, "at_ms": 0, "shed_kw": 60_000}],
    }
    return json.loads(expect(201, "POST", "/events", event))["id"]


def check():
    configure(min_bp=601)
    noise = random.Random(1)
    trace = [
        {"at_ms": 16 * n, "frequency_mhz": noise.randint(48_000, 49_000)} for n in range(MAX_SAMPLES)
    ]
    for minute in range(LONG_EVENTS):
        upload(minute, trace)

    withdrawn = [upload(LONG_EVENTS + n, trace) for n in range(WITHDRAWN_EVENTS)]
    for event_id in withdrawn:
        expect(204, "DELETE", f"/events/{event_id}")

    configure(min_bp=600)
    total = json.loads(expect(200, "GET", "/report"))["total"]
    assert (total["passed"], total["failed"]) == (LONG_EVENTS, LONG_EVENTS * (MAX_STAGES - 1)), total

    for event_id in withdrawn:
        restored = json.loads(expect(200, "POST", f"/events/{event_id}/restore"))
        assert restored["stages"][0]["verdict"] == "passed"
        assert json.loads(expect(200, "GET", f"/events/{event_id}/recording"))["trace"] == trace


with running_server():
    check()
