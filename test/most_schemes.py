#!/usr/bin/env python3
# Gives a region the most schemes, each with the most stages and the longest reason.
import json

from harness import MAX_SCHEMES, MAX_STAGES, REASON, expect, running_server

YEARS = range(1900, 1900 + MAX_SCHEMES)  # The first scheme has the first of them.


def put(year, min_bp, status=200):
    stages = [
        {"stage": n, "threshold_mhz": 49_000, "min_bp": min_bp, "max_bp": 200}
        for n in range(1, MAX_STAGES + 1)
    ]
    path = "/regions/north" + ("" if year == YEARS[0] else f"/schemes/{year}-01-01")
    return json.loads(expect(status, "PUT", path, {"stages": stages, "reason": REASON}))


def get(path):
    return json.loads(expect(200, "GET", path))


def check():
    # Each event's first stage sheds 100 basis points, so it passes just in the even years.
    for year in YEARS:
        region = put(year, min_bp=100 + year % 2)
        event = {
            "region": "north",
            "started_at": f"{year}-01-01T00:00:00Z",
            "served_kw": 10_000,
            "trace": [{"at_ms": 0, "frequency_mhz": 49_000}],
            "trips": [{"stage": 1, "at_ms": 0, "shed_kw": 100}],
        }
        expect(201, "POST", "/events", event)

    assert len(region["schemes"]) == MAX_SCHEMES and get("/regions/north") == region
    assert put(YEARS[-1] + 1, min_bp=100, status=409)["code"] == "too_many_schemes"
    every_stage = "&".join(f"failed_stage={n}" for n in range(1, MAX_STAGES + 1))
    assert get(f"/report?from=1900-01-01&{every_stage}")["total"]["passed"] == MAX_SCHEMES // 2

    expect(204, "DELETE", "/regions/north/schemes/1951-01-01", {"reason": REASON})
    page = get("/regions/north/changes?limit=100")
    assert [change["reason"] for change in page["items"]] == [REASON] * MAX_SCHEMES
    [removal] = get(f"/regions/north/changes?after={page['next']}")["items"]
    assert (removal["total_before"]["passed"], removal["total_after"]["passed"]) == (50, 51)
    assert (removal["reason"], removal["failures_removed"], removal["failures_added"]) == (REASON, 1, 0)


with running_server():
    check()
