#!/usr/bin/env python3
# Runs the built server on the largest trace and the longest report that it allows.
import concurrent.futures, csv, io, json, os, time

from harness import MAX_GRADES, MAX_KW, MAX_SAMPLES, MAX_STAGES, REASON, expect, running_server

# Writes to one region take turns, so it's quicker to spread the events. slow/ has them all in one.
REGIONS = [f"{n:r>64}" for n in range(int(os.environ.get("REGION_COUNT", 4)))]
EVENTS = MAX_GRADES // MAX_STAGES
STAGE_KW = MAX_KW // MAX_STAGES  # 100 basis points


def stages_from(min_bp):
    return [
        {"stage": n, "threshold_mhz": 49_000, "min_bp": min_bp, "max_bp": 200}
        for n in range(1, MAX_STAGES + 1)
    ]


def configure(min_bp):
    stages = stages_from(min_bp)
    with concurrent.futures.ThreadPoolExecutor(len(REGIONS)) as pool:
        list(pool.map(lambda name: expect(200, "PUT", f"/regions/{name}", {"stages": stages}), REGIONS))


def event(number, samples=1):
    return {
        "region": REGIONS[number % len(REGIONS)],
        "started_at": time.strftime("%Y-%m-%dT%H:%M:%S.000Z", time.gmtime(number * 86_400)),
        "served_kw": MAX_KW,
        "trace": [{"at_ms": 86_400_000 - n, "frequency_mhz": 49_000} for n in range(samples)],
        "trips": [
            {"stage": n, "at_ms": 86_400_000, "shed_kw": STAGE_KW} for n in range(1, MAX_STAGES + 1)
        ],
    }


def check():
    configure(min_bp=100)

    longest = event(0, MAX_SAMPLES)
    longest_id = json.loads(expect(201, "POST", "/events", longest))["id"]
    assert json.loads(expect(200, "GET", f"/events/{longest_id}/recording")) == longest
    expect(400, "POST", "/events", event(1, MAX_SAMPLES + 1))

    shown = expect(200, "GET", f"/events/{longest_id}")
    expect(204, "DELETE", f"/events/{longest_id}")
    assert expect(200, "POST", f"/events/{longest_id}/restore") == shown
    assert json.loads(expect(200, "GET", f"/events/{longest_id}/recording")) == longest

    in_hertz = event(1, MAX_SAMPLES)
    for sample in in_hertz["trace"]:
        sample["frequency_mhz"] = 49
    assert json.loads(expect(400, "POST", "/events", in_hertz))["field"] == "trace[0].frequency_mhz"

    # The band changes while the events come in, and none may keep a grade from the first one.
    with concurrent.futures.ThreadPoolExecutor(4) as pool:
        uploads = [pool.submit(expect, 201, "POST", "/events", event(n)) for n in range(1, EVENTS)]
        uploads[EVENTS // 10].result()
        configure(min_bp=101)
        for upload in uploads:
            upload.result()

    report = json.loads(expect(200, "GET", "/report", compressed=True))
    loads = [stage["shed_kw"] for found in report["events"] for stage in found["stages"]]
    assert len(loads) == report["total"]["failed"] == MAX_GRADES
    assert sum(loads) == report["total"]["shed_kw"] == EVENTS * MAX_KW
    assert len(json.loads(expect(200, "GET", "/events?failed_stage=100"))["items"]) == 100

    configure(min_bp=100)
    *rows, total = csv.DictReader(io.StringIO(expect(200, "GET", "/report.csv", compressed=True)))
    assert len(rows) == MAX_GRADES and all(row["verdict"] == "passed" for row in rows)
    assert sum(int(row["shed_kw"]) for row in rows) == int(total["shed_kw"]) == EVENTS * MAX_KW

    # The longest page of entries has 100, each with the most stages. Two are there already.
    neighbor = next(found for found in report["events"][1:] if found["region"] == REGIONS[0])["id"]
    for _ in range(49):
        expect(204, "DELETE", f"/events/{neighbor}", {"reason": REASON})
        restored = json.loads(expect(200, "POST", f"/events/{neighbor}/restore", {"reason": REASON}))
    page = expect(200, "GET", f"/regions/{REGIONS[0]}/withdrawals?limit=100", compressed=True)
    entries = json.loads(page)["items"]
    assert [entry["action"] for entry in entries] == ["withdrawn", "restored"] * 50
    assert [entry["event"] for entry in entries] == [json.loads(shown)] * 2 + [restored] * 98
    assert [entry["reason"] for entry in entries] == [None] * 2 + [REASON] * 98

    # More reports than are made at once wait their turn.
    with concurrent.futures.ThreadPoolExecutor(5) as pool:
        assert len(set(pool.map(lambda _: expect(200, "GET", "/report"), range(5)))) == 1

    expect(201, "POST", "/events", event(EVENTS))
    assert "report_too_long" in expect(422, "GET", "/report")
    assert "report_too_long" in expect(422, "GET", "/report.csv")
    assert len(json.loads(expect(200, "GET", "/report?to=1970-01-02"))["events"]) == 2

    # A change's record has the region's totals, even where its report would be too long. The last
    # event is the only one on its day or after.
    last = event(EVENTS)
    region, stored = last["region"], EVENTS // len(REGIONS) + 1
    scheme = f"/regions/{region}/schemes/{last['started_at'][:10]}"
    expect(200, "PUT", scheme, {"stages": stages_from(101)})
    expect(204, "DELETE", scheme)
    widened, added, removed = json.loads(expect(200, "GET", f"/regions/{region}/changes"))["items"][-3:]
    assert (widened["failures_removed"], widened["failures_added"]) == (MAX_GRADES // len(REGIONS), 0)
    clean = dict(passed=stored * MAX_STAGES, failed=0, not_required=0, flagged=0, shed_kw=stored * MAX_KW)
    strict = {**clean, "passed": clean["passed"] - MAX_STAGES, "failed": MAX_STAGES}
    assert (added["total_before"], added["total_after"]) == (clean, strict)
    assert (removed["total_before"], removed["total_after"]) == (strict, clean)
    assert (added["failures_removed"], added["failures_added"]) == (0, MAX_STAGES)
    assert (removed["failures_removed"], removed["failures_added"]) == (MAX_STAGES, 0)


with running_server():
    check()
