// Storing an event, just once. starts.tests and frequencies.tests have the rules for those parts of
// it.
import json
import tasks
import server/scenarios { kill, start }
import ../main
import ./helpers {
  SentEvent, SentSample, add_account, admin, count_events, dip, expect_refused, failing_event,
  passing_event, tally_json, trip, upload, with_failing_event, with_regions,
}

with main

test "an engineer uploads an event, and an auditor reads it back after a restart" {
  with_regions(() => {
    (engineer, auditor) = (add_account("eli", "engineer"), add_account("ann", "auditor"))
    expect upload(SentEvent {}, auditor).status() == 403
    id = upload(SentEvent {}, engineer).int_at("id")

    kill()
    start([])
    expect auditor.get("/events/{id}/recording").body == json.encode(SentEvent {})
    expect auditor.get("/events/{id + 1}/recording").status() == 404
  })
}

test "an event that can't be right is refused" {
  with_regions(() => {
    for event in [
      SentEvent { region: "west" },
      SentEvent { started_at: "yesterday" },
      SentEvent { started_at: "0001-01-01T00:00:00+01:00" },
      SentEvent { started_at: "9999-12-31T23:59:59-01:00" },
      SentEvent { served_kw: 0, trips: [] },
      SentEvent { served_kw: 129_999 },
      SentEvent { trace: [] },
      SentEvent { trace: [SentSample { at_ms: -1, frequency_mhz: 50_000 }] },
      SentEvent { trips: [trip(4, 150, 60_000)] },
      SentEvent { trips: [trip(1, 150, -1)] },
      SentEvent { trips: [trip(1, 150, 30_000), trip(1, 160, 30_000)] },
    ] {
      expect upload(event).status() == 400
    }

    expect count_events() == 0
    expect upload(SentEvent { served_kw: 130_000 }).status() == 201
  })
}

test "an upload with several faults is refused for the first" {
  with_failing_event(() => {
    var event = dip("2062-03-01T10:00:00Z", [(9, 60_000)], low_mhz: 48_750, region: "west")
    event.served_kw = 59_999
    expect_refused(400, "future_start", () => upload(event))
    event.started_at = failing_event().started_at
    expect_refused(400, "shed_exceeds_served", () => upload(event))
    event.served_kw = 1_000_000
    expect_refused(400, "unknown_region", () => upload(event))
    event.region = "north"
    expect_refused(400, "unknown_stage", () => upload(event))

    again = SentEvent { ..failing_event(), started_at: "2026-03-01T10:00:00.5Z" }
    message = "the region's event 1 starts less than a second from that one"
    expect_refused(409, "already_uploaded", message: message, () => upload(again))

    // None of them used up an id.
    expect upload(passing_event()).int_at("id") == 2
  })
}

test "an event is stored once, however it's sent again" {
  with_regions(() => {
    statuses = tasks.map_index(2, _ => upload(SentEvent {}).status())
    expect statuses.sorted() == [201, 409]
    expect upload(SentEvent { started_at: "2027-01-05T11:00:00+01:00" }).status() == 409
    expect count_events() == 1
    expect upload(SentEvent { region: "south" }).status() == 201
  })
}

test "whatever fails, an upload that's sent again is counted once, with all of its grades" {
  set_time_limit(120s)
  with_regions(() => {
    reply = simulate(() => upload(SentEvent {}))
    again = upload(SentEvent {}).status()
    expect again == 409 or (again == 201 and reply.end is not :status(201))
    expect admin().get("/report").json_at("total") == tally_json(2, 0, 1, 0, 130_000)
  })
}
