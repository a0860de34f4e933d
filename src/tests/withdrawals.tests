// Withdrawing and restoring events, and the entry that each leaves.
import json
import sql
import tasks
import server/scenarios { anonymous, kill, start }
import ../main { with_server }
import ./helpers {
  SentEvent, SentTrip, add_account, admin, because, configure, dip, entries_in, event_in,
  expect_found, expect_refused, failing_event, found, graded, ids_in, let_writes_finish, listed,
  north_entries, passing_event, refused_by, restore, stage_json, stages_up_to, store_any_start,
  stored_rows, stricter_stages, tally_json, trace_of, trip, upload, while_locked, with_events,
  with_regions, with_two_events, withdraw,
}

with main

// ## Withdrawing

test "only an admin withdraws an event, which can then be uploaded again" {
  with_regions(() => {
    engineer = add_account("eli", "engineer")
    id = upload(SentEvent {}, engineer).int_at("id")
    expect engineer.delete("/events/{id}").status() == 403

    statuses = tasks.map_index(2, _ => withdraw(id).status())
    expect statuses.sorted() == [204, 404]
    expect admin().get("/events/{id}").status() == 404
    expect admin().get("/report").json_at("total") == tally_json(0, 0, 0, 0, 0)
    expect upload(SentEvent {}, engineer).status() == 201
  })
}

test "a withdrawn failure leaves the report, but an auditor still sees it in an entry" {
  with_two_events(uploaded => {
    auditor = add_account("ann", "auditor")
    expect entries_in(north_entries("", auditor)).is_empty()
    expect withdraw(1).status() == 204

    for path in ["/events/1", "/events/1/recording"] { expect auditor.get(path).status() == 404 }
    expect auditor.get("/report").json_at("total") == tally_json(2, 0, 0, 0, 130_000)

    page = north_entries("", auditor)
    expect entries_in(page) == ["1 withdrawn by admin"]
    expect page.json_at("items.0.event") == uploaded
    expect page.text_at("items.0.event.stages.1.verdict") == "failed"
    expect page.int_at("items.0.event.total_shed_kw") == 90_000
  })
}

// ## Restoring

fn expect_both_events_reported() {
  report = admin().get("/report")
  expect ids_in(report, "events") == [1, 2]
  expect report.json_at("total") == tally_json(3, 1, 0, 0, 220_000)
  expect_found("failed_stage=2", [1])
}

test "after a restart, another admin restores an event just as it was uploaded" {
  with_two_events(uploaded => {
    boss = add_account("boss", "admin")
    expect withdraw(1).status() == 204
    first_entry = north_entries().json_at("items.0")

    kill()
    start([])
    reply = restore(1, boss)
    expect reply.status() == 200 and reply.body == uploaded
    expect admin().get("/events/1/recording").body == json.encode(failing_event())
    expect_both_events_reported()

    page = north_entries()
    expect entries_in(page) == ["1 withdrawn by admin", "1 restored by boss"]
    expect page.json_at("items.0") == first_entry and page.json_at("items.1.event") == uploaded
  })
}

test "only a withdrawn event can be restored, and only by an admin" {
  with_two_events(_ => {
    expect withdraw(1).status() == 204 and restore(1).status() == 200
    for id in [1, 2] { expect_refused(409, "not_withdrawn", () => restore(id)) }
    for id in [999_999, 0, Int.max_value()] { expect_refused(404, () => restore(id)) }

    expect withdraw(1).status() == 204 and withdraw(1).status() == 404
    for role in ["engineer", "auditor"] {
      client = add_account(role, role)
      expect_refused(403, () => restore(1, client))
    }

    expect_refused(401, () => restore(1, anonymous()))
    expect entries_in(north_entries()).size == 3
  })
}

test "an event and its correction can't both be in place, and each swap is listed in order" {
  with_two_events(_ => {
    expect withdraw(1).status() == 204 and restore(1).status() == 200
    expect withdraw(1).status() == 204
    corrected = upload(dip(failing_event().started_at, [(1, 60_000), (2, 50_000)], low_mhz: 48_750))
    expect corrected.status() == 201 and corrected.int_at("id") == 3
    expect graded(3) == "first: 1 passed, 2 passed"

    expect_refused(409, "already_uploaded", () => restore(1))
    expect withdraw(3).status() == 204 and restore(1).status() == 200
    expect_refused(409, "already_uploaded", () => restore(3))
    expect_both_events_reported()

    auditor = add_account("ann", "auditor")
    first = north_entries("limit=2", auditor)
    second = north_entries("limit=2&after={first.text_at("next")}", auditor)
    third = north_entries("limit=2&after={second.text_at("next")}", auditor)
    expect entries_in(first) == ["1 withdrawn by admin", "1 restored by admin"]
    expect entries_in(second) == ["1 withdrawn by admin", "3 withdrawn by admin"]
    expect entries_in(third) == ["1 restored by admin"]
    expect json.parse(third.body).at("next").opt_text() is none

    expect listed(:records, "before") == ["null"]
    expect north_entries("", anonymous()).status() == 401
  })
}

test "a restored event is graded by its scheme as that now stands" {
  with_two_events(uploaded => {
    expect withdraw(1).status() == 204
    wider = [stage_json(2, 48_800, 300, 1_000), stage_json(1, 49_000), stage_json(3, 48_600)]
    expect configure("north", wider, from: "2026-03-01").status() == 200
    expect listed(:records, "total_before")[1] == tally_json(2, 0, 0, 0, 130_000)

    reply = restore(1)
    expect graded(1) == "2026-03-01: 1 passed, 2 passed, 3 not_required"
    expect reply.body == admin().get("/events/1").body
    expect north_entries().json_at("items.0.event") == uploaded
    expect north_entries().json_at("items.1.event") == reply.body
  })
}

test "a withdrawn event doesn't keep its stages in use, and can't come back without them" {
  with_two_events(uploaded => {
    expect withdraw(1).status() == 204 and withdraw(2).status() == 204
    expect configure("north", stages_up_to(1)).status() == 200
    expect_refused(409, "unknown_stage", () => restore(1))

    expect upload(dip(passing_event().started_at)).status() == 201
    expect_refused(409, "already_uploaded", () => restore(2))

    expect configure("north", stages_up_to(2)).status() == 200
    expect restore(1).body == uploaded
  })
}

test "a restored recording has its samples in the order they were sent, with or without trips" {
  trace = trace_of([(200, 40_000), (0, 100_000), (200, 49_000), (86_400_000, 50_000)])
  trips: List<SentTrip> = if each(true, false) { [trip(1, 86_400_000, 0)] } else { [] }
  event = SentEvent {
    started_at: each("0001-01-01T00:00:00.000Z", "9999-12-31T23:59:59.999999Z"),
    trace,
    trips,
  }

  with_regions(() => {
    uploaded = store_any_start(event).body
    expect withdraw(1).status() == 204 and restore(1).body == uploaded
    expect admin().get("/events/1/recording").body == json.encode(event)
  })
}

// ## Entries

test "an entry says who withdrew the event and when, and has its grades as they were just then" {
  with_two_events(uploaded => {
    boss = add_account("boss", "admin")
    expect configure("north", stricter_stages()).status() == 200
    scenarios.wait(1h)
    (shown, began) = (admin().get("/events/1").body, Clock.now())
    expect withdraw(1, boss).status() == 204

    page = north_entries()
    expect entries_in(page) == ["1 withdrawn by boss"]
    expect page.json_at("items.0.event") == shown and shown != uploaded
    expect began <= json.decode<Moment>(page.json_at("items.0.at")) <= Clock.now()

    expect configure("north", stages_up_to(2)).status() == 200
    expect north_entries().body == page.body
  })
}

test "a withdrawal and a restoring are listed with their reasons" {
  with_two_events(_ => {
    expect_refused(400, () => admin().call("DELETE", "/events/1", because("")))
    expect admin().call("DELETE", "/events/1", because("Wrong file")).status() == 204
    expect admin().post("/events/1/restore", because("Right after all")).status() == 200
    expect withdraw(1).status() == 204
    expect listed(:entries, "reason", add_account("ann", "auditor"))
      == [`"Wrong file"`, `"Right after all"`, "null"]
  })
}

test "a region's entries have no other region's, and none for a withdrawal that was refused" {
  with_events(() => {
    for id in [2, 3, 1] { expect withdraw(id).status() == 204 }
    for id in [1, 99] { expect_refused(404, () => withdraw(id)) }

    expect entries_in(north_entries()) == ["2 withdrawn by admin", "1 withdrawn by admin"]
    expect entries_in(admin().get("/regions/south/withdrawals")) == ["3 withdrawn by admin"]
    expect admin().get("/regions/nowhere/withdrawals").status() == 404
  })
}

test "no request or statement can alter or remove an entry" {
  with_two_events(_ => {
    expect withdraw(1).status() == 204
    for method in ["POST", "PUT", "PATCH", "DELETE"] {
      expect_refused(405, () => admin().call(method, "/regions/north/withdrawals", ""))
    }

    expect refused_by(["update withdrawal set by = 'eve'"]) == "entry_is_never_altered"
    expect refused_by(["delete from withdrawal"]) == "entry_is_never_removed"
  })
}

// ## Races and crashes

test "whatever fails, an event and its entry change together" {
  set_time_limit(5m)
  is_restoring = each(false, true)
  with_two_events(uploaded => {
    if is_restoring { expect withdraw(1).status() == 204 }
    before = stored_rows()
    reply = simulate(() => if is_restoring { restore(1) } else { withdraw(1) })
    let_writes_finish()

    is_changed = stored_rows() != before
    if reply.end is :status(200) | :status(204) { expect is_changed }

    // Wherever it stopped, the event can still be brought back, and no step is missing or repeated.
    if not is_restoring {
      expect withdraw(1).status() == if is_changed { 404 } else { 204 }
    }

    expect restore(1).status() == if is_restoring and is_changed { 409 } else { 200 }
    expect entries_in(north_entries()) == ["1 withdrawn by admin", "1 restored by admin"]
    expect admin().get("/events/1").body == uploaded
    expect admin().get("/events/1/recording").body == json.encode(failing_event())
  })
}

test "withdrawals and restorings that race take turns, and each that's done has one entry" {
  set_time_limit(2m)
  with_two_events(_ => {
    statuses = simulate(only: [], () => tasks.map_index(4, i => {
      if i % 2 == 0 { withdraw(1).status() } else { restore(1).status() }
    }))

    for i, status in statuses {
      expect (if i % 2 == 0 { [204, 404] } else { [200, 409] }).has(status)
    }

    done = statuses.count(status => status < 300)
    expect entries_in(north_entries()) == List.filled_by(
      done,
      at => "1 {if at % 2 == 0 { "withdrawn" } else { "restored" }} by admin",
    )
    expect found("") == if done % 2 == 0 { [1, 2] } else { [2] }
  })
}

test "an event can be withdrawn while its region is re-graded" {
  with_events(() => {
    statuses = simulate(only: [], () => tasks.map_index(2, i => {
      reply = if i == 0 { configure("north", stricter_stages()) } else { withdraw(1) }

      reply.status()
    }))

    expect statuses == [200, 204] and found("failed_stage=1") == [2, 3]
  })
}

test "a withdrawal that races with a new band shows the grades that it took away" {
  set_time_limit(2m)
  with_two_events(_ => {
    statuses = simulate(only: [], () => tasks.map_index(2, i => {
      if i == 0 { withdraw(1).status() } else { configure("north", stricter_stages()).status() }
    }))

    expect statuses == [204, 200]
    was_regraded = listed(:records, "total_before.shed_kw")[1] == "220000"
    expect north_entries().int_at("items.0.event.stages.0.min_bp")
      == if was_regraded { 601 } else { 500 }
  })
}

test "if a restoring races with an upload of its start, just one is saved" {
  set_time_limit(2m)
  with_two_events(_ => {
    expect withdraw(1).status() == 204
    statuses = simulate(only: [], () => tasks.map_index(2, i => {
      if i == 0 { restore(1).status() } else { upload(failing_event()).status() }
    }))

    is_restored = statuses[0] == 200
    expect statuses == if is_restored { [200, 409] } else { [409, 201] }
    expect found("") == if is_restored { [1, 2] } else { [3, 2] }
    expect entries_in(north_entries()).size == if is_restored { 2 } else { 1 }
  })
}

test "if a restoring races with the removal of a stage that it tripped, just one is saved" {
  set_time_limit(2m)
  with_two_events(_ => {
    expect withdraw(1).status() == 204 and withdraw(2).status() == 204
    statuses = simulate(only: [], () => tasks.map_index(2, i => {
      if i == 0 { restore(1).status() } else { configure("north", stages_up_to(1)).status() }
    }))

    is_restored = statuses[0] == 200
    expect statuses == if is_restored { [200, 409] } else { [409, 200] }
    expect admin().get("/report").int_at("total.shed_kw") == if is_restored { 90_000 } else { 0 }
  })
}

test "a restoring that waits for another copy's new band is graded against it, and dated after it" {
  with_server(() => {
    _ = configure("busy", stages_up_to(3))
    expect upload(event_in("busy", 0)).status() == 201 and withdraw(1).status() == 204
    began = Clock.now()
    while_locked(min_bp: 601, () => { expect restore(1).status() == 200 })

    expect graded(1) == "first: 1 failed, 2 passed, 3 not_required"
    reply = admin().get("/regions/busy/withdrawals")
    expect json.decode<Moment>(reply.json_at("items.1.at")) >= began + 1m
  })
}

// ## The database's own checks

// These are what a faulty route might do to the quiet event below.
fn copy_out() -> sql.Statement { "insert into withdrawn_event select *, '[]' from event" }
fn delete_event() -> sql.Statement { "delete from event" }
fn delete_copy() -> sql.Statement { "delete from withdrawn_event" }

fn copy_back() -> sql.Statement {
  """
    with copied as (
      insert into event
      select id, region, started_at, served_kw, trace_at_ms, trace_mhz from withdrawn_event)
    insert into grade values
      (1, 'north', 1, 49000, 500, 1000, null, null, 0, 0, 'not_required', false)
    """
}

fn add_entry(action: Str) -> sql.Statement {
  """
    insert into withdrawal (region, event_id, action, at, by, event)
    values ('north', 1, {action}, now(), 'eve', 'null')
    """
}

// North has one stage and one event, in which nothing tripped. It has been withdrawn and restored,
// so there's an earlier entry of each kind.
fn with_quiet_event(scene: fn()) {
  with_server(() => {
    expect configure("north", stages_up_to(1)).status() == 200
    expect upload(SentEvent { trace: trace_of([(0, 50_000)]), trips: [] }).status() == 201
    expect withdraw(1).status() == 204 and restore(1).status() == 200
    scene()
  })
}

test "the database refuses to withdraw or restore an event without its entry" {
  with_quiet_event(() => {
    // This is how an older build withdraws one.
    expect refused_by([delete_event()]) == "deleted_event_is_kept"

    expect refused_by([copy_out(), delete_event()]) == "withdrawing_has_its_entry"
    expect refused_by([copy_out(), delete_event(), add_entry("withdrawn")]) is none

    expect refused_by([copy_back()]) == "added_event_is_not_withdrawn"
    expect refused_by([copy_back(), delete_copy()]) == "restoring_has_its_entry"
    expect refused_by([copy_back(), delete_copy(), add_entry("restored")]) is none
  })
}

type Part = start | load | times | frequencies | trips

fn alter(part: Part) -> sql.Statement {
  match part {
    :start => "update event set started_at = started_at + '1s'"
    :load => "update event set served_kw = 1"
    :times => "update event set trace_at_ms = array[1]"
    :frequencies => "update event set trace_mhz = array[49999]"
    :trips => """
      with tripped as (insert into trip values (1, 'north', 1, 0, 0))
      update grade set tripped_at_ms = 0, verdict = 'failed', flagged = true
      """
  }
}

test "the database refuses to change or lose a recording as it's withdrawn or restored" {
  with_quiet_event(() => {
    for part in [Part.start, Part.load, Part.times, Part.frequencies] {
      expect refused_by([copy_out(), alter(part), delete_event(), add_entry("withdrawn")])
        == "deleted_event_is_kept"
    }

    expect withdraw(1).status() == 204
    expect refused_by(["update withdrawn_event set served_kw = 1"]) == "kept_event_is_never_altered"

    rule = some("kept_event_comes_back_whole")
    expect refused_by([delete_copy(), add_entry("restored")]) == rule
    for part in Part.all {
      expect refused_by([copy_back(), alter(part), delete_copy(), add_entry("restored")]) == rule
    }
  })
}
