// These tests run the real server beside an empty database, on a simulated network and clock.
import json
import sql
import tasks
import server/scenarios { Reply, anonymous, kill, start }
import ./model { Model, Place, StageIndex }
import ./tests/helpers {
  SentEvent, SentSample, SentTrip, add_account, admin, because, configure, dip, entries_in,
  event_in, expect_found, expect_refused, expect_unknown_stage, failing_event, found, graded,
  ids_in, let_writes_finish, listed, north_entries, passing_event, refused_by, remove_scheme,
  restore, routes, searching_paths, sheet_rows, stage_json, stages_up_to, store_any_start,
  stored_rows, stricter_stages, tally_json, trace_of, trip, upload, while_locked, with_events,
  with_regions, with_two_events, withdraw,
}

with main

// ## Withdrawals

test "only an admin withdraws an event, which can then be uploaded again" {
  with_regions(() => {
    engineer = add_account("eli", "engineer")
    id = upload(SentEvent {}, engineer).int_at("id")
    expect engineer.delete("/events/{id}").status() == 403

    statuses = tasks.map_index(2, _ => withdraw(id).status())
    expect statuses.sorted() == [204, 404]
    expect admin().get("/events/{id}").status() == 404
    expect admin().get("/report").json_at("total") == tally_json(0, 0, 0, 0, 0)
    expect upload(SentEvent {}, engineer).status() == 201
  })
}

test "an event can be withdrawn while its region is re-graded" {
  with_events(() => {
    statuses = simulate(only: [], () => tasks.map_index(2, i => {
      reply = if i == 0 { configure("north", stricter_stages()) } else { withdraw(1) }

      reply.status()
    }))

    expect statuses == [200, 204] and found("failed_stage=1") == [2, 3]
  })
}

// ## The list of withdrawals

test "a withdrawn failure leaves the report, but an auditor still sees it in an entry" {
  with_two_events(uploaded => {
    auditor = add_account("ann", "auditor")
    expect entries_in(north_entries("", auditor)).is_empty()
    expect withdraw(1).status() == 204

    for path in ["/events/1", "/events/1/recording"] { expect auditor.get(path).status() == 404 }
    expect auditor.get("/report").json_at("total") == tally_json(2, 0, 0, 0, 130_000)

    page = north_entries("", auditor)
    expect entries_in(page) == ["1 withdrawn by admin"]
    expect page.json_at("items.0.event") == uploaded
    expect page.text_at("items.0.event.stages.1.verdict") == "failed"
    expect page.int_at("items.0.event.total_shed_kw") == 90_000
  })
}

test "an entry says who withdrew the event and when, and has its grades as they were just then" {
  with_two_events(uploaded => {
    boss = add_account("boss", "admin")
    expect configure("north", stricter_stages()).status() == 200
    scenarios.wait(1h)
    (shown, began) = (admin().get("/events/1").body, Clock.now())
    expect withdraw(1, boss).status() == 204

    page = north_entries()
    expect entries_in(page) == ["1 withdrawn by boss"]
    expect page.json_at("items.0.event") == shown and shown != uploaded
    expect began <= json.decode<Moment>(page.json_at("items.0.at")) <= Clock.now()

    expect configure("north", stages_up_to(2)).status() == 200
    expect north_entries().body == page.body
  })
}

test "a region's entries have no other region's, and none for a withdrawal that was refused" {
  with_events(() => {
    for id in [2, 3, 1] { expect withdraw(id).status() == 204 }
    for id in [1, 99] { expect_refused(404, () => withdraw(id)) }

    expect entries_in(north_entries()) == ["2 withdrawn by admin", "1 withdrawn by admin"]
    expect entries_in(admin().get("/regions/south/withdrawals")) == ["3 withdrawn by admin"]
    expect admin().get("/regions/nowhere/withdrawals").status() == 404
  })
}

test "no request or statement can alter or remove an entry" {
  with_two_events(_ => {
    expect withdraw(1).status() == 204
    for method in ["POST", "PUT", "PATCH", "DELETE"] {
      expect_refused(405, () => admin().call(method, "/regions/north/withdrawals", ""))
    }

    expect refused_by(["update withdrawal set by = 'eve'"]) == "entry_is_never_altered"
    expect refused_by(["delete from withdrawal"]) == "entry_is_never_removed"
  })
}

// ## Restoring

fn expect_both_events_reported() {
  report = admin().get("/report")
  expect ids_in(report, "events") == [1, 2]
  expect report.json_at("total") == tally_json(3, 1, 0, 0, 220_000)
  expect_found("failed_stage=2", [1])
}

test "after a restart, another admin restores an event just as it was uploaded" {
  with_two_events(uploaded => {
    boss = add_account("boss", "admin")
    expect withdraw(1).status() == 204
    first_entry = north_entries().json_at("items.0")

    kill()
    start([])
    reply = restore(1, boss)
    expect reply.status() == 200 and reply.body == uploaded
    expect admin().get("/events/1/recording").body == json.encode(failing_event())
    expect_both_events_reported()

    page = north_entries()
    expect entries_in(page) == ["1 withdrawn by admin", "1 restored by boss"]
    expect page.json_at("items.0") == first_entry and page.json_at("items.1.event") == uploaded
  })
}

test "only a withdrawn event can be restored, and only by an admin" {
  with_two_events(_ => {
    expect withdraw(1).status() == 204 and restore(1).status() == 200
    for id in [1, 2] { expect_refused(409, "not_withdrawn", () => restore(id)) }
    for id in [999_999, 0, Int.max_value()] { expect_refused(404, () => restore(id)) }

    expect withdraw(1).status() == 204 and withdraw(1).status() == 404
    for role in ["engineer", "auditor"] {
      client = add_account(role, role)
      expect_refused(403, () => restore(1, client))
    }

    expect_refused(401, () => restore(1, anonymous()))
    expect entries_in(north_entries()).size == 3
  })
}

test "an event and its correction can't both be in place, and each swap is listed in order" {
  with_two_events(_ => {
    expect withdraw(1).status() == 204 and restore(1).status() == 200
    expect withdraw(1).status() == 204
    corrected = upload(dip(failing_event().started_at, [(1, 60_000), (2, 50_000)], low_mhz: 48_750))
    expect corrected.status() == 201 and corrected.int_at("id") == 3
    expect graded(3) == "first: 1 passed, 2 passed"

    expect_refused(409, "already_uploaded", () => restore(1))
    expect withdraw(3).status() == 204 and restore(1).status() == 200
    expect_refused(409, "already_uploaded", () => restore(3))
    expect_both_events_reported()

    auditor = add_account("ann", "auditor")
    first = north_entries("limit=2", auditor)
    second = north_entries("limit=2&after={first.text_at("next")}", auditor)
    third = north_entries("limit=2&after={second.text_at("next")}", auditor)
    expect entries_in(first) == ["1 withdrawn by admin", "1 restored by admin"]
    expect entries_in(second) == ["1 withdrawn by admin", "3 withdrawn by admin"]
    expect entries_in(third) == ["1 restored by admin"]
    expect json.parse(third.body).at("next").opt_text() is none

    expect listed(:records, "before") == ["null"]
    expect north_entries("", anonymous()).status() == 401
  })
}

test "a restored event is graded by its scheme as that now stands" {
  with_two_events(uploaded => {
    expect withdraw(1).status() == 204
    wider = [stage_json(2, 48_800, 300, 1_000), stage_json(1, 49_000), stage_json(3, 48_600)]
    expect configure("north", wider, from: "2026-03-01").status() == 200
    expect listed(:records, "total_before")[1] == tally_json(2, 0, 0, 0, 130_000)

    reply = restore(1)
    expect graded(1) == "2026-03-01: 1 passed, 2 passed, 3 not_required"
    expect reply.body == admin().get("/events/1").body
    expect north_entries().json_at("items.0.event") == uploaded
    expect north_entries().json_at("items.1.event") == reply.body
  })
}

test "a withdrawn event doesn't keep its stages in use, and can't come back without them" {
  with_two_events(uploaded => {
    expect withdraw(1).status() == 204 and withdraw(2).status() == 204
    expect configure("north", stages_up_to(1)).status() == 200
    expect_refused(409, "unknown_stage", () => restore(1))

    expect upload(dip(passing_event().started_at)).status() == 201
    expect_refused(409, "already_uploaded", () => restore(2))

    expect configure("north", stages_up_to(2)).status() == 200
    expect restore(1).body == uploaded
  })
}

test "a restored recording has its samples in the order they were sent, with or without trips" {
  trace = trace_of([(200, 40_000), (0, 100_000), (200, 49_000), (86_400_000, 50_000)])
  trips: List<SentTrip> = if each(true, false) { [trip(1, 86_400_000, 0)] } else { [] }
  event = SentEvent {
    started_at: each("0001-01-01T00:00:00.000Z", "9999-12-31T23:59:59.999999Z"),
    trace,
    trips,
  }

  with_regions(() => {
    uploaded = store_any_start(event).body
    expect withdraw(1).status() == 204 and restore(1).body == uploaded
    expect admin().get("/events/1/recording").body == json.encode(event)
  })
}

test "whatever fails, an event and its entry change together" {
  set_time_limit(5m)
  is_restoring = each(false, true)
  with_two_events(uploaded => {
    if is_restoring { expect withdraw(1).status() == 204 }
    before = stored_rows()
    reply = simulate(() => if is_restoring { restore(1) } else { withdraw(1) })
    let_writes_finish()

    is_changed = stored_rows() != before
    if reply.end is :status(200) | :status(204) { expect is_changed }

    // Wherever it stopped, the event can still be brought back, and no step is missing or repeated.
    if not is_restoring {
      expect withdraw(1).status() == if is_changed { 404 } else { 204 }
    }

    expect restore(1).status() == if is_restoring and is_changed { 409 } else { 200 }
    expect entries_in(north_entries()) == ["1 withdrawn by admin", "1 restored by admin"]
    expect admin().get("/events/1").body == uploaded
    expect admin().get("/events/1/recording").body == json.encode(failing_event())
  })
}

test "withdrawals and restorings that race take turns, and each that's done has one entry" {
  set_time_limit(2m)
  with_two_events(_ => {
    statuses = simulate(only: [], () => tasks.map_index(4, i => {
      if i % 2 == 0 { withdraw(1).status() } else { restore(1).status() }
    }))

    for i, status in statuses {
      expect (if i % 2 == 0 { [204, 404] } else { [200, 409] }).has(status)
    }

    done = statuses.count(status => status < 300)
    expect entries_in(north_entries()) == List.filled_by(
      done,
      at => "1 {if at % 2 == 0 { "withdrawn" } else { "restored" }} by admin",
    )
    expect found("") == if done % 2 == 0 { [1, 2] } else { [2] }
  })
}

test "if a restoring races with an upload of its start, just one is saved" {
  set_time_limit(2m)
  with_two_events(_ => {
    expect withdraw(1).status() == 204
    statuses = simulate(only: [], () => tasks.map_index(2, i => {
      if i == 0 { restore(1).status() } else { upload(failing_event()).status() }
    }))

    is_restored = statuses[0] == 200
    expect statuses == if is_restored { [200, 409] } else { [409, 201] }
    expect found("") == if is_restored { [1, 2] } else { [3, 2] }
    expect entries_in(north_entries()).size == if is_restored { 2 } else { 1 }
  })
}

test "if a restoring races with the removal of a stage that it tripped, just one is saved" {
  set_time_limit(2m)
  with_two_events(_ => {
    expect withdraw(1).status() == 204 and withdraw(2).status() == 204
    statuses = simulate(only: [], () => tasks.map_index(2, i => {
      if i == 0 { restore(1).status() } else { configure("north", stages_up_to(1)).status() }
    }))

    is_restored = statuses[0] == 200
    expect statuses == if is_restored { [200, 409] } else { [409, 200] }
    expect admin().get("/report").int_at("total.shed_kw") == if is_restored { 90_000 } else { 0 }
  })
}

test "a withdrawal that races with a new band shows the grades that it took away" {
  set_time_limit(2m)
  with_two_events(_ => {
    statuses = simulate(only: [], () => tasks.map_index(2, i => {
      if i == 0 { withdraw(1).status() } else { configure("north", stricter_stages()).status() }
    }))

    expect statuses == [204, 200]
    was_regraded = listed(:records, "total_before.shed_kw")[1] == "220000"
    expect north_entries().int_at("items.0.event.stages.0.min_bp")
      == if was_regraded { 601 } else { 500 }
  })
}

// These are what a faulty route might do to the quiet event below.
fn copy_out() -> sql.Statement { "insert into withdrawn_event select *, '[]' from event" }
fn delete_event() -> sql.Statement { "delete from event" }
fn delete_copy() -> sql.Statement { "delete from withdrawn_event" }

fn copy_back() -> sql.Statement {
  """
    with copied as (
      insert into event
      select id, region, started_at, served_kw, trace_at_ms, trace_mhz from withdrawn_event)
    insert into grade values
      (1, 'north', 1, 49000, 500, 1000, null, null, 0, 0, 'not_required', false)
    """
}

fn add_entry(action: Str) -> sql.Statement {
  """
    insert into withdrawal (region, event_id, action, at, by, event)
    values ('north', 1, {action}, now(), 'eve', 'null')
    """
}

type Part = start | load | times | frequencies | trips

fn alter(part: Part) -> sql.Statement {
  match part {
    :start => "update event set started_at = started_at + '1s'"
    :load => "update event set served_kw = 1"
    :times => "update event set trace_at_ms = array[1]"
    :frequencies => "update event set trace_mhz = array[49999]"
    :trips => """
      with tripped as (insert into trip values (1, 'north', 1, 0, 0))
      update grade set tripped_at_ms = 0, verdict = 'failed', flagged = true
      """
  }
}

// North has one stage and one event, in which nothing tripped. It has been withdrawn and restored,
// so there's an earlier entry of each kind.
fn with_quiet_event(scene: fn()) {
  with_server(() => {
    expect configure("north", stages_up_to(1)).status() == 200
    expect upload(SentEvent { trace: trace_of([(0, 50_000)]), trips: [] }).status() == 201
    expect withdraw(1).status() == 204 and restore(1).status() == 200
    scene()
  })
}

test "the database refuses to withdraw or restore an event without its entry" {
  with_quiet_event(() => {
    // This is how an older build withdraws one.
    expect refused_by([delete_event()]) == "deleted_event_is_kept"

    expect refused_by([copy_out(), delete_event()]) == "withdrawing_has_its_entry"
    expect refused_by([copy_out(), delete_event(), add_entry("withdrawn")]) is none

    expect refused_by([copy_back()]) == "added_event_is_not_withdrawn"
    expect refused_by([copy_back(), delete_copy()]) == "restoring_has_its_entry"
    expect refused_by([copy_back(), delete_copy(), add_entry("restored")]) is none
  })
}

test "the database refuses to change or lose a recording as it's withdrawn or restored" {
  with_quiet_event(() => {
    for part in [Part.start, Part.load, Part.times, Part.frequencies] {
      expect refused_by([copy_out(), alter(part), delete_event(), add_entry("withdrawn")])
        == "deleted_event_is_kept"
    }

    expect withdraw(1).status() == 204
    expect refused_by(["update withdrawn_event set served_kw = 1"]) == "kept_event_is_never_altered"

    rule = some("kept_event_comes_back_whole")
    expect refused_by([delete_copy(), add_entry("restored")]) == rule
    for part in Part.all {
      expect refused_by([copy_back(), alter(part), delete_copy(), add_entry("restored")]) == rule
    }
  })
}

// ## Reasons

test "a withdrawal and a restoring are listed with their reasons" {
  with_two_events(_ => {
    expect_refused(400, () => admin().call("DELETE", "/events/1", because("")))
    expect admin().call("DELETE", "/events/1", because("Wrong file")).status() == 204
    expect admin().post("/events/1/restore", because("Right after all")).status() == 200
    expect withdraw(1).status() == 204
    expect listed(:entries, "reason", add_account("ann", "auditor"))
      == [`"Wrong file"`, `"Right after all"`, "null"]
  })
}

// ## Waiting for a region

fn expect_at_once(status: Int, send: fn() -> Reply) {
  began = Clock.monotonic()
  expect send().status() == status
  expect Clock.monotonic() - began < 1s
}

test "uploads wait for their region to be re-graded, and hold up nobody else" {
  with_regions(() => {
    _ = configure("busy", stages_up_to(3))
    while_locked(() => {
      (statuses, _) = tasks.all(
        () => tasks.map_index(20, minute => upload(event_in("busy", minute)).status()),
        () => {
          _ = Timer.sleep(1s)
          expect_at_once(200, () => admin().get("/report"))
          expect_at_once(201, () => upload(SentEvent {}))
        },
      )

      expect statuses == List.filled(20, 201)
    })
  })
}

test "a restoring that waits for another copy's new band is graded against it, and dated after it" {
  with_server(() => {
    _ = configure("busy", stages_up_to(3))
    expect upload(event_in("busy", 0)).status() == 201 and withdraw(1).status() == 204
    began = Clock.now()
    while_locked(min_bp: 601, () => { expect restore(1).status() == 200 })

    expect graded(1) == "first: 1 failed, 2 passed, 3 not_required"
    reply = admin().get("/regions/busy/withdrawals")
    expect json.decode<Moment>(reply.json_at("items.1.at")) >= began + 1m
  })
}

type Write = upload | withdraw | restore | configure

// That's more than the server has connections for transactions.
const crowd = 16

// The event in busy0 is event 2, the one in busy1 is event 3, and so on.
fn send_write(write: Write, region: Int, minute: Int) -> Reply {
  match write {
    :upload => upload(event_in("busy{region}", minute))
    :withdraw => withdraw(region + 2)
    :restore => restore(region + 2)
    :configure => configure("busy{region}", stricter_stages())
  }
}

// Starts to re-grade some regions, then sends more writes to them, and runs `meanwhile`.
fn with_backlog(regions: Int, write: Write, meanwhile: concurrent fn()) {
  for region in 0..regions {
    _ = configure("busy{region}", stages_up_to(3))
    expect upload(event_in("busy{region}", 59)).int_at("id") == region + 2
    if write is :restore { expect withdraw(region + 2).status() == 204 }
  }

  while_locked(() => {
    (regradings, writes, _) = tasks.all(
      () => tasks.map_index(regions, region => send_write(:configure, region, 0).status()),
      () => {
        _ = Timer.sleep(1s)
        tasks.map_index(crowd, at => send_write(write, at % regions, at).status())
      },
      () => {
        _ = Timer.sleep(2s)
        meanwhile()
      },
    )

    expect regradings == List.filled(regions, 200)
    expect writes.sorted() == List.filled_by(crowd, at => match write {
      :upload => 201
      :withdraw => if at < regions { 204 } else { 404 }
      :restore => if at < regions { 200 } else { 409 }
      :configure => 200
    })
  })
}

test "whatever waits for its region is done in the end, and other routes answer meanwhile" {
  set_time_limit(2m)
  (regions, write) = (each(1, 3, crowd), each(Write.all))
  with_regions(() => {
    _ = upload(SentEvent {})
    _ = add_account("spare", "auditor")
    with_backlog(regions, write, () => {
      for route in routes() {
        // Another re-grading may have to wait for its turn.
        if route.method != "GET" and route.path.starts_with("/regions/") and regions > 3 {
          continue
        }

        expect_at_once(route.status, () => admin().call(route.method, route.path, route.body))
      }
    })
  })
}

// ## A plain model

type PageSize = Int where 1 <= it <= 3

// Some of these are never used.
type EventId = Int where 1 <= it <= 6

type Action =
  | set_stages(Place, model.Stages)
  | set_scheme(Place, model.Start, model.Stages)
  | set_stage(Place, model.Start, StageIndex, model.Stage?)  // differs from that day's by just one
  | remove_scheme(Place, model.Start)
  | send(model.Event)
  | send_with_any_stages(model.Event)
  | withdraw_oldest
  | withdraw(EventId)
  | restore(EventId)
  | ask(model.Search, PageSize)

type Actions = List<Action> where it.size <= 12

fn reason_body(known: Model) -> Text { known.next_reason().map(reason => because(reason)) else "" }

// Each of these sends a request, expects the model's answer, and keeps the model up to date.
fn set_stages(edit known: Model, place: Place, stages: model.Stages) {
  status = configure(place.name, stages_json(stages), reason: known.next_reason()).status()
  if not model.exists(stages) {
    expect status == 400
  } else {
    is_changed = not known.has_several_schemes(place) and known.change(place, 0, stages)
    expect status == if is_changed { 200 } else { 409 }
  }
}

// With no stages, it removes the scheme.
fn set_scheme(edit known: Model, place: Place, start: model.Start, stages: model.Stages) {
  from = model.date_of(start) else "first"
  (reply, success) = if model.exists(stages) {
    (configure(place.name, stages_json(stages), from, known.next_reason()), 200)
  } else {
    (admin().call("DELETE", "/regions/{place.name}/schemes/{from}", reason_body(known)), 204)
  }

  is_there = model.exists(known.schemes[Int(place)][start])
  if not known.has_region(place) or (success == 204 and not is_there) {
    expect reply.status() == 404
  } else {
    is_changed = (success == 200 or start > 0) and known.change(place, start, stages)
    expect reply.status() == if is_changed { success } else { 409 }
  }
}

fn stages_json(stages: model.Stages) -> List<Text> {
  (model.shown(stages) else []).map(stage => json.encode(stage))
}

fn as_sent(event: model.Event) -> SentEvent {
  var trips = List<SentTrip>()
  for at, sent in event.trips {
    if sent is some(its) { trips.push(trip(at + 1, its.at_ms, its.shed_kw)) }
  }

  trace = List.filled_by(3, at_ms => SentSample { at_ms, frequency_mhz: event.frequencies[at_ms] })
  SentEvent {
    region: event.place.name,
    started_at: event.started_at(),
    served_kw: event.served_kw,
    trace,
    trips,
  }
}

fn send_event(edit known: Model, event: model.Event) {
  reply = upload(as_sent(event))
  expect reply.status() == known.status_of_upload(event)
  if reply.status() == 201 { known.events.push((reply.int_at("id"), event)) }
}

// Leaves out the trips of stages that its scheme doesn't have, so that most uploads are stored.
fn send_fitting_event(edit known: Model, take event: model.Event) {
  for at, stage in known.stages_on(event.place, event.day) {
    if stage is none { event.trips[at] = none }
  }

  send_event(edit known, event)
}

fn send_withdrawal(edit known: Model, id: Int) {
  reply = admin().call("DELETE", "/events/{id}", reason_body(known))
  is_withdrawn = known.withdraw(id)
  expect reply.status() == if is_withdrawn { 204 } else { 404 }
}

fn send_restoring(edit known: Model, id: Int) {
  reply = admin().post("/events/{id}/restore", reason_body(known))
  outcome = known.restore(id)
  match outcome {
    :done => {
      expect reply.status() == 200 and reply.body == json.encode(known.graded(id))
    }
    :not_found => { expect reply.status() == 404 }
    else => {
      expect reply.status() == 409 and reply.text_at("code") == outcome.name
    }
  }
}

fn act(edit known: Model, action: Action) {
  match action {
    :set_stages(place, stages) => set_stages(edit known, place, stages)
    :set_scheme(place, start, stages) => set_scheme(edit known, place, start, stages)
    :set_stage(place, start, at, stage) => {
      var stages = known.stages_on(place, start)
      stages[at] = stage
      set_scheme(edit known, place, start, stages)
    }
    :remove_scheme(place, start) => set_scheme(edit known, place, start, [none; 3])
    :send(event) => send_fitting_event(edit known, event)
    :send_with_any_stages(event) => send_event(edit known, event)
    :withdraw_oldest => if not known.events.is_empty() {
      send_withdrawal(edit known, known.events[0].0)
    }
    :withdraw(id) => send_withdrawal(edit known, id)
    :restore(id) => send_restoring(edit known, id)
    :ask(search, limit) => expect_answers(known, search, limit)
  }
}

// Compares the JSON report with the model's, and returns its filters.
fn expect_report(query: Str, events: [model.Graded]) -> Text {
  reply = admin().get("/report?{query}")
  expect reply.json_at("events") == json.encode(events)
  expect reply.json_at("by_stage") == json.encode(model.summaries(events))
  expect reply.json_at("total") == json.encode(model.total(events))
  reply.json_at("filters")
}

fn expect_schemes_and_records(known: Model, place: Place) {
  schemes = admin().get("/regions/{place.name}").json_at("schemes")
  expect json.decode<List<model.Scheme>>(schemes) == known.schemes_of(place)
  records = admin().get("/regions/{place.name}/changes").json_at("items")
  expect json.decode<List<model.Record>>(records) == known.records[Int(place)]
  entries = admin().get("/regions/{place.name}/withdrawals").json_at("items")
  expect json.decode<List<model.Entry>>(entries)
    == known.entries.filter(entry => entry.event.region == place.name)
}

fn expect_pages(query: Str, limit: PageSize, events: [model.Graded]) {
  var after = "", left = events
  loop {
    reply = admin().get("/events?{query}&limit={limit}{after}")
    expect reply.json_at("items") == json.encode(left.first_items(limit))

    next = json.parse(reply.body).at("next").opt_text()
    expect (next is none) == (left.size <= limit)
    after = "&after={next else return}"
    left = left[limit..]
  }
}

fn expect_answers(known: Model, search: model.Search, limit: PageSize) {
  query = search.query()
  if search.is_backward() {
    for path in searching_paths { expect admin().get("{path}?{query}").status() == 400 }
    return
  }

  if search.failed_stages.first_where(at => not known.has_stage(search, at)) is some(unknown) {
    expect_unknown_stage(query, unknown + 1)

    // Its other filters are still compared.
    failed_stages = search.failed_stages.filter(at => at != unknown)
    return expect_answers(known, model.Search { ..search, failed_stages }, limit)
  }

  events = known.find(search)
  filters = expect_report(query, events)
  expect sheet_rows(admin().get("/report.csv?{query}"))[1..] == model.sheet_rows(events, filters)
  expect_pages(query, limit, events)
}

test "a search is refused just if it has a stage that none of its regions has" (
  stages: [model.Stages; 2],
  first: StageIndex,
  second: StageIndex,
) {
  set_time_limit(2m)
  with_server(() => {
    var known = Model {}
    for place in Place.all { set_stages(edit known, place, stages[Int(place)]) }

    // A region with no stages was refused, so it can't be named.
    choices: List<List<Place>> = [[], [:north], [:south], [:north, :south]]
    for places in choices {
      if places.any(place => stages[Int(place)].all(stage => stage is none)) { continue }
      expect_answers(known, model.Search { places, failed_stages: [first, second] }, 1)
    }
  })
}

test "a search is refused just if its stage isn't in force on any of its days" (
  stages: [model.Stages; 4],
  at: StageIndex,
) {
  set_time_limit(2m)
  with_server(() => {
    var known = Model {}
    set_stages(edit known, :north, stages[0])
    for start in 1..=3 { set_scheme(edit known, :north, start, stages[start]) }

    days: List<model.Day?> = [none, 1, 2, 3]
    for first in days {
      for last in days {
        search = model.Search { first, last, failed_stages: [at] }
        is_known = not search.is_backward() and known.has_stage(search, at)
        expect admin().get("/events?{search.query()}").status() == if is_known { 200 } else { 400 }
      }
    }
  })
}

// A run starts with several events and some dated schemes, since few lists of actions would store
// enough to search among.
test "reports, spreadsheets, lists and records agree with a plain model" (
  stages: [[model.Stage; 2]; 2],
  dated: [(Place, model.Day, model.Stages); 2],
  events: [model.Event; 5],
  actions: Actions,
  search: model.Search,
  limit: PageSize,
) {
  set_time_limit(5m)
  with_server(() => {
    var known = Model {}
    for place in Place.all {
      [first, second] = stages[Int(place)]
      set_stages(edit known, place, [some(first), some(second), none])
    }

    for (place, day, its) in dated { set_scheme(edit known, place, day, its) }
    for event in events { send_fitting_event(edit known, event) }
    for action in actions {
      act(edit known, action)
      _ = expect_report("", known.find(model.Search {}))
    }

    for place in Place.all { expect_schemes_and_records(known, place) }
    for asked in [model.Search {}, search] + search.parts() { expect_answers(known, asked, limit) }
  })
}

// Few of the runs above would have one change both remove failures and add them.
test "however a region's stages change, its records count the failures that the model does" (
  stages: [model.Stage; 3],
  events: [model.Event; 4],
  later: [(model.Start, [model.Stage; 2], model.Stage?); 4],
) {
  set_time_limit(5m)
  with_server(() => {
    var known = Model {}
    set_stages(edit known, :north, [some(stages[0]), some(stages[1]), some(stages[2])])

    // The third stage never trips, so it can come and go.
    for event in events {
      send_event(edit known, model.Event {
        ..event,
        place: :north,
        trips: [event.trips[0], event.trips[1], none],
      })
    }

    for (start, kept, third) in later {
      set_scheme(edit known, :north, start, [some(kept[0]), some(kept[1]), third])
    }

    set_scheme(edit known, :north, later[0].0, [none; 3])
    expect_schemes_and_records(known, :north)
  })
}

// Few of the runs above would change anything between an event's withdrawal and its restoring.
test "whatever happens while events are withdrawn, they come back as the model says" (
  stages: [model.Stage; 3],
  events: [model.Event; 4],
  actions: Actions,
) {
  set_time_limit(5m)
  with_server(() => {
    var known = Model {}
    for place in Place.all {
      set_stages(edit known, place, [some(stages[0]), some(stages[1]), some(stages[2])])
    }

    // Each is withdrawn at once, so two may have the same start.
    for event in events {
      send_event(edit known, event)
      act(edit known, :withdraw_oldest)
    }

    for action in actions { act(edit known, action) }
    for id in known.withdrawn.map(kept => kept.0) { send_restoring(edit known, id) }

    for (id, event) in known.events {
      expect admin().get("/events/{id}/recording").body == json.encode(as_sent(event))
    }

    for place in Place.all { expect_schemes_and_records(known, place) }
    expect_answers(known, model.Search {}, 3)
  })
}
