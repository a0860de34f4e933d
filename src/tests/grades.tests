// No stored grade is stale or missing. ../grading.tests has how one is worked out.
import error
import tasks
import server/db { Db }
import server/test_db
import ../main { with_server }
import ./helpers {
  SentEvent, admin, configure, event_in, graded, july_stages, let_writes_finish, refused_by,
  stage_json, stages_up_to, stricter_stages, trip, upload, while_locked, with_new_relay,
  with_regions,
}

with main

// ## Grading and re-grading

test "an upload is answered with a grade for every stage" {
  with_regions(() => {
    reply = upload(SentEvent { trips: [trip(1, 99, 100_000)] })
    expect reply.status() == 201 and reply.int_at("total_shed_kw") == 100_000
    expect reply.json_at("stages.0")
      == `{"stage":1,"threshold_mhz":49000,"min_bp":500,"max_bp":1000,"reached_at_ms":100,`
        + `"tripped_at_ms":99,"shed_kw":100000,"share_bp":1000,"verdict":"passed","flagged":true}`
    expect graded(reply.int_at("id")) == "first: 1 passed!, 2 failed, 3 not_required"
    expect admin().get("/events/{reply.int_at("id")}").body == reply.body
    expect admin().get("/events/99").status() == 404
  })
}

test "changing a band re-grades all of that region's events, and no others" {
  with_regions(() => {
    // That's more than two batches.
    ids = List.filled_by(35, minute => {
      upload(SentEvent { started_at: "2027-01-05T10:{minute.zero_pad(2)}:00Z" }).int_at("id")
    })

    southern = upload(SentEvent { region: "south" }).int_at("id")

    expect configure("north", stricter_stages()).status() == 200
    for id in ids {
      expect graded(id) == "first: 1 failed, 2 passed, 3 not_required"
    }

    expect graded(southern) == "first: 1 passed, 2 passed, 3 not_required"

    expect configure("north", stages_up_to(3)).status() == 200
    for id in ids {
      expect graded(id) == "first: 1 passed, 2 passed, 3 not_required"
    }
  })
}

test "new thresholds and new stages re-grade too" {
  with_regions(() => {
    id = upload(SentEvent {}).int_at("id")
    stages = [stage_json(1, 48_999), stage_json(2, 48_800), stage_json(4, 48_700)]
    expect configure("north", stages).status() == 200
    expect graded(id) == "first: 1 passed!, 2 passed, 4 failed"
  })
}

// ## Races and crashes

test "an upload that races with a new band ends up graded against the new one" {
  with_regions(() => {
    statuses = simulate(only: [], () => tasks.map_index(3, i => {
      if i == 1 { return configure("north", stricter_stages()).status() }
      upload(SentEvent { started_at: "2027-01-05T10:0{i}:00Z" }).status()
    }))

    expect statuses == [201, 200, 201]
    for id in [1, 2] {
      expect graded(id) == "first: 1 failed, 2 passed, 3 not_required"
    }
  })
}

test "an upload that races with a new stage ends up graded against it" {
  with_regions(() => {
    more_stages = stages_up_to(3) + [stage_json(4, 48_700)]
    replies = simulate(only: [], () => tasks.map_index(2, i => {
      if i == 0 { upload(SentEvent {}) } else { configure("north", more_stages) }
    }))

    expect replies.map(reply => reply.status()) == [201, 200]
    expect graded(1) == "first: 1 passed, 2 passed, 3 not_required, 4 failed"
  })
}

// One server's writes take turns before they reach the database. Copies rely on the lock.
test "an upload that waits for another copy's new band is graded against it" {
  with_server(() => {
    _ = configure("busy", stages_up_to(3))
    while_locked(min_bp: 601, () => { expect upload(event_in("busy", 0)).status() == 201 })
    expect graded(1) == "first: 1 failed, 2 passed, 3 not_required"
  })
}

test "whatever fails, a band and its grades change together" {
  set_time_limit(120s)
  with_regions(() => {
    id = upload(SentEvent {}).int_at("id")
    reply = simulate(() => configure("north", stricter_stages()))
    let_writes_finish()

    is_changed = admin().get("/regions/north").int_at("stages.0.min_bp") == 601
    if reply.end is :status(200) { expect is_changed }
    verdict = if is_changed { "failed" } else { "passed" }
    expect graded(id) == "first: 1 {verdict}, 2 passed, 3 not_required"
  })
}

// ## The database's own checks

test "the database refuses a new band that would leave a stale grade" {
  with_regions(() => {
    _ = upload(SentEvent {})
    with db.Pool = db.new_pool(), Db = test_db.of_scene() {
      expect db.execute("update stage set min_bp = 601 where region = 'south'") == 3
      expect db.execute("update stage set min_bp = 601 where region = 'north'") fails error.Error {
        cause: :foreign_key("grade_is_current"),
        ..,
      }
    }
  })
}

test "the database refuses to leave a stage of an event ungraded" {
  with_regions(() => {
    _ = upload(SentEvent {})
    ungraded = some("event_is_graded_by_scheme")
    expect refused_by(["delete from grade where stage = 1"]) == ungraded
    expect refused_by(["delete from grade where stage = 3"]) == ungraded
    expect refused_by(["insert into stage values ('north', 4, 1, 0, 0, '-infinity')"]) == ungraded
    expect refused_by(["insert into event values (9, 'south', now(), 1, array[0], array[50000])"])
      == ungraded

    expect refused_by(["insert into stage values ('south', 4, 1, 0, 0, '-infinity')"]) is none
    expect graded(1) == "first: 1 passed, 2 passed, 3 not_required"
  })
}

test "the database refuses a grade that disagrees with its trip" {
  with_regions(() => {
    // Stage 1 passes with 600.01 basis points, stage 2 fails with 1,000.01, and stage 3 didn't
    // trip.
    trips = [trip(1, 150, 60_001), trip(2, 150, 100_001)]
    before = upload(SentEvent { trips }).body
    expect graded(1) == "first: 1 passed, 2 failed!, 3 not_required"

    for (stage, verdict) in [
      (1, "failed"),
      (1, "not_required"),
      (2, "passed"),
      (3, "passed"),
      (3, "failed"),
      (3, "excused"),
    ] {
      expect refused_by(["update grade set verdict = {verdict} where stage = {stage}"])
        == "verdict_fits_share"
    }

    for stage in 1..=3 {
      expect refused_by(["update grade set flagged = not flagged where stage = {stage}"])
        == "flag_fits_times"
    }

    // Each of these leaves a grade that fits itself, so only the recording shows that it's wrong.
    rule = some("event_is_graded_by_scheme")
    expect refused_by(["update grade set shed_kw = 60002 where stage = 1"]) == rule
    expect refused_by(["update grade set shed_kw = 1 where stage = 3"]) == rule
    expect refused_by(["update grade set share_bp = 601 where stage = 1"]) == rule
    expect refused_by(["update grade set share_bp = 1000, verdict = 'passed' where stage = 2"])
      == rule
    expect refused_by(["update grade set tripped_at_ms = 200, flagged = false where stage = 2"])
      == rule
    expect refused_by(["update trip set shed_kw = 60002 where stage = 1"]) == rule
    expect refused_by(["delete from trip where stage = 1"]) == rule
    expect refused_by(["insert into trip values (1, 'north', 3, 300, 0)"]) == rule
    expect refused_by(["update event set served_kw = 2000000"]) == rule

    expect admin().get("/events/1").body == before
  })
}

test "the database refuses grades from a scheme that isn't in force, and a trip with no stage" {
  with_new_relay(() => {
    _ = configure("north", july_stages(), from: "2026-08-01")
    rule = some("event_is_graded_by_scheme")
    expect refused_by(["update grade set scheme_from = '2026-08-01' where event_id = 2"]) == rule
    expect refused_by([
      "update grade set scheme_from = '-infinity' where event_id = 2 and stage = 1",
    ]) == rule
    expect refused_by(["update event set started_at = started_at + '2s' where id = 1"]) == rule
    expect refused_by(["insert into stage values ('north', 1, 49000, 0, 0, '2026-06-30')"]) == rule
    expect refused_by(["insert into trip values (2, 'north', 2, 150, 0)"]) == rule
    expect refused_by(["insert into trip values (1, 'north', 9, 150, 0)"]) == rule
  })
}
