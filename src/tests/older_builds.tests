// What older builds stored still opens, with the same grades. Each database here has the rows just
// as its build wrote them, so never bring them up to date.
import json
import sql
import ../main { with_database }
import ./helpers {
  SentEvent, admin, configure, dropout, entries_in, expect_refused, graded, latest_counts,
  list_json, listed, north_entries, refused_by, restore, sheet_rows, stage_json, stages_up_to,
  stricter_stages, tally_json, upload, withdraw,
}

with main

// How many of the migrations in ../database.stet each build had, and the last of them.
const steps_before_grade_checks = 7  // index_event_by_start
const steps_before_schemes = 12      // event_is_graded
const steps_before_withdrawals = 22  // record_is_never_removed
const steps_before_spacing = 32      // restoring_has_its_entry

// ## Before the database checked grades

// North has one event, in which stage 1 tripped early.
fn with_unchecked_grades(scene: fn()) {
  rows: [Sql] = [
    "insert into region values ('north')",
    "insert into stage values ('north', 1, 49000, 500, 1000), ('north', 2, 48800, 500, 1000)",
    "insert into event values (1, 'north', now(), 1000000, array[100], array[49000])",
    "insert into trip values (1, 'north', 1, 99, 60000)",
    """
      insert into grade values
        (1, 'north', 1, 49000, 500, 1000, 100, 99, 60000, 600, 'passed', true),
        (1, 'north', 2, 48800, 500, 1000, null, null, 0, 0, 'not_required', false)
      """,
  ]
  with_database(steps_before_grade_checks, rows, scene)
}

test "events from before the database checked grades still load, and can be re-graded" {
  with_unchecked_grades(() => {
    expect graded(1) == "first: 1 passed!, 2 not_required"
    expect refused_by(["delete from grade"]) == "event_is_graded_by_scheme"
    expect configure("north", stricter_stages()).status() == 200
    expect graded(1) == "first: 1 failed!, 2 not_required, 3 not_required"
  })
}

// ## Before low frequencies were refused

// The database already has the dropout as event 1, and a region whose threshold is in hertz.
fn with_low_frequencies(scene: fn()) {
  rows: [Sql] = [
    "insert into region values ('north'), ('west')",
    """
      insert into stage values
        ('north', 1, 49000, 500, 1000), ('north', 2, 48800, 500, 1000), ('west', 1, 49, 500, 1000)
      """,
    // An event can only be committed with its grades.
    """
      with
        recorded as (
          insert into event (region, started_at, served_kw, trace_at_ms, trace_mhz)
          values ('north', '2027-01-05T10:00:00Z', 1000000,
            array[0, 100, 200], array[50000, 0, 49900])),
        tripped as (insert into trip values (1, 'north', 1, 250, 60000))
      insert into grade values
        (1, 'north', 1, 49000, 500, 1000, 100, 250, 60000, 600, 'passed', false),
        (1, 'north', 2, 48800, 500, 1000, 100, null, 0, 0, 'failed', false)
      """,
  ]
  with_database(steps_before_schemes, rows, scene)
}

test "a stored event with a sample below 40 Hz is still read, reported, re-graded and withdrawn" {
  with_low_frequencies(() => {
    expect admin().get("/events/1/recording").body == json.encode(dropout())
    expect graded(1) == "first: 1 passed, 2 failed"
    expect admin().get("/report").json_at("events") == "[{admin().get("/events/1").body}]"
    expect sheet_rows(admin().get("/report.csv"))[2]
      .ends_with(",2,48800,500,1000,100,,0,0,failed,false,,")

    expect configure("north", [stage_json(1, 49_000, 700, 1_000), stage_json(2, 48_800)]).status()
      == 200
    expect graded(1) == "first: 1 failed, 2 failed"
    expect withdraw(1).status() == 204
  })
}

test "a stored event with a sample below 40 Hz is restored as it was" {
  with_low_frequencies(() => {
    (shown, recording) = (admin().get("/events/1").body, admin().get("/events/1/recording").body)
    expect withdraw(1).status() == 204 and restore(1).body == shown
    expect admin().get("/events/1/recording").body == recording
  })
}

test "a stored threshold below 40 Hz is still shown, graded against and corrected" {
  with_low_frequencies(() => {
    expect admin().get("/regions/west").json_at("stages") == "[{stage_json(1, 49)}]"
    expect upload(SentEvent { region: "west", trips: [] }).status() == 201
    expect graded(2) == "first: 1 not_required"
    expect admin().get("/report?region=west").int_at("events.0.stages.0.threshold_mhz") == 49
    expect sheet_rows(admin().get("/report.csv?region=west"))[1].contains(",1,49,500,1000,")

    expect configure("west", stages_up_to(1)).status() == 200
    expect graded(2) == "first: 1 failed"
  })
}

// ## Before schemes

// North has one event, in which stage 1 shed 6%.
fn with_stages_before_schemes(scene: fn()) {
  rows: [Sql] = [
    "insert into region values ('north')",
    "insert into stage values ('north', 1, 49000, 500, 1000), ('north', 2, 48800, 500, 1000)",
    """
      with
        recorded as (
          insert into event (region, started_at, served_kw, trace_at_ms, trace_mhz)
          values ('north', '2026-06-30T23:59:59Z', 1000000, array[0, 100], array[50000, 48850])),
        tripped as (insert into trip values (1, 'north', 1, 150, 60000))
      insert into grade values
        (1, 'north', 1, 49000, 500, 1000, 100, 150, 60000, 600, 'passed', false),
        (1, 'north', 2, 48800, 500, 1000, null, null, 0, 0, 'not_required', false)
      """,
  ]
  with_database(steps_before_schemes, rows, scene)
}

test "stages from before schemes become the first scheme, and their grades stay" {
  with_stages_before_schemes(() => {
    stages = list_json(stages_up_to(2))
    expect admin().get("/regions/north").body
      == `{"name":"north","stages":`
        + stages
        + `,"schemes":[{"from":null,"stages":`
        + stages
        + "}]}"
    expect admin().get("/events/1").json_at("scheme_from") == "null"
    expect sheet_rows(admin().get("/report.csv"))[1..3] == [
      "1,north,2026-06-30T23:59:59.000Z,1000000,1,49000,500,1000,100,150,60000,600,passed,false,,",
      "1,north,2026-06-30T23:59:59.000Z,1000000,2,48800,500,1000,,,0,0,not_required,false,,",
    ]
  })
}

test "a region from before the record starts with none, and its next change is recorded" {
  with_stages_before_schemes(() => {
    expect configure("north", stages_up_to(2).reversed()).status() == 200
    expect listed(:records, "at").is_empty()

    stricter = [stage_json(1, 49_000, 700, 1_000), stage_json(2, 48_800)]
    expect configure("north", stricter, from: "first").status() == 200
    expect graded(1) == "first: 1 failed, 2 not_required"
    expect listed(:records, "before") == [list_json(stages_up_to(2))]
    expect listed(:records, "total_before.failed") == ["0"]
      and listed(:records, "total_after.failed") == ["1"]
  })
}

// ## Before the list of withdrawals

// North has event 1, in which stage 2 failed. Event 2 was withdrawn, which deleted it.
fn with_unlisted_withdrawal(scene: fn()) {
  rows: [Sql] = [
    "insert into region values ('north')",
    """
      insert into stage values
        ('north', 1, 49000, 500, 1000, '-infinity'), ('north', 2, 48800, 500, 1000, '-infinity')
      """,
    """
      with
        recorded as (
          insert into event (region, started_at, served_kw, trace_at_ms, trace_mhz)
          values ('north', '2026-03-01T10:00:00Z', 1000000, array[0, 100], array[50000, 48750])),
        tripped as (insert into trip values (1, 'north', 1, 150, 60000), (1, 'north', 2, 150, 30000))
      insert into grade values
        (1, 'north', 1, 49000, 500, 1000, 100, 150, 60000, 600, 'passed', false),
        (1, 'north', 2, 48800, 500, 1000, 100, 150, 30000, 300, 'failed', false)
      """,
    // This is all that's left of event 2.
    "select setval('event_id_seq', 2)",
  ]
  with_database(steps_before_withdrawals, rows, scene)
}

test "an event that an older build withdrew is gone, and one that it kept can be restored" {
  with_unlisted_withdrawal(() => {
    expect entries_in(north_entries()).is_empty()
    expect_refused(404, () => restore(2))

    shown = admin().get("/events/1").body
    expect withdraw(1).status() == 204 and restore(1).body == shown
    expect graded(1) == "first: 1 passed, 2 failed"
    expect entries_in(north_entries()) == ["1 withdrawn by admin", "1 restored by admin"]
  })
}

// ## Before starts were checked, and counts and reasons were kept

// An older build stored failures in north as events 1 and 2, which are 1 ms apart, and as event 3,
// which is in 2062. It withdrew event 4.
fn with_older_mistakes(scene: fn()) {
  rows: [Sql] = [
    "insert into region values ('north')",
    "insert into stage values ('north', 1, 49000, 500, 1000, '-infinity')",
    """
      insert into scheme_change (region, at, by, after, total_before, total_after)
      select 'north', now(), 'admin',
        '[\{"stage":1,"threshold_mhz":49000,"min_bp":500,"max_bp":1000}]', nothing_yet, nothing_yet
      from cast('\{"passed":0,"failed":0,"not_required":0,"flagged":0,"shed_kw":0}' as jsonb)
        as nothing_yet
      """,
    """
      with
        recorded as (
          insert into event (region, started_at, served_kw, trace_at_ms, trace_mhz)
          select 'north', started_at, 1000000, array[0, 100], array[50000, 48750]
          from unnest(
            array['2026-03-01T10:00:00Z', '2026-03-01T10:00:00.001Z', '2062-03-01T10:00:00Z']::timestamptz[]
          ) started_at
          returning id),
        tripped as (insert into trip select id, 'north', 1, 150, 30000 from recorded)
      insert into grade
      select id, 'north', 1, 49000, 500, 1000, 100, 150, 30000, 300, 'failed', false from recorded
      """,
    """
      with kept as (
        insert into withdrawn_event values
          (nextval('event_id_seq'), 'north', now(), 1000000, array[0], array[50000], '[]'))
      insert into withdrawal (region, event_id, action, at, by, event)
      values ('north', 4, 'withdrawn', now(), 'admin', '\{"id":4}')
      """,
  ]
  with_database(steps_before_spacing, rows, scene)
}

test "stored events that are close together or in the future stay, and can be re-graded" {
  with_older_mistakes(() => {
    expect admin().get("/report?region=north").json_at("total") == tally_json(0, 3, 0, 0, 90_000)
    expect configure("north", [stage_json(1, 49_000, 300, 1_000)]).status() == 200
    expect admin().get("/report?region=north").json_at("total") == tally_json(3, 0, 0, 0, 90_000)

    expect withdraw(3).status() == 204 and restore(3).status() == 200
    expect withdraw(2).status() == 204
    expect_refused(409, "already_uploaded", () => restore(2))
  })
}

test "an older record has no counts, and the next one has" {
  with_older_mistakes(() => {
    expect latest_counts() == "null removed, null added"
    expect configure("north", [stage_json(1, 49_000, 300, 1_000)]).status() == 200
    expect listed(:records, "failures_removed") == ["null", "3"]
    expect listed(:records, "failures_added") == ["null", "0"]
  })
}

test "an older entry has no reason" {
  with_older_mistakes(() => { expect listed(:entries, "reason") == ["null"] })
}
