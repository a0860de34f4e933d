// Adding, correcting and removing a region's schemes.
import json
import tasks
import time
import server/scenarios
import ../main
import ./helpers {
  SentEvent, add_account, admin, configure, count_events, dates_in, dip, expect_refused, graded,
  july_stages, july_trips, list_json, listed, out_of_range, remove_scheme, sheet_rows, stage_json,
  stages_up_to, store_any_start, tally_json, upload, with_corrected_band, with_failing_event,
  with_new_relay, with_regions, with_retired_relay, withdraw,
}

with main

// ## Adding and correcting

test "a dated scheme grades the events from its first moment, and no earlier one" {
  with_new_relay(() => {
    expect graded(1) == "first: 1 passed, 2 not_required"
    expect graded(2) == "2026-07-01: 1 passed, 3 failed"

    report = admin().get("/report")
    expect report.json_at("total") == tally_json(2, 1, 1, 0, 120_000)
    summaries = json.parse(report.body).at("by_stage").items()
    expect summaries.map(summary => summary.at("stage").int()) == [1, 2, 3]

    cells = sheet_rows(admin().get("/report.csv")).map(row => row.split(',').list()[14])
    expect cells.join("|") == "scheme_from|||2026-07-01|2026-07-01|"
  })
}

test "correcting a scheme re-grades its own events, and has to say which scheme" {
  with_corrected_band(() => {
    expect graded(1) == "first: 1 passed, 2 not_required"
    expect graded(2) == "2026-07-01: 1 failed, 3 failed"
    expect graded(3) == "2026-07-01: 1 failed, 3 passed"
    expect configure("north", july_stages(700).reversed(), from: "2026-07-01").status() == 200
    expect_refused(409, "several_schemes", () => configure("north", stages_up_to(2)))
  })
}

test "a scheme needs a real date, a known region, good stages and an admin" {
  with_new_relay(() => {
    for from in ["2026-02-30", "2026-7-1", "0000-01-01", "10000-01-01", "-infinity", "First"] {
      expect_refused(400, () => configure("north", july_stages(), from))
    }

    for region in ["west", "North"] {
      for from in ["first", "2026-09-01"] {
        expect_refused(404, () => configure(region, july_stages(), from))
      }
    }

    expect_refused(400, () => configure("north", [], from: "2026-09-01"))
    expect_refused(400, field: "stages[0].threshold_mhz", message: out_of_range, () => {
      configure("north", [stage_json(1, 49)], from: "2026-09-01")
    })

    engineer = add_account("eli", "engineer")
    expect_refused(403, () => {
      configure("north", july_stages(), from: "2026-09-01", client: engineer)
    })
  })
}

test "a bad date or bad stages are refused before the region is looked for" {
  with_failing_event(() => {
    expect_refused(400, () => configure("west", stages_up_to(3), from: "2026-02-30"))
    expect_refused(400, () => configure("west", [], from: "2026-01-01"))
  })
}

test "a region's stages are those of a future scheme once its day begins" {
  with_new_relay(() => {
    // The scene begins on 2027-03-01.
    expect configure("north", stages_up_to(3), from: "2027-03-02").json_at("stages")
      == list_json(july_stages())
    scenarios.wait(time.Date { year: 2027, month: 3, day: 2 }.start_of_day() - Clock.now() - 1s)
    expect admin().get("/regions/north").json_at("stages") == list_json(july_stages())
    scenarios.wait(1s)
    expect admin().get("/regions/north").json_at("stages") == list_json(stages_up_to(3))
  })
}

test "schemes can start on the first and last dates" {
  with_new_relay(() => {
    for started_at in ["0001-01-01T00:00:00Z", "9999-12-31T23:59:59.999999Z"] {
      (id, date) = (store_any_start(dip(started_at)).int_at("id"), started_at[..10])
      expect configure("north", stages_up_to(1), from: date).status() == 200
      expect graded(id) == "{date}: 1 passed"
    }

    expect dates_in(admin().get("/regions/north")) == "first 0001-01-01 2026-07-01 9999-12-31"
  })
}

test "a region can have 100 schemes, which can still be corrected" {
  set_time_limit(2m)
  with_regions(() => {
    for year in 2001..=2098 {
      expect configure("north", july_stages(), from: "{year}-01-01").status() == 200
    }

    racing =
      tasks.map_index(2, i => configure("north", july_stages(), from: "{2099 + i}-01-01").status())
    expect racing.sorted() == [200, 409]

    expect_refused(409, "too_many_schemes", () => {
      configure("north", july_stages(), from: "2000-01-01")
    })

    for from in ["first", "2050-01-01"] {
      expect configure("north", july_stages(700), from).int_at("schemes.size") == 100
    }

    expect configure("south", july_stages(), from: "2000-01-01").status() == 200
  })
}

// ## Removing

test "a removed scheme's events go to the one before it, if that has the stages that tripped" {
  with_retired_relay(() => {
    expect upload(dip("2026-08-02T00:00:00Z")).status() == 201
    expect_refused(409, "stage_in_use", () => remove_scheme("2026-07-01"))

    expect withdraw(3).status() == 204
    expect remove_scheme("2026-07-01").status() == 204
    expect graded(2) == "first: 1 passed, 2 not_required"
    expect graded(4) == "2026-08-02: 1 passed"
    expect dates_in(admin().get("/regions/north")) == "first 2026-08-02"

    expect remove_scheme("2026-08-02").status() == 204
    expect configure("north", stages_up_to(3)).status() == 200
  })
}

test "a dated scheme takes over from the next, when that's removed" {
  with_retired_relay(() => {
    expect upload(dip("2026-08-02T00:00:00Z")).status() == 201
    expect remove_scheme("2026-08-02").status() == 204
    expect graded(4) == "2026-07-01: 1 failed, 3 failed"
  })
}

test "only a dated scheme that's there can be removed" {
  with_retired_relay(() => {
    expect_refused(409, "first_scheme", () => remove_scheme("first"))
    expect_refused(404, () => remove_scheme("2026-07-02"))
    expect_refused(400, () => remove_scheme("2026-02-30"))
    for from in ["first", "2026-08-02"] { expect_refused(404, () => remove_scheme(from, "west")) }

    expect tasks.map_index(2, _ => remove_scheme("2026-08-02").status()).sorted() == [204, 404]
  })
}

// ## Every trip has its stage

test "an upload may only have trips of the stages that its scheme has" {
  with_new_relay(() => {
    expect upload(dip("2026-08-01T00:00:00Z", july_trips())).status() == 201
    expect graded(3) == "2026-07-01: 1 passed, 3 passed"
    expect_refused(400, "unknown_stage", () => upload(dip("2026-05-01T00:00:00Z", july_trips())))
    expect_refused(400, "unknown_stage", () => upload(dip("2026-09-01T00:00:00Z", [(2, 60_000)])))
  })
}

test "a stage can't be removed once it has tripped" {
  with_regions(() => {
    _ = upload(SentEvent {})
    expect configure("north", stages_up_to(1)).status() == 409
    expect configure("north", stages_up_to(2)).status() == 200
    expect configure("south", stages_up_to(1)).status() == 200
  })
}

test "a change that would lose several stages that tripped names the first" {
  with_failing_event(() => {
    expect_refused(409, "stage_in_use", message: "stage 1 tripped in a stored event", () => {
      configure("north", [stage_json(3, 48_600)])
    })
  })
}

test "a stage can be retired, but only after its last trip" {
  with_corrected_band(() => {
    before = admin().get("/report").body
    only_one = stages_up_to(1)
    for from in ["2026-07-01", "2026-07-15", "2026-08-01"] {
      expect_refused(409, "stage_in_use", () => configure("north", only_one, from))
    }

    reply = configure("north", only_one, from: "2026-08-02")
    expect reply.status() == 200 and reply.body == admin().get("/regions/north").body
    expect dates_in(reply) == "first 2026-07-01 2026-08-02"
    expect reply.json_at("stages") == list_json(only_one)
    expect reply.json_at("schemes.1.stages") == list_json(july_stages(700))
    expect admin().get("/report").body == before
  })
}

test "if an upload races with the removal of a stage that it tripped, just one is saved" {
  with_regions(() => {
    replies = simulate(only: [], () => tasks.map_index(2, i => {
      if i == 0 { upload(SentEvent {}) } else { configure("north", stages_up_to(1)) }
    }))

    statuses = replies.map(reply => reply.status())
    is_stored = statuses[0] == 201
    expect statuses == if is_stored { [201, 409] } else { [400, 200] }
    expect admin().get("/regions/north").int_at("stages.size") == if is_stored { 3 } else { 1 }
    expect admin().get("/report").int_at("total.shed_kw") == if is_stored { 130_000 } else { 0 }
  })
}

test "if an upload races with a scheme that lacks its stage, just one is saved" {
  set_time_limit(2m)
  is_removal = each(true, false)
  with_new_relay(() => {
    statuses = simulate(only: [], () => tasks.map_index(2, i => {
      if i == 0 {
        return upload(dip("2026-08-01T00:00:00Z", july_trips())).status()
      }

      if is_removal { return remove_scheme("2026-07-01").status() }
      configure("north", stages_up_to(2), from: "2026-07-15").status()
    }))

    is_stored = statuses[0] == 201
    expect statuses
      == if is_stored {
        [201, 409]
      } else {
        [400, if is_removal { 204 } else { 200 }]
      }

    expect listed(:records, "at").size == if is_stored { 2 } else { 3 }
    expect count_events() == if is_stored { 3 } else { 2 }
  })
}
