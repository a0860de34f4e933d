// The filters, which lists of events and reports share.
import tasks
import server/db { Db }
import server/test_db
import ../main
import ./helpers {
  SentEvent, admin, configure, dip, expect_found, expect_refused, expect_unknown_stage, found,
  ids_in, searching_paths, sheet_rows, stage_json, stages_up_to, store_any_start, stricter_stages,
  upload, with_events, with_failing_event, with_regions, with_retired_relay, with_unlike_regions,
}

with main

// ## What is found

test "events are filtered by region, date and failed stage" {
  with_events(() => {
    expect found("") == [2, 1, 3, 4]
    expect found("region=south") == [3, 4]
    expect found("region=south&region=north&region=south") == [2, 1, 3, 4]
    for day in [4, 5] { expect found("from=2027-01-0{day}") == [1, 3, 4] }
    for day in [5, 6] { expect found("to=2027-01-0{day}") == [2, 1, 3] }
    expect found("from=2027-01-05&to=2027-01-05") == [1, 3]
    expect found("failed_stage=1") == [3]
    expect found("failed_stage=1&failed_stage=2") == [1, 3]
    expect found("failed_stage=3").is_empty()
    expect found("failed=true") == [1, 3] and found("failed=false") == [2, 4]
    expect found("flagged=true") == [2] and found("flagged=false&failed=false") == [4]
    expect found("region=north&from=2027-01-05&failed_stage=2") == [1]
  })
}

test "a search goes by the new grades once a band has changed" {
  with_events(() => {
    _ = configure("north", stricter_stages())
    expect found("failed_stage=1") == [2, 1, 3]
  })
}

test "pages have each event once, even if two start together" {
  with_events(() => {
    _ = upload(SentEvent { region: "south", started_at: "2027-01-05T00:00:00Z" })
    first = admin().get("/events?limit=2")
    expect ids_in(first, "items") == [2, 1]
    expect found("after={first.text_at("next")}") == [5, 3, 4]
  })
}

test "the first and last dates can be stored and searched" {
  with_regions(() => {
    for started_at in ["0001-01-01T00:00:00.000Z", "9999-12-31T23:59:59.999999Z"] {
      expect store_any_start(SentEvent { started_at }).text_at("started_at") == started_at
    }

    expect found("from=0001-01-01&to=9999-12-31") == [1, 2]
  })
}

// ## Mistyped filters

test "a mistyped filter is refused, and not answered with nothing" {
  with_events(() => {
    for query in [
      "region=North",
      "region=north&region=west",
      "region=%00",
      "from=2027-01-06&to=2027-01-05",
      "from=2027-02-30",
      "from=0000-01-01",
      "failed_stage=1&to=0000-01-01",
      "failed_stage=0",
      "flagged=maybe",
      "flagged",
      "failed=",
      "from=",
      "to=",
      "region=",
      "from=2027-01-05&from=2027-01-06",
      "region=north,south",
      "region=north;from=2028-01-01",
    ] {
      for path in searching_paths { expect admin().get("{path}?{query}").status() == 400 }
    }
  })
}

test "a filter with a mistyped name is refused, and not ignored" {
  with_events(() => {
    for path in searching_paths {
      for query in [
        "form=2028-01-01",
        "regions=west",
        "From=2028-01-01",
        "region[]=north",
        "region=north&failed-stage=1",
        "region=north&+to=2027-01-01",
        "flaged",
        "=north",
        "?region=north",
      ] {
        reply = admin().get("{path}?{query}")
        expect reply.status() == 400 and reply.contains("unknown_filter")
      }

      // These only spell a filter another way.
      southern = admin().get("{path}?region=south").body
      expect southern != admin().get(path).body
      for query in ["%72egion=south", "&region=south&"] {
        expect admin().get("{path}?{query}").body == southern
      }
    }

    // A report is never cut short, so it mustn't seem to take a limit.
    for path in ["/report", "/report.csv"] { expect admin().get("{path}?limit=1").status() == 400 }
  })
}

test "a search with several mistakes is refused for the first" {
  with_failing_event(() => {
    (dates, rest) = ("from=2026-02-01&to=2026-01-01", "region=west&failed_stage=9")
    for path in searching_paths {
      expect_refused(400, "unknown_filter", () => admin().get("{path}?form=x&{dates}&{rest}"))
      expect_refused(400, "empty_period", () => admin().get("{path}?{dates}&{rest}"))
      expect_refused(400, "unknown_region", () => admin().get("{path}?{rest}"))
    }
  })
}

// ## Stages that don't exist

// Stage 2 of north failed in event 2, and no other stage has failed.
fn with_one_failure(scene: fn()) {
  with_unlike_regions(() => {
    expect upload(dip("2027-01-05T10:00:00Z", low_mhz: 49_900)).status() == 201
    expect upload(dip("2027-01-05T10:02:00Z", low_mhz: 40_000)).status() == 201
    scene()
  })
}

test "a search for a stage that its regions don't have is refused, and not answered with nothing" {
  with_one_failure(() => {
    expect_unknown_stage("failed_stage=9", 9)
    expect_unknown_stage("failed_stage=2&failed_stage=9", 9)
    expect_unknown_stage("region=north&failed_stage=3", 3)
    expect_unknown_stage("failed_stage=9&failed_stage=101&failed_stage=7", 9)

    // No region can have these.
    for stage in [0, -1, 101, Int.max_value()] {
      expect_unknown_stage("failed_stage={stage}", stage)
    }

    for path in searching_paths {
      for stage in [9, 101] {
        reply = admin().get("{path}?region=nowhere&failed_stage={stage}")
        expect reply.status() == 400 and reply.text_at("code") == "unknown_region"
      }
    }
  })
}

test "a search for a stage is answered if any one of its regions has it" {
  with_one_failure(() => {
    both = "region=north&region=south"
    for query in ["failed_stage=3", "{both}&failed_stage=3"] {
      expect found(query).is_empty()
      expect ids_in(admin().get("/report?{query}"), "events").is_empty()
      expect sheet_rows(admin().get("/report.csv?{query}")).size == 2
    }

    reply = admin().get("/report?{both}&failed_stage=2&failed_stage=3")
    expect ids_in(reply, "events") == [2] and reply.int_at("total.shed_kw") == 60_000
  })
}

test "a failed stage is known only if a scheme has it on some day of the period" {
  with_retired_relay(() => {
    expect_found("failed_stage=3", [2])
    expect_found("failed_stage=3&to=2026-07-01", [2])
    expect_found("failed_stage=3&from=0001-01-01&to=9999-12-31", [2])
    expect_found("failed_stage=3&from=2026-08-01", [])
    expect_found("failed_stage=2", [])
    expect_found("failed_stage=2&from=2026-06-30", [])
    expect_found("failed_stage=2&to=0001-01-01", [])
    expect_unknown_stage("failed_stage=3&to=2026-06-30", 3)
    expect_unknown_stage("failed_stage=3&from=2026-08-02", 3)
    expect_unknown_stage("failed_stage=2&from=2026-07-01", 2)

    // One region's dates don't end another's schemes.
    expect configure("south", stages_up_to(2)).status() == 200
    expect_found("failed_stage=2&from=2026-07-01", [])
    expect_unknown_stage("region=north&failed_stage=2&from=2026-07-01", 2)
  })
}

test "a stage that only a future scheme has is known, unless the period ends before that" {
  with_failing_event(() => {
    stages = [stage_json(1, 49_000), stage_json(4, 48_400)]
    expect configure("north", stages, from: "2999-01-01").status() == 200
    expect_found("failed_stage=4", [])
    expect_found("failed_stage=4&to=2999-01-01", [])
    expect_unknown_stage("failed_stage=4&to=2998-12-31", 4)
  })
}

// Another copy removes north's stage 2. It holds up reads of events for 2 s first, so a search that
// starts meanwhile looks at the stages before the removal, and at the events after it.
fn remove_failed_stage_slowly() {
  with db.Pool = db.new_pool(), Db = test_db.of_scene() {
    db.transaction_no_retry(tx => {
      tx.execute("lock table event")
      _ = Timer.sleep(2s)
      tx.execute("delete from grade where stage = 2")
      tx.execute("delete from stage where stage = 2")
    })
  }
}

test "a search for a stage that's being removed finds its failure, and is refused once it's gone" {
  path = each(searching_paths)
  with_one_failure(() => {
    before = admin().get("{path}?failed_stage=2").body
    (_, during) = tasks.all(
      () => remove_failed_stage_slowly(),
      () => {
        _ = Timer.sleep(1s)
        admin().get("{path}?failed_stage=2").body
      },
    )

    expect during == before
    expect_unknown_stage("failed_stage=2", 2)
  })
}
