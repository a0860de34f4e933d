// The record of each change to a scheme.
import json
import tasks
import server/scenarios { kill, start }
import ../main { with_server }
import ./helpers {
  add_account, admin, because, configure, dates_in, dip, expect_refused, july_stages, latest_counts,
  let_writes_finish, list_json, listed, refused_by, remove_scheme, stage_json, stages_up_to,
  stored_rows, tally_json, upload, while_locked, with_failing_event, with_new_relay, with_one_stage,
  with_regions, with_retired_relay, withdraw,
}

with main

// ## What a record says

test "each accepted change is recorded, in order, with the totals before and after it" {
  with_retired_relay(() => {
    expect configure("north", july_stages(700).reversed(), from: "2026-07-01").status() == 200
    expect remove_scheme("2026-07-01").status() == 409
    expect withdraw(3).status() == 204
    expect remove_scheme("2026-07-01").status() == 204

    auditor = add_account("ann", "auditor")
    kill()
    start([])
    july = `"2026-07-01"`
    expect listed(:records, "by", auditor) == List.filled(5, Text(`"admin"`))
    expect listed(:records, "from", auditor) == ["null", july, july, `"2026-08-02"`, july]
    expect listed(:records, "reason", auditor) == ["null", `"New relay"`, "null", "null", "null"]

    (wide, strict) = (list_json(july_stages()), list_json(july_stages(700)))
    expect listed(:records, "before", auditor) == ["null", "null", wide, "null", strict]
    expect listed(:records, "after", auditor)
      == [list_json(stages_up_to(2)), wide, strict, list_json(stages_up_to(1)), "null"]
    expect listed(:records, "total_before", auditor) == [
      tally_json(0, 0, 0, 0, 0),
      tally_json(2, 0, 2, 0, 120_000),
      tally_json(4, 1, 1, 0, 250_000),
      tally_json(2, 3, 1, 0, 250_000),
      tally_json(1, 2, 1, 0, 120_000),
    ]
    expect listed(:records, "total_after", auditor) == [
      tally_json(0, 0, 0, 0, 0),
      tally_json(2, 1, 1, 0, 120_000),
      tally_json(2, 3, 1, 0, 250_000),
      tally_json(2, 3, 1, 0, 250_000),
      tally_json(2, 0, 2, 0, 120_000),
    ]
  })
}

test "a record says who made the change, when and why" {
  with_regions(() => {
    ada = add_account("ada", "admin")
    scenarios.wait(1h)
    (longest, began) = ("é".repeat(500), Clock.now())
    expect configure("north", july_stages(), reason: longest, client: ada).status() == 200
    expect listed(:records, "by") == [`"admin"`, `"ada"`]
      and listed(:records, "reason")[1] == json.quote(longest)
    expect began <= json.decode<Moment>(listed(:records, "at")[1]) <= Clock.now()

    schemes: [(Str, Str?)] = [("north", none), ("north", "2026-07-01"), ("west", none)]
    for (region, from) in schemes {
      for reason in ["", "{longest}é", "a\u{0}b"] {
        expect_refused(400, () => configure(region, stages_up_to(3), from, reason))
      }
    }
  })
}

test "a scheme's removal is recorded with its reason" {
  with_one_stage(() => {
    (path, strict) = ("/regions/north/schemes/2026-01-01", [stage_json(1, 49_000, 700, 1_000)])
    expect configure("north", strict, from: "2026-01-01").status() == 200
    expect upload(dip("2026-03-01T10:00:00Z")).status() == 201
    for body in [because(""), because("x".repeat(501)), `{"reson": "x"}`] {
      expect_refused(400, () => admin().call("DELETE", path, body))
    }

    expect admin().call("DELETE", path, because("Entered by mistake")).status() == 204
    expect latest_counts() == "1 removed, 0 added"

    expect configure("north", strict, from: "2026-01-01").status() == 200
    expect remove_scheme("2026-01-01").status() == 204
    expect listed(:records, "reason")[2..] == [`"Entered by mistake"`, "null", "null"]
  })
}

test "the same stages again aren't a change, but the same stages from a new date are" {
  with_failing_event(() => {
    expect configure("north", stages_up_to(3), reason: "Checked").status() == 200
    expect listed(:records, "at").size == 1

    expect configure("north", stages_up_to(3), "2026-01-01", "Checked").status() == 200
    expect admin().call("DELETE", "/regions/north/schemes/2026-01-01", `{}`).status() == 204
    stages = list_json(stages_up_to(3))
    expect listed(:records, "reason") == ["null", `"Checked"`, "null"]
    expect listed(:records, "before")[1..] == ["null", stages]
    expect listed(:records, "after")[1..] == [stages, "null"]
    for count in ["failures_removed", "failures_added"] {
      expect listed(:records, count)[1..] == ["0", "0"]
    }

    for total in ["total_before", "total_after"] {
      expect listed(:records, total)[1..] == List.filled(2, tally_json(1, 1, 1, 0, 90_000))
    }
  })
}

test "a region's records are paged, and have no other region's" {
  with_regions(() => {
    for year in 2001..=2004 {
      _ = configure("north", stages_up_to(3), from: "{year}-01-01")
    }

    first = admin().get("/regions/north/changes?limit=3")
    expect first.int_at("items.size") == 3 and first.text_at("items.2.from") == "2002-01-01"
    rest = admin().get("/regions/north/changes?after={first.text_at("next")}")
    expect rest.int_at("items.size") == 2 and rest.text_at("items.0.from") == "2003-01-01"
    expect json.parse(rest.body).at("next").opt_text() is none

    expect admin().get("/regions/south/changes").int_at("items.size") == 1
    expect admin().get("/regions/west/changes").status() == 404
  })
}

// ## Its counts of failures

test "a record counts the failures that its change removed and added, even if they cancel out" {
  with_one_stage(() => {
    expect latest_counts() == "0 removed, 0 added"
    expect upload(dip("2026-03-01T10:00:00Z", [(1, 30_000)], low_mhz: 48_750)).status() == 201
    expect upload(dip("2026-04-01T10:00:00Z", [(1, 90_000)], low_mhz: 48_750)).status() == 201

    lower = stage_json(1, 49_000, 300, 800)
    expect configure("north", [lower]).status() == 200
    expect latest_counts() == "1 removed, 1 added"
    for total in ["total_before", "total_after"] {
      expect listed(:records, total)[1] == tally_json(1, 1, 0, 0, 120_000)
    }

    expect configure("north", [lower, stage_json(2, 48_800)]).status() == 200
    expect latest_counts() == "0 removed, 2 added"
      and listed(:records, "total_after.failed")[2] == "3"

    expect configure("north", [lower]).status() == 200
    expect latest_counts() == "2 removed, 0 added"
      and listed(:records, "total_after.failed")[3] == "1"
  })
}

// Adds a record in which 5 failures became 4.
fn record_refused_by(removed: Int?, added: Int?) -> Text? {
  refused_by([
    """
      insert into scheme_change
        (region, at, by, after, total_before, total_after, failures_removed, failures_added)
      values ('north', now(), 'eve', '[]', '\{"failed":5}', '\{"failed":4}', {removed}, {added})
      """,
  ])
}

test "the database refuses a new record whose counts are missing, or don't explain its totals" {
  with_one_stage(() => {
    rule = some("record_accounts_for_failures")
    expect record_refused_by(none, none) == rule
    expect record_refused_by(0, 0) == rule and record_refused_by(2, 3) == rule
    expect record_refused_by(3, 2) is none
  })
}

// ## No change goes unrecorded

test "no request or statement can alter or remove a record" {
  with_regions(() => {
    for method in ["POST", "PUT", "PATCH", "DELETE"] {
      expect_refused(405, () => admin().call(method, "/regions/north/changes", ""))
    }

    expect refused_by(["update scheme_change set reason = 'Routine'"]) == "record_is_never_altered"
    expect refused_by(["delete from scheme_change"]) == "record_is_never_removed"
  })
}

type SchemeChange = add | correct | remove

test "whatever fails, a scheme, its grades and its record change together" {
  set_time_limit(5m)
  change = each(SchemeChange.all)
  with_new_relay(() => {
    before = stored_rows()
    reply = simulate(() => match change {
      :add => configure("north", july_stages(), from: "2026-06-30")
      :correct => configure("north", july_stages(700), from: "2026-07-01")
      :remove => remove_scheme("2026-07-01")
    })

    let_writes_finish()
    is_changed = stored_rows() != before
    if reply.end is :status(200) | :status(204) { expect is_changed }
    if is_changed {
      (dates, total) = match change {
        :add => ("first 2026-06-30 2026-07-01", tally_json(2, 2, 0, 0, 120_000))
        :correct => ("first 2026-07-01", tally_json(1, 2, 1, 0, 120_000))
        :remove => ("first", tally_json(2, 0, 2, 0, 120_000))
      }

      expect dates_in(admin().get("/regions/north")) == dates
      expect admin().get("/report").json_at("total") == total
      expect listed(:records, "total_after")[2..] == [total]
    }
  })
}

test "changes that race are each recorded, and each starts from what the last one left" {
  set_time_limit(2m)
  with_new_relay(() => {
    statuses = simulate(only: [], () => tasks.map_index(3, i => {
      if i == 0 { return remove_scheme("2026-07-01").status() }
      configure("north", july_stages(500 + 100 * i), from: "2026-07-01").status()
    }))

    expect statuses == [204, 200, 200] and listed(:records, "at").size == 5
    expect listed(:records, "at").map(at => json.decode<Moment>(at)).is_sorted()
    expect listed(:records, "before")[2..] == listed(:records, "after")[1..4]
    expect listed(:records, "total_before")[2..] == listed(:records, "total_after")[1..4]
    expect listed(:records, "total_after")[4] == admin().get("/report").json_at("total")
  })
}

test "a change that waits for another copy's is recorded as following it" {
  with_server(() => {
    _ = configure("busy", stages_up_to(3))
    began = Clock.now()
    while_locked(min_bp: 601, () => { expect configure("busy", stages_up_to(3)).status() == 200 })

    reply = admin().get("/regions/busy/changes")
    expect reply.int_at("items.1.before.0.min_bp") == 601
    expect json.decode<Moment>(reply.json_at("items.1.at")) >= began + 1m
  })
}
