// Compliance reports.
import gzip
import json
import tasks
import server/scenarios { anonymous }
import ../main { with_server }
import ./helpers {
  SentEvent, add_account, admin, configure, ids_in, sheet_rows, stages_up_to, stricter_stages,
  tally_json, upload, with_events,
}

with main

// ## As JSON

test "a report has its events, a summary for each stage, and their total" {
  with_events(() => {
    reply = add_account("ann", "auditor").get("/report")
    expect ids_in(reply, "events") == [2, 1, 3, 4]
    expect reply.json_at("events") == admin().get("/events").json_at("items")
    expect reply.json_at("total") == tally_json(6, 2, 4, 1, 510_001)

    summaries = json.parse(reply.body)
      .at("by_stage")
      .items()
      .map(summary => "{summary.at("region").text()} {summary.at("stage").int()}")
    expect summaries.join(", ") == "north 1, north 2, north 3, south 1, south 2, south 3"
    expect reply.json_at("by_stage.0.total") == tally_json(2, 0, 0, 1, 110_000)
    expect reply.json_at("by_stage.3.total") == tally_json(1, 1, 0, 0, 160_001)
  })
}

test "a report covers just what its filters ask for, and says what they were" {
  with_events(() => {
    reply = admin().get("/report?region=south&to=2027-01-05&failed_stage=1")
    expect reply.json_at("filters") == `{"region":["south"],"to":"2027-01-05","failed_stage":[1]}`
    expect ids_in(reply, "events") == [3]
    expect reply.json_at("total") == tally_json(1, 1, 1, 0, 170_001)

    expect admin().get("/report?from=2028-01-01").json_at("total") == tally_json(0, 0, 0, 0, 0)
    expect admin().get("/report?region=west").status() == 400
    expect anonymous().get("/report").status() == 401
  })
}

fn expect_compressed(path: Str) {
  plain = admin().get(path)
  packed = admin().with_header("accept-encoding", "gzip").get(path)
  expect not plain.contains("content-encoding") and packed.header("content-encoding") == "gzip"
  expect gzip.decompress(packed.bytes(), 1 << 20) == plain.bytes()
}

test "a report is compressed for a client that accepts that" {
  with_events(() => {
    expect_compressed("/report")
    expect_compressed("/report.csv")
  })
}

test "a report that races with a new band has only old grades or only new ones" {
  with_events(() => {
    path = "/report?failed_stage=1"
    before = admin().get(path).body
    replies = simulate(only: [], () => tasks.map_index(4, i => {
      if i == 1 { configure("north", stricter_stages()) } else { admin().get(path) }
    }))

    after = admin().get(path).body
    expect before != after
    for i in [0, 2, 3] { expect replies[i].body == before or replies[i].body == after }
  })
}

// ## As spreadsheets

const sheet_header = "event_id,region,started_at,served_kw,stage,threshold_mhz,min_bp,max_bp,"
  + "reached_at_ms,tripped_at_ms,shed_kw,share_bp,verdict,flagged,scheme_from,filters"

test "a spreadsheet has a row for each stage of each event, and then the total" {
  with_events(() => {
    reply = add_account("ann", "auditor").get("/report.csv?region=north")
    expect reply.header("content-type") == "text/csv; charset=utf-8"
    expect reply.header("content-disposition").contains("shed-report.csv")

    (second, first) = ("2,north,2027-01-03T23:59:59.999999Z", "1,north,2027-01-05T00:00:00.000Z")
    expect sheet_rows(reply) == [
      sheet_header,
      "{second},1000000,1,49000,500,1000,100,50,50000,500,passed,true,,",
      "{second},1000000,2,48800,500,1000,200,250,100000,1000,passed,false,,",
      "{second},1000000,3,48600,500,1000,,,0,0,not_required,false,,",
      "{first},1000000,1,49000,500,1000,100,150,60000,600,passed,false,,",
      "{first},1000000,2,48800,500,1000,200,,0,0,failed,false,,",
      "{first},1000000,3,48600,500,1000,,,0,0,not_required,false,,",
      `total,,,,,,,,,,210000,,,,,{"region":["north"],"failed_stage":[]}`,
    ]

    nothing = admin().get("/report.csv?failed_stage=3")
    expect sheet_rows(nothing)
      == [sheet_header, `total,,,,,,,,,,0,,,,,{"region":[],"failed_stage":[3]}`]
    expect anonymous().get("/report.csv").status() == 401
  })
}

test "a spreadsheet says which filters it went by, as the JSON report does" {
  with_events(() => {
    query = "region=south&region=north&from=2027-01-05&to=2027-01-06&failed_stage=1&failed=true"
      + "&flagged=false"
    filters = `{"region":["south","north"],"from":"2027-01-05","to":"2027-01-06",`
      + `"failed_stage":[1],"failed":true,"flagged":false}`
    expect admin().get("/report?{query}").json_at("filters") == filters
    expect sheet_rows(admin().get("/report.csv?{query}")).last()
      == "total,,,,,,,,,,170001,,,,,{filters}"
  })
}

test "a spreadsheet can't take a region's name for a formula or a date" {
  with_server(() => {
    for region in ["-a1", "3-4", "dec-1"] {
      _ = configure(region, stages_up_to(3))
      _ = upload(SentEvent { region })
      expect sheet_rows(admin().get("/report.csv?region={region}"))[1].contains(",'{region},")
    }
  })
}
