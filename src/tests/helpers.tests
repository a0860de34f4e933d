// What the tests in this folder share. Each other file has the tests of one subject, and the
// helpers that only they need. All of them run the real server, as ../main.fakes starts it.
import csv
import json
import sql
import tasks
import server/db { Db }
import server/scenarios { Reply, TestClient, as_user }
import server/test_db
import ../main { admin_token, with_server }

// ## Clients

pub fn with_token(name: Str, token: Str) -> TestClient {
  as_user(name).with_header("authorization", "Bearer {token}")
}

pub fn admin() -> TestClient { with_token("admin", admin_token) }

pub fn send_account(name: Str, role: Str) -> Reply {
  admin().post("/accounts", json.object().text("name", name).text("role", role).finish())
}

// Returns a client that has the new account's token.
pub fn add_account(name: Str, role: Str) -> TestClient {
  id = send_account(name, role).int_at("id")
  with_token(name, admin().post("/accounts/{id}/token", "").text_at("token"))
}

// ## Stages

pub fn list_json(items: [Text]) -> Text { "[{items.join(",")}]" }

// Unless it's given another band, a stage should shed 5% to 10%.
pub fn stage_json(stage: Int, threshold_mhz: Int, min_bp: Int = 500, max_bp: Int = 1_000) -> Text {
  json.object()
    .int("stage", stage)
    .int("threshold_mhz", threshold_mhz)
    .int("min_bp", min_bp)
    .int("max_bp", max_bp)
    .finish()
}

// Stage 1 trips at 49 Hz, stage 2 at 48.8 Hz, stage 3 at 48.6 Hz, and so on.
pub fn stages_up_to(last: Size) -> List<Text> {
  List.filled_by(last, at => stage_json(at + 1, 49_000 - 200 * at))
}

// Stages 1 to 3, but stage 1 has to shed 6.01% to 10%.
pub fn stricter_stages() -> List<Text> {
  [stage_json(1, 49_000, 601, 1_000)] + stages_up_to(3)[1..]
}

// The scheme from July, in the scenes below. Stage 2 is gone, and stage 3 is a new relay.
pub fn july_stages(min_bp: Int = 500) -> List<Text> {
  [stage_json(1, 49_000, min_bp, 1_000), stage_json(3, 48_900)]
}

// Puts the region's only scheme, or with `from`, the one that has that date or is "first".
pub fn configure(
  region: Str,
  stages: [Text],
  from: Str? = none,
  reason: Str? = none,
  client: TestClient = admin(),
) -> Reply {
  scheme = from.map(date => "/schemes/{date}") else ""
  why = reason.map(text => `,"reason":` + json.quote(text)) else ""
  client.put("/regions/{region}{scheme}", `{"stages":` + list_json(stages) + why + "}")
}

pub fn remove_scheme(from: Str, region: Str = "north") -> Reply {
  admin().delete("/regions/{region}/schemes/{from}")
}

// ## Events

pub data SentSample is json.Json { at_ms: Int, frequency_mhz: Int }
pub data SentTrip is json.Json { stage: Int, at_ms: Int, shed_kw: Int }

// By default, stages 1 and 2 of north pass.
pub data SentEvent is json.Json {
  region: Text = "north",
  started_at: Text = "2027-01-05T10:00:00.000Z",
  served_kw: Int = 1_000_000,
  trace: List<SentSample> = usual_trace(),
  trips: List<SentTrip> = [trip(1, 150, 60_000), trip(2, 250, 70_000)],
}

pub fn trace_of(points: [(Int, Int)]) -> List<SentSample> {
  points.map(((at_ms, frequency_mhz)) => SentSample { at_ms, frequency_mhz })
}

// It reaches stage 1's threshold at 100 ms and stage 2's at 200 ms, and never reaches stage 3's.
fn usual_trace() -> List<SentSample> {
  trace_of([(0, 50_000), (100, 49_000), (200, 48_700), (300, 49_900)])
}

pub fn trip(stage: Int, at_ms: Int, shed_kw: Int) -> SentTrip { SentTrip { stage, at_ms, shed_kw } }

pub fn event_in(region: Str, minute: Int) -> SentEvent {
  SentEvent { region, started_at: "2027-01-05T10:{minute.zero_pad(2)}:00Z" }
}

// Frequency falls from 50 Hz to `low_mhz` at 100 ms, which is by default between the thresholds of
// stages 1 and 2. At 150 ms, each stage in `loads` trips and sheds its kilowatts.
pub fn dip(
  started_at: Str,
  loads: [(Int, Int)] = [(1, 60_000)],
  low_mhz: Int = 48_850,
  region: Str = "north",
) -> SentEvent {
  trips = loads.map(((stage, shed_kw)) => trip(stage, 150, shed_kw))
  SentEvent { region, started_at, trace: trace_of([(0, 50_000), (100, low_mhz)]), trips }
}

// The recorder shows 0 Hz for a moment, and then stage 1 trips at 49.9 Hz.
pub fn dropout() -> SentEvent {
  trace = trace_of([(0, 50_000), (100, 0), (200, 49_900)])
  SentEvent { trace, trips: [trip(1, 250, 60_000)] }
}

// The loads of a dip in which both of July's stages pass.
pub fn july_trips() -> List<(Int, Int)> { [(1, 60_000), (3, 70_000)] }

// Stage 1 passes, and stage 2 fails for shedding only 3%.
pub fn failing_event() -> SentEvent {
  dip("2026-03-01T10:00:00.000Z", [(1, 60_000), (2, 30_000)], low_mhz: 48_750)
}

pub fn passing_event() -> SentEvent {
  dip("2026-04-01T10:00:00.000Z", [(1, 60_000), (2, 70_000)], low_mhz: 48_750)
}

pub fn upload(event: SentEvent, client: TestClient = admin()) -> Reply {
  client.post("/events", json.encode(event))
}

// Stores the event, and returns it as it's shown. Only an older build took one that starts in the
// future, so that's uploaded as starting now, and then moved.
pub fn store_any_start(event: SentEvent) -> Reply {
  started_at = json.decode<Moment>(json.quote(event.started_at))
  if started_at <= Clock.now() { return upload(event) }

  id = upload(SentEvent { ..event, started_at: "{Clock.now()}" }).int_at("id")
  expect refused_by(["update event set started_at = {started_at} where id = {id}"]) is none
  admin().get("/events/{id}")
}

// The body that gives a reason for a withdrawal, a restoring or a scheme's removal.
pub fn because(reason: Str) -> Text { json.object().text("reason", reason).finish() }

pub fn withdraw(id: Int, client: TestClient = admin()) -> Reply { client.delete("/events/{id}") }

pub fn restore(id: Int, client: TestClient = admin()) -> Reply {
  client.post("/events/{id}/restore", "")
}

// ## Reading replies

// Returns the event's scheme, and each stage's number and verdict, with a ! if it's flagged.
pub fn graded(id: Int) -> Text {
  shown = json.parse(admin().get("/events/{id}").body)
  stages = shown.at("stages").items().map(grade => {
    flag = if grade.at("flagged").bool() { "!" } else { "" }
    "{grade.at("stage").int()} {grade.at("verdict").text()}{flag}"
  })

  "{shown.at("scheme_from").opt_text() else "first"}: {stages.join(", ")}"
}

pub fn tally_json(passed: Int, failed: Int, not_required: Int, flagged: Int, shed_kw: Int) -> Text {
  json.object()
    .int("passed", passed)
    .int("failed", failed)
    .int("not_required", not_required)
    .int("flagged", flagged)
    .int("shed_kw", shed_kw)
    .finish()
}

pub fn ids_in(reply: Reply, list: Str) -> List<Int> {
  json.parse(reply.body).at(list).items().map(event => event.at("id").int())
}

// Returns the ids of the events that the search finds.
pub fn found(query: Str) -> List<Int> { ids_in(admin().get("/events?{query}"), "items") }

// Returns each row's cells, joined by commas.
pub fn sheet_rows(reply: Reply) -> List<Text> {
  csv.rows(reply.body.trim_prefix("\u{feff}"), ',').map(cells => cells.join(","))
}

pub fn dates_in(region: Reply) -> Text {
  schemes = json.parse(region.body).at("schemes").items()
  schemes.map(scheme => scheme.at("from").opt_text() else "first").join(" ")
}

pub table History | path: Str {
  records         | "/regions/north/changes"
  entries         | "/regions/north/withdrawals"
}

// Returns one field of each of north's records or entries, as JSON.
pub fn listed(history: History, field: Str, client: TestClient = admin()) -> List<Text> {
  reply = client.get(history.path)
  List.filled_by(reply.int_at("items.size"), at => reply.json_at("items.{at}.{field}"))
}

// Returns the counts in north's latest record.
pub fn latest_counts() -> Text {
  (removed, added) = (listed(:records, "failures_removed"), listed(:records, "failures_added"))
  "{removed[removed.size - 1]} removed, {added[added.size - 1]} added"
}

pub fn north_entries(query: Str = "", client: TestClient = admin()) -> Reply {
  client.get("/regions/north/withdrawals?{query}")
}

// Returns each entry's event, action and account.
pub fn entries_in(page: Reply) -> List<Text> {
  json.parse(page.body).at("items").items().map(entry => {
    "{entry.at("event").at("id").int()} {entry.at("action").text()} by {entry.at("by").text()}"
  })
}

// ## Searches

pub const searching_paths: [Str] = ["/events", "/report", "/report.csv"]

pub fn expect_found(query: Str, ids: [Int]) {
  expect found(query) == ids and ids_in(admin().get("/report?{query}"), "events") == ids
  rows = sheet_rows(admin().get("/report.csv?{query}"))
  expect Set.of(rows[1..rows.size - 1].filter_map(row => row.cut(',').0.to_int())) == Set.of(ids)
}

pub fn expect_unknown_stage(query: Str, stage: Int) {
  when = if query.contains("from=") or query.contains("to=") { " in that period" } else { "" }
  for path in searching_paths {
    reply = admin().get("{path}?{query}")
    expect reply.status() == 400 and reply.text_at("code") == "unknown_stage"
    expect reply.text_at("error") == "no region in the search has a stage {stage}{when}"
  }
}

// ## Refusals and stored rows

pub fn stored_rows() -> List<List<Text?>> {
  test_db.rows("""
    select account::text from account union all select region.name from region
    union all select row(stage.*)::text from stage union all select event::text from event
    union all select trip::text from trip union all select grade::text from grade
    union all select scheme_change::text from scheme_change
    union all select withdrawn_event::text from withdrawn_event
    union all select withdrawal::text from withdrawal order by 1
    """)
}

pub fn count_events() -> Int { test_db.rows("select id from event").size }

pub const out_of_range: Str = "must be 40000 to 100000"

// Expects the request to change no row, and to get that status and whichever of the rest are given.
// An error about a field has the field's name before its message.
pub fn expect_refused(
  status: Int,
  code: Str? = none,
  field: Str? = none,
  message: Str? = none,
  send: fn() -> Reply,
) {
  before = stored_rows()
  reply = send()
  expect reply.status() == status and stored_rows() == before
  if code is some(wanted) { expect reply.text_at("code") == wanted }
  if field is some(wanted) { expect reply.text_at("field") == wanted }
  if message is some(wanted) {
    prefix = field.map(name => "{name}: ") else ""
    expect reply.text_at("error") == "{prefix}{wanted}"
  }
}

// Sends the statements as one transaction, as a faulty route or another program might. Returns the
// name of the constraint or the rule that refused it.
pub fn refused_by(statements: [sql.Statement]) -> Text? {
  with db.Pool = db.new_pool(), Db = test_db.of_scene() {
    db.transaction_no_retry(tx => {
      for statement in statements { tx.execute(statement) }
    }) catch e {
      if e.cause is :constraint(name) { return name }
      rule = "{e.reason}".strip_prefix("it broke the rule ") else fail e
      return rule
    }
  }

  none
}

// ## Scenes that start with something stored

// North and south each have stages 1 to 3.
pub fn with_regions(scene: fn()) {
  with_server(() => {
    for region in ["north", "south"] { expect configure(region, stages_up_to(3)).status() == 200 }
    scene()
  })
}

// North and south each have just stage 1.
pub fn with_one_stage(scene: fn()) {
  with_server(() => {
    for region in ["north", "south"] { expect configure(region, stages_up_to(1)).status() == 200 }
    scene()
  })
}

// North has stages 1 and 2, and south has stages 1 and 3.
pub fn with_unlike_regions(scene: fn()) {
  with_server(() => {
    expect configure("north", stages_up_to(2)).status() == 200
    expect configure("south", [stage_json(1, 49_000), stage_json(3, 48_600)]).status() == 200
    scene()
  })
}

// In order of time, they're events 2, 1, 3 and 4. Stage 2 failed in event 1, stage 1 is flagged in
// event 2, and stage 1 failed in event 3.
pub fn with_events(scene: fn()) {
  with_regions(() => {
    for event in [
      SentEvent { started_at: "2027-01-05T00:00:00Z", trips: [trip(1, 150, 60_000)] },
      SentEvent {
        started_at: "2027-01-04T00:59:59.999999+01:00",
        trips: [trip(1, 50, 50_000), trip(2, 250, 100_000)],
      },
      SentEvent {
        region: "south",
        started_at: "2027-01-05T23:59:59.999999Z",
        trips: [trip(1, 150, 100_001), trip(2, 250, 70_000)],
      },
      SentEvent { region: "south", started_at: "2027-01-07T00:00:00Z" },
    ] {
      expect upload(event).status() == 201
    }

    scene()
  })
}

// North has stages 1 to 3, and the failing event as 1. There's no other region.
pub fn with_failing_event(scene: fn()) {
  with_server(() => {
    expect configure("north", stages_up_to(3)).status() == 200
    expect upload(failing_event()).int_at("id") == 1
    scene()
  })
}

// North has the failing event as 1, and the passing one as 2. The scene is given the reply to the
// first's upload.
pub fn with_two_events(scene: fn(Text)) {
  with_server(() => {
    expect configure("north", stages_up_to(2)).status() == 200
    uploaded = upload(failing_event())
    expect uploaded.int_at("id") == 1 and upload(passing_event()).int_at("id") == 2
    scene(uploaded.body)
  })
}

// Event 1 starts a second before July, and event 2 just as it begins. Then north gets a new relay.
pub fn with_new_relay(scene: fn()) {
  with_server(() => {
    expect configure("north", stages_up_to(2)).status() == 200
    expect upload(dip("2026-06-30T23:59:59Z")).status() == 201
    expect upload(dip("2026-07-01T02:00:00+02:00")).status() == 201
    expect configure("north", july_stages(), from: "2026-07-01", reason: "New relay").status()
      == 200
    scene()
  })
}

// Event 3 is in August, and the new relay tripped in it. Then July's scheme gets a stricter band.
pub fn with_corrected_band(scene: fn()) {
  with_new_relay(() => {
    expect upload(dip("2026-08-01T00:00:00Z", july_trips())).status() == 201
    expect configure("north", july_stages(700), from: "2026-07-01").status() == 200
    scene()
  })
}

// From 2026-08-02, north only has stage 1.
pub fn with_retired_relay(scene: fn()) {
  with_corrected_band(() => {
    expect configure("north", stages_up_to(1), from: "2026-08-02").status() == 200
    scene()
  })
}

// ## Writes that take time

// A write goes on after its client's connection is lost, so its rows may change after that.
pub fn let_writes_finish() { scenarios.wait(1m) }

// Runs `f` while the regions whose names begin with busy are locked for a minute, as they are in a
// long re-grading by another copy of the server. That sets each of their bands to start at
// `min_bp`.
pub fn while_locked(min_bp: Int = 500, f: concurrent fn()) {
  _ = tasks.all(
    () => lock_for_a_minute(min_bp),
    () => {
      _ = Timer.sleep(1s)
      f()
    },
  )
}

fn lock_for_a_minute(min_bp: Int) {
  var holder = test_db.of_scene()
  holder.idle_transaction_timeout = none
  with db.Pool = db.new_pool(), Db = holder {
    db.transaction_no_retry(tx => {
      _ = tx.all<Text>("select name from region where name like 'busy%' for update")
      _ = Timer.sleep(1m)
      tx.execute("update stage set min_bp = {min_bp} where region like 'busy%'")
    })
  }
}

// ## Every route

pub type Rank = stranger | auditor | engineer | admin

// A request that works for `least` and those above, on a server with one event and a spare account.
pub data Route { method: Text, path: Text, body: Text = "", least: Rank, status: Int = 200 }

pub fn routes() -> List<Route> {
  scheme = "/regions/north/schemes/2027-01-01"
  event = json.encode(SentEvent { region: "south" })
  stages = `{"stages":` + list_json(stricter_stages()) + "}"
  account = `{"name":"eve","role":"admin"}`
  [
    Route { method: "GET", path: "/healthz", least: :stranger },
    Route { method: "GET", path: "/report", least: :auditor },
    Route { method: "GET", path: "/report.csv", least: :auditor },
    Route { method: "GET", path: "/events", least: :auditor },
    Route { method: "GET", path: "/events/1", least: :auditor },
    Route { method: "GET", path: "/events/1/recording", least: :auditor },
    Route { method: "GET", path: "/regions", least: :auditor },
    Route { method: "GET", path: "/regions/north", least: :auditor },
    Route { method: "GET", path: "/regions/north/changes", least: :auditor },
    Route { method: "GET", path: "/regions/north/withdrawals", least: :auditor },
    Route { method: "POST", path: "/events", body: event, least: :engineer, status: 201 },
    Route { method: "PUT", path: "/regions/north", body: stages, least: :admin },
    Route { method: "PUT", path: scheme, body: stages, least: :admin },
    Route { method: "DELETE", path: scheme, least: :admin, status: 204 },
    Route { method: "DELETE", path: "/events/1", least: :admin, status: 204 },
    Route { method: "POST", path: "/events/1/restore", least: :admin },
    Route { method: "GET", path: "/accounts", least: :admin },
    Route { method: "POST", path: "/accounts", body: account, least: :admin, status: 201 },
    Route { method: "POST", path: "/accounts/2/token", least: :admin, status: 201 },
    Route { method: "DELETE", path: "/accounts/2/token", least: :admin, status: 204 },
  ]
}
