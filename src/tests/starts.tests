// When an event may start.
import tasks
import server/db { Db }
import server/scenarios
import server/test_db
import ../main
import ./helpers {
  admin, configure, dip, expect_refused, found, restore, stages_up_to, tally_json, upload,
  with_one_stage, withdraw,
}

with main

// ## In the future

test "an event can't start in the future, though a scheme can" {
  with_one_stage(() => {
    for started_at in ["2062-03-01T10:00:00Z", "{Clock.now() + 6m}", "9999-12-31T23:59:59-01:00"] {
      expect_refused(400, "future_start", () => upload(dip(started_at)))
    }

    expect found("").is_empty()
    expect upload(dip("{Clock.now() + 4m}")).status() == 201
    expect configure("north", stages_up_to(1), from: "2062-01-01").status() == 200
  })
}

// How far a start is ahead of the clock. Those around the limit are a case, so they're drawn often.
type Lead = near_limit(Nudge) | minutes(Span) | days(Span)
type Nudge = Int where -3 <= it <= 3
type Span = Int where -100_000 <= it <= 100_000
type Days = Int where 0 <= it <= 3
type ZoneHours = Int where -12 <= it <= 14

fn Lead.duration(self) -> Duration {
  match self {
    :near_limit(nudge) => 5m + 1s * nudge + 500ms
    :minutes(count) => 1m * count
    :days(count) => 24h * count
  }
}

fn in_zone(at: Moment, hours: ZoneHours) -> Text {
  "{at + 1h * hours}".replace(
    "Z",
    "{if hours < 0 { "-" } else { "+" }}{hours.abs().zero_pad(2)}:00",
  )
}

test "an upload is stored just if it starts by 5 minutes from now, in whatever zone it's written" (
  lead: Lead,
  zone: ZoneHours,
  uptime: Days,
) {
  set_time_limit(2m)
  with_one_stage(() => {
    scenarios.move_clock(24h * uptime)
    event = dip(in_zone(Clock.now() + lead.duration(), zone))
    if lead.duration() > 5m {
      expect_refused(400, "future_start", () => upload(event))
    } else {
      expect upload(event).status() == 201
    }
  })
}

// ## Close to another

test "an event isn't uploaded or restored less than a second from another in its region" {
  with_one_stage(() => {
    first = upload(dip("2026-03-01T10:00:00Z")).int_at("id")
    for clock in ["10:00:00.001", "10:00:00.999999", "09:59:59.001", "09:59:59.000001"] {
      expect_refused(409, "already_uploaded", () => upload(dip("2026-03-01T{clock}Z")))
    }

    expect admin().get("/report?region=north").json_at("total") == tally_json(1, 0, 0, 0, 60_000)
    expect upload(dip("2026-03-01T10:00:01Z")).status() == 201
    expect upload(dip("2026-03-01T10:00:00.001Z", region: "south")).status() == 201

    expect withdraw(first).status() == 204
    earlier = upload(dip("2026-03-01T09:59:59.600Z")).int_at("id")
    expect_refused(409, "already_uploaded", () => restore(first))
    expect withdraw(earlier).status() == 204 and restore(first).status() == 200
    expect upload(dip("2026-03-01T09:59:59Z")).status() == 201
  })
}

test "if a restoring and two uploads race for one second, just one is saved" {
  set_time_limit(2m)
  with_one_stage(() => {
    expect upload(dip("2026-03-01T10:00:00Z")).status() == 201 and withdraw(1).status() == 204
    statuses = simulate(only: [], () => tasks.map_index(3, i => {
      if i == 0 { restore(1).status() } else { upload(dip("2026-03-01T10:00:00.{i}Z")).status() }
    }))

    expect [[200, 409, 409], [201, 409, 409]].any(allowed => statuses.sorted() == allowed)
    expect admin().get("/report").json_at("total") == tally_json(1, 0, 0, 0, 60_000)
  })
}

// Another copy stores an event in north in which nothing tripped, and takes 2 s to commit it.
fn store_slowly(started_at: Str) {
  with db.Pool = db.new_pool(), Db = test_db.of_scene() {
    db.transaction_no_retry(tx => {
      _ = tx.all<Text>("select name from region where name = 'north' for update")
      tx.execute("""
        insert into event values (99, 'north', {started_at}::text::timestamptz, 1, array[0], array[50000])
        """)
      tx.execute("""
        insert into grade values
          (99, 'north', 1, 49000, 500, 1000, null, null, 0, 0, 'not_required', false)
        """)
      _ = Timer.sleep(2s)
    })
  }
}

test "an upload or a restoring that waits for another copy's event is refused if that's too close" {
  is_restoring = each(false, true)
  with_one_stage(() => {
    expect upload(dip("2026-03-01T10:00:00Z")).status() == 201 and withdraw(1).status() == 204
    (_, reply) = tasks.all(
      () => store_slowly("2026-03-01T10:00:00.5Z"),
      () => {
        _ = Timer.sleep(1s)
        if is_restoring { restore(1) } else { upload(dip("2026-03-01T10:00:01Z")) }
      },
    )

    expect reply.status() == 409 and reply.text_at("code") == "already_uploaded"
    expect found("") == [99]
  })
}

test "the database refuses an event that's less than a second from another" {
  clock = each("09:59:59.000001", "10:00:00.999999")
  with_one_stage(() => {
    expect upload(dip("2026-03-01T10:00:00Z")).status() == 201
    store_slowly("2026-03-01T{clock}Z") catch e {
      expect "{e.reason}" == "it broke the rule added_event_stands_apart"
    }

    expect found("") == [1]
  })
}
