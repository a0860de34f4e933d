// Every route that takes a reason keeps it exactly, or refuses the request.
import json
import server/scenarios { Reply }
import server/test_db
import ../main
import ./helpers {
  Route, SentEvent, admin, because, expect_refused, routes, upload, with_failing_event,
  with_regions,
}

with main

// Returns the reason in each record and each entry, of any region.
fn stored_reasons() -> List<Text?> {
  test_db.rows("""
    select to_jsonb(scheme_change) ->> 'reason' from scheme_change
    union all select to_jsonb(withdrawal) ->> 'reason' from withdrawal
    """)
    .map(cells => cells[0])
}

// Adds the JSON members to the route's usual body.
fn call_with(route: Route, members: Str) -> Reply {
  start = route.body.strip_suffix("}").map(open => "{open},") else "\{"
  admin().call(route.method, route.path, start + members + "}")
}

// The routes that add a record or an entry. Each works once those before it have.
fn recording_routes() -> List<Route> {
  routes().filter(route => {
    route.method != "GET" and route.least is :admin and not route.path.starts_with("/accounts")
  })
}

type SentReason = any_text(Text) | longest(Char) | too_long(Char)

test "each route that adds a record or an entry keeps its reason exactly, or else is refused" (
  sent: SentReason,
) {
  set_time_limit(2m)
  reason = match sent {
    :any_text(text) => text
    :longest(letter) => "{letter}".repeat(500)
    :too_long(letter) => "{letter}".repeat(501)
  }

  member = `"reason":` + json.quote(reason)
  with_regions(() => {
    _ = upload(SentEvent {})
    for done, route in recording_routes() {
      if 1 <= reason.char_count() <= 500 and not reason.has(0) {
        expect call_with(route, member).status() == route.status
        expect stored_reasons().count(kept => kept == some(reason)) == done + 1
      } else {
        expect_refused(400, () => call_with(route, member))
        expect admin().call(route.method, route.path, route.body).status() == route.status
      }
    }
  })
}

test "no route that adds a record or an entry drops a body that it can't read" {
  with_regions(() => {
    _ = upload(SentEvent {})
    for route in recording_routes() {
      for members in [
        `"reson":"x"`,
        `"reason":"x","note":"y"`,
        `"reason":"x","reason":"y"`,
        `"reason":5`,
        `"reason":"a\u0000b"`,
      ] {
        expect_refused(400, () => call_with(route, members))
      }

      for body in ["Wrong file", `"Wrong file"`, "reason=x", `["x"]`, "[]", "null", " ", "\{"] {
        expect_refused(400, () => admin().call(route.method, route.path, body))
      }

      expect call_with(route, `"reason":null`).status() == route.status
    }

    expect stored_reasons().all(kept => kept is none)
  })
}

test "a bad reason is refused before the event or the scheme is looked for" {
  with_failing_event(() => {
    requests: [(Str, Str, Int, Str?)] = [
      ("DELETE", "/events/99", 404, none),
      ("POST", "/events/99/restore", 404, none),
      ("DELETE", "/regions/west/schemes/2026-01-01", 404, none),
      ("DELETE", "/regions/north/schemes/first", 409, "first_scheme"),
    ]
    for (method, path, status, code) in requests {
      expect_refused(400, field: "reason", () => admin().call(method, path, because("")))
      expect_refused(status, code, () => admin().call(method, path, `{}`))
    }
  })
}
