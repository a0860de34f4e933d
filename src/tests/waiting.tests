// Writes that wait for their region are done in the end, and hold up nobody else.
import tasks
import server/scenarios { Reply }
import ../main
import ./helpers {
  SentEvent, add_account, admin, configure, event_in, restore, routes, stages_up_to,
  stricter_stages, upload, while_locked, with_regions, withdraw,
}

with main

fn expect_at_once(status: Int, send: fn() -> Reply) {
  began = Clock.monotonic()
  expect send().status() == status
  expect Clock.monotonic() - began < 1s
}

test "uploads wait for their region to be re-graded, and hold up nobody else" {
  with_regions(() => {
    _ = configure("busy", stages_up_to(3))
    while_locked(() => {
      (statuses, _) = tasks.all(
        () => tasks.map_index(20, minute => upload(event_in("busy", minute)).status()),
        () => {
          _ = Timer.sleep(1s)
          expect_at_once(200, () => admin().get("/report"))
          expect_at_once(201, () => upload(SentEvent {}))
        },
      )

      expect statuses == List.filled(20, 201)
    })
  })
}

type Write = upload | withdraw | restore | configure

// That's more than the server has connections for transactions.
const crowd = 16

// The event in busy0 is event 2, the one in busy1 is event 3, and so on.
fn send_write(write: Write, region: Int, minute: Int) -> Reply {
  match write {
    :upload => upload(event_in("busy{region}", minute))
    :withdraw => withdraw(region + 2)
    :restore => restore(region + 2)
    :configure => configure("busy{region}", stricter_stages())
  }
}

// Starts to re-grade some regions, then sends more writes to them, and runs `meanwhile`.
fn with_backlog(regions: Int, write: Write, meanwhile: concurrent fn()) {
  for region in 0..regions {
    _ = configure("busy{region}", stages_up_to(3))
    expect upload(event_in("busy{region}", 59)).int_at("id") == region + 2
    if write is :restore { expect withdraw(region + 2).status() == 204 }
  }

  while_locked(() => {
    (regradings, writes, _) = tasks.all(
      () => tasks.map_index(regions, region => send_write(:configure, region, 0).status()),
      () => {
        _ = Timer.sleep(1s)
        tasks.map_index(crowd, at => send_write(write, at % regions, at).status())
      },
      () => {
        _ = Timer.sleep(2s)
        meanwhile()
      },
    )

    expect regradings == List.filled(regions, 200)
    expect writes.sorted() == List.filled_by(crowd, at => match write {
      :upload => 201
      :withdraw => if at < regions { 204 } else { 404 }
      :restore => if at < regions { 200 } else { 409 }
      :configure => 200
    })
  })
}

test "whatever waits for its region is done in the end, and other routes answer meanwhile" {
  set_time_limit(2m)
  (regions, write) = (each(1, 3, crowd), each(Write.all))
  with_regions(() => {
    _ = upload(SentEvent {})
    _ = add_account("spare", "auditor")
    with_backlog(regions, write, () => {
      for route in routes() {
        // Another re-grading may have to wait for its turn.
        if route.method != "GET" and route.path.starts_with("/regions/") and regions > 3 {
          continue
        }

        expect_at_once(route.status, () => admin().call(route.method, route.path, route.body))
      }
    })
  })
}
