// Sends generated requests, and compares the server's answers with those of ../model.tests.
import json
import ../main { with_server }
import ../model { Model, Place, StageIndex }
import ./helpers {
  SentEvent, SentSample, SentTrip, admin, because, configure, expect_unknown_stage, searching_paths,
  sheet_rows, trip, upload,
}

with main

// ## Sending actions

type PageSize = Int where 1 <= it <= 3

// Some of these are never used.
type EventId = Int where 1 <= it <= 6

type Action =
  | set_stages(Place, model.Stages)
  | set_scheme(Place, model.Start, model.Stages)
  | set_stage(Place, model.Start, StageIndex, model.Stage?)  // differs from that day's by just one
  | remove_scheme(Place, model.Start)
  | send(model.Event)
  | send_with_any_stages(model.Event)
  | withdraw_oldest
  | withdraw(EventId)
  | restore(EventId)
  | ask(model.Search, PageSize)

type Actions = List<Action> where it.size <= 12

fn reason_body(known: Model) -> Text { known.next_reason().map(reason => because(reason)) else "" }

// Each of these sends a request, expects the model's answer, and keeps the model up to date.
fn set_stages(edit known: Model, place: Place, stages: model.Stages) {
  status = configure(place.name, stages_json(stages), reason: known.next_reason()).status()
  if not model.exists(stages) {
    expect status == 400
  } else {
    is_changed = not known.has_several_schemes(place) and known.change(place, 0, stages)
    expect status == if is_changed { 200 } else { 409 }
  }
}

// With no stages, it removes the scheme.
fn set_scheme(edit known: Model, place: Place, start: model.Start, stages: model.Stages) {
  from = model.date_of(start) else "first"
  (reply, success) = if model.exists(stages) {
    (configure(place.name, stages_json(stages), from, known.next_reason()), 200)
  } else {
    (admin().call("DELETE", "/regions/{place.name}/schemes/{from}", reason_body(known)), 204)
  }

  is_there = model.exists(known.schemes[Int(place)][start])
  if not known.has_region(place) or (success == 204 and not is_there) {
    expect reply.status() == 404
  } else {
    is_changed = (success == 200 or start > 0) and known.change(place, start, stages)
    expect reply.status() == if is_changed { success } else { 409 }
  }
}

fn stages_json(stages: model.Stages) -> List<Text> {
  (model.shown(stages) else []).map(stage => json.encode(stage))
}

fn as_sent(event: model.Event) -> SentEvent {
  var trips = List<SentTrip>()
  for at, sent in event.trips {
    if sent is some(its) { trips.push(trip(at + 1, its.at_ms, its.shed_kw)) }
  }

  trace = List.filled_by(3, at_ms => SentSample { at_ms, frequency_mhz: event.frequencies[at_ms] })
  SentEvent {
    region: event.place.name,
    started_at: event.started_at(),
    served_kw: event.served_kw,
    trace,
    trips,
  }
}

fn send_event(edit known: Model, event: model.Event) {
  reply = upload(as_sent(event))
  expect reply.status() == known.status_of_upload(event)
  if reply.status() == 201 { known.events.push((reply.int_at("id"), event)) }
}

// Leaves out the trips of stages that its scheme doesn't have, so that most uploads are stored.
fn send_fitting_event(edit known: Model, take event: model.Event) {
  for at, stage in known.stages_on(event.place, event.day) {
    if stage is none { event.trips[at] = none }
  }

  send_event(edit known, event)
}

fn send_withdrawal(edit known: Model, id: Int) {
  reply = admin().call("DELETE", "/events/{id}", reason_body(known))
  is_withdrawn = known.withdraw(id)
  expect reply.status() == if is_withdrawn { 204 } else { 404 }
}

fn send_restoring(edit known: Model, id: Int) {
  reply = admin().post("/events/{id}/restore", reason_body(known))
  outcome = known.restore(id)
  match outcome {
    :done => {
      expect reply.status() == 200 and reply.body == json.encode(known.graded(id))
    }
    :not_found => { expect reply.status() == 404 }
    else => {
      expect reply.status() == 409 and reply.text_at("code") == outcome.name
    }
  }
}

fn act(edit known: Model, action: Action) {
  match action {
    :set_stages(place, stages) => set_stages(edit known, place, stages)
    :set_scheme(place, start, stages) => set_scheme(edit known, place, start, stages)
    :set_stage(place, start, at, stage) => {
      var stages = known.stages_on(place, start)
      stages[at] = stage
      set_scheme(edit known, place, start, stages)
    }
    :remove_scheme(place, start) => set_scheme(edit known, place, start, [none; 3])
    :send(event) => send_fitting_event(edit known, event)
    :send_with_any_stages(event) => send_event(edit known, event)
    :withdraw_oldest => if not known.events.is_empty() {
      send_withdrawal(edit known, known.events[0].0)
    }
    :withdraw(id) => send_withdrawal(edit known, id)
    :restore(id) => send_restoring(edit known, id)
    :ask(search, limit) => expect_answers(known, search, limit)
  }
}

// ## Comparing answers

// Compares the JSON report with the model's, and returns its filters.
fn expect_report(query: Str, events: [model.Graded]) -> Text {
  reply = admin().get("/report?{query}")
  expect reply.json_at("events") == json.encode(events)
  expect reply.json_at("by_stage") == json.encode(model.summaries(events))
  expect reply.json_at("total") == json.encode(model.total(events))
  reply.json_at("filters")
}

fn expect_schemes_and_records(known: Model, place: Place) {
  schemes = admin().get("/regions/{place.name}").json_at("schemes")
  expect json.decode<List<model.Scheme>>(schemes) == known.schemes_of(place)
  records = admin().get("/regions/{place.name}/changes").json_at("items")
  expect json.decode<List<model.Record>>(records) == known.records[Int(place)]
  entries = admin().get("/regions/{place.name}/withdrawals").json_at("items")
  expect json.decode<List<model.Entry>>(entries)
    == known.entries.filter(entry => entry.event.region == place.name)
}

fn expect_pages(query: Str, limit: PageSize, events: [model.Graded]) {
  var after = "", left = events
  loop {
    reply = admin().get("/events?{query}&limit={limit}{after}")
    expect reply.json_at("items") == json.encode(left.first_items(limit))

    next = json.parse(reply.body).at("next").opt_text()
    expect (next is none) == (left.size <= limit)
    after = "&after={next else return}"
    left = left[limit..]
  }
}

fn expect_answers(known: Model, search: model.Search, limit: PageSize) {
  query = search.query()
  if search.is_backward() {
    for path in searching_paths { expect admin().get("{path}?{query}").status() == 400 }
    return
  }

  if search.failed_stages.first_where(at => not known.has_stage(search, at)) is some(unknown) {
    expect_unknown_stage(query, unknown + 1)

    // Its other filters are still compared.
    failed_stages = search.failed_stages.filter(at => at != unknown)
    return expect_answers(known, model.Search { ..search, failed_stages }, limit)
  }

  events = known.find(search)
  filters = expect_report(query, events)
  expect sheet_rows(admin().get("/report.csv?{query}"))[1..] == model.sheet_rows(events, filters)
  expect_pages(query, limit, events)
}

// ## The tests

test "a search is refused just if it has a stage that none of its regions has" (
  stages: [model.Stages; 2],
  first: StageIndex,
  second: StageIndex,
) {
  set_time_limit(2m)
  with_server(() => {
    var known = Model {}
    for place in Place.all { set_stages(edit known, place, stages[Int(place)]) }

    // A region with no stages was refused, so it can't be named.
    choices: List<List<Place>> = [[], [:north], [:south], [:north, :south]]
    for places in choices {
      if places.any(place => stages[Int(place)].all(stage => stage is none)) { continue }
      expect_answers(known, model.Search { places, failed_stages: [first, second] }, 1)
    }
  })
}

test "a search is refused just if its stage isn't in force on any of its days" (
  stages: [model.Stages; 4],
  at: StageIndex,
) {
  set_time_limit(2m)
  with_server(() => {
    var known = Model {}
    set_stages(edit known, :north, stages[0])
    for start in 1..=3 { set_scheme(edit known, :north, start, stages[start]) }

    days: List<model.Day?> = [none, 1, 2, 3]
    for first in days {
      for last in days {
        search = model.Search { first, last, failed_stages: [at] }
        is_known = not search.is_backward() and known.has_stage(search, at)
        expect admin().get("/events?{search.query()}").status() == if is_known { 200 } else { 400 }
      }
    }
  })
}

// A run starts with several events and some dated schemes, since few lists of actions would store
// enough to search among.
test "reports, spreadsheets, lists and records agree with a plain model" (
  stages: [[model.Stage; 2]; 2],
  dated: [(Place, model.Day, model.Stages); 2],
  events: [model.Event; 5],
  actions: Actions,
  search: model.Search,
  limit: PageSize,
) {
  set_time_limit(5m)
  with_server(() => {
    var known = Model {}
    for place in Place.all {
      [first, second] = stages[Int(place)]
      set_stages(edit known, place, [some(first), some(second), none])
    }

    for (place, day, its) in dated { set_scheme(edit known, place, day, its) }
    for event in events { send_fitting_event(edit known, event) }
    for action in actions {
      act(edit known, action)
      _ = expect_report("", known.find(model.Search {}))
    }

    for place in Place.all { expect_schemes_and_records(known, place) }
    for asked in [model.Search {}, search] + search.parts() { expect_answers(known, asked, limit) }
  })
}

// Few of the runs above would have one change both remove failures and add them.
test "however a region's stages change, its records count the failures that the model does" (
  stages: [model.Stage; 3],
  events: [model.Event; 4],
  later: [(model.Start, [model.Stage; 2], model.Stage?); 4],
) {
  set_time_limit(5m)
  with_server(() => {
    var known = Model {}
    set_stages(edit known, :north, [some(stages[0]), some(stages[1]), some(stages[2])])

    // The third stage never trips, so it can come and go.
    for event in events {
      send_event(edit known, model.Event {
        ..event,
        place: :north,
        trips: [event.trips[0], event.trips[1], none],
      })
    }

    for (start, kept, third) in later {
      set_scheme(edit known, :north, start, [some(kept[0]), some(kept[1]), third])
    }

    set_scheme(edit known, :north, later[0].0, [none; 3])
    expect_schemes_and_records(known, :north)
  })
}

// Few of the runs above would change anything between an event's withdrawal and its restoring.
test "whatever happens while events are withdrawn, they come back as the model says" (
  stages: [model.Stage; 3],
  events: [model.Event; 4],
  actions: Actions,
) {
  set_time_limit(5m)
  with_server(() => {
    var known = Model {}
    for place in Place.all {
      set_stages(edit known, place, [some(stages[0]), some(stages[1]), some(stages[2])])
    }

    // Each is withdrawn at once, so two may have the same start.
    for event in events {
      send_event(edit known, event)
      act(edit known, :withdraw_oldest)
    }

    for action in actions { act(edit known, action) }
    for id in known.withdrawn.map(kept => kept.0) { send_restoring(edit known, id) }

    for (id, event) in known.events {
      expect admin().get("/events/{id}/recording").body == json.encode(as_sent(event))
    }

    for place in Place.all { expect_schemes_and_records(known, place) }
    expect_answers(known, model.Search {}, 3)
  })
}
