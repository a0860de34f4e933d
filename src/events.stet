// Engineers upload events, admins withdraw and restore them, and anyone who is signed in reads
// them.
import error
import json { Json }
import time
import server/db { Page, Tx }
import server/http { Created }
import server/owned
import server/verbs { Verbs }
import ./access { Admin, Engineer, LockedRegion, Reader }
import ./grades
import ./grading { GridMillihertz, Offset, Recording, Sample, ServedKilowatts, StageNumber, Trip }
import ./reasons { Explanation, Reason }
import ./recordings { max_samples }
import ./regions
import ./report { GradedEvent, Heading }
import ./schemes { Scheme }
import ./search { Search }
import ./turns
import ./withdrawals { Action }

pub fn add_routes(edit router: http.Router<access.Bearer>) {
  router.query("GET /events", list_events)
  router.query("GET /events/:id", show_event)
  router.with(http.Options { cpu: 2s }, traces => {
    traces.query("GET /events/:id/recording", show_recording)
  })

  options = http.Options { time_limit: turns.write_time_limit, max_body: 32 << 20, cpu: 2s }
  router.with(options, uploads => uploads.write("POST /events", upload))
  router.with(http.Options { time_limit: turns.write_time_limit }, withdrawing => {
    withdrawing.write("DELETE /events/:id", withdraw)
  })

  router.with(http.Options { time_limit: turns.write_time_limit, cpu: 2s }, restoring => {
    restoring.write("POST /events/:id/restore", restore)
  })
}

// ## Uploading

data NewSample is Json { at_ms: Offset, frequency_mhz: GridMillihertz }

type Trace = List<NewSample> where 1 <= it.size <= max_samples, "must have 1 to 250,000 samples"

type Trips = List<Trip>
  where Set.of(it.map(trip => trip.stage)).size == it.size, "must have each stage only once"

// A search can't name an earlier date, so it would never find such an event.
const first_day = time.Date { year: 1, month: 1, day: 1 }

type Start = Moment where first_day.start_of_day() <= it, "can't be before the year 1, in UTC"

// How far a recorder's clock may be ahead of the server's.
const max_clock_lead = 5m

data Upload is Json {
  region: Text,
  started_at: Start,
  served_kw: ServedKilowatts,
  trace: Trace,
  trips: Trips,
}

fn upload(engineer: Engineer, new: Upload) -> Created<GradedEvent> {
  error.check(
    new.started_at <= Clock.now() + max_clock_lead,
    "started_at is in the future",
    code: "future_start",
  )
  error.check(
    new.trips.sum(trip => Int(trip.shed_kw)) <= new.served_kw,
    "the stages can't shed more than served_kw",
    code: "shed_exceeds_served",
  )

  Created(access.change_events(new.region, (tx, region) => {
    scheme = scheme_for(edit tx, engineer.caller, region, new.started_at, new.trips, stage => {
      error.bad_request("the region has no stage {stage} at that time", code: "unknown_stage")
    })

    trace =
      new.trace.map(sample => Sample { at_ms: sample.at_ms, frequency_mhz: sample.frequency_mhz })
    recording = Recording { served_kw: new.served_kw, trace, trips: new.trips }
    id = recordings.add(edit tx, engineer, region, new.started_at, recording)
    grade_and_show(edit tx, engineer.caller, region, scheme, id, recording)
  }))
}

// ## Reading

fn list_events(
  reader: Reader,
  edit tx: Tx,
  request: http.Request,
  search: Search,
  paging: owned.Wanted<100>,
) -> Page<GradedEvent> {
  query = search.query(edit tx, reader, request, other_names: ["after", "limit"])
  page = query.page_in<Heading>(edit tx, paging.page())
  Page { items: grades.load(edit tx, reader, page.items), next: page.next }
}

fn show_event(reader: Reader, edit tx: Tx, id: Int) -> GradedEvent {
  heading = error.found(tx.find<Heading>(access.events(reader), id))
  grades.load(edit tx, reader, [heading])[0]
}

// It has an Upload's fields but not its limits, which an older event may be outside.
data ShownRecording is Json {
  region: Text,
  started_at: Moment,
  served_kw: ServedKilowatts,
  trace: List<Sample>,
  trips: List<Trip>,
}

// Returns the event as it was uploaded.
fn show_recording(reader: Reader, edit tx: Tx, id: Int) -> ShownRecording {
  heading = error.found(tx.find<Heading>(access.events(reader), id))
  Recording { served_kw, trace, trips } = recordings.load_one(edit tx, reader, id)
  ShownRecording { region: heading.region, started_at: heading.started_at, served_kw, trace, trips }
}

// ## Withdrawing and restoring

// Sets a mistaken upload aside, so that the right one can take its place.
// `body` and `why` are the same body, which may be left out (see reasons.given).
fn withdraw(admin: Admin, id: Int, body: http.Body, why: http.Later<Explanation>) {
  reason = reasons.given(body, why)
  heading = error.found(db.find<Heading>(access.events(admin.caller), id))
  access.change_events(
    heading.region,
    (tx, region) => withdraw_in(edit tx, admin, region, id, reason),
  )
}

fn withdraw_in(edit tx: Tx, admin: Admin, region: LockedRegion, id: Int, reason: Reason?) {
  // It doesn't succeed without setting the event aside and writing one entry, which says so.
  claim if succeeds {
    recordings.set_aside(id: id) returned _
      and withdrawals.add_entry(action: Action.withdrawn) returned _
      and withdrawals.add_entry.calls.size == 1
  }

  event = show_event(admin.caller, edit tx, id)
  recordings.set_aside(edit tx, admin, region, id)
  withdrawals.add_entry(edit tx, admin, region, :withdrawn, reason, event)
  tx.log_after_commit(
    "account {admin.caller.id.account_id} withdrew event {id} of {event.started_at}"
  )
}

// `body` and `why` are the same body, which may be left out (see reasons.given).
fn restore(admin: Admin, id: Int, body: http.Body, why: http.Later<Explanation>) -> GradedEvent {
  reason = reasons.given(body, why)

  // It's one statement, or it could miss an event that's moving between the two.
  name = error.found(db.one<Text>("""
    select region from {access.withdrawn_events(admin)} where id = {id}
    union all select region from {access.events(admin.caller)} where id = {id}
    """))
  access.change_events(name, (tx, region) => restore_in(edit tx, admin, region, id, reason))
}

// The event is graded afresh, since its scheme may have changed while it was withdrawn.
fn restore_in(
  edit tx: Tx,
  admin: Admin,
  region: LockedRegion,
  id: Int,
  reason: Reason?,
) -> GradedEvent {
  // It doesn't succeed without putting the event back, grading it and writing one entry, which says
  // so.
  claim if succeeds {
    recordings.put_back(id: id) returned _
      and grades.add returned _
      and withdrawals.add_entry(action: Action.restored) returned _
      and withdrawals.add_entry.calls.size == 1
  }

  started_at = recordings.put_back(edit tx, admin, region, id)
  recording = recordings.load_one(edit tx, admin.caller, id)
  scheme = scheme_for(edit tx, admin.caller, region, started_at, recording.trips, stage => {
    error.conflict(
      "stage {stage} tripped in the event, and its scheme no longer has that stage",
      code: "unknown_stage",
    )
  })

  event = grade_and_show(edit tx, admin.caller, region, scheme, id, recording)
  withdrawals.add_entry(edit tx, admin, region, :restored, reason, event)
  tx.log_after_commit("account {admin.caller.id.account_id} restored event {id} of {started_at}")
  event
}

// ## Grading an event that's uploaded or restored
// It's two steps, because an upload is only saved between them, once it can't be refused for a
// stage. A restoring comes back before both, so it's refused for its start first.

// Returns the scheme in force at the event's start. If that lacks a stage which tripped, it fails
// with the `refusal` for the first such stage.
fn scheme_for(
  edit tx: Tx,
  reader: Reader,
  region: LockedRegion,
  started_at: Moment,
  trips: [Trip],
  refusal: fn(StageNumber) -> error.Error,
) -> Scheme {
  scheme = regions.scheme_at(edit tx, reader, region.name, started_at)
  for trip in trips {
    if scheme.stages.all(stage => stage.stage != trip.stage) { fail refusal(trip.stage) }
  }

  scheme
}

fn grade_and_show(
  edit tx: Tx,
  reader: Reader,
  region: LockedRegion,
  scheme: Scheme,
  id: Int,
  take recording: Recording,
) -> GradedEvent {
  var batch = Map<Int, Recording>()
  batch[id] = recording

  // allow(slow-guard): it's one recording.
  grades.add(edit tx, region, scheme, batch)
  show_event(reader, edit tx, id)
}
