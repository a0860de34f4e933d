// Saves and loads what was recorded in each event.
import error
import json { AsText }
import sql { Row }
import server/db { Tx }
import server/row
import ./access { Admin, Engineer, LockedRegion, Reader }
import ./grading { Millihertz, Offset, Recording, Sample, ServedKilowatts, Trip }

// The longest trace. That's enough for an hour at 60 samples a second.
pub const max_samples = 250_000

// A trace is kept as two arrays of the same size.
data RecordingRow is Row {
  id: Int,
  served_kw: ServedKilowatts,
  trace_at_ms: List<Offset>,
  trace_mhz: List<Millihertz>,
}

data TripRow is Row { event_id: Int, region: Text, trip: Trip }
data KeptRow is Row { started_at: Moment, trips: AsText<List<Trip>> }

// Returns the new event's id.
pub fn add(
  edit tx: Tx,
  engineer: Engineer,
  region: LockedRegion,
  started_at: Moment,
  recording: Recording,
) -> Int {
  // No sample below 40 Hz is saved, whichever route it comes by.
  proved require every sample in recording.trace { sample.frequency_mhz >= 40_000 }

  refuse_taken_start(edit tx, engineer.caller, region, started_at)
  times = recording.trace.map(sample => sample.at_ms)
  frequencies = recording.trace.map(sample => sample.frequency_mhz)
  event_id = row.required(tx.execute_one<Int>("""
    insert into {region.events_to_add(engineer)}
      (region, started_at, served_kw, trace_at_ms, trace_mhz)
    values
      ({region.name}, {started_at}, {recording.served_kw}, {times}::int[], {frequencies}::int[])
    returning id
    """))

  trips = recording.trips.map(trip => TripRow { event_id, region: region.name, trip })
  _ = tx.insert_all(region.trips_to_add(engineer), trips)
  event_id
}

// Starts that are less than a second apart are taken for one event's, rounded differently.
fn refuse_taken_start(edit tx: Tx, reader: Reader, region: LockedRegion, started_at: Moment) {
  close = tx.all<Int>("""
    select id from {access.events(reader)}
    where region = {region.name}
      and started_at > {started_at}::timestamptz - interval '1 second'
      and started_at < {started_at}::timestamptz + interval '1 second'
    """)
  if close.first() is some(id) {
    fail error.conflict(
      "the region's event {id} starts less than a second from that one",
      code: "already_uploaded",
    )
  }
}

// Moves the event among the withdrawn ones, and drops its grades.
pub fn set_aside(edit tx: Tx, admin: Admin, region: LockedRegion, id: Int) {
  trips =
    tx.all<Trip>("select * from {access.trips(admin.caller)} where event_id = {id} order by stage")
  tx.execute("""
    insert into {region.withdrawn_to_move(admin)}
      (id, region, started_at, served_kw, trace_at_ms, trace_mhz, trips)
    select id, region, started_at, served_kw, trace_at_ms, trace_mhz, {AsText(trips)}::jsonb
    from {access.events(admin.caller)} where id = {id}
    """)
  tx.must_change("delete from {region.events_to_move(admin)} where id = {id}")
}

// Moves a withdrawn event back, and returns its start. It has to be graded before the commit.
pub fn put_back(edit tx: Tx, admin: Admin, region: LockedRegion, id: Int) -> Moment {
  withdrawn = access.withdrawn_events(admin)
  kept = tx.one<KeptRow>("select started_at, trips from {withdrawn} where id = {id}")
    else fail error.conflict("the event isn't withdrawn", code: "not_withdrawn")
  refuse_taken_start(edit tx, admin.caller, region, kept.started_at)
  tx.execute("""
    insert into {region.events_to_move(admin)}
      (id, region, started_at, served_kw, trace_at_ms, trace_mhz)
    select id, region, started_at, served_kw, trace_at_ms, trace_mhz
    from {withdrawn} where id = {id}
    """)

  trips = kept.trips.value.map(trip => TripRow { event_id: id, region: region.name, trip })
  _ = tx.insert_all(region.trips_to_put_back(admin), trips)
  tx.must_change("delete from {region.withdrawn_to_move(admin)} where id = {id}")
  kept.started_at
}

// Returns the recordings of those of `ids` that exist, by id.
pub fn load(edit tx: Tx, reader: Reader, ids: [Int]) -> Map<Int, Recording> {
  rows = tx.all<RecordingRow>("""
    select id, served_kw, trace_at_ms, trace_mhz from {access.events(reader)} where id = any({ids})
    """)
  trips = tx.all<TripRow>(
    "select * from {access.trips(reader)} where event_id = any({ids}) order by stage"
  )

  Map.of(rows, row => {
    trace = List.filled_by(row.trace_at_ms.size, at => {
      Sample { at_ms: row.trace_at_ms[at], frequency_mhz: row.trace_mhz[at] }
    })

    own_trips = trips.filter(found => found.event_id == row.id).map(found => found.trip)
    (row.id, Recording { served_kw: row.served_kw, trace, trips: own_trips })
  })
}

// The event has to exist.
pub fn load_one(edit tx: Tx, reader: Reader, id: Int) -> Recording {
  var found = load(edit tx, reader, [id])
  found.swap_remove(id) else panic("the caller found the event in this transaction")
}
