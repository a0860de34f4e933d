// A region's schemes of stages, each stage with its threshold and its target band.
import error
import json { AsText, Json }
import sql { Row }
import time { Date }
import server/db { Page, Tx }
import server/http
import server/owned
import server/verbs { Verbs }
import ./access { Admin, LockedRegion, Reader }
import ./changes { Change }
import ./grades
import ./grading { BasisPoints, GridMillihertz, Stage, StageNumber }
import ./reasons { Explanation, Reason }
import ./schemes { Period, Scheme, SchemeKey }
import ./turns
import ./withdrawals { Entry }

pub fn add_routes(edit router: http.Router<access.Bearer>) {
  router.read("GET /regions", list_regions)
  router.query("GET /regions/:name", show_region)
  router.read("GET /regions/:name/changes", list_changes)
  router.read("GET /regions/:name/withdrawals", list_withdrawals)
  router.with(http.Options { time_limit: turns.write_time_limit, cpu: 2s }, regrading => {
    regrading.write("PUT /regions/:name", configure_region)
    regrading.write("PUT /regions/:name/schemes/:from", put_scheme)
    regrading.write("DELETE /regions/:name/schemes/:from", remove_scheme)
  })
}

const name_letters = ascii_set("abcdefghijklmnopqrstuvwxyz0123456789-_")

// A name has one spelling, so that a region's events can't be split between North and north.
fn is_valid_name(name: Str) -> Bool {
  1 <= name.size <= 64 and name.bytes.all(byte => name_letters.has(byte))
}

data StageRow is Row { region: Text, scheme_from: SchemeKey, settings: Stage }
data ListedRegion is Json, Row { name: Text }
data Region is Json { name: Text, stages: List<Stage>, schemes: List<Scheme> }

fn list_regions(reader: Reader, paging: owned.Wanted<100>) -> Page<ListedRegion> {
  db.page<ListedRegion>(access.regions(reader), "name", paging.page())
}

fn show_region(reader: Reader, edit tx: Tx, name: Str) -> Region {
  rows = tx.all<StageRow>(
    "select * from {access.stages(reader)} where region = {name} order by scheme_from, stage"
  )
  all = rows.chunks_by(row => row.scheme_from).map(run => {
    Scheme { from: run[0].scheme_from.from, stages: run.map(row => row.settings) }
  })

  // Every region has a first scheme, so none is in force only if there's no such region.
  today = schemes.in_force(all.filter_map(scheme => scheme.from), Clock.now())
  current = error.found(all.first_where(scheme => scheme.from == today))
  Region { name, stages: current.stages, schemes: all }
}

fn list_changes(reader: Reader, name: Str, paging: owned.Wanted<100>) -> Page<changes.Record> {
  refuse_unknown(reader, name)
  changes.page(reader, name, paging)
}

fn list_withdrawals(reader: Reader, name: Str, paging: owned.Wanted<100>) -> Page<Entry> {
  refuse_unknown(reader, name)
  withdrawals.page(reader, name, paging)
}

// A region is never deleted, so this needn't share a transaction with what follows.
fn refuse_unknown(reader: Reader, name: Str) {
  _ = error.found(db.one<Text>("select name from {access.regions(reader)} where name = {name}"))
}

// ## Finding a scheme

// Returns the scheme that's in force at `at`.
pub fn scheme_at(edit tx: Tx, reader: Reader, name: Str, at: Moment) -> Scheme {
  from = schemes.in_force(dates_of(edit tx, reader, name), at)
  stages = stages_of(edit tx, reader, name, from) else panic("a region has a first scheme")
  Scheme { from, stages }
}

// Returns the dates of the region's schemes, apart from the first.
fn dates_of(edit tx: Tx, reader: Reader, name: Str) -> List<Date> {
  tx.all<Date>("""
    select distinct scheme_from from {access.stages(reader)}
    where region = {name} and scheme_from > '-infinity' order by scheme_from
    """)
}

// Returns none if the region has no such scheme.
fn stages_of(edit tx: Tx, reader: Reader, name: Str, from: Date?) -> List<Stage>? {
  stages = tx.all<Stage>("""
    select * from {access.stages(reader)}
    where region = {name} and scheme_from = {schemes.key(from)} order by stage
    """)
  if stages.is_empty() { none } else { stages }
}

// ## Requests to change a scheme

const max_schemes = 100

data NewStage is Json {
  stage: StageNumber,
  threshold_mhz: GridMillihertz,
  min_bp: BasisPoints,
  max_bp: BasisPoints,
} where min_bp <= max_bp, "min_bp can't be above max_bp"

fn NewStage.to_stage(self) -> Stage {
  Stage { stage: @stage, threshold_mhz: @threshold_mhz, min_bp: @min_bp, max_bp: @max_bp }
}

type Stages = List<NewStage>
  where not it.is_empty() and Set.of(it.map(stage => stage.stage)).size == it.size,
    "must have at least one stage, and each number only once"

data Settings is Json { stages: Stages, reason: Reason? }

// The stages are in order of their numbers, as they're read back.
fn Settings.to_scheme(self, from: Date?) -> Scheme {
  Scheme { from, stages: @stages.sorted_by(new => new.stage).map(new => new.to_stage()) }
}

// Adds the region if it's new, and sets its only scheme.
fn configure_region(admin: Admin, name: Str, settings: Settings) -> Region {
  error.check(
    is_valid_name(name),
    "a region's name has 1 to 64 lower-case letters, digits, hyphens or underscores",
  )

  access.change_stages(admin, name, (tx, region) => {
    if not dates_of(edit tx, admin.caller, name).is_empty() {
      fail error.conflict("the region has several schemes, so say which", code: "several_schemes")
    }

    change_scheme(edit tx, admin, region, :put(settings.to_scheme(none)), settings.reason)
    show_region(admin.caller, edit tx, name)
  })
}

fn put_scheme(admin: Admin, name: Str, from: Str, settings: Settings) -> Region {
  scheme_from = parse_from(from)
  refuse_unknown(admin.caller, name)
  access.change_stages(admin, name, (tx, region) => {
    dates = dates_of(edit tx, admin.caller, name)
    if scheme_from is some(date) and not dates.has(date) and dates.size + 1 >= max_schemes {
      fail error.conflict("a region can have {max_schemes} schemes", code: "too_many_schemes")
    }

    change_scheme(edit tx, admin, region, :put(settings.to_scheme(scheme_from)), settings.reason)
    show_region(admin.caller, edit tx, name)
  })
}

// `body` and `why` are the same body, which may be left out (see reasons.given).
fn remove_scheme(
  admin: Admin,
  name: Str,
  from: Str,
  body: http.Body,
  why: http.Later<Explanation>,
) {
  reason = reasons.given(body, why)
  scheme_from = parse_from(from)
  refuse_unknown(admin.caller, name)
  date = scheme_from
    else fail error.conflict("a region's first scheme can't be removed", code: "first_scheme")
  access.change_stages(admin, name, (tx, region) => {
    if not dates_of(edit tx, admin.caller, name).has(date) { fail error.not_found() }
    change_scheme(edit tx, admin, region, :remove(date), reason)
  })
}

// Postgres has no year 0, and no event can be in it.
fn parse_from(from: Str) -> Date? {
  if from == "first" { return none }
  if Date.parse(from) is some(date) and date.year >= 1 { return date }
  fail error.bad_request("a scheme goes by its date, such as 2026-07-01, or else by first")
}

// ## Changing a scheme

// A scheme that's put is added or corrected. Only a dated one can be removed.
type Amendment = put(Scheme) | remove(Date)

// Saves the amendment, re-grades the events that it affects, and records that.
fn change_scheme(
  edit tx: Tx,
  admin: Admin,
  region: LockedRegion,
  amendment: Amendment,
  reason: Reason?,
) {
  proved require if amendment is :put(scheme) {
    every stage in scheme.stages { stage.threshold_mhz >= 40_000 }
  }

  // It doesn't succeed with new stages saved unless it has re-graded, and recorded the change.
  claim if succeeds {
    replace_stages never failed and after replace_stages(_, _, _, _, _) returned _ {
      grades.regrade returned _ and changes.add_record returned _
    }
  }

  (from, after): (Date?, List<Stage>?) = match amendment {
    :put(scheme) => (scheme.from, scheme.stages)
    :remove(date) => (date, none)
  }

  before = stages_of(edit tx, admin.caller, region.name, from)
  if before == after { return }

  replace_stages(edit tx, admin, region, from, after)
  period = schemes.period_of(dates_of(edit tx, admin.caller, region.name), from)
  scheme = scheme_after(edit tx, admin.caller, region, amendment)
  refuse_lost_trips(edit tx, admin.caller, region, period, scheme)
  effect = grades.regrade_and_count(edit tx, admin.caller, region, period, scheme)
  changes.add_record(edit tx, admin, region, Change(from, reason, before, after, effect))
}

// With none, it removes the scheme.
fn replace_stages(
  edit tx: Tx,
  admin: Admin,
  region: LockedRegion,
  from: Date?,
  after: List<Stage>?,
) {
  // No threshold below 40 Hz is saved, whichever route it comes by.
  proved require if after is some(stages) {
    every stage in stages { stage.threshold_mhz >= 40_000 }
  }

  scheme_from = schemes.key(from)
  rows = region.stages_to_change(admin)
  tx.execute("delete from {rows} where scheme_from = {scheme_from}")
  if after is some(stages) {
    added = stages.map(settings => StageRow { region: region.name, scheme_from, settings })
    _ = tx.insert_all(rows, added)
  }
}

// Returns the scheme that covers the amended one's period, once that's saved. The one before a
// removed scheme takes over from it.
fn scheme_after(edit tx: Tx, reader: Reader, region: LockedRegion, amendment: Amendment) -> Scheme {
  match amendment {
    :put(scheme) => scheme
    :remove(date) => scheme_at(edit tx, reader, region.name, date.start_of_day())
  }
}

fn refuse_lost_trips(
  edit tx: Tx,
  reader: Reader,
  region: LockedRegion,
  period: Period,
  scheme: Scheme,
) {
  // It avoids a join, as grades.regrade does.
  numbers = scheme.stages.map(stage => stage.stage)
  left_out = tx.one<Int>("""
    select stage from {access.trips(reader)}
    where region = {region.name} and stage <> all({numbers})
      and (select started_at from {access.events(reader)} where event.id = trip.event_id)
        <@ tstzrange({period.start}, {period.end})
    order by stage limit 1
    """)
  if left_out is some(stage) {
    fail error.conflict("stage {stage} tripped in a stored event", code: "stage_in_use")
  }
}
