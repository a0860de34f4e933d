// A region's schemes of stages, each stage with its threshold and its target band.
import error
import json { AsText, Json }
import sql { Row }
import time { Date }
import server/db { Page, Tx }
import server/http
import server/owned
import server/verbs { Verbs }
import ./access { Admin, LockedRegion, Reader }
import ./changes { Change }
import ./grades
import ./grading { BasisPoints, GridMillihertz, Stage, StageNumber }
import ./reasons { Explanation, Reason }
import ./schemes { Period, Scheme, SchemeKey }
import ./withdrawals { Entry }

pub fn add_routes(edit router: http.Router<access.Bearer>) {
  router.read("GET /regions", list_regions)
  router.query("GET /regions/:name", show_region)
  router.read("GET /regions/:name/changes", list_changes)
  router.read("GET /regions/:name/withdrawals", list_withdrawals)
  router.with(http.Options { time_limit: access.write_time_limit, cpu: 2s }, regrading => {
    regrading.write("PUT /regions/:name", configure_region)
    regrading.write("PUT /regions/:name/schemes/:from", put_scheme)
    regrading.write("DELETE /regions/:name/schemes/:from", remove_scheme)
  })
}

const name_letters = ascii_set("abcdefghijklmnopqrstuvwxyz0123456789-_")

// A name has one spelling, so that a region's events can't be split between North and north.
fn is_valid_name(name: Str) -> Bool {
  1 <= name.size <= 64 and name.bytes.all(byte => name_letters.has(byte))
}

data ListedRegion is Json, Row { name: Text }
data Region is Json { name: Text, stages: List<Stage>, schemes: List<Scheme> }

fn list_regions(reader: Reader, paging: owned.Wanted<100>) -> Page<ListedRegion> {
  db.page<ListedRegion>(access.regions(reader), "name", paging.page())
}

fn show_region(reader: Reader, edit tx: Tx, name: Str) -> Region {
  _ = error.found(tx.one<Text>("select name from {access.regions(reader)} where name = {name}"))
  load_region(edit tx, reader, name)
}

fn list_changes(reader: Reader, name: Str, paging: owned.Wanted<100>) -> Page<changes.Recorded> {
  refuse_unknown(reader, name)
  changes.page(reader, name, paging)
}

fn list_withdrawals(reader: Reader, name: Str, paging: owned.Wanted<100>) -> Page<Entry> {
  refuse_unknown(reader, name)
  withdrawals.page(reader, name, paging)
}

data StageRow is Row { region: Text, scheme_from: SchemeKey, settings: Stage }

fn load_region(edit tx: Tx, reader: Reader, name: Str) -> Region {
  rows = tx.all<StageRow>(
    "select * from {access.stages(reader)} where region = {name} order by scheme_from, stage"
  )
  all = rows.chunks_by(row => row.scheme_from).map(run => {
    Scheme { from: run[0].scheme_from.from, stages: run.map(row => row.settings) }
  })

  today = schemes.in_force(all.filter_map(scheme => scheme.from), Clock.now())
  current =
    all.first_where(scheme => scheme.from == today) else panic("a region has a first scheme")
  Region { name, stages: current.stages, schemes: all }
}

// Returns the scheme that's in force at `at`.
pub fn scheme_at(edit tx: Tx, reader: Reader, name: Str, at: Moment) -> Scheme {
  from = schemes.in_force(dates_of(edit tx, reader, name), at)
  Scheme { from, stages: stages_of(edit tx, reader, name, from) }
}

// Returns the dates of the region's schemes, apart from the first.
fn dates_of(edit tx: Tx, reader: Reader, name: Str) -> List<Date> {
  tx.all<Date>("""
    select distinct scheme_from from {access.stages(reader)}
    where region = {name} and scheme_from > '-infinity' order by scheme_from
    """)
}

// There are none if the region has no such scheme.
fn stages_of(edit tx: Tx, reader: Reader, name: Str, from: Date?) -> List<Stage> {
  tx.all<Stage>("""
    select * from {access.stages(reader)}
    where region = {name} and scheme_from = {schemes.key(from)} order by stage
    """)
}

// ## Changing a scheme

const max_schemes = 100

data NewStage is Json {
  stage: StageNumber,
  threshold_mhz: GridMillihertz,
  min_bp: BasisPoints,
  max_bp: BasisPoints,
} where min_bp <= max_bp, "min_bp can't be above max_bp"

fn NewStage.to_stage(self) -> Stage {
  Stage { stage: @stage, threshold_mhz: @threshold_mhz, min_bp: @min_bp, max_bp: @max_bp }
}

type Stages = List<NewStage>
  where not it.is_empty() and Set.of(it.map(stage => stage.stage)).size == it.size,
    "must have at least one stage, and each number only once"

data Settings is Json { stages: Stages, reason: Reason? }

// In order of their numbers, as they're read back.
fn Settings.to_stages(self) -> List<Stage> {
  @stages.sorted_by(new => new.stage).map(new => new.to_stage())
}

// Adds the region if it's new, and sets its only scheme.
fn configure_region(admin: Admin, name: Str, settings: Settings) -> Region {
  error.check(
    is_valid_name(name),
    "a region's name has 1 to 64 lower-case letters, digits, hyphens or underscores",
  )

  access.change_stages(admin, name, (tx, region) => {
    if not dates_of(edit tx, admin.caller, name).is_empty() {
      fail error.conflict("the region has several schemes, so say which", code: "several_schemes")
    }

    change_scheme(edit tx, admin, region, none, settings.to_stages(), settings.reason)
    load_region(edit tx, admin.caller, name)
  })
}

fn put_scheme(admin: Admin, name: Str, from: Str, settings: Settings) -> Region {
  scheme_from = parse_from(from)
  refuse_unknown(admin.caller, name)
  access.change_stages(admin, name, (tx, region) => {
    dates = dates_of(edit tx, admin.caller, name)
    if scheme_from is some(date) and not dates.has(date) and dates.size + 1 >= max_schemes {
      fail error.conflict("a region can have {max_schemes} schemes", code: "too_many_schemes")
    }

    change_scheme(edit tx, admin, region, scheme_from, settings.to_stages(), settings.reason)
    load_region(edit tx, admin.caller, name)
  })
}

fn remove_scheme(
  admin: Admin,
  name: Str,
  from: Str,
  body: http.Body,
  why: http.Later<Explanation>,
) {
  reason = reasons.given(body, why)
  scheme_from = parse_from(from)
  refuse_unknown(admin.caller, name)
  date = scheme_from
    else fail error.conflict("a region's first scheme can't be removed", code: "first_scheme")
  access.change_stages(admin, name, (tx, region) => {
    if not dates_of(edit tx, admin.caller, name).has(date) { fail error.not_found() }
    change_scheme(edit tx, admin, region, date, [], reason)
  })
}

// Postgres has no year 0, and no event can be in it.
fn parse_from(from: Str) -> Date? {
  if from == "first" { return none }
  if Date.parse(from) is some(date) and date.year >= 1 { return date }
  fail error.bad_request("a scheme goes by its date, such as 2026-07-01, or else by first")
}

// A region is never deleted, so this needn't share a transaction with what follows.
fn refuse_unknown(reader: Reader, name: Str) {
  _ = error.found(db.one<Text>("select name from {access.regions(reader)} where name = {name}"))
}

// Gives the scheme these stages, re-grades the events that it covers, and records that. With no
// stages it's removed, and the scheme before it takes over those events.
fn change_scheme(
  edit tx: Tx,
  admin: Admin,
  region: LockedRegion,
  from: Date?,
  stages: [Stage],
  reason: Reason?,
) {
  proved require every stage in stages { stage.threshold_mhz >= 40_000 }

  // It doesn't succeed with new stages saved unless it has re-graded, and recorded the change.
  claim if succeeds {
    replace_stages never failed and after replace_stages(_, _, _, _, _) returned _ {
      grades.regrade returned _ and changes.record returned _
    }
  }

  before = stages_of(edit tx, admin.caller, region.name, from)
  if before == stages { return }

  total_before = grades.total(edit tx, admin.caller, region)
  replace_stages(edit tx, admin, region, from, stages)
  period = schemes.period_of(dates_of(edit tx, admin.caller, region.name), from)
  scheme = if stages.is_empty() and period.start is some(start) {
    scheme_at(edit tx, admin.caller, region.name, start)
  } else {
    Scheme { from, stages }
  }

  refuse_lost_trips(edit tx, admin.caller, region, period, scheme)
  failed_before = grades.failures(edit tx, admin.caller, region, period)
  grades.regrade(edit tx, admin.caller, region, period, scheme)
  failed_after = grades.failures(edit tx, admin.caller, region, period)

  total_after = grades.total(edit tx, admin.caller, region)
  changes.record(edit tx, admin, region, Change {
    from,
    reason,
    before: if before.is_empty() { none } else { AsText(before) },
    after: if stages.is_empty() { none } else { AsText(copy stages) },
    total_before: AsText(total_before),
    total_after: AsText(total_after),
    failures_removed: grades.count_only_in(failed_before, failed_after),
    failures_added: grades.count_only_in(failed_after, failed_before),
  })
}

fn replace_stages(edit tx: Tx, admin: Admin, region: LockedRegion, from: Date?, stages: [Stage]) {
  // No threshold below 40 Hz is saved, whichever route it comes by.
  proved require every stage in stages { stage.threshold_mhz >= 40_000 }

  scheme_from = schemes.key(from)
  rows = region.stages_to_change(admin)
  tx.execute("delete from {rows} where scheme_from = {scheme_from}")
  added = stages.map(settings => StageRow { region: region.name, scheme_from, settings })
  _ = tx.insert_all(rows, added)
}

fn refuse_lost_trips(
  edit tx: Tx,
  reader: Reader,
  region: LockedRegion,
  period: Period,
  scheme: Scheme,
) {
  // It avoids a join, as grades.regrade does.
  numbers = scheme.stages.map(stage => stage.stage)
  left_out = tx.one<Int>("""
    select stage from {access.trips(reader)}
    where region = {region.name} and stage <> all({numbers})
      and (select started_at from {access.events(reader)} where event.id = trip.event_id)
        <@ tstzrange({period.start}, {period.end})
    order by stage limit 1
    """)
  if left_out is some(stage) {
    fail error.conflict("stage {stage} tripped in a stored event", code: "stage_in_use")
  }
}
