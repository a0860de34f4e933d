// A region's stages, each with its threshold and its target band.
import error
import json { Json }
import sql { Row }
import server/db { Page, Tx }
import server/http
import server/owned
import server/verbs { Verbs }
import ./access { Admin, LockedRegion, Reader }
import ./grades
import ./grading { BasisPoints, GridMillihertz, Stage, StageNumber }
import ./schemes { Scheme, SchemeKey }

pub fn add_routes(edit router: http.Router<Text>) {
  router.read("GET /regions", list_regions)
  router.query("GET /regions/:name", show_region)
  router.with(http.Options { time_limit: access.write_time_limit, cpu: 2s }, regrading => {
    regrading.write("PUT /regions/:name", configure_region)
  })
}

const name_letters = ascii_set("abcdefghijklmnopqrstuvwxyz0123456789-_")

// A name has one spelling, so that a region's events can't be split between North and north.
fn is_valid_name(name: Str) -> Bool {
  1 <= name.size <= 64 and name.bytes.all(byte => name_letters.has(byte))
}

data ListedRegion is Json, Row { name: Text }
data Region is Json { name: Text, stages: List<Stage>, schemes: List<Scheme> }

fn list_regions(reader: Reader, paging: owned.Wanted<100>) -> Page<ListedRegion> {
  db.page<ListedRegion>(access.regions(reader), "name", paging.page())
}

fn show_region(reader: Reader, edit tx: Tx, name: Str) -> Region {
  _ = error.found(tx.one<Text>("select name from {access.regions(reader)} where name = {name}"))
  all = schemes_of(edit tx, reader, name)
  Region { name, stages: all[0].stages, schemes: all }
}

data StageRow is Row { region: Text, scheme_from: SchemeKey, settings: Stage }

// Returns the region's schemes, oldest first.
pub fn schemes_of(edit tx: Tx, reader: Reader, name: Str) -> List<Scheme> {
  rows = tx.all<StageRow>(
    "select * from {access.stages(reader)} where region = {name} order by scheme_from, stage"
  )
  rows.chunks_by(row => row.scheme_from).map(run => {
    Scheme { from: run[0].scheme_from.from, stages: run.map(row => row.settings) }
  })
}

data NewStage is Json {
  stage: StageNumber,
  threshold_mhz: GridMillihertz,
  min_bp: BasisPoints,
  max_bp: BasisPoints,
} where min_bp <= max_bp, "min_bp can't be above max_bp"

fn NewStage.to_stage(self) -> Stage {
  Stage { stage: @stage, threshold_mhz: @threshold_mhz, min_bp: @min_bp, max_bp: @max_bp }
}

type Stages = List<NewStage>
  where not it.is_empty() and Set.of(it.map(stage => stage.stage)).size == it.size,
    "must have at least one stage, and each number only once"

data Settings is Json { stages: Stages }

// Adds the region if it's new, replaces all of its stages, and re-grades its events.
fn configure_region(admin: Admin, name: Str, settings: Settings) -> Region {
  error.check(
    is_valid_name(name),
    "a region's name has 1 to 64 lower-case letters, digits, hyphens or underscores",
  )

  stages = settings.stages.sorted_by(new => new.stage).map(new => new.to_stage())
  access.change_stages(admin, name, (tx, region) => {
    replace_stages(edit tx, admin, region, stages)
    grades.regrade(edit tx, admin.caller, region, Scheme { from: none, stages })
    show_region(admin.caller, edit tx, name)
  })
}

fn replace_stages(edit tx: Tx, admin: Admin, region: LockedRegion, stages: [Stage]) {
  // No threshold below 40 Hz is saved, whichever route it comes by.
  proved require every stage in stages { stage.threshold_mhz >= 40_000 }

  numbers = stages.map(stage => stage.stage)
  left_out = tx.one<Int>("""
    select stage from {access.trips(admin.caller)}
    where region = {region.name} and stage <> all({numbers}) order by stage limit 1
    """)
  if left_out is some(stage) {
    fail error.conflict("stage {stage} tripped in a stored event", code: "stage_in_use")
  }

  rows = region.stages_to_change(admin)
  tx.execute("delete from {rows}")
  _ = tx.insert_all(rows, stages.map(settings => StageRow {
    region: region.name,
    scheme_from: schemes.key(none),
    settings,
  }))
}
