// Turns an auditor's filters into a query for events.
import error
import filters { Filter }
import format
import json { Json }
import time { Date }
import url
import server/db { Tx }
import server/db_query
import server/http
import ./access { Reader }
import ./grading { Verdict }

// An event has to pass every filter that's given. Within a list, any one value will do.
pub data Search {
  region: List<Text> = [],
  from: Date? = none,  // Both dates are included, and go by the event's start in UTC.
  to: Date? = none,
  failed_stage: List<Int> = [],  // not StageNumbers, so that 101 is an unknown stage, just as 9 is
  failed: Bool? = none,          // whether any stage failed
  flagged: Bool? = none,         // whether any stage is flagged
}

// A filter with no value, as in ?flagged, is refused. It would otherwise be ignored.
pub Search is http.Query { null_is_none = false }
pub Search is Json

const filter_names = format.names_of<Search, http.InQuery>()

// Returns the query for the events that pass, oldest first. `other_names` are the parameters that
// the request may have besides filters.
pub fn Search.query(
  self,
  edit tx: Tx,
  reader: Reader,
  request: http.Request,
  other_names: [Str] = [],
) -> db_query.Query {
  refuse_unknown_names(request, other_names)
  @refuse_mistakes(edit tx, reader)
  oldest_first = filters.Sort { path: ["started_at"] }
  db_query.build("events", @filter(), [oldest_first], name => table_for(reader, name))
}

// The server ignores a name that it doesn't know, so ?form= would cover every date.
fn refuse_unknown_names(request: http.Request, other_names: [Str]) {
  (_, query) = request.target().cut('?')
  for param in url.parse_query(query else "") {
    if not filter_names.has(param.name) and not other_names.has(param.name) {
      fail error.bad_request("there's no such filter", code: "unknown_filter")
    }
  }
}

// A mistyped value would find nothing, and that would look like a clean record.
fn Search.refuse_mistakes(self, edit tx: Tx, reader: Reader) {
  if @from is some(first) and @to is some(last) and first > last {
    fail error.bad_request("from can't be after to", code: "empty_period")
  }

  known = tx.all<Text>("select name from {access.regions(reader)} where name = any({@region})")
  error.check(@region.all(name => known.has(name)), "there's no such region", "unknown_region")
  if @first_unknown_stage(edit tx, reader) is some(stage) {
    message: error.Sentence = if @from is none and @to is none {
      "no region in the search has a stage {stage}"
    } else {
      "no region in the search has a stage {stage} in that period"
    }

    fail error.bad_request(message, code: "unknown_stage")
  }
}

fn Search.first_unknown_stage(self, edit tx: Tx, reader: Reader) -> Int? {
  if @failed_stage.is_empty() { return none }

  // A period's schemes are the one in force on its first day, and those that start by its last.
  stages = access.stages(reader)
  known = tx.all<Int>("""
    select distinct own.stage from {stages} own
    where ({@region.is_empty()} or own.region = any({@region}))
      and own.stage = any({@failed_stage}::bigint[])
      and own.scheme_from <= coalesce({@to}::date, 'infinity')
      and own.scheme_from >= (
        select max(begun.scheme_from) from {stages} begun
        where begun.region = own.region
          and begun.scheme_from <= coalesce({@from}::date, '-infinity'))
    """)
  @failed_stage.first_where(stage => not known.has(stage))
}

fn Search.filter(self) -> Filter {
  var terms = List<Filter>()
  if not @region.is_empty() {
    terms.push(one_of("region", @region.map(name => :text(name))))
  }

  if @from is some(first) {
    terms.push(filters.compare("started_at", :at_least, :time(first.start_of_day())))
  }

  if @to is some(last) {
    terms.push(filters.compare("started_at", :at_most, :time(last.start_of_day() + 24h - 1us)))
  }

  has_failed = filters.compare("verdict", :equal, :text(Verdict.failed.name))
  if not @failed_stage.is_empty() {
    is_chosen = one_of("stage", @failed_stage.map(stage => :int(stage)))
    terms.push(has_grade(:all_of([is_chosen, has_failed]), true))
  }

  if @failed is some(wanted) { terms.push(has_grade(has_failed, wanted)) }
  if @flagged is some(wanted) {
    terms.push(has_grade(filters.compare("flagged", :equal, :bool(true)), wanted))
  }

  :all_of(terms)
}

fn one_of(field: Str, take values: List<filters.Value>) -> Filter {
  :one_of(:field(filters.Name { text: field }), values)
}

// Passes an event if some grade of it passes `test`, or if `wanted` is false, if none does.
fn has_grade(take test: Filter, wanted: Bool) -> Filter {
  exists: Filter = :exists(filters.Name { text: "grades" }, test)
  if wanted { exists } else { :none_of([exists]) }
}

fn table_for(reader: Reader, name: Str) -> db_query.Table {
  from constants

  match name {
    "events" => db_query.table(
      access.events(reader),
      fields: [
        db_query.column("id", :int),
        db_query.column("region", :text),
        db_query.column("started_at", :time),
        db_query.column("served_kw", :int),
      ],
      rule: filters.everything(),
      relations: [db_query.relation("grades", "id", "grades", "event_id")],
    )
    "grades" => db_query.table(
      access.grades(reader),
      fields: [
        db_query.column("event_id", :int),
        db_query.column("stage", :int),
        db_query.column("verdict", :text),
        db_query.column("flagged", :bool),
      ],
      rule: filters.everything(),
      key: ["event_id", "stage"],
    )
    else => panic("a search only follows an event to its grades")
  }
}
