// The routes for compliance reports.
import error
import format
import json { Json }
import server/db { Tx }
import server/http
import server/row
import server/sheets
import server/verbs { Verbs }
import ./access { Reader }
import ./grades
import ./report { GradedEvent, Heading, Report }
import ./report_sheet
import ./search { Search }
import ./turns

// A report is built in memory, so this bounds what each takes. turns.stet limits how many are made
// at a time.
const max_grades = 200_000

pub fn add_routes(edit router: http.Router<access.Bearer>) {
  options = http.Options { time_limit: 2m, cpu: 5s, memory: 512 << 20, priority: :low }
  router.with(options, reports => {
    reports.read("GET /report", send_json)
    reports.read("GET /report.csv", send_sheet)
  })
}

// It repeats the filters, so that a saved copy says what it covers.
data ShownReport is Json { filters: Search, report: format.Flat<Report> }

fn send_json(reader: Reader, request: http.Request, search: Search) -> http.Response {
  respond(reader, request, search, events => {
    text = request.compute(() => {
      json.encode(ShownReport { filters: search, report: format.Flat(Report(events)) })
    })

    http.json(200, text)
  })
}

fn send_sheet(reader: Reader, request: http.Request, search: Search) -> http.Response {
  respond(reader, request, search, events => {
    sheet = request.compute(() => report_sheet.write(Report(events), json.encode(search)))
    sheets.download("shed-report.csv", sheet)
  })
}

fn respond(
  reader: Reader,
  request: http.Request,
  search: Search,
  write: fn(take List<GradedEvent>) -> http.Response fails error.Error,
) -> http.Response {
  turns.report(() => write(db.snapshot(tx => find_events(edit tx, reader, request, search))))
}

// A report that's too long is refused, since one that was cut short would have the wrong total.
fn find_events(
  edit tx: Tx,
  reader: Reader,
  request: http.Request,
  search: Search,
) -> List<GradedEvent> {
  query = search.query(edit tx, reader, request)
  grade_count = row.required(tx.one<Int>("""
    select count(*) from {access.grades(reader)}
    where grade.event_id in (select id from {query.rows<Heading>()})
    """))
  if grade_count > max_grades {
    fail error.new(
      422,
      "a report can have {max_grades} grades, so choose a shorter period or fewer regions",
      code: "report_too_long",
    )
  }

  headings = tx.all<Heading>(query.select<Heading>())
  grades.load(edit tx, reader, headings)
}
