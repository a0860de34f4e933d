// Lays a report out as a spreadsheet, with a row for each stage of each event, and then the total.
import csv
import time
import ./grading { Grade, Offset }
import ./report { GradedEvent, Report }

type Column =
  | event_id
  | region
  | started_at
  | served_kw
  | stage
  | threshold_mhz
  | min_bp
  | max_bp
  | reached_at_ms
  | tripped_at_ms
  | shed_kw
  | share_bp
  | verdict
  | flagged
  | scheme_from
  | filters

// `filters` goes beside the total, so that a saved copy says what it covers.
pub fn write(shown: Report, filters: Str) -> csv.Writer {
  formats =
    Column.all.map(column => if column is :region { region_format(shown) } else { :general })
  var sheet = csv.Writer.for_people(',', formats)
  sheet.write_row(Column.all.map(column => copy column.name))
  for event in shown.events {
    for grade in event.stages {
      sheet.write_row(Column.all.map(column => cell(column, event, grade)))
    }
  }

  sheet.write_row(Column.all.map(column => total_cell(column, shown, filters)))
  sheet
}

// A spreadsheet would take a region such as 3-4 or dec-1 for a date. :words only marks the first of
// those. :codes marks every name with a digit, so it's kept for the sheets that need it.
fn region_format(shown: Report) -> csv.ColumnFormat {
  if shown.by_stage.any(summary => is_month_and_number(summary.region)) { :codes } else { :words }
}

fn is_month_and_number(region: Str) -> Bool {
  letters = region.split_in(ascii_set("0123456789-")).join("")
  region.bytes.any(byte => byte.is_digit())
    and letters.size >= 3
    and time.month_names.any(month => month.lower_ascii().starts_with(letters))
}

fn cell(column: Column, event: GradedEvent, grade: Grade) -> Text {
  match column {
    :event_id => "{event.id}"
    :region => event.region
    :started_at => "{event.started_at}"
    :served_kw => "{event.served_kw}"
    :stage => "{grade.stage}"
    :threshold_mhz => "{grade.threshold_mhz}"
    :min_bp => "{grade.min_bp}"
    :max_bp => "{grade.max_bp}"
    :reached_at_ms => time_cell(grade.reached_at_ms)
    :tripped_at_ms => time_cell(grade.tripped_at_ms)
    :shed_kw => "{grade.shed_kw}"
    :share_bp => "{grade.share_bp}"
    :verdict => grade.verdict.name
    :flagged => "{grade.flagged}"
    :scheme_from => if event.scheme_from is some(date) { "{date}" } else { "" }
    :filters => ""
  }
}

fn time_cell(offset: Offset?) -> Text {
  if offset is some(at_ms) { "{at_ms}" } else { "" }
}

fn total_cell(column: Column, shown: Report, filters: Str) -> Text {
  match column {
    :event_id => "total"
    :shed_kw => "{shown.total.shed_kw}"
    :filters => filters
    else => ""
  }
}
