import time
import ./grading { Recording, Stage }
import ./report { Heading }

// Returns each region's cell, in a sheet that has an event for each.
fn region_cells(regions: [Str]) -> List<Text> {
  stage = Stage { stage: 1, threshold_mhz: 49_000, min_bp: 500, max_bp: 1_000 }
  grades = grading.grade_all([stage], Recording { served_kw: 1, trace: [], trips: [] })
  events = regions.map(region => {
    GradedEvent(
      Heading { id: 1, region, started_at: Moment.from_ms(0), served_kw: 1 },
      none,
      grades,
    )
  })

  var sheet = write(Report(events), "")
  rows = csv.rows(sheet.take_text(), ',')
  rows[1..regions.size + 1].map(cells => cells[Int(Column.region)])
}

test "a region that's named by a month and a number is marked as text" {
  for name in time.month_names {
    for size in 3..=name.size {
      month = name[..size].lower_ascii()
      for region in ["{month}12", "{month}-1", "1{month}", "1-{month}", "1-{month}-2027"] {
        expect region_cells(["north", region]) == ["north", "'{region}"]
      }
    }
  }
}

test "ordinary names are written as they are" {
  regions: [Str] = ["north", "zone1", "area-12", "12", "may", "marsh-2", "a1"]
  expect region_cells(regions).join(" ") == regions.join(" ")
}
