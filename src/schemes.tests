fn july(day: time.Day) -> Date { Date { year: 2026, month: 7, day } }

test "a scheme is in force from its first microsecond until the next one's" {
  dates = [july(20), july(1), july(10)]
  expect in_force(dates, july(1).start_of_day() - 1us) is none
  expect in_force(dates, july(1).start_of_day()) == july(1)
  expect in_force(dates, july(20).start_of_day() - 1us) == july(10)
  expect in_force(dates, Date { year: 9999, month: 12, day: 31 }.start_of_day()) == july(20)
  expect in_force([], july(1).start_of_day()) is none
}

test "a period ends where the next scheme starts" {
  dates = [july(20), july(1), july(10)]
  expect period_of([], none) == Period { start: none, end: none }
  expect period_of(dates, none) == Period { start: none, end: july(1).start_of_day() }
  expect period_of(dates, july(1)).end == july(10).start_of_day()
  expect period_of(dates, july(11)).end == july(20).start_of_day()
  expect period_of(dates, july(20)) == Period { start: july(20).start_of_day(), end: none }
}

test "a key reads back" (from: Date?) { expect SchemeKey.read("{key(from)}") == key(from) }
