import ./register { Register }

fn report_of(log: Str) -> Report {
  trims = trim_table.read("0 -3 -200\n20 0 0\n40.5 2 150", Register { width: 6, max_step: 4 })
  of_day(trims, day.read(log))
}

test "a drift between rows names both" {
  report = report_of("05:30 1.25\n14:00 30")
  expect report.is_complete
  expect report.text.lines() == [
    "worst drift: -188 ppb in hour 5 (05:30:00, 1.25 °C)",
    "  between 0 °C: code -3 (0b111101), -200 ppb",
    "      and 20 °C: code 0 (0b000000), 0 ppb",
  ]
}

test "the rows that are named are those on either side of the reading" {
  expect report_of("05:30 19\n14:00 30").text.lines() == [
    "worst drift: +74 ppb in hour 14 (14:00:00, 30 °C)",
    "  between 20 °C: code 0 (0b000000), 0 ppb",
    "      and 40.5 °C: code 2 (0b000010), +150 ppb",
  ]
}

test "readings beyond the table leave the worst in doubt" {
  report = report_of("05:30 -2\n14:00 40.5\n15:00 44")
  expect not report.is_complete
  expect report.text.lines() == [
    "worst known drift: +150 ppb in hour 14 (14:00:00, 40.5 °C)",
    "  at row 40.5 °C: code 2 (0b000010), +150 ppb",
    "unknown drift: 2 of 3 readings, outside the table's 0 °C to 40.5 °C",
    "  the day ran from -2 °C to 44 °C",
  ]
}

test "with no reading in the table, no drift is given" {
  report = report_of("15:00 44")
  expect not report.is_complete
  expect report.text.starts_with("unknown drift: 1 of 1 reading,")
}
