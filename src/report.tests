import time
import ./register { Register }

fn report_of(log: Str) -> Report {
  trims = trim_table.read("0 -3 -200\n20 0 0\n40.5 2 150", Register { width: 6, max_step: 4 })
  of_day(trims, day.read(log))
}

test "a drift between rows names both" {
  report = report_of("05:30 1.25\n14:00 30")
  expect report.is_complete
  expect report.text.lines() == [
    "worst drift: -188 ppb in hour 5 (05:30:00, 1.25 °C)",
    "  between 0 °C: code -3 (0b111101), -200 ppb",
    "      and 20 °C: code 0 (0b000000), 0 ppb",
  ]
}

test "the rows that are named are those on either side of the reading" {
  expect report_of("05:30 19\n14:00 30").text.lines() == [
    "worst drift: +74 ppb in hour 14 (14:00:00, 30 °C)",
    "  between 20 °C: code 0 (0b000000), 0 ppb",
    "      and 40.5 °C: code 2 (0b000010), +150 ppb",
  ]
}

test "readings beyond the table leave the worst in doubt" {
  report = report_of("05:30 -2\n14:00 40.5\n15:00 44")
  expect not report.is_complete
  expect report.text.lines() == [
    "worst known drift: +150 ppb in hour 14 (14:00:00, 40.5 °C)",
    "  at row 40.5 °C: code 2 (0b000010), +150 ppb",
    "unknown drift: 2 of 3 readings, outside the table's 0 °C to 40.5 °C",
    "  the day ran from -2 °C to 44 °C",
  ]
}

test "with no reading in the table, no drift is given" {
  report = report_of("15:00 44")
  expect not report.is_complete
  expect report.text.starts_with("unknown drift: 1 of 1 reading,")
}

// A model of the report, which shares no code with it. Its temperatures are in quarters of a
// degree.
type Quarters = Int where -12 <= it <= 40
data ModelRow { quarters: Quarters, code: i8, error: i8 }
data ModelReading { hour: time.Hour, is_half_past: Bool, quarters: Quarters }

fn degrees(quarters: Int) -> Text {
  sign = if quarters < 0 { "-" } else { "" }
  "{sign}{quarters.abs() / 4}{["", ".25", ".5", ".75"][quarters.abs() % 4]}"
}

fn signed(ppb: Int) -> Text {
  if ppb > 0 { "+{ppb}" } else { "{ppb}" }
}

fn ModelRow.described(self) -> Text {
  var bits = ""
  for place in reverse 0..8 { bits.add("{(Int(@code) >> place) & 1}") }
  "{degrees(@quarters)} °C: code {@code} (0b{bits}), {signed(@error)} ppb"
}

fn ModelReading.clock(self) -> Text {
  "{@hour.zero_pad(2)}:{if @is_half_past { "30" } else { "00" }}:00"
}

// Returns the drift, and the lines that say where it came from.
fn model_drift(rows: [ModelRow], quarters: Int) -> (Int, Text)? {
  below = try rows.last_where(row => row.quarters <= quarters)
  above = try rows.first_where(row => row.quarters >= quarters)
  if below == above { return (Int(below.error), "  at row {below.described()}\n") }

  span = above.quarters - below.quarters
  exact = Int(below.error) * span + (Int(above.error) - below.error) * (quarters - below.quarters)
  ppb = exact.abs().ceil_div(span) * exact.sign()
  (ppb, "  between {below.described()}\n      and {above.described()}\n")
}

fn model_report(rows: [ModelRow], log: [ModelReading]) -> Text {
  known =
    log.filter_map(reading => model_drift(rows, reading.quarters).map(found => (reading, found)))
  worst_first =
    known.sorted_by(((reading, (ppb, _))) => (-ppb.abs(), reading.hour, reading.is_half_past))
  var text = ""
  if worst_first.first() is some((reading, (ppb, source))) {
    text.add(if known.size == log.size { "worst drift: " } else { "worst known drift: " })
    text.add("{signed(ppb)} ppb in hour {reading.hour} ")
    text.add("({reading.clock()}, {degrees(reading.quarters)} °C)\n{source}")
  }

  if known.size < log.size {
    text.add("unknown drift: {log.size - known.size} of {log.size} ")
    text.add(if log.size == 1 { "reading" } else { "readings" })
    text.add(", outside the table's {model_range(rows.map(row => row.quarters))}\n")
    text.add("  the day ran from {model_range(log.map(reading => reading.quarters))}\n")
  }

  text
}

fn model_range(quarters: [Quarters]) -> Text {
  rising = quarters.sorted()
  "{degrees(rising[0])} °C to {degrees(rising[rising.size - 1])} °C"
}

test "the whole report matches a model" (unsorted: List<ModelRow>, log: List<ModelReading>) {
  if unsorted.is_empty() or log.is_empty() { return }
  var rows = unsorted.sorted_by(row => row.quarters)
  rows.dedup_by(row => row.quarters)
  table_text = rows.map(row => "{degrees(row.quarters)} {row.code} {row.error}").join("\n")
  log_text = log.map(reading => "{reading.clock()} {degrees(reading.quarters)}").join("\n")

  trims = trim_table.read(table_text, Register { width: 8, max_step: 255 })
  expect of_day(trims, day.read(log_text)).text == model_report(rows, log)
}
