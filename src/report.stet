// Words a day's drift for the technician.
import ./day { Reading, Worst }
import ./drift
import ./fields { celsius_text }
import ./trim_table { Ppb, Row, Table }

// A report is complete if the table covers every reading.
pub data Report { text: Text, is_complete: Bool }

pub fn of_day(trims: Table, readings: [Reading]) -> Report {
  claim result.is_complete
    == every reading in readings { drift.covers(trims.rows, reading.temperature) }

  // The report opens with the worst drift and its hour, and admits it if that's in doubt.
  claim if day.worst(trims, readings) is some(worst) {
    doubt = if result.is_complete { "" } else { "known " }
    sign = if worst.drift.ppb > 0 { "+" } else { "" }
    result.text.starts_with(
      "worst {doubt}drift: {sign}{worst.drift.ppb} ppb in hour {worst.reading.time.hour} ("
    )
  }

  uncovered = day.uncovered(trims, readings)
  var text = ""
  if day.worst(trims, readings) is some(worst) {
    title = if uncovered.is_empty() { "worst drift" } else { "worst known drift" }
    text.add("{title}: {worst_line(worst)}\n")
    match worst.drift.source {
      :at_row(row) => text.add("  at row {row_line(trims, row)}\n")
      :between(colder, warmer) => {
        text.add("  between {row_line(trims, colder)}\n")
        text.add("      and {row_line(trims, warmer)}\n")
      }
    }
  }

  if not uncovered.is_empty() {
    text.add("unknown drift: {uncovered.size} of {readings.size.with_noun("reading", "readings")}")
    text.add(", outside the table's {table_range(trims)}\n")
    text.add("  the day ran from {day_range(readings)}\n")
  }

  Report { text, is_complete: uncovered.is_empty() }
}

fn worst_line(worst: Worst) -> Text {
  Reading { time, temperature } = worst.reading
  "{ppb_text(worst.drift.ppb)} in hour {time.hour} ({time}, {celsius_text(temperature)})"
}

fn row_line(trims: Table, row: Row) -> Text {
  proved require trims.rows.has(row)

  bits = trims.register.bits_text(row.code)
  "{celsius_text(row.temperature)}: code {row.code} ({bits}), {ppb_text(row.error)}"
}

fn ppb_text(ppb: Ppb) -> Text {
  if ppb > 0 { "+{ppb} ppb" } else { "{ppb} ppb" }
}

fn table_range(trims: Table) -> Text {
  (first, last) = (trims.rows[0], trims.rows[trims.rows.size - 1])
  "{celsius_text(first.temperature)} to {celsius_text(last.temperature)}"
}

fn day_range(readings: [Reading]) -> Text {
  temperatures = readings.map(reading => reading.temperature)
  (some(coldest), some(warmest)) = (temperatures.min(), temperatures.max())
    else panic("a day with an uncovered reading has a reading")
  "{celsius_text(coldest)} to {celsius_text(warmest)}"
}
