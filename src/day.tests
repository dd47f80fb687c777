import ./line_ends { ShownLine }
import ./register { Register }

fn table_of(text: Str) -> Table { trim_table.read(text, Register { width: 8, max_step: 4 }) }

fn worst_of(log: Str) -> (Int, Int)? {
  found = try worst(table_of("0 0 -200\n20 1 0\n40 2 200"), read(log))
  (found.drift.ppb, found.reading.time.hour)
}

test "a slow crystal can be worse than a fast one" {
  expect worst_of("# bench 2\n00:00 20\n\n05:30:15 1  # door open\n23:59 35") == (-190, 5)
}

test "a tie goes to the earliest time, in any order" {
  expect worst_of(each("03:00 40\n09:00 0", "09:00 0\n03:00 40")) == (200, 3)
}

test "readings beyond the table are set apart" {
  log = "01:00 -0.5\n02:00 21\n03:00 41"
  expect worst_of(log) == (10, 2)
  expect uncovered(table_of("0 0 0\n40 0 0"), read(log)).map(each => each.time.hour) == [1, 3]
  expect worst_of("01:00 99") is none
}

expect read("01:00 20\n02:00") fails :wrong_fields(2)
expect read("01:00 20 21") fails :wrong_fields(1)
expect read(each("24:00 20", "12:60 20", "noon 20")) fails :bad_time(1)
expect read("01:00 -300") fails :bad_temperature(1)
expect read("# nothing yet\n") fails :empty

test "a bad day's reason names its first bad line" {
  (log, reason) = each(
    ("# bench 2\n\n01:00\n02:00", "line 3: expected a time and a temperature, as in 14:30 41.5"),
    ("01:00 20\n24:00 20\nx", "line 2: the time has to be HH:MM or HH:MM:SS, before 24:00"),
    ("\n01:00 20,5\nx", "line 2: the temperature {fields.celsius_rule}"),
    ("01:00 20\n# door open\r02:00 30\nx", "line 2: {fields.line_rule}"),
    ("", "it has no readings"),
  )

  expect read(log) fails bad and bad.reason() == reason
}

// Finds the smallest size that isn't under the exact drift, by counting up to it.
fn slow_drift(errors: [i8], degrees: Int) -> Int? {
  if degrees < 0 or degrees > 7 * (errors.size - 1) { return none }
  var sevenths = 0
  for row, error in errors {
    sevenths += Int(error) * max(7 - (degrees - 7 * row).abs(), 0)
  }

  var size = 0
  while size * 7 < sevenths.abs() { size += 1 }
  size * sevenths.sign()
}

type FewDegrees = Int where -2 <= it <= 23

test "matches a slow model" (errors: [i8; 4], log: List<(time.Hour, FewDegrees)>) {
  if log.is_empty() { return }
  var rows = "", text = ""
  for row, error in errors { rows.add("{7 * row} 0 {error}\n") }
  for (hour, degrees) in log { text.add("{hour.zero_pad(2)}:30 {degrees}\n") }

  known = log.filter_map(((hour, degrees)) => slow_drift(errors, degrees).map(ppb => (ppb, hour)))
  expected = known.sorted_by(((ppb, hour)) => (-ppb.abs(), hour))
  found = worst(table_of(rows), read(text))
  expect found.map(each => (each.drift.ppb, each.reading.time.hour)) == expected.first()
  expect uncovered(table_of(rows), read(text)).size == log.size - known.size
}

test "however its lines end, no reading of an accepted day is skipped" (lines: List<ShownLine>) {
  var text = "", shown = List<Celsius>()
  for index, line in lines {
    text.add(line.text("12:00 {index}"))
    if line.has_fields { shown.push(Celsius(index)) }
  }

  readings = read(text) catch _ {
    expect shown.is_empty() or not lines.all(line => line.has_usual_end())
    return
  }

  expect readings.map(reading => reading.temperature) == shown
}
