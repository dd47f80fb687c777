// A day's recorded temperatures, and the worst drift among them.
import time { TimeOfDay }
import ./drift { Drift }
import ./fields { Celsius, Degrees }
import ./trim_table { Table }

pub data Reading { time: TimeOfDay, temperature: Celsius }

pub type BadLog =
  | stray_break(line: Int)
  | wrong_fields(line: Int)
  | bad_time(line: Int)
  | bad_temperature(line: Int)
  | empty

pub fn BadLog.reason(self) -> Text {
  match self {
    :stray_break(line) => "line {line}: {fields.line_rule}"
    :wrong_fields(line) => "line {line}: expected a time and a temperature, as in 14:30 41.5"
    :bad_time(line) => "line {line}: the time has to be HH:MM or HH:MM:SS, before 24:00"
    :bad_temperature(line) => "line {line}: the temperature {fields.celsius_rule}"
    :empty => "it has no readings"
  }
}

spec fn spells_reading(words: [Str], reading: Reading) -> Bool {
  words.size == 2
    and TimeOfDay.parse(words[0]) == reading.time
    and Degrees.read(words[1]) == reading.temperature
}

// Whether the lines that have fields are these readings, one for one and in order, and no line may
// hide another.
spec fn spells_readings(lines: [Str], readings: [Reading]) -> Bool {
  entries = fields.entries(lines)
  entries.size == readings.size
    and (every i in 0..readings.size { spells_reading(fields.split(entries[i]), readings[i]) })
    and every line in lines { not fields.has_stray_break(line) }
}

pub fn read(text: Str) -> List<Reading> fails BadLog {
  // No reading is left out, since it might be the worst, and no good day is refused.
  claim if succeeds { result.size > 0 and spells_readings(text.lines(), result) }
  claim every good: List<Reading> {
    if good.size > 0 and spells_readings(text.lines(), good) { succeeds }
  }

  var readings = List<Reading>()
  for index, line in text.lines() {
    invariant spells_readings(text.lines()[..index], readings)

    prove fields.entries(text.lines())
      == fields.entries(text.lines()[..index])
        + fields.entries([line])
        + fields.entries(text.lines()[index + 1..])

    if fields.has_stray_break(line) { fail BadLog.stray_break(index + 1) }
    words = fields.split(line)
    if words.is_empty() { continue }
    [time, temperature] = words else fail BadLog.wrong_fields(index + 1)
    readings.push(Reading {
      time: TimeOfDay.parse(time) else fail BadLog.bad_time(index + 1),
      temperature: fields.read_celsius(temperature) else fail BadLog.bad_temperature(index + 1),
    })
  }

  if readings.is_empty() { fail BadLog.empty }
  readings
}

pub data Worst { reading: Reading, drift: Drift }

// Finds the drift that's furthest from zero, and of equal ones, the earliest in the day. Readings
// beyond the table's ends have no drift, so `uncovered` has to be reported along with this.
pub fn worst(trims: Table, readings: [Reading]) -> Worst? {
  claim if result is some(found) {
    readings.has(found.reading) and drift.at(trims, found.reading.temperature) == found.drift
  }

  claim every reading in readings {
    if drift.at(trims, reading.temperature) is some(other) {
      result is some(found)
        and other.ppb.abs() <= found.drift.ppb.abs()
        and if other.ppb.abs() == found.drift.ppb.abs() { found.reading.time <= reading.time }
    }
  }

  var so_far: Worst? = none
  for reading in readings {
    candidate = Worst { reading, drift: drift.at(trims, reading.temperature) else continue }
    if so_far is some(found) and not candidate.is_worse_than(found) { continue }
    so_far = candidate
  }

  so_far
}

fn Worst.is_worse_than(self, other: Worst) -> Bool {
  (size, other_size) = (@drift.ppb.abs(), other.drift.ppb.abs())
  size > other_size or (size == other_size and @reading.time < other.reading.time)
}

// The readings whose drift is unknown.
pub fn uncovered(trims: Table, readings: [Reading]) -> List<Reading> {
  claim result == readings.filter(reading => not drift.covers(trims.rows, reading.temperature))

  readings.filter(reading => drift.at(trims, reading.temperature) is none)
}
