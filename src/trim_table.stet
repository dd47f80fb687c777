// A part's table, and the checks that its text has to pass.
import ./fields { Celsius, Degrees, celsius_text }
import ./register { Register, fits_width, spells_code }

// Parts per billion. The lowest Int is left out, so that every error has a size.
pub type Ppb = Int where it > Int.min_value()

pub data Row { temperature: Celsius, code: Int, error: Ppb }

pub type Table { pub readonly register: Register, pub readonly rows: List<Row> }
  claim @rows.size > 0 and keeps_the_rules(@rows, @register)

pub spec fn keeps_the_rules(rows: [Row], register: Register) -> Bool {
  (every row in rows { fits_width(row.code, register.width) })
    and every i in 1..rows.size { may_follow(rows[i - 1], rows[i], register) }
}

pub spec fn may_follow(before: Row, row: Row, register: Register) -> Bool {
  before.temperature < row.temperature
    and -register.max_step <= row.code - before.code <= register.max_step
}

spec fn spells_row(words: [Str], row: Row, register: Register) -> Bool {
  words.size == 3
    and Degrees.read(words[0]) == row.temperature
    and spells_code(words[1], row.code, register.width)
    and parsed_int(words[2]) == row.error
}

// Whether the lines that have fields are these rows, one for one and in order.
spec fn spells_rows(lines: [Str], rows: [Row], register: Register) -> Bool {
  entries = fields.entries(lines)
  entries.size == rows.size
    and every i in 0..rows.size { spells_row(fields.split(entries[i]), rows[i], register) }
}

spec fn is_undamaged(lines: [Str]) -> Bool {
  every line in lines {
    not line.contains("\u{fffd}") and not fields.has_stray_break(line)
  }
}

spec fn is_good_table(lines: [Str], rows: [Row], register: Register) -> Bool {
  rows.size > 0
    and spells_rows(lines, rows, register)
    and keeps_the_rules(rows, register)
    and is_undamaged(lines)
}

pub type Fault =
  | not_utf8
  | stray_break
  | wrong_field_count(Int)
  | bad_temperature
  | bad_code
  | bad_error
  | code_out_of_range(Int)
  | not_warmer(before: Celsius, temperature: Celsius)
  | step_too_large(before: Int, code: Int)

pub type Problem = on_line(Int, Fault) | no_rows

pub data Rejected { problems: List<Problem> }

// Checks every row, and fails with all that it found wrong.
pub fn read(text: Str, register: Register) -> Table fails Rejected {
  claim if succeeds { result.register == register }

  // No line escapes the checks, every good table is accepted, and a rejection has a reason.
  claim if succeeds { is_good_table(text.lines(), result.rows, register) }
  claim every good: List<Row> {
    if is_good_table(text.lines(), good, register) { succeeds }
  }

  claim if fails Rejected(rejected) { rejected.problems.size > 0 }

  var rows = List<Row>(), problems = List<Problem>()
  var previous: Row? = none
  for index, line in text.lines() {
    invariant if problems.is_empty() { keeps_the_rules(rows, register) and previous == rows.last() }
    invariant if problems.is_empty() { spells_rows(text.lines()[..index], rows, register) }
    invariant if problems.is_empty() { is_undamaged(text.lines()[..index]) }
    invariant every good: List<Row> {
      if is_good_table(text.lines(), good, register) {
        problems.is_empty() and rows.size <= good.size and rows == good[..rows.size]
      }
    }

    prove fields.entries(text.lines())
      == fields.entries(text.lines()[..index])
        + fields.entries([line])
        + fields.entries(text.lines()[index + 1..])

    // Bytes that aren't UTF-8 come back from the editor as U+FFFD. Saving that would quietly spoil
    // a comment.
    if line.contains("\u{fffd}") { problems.push(:on_line(index + 1, :not_utf8)) }
    if fields.has_stray_break(line) {
      problems.push(:on_line(index + 1, :stray_break))
      previous = none  // It may hold any number of rows.
      continue
    }

    words = fields.split(line)
    if words.is_empty() { continue }
    row = read_row(words, register) catch fault {
      problems.push(:on_line(index + 1, fault))
      previous = none  // The rows on either side of this one aren't neighbors.
      continue
    }

    for fault in faults_of(row, previous, register) { problems.push(:on_line(index + 1, fault)) }
    rows.push(row)
    previous = row
  }

  if not problems.is_empty() { fail Rejected { problems } }
  if rows.is_empty() { fail Rejected { problems: [:no_rows] } }
  Table { register, rows }
}

fn read_row(words: [Str], register: Register) -> Row fails Fault {
  claim if succeeds { spells_row(words, result, register) }
  claim every row: Row {
    if spells_row(words, row, register) and fits_width(row.code, register.width) {
      succeeds and result == row
    }
  }

  [temperature, code, error] = words else fail Fault.wrong_field_count(words.size)
  Row {
    temperature: fields.read_celsius(temperature) else fail Fault.bad_temperature,
    code: register.read_code(code) else fail Fault.bad_code,
    error: read_ppb(error) else fail Fault.bad_error,
  }
}

fn read_ppb(word: Str) -> Ppb? { Ppb.of(try word.to_int()) }

fn faults_of(row: Row, previous: Row?, register: Register) -> List<Fault> {
  // A row has no faults exactly when it keeps the rules.
  claim result.is_empty()
    == (fits_width(row.code, register.width)
      and if previous is some(before) { may_follow(before, row, register) } else { true })

  var faults = List<Fault>()
  if not register.fits(row.code) { faults.push(:code_out_of_range(row.code)) }
  if previous is some(before) {
    if row.temperature <= before.temperature {
      faults.push(:not_warmer(before.temperature, row.temperature))
    }

    if not register.allows_step(before.code, row.code) {
      faults.push(:step_too_large(before.code, row.code))
    }
  }

  faults
}

// Returns one line, which never repeats what was typed except as a number.
pub fn Problem.reason(self, register: Register) -> Text {
  match self {
    :on_line(line, fault) => "line {line}: {fault.reason(register)}"
    :no_rows => "the table has no rows"
  }
}

fn Fault.reason(self, register: Register) -> Text {
  match self {
    :not_utf8 => "a character was damaged, since the editor didn't save it as UTF-8"
    :stray_break => fields.line_rule
    :wrong_field_count(count) =>
      "expected a temperature, a code and an error, but found {count.with_noun("field", "fields")}"
    :bad_temperature => "the temperature {fields.celsius_rule}"
    :bad_code => "the code has to be a whole number, or 0b and all {register.width} bits"
    :bad_error => "the error has to be a whole number of ppb"
    :code_out_of_range(code) =>
      "code {code} doesn't fit {register.width} bits, which hold {register.range_text()}"
    :not_warmer(before, temperature) =>
      "{celsius_text(temperature)} has to be warmer than the row before, at {celsius_text(before)}"
    :step_too_large(before, code) =>
      "the step from code {before} to {code} is more than the largest allowed, {register.max_step}"
  }
}
