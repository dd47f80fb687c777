import ./line_ends { ShownLine }

const byte = Register { width: 8, max_step: 4 }

fn reasons(text: Str, register: Register = byte) -> List<Text> {
  _ = read(text, register) catch rejected {
    return rejected.problems.map(problem => problem.reason(register))
  }

  []
}

test "comments, blank lines, bits and Windows line ends are read" {
  text = "\u{feff}# part 7\r\n\r\n-10.5\t0b11111101 +40  # cold soak\r\n25 1 -7"
  expect read(text, byte).rows == [
    Row { temperature: -10.5, code: -3, error: 40 },
    Row { temperature: 25, code: 1, error: -7 },
  ]
}

test "every row is checked, and each reason names its line" {
  expect reasons("# part 7\n0 126 0\n10 128 0\n5 120 0\n20 1\nhot 1 1\n30 0b1 1\n40 1 1.5\n") == [
    "line 3: code 128 doesn't fit 8 bits, which hold -128 to 127",
    "line 4: 5 °C has to be warmer than the row before, at 10 °C",
    "line 4: the step from code 128 to 120 is more than the largest allowed, 4",
    "line 5: expected a temperature, a code and an error, but found 2 fields",
    "line 6: the temperature has to be in °C, with at most 4 decimal places, and not below -273.15",
    "line 7: the code has to be a whole number, or 0b and all 8 bits",
    "line 8: the error has to be a whole number of ppb",
  ]
}

expect reasons(each("", "# only a comment\n")) == ["the table has no rows"]
expect reasons("0 0 0\n1 4 0\n2 0 0").is_empty()
expect reasons(each("0 0 0\n1 5 0", "0 0 0\n1 -5 0", "1 0 0\n1.0 0 0")).size == 1

test "a step isn't measured across a row that can't be read" {
  expect reasons("0 0 0\n1 4 x\n2 8 0") == ["line 2: the error has to be a whole number of ppb"]
}

test "a CR alone doesn't end a line" {
  expect reasons(each("0 0 0\r1 1 0", "0 0 0 # cold\r1 4 0\n2 8 0"))
    == ["line 1: it has another kind of line break in it, but a line has to end in LF or CR LF"]
}

test "a step doesn't wrap around the register" { expect reasons("0 127 0\n1 -128 0").size == 1 }

test "the largest numbers are refused without a crash" {
  expect reasons("0 {Int.min_value()} 0\n1 {Int.max_value()} 0").size == 3
  expect reasons("0 0 {Int.min_value()}").size == 1
}

type Warming = Int where -1 <= it <= 9
type SmallCode = Int where -5 <= it <= 4

test "exactly the rows that break a rule are rejected" (steps: List<(Warming, SmallCode, i16)>) {
  expect_the_models_verdict(steps)
}

test "a table that cools to below absolute zero, and warms again, is rejected" {
  expect_the_models_verdict(List.filled(275, (-1, 0, 0)) + [(9, 4, 0), (9, -4, 0)])
}

fn expect_the_models_verdict(steps: [(Warming, SmallCode, i16)]) {
  var text = "", temperature = 0, bad_lines = List<Int>(), typed = List<Row>()
  for index, (warming, code, error) in steps {
    temperature += warming
    text.add("{temperature} {code} {error}\n")
    if temperature < -273 {
      bad_lines.push(index + 1)
      continue
    }

    typed.push(Row { temperature: Celsius(temperature), code, error })
    has_neighbor = index > 0 and temperature - warming >= -273
    if code < -4 or code > 3 { bad_lines.push(index + 1) }
    if has_neighbor and warming <= 0 { bad_lines.push(index + 1) }
    if has_neighbor and (code - steps[index - 1].1).abs() > 5 { bad_lines.push(index + 1) }
  }

  accepted = read(text, Register { width: 3, max_step: 5 }) catch rejected {
    expect steps.is_empty() or not bad_lines.is_empty()
    expect bad_lines == rejected.problems.filter_map(problem => match problem {
      :on_line(line, _) => line
      :no_rows => none
    })

    return
  }

  expect bad_lines.is_empty()
  expect accepted.rows == typed
}

test "however its lines end, no row of an accepted table is skipped" (lines: List<ShownLine>) {
  var text = "", shown = List<Celsius>()
  for index, line in lines {
    text.add(line.text("{index} 0 0"))
    if line.has_fields { shown.push(Celsius(index)) }
  }

  accepted = read(text, byte) catch _ {
    expect shown.is_empty() or not lines.all(line => line.has_usual_end())
    return
  }

  expect accepted.rows.map(row => row.temperature) == shown
}
