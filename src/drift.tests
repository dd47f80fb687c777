import ./register { Register }

fn drift_in(text: Str, temperature: Celsius) -> Ppb? {
  at(trim_table.read(text, Register { width: 8, max_step: 4 }), temperature)?.ppb
}

const rows = "-10 0 -100\n0 1 0\n30 2 100\n40 3 9000"

expect drift_in(rows, -10) == -100
expect drift_in(rows, 40) == 9000
expect drift_in(rows, 15) == 50
expect drift_in(rows, each(-10.0001, 40.0001)) is none

test "a fraction rounds away from zero" {
  expect drift_in(rows, 10) == 34
  expect drift_in(rows, 0.0001) == 1
  expect drift_in(rows, -0.0001) == -1
}

test "where the error changes sign, rounding still makes it larger" {
  expect drift_in("0 0 -10\n100 0 100", 5) == -5
  expect drift_in("0 0 -10\n100 0 100", 15) == 7
}

test "a table of one row covers one temperature" {
  expect drift_in("25 0 7", 25) == 7
  expect drift_in("25 0 7", each(24.9999, 25.0001)) is none
}

test "the widest span and the largest errors don't overflow" {
  most = Int.max_value()
  text = "-273.15 0 {each(most, -most)}\n{Celsius.units(most)} 0 {most}"
  expect drift_in(text, Celsius.units(most - 1)) is some(ppb) and ppb >= most - 2
}
