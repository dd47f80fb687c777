const byte = Register { width: 8, max_step: 4 }

test "the ends of the range fit, and their neighbors don't" {
  (width, lowest, highest) = each((1, -1, 0), (8, -128, 127), (32, -2_147_483_648, 2_147_483_647))
  register = Register { width, max_step: 0 }
  expect register.fits(lowest) and register.fits(highest)
  expect not register.fits(lowest - 1) and not register.fits(highest + 1)
}

expect byte.bits_text(5) == "0b00000101"
expect byte.bits_text(-3) == "0b11111101"
expect byte.bits_text(-128) == "0b10000000"

expect byte.read_code("-3") == -3
expect byte.read_code("+300") == 300
expect byte.read_code("0b11111101") == -3

test "a code that's unclear isn't read" {
  expect byte.read_code(each("0b101", "0b011111101", "0b1111110x", "-0b00000001", "0b", "1.5"))
    is none
}

test "a code's bits, written as text, read back" (register: Register, number: Int) {
  code = register.lowest_code() + number.floor_mod(1 << register.width)
  expect register.read_code(register.bits_text(code)) == code
}
