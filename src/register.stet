// The shop's trim register: a two's complement field, and how far it may move in one step.

pub type Width = Int where 1 <= it <= 32, "has to be from 1 to 32"
pub type Step = Int where it >= 0, "can't be negative"

pub data Register { width: Width, max_step: Step }

// What it means for a code to fit a signed field of this many bits.
pub spec fn fits_width(code: Int, width: Width) -> Bool { -(1 << width) <= 2 * code < (1 << width) }

fn Register.sign_bit(self) -> Int { 1 << (@width - 1) }

pub fn Register.lowest_code(self) -> Int { -@sign_bit() }
pub fn Register.highest_code(self) -> Int { @sign_bit() - 1 }

pub fn Register.fits(self, code: Int) -> Bool {
  claim result == fits_width(code, @width)

  @lowest_code() <= code <= @highest_code()
}

pub fn Register.range_text(self) -> Text { "{@lowest_code()} to {@highest_code()}" }

// The codes needn't fit the register, so their difference may not fit an Int.
pub fn Register.allows_step(self, from: Int, to: Int) -> Bool {
  -@max_step <= i128(to) - i128(from) <= @max_step
}

// Returns the register's bits as an unsigned number.
pub fn Register.encode(self, code: Int) -> Int {
  proved require fits_width(code, @width)
  claim 0 <= result < (1 << @width)
  claim result == code or result == code + (1 << @width)

  if code < 0 { code + (1 << @width) } else { code }
}

pub fn Register.decode(self, bits: Int) -> Int {
  require 0 <= bits < (1 << @width)
  claim fits_width(result, @width)

  if bits >= @sign_bit() { bits - (1 << @width) } else { bits }
}

pub proof fn a_code_reads_back(register: Register, code: Int) {
  require fits_width(code, register.width)
  claim register.decode(register.encode(code)) == code
}

pub proof fn bits_read_back(register: Register, bits: Int) {
  require 0 <= bits < (1 << register.width)
  claim register.encode(register.decode(bits)) == bits
}

// Writes a code as the register holds it, as in 0b11111101.
pub fn Register.bits_text(self, code: Int) -> Text {
  proved require fits_width(code, @width)

  "0b{@encode(code).to_radix(2, width: @width)}"
}

proof fn binary_digits_fit(digits: [u8]) {
  require digits.size <= 32, every digit in digits { digit_of(digit) < 2 }
  claim value_of_digits(digits, 2) < (1 << digits.size)

  if digits.size > 0 { binary_digits_fit(digits[..digits.size - 1]) }
}

// Whether a word is this code in decimal, or in two's complement after 0b.
pub spec fn spells_code(word: [u8], code: Int, width: Width) -> Bool {
  digits = word.strip_prefix("0b") else return parsed_int(word) == code
  digits.size == width
    and fits_width(code, width)
    and digits.parse_digits(2) == if code < 0 { code + (1 << width) } else { code }
}

// Reads a whole number, which may not fit, or 0b and every bit of the register. Fewer bits are
// refused, since they leave the sign in doubt.
pub fn Register.read_code(self, word: Str) -> Int? {
  claim if result is some(code) { spells_code(word, code, @width) }
  claim every code: Int {
    if fits_width(code, @width) and spells_code(word, code, @width) { result == code }
  }

  digits = word.strip_prefix("0b") else return word.to_int()
  bits = try digits.parse_digits(2)
  if digits.size != @width { return none }
  proof binary_digits_fit(digits)
  @decode(bits)
}
