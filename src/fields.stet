// What the table and the day's log have in common: lines of fields, and temperatures.

// Degrees Celsius. Four places hold the sixteenths of a degree that many sensors report.
pub type Degrees = Decimal(4)
pub type Celsius = Degrees where it >= -273.15

// Returns a line's fields, which spaces or tabs separate. A # starts a comment.
pub fn split(line: Str) -> List<Str> {
  claim result == line.bytes[..line.find_or_end('#')].word_list()

  line.cut('#').0.words().list()
}

// The line breaks that an editor may show, but that don't end a line here.
const other_breaks: List<Text> = ["\r", "\u{b}", "\u{c}", "\u{85}", "\u{2028}", "\u{2029}"]

// Whether a line may look like several. One that does is refused, since what looks like the next
// row could be part of a comment.
pub fn has_stray_break(line: Str) -> Bool { other_breaks.any(other => line.trim().contains(other)) }

pub const line_rule =
  "it has another kind of line break in it, but a line has to end in LF or CR LF"

// The lines that have fields.
pub spec fn entries(lines: [Str]) -> List<Str> { lines.filter(line => split(line).size > 0) }

pub fn read_celsius(word: Str) -> Celsius? {
  claim every temperature: Celsius {
    (result == temperature) == (Degrees.read(word) == temperature)
  }

  Celsius.of(try Degrees.read(word))
}

pub const celsius_rule = "has to be in °C, with at most 4 decimal places, and not below -273.15"

pub fn celsius_text(temperature: Celsius) -> Text {
  "{temperature.text().without_trailing_zeros()} °C"
}

expect split(" 25\t-3  40 # cold # soak") == ["25", "-3", "40"]
expect split("# 25 -3 40").is_empty()
expect not has_stray_break(each("0 0 0 # cold\r", "\r0 0 0", "\u{c}"))
expect read_celsius("-273.15") == -273.15
expect read_celsius(each("-273.1501", "25.00001", "25,5", "warm")) is none
expect celsius_text(25.0625) == "25.0625 °C"
expect celsius_text(-40) == "-40 °C"
