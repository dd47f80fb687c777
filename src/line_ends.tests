// Text as an editor may show it, for the tests of the table and the day.

// Every line break in Unicode.
pub table LineEnd     | text: Str {
  lf                  | "\n"
  cr_lf               | "\r\n"
  cr                  | "\r"
  vertical_tab        | "\u{b}"
  form_feed           | "\u{c}"
  next_line           | "\u{85}"
  line_separator      | "\u{2028}"
  paragraph_separator | "\u{2029}"
}

pub data ShownLine { has_fields: Bool, has_comment: Bool, end: LineEnd }

pub fn ShownLine.text(self, fields: Str) -> Text {
  "{if @has_fields { fields } else { "" }}{if @has_comment { " # note" } else { "" }}{@end.text}"
}

pub fn ShownLine.has_usual_end(self) -> Bool { @end is :lf | :cr_lf }
