// An edit that wasn't saved, kept beside the table with the reasons.
import io

const reason_mark = "# NOT SAVED: "

spec fn with_line_ended(text: [u8]) -> [u8] {
  if text.size == 0 or text[text.size - 1] == '\n' { text } else { text + "\n" }
}

// The reasons go last, as comments, so that their line numbers are right for the draft too. A
// blank line sets them apart from a typed line that looks like one.
pub fn with_reasons(typed: Str, reasons: [Text]) -> Text {
  claim result.starts_with(typed)
  claim result.bytes
    == with_line_ended(typed)
      + (if ends_like_a_reason(typed) { "\n" } else { "" }).bytes
      + reasons.flat_map(reason => "{reason_mark}{reason}\n".bytes)

  var notes = ""
  if not typed.is_empty() and not typed.ends_with("\n") { notes.add("\n") }
  if ends_like_a_reason(typed) { notes.add("\n") }
  for reason in reasons { notes.add("{reason_mark}{reason}\n") }
  typed + notes
}

fn ends_like_a_reason(typed: Str) -> Bool {
  typed.lines().last() is some(line) and line.starts_with(reason_mark)
}

// A draft's reasons are the marked lines that it ends with. Any before those were typed.
fn reasons_in(draft: Str) -> List<Str> {
  claim result.size <= draft.lines().size and result == draft.lines().last_items(result.size)
  claim every line in result { line.starts_with(reason_mark) }
  claim if not draft.contains(reason_mark) { result.size == 0 }
  claim if result.size < draft.lines().size {
    not draft.lines()[draft.lines().size - result.size - 1].starts_with(reason_mark)
  }

  lines = draft.lines()
  last_typed = lines.find_last_where(line => not line.starts_with(reason_mark)) else return lines
  copy lines[last_typed + 1..]
}

// Whether a line, with any ending, is one of the reasons in the draft that was opened.
spec fn is_old_reason(line: [u8], opened: Str) -> Bool {
  any reason in reasons_in(opened) { reason.bytes == without_ending(line) }
}

spec fn without_ending(line: [u8]) -> [u8] {
  before_lf = line.strip_suffix("\n") else line
  before_lf.strip_suffix("\r") else before_lf
}

// Removes the reasons that a draft was opened with, now that they're out of date. One that the
// technician has changed is theirs, and stays.
pub fn without_old_reasons(typed: Str, opened: Str) -> Text {
  claim result
    == typed.split_inclusive('\n').filter(line => not is_old_reason(line, opened)).join("")
  claim if not opened.contains(reason_mark) { result == typed }

  old_reasons = Set.of(reasons_in(opened))
  lines = typed.split_inclusive('\n')
  prove lines.join("") == typed
  prove if not opened.contains(reason_mark) {
    lines.filter(line => not is_old_reason(line, opened)) == lines
  }

  prove every line in lines {
    line.trim_suffix("\n").trim_suffix("\r").bytes == without_ending(line)
  }

  prove every line in lines {
    old_reasons.has(line.trim_suffix("\n").trim_suffix("\r")) == is_old_reason(line, opened)
  }

  lines.filter(line => not old_reasons.has(line.trim_suffix("\n").trim_suffix("\r"))).join("")
}

// Saves a draft under the first free name, and returns that. No earlier draft is replaced, since it
// may be someone's only copy.
pub fn keep(table_path: Path, text: Str) -> Path fails io.Error {
  claim never uses files except [io.save_new]
  claim if succeeds {
    any io.save_new(path, saved, _) returned _ { path == result and saved == text.bytes }
  }

  var number = 0
  loop {
    number += 1
    path: Path = "{table_path}.draft-{number}"
    io.save_new(path, text) catch io.Error { reason: :exists, .. } { continue }
    return path
  }
}
