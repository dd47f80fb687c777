// An edit that wasn't saved, kept beside the table with the reasons.
import io

const reason_mark = "# NOT SAVED: "

spec fn with_line_ended(text: [u8]) -> [u8] {
  if text.size == 0 or text[text.size - 1] == '\n' { text } else { text + "\n" }
}

// The reasons go last, as comments, so that their line numbers are right for the draft too.
pub fn with_reasons(typed: Str, reasons: [Text]) -> Text {
  claim result.starts_with(typed)
  claim result.bytes
    == with_line_ended(typed) + reasons.flat_map(reason => "{reason_mark}{reason}\n".bytes)

  var notes = ""
  if not typed.is_empty() and not typed.ends_with("\n") { notes.add("\n") }
  for reason in reasons { notes.add("{reason_mark}{reason}\n") }
  typed + notes
}

// Whether a line, with any ending, is one of the reasons in the draft that was opened.
spec fn is_old_reason(line: [u8], opened: Str) -> Bool {
  any reason in opened.lines() {
    reason.starts_with(reason_mark) and reason.bytes == without_ending(line)
  }
}

spec fn without_ending(line: [u8]) -> [u8] {
  before_lf = line.strip_suffix("\n") else line
  before_lf.strip_suffix("\r") else before_lf
}

// Removes the reasons that a draft was opened with, now that they're out of date. One that the
// technician has changed is theirs, and stays.
pub fn without_old_reasons(typed: Str, opened: Str) -> Text {
  claim result
    == typed.split_inclusive('\n').filter(line => not is_old_reason(line, opened)).join("")
  claim if not opened.contains(reason_mark) { result == typed }

  old_reasons = Set.of(opened.lines().filter(line => line.starts_with(reason_mark)))
  lines = typed.split_inclusive('\n')
  prove lines.join("") == typed
  prove every line in lines {
    line.trim_suffix("\n").trim_suffix("\r").bytes == without_ending(line)
  }

  prove every line in lines {
    old_reasons.has(line.trim_suffix("\n").trim_suffix("\r")) == is_old_reason(line, opened)
  }

  lines.filter(line => not old_reasons.has(line.trim_suffix("\n").trim_suffix("\r"))).join("")
}

// Saves a draft under the first free name, and returns that. No earlier draft is replaced, since it
// may be someone's only copy.
pub fn keep(table_path: Path, text: Str) -> Path fails io.Error {
  claim never uses files except [io.save_new]
  claim if succeeds {
    any io.save_new(path, saved, _) returned _ { path == result and saved == text.bytes }
  }

  var number = 0
  loop {
    number += 1
    path: Path = "{table_path}.draft-{number}"
    io.save_new(path, text) catch io.Error { reason: :exists, .. } { continue }
    return path
  }
}
