// trim TABLE DAY --bits N --max-step N [--resume DRAFT]

// A panic after the editor has closed would lose the edit.
must only panic explicitly

import cli
import exec
import file_changes { Snapshot }
import io
import sockets
import tasks
import user
import ./day
import ./draft
import ./editing { NoEdit, NotSaved }
import ./register { Register, Step, Width }
import ./report
import ./trim_table { Table }

// Opens a crystal's trim table in your editor, checks it, and reports the day's worst drift.
data Options {
  table_file: cli.File,  // rows of temperature (°C), trim code and residual error (ppb)
  day_file: cli.File,    // readings of time (HH:MM) and temperature (°C)
  bits: Width,           // the width of the signed trim register
  max_step: Step,        // the most that neighboring rows' codes may differ
  resume: cli.File?,     // open this draft in place of the saved rows
}

Options is cli.Cli {
  table_file as "TABLE",
  day_file as "DAY",
  bits as "--bits N",
  max_step as "--max-step N",
  resume as "--resume DRAFT"
}

// The bytes that are saved have passed the checks, for the register on the command line.
claim before Snapshot.replace_if_unchanged(_, _, saved, _) {
  any trim_table.read(text, checked_for) returned _ {
    text.bytes == saved and any cli.read<Options>(_, _, _, _, _) returned options {
      checked_for.width == options.bits and checked_for.max_step == options.max_step
    }
  }
}

// The table, the draft and the register are those on the command line.
claim before editing.edit_table(path, _, resume, register) {
  any cli.read<Options>(_, _, _, _, _) returned options {
    path == options.table_file.path()
      and resume == options.resume?.path()
      and register == Register { width: options.bits, max_step: options.max_step }
  }
}

// No other code can replace a table, and so get around the claims of these two.
claim never uses Snapshot.replace_if_unchanged except [editing.save_or_keep]
claim never uses editing.save_or_keep except [editing.edit_table]

// Nor can unchecked text start a new table, or reach one by way of another program.
claim never uses io.save_new except [draft.keep]
claim never uses programs except [user.any_editor]

// Nothing else replaces or removes a file, apart from the editor's own temporary one.
claim never uses files except [
  files.read,
  Snapshot.replace_if_unchanged,
  io.save_new,
  user.any_editor,
]

const exit_not_saved: u8 = 1
const exit_no_edit: u8 = 2
const exit_no_full_report: u8 = 3

// How long a run that's been told to stop may take to keep its draft.
const grace = 1m

// Once the editor has closed, the only copy of the edit is in memory. So a signal cancels the work,
// which then keeps a draft, and doesn't end the program until that's done.
fn main() -> u8 {
  claim run.calls.size == 1
  claim every run() returned exit_code { result == exit_code }

  (exit_code, received) = sockets.until_signal([:int, :term, :hup, :quit], grace, () => run())
  if received is some(signal) { Signals.exit_with_signal(signal) }
  exit_code
}

fn run() -> u8 {
  claim editing.edit_table.calls.size <= 1
  claim after cli.read<Options>(_, _, _, _, _) returned _ { editing.edit_table called }
  claim (result == 1) == editing.edit_table failed NotSaved(_)

  // A draft that couldn't be written is printed, since that's its only copy.
  claim after editing.edit_table(_, _, _, _) failed NotSaved(not_saved) {
    if not_saved.draft is :unwritten(text, _) { io.write_stdout(text.bytes) called }
  }

  // The report is of the day on the command line, and of the rows that were just accepted.
  claim after editing.edit_table(_, _, _, _) returned _ { report_day called }
  claim every report_day(_, _) returned exit_code { result == exit_code }
  claim before report_day(trims, day_path) {
    (any editing.edit_table(_, _, _, _) returned accepted { accepted.trims == trims })
      and any cli.read<Options>(_, _, _, _, _) returned options {
        day_path == options.day_file.path()
      }
  }

  options = cli.read<Options>("trim") catch e { return cli.report(e) }
  path = options.table_file.path()
  folder: Path = "{options.table_file.setting().parent_folder()}"
  register = Register { width: options.bits, max_step: options.max_step }
  accepted = editing.edit_table(path, folder, options.resume?.path(), register) catch failure {
    return match failure {
      NoEdit(why) => stop(exit_no_edit, explain(why))
      NotSaved(not_saved) => report_not_saved(path, not_saved)
    }
  }

  state = if accepted.is_changed { "saved" } else { "unchanged" }
  say("{path.display()}: {state}, {accepted.trims.rows.size.with_noun("row", "rows")}")
  report_day(accepted.trims, options.day_file.path())
}

fn report_day(trims: Table, path: Path) -> u8 {
  claim before report.of_day(reported, readings) {
    reported == trims and any io.read_text(from, _) returned log {
      from == path and any day.read(text) returned all { text == log and all == readings }
    }
  }

  // It ends well only if a report that covers the whole day was printed.
  claim result == 0 or result == 3
  claim if result == 0 {
    any report.of_day(_, _) returned findings {
      findings.is_complete and io.printed() == findings.text.bytes
    }
  }

  claim before io.write_stdout(printed) {
    any report.of_day(_, _) returned findings { printed == findings.text.bytes }
  }

  log = io.read_text(path) catch e { return stop(exit_no_full_report, e.unquoted()) }
  readings = day.read(log) catch e {
    return stop(exit_no_full_report, "{path.display()}: {e.reason()}")
  }

  findings = report.of_day(trims, readings)
  io.write_stdout(findings.text) catch e {
    return stop(exit_no_full_report, "the report was lost: {e.unquoted()}")
  }

  if findings.is_complete { 0 } else { exit_no_full_report }
}

fn report_not_saved(path: Path, not_saved: NotSaved) -> u8 {
  say("{path.display()}: your edit wasn't saved")
  for reason in not_saved.reasons { io.print_error("  {reason}") }
  match not_saved.draft {
    :kept(kept) => say(where_draft_is(kept))
    :unwritten(text, failure) => {
      say("your draft couldn't be kept, so it's printed instead: {failure.unquoted()}")
      tasks.uncanceled(forever, () => io.write_stdout(text)) catch _ { io.print_error(text) }
    }
  }

  exit_not_saved
}

fn explain(why: NoEdit) -> Text {
  match why {
    :file(failure) => failure.unquoted()
    :no_editor => "set VISUAL or EDITOR to your editor"
    :editor_failed(status) => "the editor {ending(status)}, so nothing was saved"
    :editor_left_draft(left, status) =>
      "the editor {ending(status)}, so nothing was saved\ntrim: {where_draft_is(left)}"
    :nothing_typed => "no rows were typed, so no table was made"
  }
}

fn where_draft_is(kept: Path) -> Text {
  "your draft is in {kept.display()}, which --resume will open"
}

fn ending(status: exec.ExitStatus) -> Text {
  match status {
    :exited(code) => "exited with {code}"
    :killed(signal) => "was ended by signal {signal}"
    :not_runnable | :failed(_) => "couldn't be started"
    :timed_out | :needs_terminal | :too_large | :canceled => "was stopped"
  }
}

fn say(message: Str) { io.print_error("trim: {message}") }

fn stop(exit_code: u8, message: Str) -> u8 {
  say(message)
  exit_code
}
