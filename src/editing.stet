// One visit to the editor, which ends with a saved table or a kept draft.
import exec
import file_changes { Snapshot }
import io
import tasks
import user
import ./draft
import ./register { Register }
import ./trim_table { Table }

const new_table = """
  # One row on each line, from the coldest to the warmest, as in: 25.5 -3 120
  # temperature (°C)   trim code   residual error (ppb)

  """

pub data Accepted { trims: Table, is_changed: Bool }

// The edit ended with no text to check.
pub type NoEdit =
  | file(io.Error)
  | no_editor
  | editor_failed(exec.ExitStatus)
  | editor_left_draft(Path, exec.ExitStatus)
  | nothing_typed

// The edit was rejected, or the table couldn't be written.
pub type NotSaved { pub reasons: List<Text>, pub draft: Draft }

// If the draft couldn't be written either, its text is the only copy of what was typed.
pub type Draft = kept(Path) | unwritten(Text, io.Error)

// `folder` is the table's. The editor works there, so that its file is beside the table if this
// program is killed meanwhile. `resume` is a draft to open in place of the table's own text.
pub fn edit_table(path: Path, folder: Path, resume: Path?, register: Register) -> Accepted
    fails NoEdit | NotSaved {
  // The editor is opened once, in that folder, on the very text of the draft or the table.
  claim user.any_editor.calls.size <= 1
  claim before user.any_editor(_, works_in, _) { works_in == folder }
  claim before user.any_editor(opened, _, _) {
    if resume is some(draft_path) {
      any io.read(from, _) returned bytes { from == draft_path and bytes.utf8_lossy() == opened }
    } else {
      any file_changes.snapshot(from, _) returned seen {
        from == path and opened.bytes == (seen.bytes else new_table.bytes)
      }
    }
  }

  // Someone else's change is noticed, since the table is compared with what it was before the edit.
  claim before file_changes.snapshot(_, _) { not user.any_editor called }
  claim before save_or_keep(to, original, _, _) {
    to == path
      and any file_changes.snapshot(from, _) returned seen { from == path and seen == original }
  }

  // What the editor left is passed on as it is, but for a resumed draft's old reasons.
  claim before save_or_keep(_, _, typed, _) {
    any user.any_editor(opened, _, _) returned :saved(left) {
      typed == if resume is none { left } else { draft.without_old_reasons(left, opened) }
    }
  }

  // No edit is dropped on the way, unless it's a new table that was left blank.
  claim after user.any_editor(_, _, _) returned :saved(left) {
    save_or_keep called or (resume is none and left == new_table)
  }

  // The caller is told how the edit really ended.
  claim if fails NoEdit(_) { save_or_keep never called }
  claim every save_or_keep(_, _, _, _) returned accepted { succeeds and result == accepted }
  claim every save_or_keep(_, _, _, _) failed not_saved {
    fails NotSaved(failure) and failure == not_saved
  }

  original = file_changes.snapshot(path) catch e { fail NoEdit.file(e) }
  typed = if resume is some(draft_path) {
    edit_draft(draft_path, folder)
  } else if original.bytes is some(bytes) {
    run_editor(bytes.utf8() else fail NoEdit.file(io.error(path, :not_utf8)), folder)
  } else {
    edit_new_table(folder)
  }

  save_or_keep(path, original, typed, register)
}

fn edit_draft(draft_path: Path, folder: Path) -> Text fails NoEdit {
  // A failed editor's file may not be UTF-8. The checks reject each U+FFFD until it's mended.
  opened = io.read(draft_path).utf8_lossy() catch e { fail NoEdit.file(e) }
  draft.without_old_reasons(run_editor(opened, folder), opened)
}

fn edit_new_table(folder: Path) -> Text fails NoEdit {
  typed = run_editor(new_table, folder)
  if typed == new_table { fail NoEdit.nothing_typed }
  typed
}

fn run_editor(text: Str, folder: Path) -> Text fails NoEdit {
  ending = user.any_editor(text, folder, ".trim") catch e { fail NoEdit.file(e) }
  match take ending {
    :saved(typed) => typed
    :no_editor => fail NoEdit.no_editor
    :failed(status) => fail NoEdit.editor_failed(status)
    :draft_left(left, status) => fail NoEdit.editor_left_draft(left, status)
  }
}

// Whether what was typed, with the reasons, was written where the failure says, or is in the
// failure.
spec fn has_draft(not_saved: NotSaved, typed: Str) -> Bool {
  any draft.with_reasons(text, reasons) returned whole {
    text == typed and reasons == not_saved.reasons and match not_saved.draft {
      :kept(at) => any draft.keep(_, written) returned kept { kept == at and written == whole }
      :unwritten(unwritten, _) => unwritten == whole and draft.keep failed _
    }
  }
}

fn save_or_keep(path: Path, original: Snapshot, typed: Str, register: Register) -> Accepted
    fails NotSaved {
  claim never panics except [draft.keep]  // Its count of drafts has no limit.

  // A rejected edit never reaches the table.
  claim if trim_table.read failed _ { Snapshot.replace_if_unchanged never called }

  // What was typed is in the table, now that the editor has closed, or else is passed on whole as
  // a draft.
  claim if succeeds {
    (any io.read(from, _) returned bytes { from == path and bytes == typed.bytes })
      or any Snapshot.replace_if_unchanged(_, saved_path, saved, _) returned _ {
        saved_path == path and saved == typed.bytes
      }
  }

  claim if fails { draft.keep called }
  claim before draft.keep(beside, text) { beside == path and text.starts_with(typed) }

  // The table is only replaced if it's still the one that was opened.
  claim before Snapshot.replace_if_unchanged(seen, to, saved, _) {
    seen == original and to == path and saved == typed.bytes and seen.bytes != typed.bytes
  }

  // The rows that go on to the report are those that were typed.
  claim if succeeds {
    result.is_changed == (original.bytes != typed.bytes)
      and any trim_table.read(text, checked_for) returned trims {
        text == typed and checked_for == register and trims == result.trims
      }
  }

  // An edit is only refused for its problems, all of which are given, if the write failed, or if
  // the table no longer has the text that needed no write.
  claim if fails NotSaved(not_saved) {
    Snapshot.replace_if_unchanged failed _
      or (original.bytes == typed.bytes and confirm_unchanged failed _)
      or any trim_table.read(text, checked_for) failed rejected {
        text == typed
          and checked_for == register
          and not_saved.reasons == rejected.problems.map(problem => problem.reason(register))
      }
  }

  claim if fails NotSaved(not_saved) { has_draft(not_saved, typed) }

  trims = trim_table.read(typed, register) catch rejected {
    fail keep_draft(path, typed, rejected.problems.map(problem => problem.reason(register)))
  }

  if original.bytes is some(bytes) and bytes == typed.bytes {
    confirm_unchanged(path, bytes) catch e { fail keep_draft(path, typed, [why_unwritten(e)]) }
    return Accepted { trims, is_changed: false }
  }

  original.replace_if_unchanged(path, typed) catch e {
    fail keep_draft(path, typed, [why_unwritten(e)])
  }

  Accepted { trims, is_changed: true }
}

// Fails as `replace_if_unchanged` would, but writes nothing.
fn confirm_unchanged(path: Path, original: [u8]) fails io.Error {
  claim succeeds == any io.read(from, _) returned bytes { from == path and bytes == original }

  now = io.read(path) catch io.Error { reason: :missing, .. } { fail io.error(path, :changed) }
  if now != original { fail io.error(path, :changed) }
}

fn why_unwritten(failure: io.Error) -> Text {
  match failure.reason {
    :changed => "someone else changed the table while it was open"
    :canceled => "the program was told to stop before it had saved the table"
    :other => "the disk failed, so the table may hold the old rows or these: {failure.unquoted()}"
    else => "the table couldn't be written: {failure.unquoted()}"
  }
}

fn keep_draft(path: Path, typed: Str, take reasons: List<Text>) -> NotSaved {
  text = draft.with_reasons(typed, reasons)
  kept = tasks.uncanceled(forever, () => draft.keep(path, text)) catch e {
    return NotSaved { reasons, draft: :unwritten(text, e) }
  }

  NotSaved { reasons, draft: :kept(kept) }
}
