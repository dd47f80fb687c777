import system { FakeDisk }

expect with_reasons(each("0 9\n", "0 9"), ["a", "b"]) == "0 9\n# NOT SAVED: a\n# NOT SAVED: b\n"
expect with_reasons("", ["a"]) == "# NOT SAVED: a\n"
expect with_reasons("# NOT SAVED: mine", ["a"]) == "# NOT SAVED: mine\n\n# NOT SAVED: a\n"

test "only the reasons that a draft was opened with are removed" {
  opened = "0 9\n# NOT SAVED: a\n# NOT SAVED: b\n"
  expect without_old_reasons(opened, opened) == "0 9\n"
  expect without_old_reasons("0 9\r\n# NOT SAVED: a\r\n", opened) == "0 9\r\n"
  expect without_old_reasons("# NOT SAVED: a\n# NOT SAVED: b, ask Ann\n0 9", opened)
    == "# NOT SAVED: b, ask Ann\n0 9"
}

test "the line before a last reason keeps its ending, if the reason has none" {
  row = each("0 9\n", "0 9\r\n")
  expect without_old_reasons("{row}# NOT SAVED: a", "0 9\n# NOT SAVED: a\n") == row
}

test "a draft without its reasons is what was typed" (text: Text) {
  typed = "{text}\n"
  if typed.contains(reason_mark) { return }
  opened = with_reasons(typed, ["a", "b"])
  expect without_old_reasons(opened, opened) == typed
}

test "each draft gets a name of its own" with Fs, Disk, FileInfo, FileControl = FakeDisk.new() {
  expect keep("part", "first").display() == "./part.draft-1"
  expect keep("part", "second").display() == "./part.draft-2"
  expect io.read_text("part.draft-1") == "first"
  expect io.read_text("part.draft-2") == "second"
}

test "a draft takes the first free name" with Fs, Disk, FileInfo, FileControl = FakeDisk.new() {
  for number in 1..=120 {
    expect keep("part", "{number}").display() == "./part.draft-{number}"
  }

  io.remove("part.draft-7")
  expect keep("part", "again").display() == "./part.draft-7"
}

data TypedLine { is_marked: Bool, is_blank: Bool, is_cr_lf: Bool }

// Whatever it looks like, a line that was typed is no reason.
test "resuming keeps every line that was typed, and no reason" (lines: List<TypedLine>) {
  var typed = each("", "\u{feff}")
  for index, line in lines {
    if line.is_marked { typed.add(reason_mark) }
    if not line.is_blank { typed.add("note {index}") }
    typed.add(if line.is_cr_lf { "\r\n" } else { "\n" })
  }

  if each(false, true) { typed = copy typed.trim_suffix("\n") }
  var resumed = copy typed
  for round in 1..=3 {
    opened = with_reasons(resumed, ["a {round}", "b"])
    resumed = without_old_reasons(opened, opened)
    expect resumed.starts_with(typed)
    expect resumed.strip_prefix(typed) is some("" | "\n" | "\n\n")
  }
}
