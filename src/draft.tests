import system { FakeDisk }

expect with_reasons(each("0 9\n", "0 9"), ["a", "b"]) == "0 9\n# NOT SAVED: a\n# NOT SAVED: b\n"
expect with_reasons("", ["a"]) == "# NOT SAVED: a\n"

test "each draft gets a name of its own" with Fs, Disk, FileInfo, FileControl = FakeDisk.new() {
  expect keep("part", "first").display() == "./part.draft-1"
  expect keep("part", "second").display() == "./part.draft-2"
  expect io.read_text("part.draft-1") == "first"
  expect io.read_text("part.draft-2") == "second"
}
