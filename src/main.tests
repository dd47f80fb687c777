// These tests run the real main on a simulated machine.
import sim
import tasks
import unix
import server/scenarios { CommandResult, read_file, run_command, write_file }

const original = "# part 7\r\n0 -3 -200\r\n40  0  200"
const edited = "0 -3 -100\n40 1 60\n"
const too_steep = "0 -3 -100\n40 2 60\n"
const step_reason = "line 2: the step from code -3 to 2 is more than the largest allowed, 4"

// Stands in for the shell that runs the editor. It copies what it's given to the file `opened`, and
// replaces that with the file that TYPES names, if any. LINGERS keeps it open for a minute, and
// QUITS makes it fail.
fn fake_editor(_program: Str) -> u8 {
  play_editor() catch _ { return 99 }
  if Env.get("QUITS") is none { 0 } else { 1 }
}

fn play_editor() {
  file = Env.get("APP_FILE") else panic("user.any_editor gives its shell the file in APP_FILE")
  io.save("opened", io.read("{file}"))
  if Env.get("TYPES") is some(typed) { io.save("{file}", io.read("{typed}")) }
  if Env.get("LINGERS") is not none { _ = tasks.sleep(1m) }
}

fn with_tool(scene: fn()) {
  scenarios.run(
    main,
    autostart: false,
    settings: ["EDITOR=fake"],
    files: [
      ("part", original),
      ("day", "05:30 1\n14:00 30\n"),
      ("edited", edited),
      ("too_steep", too_steep),
    ],
    other_programs: fake_editor,
    scene,
  )
}

fn command(variables: Str, operands: Str = "part day") -> Text {
  "{variables} {operands} --bits 8 --max-step 4"
}

test "a good edit is saved as typed, and the day is reported" with scenarios {
  with_tool(() => {
    expect run_command(command("TYPES=edited")) == CommandResult {
      stdout: """
        worst drift: -96 ppb in hour 5 (05:30:00, 1 °C)
          between 0 °C: code -3 (0b11111101), -100 ppb
              and 40 °C: code 1 (0b00000001), +60 ppb

        """,
      stderr: "trim: part: saved, 2 rows\n",
    }

    expect read_file("opened") == original
    expect read_file("part") == edited
    expect read_file("part.draft-1") is none
  })
}

const sample_table: [u8] = embed "../samples/part.trim"
const sample_day: [u8] = embed "../samples/day.log"

test "the samples give the report that README shows" with scenarios {
  with_tool(() => {
    write_file("part", sample_table)
    write_file("day", sample_day)
    expect run_command(command("")) == CommandResult {
      stdout: """
        worst drift: -196 ppb in hour 14 (14:30:00, 41.5 °C)
          between 40 °C: code -2 (0b11111110), -260 ppb
              and 55 °C: code -6 (0b11111010), +380 ppb

        """,
      stderr: "trim: part: unchanged, 6 rows\n",
    }
  })
}

test "a table that's left alone is still checked and reported" with scenarios {
  with_tool(() => {
    result = run_command(command(""))
    expect (result.exit_code, result.stderr) == (0, "trim: part: unchanged, 2 rows\n")
    expect result.stdout.starts_with("worst drift: -190 ppb in hour 5")
    expect run_command("part day --bits 2 --max-step 4").exit_code == 1
  })
}

test "a rejected edit leaves the table alone, and is kept with its reasons" with scenarios {
  with_tool(() => {
    expect run_command(command("TYPES=too_steep")) == CommandResult {
      exit_code: 1,
      stderr: """
        trim: part: your edit wasn't saved
          {step_reason}
        trim: your draft is in ./part.draft-1, which --resume will open

        """,
    }

    expect read_file("part") == original
    expect read_file("part.draft-1") == "{too_steep}# NOT SAVED: {step_reason}\n"
  })
}

test "every reason is shown, and is in the draft" with scenarios {
  with_tool(() => {
    var typed = "", shown = "", notes = ""
    for line in 1..=50 {
      reason = "line {line}: code 200 doesn't fit 8 bits, which hold -128 to 127\n"
      typed.add("{line} 200 0\n")
      shown.add("  {reason}")
      notes.add("# NOT SAVED: {reason}")
    }

    write_file("typed", typed)
    expect run_command(command("TYPES=typed")).stderr.contains("wasn't saved\n{shown}trim: ")
    expect read_file("part.draft-1") == typed + notes
  })
}

test "a draft can be resumed, rejected again, and mended" with scenarios {
  with_tool(() => {
    first_draft = "{too_steep}# NOT SAVED: {step_reason}\n"
    expect run_command(command("TYPES=too_steep")).exit_code == 1

    write_file("typed", "{first_draft}50 1\n")
    expect run_command(command("TYPES=typed", "part day --resume part.draft-1")).exit_code == 1
    expect read_file("opened") == first_draft
    second_draft = read_file("part.draft-2") else panic("there's no second draft")
    expect second_draft.lines()[2..] == [
      "50 1",
      "# NOT SAVED: {step_reason}",
      "# NOT SAVED: line 3: expected a temperature, a code and an error, but found 2 fields",
    ]

    expect read_file("part") == original

    write_file("typed", second_draft.replace("40 2 60\n50 1\n", "40 1 60\n"))
    expect run_command(command("TYPES=typed", "part day --resume part.draft-2")).exit_code == 0
    expect read_file("part") == edited
    expect read_file("part.draft-1") == first_draft
    expect read_file("part.draft-2") == second_draft
  })
}

test "a reason that the technician has made their own outlasts another rejection" with scenarios {
  with_tool(() => {
    note = "# NOT SAVED: {step_reason}, so Ann will measure it again\n"
    expect run_command(command("TYPES=too_steep")).exit_code == 1

    write_file("typed", "{too_steep}{note}")
    expect run_command(command("TYPES=typed", "part day --resume part.draft-1")).exit_code == 1

    second_draft = read_file("part.draft-2") else panic("there's no second draft")
    write_file("typed", second_draft.replace(too_steep, edited))
    expect run_command(command("TYPES=typed", "part day --resume part.draft-2")).exit_code == 0
    expect read_file("part") is some(saved) and saved.trim_end() == "{edited}{note}".trim_end()
  })
}

// What a tidy-minded change might smooth over: a byte-order mark, tabs, both line endings, blank
// lines, spare spaces, control characters, an accent in two forms, and no last newline.
const untidy =
  "\u{feff}#\tPart 7 \r\n\r\n\n  0\t-3   -100\t\r\n# \u{0}\u{1b} é e\u{301}\n+40.0 0b00000001 60 "

type Start = saved_table | new_table | resumed_draft

test "the editor's text reaches the table or the draft byte for byte" with scenarios {
  with_tool(() => {
    start = each(Start.all)
    is_good = each(true, false)
    ending = each("", "\n", "\r\n\r\n")
    typed = if is_good { "{untidy}{ending}" } else { "{untidy}\n50\t6\t0{ending}" }
    old_reason = if start == :resumed_draft { "# NOT SAVED: old\r\n" } else { "" }
    write_file("old_draft", "{untidy}\n{old_reason}")
    write_file("typed", typed.replace_first("\n", "\n{old_reason}"))
    if start == :new_table { scenarios.remove_file("part") }
    before = read_file("part")

    operands = if start == :resumed_draft { "part day --resume old_draft" } else { "part day" }
    expect run_command(command("TYPES=typed", operands)).exit_code == if is_good { 0 } else { 1 }
    if start == :resumed_draft { expect read_file("opened") == read_file("old_draft") }
    if is_good {
      expect read_file("part") == typed
      expect run_command(command("")).stderr == "trim: part: unchanged, 2 rows\n"
      expect read_file("opened") == typed
    } else {
      line_end = if ending.is_empty() { "\n" } else { "" }
      reason = "line 7: the step from code 1 to 6 is more than the largest allowed, 4"
      expect read_file("part.draft-1") == "{typed}{line_end}# NOT SAVED: {reason}\n"
      expect read_file("part") == before
    }
  })
}

test "an edit that only changes spacing or line endings is saved" with scenarios {
  with_tool(() => {
    typed = each("{original}\n", original.replace("\r", ""), original.replace("  ", "\t"))
    write_file("typed", typed)
    expect run_command(command("TYPES=typed")).stderr == "trim: part: saved, 2 rows\n"
    expect read_file("part") == typed
  })
}

test "a comment that wasn't saved as UTF-8 is rejected, and not quietly changed" with scenarios {
  with_tool(() => {
    write_file("latin1", concat(["# at 25 ", [0xb0], "C\n", edited]))
    result = run_command(command("TYPES=latin1"))
    expect result.exit_code == 1 and result.stderr.contains("line 1: a character was damaged")
    expect read_file("part") == original
  })
}

test "a row or a reading after a comment and a lone CR isn't skipped" with scenarios {
  with_tool(() => {
    write_file("typed", "0 0 0\n40 0 1  # warm\r50 999 0\n")
    expect run_command(command("TYPES=typed")).exit_code == 1
    expect read_file("part") == original

    write_file("day", "05:30 20  # door open\r14:00 40\r")
    result = run_command(command(""))
    expect (result.exit_code, result.stdout) == (3, "")
  })
}

test "a new table is made only if rows are typed" with scenarios {
  with_tool(() => {
    expect run_command(command("", "new day"))
      == CommandResult { exit_code: 2, stderr: "trim: no rows were typed, so no table was made\n" }
    expect run_command(command("TYPES=too_steep", "new day")).exit_code == 1
    expect read_file("new") is none
    expect run_command(command("TYPES=edited", "new day")).exit_code == 0
    expect read_file("new") == edited
  })
}

test "an editor that fails saves nothing, and what it wrote is kept" with scenarios {
  with_tool(() => {
    message = "trim: the editor exited with 1, so nothing was saved"
    expect run_command(command("QUITS=1")) == CommandResult { exit_code: 2, stderr: "{message}\n" }

    result = run_command(command("QUITS=1 TYPES=edited"))
    expect result.exit_code == 2
    left =
      result.stderr.strip_prefix("{message}\ntrim: your draft is in ") else panic("{result.stderr}")
    expect read_file(left.cut(',').0) == edited
    expect read_file("part") == original
  })
}

test "a failed editor's file can be resumed, even if it isn't UTF-8" with scenarios {
  with_tool(() => {
    latin1 = concat(["# at 25 ", [0xb0], "C\n", edited])
    write_file("latin1", latin1)
    said = run_command(command("QUITS=1 TYPES=latin1")).stderr
    (_, some(rest)) = said.cut_text("your draft is in ") else panic("{said}")
    left = rest.cut(',').0

    unmended = run_command(command("", "part day --resume {left}"))
    expect unmended.exit_code == 1 and unmended.stderr.contains("line 1: a character was damaged")
    expect read_file("opened") == "# at 25 \u{fffd}C\n{edited}"
    expect read_file("part") == original

    expect run_command(command("TYPES=edited", "part day --resume {left}")).exit_code == 0
    expect scenarios.read_file_bytes(left) == latin1
  })
}

test "the editor isn't opened if the run can't work" with scenarios {
  with_tool(() => {
    write_file("binary", [0xff, 0xfe])
    expect run_command(command("EDITOR="))
      == CommandResult { exit_code: 2, stderr: "trim: set VISUAL or EDITOR to your editor\n" }
    expect run_command(command("", "binary day")).exit_code == 2
    expect run_command(command("", "no_folder/part day")).exit_code == 2
    expect run_command(command("", "part day --resume missing")).exit_code == 2
    expect run_command("part day --bits 33 --max-step 4").exit_code == 2
    expect run_command("part day --bits 8").exit_code == 2
    expect read_file("opened") is none
  })
}

test "a day that can't be reported in full doesn't undo the save" with scenarios {
  with_tool(() => {
    expect run_command(command("TYPES=edited", "part missing")) == CommandResult {
      exit_code: 3,
      stderr: "trim: part: saved, 2 rows\ntrim: missing: no such file or folder\n",
    }

    expect read_file("part") == edited

    write_file("day", "05:30 1\n25:00 30\n")
    damaged = run_command(command(""))
    expect damaged.exit_code == 3 and damaged.stderr.contains("day: line 2: the time")

    write_file("day", "05:30 1\n14:00 41\n")
    partial = run_command(command(""))
    expect partial.exit_code == 3 and partial.stdout.contains("unknown drift: 1 of 2")
  })
}

// Returns once the editor holds what TYPES names, and has yet to close.
fn start_editing(variables: Str) -> scenarios.HostProcess {
  process = scenarios.start_command(command("LINGERS=1 {variables}"))
  scenarios.wait(10s)
  process
}

test "of two technicians editing at once, the slower gets a draft" with scenarios {
  with_tool(() => {
    write_file("other", "0 0 1\n40 0 1\n")
    slower = start_editing("TYPES=edited")
    expect run_command(command("TYPES=other")).exit_code == 0
    expect slower.wait_for_exit(2m) == 1
    expect read_file("part") == "0 0 1\n40 0 1\n"
    expect read_file("part.draft-1")
      == "{edited}# NOT SAVED: someone else changed the table while it was open\n"
  })
}

test "a table that's changed while it's open isn't reported as unchanged" with scenarios {
  with_tool(() => {
    process = start_editing("")
    is_removed = each(false, true)
    if is_removed { scenarios.remove_file("part") } else { write_file("part", too_steep) }
    theirs = read_file("part")
    expect (process.wait_for_exit(2m), process.stdout()) == (some(1), "")
    expect read_file("part") == theirs
    expect read_file("part.draft-1")
      == "{original}\n# NOT SAVED: someone else changed the table while it was open\n"
  })
}

test "a table that's removed or made during the edit is left that way" with scenarios {
  with_tool(() => {
    is_made = each(true, false)
    if is_made { scenarios.remove_file("part") }
    process = start_editing("TYPES=edited")
    if is_made { write_file("part", original) } else { scenarios.remove_file("part") }
    theirs = read_file("part")
    expect process.wait_for_exit(2m) == 1
    expect read_file("part") == theirs
    expect read_file("part.draft-1")
      == "{edited}# NOT SAVED: someone else changed the table while it was open\n"
  })
}

test "however two runs interleave, each edit is saved or kept" with scenarios {
  set_time_limit(120s)
  with_tool(() => {
    (first, second) = each((edited, "0 0 1\n40 0 1\n"), (too_steep, "0 999 0\n"))
    write_file("first", first)
    write_file("second", second)
    operation = each(1..=90)
    pause = each(5s, 1m)
    (paused, other) = sim.pause_at_file_operation(
      operation,
      pause,
      () => run_command(command("TYPES=first")),
      _ => run_command(command("TYPES=second")),
    )

    if operation == 90 { expect other is none }  // So no operation was left out.
    meanwhile = other else return
    drafts = ["part.draft-1", "part.draft-2"].filter_map(name => read_file(name))
    for (result, typed) in [(paused, first), (meanwhile, second)] {
      // A rename times out after 30 s, so only the long pause may force a draft to be printed.
      is_printed = pause == 1m and result.stdout.starts_with(typed)
      expect (result.exit_code == 1) == (is_printed or drafts.any(text => text.starts_with(typed)))
      expect result.exit_code is 0 | 1
    }

    match (paused.exit_code, meanwhile.exit_code) {
      (0, 0) => expect read_file("part") == first or read_file("part") == second
      (0, _) => expect read_file("part") == first
      (_, 0) => expect read_file("part") == second
      else => expect first == too_steep and read_file("part") == original
    }
  })
}

// Whether the table, a draft or the editor's own file begins with this text.
fn is_on_disk(typed: Str) -> Bool {
  var is_found = false
  scenarios.main_host().edit_disk(disk => {
    is_found = disk.files.any((name, bytes) => {
      (name.contains("part") or name.ends_with(".trim"))
        and not name.ends_with("~")
        and bytes.starts_with(typed)
    })
  })

  is_found
}

test "whenever it's told to stop, what the editor wrote can still be found" with scenarios {
  set_time_limit(120s)
  with_tool(() => {
    (name, typed) = each(("edited", edited), ("too_steep", too_steep))
    signal = each(unix.SignalKind.int, :term, :hup, :quit)
    operation = each(1..=90)
    process = start_editing("TYPES={name}")
    (exit_code, signaled) = sim.pause_at_file_operation(
      operation,
      5s,
      () => process.wait_for_exit(5m),
      _ => process.signal(signal),
    )

    if operation == 90 { expect signaled is none }  // So no operation was left out.
    expect exit_code is not none
    expect is_on_disk(typed)
    if typed == too_steep { expect read_file("part") == original }
    if process.stderr().contains("wasn't saved") and not process.stderr().contains("may hold") {
      expect read_file("part") == original
    }
  })
}

test "a run that's told to stop closes the editor, and names its file" with scenarios {
  with_tool(() => {
    process = start_editing("TYPES=edited")
    process.signal(:term)
    expect process.wait_for_exit(10s) == 143
    message = "trim: the editor was stopped, so nothing was saved\ntrim: your draft is in "
    left = process.stderr().strip_prefix(message) else panic("{process.stderr()}")
    expect read_file(left.cut(',').0) == edited
    expect read_file("part") == original
  })
}

test "a run that's told to stop still prints a draft that it can't write" with scenarios {
  with_tool(() => {
    process = start_editing("TYPES=too_steep")

    // An early signal leaves the edit in the editor's file, and nothing is written.
    scenarios.set_disk_fault(:full, optional: true)
    _ = sim.pause_at_file_operation(
      each(1..=12),
      5s,
      () => process.wait_for_exit(5m),
      _ => process.signal(:term),
    )

    expect is_on_disk(too_steep) or process.stdout() == "{too_steep}# NOT SAVED: {step_reason}\n"
  })
}

test "if the disk fills up, the table is unchanged and the draft is printed" with scenarios {
  with_tool(() => {
    (name, typed, reason) = each(
      ("edited", edited, "the table couldn't be written: part: the disk is full"),
      ("too_steep", too_steep, step_reason),
    )

    process = start_editing("TYPES={name}")
    scenarios.set_disk_fault(:full)
    expect process.wait_for_exit(2m) == 1
    expect process.stdout() == "{typed}# NOT SAVED: {reason}\n"
    expect read_file("part") == original
  })
}

test "a draft that can't be written or printed goes to standard error" with scenarios {
  with_tool(() => {
    process = scenarios.start_command(command("LINGERS=1 TYPES=too_steep"), has_piped_output: true)
    scenarios.wait(10s)
    process.close_output()
    scenarios.set_disk_fault(:full)
    expect process.wait_for_exit(2m) == 1
    expect process.stderr().contains("{too_steep}# NOT SAVED: {step_reason}\n")
  })
}

test "a report that nobody gets isn't a success, and doesn't undo the save" with scenarios {
  with_tool(() => {
    process = scenarios.start_command(command("LINGERS=1 TYPES=edited"), has_piped_output: true)
    process.close_output()
    expect process.wait_for_exit(2m) == 3
    expect process.stderr().contains("the report was lost")
    expect read_file("part") == edited
  })
}

test "whatever fails, the table is the old one or the new one" with scenarios {
  with_tool(() => {
    scenarios.check_all_or_nothing(command("TYPES=edited"), reads: [command("")], ignored_files: [
      "opened",
    ])
  })
}

test "whatever fails, a rejected edit leaves the table alone" with scenarios {
  with_tool(() => {
    _ = simulate(() => run_command(command("TYPES=too_steep")))
    expect read_file("part") == original
  })
}

test "whatever fails, a draft is whole, and one that's named outlasts a power cut" with scenarios {
  with_tool(() => {
    (name, typed) = each(("edited", edited), ("too_steep", too_steep))
    result = simulate(() => run_command(command("TYPES={name}")))
    if result.exit_code != 1 { return }
    scenarios.power_loss()
    on_disk = read_file("part.draft-1")
    if result.stderr.contains("your draft is in") { expect on_disk is not none }

    // Standard output and standard error may fail too, which leaves nowhere for a draft to go. The
    // tests of a full disk show that each of them is tried.
    if on_disk is none and result.stdout.is_empty() { return }
    kept = on_disk else result.stdout
    expect kept.starts_with("{typed}# NOT SAVED: ") and kept.lines().size == 3
  })
}
