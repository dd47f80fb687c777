# Notes

## Open questions about the spec
- **What are the register's width and largest step?** The spec gives neither. A guess could let a
  bad table through, so both are required options. They aren't kept in the table, where an edit
  could loosen them.
- **How does the shop's signed field hold a negative code?** We take it to be two's complement. If
  it's sign and magnitude, the bits shown and read for negative codes are wrong, and so is the
  lowest code allowed.
- **What is "toward the larger error"?** We round away from zero, so a drift is never understated.
  The other reading, toward the row with the larger error, understates it where the sign changes.
- **What is the drift at a temperature beyond the table's ends?** The spec only interpolates, so we
  say that it's unknown, and that the day's worst may be larger than the one reported.
- **May a resumed draft replace a table that has changed since the draft was made?** It does, without
  a warning, and the other person's rows are gone. To refuse, a draft would have to record which
  table it came from.
- **Does "nothing typed is lost" cover bytes that aren't UTF-8, and a power cut just after the editor
  closes?** We take it not to. Stet's `user` library replaces such bytes and removes the editor's
  file before the program sees the text. To keep both, the program would have to run the editor
  itself.
- **Is the worst hour chosen before or after rounding?** After. So of 1.005 ppb at 01:00 and 2 ppb at
  14:00, both count as 2, and hour 1 is reported. The drift that's reported is the same either way.

## Rules that must always hold
1. Every saved trim code fits the register.
2. A code that's turned into the register's bits and back is the same code.
3. In a saved table, the codes of neighboring rows never differ by more than the largest step.
4. A rejected edit leaves my table as it was, byte for byte.
5. Nothing that I typed is lost: an edit that isn't saved is kept as a draft, with the reasons.
6. The drift between two rows comes from those two rows alone, and is never understated.
7. No reading of the day drifts more than the one that's reported as the worst.

## Other rules
- The register is from 1 to 32 bits wide. A step is the plain difference of two codes, and doesn't
  wrap around the register.
- A table needs at least one row, and no two rows may share a temperature. A temperature can't be
  below absolute zero.
- A line ends at LF or CR LF. One with any other line break inside it, such as a CR alone or U+2028,
  is refused, in the table and in the day, since an editor may show it as two lines.
- A table is saved exactly as typed, comments and all. One that wasn't changed is checked, but isn't
  written.
- The worst drift is the one furthest from zero, fast or slow. Only recorded temperatures count, and
  not those that the crystal passed through between readings.
- A time may have a fraction of a second, and a temperature may have an exponent, as in 2.5e1.
- A day with a bad line, or with no readings, gets no report. The first bad line is named.
- Each draft takes the first free name of TABLE.draft-1, TABLE.draft-2 and so on. The program never
  changes or removes one, even after it has been resumed and saved. It gets a new file's usual
  permissions, and not the table's.
- A draft's reasons are the `# NOT SAVED:` lines at its very end. If the last line that was typed
  starts that way too, a blank line is put after it, and stays. Resuming drops the reasons, and any
  exact copy of one, unless they were edited in that visit. So a reason that's edited in the draft's
  own file, outside the program, is still dropped.
- If someone else changes the table while the editor is open, theirs stays, and the edit becomes a
  draft. That's so even if nothing was edited, and then there's no report either.
- If a draft can't be written, it's printed on standard output. If that fails too, it goes to
  standard error, with its control characters escaped.
- If the editor exits with an error, or the program is stopped or killed while it's open, nothing is
  saved. What the editor wrote stays in its own file in the table's folder, which `--resume` opens.
- A save waits for any other run that's saving the same table. Ctrl-C, a closed terminal or a plain
  `kill` turns an edit that hasn't been saved yet into a draft, and then ends the program by that
  signal. A second Ctrl-C ends it at once, and it gets a minute at most.
- A table that isn't UTF-8 isn't opened. An edit that isn't is rejected, and its draft has U+FFFD in
  place of the bad bytes. A failed editor's file keeps them, and is resumed with U+FFFD for them.
