# Notes

## Open questions about the spec
- **What are the register's width and largest step?** The spec gives neither. A guess could let a
  bad table through, so both are required options. They aren't kept in the table, where an edit
  could loosen them.
- **How does the shop's signed field hold a negative code?** We take it to be two's complement. If
  it's sign and magnitude, the bits shown and read for negative codes are wrong, and so is the
  lowest code allowed.
- **What is "toward the larger error"?** We round away from zero, so a drift is never understated.
  The other reading, toward the row with the larger error, understates it where the sign changes.
- **What is the drift at a temperature beyond the table's ends?** The spec only interpolates, so we
  say that it's unknown, and that the day's worst may be larger than the one reported.

## Rules that must always hold
1. Every saved trim code fits the register.
2. A code that's turned into the register's bits and back is the same code.
3. In a saved table, the codes of neighboring rows never differ by more than the largest step.
4. A rejected edit leaves my table as it was, byte for byte.
5. Nothing that I typed is lost: an edit that isn't saved is kept as a draft, with the reasons.
6. The drift between two rows comes from those two rows alone, and is never understated.
7. No reading of the day drifts more than the one that's reported as the worst.
