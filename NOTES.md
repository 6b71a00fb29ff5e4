# Notes

## Rules that must always hold
1. A pipette passes exactly when both its systematic and its random error are within their limits,
   at every test volume.
2. No verdict is given before the required number of valid readings, at every test volume.
3. A weighing counts only for the volume that it was entered for, and `s` never takes a reading for
   a blank, or a blank for a reading.
4. A copy that `s` makes counts exactly as that number would if I had typed it, except that it's
   withdrawn with the weighing that it came from. A withdrawal takes only the weighing that I chose
   and its copies, and tells me of each. None of them ever enters any result, even by a later `s`.
5. Raising the evaporation correction, or any blank's loss, never lowers a computed volume.
6. No blank over its limit enters a result, so a pipette that delivers nothing always fails.
7. A certificate is saved only for a verdict that I confirmed, and it says what I was shown. No
   saved line says PASS for a pipette that failed, even if the save is cut short.
8. A piped check that had an answer refused saves no certificate.
9. A certificate is only ever added under its own kind's header, and never harms those that are
   already in the file. A file that's refused is left exactly as it was, and if it's wrong from the
   start, I hear of it before I weigh anything.

## Other rules
These are the ones that neither SPEC.md nor README.md gives.

### Answers
- An answer that's out of range, or has too many decimal places, is refused. It's never rounded, and
  a decimal comma isn't accepted.
- The water is from 0 to 40 °C, the pressure from 600 to 1100 hPa and the humidity from 0 to 100%,
  each with up to 2 decimal places. A mass is at most 100 g, with up to 4 decimal places in mg.
- A pipette's ID can't be empty, contain `,`, `;`, `"` or a control character, or start with `=`,
  `+`, `-` or `@`.
- Test volumes are compared as numbers, so `50` and `50.0` are the same one. Several spaces may
  separate them, but a tab or a comma may not. They can't be changed once they're entered.
- In a variable check, the question for a reading names its test volume, and the one for a blank
  doesn't. The instructions for weighing are given once.
- A yes-or-no question has no default. At the one about closing the series, `n` is the same as `w`.
- A weighing and its copies are announced as withdrawn in the series' order, even where a copy comes
  before its source.

### On a terminal
- The masses are listed above the menu. Typing searches only the weighings' names, as in `reading 3`
  or `r3`, and Enter picks the closest match, which is at the cursor.
- The line editor refuses a line in which a byte that isn't UTF-8 was typed, even if you then erased
  the line.
- If standard output isn't the terminal, the questions after the report are plain lines. Each waits
  0.2 s, to come below a report that's passed on by `tee`. A slower one can appear after the question.

### Results
- No reading or blank is dropped as an outlier. Volumes that are all 0 have a random error of 0.
- The errors are shown rounded away from zero, so one that looks within its limit is. An error
  exactly at its limit passes.
- The report and the certificate count each series' withdrawals, of readings and blanks together.

### The file
- A certificate's time is when the verdict was confirmed, in UTC.
- If the file's name is a link, its folder is the one that the link leads to. A name that ends in `/`
  counts as a folder.
- A stream such as `/dev/stdout` gets the header with each certificate. If it's redirected to a file,
  that's checked like any other.
- A crash during a save can leave part of a line, which isn't repaired. In a new file that may be
  the header, and the file is then refused until it's emptied or removed.
- Only a line whose 16th column is PASS or FAIL is a certificate. For a variable check that's the
  20th column, and the certificate is whole only if it has a line for each `test` up to `tests`.
