# Reviews

## 2027-01-07, at 000f89d

One bug, in how the report is displayed. I found no wrong figure or verdict, no panic and no harm to
a saved certificate.

### What I tried
- 3,000 generated checks of both kinds, with repeats and withdrawals, against a model in exact
  fractions. They covered each edge of the table of limits and of the conditions. Every volume,
  saved figure, verdict and exit code agreed. So did means at a limit and 0.0001 µL past it.
- The largest check, 5 × 100 readings with each withdrawn and repeated, which takes 0.1 s.
- Odd numbers and IDs, CRLF, two checks in one pipe, and the program piped into itself.
- On a real terminal: typing ahead, pasting, Esc, Ctrl-C, Ctrl-D, a 30 × 5 window, `TERM=dumb`,
  searching the menu among 10 and 100 readings, and redirected output.
- Files: links, a link loop, devices, a named pipe, CRLF, no last line end, a file that's moved or
  replaced during a check, and a save that runs out of room and is tried again.

### Bug: the report is often scrambled when it's piped to `tee`
**Input.** On an 80-column terminal, run `tmp/main --readings 4 | tee report.txt` to keep a copy of
the report. Type these, each with Enter: `P-17 100 21.5 1013 50 99.6 -0.02 99.8 -0.02 99.7 -0.02 99.9 y`.

**The right answer.** The screen shows the report as README.md does, and then the question about the
verdict. README.md sends the report to standard output, so piping it is ordinary use, and it asks
the technician to read the report and check its blanks before confirming.

**What it did.** In 31 of 50 runs (in tmux), each line began where the one before it ended. The
columns were lost, and numbers were split at the screen's edge:

```
                                                           Reading  Mass (mg)  V
olume (µL)  Blank (mg)
                            1    99.6000      99.9357     -0.0200
                                                                       2    99.8
000     100.1363     -0.0200
```

The other runs were right. The report that goes into the pipe is the same as ever, so only the screen
suffers. With `2>&1 | tee report.txt`, which I ran once, the screen was right.

### For the owner to decide
README.md or NOTES.md names each of these, so I don't count them as bugs. But each can hurt. The
answers are for `--readings 4`, one on each line, after `P-17 100 21.5 1013 50` unless others are given.

1. **A withdrawn slip lives on in the copies that `s` made.** `98.6 -0.9 s s w b1 -0.09 s s s y y`
   corrects blank 1 to -0.09, but blank 2 stays -0.9, and the pipette is certified PASS (-0.727%).
   With -0.09 throughout it's a FAIL (-0.998%). Enter `s` in place of the -0.09, and the withdrawn
   -0.9 comes back from its copy. Should a withdrawal point out the copies, or take them too?
2. **`s` after a withdrawal takes an older mass.** `99.7 -0.02 s s s s 90 w r4 s y y` puts 99.7 in
   place of the 90, and passes. It does say `Taken as 99.7 mg.` This is NOTES.md's first question.
3. **Repeated readings can hide a random error.** `99.7 -0.02 s s s s s y y` is certified with a CV
   of 0.000% from one typed reading, and the certificate doesn't show it. The ticket asks for that.
4. **A slip in a blank can pass a pipette that's far off at a small volume.** With `--variable`, take
   `P-17 1`, the test volumes `1 0.1`, `21.5 1013 50` and `1 -0.005 s s s s s y`. Then
   `0.03 -0.005 s s s s s y y` fails (-64.9%), but with -0.05 for -0.005 it passes (-19.7%). The
   0.05 mg that any blank may lose is half of that test volume. Should it be smaller there?
5. **A file that changes during a check isn't checked again.** I replaced it with another CSV after
   the check had begun, and the certificate went under that file's columns, with exit code 0. And if
   both kinds of check start on one new file, the second saves under the first's header. There a
   variable check's FAIL is in column 20, and the `verdict` column has its `systematic_limit_percent`.
6. **A file that can never be saved to is only noticed after the weighing.** A named pipe passes the
   first check, and then the save is refused, even while it has a reader. The line is shown, but no
   other file can be chosen. NOTES.md says that a file isn't checked for being writable either.
7. **An empty delivery can be refused.** The tared balance then shows just the evaporation, such as
   `-0.02`, which isn't accepted as a reading. A piped check stops with no FAIL on record, and the
   hint doesn't say to enter 0.
8. **The limits haven't been compared with ISO 8655-2.** I had no copy of it either.

## 2027-01-07, a second review, at 06f67fe

One small bug, on a terminal that doesn't send UTF-8. I found no panic and no harm to a saved
certificate. The program hasn't changed since the review above, so its bug and its gaps stand, and I
didn't repeat its comparison with a model.

### What I tried
- The command line: about 40 odd options, file names and redirections, with closed and full streams.
- Saves in which the sync, the lock or the cutting back fails, or a signal arrives (by
  `strace -e inject`). While a save waits for the lock: Ctrl-C, typing ahead and replacing the file.
- Terminals: Ctrl-Z and `fg`, signals, a lost terminal, resizing in the menu, sizes of 0 × 0 and
  1 × 1, no `TERM`, keypad codes, CRLF for Enter, and Latin-1, Chinese and emoji in an ID.
- The menu: 21 answers such as `n`, `2` and a mass, and withdrawing the same weighing twice.
- Piped checks of both kinds with each line in turn dropped, doubled or swapped with the next. None
  passed with changed figures. Also a byte order mark, UTF-16, exponents and invisible characters.
- Certificate files with a quoted header, an extra column, or stray bytes at the end.

### Bug: at a terminal, a line that isn't UTF-8 is accepted, and another ID is certified
**Input.** Run `tmp/main --readings 4` on a terminal that sends Latin-1, and type the ID `P-Ä1`. In
tmux, `send-keys -H 50 2d c4 31 0d` sends those bytes and Enter. Then type these, each with Enter:
`100 21.5 1013 50 99.6 -0.02 99.8 -0.02 99.7 -0.02 99.9 y y`.

**The right answer.** The ID is refused and asked for again. NOTES.md says that a line that isn't
UTF-8 is a refused answer. With `TERM=dumb`, the same bytes do get `That isn't UTF-8 text.`

**What it did.** It dropped the `Ä` with no hint, saved a PASS for `P-1`, which may be another
pipette, and exited with 0. The screen and the report show `P-1` too, so a careful reader can catch
it. Likewise `Müller-10µL` was taken as `Mller-10L`, and the reading `99·6` as 996. When the ID was
pasted, it was saved as `P-�1`, with U+FFFD. IDs that were typed in UTF-8 were saved exactly.

### For the owner to decide
These follow on from the eight above. I don't count them as bugs, but each can hurt.

9. **A slip in the conditions can't be corrected, and can pass a failing pipette.** With
   `--readings 4`, `P-17 100 20 1013 35 98.8 -0.02 s s s s s y y` fails (-0.899%). With the
   temperature and the humidity swapped, `35 1013 20`, it passes (-0.487%). The report's heading
   shows them, but the only cure is to decline and enter every weighing again.
10. **A save that's reported as failed can be in the file.** That takes a disk on which both the
    write and its undoing fail. I made one with
    `strace -f -e inject=fsync:error=EIO:when=1 -e inject=ftruncate:error=EROFS`. After `n` at
    `Try again?`, the program said `stopped without saving a certificate` and exited with 3, but the
    whole PASS line was in the file. After `y`, it was there twice. Should it say to check the file?
11. **The menu's closest match can be another weighing.** At a terminal, with ten readings entered,
    `w r1 w r1` withdraws Reading 1 and then Reading 10, since Reading 1 has left the menu. And `n`,
    meant as "none", withdraws Blank 1. Each is announced with its mass, which can be typed again,
    but the certificate counts the withdrawal. Should only an exact name or code be taken?
12. **Rounding can pass a pipette that's just over its limit,** as README.md warns. With
    `--readings 4`, `P-17 1 20 1013 50 0.9722 0 s s s s s y y` is certified at -2.500%, against
    ±2.5%. Before the volumes are rounded, it's -2.503%.
