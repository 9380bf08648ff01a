# Reviews

## 2027-01-09, at 614b20d
**No bug found.**

### What was tried
- The 24 given cases, and 6,000 random parts against a new, separate model. It compared dates,
  causes, warnings and plan rows, with shuffled stays, times in mixed forms, one-minute stays and
  half-lives from 15 minutes to 6 days. Nothing differed.
- Wrong times, dates, numbers and options, the ends of the calendar, and the largest and smallest
  rates, half-lives and limits.
- Files as spreadsheets save them: a byte-order mark, CR LF, quoted cells, blank rows and columns,
  repeated columns and headers, other encodings, and control characters in names.
- Links, a pipe or a folder in place of a table, a file cut short, a full disk and a missing
  main.foreign.
- One part with two million stays (1.4 s), and a ten-year plan for one with 3,000 (1.6 s).

### For the owner to decide
These follow README.md, NOTES.md or the CSV format, but could hurt a user. The first four give a
date that's too early, with no warning.

1. **Should a cell that runs over several lines be refused?** Ditto marks typed by hand can hide a
   row. Give the example's rates.csv a `source` column, with a lone `"` in it for Co-58 and for Co-57.
   CSV reads the Co-57 row as part of one quoted cell, so that isotope isn't counted. The flown can
   is ready on 2027-07-08 and "329 days spare", where it should be 2028-07-15 and 44 days late.
2. **Should a missing or misspelled `clean_at` column bring a warning?** With the column headed
   `Clean_at`, and without its first two stays, the flown can is ready on 2026-03-23, 845 days early.
3. **Should a last line with no line ending bring a warning?** A file that's cut short can still be
   valid. Without its last two bytes, the example's rates.csv has 27 for Sc-46 in place of 270, and
   the cryostat is ready on 2026-02-05 instead of 2026-10-30.
4. **Should a peak between midnights and moves count?** It takes short-lived isotopes. Use Cu-64
   (0.529 days, rate 100), Cu-62 (0.0067 days, rate 300) and a limit of 600. The part flies at flux
   100 on 2026-03-01 until 10:00, waits underground at flux 0, and moves to an underground cellar at
   flux 0.1 as 2026-03-05 starts. It's ready that day, with 445 and 552 at the midnights, but it's at
   770 at 01:00.
5. **Should stays of under a minute be skipped?** This is the open question in NOTES.md. One refuses
   the whole run, and so does splitting the flown can's truck stay, which starts at 11:00, at 11:00:30.
6. **Is a limit that's just where the activity levels off met?** Round numbers can give one. Clean
   metal with only Co-60 (1925.3 days, rate 86.4), underground at flux 0.1, rises towards 100 and
   never passes it. With a limit of 100, rounding brings a warning for 2308-11-07, and the plan says
   "never" and "too late". With 100.001, the part is usable at once.
7. **Do these slow plans matter?** Fifty parts like the example's flange, with `needed_on` set to
   9999-12-31 as a stand-in for "no date", take 143 s. One part with the Co-60 above, a limit of
   100.00000000001 and a two-day route to the cellar takes 130 s.
8. **Should `Co60` beside `Co-60` be refused?** Both are counted, which moves the flown can from
   2028-07-15 to 2029-01-28. So does a second `Co-60` that ends in a no-break space, and looks the
   same as the first.
