# Reviews
The owner has settled questions 1 to 14 below. The program was changed for 1, 2, 3, 5, 11 and 12,
and keeps its behavior for the rest. README.md and NOTES.md say what holds today.

## 2027-01-09, at 614b20d
**No bug found.**

### What was tried
- The 24 given cases, and 6,000 random parts against a new, separate model. It compared dates,
  causes, warnings and plan rows, with shuffled stays, times in mixed forms, one-minute stays and
  half-lives from 15 minutes to 6 days. Nothing differed.
- Wrong times, dates, numbers and options, the ends of the calendar, and the largest and smallest
  rates, half-lives and limits.
- Files as spreadsheets save them: a byte-order mark, CR LF, quoted cells, blank rows and columns,
  repeated columns and headers, other encodings, and control characters in names.
- Links, a pipe or a folder in place of a table, a file cut short, a full disk and a missing
  main.foreign.
- One part with two million stays (1.4 s), and a ten-year plan for one with 3,000 (1.6 s).

### For the owner to decide
These follow README.md, NOTES.md or the CSV format, but could hurt a user. The first four give a
date that's too early, with no warning.

1. **Should a cell that runs over several lines be refused?** Ditto marks typed by hand can hide a
   row. Give the example's rates.csv a `source` column, with a lone `"` in it for Co-58 and for Co-57.
   CSV reads the Co-57 row as part of one quoted cell, so that isotope isn't counted. The flown can
   is ready on 2027-07-08 and "329 days spare", where it should be 2028-07-15 and 44 days late.
2. **Should a missing or misspelled `clean_at` column bring a warning?** With the column headed
   `Clean_at`, and without its first two stays, the flown can is ready on 2026-03-23, 845 days early.
3. **Should a last line with no line ending bring a warning?** A file that's cut short can still be
   valid. Without its last two bytes, the example's rates.csv has 27 for Sc-46 in place of 270, and
   the cryostat is ready on 2026-02-05 instead of 2026-10-30.
4. **Should a peak between midnights and moves count?** It takes short-lived isotopes. Use Cu-64
   (0.529 days, rate 100), Cu-62 (0.0067 days, rate 300) and a limit of 600. The part flies at flux
   100 on 2026-03-01 until 10:00, waits underground at flux 0, and moves to an underground cellar at
   flux 0.1 as 2026-03-05 starts. It's ready that day, with 445 and 552 at the midnights, but it's at
   770 at 01:00.
5. **Should stays of under a minute be skipped?** This is the open question in NOTES.md. One refuses
   the whole run, and so does splitting the flown can's truck stay, which starts at 11:00, at 11:00:30.
6. **Is a limit that's just where the activity levels off met?** Round numbers can give one. Clean
   metal with only Co-60 (1925.3 days, rate 86.4), underground at flux 0.1, rises towards 100 and
   never passes it. With a limit of 100, rounding brings a warning for 2308-11-07, and the plan says
   "never" and "too late". With 100.001, the part is usable at once.
7. **Do these slow plans matter?** Fifty parts like the example's flange, with `needed_on` set to
   9999-12-31 as a stand-in for "no date", take 143 s. One part with the Co-60 above, a limit of
   100.00000000001 and a two-day route to the cellar takes 130 s.
8. **Should `Co60` beside `Co-60` be refused?** Both are counted, which moves the flown can from
   2028-07-15 to 2029-01-28. So does a second `Co-60` that ends in a no-break space, and looks the
   same as the first.

## 2027-01-09, at a94cfa4
**No bug found.** This review looked where the one above didn't. Its eight questions still stand.

### What was tried
- 4,000 random parts against another new model, with half-lives from 6 days to 700,000 years. They
  all lie in the calendar's last years, so the model tries every day to the end of 9999 and skips
  none. Every cell of the report and the plan matched, including 511 warnings.
- The example moved to 140 other dates, from the year 1 to 5000 and across 1970. Only its dates changed.
- Other spellings of yes and no, of numbers and of a blank cell, repeated options, wide and combining
  letters in names, and a refusal's line number after blank rows and a cell of several lines.
- Odd folder names, a folder inside another, closed standard streams, no environment, the program
  moved or linked, 40 runs at once, and a rebuild after a change to the C routine.
- 100,000 parts (3.5 s), 5,000 isotopes, 5,000 routes, 16,000 blank columns and a million blank rows.
  A search of 6,000 plans with limits near a shallow site's level found none that was slow.

### For the owner to decide
These follow README.md and NOTES.md, but could hurt a user. The first three give a date that's too
early, with no warning. Each starts from the example, with `--factor 8 --plan 2026-11-20`.

9. **Do the carriers' trackers give local times?** A time with a zone is refused, but one without is
   taken as it stands. If the flown can's 11-hour flight lands nine zones to the west, and both its
   11:00s are pasted as `2:00`, it's ready on 2027-07-19 with "318 days spare". It's really 44 days late.
10. **Should the report list the isotopes that it counted for each material?** Nothing shows that one
    is missing. Delete the Co-57 row, or label it `titanium`, and the flown can is ready on 2027-07-08
    instead of 2028-07-15.
11. **Should a stays.csv with no final line ending bring a warning?** This widens question 3. Cut
    short after a comma, a finished stay becomes the last one. If the bolts' rows come last, and the
    file ends at `bolts,tunnel,2025-01-01,`, their workshop stay is lost and they're ready on
    2025-01-01 instead of 2026-05-06. A `clean_at` would still match.
12. **Should stays in one place be added up when the cause is named?** Enter the flown can's 11 hours
    as flights of 4, 4 and 3 hours, with two hours in the truck between them. Its date is the same,
    but "Most of it made on" now names the workshop, at 29%, though flying made about 69%.
13. **Should the plan say when leaving later would be in time?** Add a place `vault,no,0.01`, and a
    route from it of 24 hours in the truck and then the cellar. A titanium part with a limit of 320
    is in the workshop from 2026-03-01, in the vault from 2026-11-01, and needed on 2027-10-15. It's
    "349 days late", with no "Leave before". With `--plan 2027-09-01`, it has "43 days spare".
14. **Will a material have hundreds of isotopes?** README.md gives about five seconds to plan a
    thousand parts with ten stays and two routes for five years, and doesn't say for how many
    isotopes. That took 3.6 s with copper's four, 31 s with 100, 58 s with 200 and 111 s with 400.
