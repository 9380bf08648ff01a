# Notes

## Open questions
None.

## Rules that must always hold
1. A part is never declared ready on a day whose activity is over its limit. A day's activity is the
   highest total at the midnights that start and end it, and at each move between places during it.
2. A part doesn't wait longer than it has to: its date is the first whole day that meets the limit.
3. A part is never declared ready before it has gone underground for the last time.
4. A history with overlapping stays or missing time is refused, and a complete one is accepted if
   it keeps rule 10.
5. Splitting one stay into two identical ones changes nothing in the report.
6. The isotope and the trip that are named are the ones that contribute most.
7. The old rule is only shown for comparison, and has no say in the calculated date.
8. A part is calculated from all of its own stays and isotopes, and from no others.
9. A ready part that's over its limit on a later day gets a warning, and no other part does.
10. An accepted history begins at its part's `clean_at`, where one is given.
11. No day is over the limit from a warning's "stays under" date on, and that date is the first such.
12. A route's "Usable from" is what the report gives once that journey is entered as stays: the
    ready date, or the "stays under" date if there's a warning.
13. A part that leaves at any midnight from its first departure through "Leave before" is
    underground, and meets its limit, on every day from `needed_on` on. Leaving a day later isn't
    in time.
14. Splitting a stay or a leg into two identical ones changes nothing in the plan.
15. Without `--plan`, neither `needed_on` nor routes.csv is read.
16. Times count to the second, in every rule here. Only the times that the report prints, and the
    old rule's minutes above ground, drop them. Tables whose seconds are all zero get the same dates
    and causes as they would by whole minutes.
17. Adding `:00` for the seconds, or leaving out an hour's leading zero, changes nothing.
18. No row is ever swallowed by another.
19. `clean_at` and `needed_on` are never ignored for the case or punctuation of their headings.
20. Each table that's read and has no final line ending is named on standard error, unless the run
    is refused. That changes neither the output nor the exit code.
21. A note appears exactly when another place made more of the named isotope than the named trip's
    place did, and it names the one that made most.

## Other rules
- Metal is clean when its history starts, and the last stay has no end.
- The report prints a time in a day's first minute, such as 00:00:30, as the date alone.
- A part has one limit, on its total per kilogram. Radioactive daughters, and impurities such as
  uranium, aren't counted.
- A trip is one unbroken stay in one place, which may be a workshop.
- The routine in legacy/ stands in for the crew's. It counts flights as surface time, and rounds the
  wait up to whole days. `--factor` is required.
- Waits of centuries may be slow, since the proof that a date is the first matters more.
- A material that no part is made of is refused, and so is a limit under 1e-100.
- One problem in the tables refuses the whole run, and only the first is reported.
- Names have to match exactly, apart from spaces around them. A name that's listed twice or missing
  from another table is refused, and so is a table with no rows, even routes.csv. Only a place or a
  route may go unused.
- Within one material, isotope names that differ only in the case of A to Z count as listed twice.
  Any other spelling, such as Co60 beside Co-60, is another isotope, and both are counted.
- A table can't be a link to a file outside the folder. A routes.csv that links to nothing counts
  as no routes.
- Rows may come in any order, and extra columns are ignored. Two columns can't share a name.
- A mistyped `clean_at` or `needed_on` heading is refused even beside the right one. Letters and
  digits are those of any script, so `clean_até` is another heading, and is ignored.
- A CR by itself inside quotes counts as a line break, so that cell is refused too.
- A file that's cut between a CR and its LF is refused, like any other with a stray CR.
- Stays may be planned for the future. Today's date plays no part.
- A limit is met by an activity that equals it. If a limit is just where the activity levels off,
  rounding decides whether it's met, and can bring a warning.
- Both rules start on the first midnight at or after the part's last descent. A part whose last
  stay is above ground gets no date from either.
- A part that's never ready is blamed on what's most active on 9999-12-31. One that's ready on its
  first whole day underground isn't blamed on anything. A tie goes to the isotope that's listed
  first, and to the earlier trip.
- A note counts a place's trips that have begun, even one that begins at that very moment and has
  made nothing yet. If two places made almost exactly the same, rounding decides between them.
- A part has one warning at most, and keeps its first ready date and its place in the list.
- Parts are listed by ready date, and ties keep their order in parts.csv.
- The percentage of the limit is rounded up.
- The factor is from 0 to 1,000, with up to three decimal places. Rates, fluxes and half-lives are at
  most 1e100, and half-lives are at least 1e-100, to keep the arithmetic finite.
- A part with no `needed_on` has no margin, even if it's never usable.
- Every route is checked, whether or not a part could take it. Two origins may each have a route of
  one name. A leg may be in any listed place, including the origin.
- A part that's underground is planned by its stays alone, whatever `--plan`'s date is.
- Legs that follow each other in one place count as one. So a last leg that's split across
  9999-12-31 00:00 starts when its first half does, and doesn't give `never` for starting too late.
