# Notes

## Open questions
None.

## Rules that must always hold
1. A part is never declared ready on a day whose activity is over its limit, or before it has gone
   underground for the last time. A day's activity is the highest total at the midnights that start
   and end it, and at each move between places during it.
2. A part doesn't wait longer than it has to: its date is the first whole day that rule 1 allows.
3. A history is refused if it has overlapping stays or missing time, or doesn't begin at its part's
   `clean_at` where one is given. Any other history is accepted.
4. Splitting a stay or a leg into two identical ones changes nothing in the report or the plan.
5. The isotope and the trip that are named are the ones that contribute most. A note appears exactly
   when another place made more of that isotope than the trip's place did, and it names the one that
   made most.
6. The old rule is only shown for comparison, and has no say in the calculated date.
7. A part is calculated from all of its own stays and isotopes, and from no others.
8. A ready part that's over its limit on a later day gets a warning, and no other part does. The
   warning's "stays under" date is the first from which no day is over the limit.
9. A route's "Usable from" is what the report gives once that journey is entered as stays: the
   ready date, or the "stays under" date if there's a warning.
10. A part that leaves at any midnight from its first departure through "Leave before" is
    underground, and meets its limit, on every day from `needed_on` on. Leaving a day later isn't
    in time.
11. Without `--plan`, neither `needed_on` nor routes.csv is read.
12. Times count to the second in every rule here, however they're written, so adding `:00` or
    leaving out an hour's leading zero changes nothing. Only the times that the report prints, and
    the old rule's minutes above ground, drop the seconds.
13. No row is ever swallowed by another.
14. `clean_at` and `needed_on` are never ignored for the case or punctuation of their headings.
15. Each table that's read and has no final line ending is named on standard error, unless the run
    is refused. That changes neither the output nor the exit code.

## Other rules
**The tables**
- One problem in the tables refuses the whole run, and only the first is reported.
- Names have to match exactly, apart from spaces around them. A name that's listed twice or missing
  from another table is refused, and so is a table with no rows, even routes.csv. Only a place or a
  route may go unused.
- Two columns can't share a name.
- A mistyped `clean_at` or `needed_on` heading is refused even beside the right one. Letters and
  digits are those of any script, so `clean_até` is another heading, and is ignored.
- A CR by itself is refused, whether it's inside quotes or ends a file that was cut before its LF.
- A table can't be a link to a file outside the folder. A routes.csv that links to nothing counts
  as no routes.
- Rates, fluxes and half-lives are at most 1e100, and half-lives and limits are at least 1e-100, to
  keep the arithmetic finite.

**The report**
- Stays may be planned for the future. Today's date plays no part.
- A limit is met by an activity that equals it. If a limit is just where the activity levels off,
  rounding decides whether it's met, and can bring a warning.
- Both rules start on the first midnight at or after the part's last descent. A part whose last
  stay is above ground gets no date from either.
- The old rule counts flights as surface time, and rounds the wait up to whole days. Its `--factor`
  is required, and is from 0 to 1,000, with up to three decimal places.
- Parts are listed by ready date, even if they have a warning, and ties keep their order in
  parts.csv. A part has one warning at most.
- The percentage of the limit is rounded up.
- A time in a day's first minute, such as 00:00:30, is printed as the date alone.
- A note counts a trip that begins at that very moment and has made nothing yet. If two places made
  almost exactly the same, rounding decides between them.

**The plan**
- A part with no `needed_on` has no margin, even if it's never usable.
- Every route is checked, whether or not a part could take it. Two origins may each have a route of
  one name. A leg may be in any listed place, including the origin.
- A part that's underground is planned by its stays alone, whatever `--plan`'s date is.
- Legs that follow each other in one place count as one. So a last leg that's split across
  9999-12-31 00:00 starts when its first half does, and doesn't give `never` for starting too late.
