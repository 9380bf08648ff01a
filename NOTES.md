# Notes

## Open questions
SPEC.md is a brief, so these were decided without the owner.

- **The crew's routine wasn't supplied.** legacy/ has one that was written from the spec's sentence.
  It counts flights as surface time, and rounds the wait up to whole days. Its factor isn't given,
  so `--factor` has no default.
- **Is the metal clean when its history starts?** It's taken to be, so a history has to go back to
  the day when the metal was refined or grown. One that starts later gives a date that's too early.
- **Is the limit for each isotope, or for their total?** It's taken as one total for each part, per
  kilogram. Radioactive daughters, and impurities such as uranium, aren't counted.
- **What is a trip?** It's taken as one unbroken stay in one place, which may be a workshop.
- **May a history just end?** No. The days after it would be missing, so the last stay has no end.

## Rules that must always hold
1. A part is never declared ready on a day when its calculated activity is over its limit.
2. A part doesn't wait longer than it has to: its date is the first whole day that meets the limit.
3. A part is never declared ready before it has gone underground for the last time.
4. A history with overlapping stays or missing time is refused, and a complete one is accepted.
5. Splitting one stay into two identical ones never changes the ready date.
6. The isotope and the trip that are named are the ones that contribute most.
7. The old rule is only shown for comparison, and has no say in the calculated date.
