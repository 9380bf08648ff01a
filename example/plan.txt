Part         Needed on   Route  Usable from          Margin  Leave before
flown can    2028-06-01  -      2028-07-15     44 days late  -
trucked can  2028-06-01  -      2027-08-11   295 days spare  -
cryostat     -           -      2026-10-30                -  -
bolts        2026-05-06  -      2026-05-06     0 days spare  -
spare lid    2028-06-01  -      never              too late  -
flange       2029-01-01  road   2028-03-20   287 days spare  2026-12-16
flange       2029-01-01  air    2029-03-01     59 days late  -

The plan has 3 of 5 needed parts in time.
