Part         Ready         Old rule        Old rule is  Activity on old date
bolts        2026-05-06    2026-05-22     16 days late          34% of limit
cryostat     2026-10-30    2031-07-21  1,725 days late           1% of limit
trucked can  2027-08-11    2026-12-14   240 days early         243% of limit
flown can    2028-07-15    2026-09-15   669 days early         854% of limit
spare lid    never         2026-08-28        too early         712% of limit
flange       above ground

Part         Held back by  Share  Most of it made on                        Share
cryostat     Sc-46          100%  workshop, 2025-06-01 to 2026-02-01          96%
trucked can  Co-57           58%  workshop, 2026-03-01 to 2026-03-21          62%
flown can    Co-57           51%  aircraft, 2026-03-21 to 2026-03-21 11:00    69%
spare lid    Co-58           44%  cellar, since 2026-03-21                   100%

The old rule would release 3 of 6 parts over the limit.
