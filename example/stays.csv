part,place,from,to
flown can,workshop,2026-03-01,2026-03-21
flown can,aircraft,2026-03-21,2026-03-21 11:00
flown can,truck,2026-03-21 11:00,2026-03-23
flown can,tunnel,2026-03-23,
trucked can,workshop,2026-03-01,2026-03-21
trucked can,truck,2026-03-21,2026-04-02
trucked can,tunnel,2026-04-02,
cryostat,workshop,2025-06-01,2026-02-01
cryostat,truck,2026-02-01,2026-02-05
cryostat,tunnel,2026-02-05,
bolts,tunnel,2025-01-01,2026-05-04
bolts,workshop,2026-05-04,2026-05-06
bolts,tunnel,2026-05-06,
spare lid,workshop,2026-03-01,2026-03-21
spare lid,cellar,2026-03-21,
flange,workshop,2026-11-02,
