part,material,limit_uBq_per_kg,needed_on
flown can,copper,20,2028-06-01
trucked can,copper,20,2028-06-01
cryostat,titanium,300,
bolts,copper,50,2026-05-06
spare lid,copper,20,2028-06-01
flange,copper,20,2029-01-01
