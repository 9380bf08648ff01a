part,material,limit_uBq_per_kg
flown can,copper,20
trucked can,copper,20
cryostat,titanium,300
bolts,copper,50
spare lid,copper,20
flange,copper,20
