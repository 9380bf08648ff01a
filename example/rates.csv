material,isotope,half_life_days,atoms_per_kg_day
copper,Co-60,1925.3,30
copper,Co-58,70.86,70
copper,Co-57,271.7,45
copper,Mn-54,312.2,13
titanium,Sc-46,83.79,270
