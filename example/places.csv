place,underground,flux
workshop,no,1
truck,no,1
aircraft,no,100
cellar,yes,0.1
tunnel,yes,1e-6
