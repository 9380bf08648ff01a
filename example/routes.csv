origin,route,place,from_hour,to_hour
workshop,road,truck,0,288
workshop,road,tunnel,288,
workshop,air,aircraft,0,11
workshop,air,truck,11,48
workshop,air,tunnel,48,
