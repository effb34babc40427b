# The Year of the Flood
Ana: We were born in the year of the flood
Ben: Our cradles knocked against the ceiling
All: And still the water rises
Cy: My mother kept her papers in a jar
Ana: My father kept his silence in a boat
Ben+Cy: Somebody kept the score
All: And still the water rises
Ben: So we grew gills
Ana: So here is how a drowned town sings
