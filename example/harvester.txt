# The size of each product's grid
length classes 4
diameter classes 4

length step 1 cm
diameter step 5 mm
price step 0.5
cutting window 4 cm
max length 6.2 m
max diameter 60 cm

# The steepest taper that we expect, for mills that limit the butt
taper 15 mm per m
