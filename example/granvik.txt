mill Granvik
prices per m3
check No metal or soot

product Spruce, Sawlog
sample grades A, B
lengths 3.7 to 5.5 m by 30 cm
prefer 4.9 m
trim 10 to 20 cm
max butt 55 cm
overlapping prices highest
price 62 top from 16 cm
price 70 top from 20 cm
price 74 top from 26 cm
premium 6 top from 30 cm under 40 cm lengths 4.9 to 5.5 m
premium 10 top from 26 cm if free of live knots
deduct 8 top from 42 cm
check Sweep under 1 cm per metre

product Spruce, Pulp
sample grades A, B, C
lengths 3 4 5 m
trim 0 cm
price 34 top from 6 cm under 50 cm
