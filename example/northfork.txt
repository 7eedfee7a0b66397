mill Northfork
prices per MBF of 5.4 m3

product Spruce, #2 Saw
sample grades A, B
lengths 12 to 20 ft by 2 ft
trim 6 to 12 in
price 360 top from 6 in under 10 in
price 410 top from 10 in under 22 in
premium 35 top from 12 in lengths 16 ft
deduct 15 if stained
