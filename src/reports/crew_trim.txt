Ash: Spruce, Saw
================
Price per m3, by top diameter in mm. A range stops just short of its second number.

Ordered  Cut, cm  200-400
    4 m  415-419    60.00
    5 m  515-519    60.00

Value of 2 past logs: 28.75 at the mill's prices, 28.75 in this grid, 0.00 lost (0.0%).

All products
============
Product                           Logs  At mill  In grid  Lost  Share
Ash: Spruce, Saw                     2    28.75    28.75  0.00   0.0%
Each log once, at its best price     2    28.75    28.75  0.00   0.0%
