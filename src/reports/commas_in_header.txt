Ash: Spruce, Saw
================
Price per m3, by top diameter in mm. A range stops just short of its second number.

Ordered  Cut, cm  200-400
    4 m  410-414    60.00

Value of 2 past logs: 27.20 at the mill's prices, 27.20 in this grid, 0.00 lost (0.0%).

All products
============
Product                           Logs  At mill  In grid  Lost  Share
Ash: Spruce, Saw                     2    27.20    27.20  0.00   0.0%
Each log once, at its best price     2    27.20    27.20  0.00   0.0%
