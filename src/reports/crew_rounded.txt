Ash: Spruce, Saw
================
Price per m3, by top diameter in mm. A range stops just short of its second number.

Ordered  Cut, cm  200-400
    4 m  420-424    60.00
    5 m  520-524    60.00

Value of 2 past logs: 28.75 at the mill's prices, 24.50 in this grid, 4.24 lost (14.8%).

Lost to rounding
  - 4.24 on 1 log just too short for a cutting length with the crew's trim

Birk: Spruce, Saw
=================
Price per m3, by top diameter in mm. A range stops just short of its second number.

Ordered  Cut, cm  200-400
    3 m  320-324    40.00

Value of 3 past logs: 20.73 at the mill's prices, 20.73 in this grid, 0.00 lost (0.0%).

All products
============
Product                           Logs  At mill  In grid  Lost  Share
Ash: Spruce, Saw                     2    28.75    24.50  4.24  14.8%
Birk: Spruce, Saw                    3    20.73    20.73  0.00   0.0%
Each log once, at its best price     3    37.23    32.99  4.24  11.4%

In the sample
  - More than one product takes 2 logs.
