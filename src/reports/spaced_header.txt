Ash: Spruce, Saw
================
Price per m3, by top diameter in mm. A range stops just short of its second number.

Ordered  Cut, cm  200-400
    4 m  410-414    60.00

Value of 1 past log: 7.54 at the mill's prices, 7.54 in this grid, 0.00 lost (0.0%).

All products
============
Product                           Logs  At mill  In grid  Lost  Share
Ash: Spruce, Saw                     1     7.54     7.54  0.00   0.0%
Each log once, at its best price     1     7.54     7.54  0.00   0.0%

In the sample
  - No product takes Spruce, Pulp (1 log).
