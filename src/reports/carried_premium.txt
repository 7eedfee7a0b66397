Ash: Spruce, Saw
================
Price per m3, by top diameter in mm. A range stops just short of its second number.

Ordered  Cut, cm  200-400
    4 m  410-414    49.00

Value of 3 past logs: 45.91 at the mill's prices, 38.87 in this grid, 7.04 lost (15.3%).

Premiums and prices flattened
  Lengths  Top, mm  Logs  Lost   Mill   Cell  Why
  4 m      250-320     1  5.65  69.00  49.00  shares a cell with cheaper sizes
  4 m      200-250     1  1.38  60.00  49.00  shares a cell with cheaper sizes

All products
============
Product                           Logs  At mill  In grid  Lost  Share
Ash: Spruce, Saw                     3    45.91    38.87  7.04  15.3%
Each log once, at its best price     3    45.91    38.87  7.04  15.3%
