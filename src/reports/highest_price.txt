Ash: Spruce, Saw
================
Price per m3, by top diameter in mm. A range stops just short of its second number.

Ordered  Cut, cm  150-400
    4 m  410-414    60.00

Value of 4 past logs: 57.06 at the mill's prices, 47.78 in this grid, 9.28 lost (16.3%).

Premiums and prices flattened
  Lengths  Top, mm  Logs  Lost   Mill   Cell  Why
  4 m      300-400     1  7.31  79.00  60.00  premium 9 top from 30 cm
  4 m      200-300     1  1.96  70.00  60.00  shares a cell with cheaper sizes

All products
============
Product                           Logs  At mill  In grid  Lost  Share
Ash: Spruce, Saw                     4    57.06    47.78  9.28  16.3%
Each log once, at its best price     4    57.06    47.78  9.28  16.3%
