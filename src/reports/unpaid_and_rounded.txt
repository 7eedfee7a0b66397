Ash: Spruce, Saw
================
Price per m3, by top diameter in mm. A range stops just short of its second number.

Ordered  Cut, cm  150-300
    4 m  410-414    60.00

Value of 3 past logs: 18.48 at the mill's prices, 17.89 in this grid, 0.59 lost (3.2%).

Acceptable sizes left out
  Lengths  Top, mm  Logs  Lost  Why
  4 m      300-400     0  0.00  the mill may pay nothing for it

Premiums and prices flattened
  Lengths  Top, mm  Logs  Lost   Mill   Cell  Why
  4 m      200-300     1  0.59  63.00  60.00  premium 3 top from 20 cm under 30 cm

Judge by eye
  - deduct 60 top from 30 cm if rotten (the cells assume that it applies)

All products
============
Product                           Logs  At mill  In grid  Lost  Share
Ash: Spruce, Saw                     3    18.48    17.89  0.59   3.2%
Each log once, at its best price     3    18.48    17.89  0.59   3.2%
