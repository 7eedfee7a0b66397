Ash: Spruce, Saw
================
Price per m3, by top diameter in mm. A range stops just short of its second number.

Ordered  Cut, cm  300-400
  4.3 m  440-444    70.00
  5.5 m  560-564    80.00

Value of 2 past logs: 20.79 at the mill's prices, 0.00 in this grid, 20.79 lost (100.0%).

Acceptable sizes left out
  Lengths  Top, mm  Logs   Lost  Why
  4.3 m    140-300     2  20.79  no diameter class

Notes
  - Keeping the mill's preferred lengths costs 17.63 of the 20.79 lost.

All products
============
Product                           Logs  At mill  In grid   Lost   Share
Ash: Spruce, Saw                     2    20.79     0.00  20.79  100.0%
Each log once, at its best price     2    20.79     0.00  20.79  100.0%
