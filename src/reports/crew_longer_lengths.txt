Ash: Spruce, Saw
================
Price per m3, by top diameter in mm. A range stops just short of its second number.

Ordered  Cut, cm  200-300  300-400
    4 m  415-419    50.00      off
  4.1 m  425-429    50.00      off
  4.2 m  435-439    70.00    70.00

Value of 4 past logs: 48.17 at the mill's prices, 27.15 in this grid, 21.02 lost (43.6%).

Acceptable sizes left out
  Lengths  Top, mm  Logs   Lost  Why
  4 m      300-400     1  16.96  shares a cell with sizes that the mill refuses

Premiums and prices flattened
  Lengths  Top, mm  Logs  Lost   Mill   Cell  Why
  4 m      200-300     1  1.26  60.00  50.00  shares a cell with cheaper sizes

Lost to rounding
  - 2.80 on 1 log just too short for a cutting length with the crew's trim

All products
============
Product                           Logs  At mill  In grid   Lost  Share
Ash: Spruce, Saw                     4    48.17    27.15  21.02  43.6%
Each log once, at its best price     4    48.17    27.15  21.02  43.6%
