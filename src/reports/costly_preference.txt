Ash: Spruce, Saw
================
Price per m3, by top diameter in mm. A range stops just short of its second number.

Ordered  Cut, cm  150-500
    4 m  410-414    50.00

Value of 2 past logs: 58.12 at the mill's prices, 31.42 in this grid, 26.70 lost (45.9%).

Acceptable sizes left out
  Lengths  Top, mm  Logs   Lost  Why
  3, 5 m   150-500     2  26.70  no length class

Premiums and prices flattened
  Lengths  Top, mm  Logs  Lost   Mill   Cell  Why
  4 m      300-500     0  0.00  80.00  50.00  shares a cell with cheaper sizes

Notes
  - The mill prefers 3 m, which this grid leaves out.
  - Keeping the mill's preferred lengths costs 1.57 of the 1.57 lost over all products.
  - This grid was changed to suit the other products.

Birk: Spruce, Saw
=================
Price per m3, by top diameter in mm. A range stops just short of its second number.

Ordered  Cut, cm  300-500
    5 m  510-514    85.00

Value of 1 past log: 53.41 at the mill's prices, 53.41 in this grid, 0.00 lost (0.0%).

All products
============
Product                           Logs  At mill  In grid   Lost  Share
Ash: Spruce, Saw                     2    58.12    31.42  26.70  45.9%
Birk: Spruce, Saw                    1    53.41    53.41   0.00   0.0%
Each log once, at its best price     2    61.26    59.69   1.57   2.6%

In the sample
  - More than one product takes 1 log.

Where the logs go
=================
Product            Logs     m3  Value
Ash: Spruce, Saw      1  0.126   6.28
Birk: Spruce, Saw     1  0.628  53.41
Total                 2  0.754  59.69

Choosing the grids together gains 6.28.
