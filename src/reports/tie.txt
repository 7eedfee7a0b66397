Cray: Spruce, Saw
=================
Price per m3, by top diameter in mm. A range stops just short of its second number.

Ordered  Cut, cm  150-500
    4 m  410-414    50.00

Value of 2 past logs: 46.50 at the mill's prices, 31.42 in this grid, 15.08 lost (32.4%).

Premiums and prices flattened
  Lengths  Top, mm  Logs   Lost   Mill   Cell  Why
  4 m      300-500     1  15.08  80.00  50.00  shares a cell with cheaper sizes

Notes
  - This grid was changed to suit the other products.

Ash: Spruce, Saw
================
Price per m3, by top diameter in mm. A range stops just short of its second number.

Ordered  Cut, cm  300-500
    4 m  410-414    80.00

Value of 2 past logs: 46.50 at the mill's prices, 40.21 in this grid, 6.28 lost (13.5%).

Acceptable sizes left out
  Lengths  Top, mm  Logs  Lost  Why
  4 m      150-300     1  6.28  no diameter class

All products
============
Product                           Logs  At mill  In grid   Lost  Share
Cray: Spruce, Saw                    2    46.50    31.42  15.08  32.4%
Ash: Spruce, Saw                     2    46.50    40.21   6.28  13.5%
Each log once, at its best price     2    46.50    46.50   0.00   0.0%

In the sample
  - More than one product takes 2 logs.

Where the logs go
=================
Product            Logs     m3  Value
Cray: Spruce, Saw     1  0.126   6.28
Ash: Spruce, Saw      1  0.503  40.21
Total                 2  0.628  46.50

Choosing the grids together gains 6.28.
