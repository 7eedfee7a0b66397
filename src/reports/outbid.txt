Birk: Spruce, Saw
=================
Price per m3, by top diameter in mm. A range stops just short of its second number.

Ordered  Cut, cm  300-500
    4 m  410-414    85.00

Value of 2 past logs: 49.64 at the mill's prices, 42.73 in this grid, 6.91 lost (13.9%).

Acceptable sizes left out
  Lengths  Top, mm  Logs  Lost  Why
  4 m      150-300     1  6.91  no diameter class

Ash: Spruce, Saw
================
Price per m3, by top diameter in mm. A range stops just short of its second number.

Ordered  Cut, cm  150-500
    4 m  410-414    50.00

Value of 2 past logs: 46.50 at the mill's prices, 31.42 in this grid, 15.08 lost (32.4%).

Premiums and prices flattened
  Lengths  Top, mm  Logs   Lost   Mill   Cell  Why
  4 m      300-500     1  15.08  80.00  50.00  shares a cell with cheaper sizes

Notes
  - This grid was changed to suit the other products.

All products
============
Product                           Logs  At mill  In grid   Lost  Share
Birk: Spruce, Saw                    2    49.64    42.73   6.91  13.9%
Ash: Spruce, Saw                     2    46.50    31.42  15.08  32.4%
Each log once, at its best price     2    49.64    49.01   0.63   1.3%

In the sample
  - More than one product takes 2 logs.

Where the logs go
=================
Product            Logs     m3  Value
Birk: Spruce, Saw     1  0.503  42.73
Ash: Spruce, Saw      1  0.126   6.28
Total                 2  0.628  49.01

Choosing the grids together gains 6.28.
