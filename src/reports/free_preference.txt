Ash: Spruce, Saw
================
Price per m3, by top diameter in mm. A range stops just short of its second number.

Ordered  Cut, cm  300-500
    4 m  410-414    80.00

Value of 2 past logs: 58.12 at the mill's prices, 40.21 in this grid, 17.91 lost (30.8%).

Acceptable sizes left out
  Lengths  Top, mm  Logs   Lost  Why
  5 m      150-500     2  17.91  no length class
  4 m      150-300     0   0.00  no diameter class

Birk: Spruce, Saw
=================
Price per m3, by top diameter in mm. A range stops just short of its second number.

Ordered  Cut, cm  150-500
    5 m  510-514    85.00

Value of 2 past logs: 66.76 at the mill's prices, 66.76 in this grid, 0.00 lost (0.0%).

All products
============
Product                           Logs  At mill  In grid   Lost  Share
Ash: Spruce, Saw                     2    58.12    40.21  17.91  30.8%
Birk: Spruce, Saw                    2    66.76    66.76   0.00   0.0%
Each log once, at its best price     2    66.76    66.76   0.00   0.0%

In the sample
  - More than one product takes 2 logs.

Where the logs go
=================
Product            Logs     m3  Value
Ash: Spruce, Saw      0  0.000   0.00
Birk: Spruce, Saw     2  0.785  66.76
Total                 2  0.785  66.76

Choosing the grids together gains 0.00.
