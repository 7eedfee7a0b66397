Birk: Spruce, Saw
=================
Price per m3, by top diameter in mm. A range stops just short of its second number.

Ordered  Cut, cm  150-300
    4 m  410-414    50.00
    5 m  510-514    40.00

Value of 1 past log: 6.28 at the mill's prices, 6.28 in this grid, 0.00 lost (0.0%).

Ash: Spruce, Saw
================
Price per m3, by top diameter in mm. A range stops just short of its second number.

Ordered  Cut, cm  150-600
    4 m  410-414    50.00

Value of 3 past logs: 82.47 at the mill's prices, 16.10 in this grid, 66.37 lost (80.5%).

Acceptable sizes left out
  Lengths  Top, mm  Logs   Lost  Why
  4 m      600-700     1  66.37  thicker than the harvester takes

Ash: Pine, Saw
==============
Price per m3, by top diameter in mm. A range stops just short of its second number.

Ordered  Cut, cm  150-500
    4 m  410-414    60.00

No past log suits this product, so the sample played no part in its grid.

All products
============
Product                           Logs  At mill  In grid   Lost  Share
Birk: Spruce, Saw                    1     6.28     6.28   0.00   0.0%
Ash: Spruce, Saw                     3    82.47    16.10  66.37  80.5%
Ash: Pine, Saw                       0     0.00     0.00   0.00      -
Each log once, at its best price     3    82.47    16.10  66.37  80.5%

In the sample
  - More than one product takes 1 log.
  - No product takes the size of 1 log.
  - No product takes Birch, A (1 log).

Where the logs go
=================
Product            Logs     m3  Value
Birk: Spruce, Saw     1  0.157   6.28
Ash: Spruce, Saw      1  0.196   9.82
Ash: Pine, Saw        0  0.000   0.00
Total                 2  0.353  16.10

Choosing the grids together gains 0.00.
