Ash: Spruce, Saw
================
Price per m3, by top diameter in mm. A range stops just short of its second number.

Ordered  Cut, cm  250-400
    5 m  510-514    65.00

Value of 3 past logs: 69.44 at the mill's prices, 53.09 in this grid, 16.35 lost (23.5%).

Acceptable sizes left out
  Lengths  Top, mm  Logs   Lost  Why
  3, 4 m   250-400     1  13.80  no length class

Premiums and prices flattened
  Lengths  Top, mm  Logs  Lost   Mill   Cell  Why
  5 m      300-400     1  2.54  70.00  65.00  shares a cell with cheaper sizes

Notes
  - This grid was changed to suit the other products.

Birk: Spruce, Saw
=================
Price per m3, by top diameter in mm. A range stops just short of its second number.

Ordered  Cut, cm  250-400
    3 m  310-314    80.00

Value of 5 past logs: 116.82 at the mill's prices, 81.50 in this grid, 35.31 lost (30.2%).

Acceptable sizes left out
  Lengths  Top, mm  Logs   Lost  Why
  4, 5 m   200-400     4  35.31  no length class
  3 m      200-250     0   0.00  no diameter class

Notes
  - This grid was changed to suit the other products.

All products
============
Product                           Logs  At mill  In grid   Lost  Share
Ash: Spruce, Saw                     3    69.44    53.09  16.35  23.5%
Birk: Spruce, Saw                    5   116.82    81.50  35.31  30.2%
Each log once, at its best price     5   116.82    95.39  21.43  18.3%

In the sample
  - More than one product takes 3 logs.
  - No product takes the size of 1 log.

Where the logs go
=================
Product            Logs     m3  Value
Ash: Spruce, Saw      2  0.817  53.09
Birk: Spruce, Saw     3  0.529  42.30
Total                 5  1.346  95.39

Choosing the grids together gains 6.42.
