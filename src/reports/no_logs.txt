Birk: Spruce, Saw
=================
Price per m3, by top diameter in mm. A range stops just short of its second number.

Ordered  Cut, cm  150-500
    4 m  410-414    55.00

No past log suits this product, so the sample played no part in its grid.

Premiums and prices flattened
  Lengths  Top, mm  Logs  Lost   Mill   Cell  Why
  4 m      300-500     0  0.00  85.00  55.00  shares a cell with cheaper sizes

Ash: Spruce, Saw
================
Price per m3, by top diameter in mm. A range stops just short of its second number.

Ordered  Cut, cm  150-500
    4 m  410-414    50.00

No past log suits this product, so the sample played no part in its grid.

Premiums and prices flattened
  Lengths  Top, mm  Logs  Lost   Mill   Cell  Why
  4 m      300-500     0  0.00  80.00  50.00  shares a cell with cheaper sizes

All products
============
Product                           Logs  At mill  In grid  Lost  Share
Birk: Spruce, Saw                    0     0.00     0.00  0.00      -
Ash: Spruce, Saw                     0     0.00     0.00  0.00      -
Each log once, at its best price     0     0.00     0.00  0.00      -

Where the logs go
=================
Product            Logs     m3  Value
Birk: Spruce, Saw     0  0.000   0.00
Ash: Spruce, Saw      0  0.000   0.00
Total                 0  0.000   0.00

Choosing the grids together gains 0.00.
