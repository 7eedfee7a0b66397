Ash: Spruce, Saw
================
Price per m3, by top diameter in mm. A range stops just short of its second number.

Ordered  Cut, cm  200-400
    3 m  315-319    60.00

Value of 3 past logs: 49.10 at the mill's prices, 31.72 in this grid, 17.38 lost (35.4%).

Acceptable sizes left out
  Lengths  Top, mm  Logs   Lost  Why
  5 m      200-400     2  17.38  no length class

Notes
  - This grid was changed to suit the other products.

Birk: Spruce, Saw
=================
Price per m3, by top diameter in mm. A range stops just short of its second number.

Ordered  Cut, cm  200-400
    5 m  515-519    80.00

Value of 2 past logs: 57.93 at the mill's prices, 45.36 in this grid, 12.57 lost (21.7%).

Lost to rounding
  - 12.57 on 1 log just too short for a cutting length with the crew's trim

All products
============
Product                           Logs  At mill  In grid   Lost  Share
Ash: Spruce, Saw                     3    49.10    31.72  17.38  35.4%
Birk: Spruce, Saw                    2    57.93    45.36  12.57  21.7%
Each log once, at its best price     3    63.59    56.67   6.91  10.9%

In the sample
  - More than one product takes 2 logs.

Where the logs go
=================
Product            Logs     m3  Value
Ash: Spruce, Saw      2  0.188  11.31
Birk: Spruce, Saw     1  0.567  45.36
Total                 3  0.756  56.67

Choosing the grids together gains 11.31.
