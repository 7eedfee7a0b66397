Birk: Spruce, Saw
=================
Price per m3, by top diameter in mm. A range stops just short of its second number.

Ordered  Cut, cm  300-500
    4 m  410-414    85.00

Value of 2 past logs: 49.64 at the mill's prices, 42.73 in this grid, 6.91 lost (13.9%).

Acceptable sizes left out
  Lengths  Top, mm  Logs  Lost  Why
  4 m      150-300     1  6.91  no diameter class

Ash: Spruce, Saw
================
Price per m3, by top diameter in mm. A range stops just short of its second number.

Ordered  Cut, cm  300-500
    4 m  410-414    80.00

Value of 2 past logs: 46.50 at the mill's prices, 40.21 in this grid, 6.28 lost (13.5%).

Acceptable sizes left out
  Lengths  Top, mm  Logs  Lost  Why
  4 m      150-300     1  6.28  no diameter class

All products
============
Product                           Logs  At mill  In grid  Lost  Share
Birk: Spruce, Saw                    2    49.64    42.73  6.91  13.9%
Ash: Spruce, Saw                     2    46.50    40.21  6.28  13.5%
Each log once, at its best price     2    49.64    42.73  6.91  13.9%

In the sample
  - More than one product takes 2 logs.
