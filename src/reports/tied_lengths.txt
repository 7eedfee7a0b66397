Ash: Spruce, Saw
================
Price per m3, by top diameter in mm. A range stops just short of its second number.

Ordered  Cut, cm  100-200  200-300
    4 m  410-414    60.00    80.00

No past log suits this product, so the sample played no part in its grid.

Acceptable sizes left out
  Lengths  Top, mm  Logs  Lost  Why
  5 m      100-300     0  0.00  no length class

All products
============
Product                           Logs  At mill  In grid  Lost  Share
Ash: Spruce, Saw                     0     0.00     0.00  0.00      -
Each log once, at its best price     0     0.00     0.00  0.00      -
