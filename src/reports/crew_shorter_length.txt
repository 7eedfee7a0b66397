Ash: Spruce, Saw
================
Price per m3, by top diameter in mm. A range stops just short of its second number.

Ordered  Cut, cm  200-400
    3 m  315-319    60.00

Value of 2 past logs: 24.50 at the mill's prices, 18.38 in this grid, 6.13 lost (25.0%).

Acceptable sizes left out
  Lengths  Top, mm  Logs  Lost  Why
  4 m      200-400     2  6.13  no length class

All products
============
Product                           Logs  At mill  In grid  Lost  Share
Ash: Spruce, Saw                     2    24.50    18.38  6.13  25.0%
Each log once, at its best price     2    24.50    18.38  6.13  25.0%
