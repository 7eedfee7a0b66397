Ash: Spruce, Saw
================
Price per m3, by top diameter in mm. A range stops just short of its second number.

Ordered  Cut, cm  150-400
    4 m  410-414    60.00

Value of 2 past logs: 24.59 at the mill's prices, 24.50 in this grid, 0.08 lost (0.3%).

Acceptable sizes left out
  Lengths  Top, mm  Logs  Lost  Why
  4.02 m   150-400     1  0.08  its length class would overlap another

All products
============
Product                           Logs  At mill  In grid  Lost  Share
Ash: Spruce, Saw                     2    24.59    24.50  0.08   0.3%
Each log once, at its best price     2    24.59    24.50  0.08   0.3%
