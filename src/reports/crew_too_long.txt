Ash: Spruce, Saw
================
Price per m3, by top diameter in mm. A range stops just short of its second number.

Ordered  Cut, cm  200-400
    5 m  521-525    60.00

Value of 2 past logs: 34.87 at the mill's prices, 30.63 in this grid, 4.24 lost (12.2%).

Acceptable sizes left out
  Lengths  Top, mm  Logs  Lost  Why
  6 m      200-400     1  4.24  longer than the harvester cuts

All products
============
Product                           Logs  At mill  In grid  Lost  Share
Ash: Spruce, Saw                     2    34.87    30.63  4.24  12.2%
Each log once, at its best price     2    34.87    30.63  4.24  12.2%
