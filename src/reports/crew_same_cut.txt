Ash: Spruce, Saw
================
Price per m3, by top diameter in mm. A range stops just short of its second number.

Ordered  Cut, cm  200-400
 4.05 m  420-424    60.00
  4.1 m  430-434    60.00

Value of 2 past logs: 25.12 at the mill's prices, 25.02 in this grid, 0.09 lost (0.4%).

Acceptable sizes left out
  Lengths  Top, mm  Logs  Lost  Why
  4 m      200-400     0  0.00  its cut would round up to a longer ordered length

Lost to rounding
  - 0.09 on 1 log just too short for a cutting length with the crew's trim

All products
============
Product                           Logs  At mill  In grid  Lost  Share
Ash: Spruce, Saw                     2    25.12    25.02  0.09   0.4%
Each log once, at its best price     2    25.12    25.02  0.09   0.4%
