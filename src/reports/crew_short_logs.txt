Ash: Spruce, Saw
================
Price per m3, by top diameter in mm. A range stops just short of its second number.

Ordered  Cut, cm  200-400
    3 m  315-319    60.00
    4 m  415-419    60.00

Value of 3 past logs: 27.80 at the mill's prices, 13.19 in this grid, 14.61 lost (52.5%).

Lost to rounding
  - 14.61 on 2 logs just too short for a cutting length with the crew's trim

All products
============
Product                           Logs  At mill  In grid   Lost  Share
Ash: Spruce, Saw                     3    27.80    13.19  14.61  52.5%
Each log once, at its best price     3    27.80    13.19  14.61  52.5%

In the sample
  - No product takes the size of 1 log.
