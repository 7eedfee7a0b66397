Ash: Fir, #2 Saw
================
Price per m3, by top diameter in mm. A range stops just short of its second number.

Ordered  Cut, cm  210-420
  16 ft  503-507    71.00

Value of 3 past logs: 53.12 at the mill's prices, 17.00 in this grid, 36.12 lost (68.0%).

Acceptable sizes left out
  Lengths  Top, mm     Logs   Lost  Why
  16 ft    203.2-210      1  11.48  no diameter class
  16 ft    420-424.56     0   0.00  no diameter class

Lost to rounding
  - 24.58 on 1 log just too short for a cutting length that was rounded up
  - 0.07 on 1 log from prices that were rounded down

Judge by eye
  - Butt at most 500 mm (the cells stop where a log that tapers 15 mm per m would reach that)
  - premium 30 if clear (no cell counts on it)
  - deduct 15 if stained (the cells assume that it applies)
  - No metal

All products
============
Product                           Logs  At mill  In grid   Lost  Share
Ash: Fir, #2 Saw                     3    53.12    17.00  36.12  68.0%
Each log once, at its best price     3    53.12    17.00  36.12  68.0%
