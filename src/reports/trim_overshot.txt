Ash: Spruce, Saw
================
No cell can be enabled for this product.

Value of 1 past log: 7.54 at the mill's prices, 0.00 in this grid, 7.54 lost (100.0%).

Acceptable sizes left out
  Lengths  Top, mm     Logs  Lost  Why
  4 m      150 and up     1  7.54  the cutting window overshoots the mill's trim

All products
============
Product                           Logs  At mill  In grid  Lost   Share
Ash: Spruce, Saw                     1     7.54     0.00  7.54  100.0%
Each log once, at its best price     1     7.54     0.00  7.54  100.0%
