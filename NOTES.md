# Notes

## Open questions
- **Which harvester?** The spec names no make or file format, so the grids are written as CSV and shown in the report for keying in.
- **What does a mill pay where two of its price lines overlap?** The lowest is assumed, since that can't promise too much. A price list can say otherwise.
- **What about prices that depend on how a log looks?** A premium of that kind is never in a cell, and a deduction always is, for the same reason.

## Rules that must always hold
1. A cell is enabled only if every log in its size range meets the mill's size limits.
2. A cutting length is never below the ordered length plus trim.
3. Classes never overlap.
4. No cell promises more than the mill would pay.
5. A grid never has more classes, or finer ones, than the harvester accepts.
6. Nothing is lost silently: every acceptable size left out, every flattened premium and every condition to judge by eye is in the report.
7. A run that fails leaves the last grids, and the inputs, as they were.
