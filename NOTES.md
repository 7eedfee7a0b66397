# Notes

## Open questions
- **Which harvester?** The spec names no make or file format, so the grids are written as CSV and shown in the report for keying in.
- **What does a mill pay where two of its price lines overlap?** The lowest is assumed, since that can't promise too much. A price list can say otherwise.
- **What about prices that depend on how a log looks?** A premium of that kind is never in a cell, and a deduction always is, for the same reason. If such a deduction takes the whole price, the size has no cell. It's listed as left out, but its past logs are valued at 0, so the loss shown is 0. For a rare fault, write `check` instead.
- **How much is a preferred length worth?** The spec doesn't say, so it comes before any value on the sample, in the choice of diameter classes too. To have it weighed instead, give it a `premium` and no `prefer`.
- **Should tops near a butt limit count as left out?** With `max butt 55 cm`, a 4.9 m log with a 49 cm top is acceptable if it tapers 12 mm per m. If the steepest taper is 15, it's taken as refused, so it isn't listed and adds no loss. Counting it would need a usual taper, or butts in the sample.
- **Is the most trim measured from the length that was aimed at?** That's assumed, as the safer reading. So lengths by 1 cm with `trim 5 to 8 cm` and a 4 cm window get no grid, though a mill that rescales each log would take them all.
- **Should a grid allow for other mills' grids?** Each is chosen on its own, from every past log that suits its product, so it still works when another mill's quota is full. Only the report's last table counts a log once.

## Rules that must always hold
1. A cell is enabled only if every log in its size range meets the mill's size limits.
2. A cutting length is never below the ordered length plus trim.
3. Classes never overlap.
4. No cell promises more than the mill would pay.
5. A grid never has more classes, or finer ones, than the harvester accepts.
6. Nothing is lost silently: every acceptable size left out, every flattened premium and every condition to judge by eye is in the report.
7. Inputs are never overwritten, bad input never replaces the last grids, and the grids are never half written.

## Other rules
- A mill scales a log as the longest ordered length that it holds with trim. If a cutting window reaches the next ordered length, the cell gets the lower of the prices.
- A premium for one length that's lost because the cutting window reaches the next is listed by its sizes and prices, and not by its line.
- A length whose cutting window would overshoot the mill's most trim gets no class. Nor does one whose cutting length rounds up to hold a longer ordered length, even if it's preferred, since no log would be scaled as it.
- A size whose price comes to nothing after deductions has no enabled cell, and is listed as left out. A cell whose price only rounds down to 0 stays enabled.
- Diameter classes follow each other with no gaps, and a boundary is only put at a step next to one of the mill's limits, or at the harvester's own.
- Of the grids that it tries, the search takes the one with most preferred lengths, then most value on the sample, then the widest and best paid cells, then fewest diameter classes. A length with no enabled cell is dropped.
- A length that's dropped while a length class is free is put down to what keeps it out: another length's class that it would overlap, the diameter classes, or a price that rounds down to 0.
- A past log is valued as one piece, cut back to whichever length pays most, with its top unchanged and the offcut worth nothing. Its volume is its top's area times the ordered length, so values are estimates for comparing losses.
- A log's loss is put down to the size at which the mill would pay most for it. "The mill's prices" leave out premiums that are judged by eye, and allow for such deductions, as the cells do.
- The tables of losses give tops to the nearest 0.01 mm, and a range there that ends at a butt limit includes its end. The grids are never rounded.
- Tops that would fit a butt limit only with less than the steepest taper aren't listed as left out. The limit is listed to judge by eye.
- A product that the harvester can't make at all is reported, has no rows in the CSV, and isn't an error. Nor is a sample with no rows.
- Species, grades and products are compared without regard to case, or to the kind and number of spaces between words. A product can't be listed twice, and a setting can't be given twice for one product.
- Lines end with LF or CR LF. Any other line break in the middle of a line of a price list or the harvester's file is refused.
- A sample may be separated by commas, semicolons, tabs or bars. With semicolons it may have decimal commas.
- The grids are saved before the report is printed.
- Numbers are refused outside these ranges: sizes up to 100 m, a past log's top up to 10 m, 1 to 100 classes, a range of lengths in steps of 1 cm or more, units of 0.001 to 1000 m3, and prices up to a billion per m3.
