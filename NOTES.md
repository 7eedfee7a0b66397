# Notes

## Open questions
There are none.

## Rules that must always hold
1. A cell is enabled only if every log in its size range meets the mill's size limits.
2. A cutting length is never below the ordered length plus the mill's least trim, nor plus the crew's trim if there is one.
3. Classes never overlap.
4. No cell promises more than the mill would pay, whether a log is scaled as its row's length or as a longer one that the window reaches.
5. A grid never has more classes, or finer ones, than the harvester accepts.
6. Nothing is lost silently: every acceptable size left out, every flattened premium and every condition to judge by eye is in the report.
7. Inputs are never overwritten, bad input never replaces the last grids, and the grids are never half written.
8. A preference's stated cost is what the sample would gain if the `prefer` lines were deleted and the command run again. With `--together`, it's what the total would gain if only that grid were chosen again without them. It's never more than the product's loss, or the loss that it's shown beside.
9. An ordinary file is never replaced unless it was empty or began with the grids' header.
10. Choosing together never lowers the total, which is the exact "In grid" value of "Each log once", or any product's number of preferred lengths. It always finishes.
11. A log goes to one product at most, and the exact values in "Where the logs go" add up to the total.
12. A `crew trim` line never changes what the past logs are worth at the mill's prices. Without one, the grids and the report go by the price lists' trim alone.
13. The CSV and the report give the same cutting lengths.
14. Every log in the sample is read, or the run is refused and the last grids stay.

## Other rules
- The grids are saved as CSV, for no one make of harvester, and are shown in the report for keying in.
- Where price lines overlap, the lowest counts unless the list says otherwise.
- A premium that's judged by eye is never in a cell, and such a deduction always is, even if it takes the whole price. That size's past logs are then valued at 0, so the loss shown is 0. For a rare fault, write `check` instead.
- Tops that meet a butt limit only with less than the steepest taper count as refused, so they aren't listed as left out and add no loss. The limit is listed to judge by eye.
- Without `--together`, each grid is chosen on its own, from every past log that suits its product. With it or without, a product's section values all those logs.
- `--together` starts from those grids. It finds each product's best grid with the others as they stand, makes the one change that raises the total most, and repeats until none does. A tie goes to the product that's first in the report.
- There, best means most preferred lengths, then highest total, then as for a grid on its own. A change that leaves the total as it is isn't made, even if it's back to the grid chosen alone.
- If such a search is cut short, its grid is used unless it has fewer preferred lengths than the present one. A product is warned about if any search for its grid was cut short, even one whose grid wasn't used.
- A grid is noted as changed only if it ends up different from the one chosen alone. That comes after the notes on preferences and before the others.
- A log goes to the product whose grid pays most for it, or the first of those. It's cut to the length that pays most there, or the longest of those. A log that fetches nothing goes nowhere.
- Each figure in "Where the logs go" is rounded from its exact amount, halves up, so the printed rows may not add up to the printed total.
- A preferred length comes before any value on the sample, in the choice of diameter classes too. To have it weighed instead, give it a `premium` and no `prefer`.
- Without `--together`, the cost of a product's preferences is what its past logs fetch in the grid that it would get with no `prefer` lines, less what they fetch in its own. With it or without, the exact cost is rounded as other money is, and is noted if that gives 0.01 or more, after any "The mill prefers" note and before the others.
- If either of those two searches is cut short, the cost uses the grid that it finds. The report never warns about the search without preferences.
- A preference's cost is exact, even if that makes a product with hundreds of lengths take more than twice as long.
- With a `crew trim` line, even of 0, every product's logs that are just too short are put down to "a cutting length with the crew's trim", even where the mill's least trim or the length step set that length.
- A crew trim below a mill's least trim gives way to the mill's, with no note.
- A cutting window reaches a longer ordered length if a log in it holds that length with the mill's least trim, whatever the crew's.
- A flattened premium isn't named if all its cell's cheapest tops have it. Those go by unrounded prices, at any length that the window reaches. Where a size loses only to the price step, a premium is named if it's no more than that loss.
- A premium for one length that's lost because the cutting window reaches the next is listed by its sizes and prices, and not by its line.
- A length whose cutting window would overshoot the mill's most trim gets no class. Nor does one that has the same cutting length as a longer ordered length, even if it's preferred.
- A size whose price comes to nothing after deductions has no enabled cell, and is listed as left out. A cell whose price only rounds down to 0 stays enabled.
- Diameter classes follow each other with no gaps, and a boundary is only put at a step next to one of the mill's limits, or at the harvester's own.
- Of the grids that it tries, the search takes the one with most preferred lengths, then most value on the sample, then the widest and best paid cells, then fewest diameter classes. A length with no enabled cell is dropped.
- A length that's dropped while a length class is free is put down to what keeps it out: another length's class that it would overlap, the diameter classes, or a price that rounds down to 0.
- A past log is valued as one piece, cut back to whichever length pays most, with its top unchanged and the offcut worth nothing. Its volume is its top's area times the ordered length, so values are estimates for comparing losses.
- A log's loss is put down to the size at which the mill would pay most for it. "The mill's prices" leave out premiums that are judged by eye, and allow for such deductions, as the cells do.
- The tables of losses give tops to the nearest 0.01 mm, and a range there that ends at a butt limit includes its end. The grids are never rounded.
- A product that the harvester can't make at all is reported, has no rows in the CSV, and isn't an error. Nor is a sample with no rows.
- Species, grades and products are compared without regard to case, or to the kind and number of spaces between words. A product can't be listed twice, and a setting can't be given twice for one product.
- Any kind of space around a column's name, a mill, a species or a grade counts as an ordinary one, even one with no width. It's left out of the CSV and the report.
- Lines end with LF or CR LF. Any other line break in the middle of a line of a price list or the harvester's file is refused. So is a lone CR in a sample, even between quotes.
- A sample that's separated by semicolons may have decimal commas. Its other columns may share a name, but one that's read can't be repeated.
- A file at `--out` that isn't grids is refused before any input is read, and looked for again just before the save. An input is refused as an input, whatever it holds.
- The header may be the whole file, with no line end. A lone CR doesn't end its line, and a file of just a byte order mark isn't empty.
- A pipe, /dev/null, /dev/stdout and /dev/stderr are written to without that check, even if the stream is redirected to a file. A folder gives exit code 3, and so does a link that a save may not follow, such as another user's in a shared folder.
- The grids are saved before the report is printed.
- Numbers are refused outside these ranges: sizes up to 100 m, a past log's top up to 10 m, 1 to 100 classes, a range of lengths in steps of 1 cm or more, units of 0.001 to 1000 m3, and prices up to a billion per m3.
