# Notes

## Rules that must always hold
1. A cell is enabled only if every log in its size range meets the mill's size limits.
2. A cutting length is never below the ordered length plus the mill's least trim, nor plus the crew's trim if there is one.
3. Classes never overlap.
4. No cell promises more than the mill would pay, whether a log is scaled as its row's length or as a longer one that the window reaches.
5. A grid never has more classes, or finer ones, than the harvester accepts.
6. Nothing is lost silently: every acceptable size left out, every flattened premium and every condition to judge by eye is in the report.
7. Inputs are never overwritten, and nor is any ordinary file unless it was empty or began with the grids' header. Bad input never replaces the last grids, and the grids are never half written.
8. A preference's stated cost is what the sample would gain if the `prefer` lines were deleted and the command run again. With `--together`, it's what the total would gain if only that grid were chosen again without them. It's never more than the product's loss, or the loss that it's shown beside.
9. Choosing together never lowers the total, which is the exact "In grid" value of "Each log once", or any product's number of preferred lengths. It always finishes.
10. A log goes to one product at most, and the exact values in "Where the logs go" add up to the total.
11. A `crew trim` line never changes what the past logs are worth at the mill's prices.
12. The CSV and the report give the same cutting lengths.
13. Every log in the sample is read, or the run is refused and the last grids stay.

## Other rules
These are the ones that neither SPEC.md nor README.md gives.

### Reading the inputs
- Species, grades and products are compared without regard to case, or to the kind and number of spaces between words. Any kind of space around one of those, a mill or a column's name is dropped, even one with no width.
- A product can't be listed twice, and a setting can't be given twice for one product.
- Lines end with LF or CR LF. Any other line break in the middle of a line of a price list or the harvester's file is refused. So is a lone CR in a sample, even between quotes.
- A sample may have no rows, and may have decimal commas if it's separated by semicolons. Its ignored columns may share a name, but one that's read can't be repeated.
- Numbers are refused outside these ranges: sizes up to 100 m, a past log's top up to 10 m, 1 to 100 classes, a range of lengths in steps of 1 cm or more, units of 0.001 to 1000 m3, and prices up to a billion per m3.

### Choosing a grid
- Of the grids that it tries, the search takes the one with most preferred lengths, then most value on the sample, then the widest and best paid cells. Within one set of lengths, a tie goes to the fewest diameter classes. Between two sets, it goes to the one that was tried first, even if that has more classes.
- A length with no enabled cell is dropped. A product that the harvester can't make at all is reported, has no rows in the CSV, and isn't an error.
- A cutting window reaches a longer ordered length if a log in it holds that length with the mill's least trim, whatever the crew's.
- A size whose price comes to nothing after deductions, even those judged by eye, has no enabled cell. It's listed as left out, and its past logs are valued at 0. A cell whose price only rounds down to 0 stays enabled.

### Choosing together
- A product's best grid has most preferred lengths, then the highest total, and then is chosen as it would be alone. Of two changes that gain the same, the one to the product that's first in the report is made. One that gains nothing isn't, even if it's back to the grid chosen alone.
- If a search is cut short, its grid is used unless it has fewer preferred lengths than the present one. A product is warned about if any search for its grid was cut short, even one whose grid wasn't used.
- If several grids pay most for a log, it goes to the first. If several lengths there do, it's cut to the longest. A log that fetches nothing goes nowhere.

### The report
- A log's loss is put down to the size at which the mill would pay most for it.
- A length that's dropped while a length class is free is put down to what keeps it out: another length's class that it would overlap, the diameter classes, or a price that rounds down to 0.
- A flattened premium isn't named if all its cell's cheapest tops have it. Those go by unrounded prices, at any length that the window reaches. Where a size loses only to the price step, a premium is named if it's no more than that loss. One that's lost because the window reaches the next length is listed by its sizes and prices, and not by its line.
- With a `crew trim` line, even of 0, every product's logs that are just too short are put down to "a cutting length with the crew's trim", even where the mill's least trim or the length step set that length. No note says that the crew's trim gave way to a mill's.
- A preference's cost is worked out exactly, even if that makes a product with hundreds of lengths take more than twice as long. It's noted if it rounds to 0.01 or more. The report never warns that the search without preferences was cut short.
- A product's notes begin with the preferred lengths that are left out, then their cost, and then that the grid was changed. A grid counts as changed only if it ends up different from the one chosen alone.
- Each figure in "Where the logs go" is rounded from its exact amount, halves up, so the printed rows may not add up to the printed total.
- The tables of losses give tops to the nearest 0.01 mm, and a range there that ends at a butt limit includes its end. The grids are never rounded.

### Saving
- The file at `--out` is checked before any input is read, and the grids are saved before the report is printed.
  - An input is refused as an input, whatever it holds.
  - The header may be the whole file, with no line end. A lone CR doesn't end its line, and a file of just a byte order mark isn't empty.
  - A pipe, /dev/null, /dev/stdout and /dev/stderr are written to without the check for a header, even if the stream is redirected to a file.
  - A folder gives exit code 3, and so does a link that a save may not follow, such as another user's in a shared folder.
