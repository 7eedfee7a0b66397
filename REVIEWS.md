# Reviews

## 2027-01-08, at fc172e4
I found three small bugs. None makes a cell unsafe or loses data.

**What I tried**
- 2,500 random sets of up to three products, alone and with `--together`, with and without a crew
  trim, against a separate brute-force model. It agreed on every cutting length and cell, on the
  preferred lengths and value of the best grid, on the total and on each preference's cost.
- Samples with each separator, decimal commas, quotes, a byte order mark, lone CRs, repeated columns
  and ragged rows, and odd numbers in a price list.
- `--out` at an input, behind links, on a full disk and at /dev/stdout, and one price list twice.
- Up to 100 classes each way, 10,000 lengths, 4,500 price lines or six rival products, on 20,000
  logs. The slowest run took 8 s. I didn't run slow/largest.sh.

Unless a case says otherwise, it uses example/harvester.txt, example/past-logs.csv and this list:

    mill M
    prices per m3
    product Spruce, A
    lengths 4 m
    trim 10 cm
    price 60 top from 15 cm

### Bugs, worst first
1. **A no-break space after `grade` in the sample's header silently drops every log's grade.**
   - Input: `printf 'species,grade\302\240,length_cm,top_mm\nSpruce,C,412,233\n'`.
   - Right: "No product takes Spruce, C (1 log).", as with an ordinary space there, or a refusal.
     The header looks the same on screen, and a grade C log doesn't suit a grade A product.
   - Seen: exit code 0 and no warning. The log counts for Spruce, A and is valued at 10.23.
2. **A valid sample with semicolons is refused if a column's name has several commas.**
   - Input: the header `species;length_m;top_cm;notes (rot, sweep, crook, stain, etc.)`, and 50
     rows of `Spruce;4,12;23,3;`.
   - Right: 50 logs worth 511.66, as without `stain, `. NOTES.md allows semicolons with decimal
     commas.
   - Seen: exit code 1, "there's no column called species". With the names in quotes, it's "there's
     text after a cell's closing quote".
3. **A tie between two lengths doesn't go to the grid with fewest diameter classes.**
   - Input: `length classes 1`, `diameter classes 2`, a sample with no rows, and these lengths and
     prices:

         lengths 4 5 m
         price 60 top from 10 cm under 20 cm lengths 4 m
         price 80 top from 20 cm under 30 cm lengths 4 m
         price 70 top from 10 cm under 30 cm lengths 5 m

   - Right: 5 m with one class, 100-300 at 70. The grids are as wide and on average as well paid,
     and NOTES.md then asks for "fewest diameter classes".
   - Seen: 4 m with two classes. It costs nothing on the sample.

### For the owner to decide
README.md or NOTES.md gives each of these as a rule or an open question, but each could hurt.
1. **A crew trim can remove nearly all of a product.** With `lengths 3 to 5.5 m by 10 cm`,
   `trim 5 cm` and `price 40 top from 6 cm`, adding `crew trim 15 cm` leaves only 5.5 m. The loss
   goes from 1.3% to 95.4%, though the mill would buy the logs, as the next length up. The reason
   that's given blames rounding, and not the crew's trim.
2. **A crew trim below the mill's is set aside with no note.** `crew trim 5 cm` cuts 4 m at 410,
   where the ticket says 405. That keeps the logs saleable, but only the cutting length shows it.
3. **A deduction by eye is counted for every log, and its cost isn't shown.** `deduct 60 if rotten`
   leaves no grid, and reports 0.00 lost on logs that are otherwise worth 346.81. Also, sizes after
   the `if` are read as part of the condition, so `deduct 20 if stained top from 40 cm` takes 20 off
   every size.
4. **Tops that may break a butt limit aren't among the losses.** With `max butt 30 cm`, 12 of the 25
   logs drop out of the product's figures, which show just 10.50 lost. The mill would take those
   that taper little enough, but tops of 238.5 to 300 mm aren't listed as left out.
5. **The most trim is measured from the length that was aimed at.** `lengths 3 to 5 m by 1 cm` with
   `trim 10 to 13 cm` gets no grid, though every log would be within the trim of the length that
   it's scaled as, except at 5 m.
6. **A gap in the diameters that a mill buys uses up a class.** With `diameter classes 2`, and
   prices for 15 to 22 cm and 25 to 40 cm, only the second range gets a class, and 33.1% is lost.
   A harvester that allows gaps between classes would lose nothing.

## 2027-01-08, second review, at 0a3ce9a
I looked where the first review didn't, and found three more small bugs. None makes a cell unsafe or
loses data. The code hasn't changed since then, so its three still stand.

**What I tried**
- 3,000 random sets of up to three products, in metric and imperial units, priced per m3, ft3 and
  MBF, against a separate model of the report. Given the saved grids, it agreed on each product's
  totals, the logs and amount in each row of losses, "Lost to rounding" and "Where the logs go". Like
  the program, it rounds a top's area down to a whole mm2, which makes 125.664 m3 into 125.660. I
  tried the "Why" column only by hand.
- 279 searches that were cut short, each against 20 runs on some of its lengths. One was beaten, by
  0.4%, and its report had the warning.
- Two price lists in one file, a list cut short, repeated lines and options, the grids as the sample,
  `-` as a file, and a hard link at `--out`. Samples with ditto and inch marks, empty rows, a title
  and Latin-1.
- slow/largest.sh, which passed in 44 s, and 100 rival products of 198 prices each, which took 7 s.

Cases use the same files and list as the first review, unless they say otherwise.

### Bugs, worst first
1. **The report blames a premium that the cell carries in full.**
   - Input: `diameter classes 1`, and these lines added to the list:

         premium 9 top from 25 cm
         deduct 20 top from 32 cm

   - Right: the cell's 49.00 is 60 + 9 - 20, so it has the whole premium. Tops of 250-320 lose 20 a m3
     because they share the deduction, and the reason is "shares a cell with cheaper sizes".
   - Seen: `4 m  250-320  4  18.08  69.00  49.00  premium 9 top from 25 cm`. The only reason that's
     given for losing 20 is a premium of 9. The grid and the amounts are right.
2. **A taper in inches and feet can cost a whole diameter step, where a cell just meets the butt limit.**
   - Input: `taper 1 in per 8 ft`, `length step 1 in`, `diameter step 1 in` and `cutting window 2 in`.
     The list has `lengths 15 ft`, `trim 10 in` and `max butt 22 in`. The sample is one log of 16 ft
     with a top of 19.5 in.
   - Right: the cell runs to 508 mm (20 in) and nothing is lost. Its logs are under 16 ft, so their
     butts are under 22 in, and README.md says that cells stop where a log would reach the limit.
     The same case with `taper 3 in per 16 ft` and `max butt 23 in` does run to 508.
   - Seen: the cell stops at 482.6 mm (19 in), and the log's 52.85 is lost as "no diameter class".
3. **A no-break space after a mill's name or a species lets a product be listed twice.**
   - Input: the list, and a copy of it made by `sed 's/mill M/&\xc2\xa0/'`. A second product with a
     no-break space before the comma of `Spruce, A` gets through too.
   - Right: exit code 1, "the product 'M: Spruce, A' is listed twice", as with an ordinary space
     there. NOTES.md says that the kind of space doesn't count, and that no product is listed twice.
   - Seen: exit code 0, and the CSV has two grids for the one product.

### For the owner to decide
Each of these could be what's wanted, but each could hurt.
1. **Premiums that overlap add up with no note, which can promise more than the mill pays.** If a
   mill's tiers are typed as `premium 5 top from 20 cm` and `premium 8 top from 30 cm`, thick logs get
   73 and not 68. A line that's pasted twice counts twice. Prices that overlap do get a note.
2. **Prices that overlap hide their cost.** Adding `price 70 top from 20 cm` and
   `price 80 top from 30 cm` gives one cell of 60 and "0.00 lost", on logs that are worth 426.44
   with `overlapping prices highest` and 346.81 without. The notes name the lines, but no amount.
3. **A crew trim steers the grid away from the lengths that are cut most.** Past logs were cut with
   the old trim, so most are too short for their own length. With `crew trim 15 cm`, the example's
   Granvik sawlog drops 4.3 and 5.5 m for 4 and 4.6 m. The ticket asks for this, but standing trees
   could still be cut to those lengths.
4. **Part of a sample can be dropped with no warning.** A ditto mark (`"`) in a column of notes
   swallows every row up to the next one, so five logs with dittos in rows 2 and 5 count as two. Of
   `--logs a.csv --logs b.csv`, only the last is read. If the column `grade` is called `quality`, the
   grade A product gets 85 logs and not 25.
5. **A search that's cut short can miss a preferred length that plainly fits.** With
   `lengths 3 to 6 m by 1 cm` and `prefer 4 to 4.12 m`, it keeps three, though 4, 4.04, 4.08 and 4.12
   fit. The report does warn that a better set may exist.
6. **Several products of any length take minutes with `--together`, even on 120 logs.** Ten with
   `lengths 3 to 6 m by 1 cm`, `max butt 60 cm` and 16 prices an inch apart, on 12 by 8 classes and
   `diameter step 1 mm`, took 105 s on four cores. They took 22 s without `--together`.
7. **`--out g.csv > g.csv` loses the report,** with exit code 0. The file has just the grids.
