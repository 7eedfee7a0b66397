# Reviews

## 2027-01-08, at fc172e4
I found three small bugs. None makes a cell unsafe or loses data.

**What I tried**
- 2,500 random sets of up to three products, alone and with `--together`, with and without a crew
  trim, against a separate brute-force model. It agreed on every cutting length and cell, on the
  preferred lengths and value of the best grid, on the total and on each preference's cost.
- Samples with each separator, decimal commas, quotes, a byte order mark, lone CRs, repeated columns
  and ragged rows, and odd numbers in a price list.
- `--out` at an input, behind links, on a full disk and at /dev/stdout, and one price list twice.
- Up to 100 classes each way, 10,000 lengths, 4,500 price lines or six rival products, on 20,000
  logs. The slowest run took 8 s. I didn't run slow/largest.sh.

Unless a case says otherwise, it uses example/harvester.txt, example/past-logs.csv and this list:

    mill M
    prices per m3
    product Spruce, A
    lengths 4 m
    trim 10 cm
    price 60 top from 15 cm

### Bugs, worst first
1. **A no-break space after `grade` in the sample's header silently drops every log's grade.**
   - Input: `printf 'species,grade\302\240,length_cm,top_mm\nSpruce,C,412,233\n'`.
   - Right: "No product takes Spruce, C (1 log).", as with an ordinary space there, or a refusal.
     The header looks the same on screen, and a grade C log doesn't suit a grade A product.
   - Seen: exit code 0 and no warning. The log counts for Spruce, A and is valued at 10.23.
2. **A valid sample with semicolons is refused if a column's name has several commas.**
   - Input: the header `species;length_m;top_cm;notes (rot, sweep, crook, stain, etc.)`, and 50
     rows of `Spruce;4,12;23,3;`.
   - Right: 50 logs worth 511.66, as without `stain, `. NOTES.md allows semicolons with decimal
     commas.
   - Seen: exit code 1, "there's no column called species". With the names in quotes, it's "there's
     text after a cell's closing quote".
3. **A tie between two lengths doesn't go to the grid with fewest diameter classes.**
   - Input: `length classes 1`, `diameter classes 2`, a sample with no rows, and these lengths and
     prices:

         lengths 4 5 m
         price 60 top from 10 cm under 20 cm lengths 4 m
         price 80 top from 20 cm under 30 cm lengths 4 m
         price 70 top from 10 cm under 30 cm lengths 5 m

   - Right: 5 m with one class, 100-300 at 70. The grids are as wide and on average as well paid,
     and NOTES.md then asks for "fewest diameter classes".
   - Seen: 4 m with two classes. It costs nothing on the sample.

### For the owner to decide
README.md or NOTES.md gives each of these as a rule or an open question, but each could hurt.
1. **A crew trim can remove nearly all of a product.** With `lengths 3 to 5.5 m by 10 cm`,
   `trim 5 cm` and `price 40 top from 6 cm`, adding `crew trim 15 cm` leaves only 5.5 m. The loss
   goes from 1.3% to 95.4%, though the mill would buy the logs, as the next length up. The reason
   that's given blames rounding, and not the crew's trim.
2. **A crew trim below the mill's is set aside with no note.** `crew trim 5 cm` cuts 4 m at 410,
   where the ticket says 405. That keeps the logs saleable, but only the cutting length shows it.
3. **A deduction by eye is counted for every log, and its cost isn't shown.** `deduct 60 if rotten`
   leaves no grid, and reports 0.00 lost on logs that are otherwise worth 346.81. Also, sizes after
   the `if` are read as part of the condition, so `deduct 20 if stained top from 40 cm` takes 20 off
   every size.
4. **Tops that may break a butt limit aren't among the losses.** With `max butt 30 cm`, 12 of the 25
   logs drop out of the product's figures, which show just 10.50 lost. The mill would take those
   that taper little enough, but tops of 238.5 to 300 mm aren't listed as left out.
5. **The most trim is measured from the length that was aimed at.** `lengths 3 to 5 m by 1 cm` with
   `trim 10 to 13 cm` gets no grid, though every log would be within the trim of the length that
   it's scaled as, except at 5 m.
6. **A gap in the diameters that a mill buys uses up a class.** With `diameter classes 2`, and
   prices for 15 to 22 cm and 25 to 40 cm, only the second range gets a class, and 33.1% is lost.
   A harvester that allows gaps between classes would lose nothing.
