// A product's length and diameter classes, and the price in each cell. This module is the only
// place that can make a Grid, so its rules hold however the classes were chosen.
import ./machine { Machine }
import ./order { Order, Terms, same_until_next_change }
import ./units { Distance }

// Logs that are cut for the mill's `ordered` length. They come out at least `cut` long, and
// shorter than `under`.
pub data LengthClass { ordered: Distance, cut: Distance, under: Int }

// Logs whose top diameter is at least `from` and less than `under`.
pub data DiameterClass { from: Distance, under: Distance }

// There's a cell for each diameter class. It holds the price for a cubic metre, or none if it's
// disabled.
pub data Row { class: LengthClass, cells: List<Int?> }

pub type Grid {
  pub readonly order: Order,
  pub readonly machine: Machine,
  pub readonly columns: List<DiameterClass>,
  pub readonly rows: List<Row>,
}
  // A cutting length is never below the ordered length plus the mill's trim.
  claim every row in @rows {
    @order.terms.lengths.has(row.class.ordered)
      and row.class.cut >= row.class.ordered + @order.terms.min_trim
  }
  // It holds the crew's trim too, and is rounded up by less than one of the harvester's steps.
  claim every row in @rows { is_shortest_cut(@order.terms, @machine, row.class) }
  // A row is for the longest ordered length that has its cutting length.
  claim every row in @rows { is_longest_for_its_cut(@order.terms, @machine, row.class) }
  // Only the crew's trim can make a cutting length hold a longer ordered length than the row's.
  claim if @machine.crew_trim is none {
    every row in @rows {
      every other in @order.terms.lengths {
        other <= row.class.ordered or other + @order.terms.min_trim > row.class.cut
      }
    }
  }
  // The mill accepts every log in an enabled cell, and pays at least the cell's price.
  claim every row in @rows { is_safe_row(@order.terms, row, @columns) }
  // No cell is disabled, or priced a step lower, where that isn't needed to keep it safe.
  claim every row in @rows {
    every i in 0..@columns.size {
      i < row.cells.size
        and is_best_cell(@order.terms, @machine, row.class, @columns[i], row.cells[i])
    }
  }
  // Classes never overlap.
  claim every i in 0..@rows.size {
    every j in 0..i { @rows[j].class.under <= @rows[i].class.cut }
  }
  claim every i in 0..@columns.size {
    every j in 0..i { @columns[j].under <= @columns[i].from }
  }
  // The harvester accepts the classes.
  claim @rows.size <= @machine.length_classes and @columns.size <= @machine.diameter_classes
  claim every row in @rows { can_cut(@machine, row.class) }
  claim every column in @columns { can_measure(@machine, column) }
  claim every row in @rows {
    every cell in row.cells {
      if cell is some(price) { price >= 0 and price % @machine.price_step == 0 }
    }
  }

pub spec fn is_for(grid: Grid, order: Order, harvester: Machine) -> Bool {
  identical(grid.order, order) and grid.machine == harvester
}

pub proof fn cell_is_bought(grid: Grid, row: Row, at: Size, top: Int) {
  require grid.rows.has(row)
  require at < grid.columns.size and grid.columns[at].from <= top < grid.columns[at].under
  claim at < row.cells.size
    and if row.cells[at] is some(price) { grid.order.terms.buys(row.class.ordered, top, price) }
}

spec fn can_cut(machine: Machine, class: LengthClass) -> Bool {
  class.cut % machine.length_step == 0
    and class.cut <= machine.max_length
    and class.under == class.cut + machine.window
}

// The cutting length has all the trim that's asked for, and one that's a step shorter wouldn't.
spec fn is_shortest_cut(terms: Terms, machine: Machine, class: LengthClass) -> Bool {
  trim = class.cut - class.ordered
  is_enough_trim(terms, machine, trim)
    and not is_enough_trim(terms, machine, trim - machine.length_step)
}

spec fn is_enough_trim(terms: Terms, machine: Machine, trim: Int) -> Bool {
  trim >= terms.min_trim and if machine.crew_trim is some(wanted) { trim >= wanted }
}

spec fn can_measure(machine: Machine, class: DiameterClass) -> Bool {
  class.from % machine.diameter_step == 0
    and class.under % machine.diameter_step == 0
    and class.from < class.under <= machine.max_diameter
}

// The mill takes a log of this real size for at least `price`, whether it's scaled as `promised` or
// as any longer length that it holds with the least trim.
spec fn is_paid_for(terms: Terms, length: Int, top: Int, promised: Int, price: Int) -> Bool {
  terms.butt_fits(length, top)
    and is_allowed_trim(terms, length - promised)
    and every ordered in terms.lengths {
      if promised <= ordered <= length - terms.min_trim { terms.pays_at_least(ordered, top, price) }
    }
}

spec fn is_allowed_trim(terms: Terms, trim: Int) -> Bool {
  trim >= terms.min_trim and if terms.max_trim is some(most) { trim <= most }
}

spec fn is_safe_cell(terms: Terms, class: LengthClass, column: DiameterClass, price: Int) -> Bool {
  every length in class.cut..class.under {
    every top in column.from..column.under { is_paid_for(terms, length, top, class.ordered, price) }
  }
}

spec fn is_best_cell(
  terms: Terms,
  machine: Machine,
  class: LengthClass,
  column: DiameterClass,
  cell: Int?,
) -> Bool {
  every safe in 0..=Int.max_value() {
    if is_safe_cell(terms, class, column, safe) {
      cell is some(price) and safe < price + machine.price_step
    }
  }
}

spec fn is_safe_row(terms: Terms, row: Row, columns: [DiameterClass]) -> Bool {
  row.cells.size == columns.size and every i in 0..columns.size {
    if row.cells[i] is some(price) { is_safe_cell(terms, row.class, columns[i], price) }
  }
}

// Every log in the class holds an ordered length, with an amount of trim that the mill allows.
spec fn has_right_trim(terms: Terms, class: LengthClass) -> Bool {
  terms.lengths.has(class.ordered)
    and class.cut < class.under <= 2 * units.max_distance
    and is_allowed_trim(terms, class.cut - class.ordered)
    and is_allowed_trim(terms, class.under - 1 - class.ordered)
}

// No longer ordered length has the same cutting length.
spec fn is_longest_for_its_cut(terms: Terms, machine: Machine, class: LengthClass) -> Bool {
  every other in terms.lengths {
    other <= class.ordered
      or not is_shortest_cut(terms, machine, LengthClass { ..class, ordered: other })
  }
}

pub type Uncuttable = not_ordered | too_long | too_much_trim | rounds_to_longer

// Adds the crew's trim, or else the mill's, to an ordered length, and rounds up to the harvester's
// step.
pub fn length_class(terms: Terms, machine: Machine, ordered: Distance) -> LengthClass {
  claim if succeeds { result.ordered == ordered }
  claim if succeeds { has_right_trim(terms, result) and can_cut(machine, result) }

  // No more wood is given away than the step makes necessary.
  claim if succeeds { is_shortest_cut(terms, machine, result) }

  // A length is lost only to the harvester's limits, the mill's most trim, or a longer one that has
  // the same cut.
  claim every class: LengthClass {
    if class.ordered == ordered
        and has_right_trim(terms, class)
        and is_shortest_cut(terms, machine, class)
        and can_cut(machine, class)
        and is_longest_for_its_cut(terms, machine, class) {
      succeeds
    }
  }

  if not terms.lengths.has(ordered) { fail Uncuttable.not_ordered }

  // With less than its own least trim, the mill wouldn't take the log as this length.
  trim = max(machine.crew_trim else terms.min_trim, terms.min_trim)
  cut = (ordered + trim).round_up(machine.length_step)
  if cut > machine.max_length { fail Uncuttable.too_long }
  under = cut + machine.window
  if terms.max_trim is some(most) and under - 1 > ordered + most { fail Uncuttable.too_much_trim }
  if terms.lengths.any(other => ordered < other <= cut - trim) { fail Uncuttable.rounds_to_longer }

  LengthClass { ordered, cut, under }
}

// Returns the lowest price that the mill pays for a log in a cell, rounded down to the harvester's
// step, or none if there's a log in it that the mill doesn't accept.
pub fn cell_price(
  terms: Terms,
  machine: Machine,
  class: LengthClass,
  column: DiameterClass,
) -> Int? {
  require column.from < column.under
  require 0 < class.under <= 2 * units.max_distance
  claim if has_right_trim(terms, class) and result is some(price) {
    is_safe_cell(terms, class, column, price)
  }

  claim if has_right_trim(terms, class) { is_best_cell(terms, machine, class, column, result) }
  claim if result is some(price) { price >= 0 and price % machine.price_step == 0 }

  units.round_down(try unrounded_price(terms, class, column), machine.price_step)
}

// Like `cell_price`, before the rounding.
pub fn unrounded_price(terms: Terms, class: LengthClass, column: DiameterClass) -> Int? {
  require column.from < column.under
  require 0 < class.under <= 2 * units.max_distance
  claim if has_right_trim(terms, class) and result is some(price) {
    every lower in 0..=price { is_safe_cell(terms, class, column, lower) }
  }

  claim every safe in 0..=Int.max_value() {
    if has_right_trim(terms, class) and is_safe_cell(terms, class, column, safe) {
      result is some(price) and safe <= price
    }
  }

  claim if result is some(price) { price >= 0 }

  // Each length that's asked about below has a log in the cell, so no safe price is above its own.
  prove every safe in 0..=Int.max_value() {
    every ordered in terms.lengths {
      if has_right_trim(terms, class)
          and is_safe_cell(terms, class, column, safe)
          and class.ordered <= ordered < class.under - terms.min_trim {
        every top in column.from..column.under {
          is_paid_for(terms, max(class.cut, ordered + terms.min_trim), top, class.ordered, safe)
            and terms.pays_at_least(ordered, top, safe)
        }
      }
    }
  }

  if column.under > terms.top_limit(class.under - 1) { return none }
  var lowest = try lowest_quote(terms, class.ordered, column)

  // The crew's trim or the window may take a log to longer lengths, and it may be scaled as any.
  for at, ordered in terms.lengths {
    invariant lowest >= 0
      and is_paid_across(terms, class.ordered, column.from, column.under, lowest)
    invariant every other in terms.lengths[..at] {
      if class.ordered < other < class.under - terms.min_trim {
        is_paid_across(terms, other, column.from, column.under, lowest)
      }
    }

    if class.ordered < ordered < class.under - terms.min_trim {
      lowest = min(lowest, try lowest_quote(terms, ordered, column))
    }
  }

  lowest
}

// The mill pays `price`, and so any lower one, at each of these diameters.
spec fn is_paid_across(terms: Terms, ordered: Int, from: Int, under: Int, price: Int) -> Bool {
  every top in from..under {
    every lower in 0..=price { terms.pays_at_least(ordered, top, lower) }
  }
}

fn lowest_quote(terms: Terms, ordered: Int, column: DiameterClass) -> Int? {
  require column.from < column.under
  claim if result is some(price) {
    price >= 0 and is_paid_across(terms, ordered, column.from, column.under, price)
  }

  claim every paid in 0..=Int.max_value() {
    if every top in column.from..column.under { terms.pays_at_least(ordered, top, paid) } {
      result is some(price) and paid <= price
    }
  }

  var lowest = Int.max_value(), at: Int = column.from
  while at < column.under {
    // The price so far is safe for the tops that have been passed.
    invariant lowest >= 0 and is_paid_across(terms, ordered, column.from, at, lowest)

    lowest = min(lowest, try terms.quote(ordered, at))
    next = terms.next_change(at, column.under)
    prove every top in at..next {
      every lower in 0..=lowest { terms.pays_at_least(ordered, top, lower) }
    } by {
      same_until_next_change(terms, ordered, at, top)
    }

    at = next
  }

  lowest
}

// Prices every cell of these classes, which go from small to large. Returns none if they overlap,
// or if the harvester wouldn't accept them.
pub fn Grid.of(
  order: Order,
  machine: Machine,
  lengths: [Distance],
  columns: [DiameterClass],
) -> Grid? {
  claim if result is some(grid) { identical(grid.order, order) and grid.machine == machine }

  if lengths.size > machine.length_classes or columns.size > machine.diameter_classes {
    return none
  }

  if not are_usable(machine, columns) { return none }
  var rows = List<Row>()
  for ordered in lengths {
    class = length_class(order.terms, machine, ordered) catch _ { return none }
    if rows.any(row => row.class.under > class.cut) { return none }
    rows.push(priced_row(order.terms, machine, class, columns))
  }

  Grid { order, machine, columns: copy columns, rows }
}

fn are_usable(machine: Machine, columns: [DiameterClass]) -> Bool {
  step = machine.diameter_step
  for i, column in columns {
    if column.from % step != 0 or column.under % step != 0 { return false }
    if column.from >= column.under or column.under > machine.max_diameter { return false }
    if columns[..i].any(earlier => earlier.under > column.from) { return false }
  }

  true
}

fn priced_row(terms: Terms, machine: Machine, class: LengthClass, columns: [DiameterClass]) -> Row {
  claim result.class == class
  claim if has_right_trim(terms, class) { is_safe_row(terms, result, columns) }

  claim result.cells.size == columns.size
  claim every cell in result.cells {
    if cell is some(price) { price >= 0 and price % machine.price_step == 0 }
  }

  claim if has_right_trim(terms, class) {
    every i in 0..columns.size {
      is_best_cell(terms, machine, class, columns[i], result.cells[i])
    }
  }

  var cells = List<Int?>()
  for column in columns { cells.push(cell_price(terms, machine, class, column)) }
  Row { class, cells }
}
