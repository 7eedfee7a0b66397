// Splits all the sizes that a mill accepts into bands, by what becomes of them in a grid.
import ./grid { DiameterClass, Grid, LengthClass, cell_price, length_class }
import ./order { cubic_metre, no_upper_limit }
import ./units { Distance, round_down }

pub table Gap       | reason: Str {
  too_long          | "longer than the harvester cuts"
  too_much_trim     | "the cutting window overshoots the mill's trim"
  no_length_class   | "no length class"
  too_close         | "its length class would overlap another"
  too_thick         | "thicker than the harvester takes"
  no_diameter_class | "no diameter class"
  mixed_cell        | "shares a cell with sizes that the mill refuses"
}

pub type Fate =
  | left_out(Gap)
  | flattened(Flattening)
  | kept  // The cell has the mill's price, rounded down to the harvester's step.

// `premiums` has the price list's lines for the premiums that the cell doesn't carry.
pub data Flattening { mill_price: Int, cell_price: Int, premiums: List<Text> }

// Top diameters of one ordered length that have one price at the mill, and one fate.
pub data Band { from: Int, under: Int, mill_price: Int, cell_price: Int?, fate: Fate }

// Returns the bands of an ordered length, from thin to thick.
pub fn of_length(grid: Grid, ordered: Distance) -> List<Band> {
  terms = grid.order.terms
  limit = terms.top_limit(ordered + terms.min_trim)
  var edges: List<Int> = [grid.machine.max_diameter]
  for column in grid.columns { edges.extend([column.from, column.under]) }

  var bands = List<Band>(), from = 0
  while from < limit {
    under = min(
      terms.next_change(from, limit),
      edges.filter(edge => edge > from).min() else no_upper_limit,
    )
    if terms.quote(ordered, from) is some(mill_price) {
      bands.push(band(grid, ordered, from, under, mill_price))
    }

    from = under
  }

  bands
}

fn band(grid: Grid, ordered: Distance, from: Int, under: Int, mill_price: Int) -> Band {
  (column, cell_price) = find_cell(grid, ordered, from) catch Gap(gap) {
    return Band { from, under, mill_price, cell_price: none, fate: :left_out(gap) }
  }

  terms = grid.order.terms
  offered = terms.adjustments.filter(rule => rule.amount > 0 and rule.covers(ordered, from))
  is_only_rounded = cell_price == round_down(mill_price, grid.machine.price_step)
  lost = if is_only_rounded {
    // A premium that's smaller than the price step can vanish in the rounding.
    offered.filter(rule => i128(rule.amount) * cubic_metre / terms.unit <= mill_price - cell_price)
  } else {
    offered.filter(rule => rule.from > column.from or rule.under < column.under)
  }

  fate: Fate = if is_only_rounded and lost.is_empty() {
    :kept
  } else {
    :flattened(Flattening { mill_price, cell_price, premiums: lost.map(rule => rule.text) })
  }

  Band { from, under, mill_price, cell_price, fate }
}

// Returns the diameter class and price of the enabled cell for a size, or fails with the reason.
fn find_cell(grid: Grid, ordered: Distance, top: Int) -> (DiameterClass, Int) {
  class = length_class(grid.order.terms, grid.machine, ordered) catch e {
    match e {
      :too_long => fail Gap.too_long
      :too_much_trim => fail Gap.too_much_trim
      :not_ordered => panic("only ordered lengths have bands")
    }
  }

  row = grid.rows.first_where(each => each.class.ordered == ordered)
  if row is none and obstacle(grid, class) is some(gap) { fail gap }
  if top >= grid.machine.max_diameter { fail Gap.too_thick }
  at = grid.columns.find_where(column => column.from <= top < column.under)
    else fail Gap.no_diameter_class
  column = grid.columns[at]
  if row is some(found) { return (column, found.cells[at] else fail Gap.mixed_cell) }

  // A length with a cell to enable can still be passed over, as when its price rounds down to 0.
  if cell_price(grid.order.terms, grid.machine, class, column) is none { fail Gap.mixed_cell }
  fail Gap.no_length_class
}

// Returns why this class can't be added to the grid, or none if there's room for it.
fn obstacle(grid: Grid, class: LengthClass) -> Gap? {
  if grid.rows.size == grid.machine.length_classes { return :no_length_class }
  overlaps = grid.rows.any(row => row.class.cut < class.under and class.cut < row.class.under)
  if overlaps { :too_close } else { none }
}
