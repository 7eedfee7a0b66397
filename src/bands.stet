// Splits all the sizes that a mill accepts into bands, by what becomes of them in a grid.
import ./grid { DiameterClass, Grid, LengthClass, cell_price, length_class }
import ./order { Rule, Terms, no_upper_limit, same_until_next_change }
import ./premiums
import ./units { Distance, round_down }

pub table Gap       | reason: Str {
  unpaid            | "the mill may pay nothing for it"
  too_long          | "longer than the harvester cuts"
  too_much_trim     | "the cutting window overshoots the mill's trim"
  rounds_to_longer  | "its cut would round up to a longer ordered length"
  no_length_class   | "no length class"
  too_close         | "its length class would overlap another"
  too_thick         | "thicker than the harvester takes"
  no_diameter_class | "no diameter class"
  mixed_cell        | "shares a cell with sizes that the mill refuses"
  worthless         | "its cell's price would round down to 0"
}

pub type Fate =
  | left_out(Gap)
  | flattened(Flattening)
  | kept  // The cell has the mill's price, rounded down to the harvester's step.

// `premiums` has the price list's lines for the premiums that the cell doesn't carry.
pub data Flattening { mill_price: Int, cell_price: Int, premiums: List<Text> }

// Top diameters of one ordered length that have one price at the mill, and one fate.
pub data Band { from: Int, under: Int, mill_price: Int, cell_price: Int?, fate: Fate }

// An enabled cell of this ordered length takes this top, and has this price.
spec fn has_cell(grid: Grid, ordered: Int, top: Int, price: Int) -> Bool {
  any row in grid.rows {
    row.class.ordered == ordered and any at, column in grid.columns {
      column.from <= top < column.under
        and at < row.cells.size
        and row.cells[at] is some(found)
        and found == price
    }
  }
}

// This size is within the mill's limits, whatever it pays. But it has no enabled cell, or one
// that's at least a whole price step below what the mill pays.
pub spec fn is_lost(grid: Grid, ordered: Int, top: Int) -> Bool {
  opaque

  terms = grid.order.terms
  is_left_out = (any rule in terms.prices { rule.covers(ordered, top) })
    and every price: Int { not has_cell(grid, ordered, top, price) }
  terms.butt_fits(ordered + terms.min_trim, top)
    and (is_left_out or is_underpaid(grid, ordered, top))
}

spec fn is_underpaid(grid: Grid, ordered: Int, top: Int) -> Bool {
  any paid in 0..=Int.max_value() {
    grid.order.terms.pays_at_least(ordered, top, paid) and every price: Int {
      if has_cell(grid, ordered, top, price) { price + grid.machine.price_step <= paid }
    }
  }
}

pub spec fn shows_every_loss(bands: [Band], grid: Grid, ordered: Int) -> Bool {
  every top in 0..no_upper_limit {
    if is_lost(grid, ordered, top) {
      any each in bands { each.from <= top < each.under and each.fate is not :kept }
    }
  }
}

// Each top that the mill buys is in just one band, which has all that the mill pays for it.
pub spec fn has_every_price(bands: [Band], terms: Terms, ordered: Int) -> Bool {
  are_in_order(bands) and has_prices_under(bands, terms, ordered, no_upper_limit)
}

spec fn are_in_order(bands: [Band]) -> Bool {
  every i in 0..bands.size {
    every j in 0..i { bands[j].under <= bands[i].from }
  }
}

spec fn has_prices_under(bands: [Band], terms: Terms, ordered: Int, limit: Int) -> Bool {
  every top in 0..limit {
    every price in 0..=Int.max_value() {
      if terms.buys(ordered, top, price) {
        any each in bands { each.from <= top < each.under and price <= each.mill_price }
      }
    }
  }
}

// The mill pays each band's price for every top in it.
pub spec fn has_only_paid_prices(bands: [Band], terms: Terms, ordered: Int) -> Bool {
  every each in bands {
    each.mill_price == 0 or every top in each.from..each.under {
      each.mill_price > 0 and terms.buys(ordered, top, each.mill_price)
    }
  }
}

// Returns the bands of an ordered length, from thin to thick.
pub fn of_length(grid: Grid, ordered: Distance) -> List<Band> {
  claim shows_every_loss(result, grid, ordered)
  claim has_every_price(result, grid.order.terms, ordered)
  claim has_only_paid_prices(result, grid.order.terms, ordered)
  claim every each in result { each.from < each.under }

  terms = grid.order.terms
  limit = terms.top_limit(ordered + terms.min_trim)
  var edges: List<Int> = [grid.machine.max_diameter]
  for at, column in grid.columns {
    invariant every done in grid.columns[..at] { edges.has(done.under) }

    edges.extend([column.from, column.under])
  }

  cells = Cells.of(grid, ordered)
  var bands = List<Band>(), from = 0
  while from < limit {
    invariant every top in 0..min(from, no_upper_limit) {
      if is_lost(grid, ordered, top) {
        any each in bands { each.from <= top < each.under and each.fate is not :kept }
      }
    }

    invariant has_prices_under(bands, terms, ordered, min(from, no_upper_limit))

    under = min(
      terms.next_change(from, limit),
      edges.filter(edge => edge > from).min() else no_upper_limit,
    )

    // A band's first top speaks for the rest, since no price and no class ends inside it.
    prove every top in from..under {
      every paid: Int {
        terms.pays_at_least(ordered, top, paid) == terms.pays_at_least(ordered, from, paid)
      }
    } by {
      same_until_next_change(terms, ordered, from, top)
    }

    prove every column in grid.columns { not (from < column.under < under) }
    if terms.quote(ordered, from) is some(mill_price) {
      bands.push(band(grid, ordered, cells, from, under, mill_price))
    } else if terms.prices.any(rule => rule.covers(ordered, from)) {
      bands.push(Band { from, under, mill_price: 0, cell_price: none, fate: :left_out(:unpaid) })
    }

    from = under
  }

  bands
}

// What a grid has for one ordered length.
data Cells { has_row: Bool, enabled: List<Cell> }
data Cell { column: DiameterClass, price: Int, lost_premiums: List<Rule> }

spec fn Cells.are_in(self, grid: Grid, ordered: Int) -> Bool {
  every cell in @enabled {
    every top in cell.column.from..cell.column.under { has_cell(grid, ordered, top, cell.price) }
  }
}

fn Cells.of(grid: Grid, ordered: Distance) -> Cells {
  claim result.are_in(grid, ordered)

  row = grid.rows.first_where(each => each.class.ordered == ordered)
    else return Cells { has_row: false, enabled: [] }
  var enabled = List<Cell>()
  for at, column in grid.columns {
    price = row.cells[at] else continue
    lost_premiums = premiums.lost_in_cell(grid.order.terms, row.class, column)
    enabled.push(Cell { column, price, lost_premiums })
  }

  Cells { has_row: true, enabled }
}

fn band(
  grid: Grid,
  ordered: Distance,
  cells: Cells,
  from: Int,
  under: Int,
  mill_price: Int,
) -> Band {
  proved require cells.are_in(grid, ordered)
  claim result.from == from and result.under == under
  claim if result.fate is :kept {
    result.cell_price is some(price)
      and has_cell(grid, ordered, from, price)
      and mill_price < price + grid.machine.price_step
  }

  cell = cells.enabled.first_where(each => each.column.from <= from < each.column.under) else {
    gap = why_left_out(grid, ordered, from, cells.has_row)
    return Band { from, under, mill_price, cell_price: none, fate: :left_out(gap) }
  }

  is_only_rounded = cell.price == round_down(mill_price, grid.machine.price_step)
  lost = if is_only_rounded {
    premiums.lost_to_rounding(grid.order.terms, ordered, from, mill_price - cell.price)
  } else {
    cell.lost_premiums.filter(rule => rule.covers(ordered, from))
  }

  fate: Fate = if is_only_rounded and lost.is_empty() {
    :kept
  } else {
    :flattened(Flattening {
      mill_price,
      cell_price: cell.price,
      premiums: lost.map(rule => rule.text),
    })
  }

  Band { from, under, mill_price, cell_price: cell.price, fate }
}

// Returns the reason that a size has no enabled cell.
fn why_left_out(grid: Grid, ordered: Distance, top: Int, has_row: Bool) -> Gap {
  class = length_class(grid.order.terms, grid.machine, ordered) catch e {
    return match e {
      :too_long => :too_long
      :too_much_trim => :too_much_trim
      :rounds_to_longer => :rounds_to_longer
      :not_ordered => panic("only ordered lengths have bands")
    }
  }

  if not has_row and obstacle(grid, class) is some(gap) { return gap }
  if top >= grid.machine.max_diameter { return :too_thick }
  column =
    grid.columns.first_where(each => each.from <= top < each.under) else return :no_diameter_class
  if has_row { return :mixed_cell }

  price = cell_price(grid.order.terms, grid.machine, class, column) else return :mixed_cell
  if price == 0 { :worthless } else { :no_length_class }
}

// Returns why this class can't be added to the grid, or none if there's room for it.
fn obstacle(grid: Grid, class: LengthClass) -> Gap? {
  if grid.rows.size == grid.machine.length_classes { return :no_length_class }
  overlaps = grid.rows.any(row => row.class.cut < class.under and class.cut < row.class.under)
  if overlaps { :too_close } else { none }
}
