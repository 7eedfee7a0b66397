// Values the past logs at the mill's prices and at the grid's, and says where the difference went.
import ./bands { Band, Fate, has_every_price, has_only_paid_prices, is_lost, shows_every_loss }
import ./grid { Grid, cell_is_bought }
import ./order { Terms, no_upper_limit }
import ./past_logs { PastLog, worth }
import ./units { Distance }

// The past logs that lose value for one reason, and how much they lose.
pub data Loss { logs: Int = 0, value: i128 = 0 }

fn Loss.add(edit self, other: Loss) {
  @logs += other.logs
  @value += other.value
}

// Sizes that are left out or flattened.
pub data Finding { lengths: List<Distance>, from: Int, under: Int, fate: Fate, loss: Loss }

spec fn Finding.shows(self, top: Int) -> Bool { @from <= top < @under and @fate is not :kept }

// What logs fetch if each is cut back to its best length.
pub data Values { at_mill: i128 = 0, in_grid: i128 = 0 }

// A log's loss is put down to the size at which the mill would pay most for it. So the findings and
// the two kinds of rounding add up to the difference between the totals.
pub type Account {
  pub readonly grid: Grid,
  pub readonly logs: Int = 0,  // This counts the past logs that the mill would buy.
  pub readonly totals: Values = Values {},
  pub readonly rounded_cuts: Loss = Loss {},
  pub readonly rounded_prices: Loss = Loss {},
  pub readonly preference_cost: i128 = 0,  // The logs fetch this much more `without_preferences`.
  without_preferences: Grid?,
  lengths: List<Length>,
}
  claim @lengths.size == @grid.order.terms.lengths.size and every i, length in @lengths {
    length.ordered == @grid.order.terms.lengths[i]
      and shows_every_loss(length.bands, @grid, length.ordered)
  }
  claim every length in @lengths {
    every band in length.bands { band.from < band.under }
  }
  claim every length in @lengths {
    has_every_price(length.bands, @grid.order.terms, length.ordered)
      and has_only_paid_prices(length.bands, @grid.order.terms, length.ordered)
  }
  claim if @without_preferences is some(other) { identical(other.order.terms, @grid.order.terms) }
  // The preferences never cost more than the product loses.
  claim @preference_cost <= @totals.at_mill - @totals.in_grid

// `cut` is none if the length has no class. There's a loss for each band.
data Length { ordered: Distance, cut: Distance?, bands: List<Band>, losses: List<Loss> }

pub fn Account.new(take grid: Grid, take without_preferences: Grid? = none) -> Account {
  require if without_preferences is some(other) { other.order.terms == grid.order.terms }
  claim identical(result.grid, old grid)

  lengths = grid.order.terms.lengths.map(ordered => {
    found = bands.of_length(grid, ordered)
    cut = grid.rows.first_where(row => row.class.ordered == ordered)?.class.cut
    Length { ordered, cut, losses: List.filled(found.size, Loss {}), bands: found }
  })

  Account { grid, without_preferences, lengths }
}

fn Length.band_of(self, log: PastLog) -> Size? {
  at = @bands.partition_point(band => band.under <= log.top)
  if at < @bands.size and @bands[at].from <= log.top { at } else { none }
}

fn Length.can_be_cut_from(self, log: PastLog) -> Bool { @cut is some(cut) and cut <= log.length }

// The mill would pay this much for the log, at one of the lengths that it holds.
spec fn can_fetch(terms: Terms, log: PastLog, value: Int) -> Bool {
  opaque

  any ordered in terms.lengths {
    ordered + terms.min_trim <= log.length and can_fetch_as(terms, ordered, log, value)
  }
}

spec fn can_fetch_as(terms: Terms, ordered: Distance, log: PastLog, value: Int) -> Bool {
  any price in 0..=Int.max_value() {
    terms.buys(ordered, log.top, price) and value == log.area() * worth(ordered, price)
  }
}

// This is the most that the mill would pay for the log. Only one value fits, and it depends on the
// mill's terms alone, so neither the grid nor the crew's trim can change it.
spec fn is_value_at_mill(terms: Terms, log: PastLog, most: Int) -> Bool {
  (most == 0 or (most > 0 and can_fetch(terms, log, most))) and every value: i128 {
    if can_fetch(terms, log, value) { value <= most }
  }
}

// What a grid pays for a log that's cut back to this length.
pub data Offer { ordered: Distance = 0, value: i128 = 0 }

// Of the lengths that pay most for the log, this takes the longest.
pub fn best_offer(grid: Grid, log: PastLog) -> Offer {
  claim result.value == 0 or can_fetch(grid.order.terms, log, result.value)

  at = grid.columns.find_where(column => column.from <= log.top < column.under) else return Offer {}
  area = log.area()
  var best = Offer {}
  for row in grid.rows {
    invariant best.value == 0 or can_fetch(grid.order.terms, log, best.value)

    proof cell_is_bought(grid, row, at, log.top)
    if row.class.cut <= log.length and row.cells[at] is some(price) {
      value = area * worth(row.class.ordered, price)
      if value >= best.value { best = Offer { ordered: row.class.ordered, value } }
    }
  }

  best
}

// Returns the most that the mill pays for a log, and the positions of that length and band.
fn Account.best_sale(self, log: PastLog) -> (i128, Size, Size)? {
  claim is_value_at_mill(@grid.order.terms, log, if result is some(sale) { sale.0 } else { 0 })

  var most: i128 = 0, best: (Size, Size)? = none
  area = log.area()
  for i, length in @lengths {
    invariant most >= 0 and (most == 0 or best is not none)
    invariant most == 0 or can_fetch(@grid.order.terms, log, most)
    invariant every done in @lengths[..i] {
      every value: i128 {
        if can_fetch_as(@grid.order.terms, done.ordered, log, value) { value <= most }
      }
    }

    if length.ordered + @grid.order.terms.min_trim > log.length { break }
    at = length.band_of(log) else continue
    at_mill = area * worth(length.ordered, length.bands[at].mill_price)
    if at_mill >= most { (most, best) = (at_mill, (i, at)) }
  }

  (length_at, band_at) = try best
  (most, length_at, band_at)
}

// Counts a past log, and returns its values, or none if the mill wouldn't buy it. If the grids were
// chosen together, `elsewhere` is the most that another pays for it, which no preference can lose.
pub fn Account.add(edit self, log: PastLog, elsewhere: i128 = 0) -> Values? {
  claim identical(@grid, old @grid)
  claim is_value_at_mill(@grid.order.terms, log, result?.at_mill else 0)
  claim (result?.in_grid else 0) == best_offer(@grid, log).value
  claim if result is some(values) {
    values.in_grid <= values.at_mill
      and @preference_cost - old @preference_cost
        <= max(values.at_mill, elsewhere) - max(values.in_grid, elsewhere)
  } else {
    @preference_cost == old @preference_cost
  }

  (at_mill, length_at, band_at) = try @best_sale(log)
  values = Values { at_mill, in_grid: best_offer(@grid, log).value }
  if @without_preferences is some(other) {
    in_other = best_offer(other, log).value
    @preference_cost += max(in_other, elsewhere) - max(values.in_grid, elsewhere)
  }

  @logs += 1
  @totals.at_mill += values.at_mill
  @totals.in_grid += values.in_grid
  if values.in_grid < values.at_mill {
    @blame(length_at, band_at, log, Loss { logs: 1, value: values.at_mill - values.in_grid })
  }

  values
}

fn Account.blame(edit self, length_at: Size, band_at: Size, log: PastLog, loss: Loss) {
  edit length = @lengths[length_at]
  band = length.bands[band_at]
  if band.cell_price is not none and not length.can_be_cut_from(log) {
    @rounded_cuts.add(loss)
  } else if band.fate is :kept {
    @rounded_prices.add(loss)
  } else {
    length.losses[band_at].add(loss)
  }
}

// Returns every size that's left out or flattened, whether or not the sample has it, with the
// largest losses first. Lengths that lose the same diameters in the same way share a finding.
pub fn Account.findings(self) -> List<Finding> {
  claim every ordered in @grid.order.terms.lengths {
    every top in 0..no_upper_limit {
      if is_lost(@grid, ordered, top) {
        any finding in result { finding.lengths.has(ordered) and finding.shows(top) }
      }
    }
  }

  var shared = Map<(Int, Int, Fate), Finding>()
  for at, length in @lengths {
    invariant every done in @lengths[..at] {
      every top in 0..no_upper_limit {
        if is_lost(@grid, done.ordered, top) { is_listed(shared, done.ordered, top) }
      }
    }

    share(edit shared, length.ordered, length.findings())
  }

  shared.values().sorted_by(finding => -finding.loss.value)
}

spec fn are_keyed(shared: Map<(Int, Int, Fate), Finding>) -> Bool {
  every key, finding in shared { key == (finding.from, finding.under, finding.fate) }
}

spec fn is_listed(shared: Map<(Int, Int, Fate), Finding>, ordered: Distance, top: Int) -> Bool {
  any _, finding in shared { finding.lengths.has(ordered) and finding.shows(top) }
}

// Adds one length's findings to those of the others.
fn share(edit shared: Map<(Int, Int, Fate), Finding>, ordered: Distance, findings: [Finding]) {
  proved require are_keyed(shared)
  claim are_keyed(shared)
  claim every length: Distance {
    every top: Int {
      if is_listed(old shared, length, top) { is_listed(shared, length, top) }
    }
  }

  claim every finding in findings {
    every top: Int {
      if finding.shows(top) { is_listed(shared, ordered, top) }
    }
  }

  for finding in findings {
    key = (finding.from, finding.under, finding.fate)
    edit all = shared.get_or_insert(key, Finding { ..finding, lengths: [], loss: Loss {} })
    all.lengths.push(ordered)
    all.loss.add(finding.loss)
  }
}

fn Length.findings(self) -> List<Finding> {
  proved require every band in @bands { band.from < band.under }
  claim every band in @bands {
    band.fate is :kept or every top in band.from..band.under {
      any finding in result { finding.shows(top) }
    }
  }

  var found = List<Finding>()
  for at, band in @bands {
    invariant every finding in found { finding.from < finding.under }

    if band.fate is :kept { continue }
    if edit found.last() is some(last) and last.under == band.from and last.fate == band.fate {
      last.under = band.under
      last.loss.add(@losses[at])
    } else {
      found.push(Finding {
        lengths: [@ordered],
        from: band.from,
        under: band.under,
        fate: band.fate,
        loss: @losses[at],
      })
    }
  }

  found
}
