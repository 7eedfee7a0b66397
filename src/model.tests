// A small world of orders, harvesters and logs, with a slow model of the mill that's written from
// the spec and shares nothing with the program. Sizes are in millimetres.
import ./grid { Grid }
import ./machine { Machine }
import ./order { Order }
import ./past_logs { PastLog }
import ./price_list
import ./units { millimetre }

// Some lengths are close enough for their classes to collide.
pub const all_lengths = [300, 303, 310, 340, 400]

type Few = Int where 1 <= it <= 3
type Small = Int where 1 <= it <= 6
type Mark = Int where 0 <= it <= 11
type LengthSet = Int where 0 <= it < 31

// Prices are counted in ten-thousandths.
pub table PriceStep | size: Int {
  one               | 10_000
  two               | 20_000
  three             | 30_000
  cent              | 100
  odd               | 7
  finest            | 1
}

// The mill's unit. Some leave a remainder in every decimal place of a price.
pub table Load | litres: Int | cubic_metres: Str {
  even         | 2000        | "2"
  uneven       | 7000        | "7"
  tiny         | 3           | "0.003"
}

// Half of the values of `ends` leave the range of tops open at one end or both.
pub data Band { skipped: LengthSet, from: Mark, width: Mark, ends: Small, amount: Small }
pub data Stem { length: Mark, top: Mark }

pub data World {
  length_classes: Few,
  diameter_classes: Few,
  length_step: Small,
  diameter_step: Few,
  window: Small,
  price_step: PriceStep,
  crew_trim: Mark?,
  load: Load,
  trim: Mark,
  spare_trim: Mark?,
  butt: Mark?,
  pays_highest: Bool,
  prefers: [Bool; 5],
  first_price: Band,
  prices: [Band?; 2],
  premiums: [Band?; 2],
  premium_by_eye: Band?,
  deduction: Band?,
  deducts_by_eye: Bool,
  stems: List<Stem>,
}

fn Band.lengths(self) -> List<Int> {
  [0, 1, 2, 3, 4].filter(i => (@skipped >> i) % 2 == 0).map(i => all_lengths[i])
}

fn Band.thinnest(self) -> Int? {
  if @ends is 3 | 4 { none } else { 10 + @from }
}

fn Band.thickest(self) -> Int? {
  if @ends is 4 | 5 { none } else { 10 + @from + @width }
}

fn Band.covers(self, ordered: Int, top: Int) -> Bool {
  @lengths().has(ordered) and (@thinnest() else top) <= top <= (@thickest() else top)
}

fn Band.line(self, kind: Str, amount: Int) -> Text {
  var tops = ""
  if @thinnest() is some(top) { tops += " from {top} mm" }
  if @thickest() is some(top) { tops += " under {top + 1} mm" }
  if not tops.is_empty() { tops = " top{tops}" }
  "{kind} {amount}{tops} lengths {@lengths().map(length => "{length}").join(" ")} mm"
}

fn present(bands: [Band?]) -> List<Band> { bands.filter_map(band => band) }

fn World.price_bands(self) -> List<Band> { present(@prices) + [@first_price] }

pub fn World.preferred(self) -> List<Int> {
  [0, 1, 2, 3, 4].filter(i => @prefers[i]).map(i => all_lengths[i])
}

pub fn World.without_preferences(self) -> World { World { ..self, prefers: [false; 5] } }

pub fn World.with_machine_of(self, other: World) -> World {
  World {
    ..self,
    length_classes: other.length_classes,
    diameter_classes: other.diameter_classes,
    length_step: other.length_step,
    diameter_step: other.diameter_step,
    window: other.window,
    price_step: other.price_step,
    crew_trim: other.crew_trim,
  }
}

pub fn World.machine_text(self) -> Text {
  crew_line: Text = if @crew_trim is some(trim) { "crew trim {trim} mm" } else { "" }
  """
    length classes {@length_classes}
    diameter classes {@diameter_classes}
    length step {@length_step} mm
    diameter step {@diameter_step} mm
    cutting window {@window} mm
    max length 410 mm
    max diameter 22 mm
    price step {@price_step.size / 10_000}.{(@price_step.size % 10_000).zero_pad(4)}
    taper 10 mm per m
    {crew_line}
    """
}

// The lines of a product, without its heading.
pub fn World.product_text(self) -> Text {
  var lines: List<Text> = [
    "prices per load of {@load.cubic_metres} m3",
    "lengths 300 303 310 340 400 mm",
    if @spare_trim is some(spare) {
      "trim {@trim} to {@trim + spare} mm"
    } else {
      "trim {@trim} mm"
    },
  ]

  if @butt is some(butt) { lines.push("max butt {16 + butt} mm") }
  if @pays_highest { lines.push("overlapping prices highest") }
  for length in @preferred() { lines.push("prefer {length} mm") }
  for band in @price_bands() { lines.push(band.line("price", 10 * band.amount)) }
  for band in present(@premiums) { lines.push(band.line("premium", 3 * band.amount)) }
  if @premium_by_eye is some(band) { lines.push("{band.line("premium", band.amount)} if clear") }
  if @deduction is some(band) {
    lines.push(
      band.line("deduct", 5 * band.amount) + if @deducts_by_eye { " if stained" } else { "" }
    )
  }

  lines.join("\n") + "\n"
}

pub fn World.machine(self) -> Machine { machine.parse(@machine_text()) }

pub fn World.order(self) -> Order {
  price_list.parse("mill M\nproduct S, G\n{@product_text()}", @machine().taper)[0]
}

pub fn Stem.real_length(self) -> Int {
  [299, 303, 306, 310, 315, 322, 341, 348, 360, 402, 409, 450][@length]
}

pub fn Stem.real_top(self) -> Int { 10 + @top }

pub fn World.logs(self) -> List<PastLog> {
  @stems.map(stem => PastLog {
    length: stem.real_length() * millimetre,
    top: stem.real_top() * millimetre,
  })
}

// The size is within the mill's limits, even if deductions leave nothing to pay for it.
pub fn World.accepts(self, ordered: Int, top: Int) -> Bool {
  @butt_fits(ordered + @trim, top) and @price_bands().any(band => band.covers(ordered, top))
}

// What the mill pays for a cubic metre, in ten-thousandths, leaving the butt aside.
pub fn World.price(self, ordered: Int, top: Int) -> Int? {
  listed = @price_bands().filter(band => band.covers(ordered, top)).map(band => 10 * band.amount)
  var amount = try if @pays_highest { listed.max() } else { listed.min() }
  for band in present(@premiums) {
    if band.covers(ordered, top) { amount += 3 * band.amount }
  }

  if @deduction is some(band) and band.covers(ordered, top) { amount -= 5 * band.amount }
  if amount > 0 { @per_cubic_metre(amount) } else { none }
}

fn World.per_cubic_metre(self, amount: Int) -> Int { amount * 10_000 * 1000 / @load.litres }

pub fn World.butt_fits(self, length: Int, top: Int) -> Bool {
  100 * top + length <= 100 * (16 + (@butt else return true))
}

// The lines of the premiums that this size gets, and one of its cell's cheapest tops doesn't.
pub fn World.lost_premiums(self, cut: Cut, top: Int, from: Int, under: Int) -> List<Text> {
  exact = World { ..self, price_step: :finest }
  lowest = exact.cell(cut, from, under)
  cheapest = List
    .filled_by(under - from, i => from + i)
    .filter(other => exact.cell(cut, other, other + 1) == lowest)
  present(@premiums)
    .filter(band => band.covers(cut.ordered, top))
    .filter(band => not cheapest.all(other => band.covers(cut.ordered, other)))
    .map(band => band.line("premium", 3 * band.amount))
}

// The lines of the premiums that this size gets, and that add no more than `price`.
pub fn World.premiums_up_to(self, ordered: Int, top: Int, price: Int) -> List<Text> {
  present(@premiums)
    .filter(band => band.covers(ordered, top) and @per_cubic_metre(3 * band.amount) <= price)
    .map(band => band.line("premium", 3 * band.amount))
}

// All that the operator has to be told to look for.
pub fn World.by_eye(self) -> List<Text> {
  var items = List<Text>()
  if @butt is some(butt) {
    items.push(
      "Butt at most {16 + butt} mm (the cells stop where a log that tapers 10 mm per m would reach that)"
    )
  }

  if @premium_by_eye is some(band) {
    items.push("{band.line("premium", band.amount)} if clear (no cell counts on it)")
  }

  if @deduction is some(band) and @deducts_by_eye {
    items.push(
      "{band.line("deduct", 5 * band.amount)} if stained (the cells assume that it applies)"
    )
  }

  items
}

pub data Cut { ordered: Int, from: Int, under: Int }

// Where several lengths have one cutting length, the cut is for the longest.
pub fn World.cuts(self) -> List<Cut> {
  @cuts_within_limits().filter(cut => {
    all_lengths.filter(length => @cutting_length(length) == cut.from).max() == cut.ordered
  })
}

// The crew's trim takes the place of the mill's, but no cut is too short for the mill.
pub fn World.cutting_length(self, ordered: Int) -> Int {
  var length = ordered + (@crew_trim else @trim)
  while length % @length_step != 0 or length < ordered + @trim { length += 1 }
  length
}

pub fn World.cuts_within_limits(self) -> List<Cut> {
  var cuts = List<Cut>()
  for ordered in all_lengths {
    from = @cutting_length(ordered)
    fits = if @spare_trim is some(spare) { from + @window <= ordered + @trim + spare } else { true }
    if fits and from <= 410 { cuts.push(Cut { ordered, from, under: from + @window }) }
  }

  cuts
}

// Asks the mill about every millimetre of a cell, at every length that it may be scaled as.
pub fn World.cell(self, cut: Cut, from: Int, under: Int) -> Int? {
  if not @butt_fits(cut.under, under) { return none }
  var lowest = Int.max_value()
  for ordered in all_lengths.filter(
    length => cut.ordered <= length and length + @trim < cut.under
  ) {
    for top in from..under { lowest = min(lowest, try @price(ordered, top)) }
  }

  lowest - lowest % @price_step.size
}

// A stem's value, on the program's scale, when it's sold as `ordered` at this price.
pub fn Stem.value(self, ordered: Int, price: Int) -> i128 {
  i128(@real_top() * @real_top() * 785_398 / 1_000_000) * ordered * 1000 * price
}

// What the stems fetch from a grid with these lengths, and diameter classes between these edges.
pub fn World.value(self, cuts: [Cut], edges: [Int]) -> i128 {
  var total: i128 = 0
  for i in 1..edges.size {
    cells = cuts.map(cut => @cell(cut, edges[i - 1], edges[i]))
    for stem in @stems.filter(each => edges[i - 1] <= each.real_top() < edges[i]) {
      var best: i128 = 0
      for at, cut in cuts {
        if cut.from <= stem.real_length() and cells[at] is some(price) {
          best = max(best, stem.value(cut.ordered, price))
        }
      }

      total += best
    }
  }

  total
}

pub fn subsets<T: Copy>(items: [T], most: Int) -> List<List<T>> {
  var found: List<List<T>> = [[]]
  for item in items {
    found += found.filter(some_items => some_items.size < most).map(smaller => smaller + [item])
  }

  found
}

// How many preferred lengths have an enabled cell in such a grid, and then what the stems fetch.
pub fn World.merit(self, cuts: [Cut], edges: [Int]) -> (Int, i128) {
  var served = Set<Int>()
  for cut in cuts.filter(each => @preferred().has(each.ordered)) {
    for i in 1..edges.size {
      if @cell(cut, edges[i - 1], edges[i]) is not none { served.add(cut.ordered) }
    }
  }

  (served.size, @value(cuts, edges))
}

// Every grid whose diameter boundaries are where some cell's price changes.
pub fn World.possible_grids(self) -> List<(List<Cut>, List<Int>)> {
  step = @diameter_step
  var marks: List<Int> = [0]
  for mark in step..=22 by step {
    is_last = mark + step > 22
    if is_last
        or @cuts().any(cut => @cell(cut, mark - step, mark) != @cell(cut, mark, mark + step)) {
      marks.push(mark)
    }
  }

  var grids = List<(List<Cut>, List<Int>)>()
  for cuts in subsets(@cuts(), @length_classes) {
    if cuts.any(a => cuts.any(b => a.ordered < b.ordered and a.under > b.from)) { continue }
    for edges in subsets(marks, @diameter_classes + 1) { grids.push((cuts, edges)) }
  }

  grids
}

pub fn World.best_merit(self) -> (Int, i128) {
  @possible_grids().map(((cuts, edges)) => @merit(cuts, edges)).max()
    else panic("the empty grid is possible")
}

// The most that the mill would pay for a stem, and the longest length at which it would.
pub fn World.best_sale(self, stem: Stem) -> (i128, Int)? {
  var sales = List<(i128, Int)>()
  for ordered in all_lengths {
    if ordered + @trim <= stem.real_length() and @accepts(ordered, stem.real_top()) {
      sales.push((stem.value(ordered, @price(ordered, stem.real_top()) else 0), ordered))
    }
  }

  sales.max()
}

// What the stems fetch with no grid in the way.
pub fn World.mill_value(self) -> i128 {
  @stems.filter_map(stem => @best_sale(stem)).sum(sale => sale.0)
}

pub fn cuts_of(grid: Grid) -> List<Cut> {
  grid.rows.map(row => Cut {
    ordered: row.class.ordered / millimetre,
    from: row.class.cut / millimetre,
    under: row.class.under / millimetre,
  })
}

pub fn edges_of(grid: Grid) -> List<Int> {
  first = grid.columns.first() else return []
  [first.from / millimetre] + grid.columns.map(column => column.under / millimetre)
}
