// Price lists with every kind of line, in any unit and order, along with the orders that README.md
// says they stand for. The values come first and the text is written from them, so nothing here
// parses. Sizes are in nanometres.
import ./order { ButtLimit, Order, Rule, Terms, no_upper_limit }
import ./units { Distance, Unit }

pub const taper = 12_000

pub table Measure | symbol: Str | size: Int     | unit: Unit {
  mm              | "mm"        | 1_000_000     | :mm
  cm              | "cm"        | 10_000_000    | :cm
  m               | "m"         | 1_000_000_000 | :m
  inch            | "in"        | 25_400_000    | :inch
  ft              | "ft"        | 304_800_000   | :ft
}

// An inch and a half can be written exactly in every unit.
const notch = 38_100_000

// Writes a count of ten-thousandths.
fn decimal(count: Int) -> Text { "{count / 10_000}.{(count % 10_000).zero_pad(4)}" }

fn Measure.number(self, size: Int, nudge: Int = 0) -> Text {
  decimal(size * 10_000 / @size + nudge)
}

fn Measure.write(self, size: Int) -> Text { "{@number(size)} {@symbol}" }

type Mark = Int where 0 <= it <= 7
type Amount = Int where 0 <= it <= 9_999_999

// An end of a range is on a length, or as near to it as can be written.
type Nudge = Int where -1 <= it <= 1

fn length_at(mark: Int) -> Distance { Distance((80 + mark) * notch) }

// A `lengths` line.
pub data Run {
  first: Mark,
  more: Mark,
  skip: Mark,
  is_range: Bool,
  measure: Measure,
  step_measure: Measure,
}

fn Run.lengths(self) -> List<Distance> {
  List.filled_by(@more + 1, i => length_at(@first + i * (@skip + 1)))
}

fn Run.text(self) -> Text {
  numbers = @lengths().map(length => @measure.number(length))
  if not @is_range {
    return "lengths {numbers.reversed().join(" ")} {@measure.symbol}"
  }

  step = @step_measure.write((@skip + 1) * notch)
  "lengths {numbers[0]} to {numbers[@more]} {@measure.symbol} by {step}"
}

// Two of the lengths that are known where the line stands, or the range between them.
pub data Pick { marks: [Mark; 2], nudges: [Nudge; 2]?, measure: Measure }

// Returns the words, and those of `all` that they name.
fn Pick.write(self, known: [Distance], all: [Distance]) -> (Text, List<Distance>) {
  ends = @marks.map(mark => known[mark % known.size]).sorted()
  if @nudges is some([low, high]) {
    named = all.filter(length => ends[0] + low <= length <= ends[1] + high)
    if named.any(length => known.has(length)) {
      numbers = "{@measure.number(ends[0], low)} to {@measure.number(ends[1], high)}"
      return ("{numbers} {@measure.symbol}", named)
    }
  }

  ("{@measure.number(ends[0])} {@measure.write(ends[1])}", ends)
}

// An amount and its sizes.
pub data Offer {
  amount: Amount,
  from: (Mark, Measure)?,
  under: (Mark, Measure)?,
  pick: Pick?,
  has_lengths_first: Bool,
}

fn Offer.rule(self, kind: Str, condition: Str, known: [Distance], all: [Distance]) -> Rule {
  var rule = Rule { lengths: copy all, from: 0, under: no_upper_limit, amount: @amount }
  var tops = "", lengths = ""
  if @from is some((mark, measure)) {
    rule.from = mark * notch
    tops += " from {measure.write(rule.from)}"
  }

  if @under is some((mark, measure)) {
    rule.under = rule.from + (mark + 1) * notch
    tops += " under {measure.write(rule.under)}"
  }

  if not tops.is_empty() { tops = " top{tops}" }
  if @pick is some(pick) {
    (words, named) = pick.write(known, all)
    (lengths, rule.lengths) = (" lengths {words}", named)
  }

  sizes = if @has_lengths_first { lengths + tops } else { tops + lengths }
  Rule { ..rule, text: "{kind} {decimal(@amount)}{sizes}{condition}" }
}

// A line that a product can have any number of.
pub type Entry =
  | lengths(Run)
  | prefer(Pick)
  | price(Offer)
  | premium(Offer)
  | premium_by_eye(Offer)
  | deduct(Offer)
  | deduct_by_eye(Offer)
  | check(Mark)

// Adds what the line means to `order`, and returns its text.
fn Entry.apply(self, edit order: Order, known: [Distance]) -> Text {
  all = order.terms.lengths
  match self {
    :lengths(run) => run.text()
    :prefer(pick) => {
      (words, named) = pick.write(known, all)
      order.preferred += named
      "prefer {words}"
    }
    :price(offer) => add(edit order.terms.prices, offer.rule("price", "", known, all), 1)
    :premium(offer) => add(edit order.terms.adjustments, offer.rule("premium", "", known, all), 1)
    :deduct(offer) => add(edit order.terms.adjustments, offer.rule("deduct", "", known, all), -1)
    :premium_by_eye(offer) => {
      text = offer.rule("premium", " if top is clear", known, all).text
      order.by_eye.push("{text} (no cell counts on it)")
      text
    }
    :deduct_by_eye(offer) => {
      rule = offer.rule("deduct", " if 2 knots", known, all)
      order.by_eye.push("{rule.text} (the cells assume that it applies)")
      add(edit order.terms.adjustments, rule, -1)
    }
    :check(mark) => {
      order.by_eye.push("No #{mark} rot")
      "check No #{mark} rot"
    }
  }
}

fn add(edit rules: List<Rule>, rule: Rule, sign: Int) -> Text {
  rules.push(Rule { ..rule, amount: sign * rule.amount })
  rule.text
}

pub table Wood | words: Str         | trillionths: Int {
  metric       | "m3"               | 1_000_000_000_000
  imperial     | "ft3"              | 3048 * 3048 * 3048
  boards       | "MBF of 4.5312 m3" | 4_531_200_000_000
}

// The lines that a product can have only once.
pub data Settings {
  mill: Mark,
  wood: Wood,
  trim: (Mark, Mark?, Measure),
  butt: (Mark, Measure)?,
  overlap: order.Overlap?,
  has_sample_grades: Bool,
}

// Returns an order with only these settings, and their lines.
fn Settings.start(self, grade: Str, take lengths: List<Distance>) -> (Order, List<Text>) {
  (least, spare, measure) = @trim
  terms = Terms { lengths, min_trim: least * notch, prices: [], unit: @wood.trillionths }
  var order = Order {
    mill: "Saw {@mill}",
    species: "Red pine",
    grade,
    terms,
    sample_grades: [grade],
  }

  var lines: List<Text> = ["mill Saw {@mill}", "prices per {@wood.words}"]
  if spare is some(more) {
    order.terms.max_trim = Distance((least + more) * notch)
    lines.push("trim {measure.number(least * notch)} to {measure.write((least + more) * notch)}")
  } else {
    lines.push("trim {measure.write(least * notch)}")
  }

  if @butt is some((mark, butt_measure)) {
    order.terms.butt = ButtLimit { max: (10 + mark) * notch, taper }
    lines.push("max butt {butt_measure.write((10 + mark) * notch)}")
  }

  order.terms.overlap = @overlap else :lowest
  if @overlap is some(overlap) { lines.push("overlapping prices {overlap.name}") }
  if @has_sample_grades {
    order.sample_grades = ["A", "B 2"]
    lines.push("sample grades A, B 2")
  }

  (order, lines)
}

// `turn` moves its two required entries, and with them its settings, among the others.
pub data Product { settings: Settings, run: Run, price: Offer, others: [Entry?; 6], turn: Mark }

fn Product.entries(self) -> List<Entry> {
  entries = [Entry.lengths(@run), Entry.price(@price)] + @others.filter_map(entry => entry)
  entries[@turn % entries.size..] + entries[..@turn % entries.size]
}

// If there are `settings` above the first product, they're used in place of each product's own.
pub data PriceList {
  settings: Settings?,
  common: [Entry?; 3],
  first: Product,
  others: [Product?; 2],
}

fn runs_in(entries: [Entry]) -> List<Run> {
  entries.filter_map(entry => if entry is :lengths(run) { some(run) } else { none })
}

fn lengths_in(entries: [Entry]) -> List<Distance> {
  Set.of(runs_in(entries).flat_map(run => run.lengths())).keys().sorted()
}

pub fn PriceList.write(self) -> (Text, List<Order>) {
  // A line above the first product can only name lengths that they all have.
  var common = @common.filter_map(entry => entry)
  if not common.is_empty() { common.push(:lengths(@first.run)) }

  var lines = List<Text>(), orders = List<Order>()
  for at, product in [@first] + @others.filter_map(other => other) {
    own = product.entries()
    lengths = lengths_in(common + own)
    (bare, settings) = (@settings else product.settings).start("#{at} Saw", lengths)
    var order = Order { ..bare, length_unit: runs_in(common + own)[0].measure.unit }
    var above = List<Text>(), below = List<Text>()
    for entry in common { above.push(entry.apply(edit order, lengths_in(common))) }
    for entry in own { below.push(entry.apply(edit order, lengths)) }
    edit place = if @settings is none { below } else { above }
    for line in settings { place.insert(product.turn % (place.size + 1), line) }

    if at == 0 { lines += above }
    lines.extend(["", "# price 1", "product Red pine, #{at} Saw"])
    lines += below
    orders.push(order)
  }

  (lines.join("\n"), orders)
}
