// Reads a mill's price list. README.md describes its lines.
import ./lines { Line, Mistake }
import ./machine { Taper }
import ./names { trim_name }
import ./order { ButtLimit, Order, Overlap, Rule, Terms, Volume, cubic_metre, no_upper_limit }
import ./units { Distance, Number, Unit, centimetre, max_number, one }

const cubic_foot = 28_316_846_592

data Trim { min: Distance, max: Distance? }

// What a product's lines have said so far.
data Draft {
  lengths: List<Distance>,
  length_unit: Unit,
  mill: Text? = none,
  unit: Volume? = none,
  trim: Trim? = none,
  butt: ButtLimit? = none,
  overlap: Overlap? = none,
  sample_grades: List<Text>? = none,
  preferred: List<Distance> = [],
  prices: List<Rule> = [],
  adjustments: List<Rule> = [],
  by_eye: List<Text> = [],
}

// Returns an order for each product. The lines above the first product belong to all of them.
pub fn parse(text: Str, taper: Taper?) -> List<Order> {
  var common = List<Line>(), products = List<(Line, List<Line>)>()
  var all = lines.split(text)
  for edit line in all {
    if line.accept_label("product") {
      products.push((line, common))
    } else if products.is_empty() {
      common.push(line)
    } else {
      products[products.size - 1].1.push(line)
    }
  }

  if products.is_empty() {
    fail Mistake { line: none, message: "there's no line such as 'product Spruce, Sawlog'" }
  }

  products.map(((heading, body)) => parse_product(heading, body, taper))
}

fn parse_product(take heading: Line, take body: List<Line>, taper: Taper?) -> Order {
  name = heading.read_rest("a species and a grade")
  (before, after) = name.cut(',')
  (species, grade) = (trim_name(before), trim_name(after else ""))
  if species.is_empty() or grade.is_empty() {
    fail heading.mistake("expected a species and a grade, as in 'product Spruce, Sawlog'")
  }

  // Other lines refer to the lengths, so those are read first.
  var lengths = List<Distance>(), length_unit: Unit? = none, others = List<Line>()
  for edit line in body {
    if not line.accept("lengths") {
      others.push(line)
      continue
    }

    (listed, unit) = read_ordered_lengths(edit line)
    line.finish()
    lengths.extend(listed)
    if length_unit is none { length_unit = unit }
  }

  lengths.sort()
  lengths.dedup()
  var draft = Draft {
    lengths,
    length_unit: length_unit else fail missing(heading, "lengths 4.3 4.9 m"),
  }

  for edit line in others {
    draft.read_line(edit line, taper)
    line.finish()
  }

  Order {
    mill: draft.mill else fail missing(heading, "mill Granvik Saw"),
    species,
    grade,
    terms: draft.terms(heading),
    preferred: draft.preferred,
    length_unit: draft.length_unit,
    sample_grades: draft.sample_grades else [grade],
    by_eye: draft.by_eye,
  }
}

fn missing(heading: Line, example: Str) -> Mistake {
  heading.mistake("this product needs a line such as '{example}'")
}

fn Draft.terms(self, heading: Line) -> Terms {
  trim = @trim else fail missing(heading, "trim 10 cm")
  unit = @unit else fail missing(heading, "prices per m3")
  dearest = @prices.map(rule => rule.amount).max() else fail missing(heading, "price 60")
  premiums = @adjustments.sum(rule => i128(max(rule.amount, 0)))
  if (premiums + dearest) * cubic_metre > i128(max_number) * unit {
    fail heading.mistake("this product's prices and premiums come to over a billion per m3")
  }

  Terms {
    lengths: @lengths,
    min_trim: trim.min,
    max_trim: trim.max,
    butt: @butt,
    prices: @prices,
    overlap: @overlap else :lowest,
    adjustments: @adjustments,
    unit,
  }
}

fn Draft.read_line(edit self, edit line: Line, taper: Taper?) {
  if line.accept_label("mill") {
    line.set(edit @mill, line.read_rest("the mill's name"))
  } else if line.accept("prices per") {
    line.set(edit @unit, read_volume_unit(edit line))
  } else if line.accept("trim") {
    line.set(edit @trim, read_trim(edit line))
  } else if line.accept("max butt") {
    line.set(edit @butt, read_butt_limit(edit line, taper))
  } else if line.accept("overlapping prices") {
    line.set(edit @overlap, read_overlap(edit line))
  } else if line.accept_label("sample grades") {
    names = line.read_rest("grades").split(',').map(name => Text(trim_name(name)))
    line.set(edit @sample_grades, names)
  } else if line.accept("prefer") {
    @preferred.extend(read_chosen_lengths(edit line, @lengths))
  } else if line.accept("price") {
    @prices.push(read_rule(edit line, @lengths))
  } else if line.accept("premium") {
    rule = read_rule(edit line, @lengths)
    if accept_condition(edit line) {
      @by_eye.push("{line.text} (no cell counts on it)")
    } else {
      @adjustments.push(rule)
    }
  } else if line.accept("deduct") {
    rule = read_rule(edit line, @lengths)
    @adjustments.push(Rule { ..rule, amount: -rule.amount })
    if accept_condition(edit line) {
      @by_eye.push("{line.text} (the cells assume that it applies)")
    }
  } else if line.accept("check") {
    @by_eye.push(line.read_rest("what to check"))
  } else {
    fail line.mistake("'{line.text}' isn't a line that a price list can have")
  }
}

fn accept_condition(edit line: Line) -> Bool {
  if not line.accept("if") { return false }
  _ = line.read_rest("a condition")
  true
}

// Reads "m3", "ft3", or any other unit with its volume, as in "MBF of 4.53 m3".
fn read_volume_unit(edit line: Line) -> Volume {
  if line.accept("m3") { return cubic_metre }
  if line.accept("ft3") { return cubic_foot }
  name = line.read_word("m3, ft3 or another unit")
  if not line.accept("of") {
    fail line.mistake("say how much wood that is, as in 'prices per {name} of 1.2 m3'")
  }

  number = line.read_number()
  line.read_phrase("m3")
  Volume.of(i128(number) * (cubic_metre / one))
    else fail line.mistake("a unit has to be from 0.001 to 1000 m3")
}

fn read_trim(edit line: Line) -> Trim {
  least = line.read_number()
  most: Number? = if line.accept("to") { line.read_number() } else { none }
  unit = line.read_unit()
  if most is some(number) and number < least { fail line.mistake("this range runs backwards") }
  Trim { min: line.convert(least, unit), max: most.map(number => line.convert(number, unit)) }
}

fn read_butt_limit(edit line: Line, taper: Taper?) -> ButtLimit {
  ButtLimit {
    max: line.read_distance(),
    taper: taper else fail line.mistake(
      "a butt limit needs 'taper 15 mm per m' or the like in the harvester's file"
    ),
  }
}

fn read_overlap(edit line: Line) -> Overlap {
  if line.accept("lowest") { return :lowest }
  if line.accept("highest") { return :highest }
  fail line.expected("'lowest' or 'highest'")
}

// Reads an amount and the sizes that it's for, as in "8 top from 30 cm under 40 cm lengths 4.9 m".
fn read_rule(edit line: Line, ordered: [Distance]) -> Rule {
  amount = line.read_number()
  var tops: (Int, Int)? = none, lengths: List<Distance>? = none
  loop {
    if tops is none and line.accept("top") {
      tops = read_tops(edit line)
    } else if lengths is none and line.accept("lengths") {
      lengths = read_chosen_lengths(edit line, ordered)
    } else {
      break
    }
  }

  (from, under) = tops else (0, no_upper_limit)
  Rule { lengths: lengths else copy ordered, from, under, amount, text: line.text }
}

fn read_tops(edit line: Line) -> (Int, Int) {
  from: Int? = if line.accept("from") { line.read_distance() } else { none }
  under: Int? = if line.accept("under") { line.read_distance() } else { none }
  if from is none and under is none { fail line.expected("'from' or 'under'") }
  tops = (from else 0, under else no_upper_limit)
  if tops.0 >= tops.1 { fail line.mistake("no diameter is in this range") }
  tops
}

type Lengths = listed(List<Distance>) | range(Distance, Distance)

// Reads "12 14 16 ft" or "3.7 to 5.5 m".
fn read_lengths(edit line: Line) -> (Lengths, Unit) {
  var numbers: List<Number> = [line.read_number()]
  is_range = line.accept("to")
  if is_range {
    numbers.push(line.read_number())
  } else {
    while line.accept_number() is some(number) { numbers.push(number) }
  }

  unit = line.read_unit()
  lengths = numbers.map(number => line.convert(number, unit))
  if lengths.has(0) { fail line.mistake("a length has to be above 0") }
  if not is_range { return (:listed(lengths), unit) }
  if lengths[0] > lengths[1] { fail line.mistake("this range runs backwards") }
  (:range(lengths[0], lengths[1]), unit)
}

fn read_ordered_lengths(edit line: Line) -> (List<Distance>, Unit) {
  (lengths, unit) = read_lengths(edit line)
  match lengths {
    :listed(listed) => (listed, unit)
    :range(first, last) => {
      line.read_phrase("by")
      step = line.read_distance()
      if step < centimetre { fail line.mistake("lengths have to be at least 1 cm apart") }
      if (last - first) % step != 0 { fail line.mistake("those steps miss the last length") }
      (List.filled_by((last - first) / step + 1, i => Distance(first + i * step)), unit)
    }
  }
}

// Reads some of the ordered lengths. Naming another is a mistake, since a deduction for 4.88 m
// would otherwise silently miss logs of 16 ft.
fn read_chosen_lengths(edit line: Line, ordered: [Distance]) -> List<Distance> {
  (lengths, unit) = read_lengths(edit line)
  match lengths {
    :listed(listed) => {
      if listed.first_where(length => not ordered.has(length)) is some(stray) {
        fail line.mistake("{unit.text(stray)} isn't one of this product's lengths")
      }

      listed
    }
    :range(first, last) => {
      chosen = ordered.filter(length => first <= length <= last)
      if chosen.is_empty() {
        fail line.mistake("none of this product's lengths is in that range")
      }

      chosen
    }
  }
}
