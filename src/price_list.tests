import ./drawn_lists { PriceList }
import ./samples { cm, mistake_in, spaces, stays_on_its_line, white_space }

const minimal = """
  mill Granvik
  product Spruce, #2 Saw
  prices per m3
  lengths 4.3 to 5.5 m by 60 cm
  trim 10 cm
  price 60 top from 16 cm

  """

fn order_with(extra: Str) -> Order { parse(minimal + extra, 12_000)[0] }

test "a product needs only a mill, a unit, lengths, trim and a price" {
  order = order_with("")
  expect order.title() == "Granvik: Spruce, #2 Saw" and order.sample_grades == ["#2 Saw"]
  expect order.terms.lengths == [cm(430), cm(490), cm(550)]
  expect order.terms.min_trim == cm(10) and order.terms.max_trim is none
  expect order.terms.quote(cm(550), cm(90)) == 60 * one
  expect order.terms.quote(cm(550), cm(15)) is none
}

test "lines above the first product belong to every product" {
  text = """
    mill Northfork
    prices per MBF of 5 m3
    trim 6 to 12 in
    product Fir, Peeler
    price 700 top from 12 in under 24 in
    lengths 17 ft
    product Fir, Saw
    lengths 16 12 16 ft
    price 500
    """
  [peeler, saw] = parse(text, none) else panic("there are two")
  expect peeler.terms.quote(5_181_600_000, 304_800_000) == 140 * one
  expect peeler.terms.quote(5_181_600_000, 304_799_999) is none
  expect saw.terms.lengths == [3_657_600_000, 4_876_800_000] and saw.length_unit == :ft
  expect saw.mill == "Northfork" and saw.terms.max_trim == 304_800_000
}

test "a price for a cubic foot is converted" {
  terms = parse(minimal.replace("per m3", "per ft3"), none)[0].terms
  expect terms.quote(cm(430), cm(20)) == 21_188_800  // There are 35.31467 in a cubic metre.
}

test "premiums and deductions are for their own lengths and diameters" {
  terms = order_with("premium 8 lengths 4.5 to 6 m top from 30 cm\ndeduct 5 top under 20 cm").terms
  expect terms.quote(cm(490), cm(30)) == 68 * one
  expect terms.quote(cm(430), cm(30)) == 60 * one
  expect terms.quote(cm(430), cm(19)) == 55 * one
}

test "what depends on a log's looks never raises its price" {
  order = order_with("premium 9 if clear\ndeduct 4 if stained\ncheck No rot")
  expect order.terms.quote(cm(430), cm(20)) == 56 * one
  expect order.by_eye == [
    "premium 9 if clear (no cell counts on it)",
    "deduct 4 if stained (the cells assume that it applies)",
    "No rot",
  ]
}

test "the other settings" {
  order =
    order_with("prefer 490 cm\nmax butt 60 cm\noverlapping prices highest\nsample grades A, B")
  expect order.preferred == [cm(490)] and order.sample_grades == ["A", "B"]
  expect order.terms.butt == ButtLimit { max: cm(60), taper: 12_000 }
  expect order.terms.overlap == :highest
}

test "a second line of lengths, or of preferred ones, adds to the first" {
  order = order_with("lengths 12 ft\nprefer 4.9 m\nprefer 12 ft")
  expect order.terms.lengths == [3_657_600_000, cm(430), cm(490), cm(550)]
  expect order.preferred == [cm(490), 3_657_600_000]
}

test "a range of lengths includes its ends, and nothing beyond them" {
  prices = order_with(
    "price 9 lengths 4.3 to 5.5 m\nprice 9 lengths 4300.0001 to 5499.9999 mm"
  ).terms.prices
  expect prices[1].lengths == [cm(430), cm(490), cm(550)] and prices[2].lengths == [cm(490)]
}

test "any price list is read as the orders that it was written from" (list: PriceList) {
  (text, orders) = list.write()
  expect parse(text, drawn_lists.taper) == orders
}

fn without_taper(text: Str) -> List<Order> { parse(text, none) }

table Bad   | line: Str                             | message: Str {
  unknown   | "bonus 5"                             | "7: 'bonus 5' isn't a line that a price list can have"
  repeated  | "trim 5 cm"                           | "7: this was already set on an earlier line"
  stray     | "deduct 5 lengths 16 ft"              | "7: 16 ft isn't one of this product's lengths"
  outside   | "prefer 6 to 7 m"                     | "7: none of this product's lengths is in that range"
  no_tops   | "price 5 top from 30 cm under 30 cm"  | "7: no diameter is in this range"
  vague     | "price 5 top 20 to 30 cm"             | "7: expected 'from' or 'under', but found '20'"
  by_looks  | "price 90 if clear"                   | "7: expected the end of the line, but found 'if'"
  uneven    | "lengths 3 to 4 m by 30 cm"           | "7: those steps miss the last length"
  too_fine  | "lengths 3 to 4 m by 0 cm"            | "7: lengths have to be at least 1 cm apart"
  backwards | "lengths 4 to 3 m by 1 m"             | "7: this range runs backwards"
  less_trim | "trim 9 to 8 cm"                      | "7: this range runs backwards"
  no_step   | "lengths 3 to 4 m"                    | "7: expected 'by' at the end of the line"
  no_looks  | "deduct 5 if"                         | "7: expected a condition at the end of the line"
  two_tops  | "price 5 top from 2 cm top from 3 cm" | "7: expected the end of the line, but found 'top'"
  average   | "overlapping prices mean"             | "7: expected 'lowest' or 'highest', but found 'mean'"
  nothing   | "lengths 0 m"                         | "7: a length has to be above 0"
  weight    | "prices per t"                        | "7: say how much wood that is, as in 'prices per t of 1.2 m3'"
  no_wood   | "prices per t of 0 m3"                | "7: a unit has to be from 0.001 to 1000 m3"
  no_grade  | "product Pine"                        | "7: expected a species and a grade, as in 'product Spruce, Sawlog'"
  bare      | "product Pine, Pulp"                  | "7: this product needs a line such as 'lengths 4.3 4.9 m'"
  dear      | "premium 1000000000"                  | "2: this product's prices and premiums come to over a billion per m3"
}

test "a mistake is reported with its line" {
  bad = each(Bad.all)
  expect mistake_in(minimal + bad.line, without_taper) == bad.message
}

test "nothing that a price depends on is guessed" {
  expect mistake_in("", without_taper).contains("no line such as 'product")
  expect mistake_in(minimal.replace("trim 10 cm", ""), without_taper).contains("'trim 10 cm'")
  expect mistake_in(minimal.replace("prices per m3", ""), without_taper).contains("'prices per m3'")
  expect mistake_in(minimal.replace("mill Granvik", ""), without_taper)
    .contains("'mill Granvik Saw'")
  expect mistake_in(minimal.replace("price 60 top from 16 cm", ""), without_taper)
    .contains("'price 60'")
  expect mistake_in(minimal + "max butt 60 cm", without_taper).contains("a butt limit needs 'taper")
}

test "no setting replaces an earlier one, even from above the product" {
  line = each(
    "mill Holm",
    "prices per ft3",
    "trim 5 cm",
    "max butt 1 m",
    "overlapping prices lowest",
    "sample grades A",
  )
  text = "{line}\n{minimal}max butt 60 cm\noverlapping prices highest\nsample grades B"
  expect parse(text, 12_000) fails Mistake {
    message: "this was already set on an earlier line",
    ..,
  }
}

test "a deduction isn't lost in a comment that ends with a lone CR" {
  expect mistake_in(minimal + "# From May\rdeduct 8", without_taper)
    == "7: this line has an unusual line break in it, so type that again with Enter"
}

test "no line is swallowed by the free text above it, whatever breaks them" {
  above = each("# From May", "check No rot", "premium 5 if clear", "sample grades A")
  for gap in white_space() {
    expect order_with("{above}{gap}\r\ndeduct 8").terms.quote(cm(430), cm(20)) == 52 * one
    if gap == '\n' { continue }

    text = "{minimal}{above}{gap}deduct 8"
    if stays_on_its_line(gap) {
      expect parse(text, none)[0].terms.adjustments.is_empty()
    } else {
      expect parse(text, none) fails Mistake { line: 7, .. }
    }
  }
}

test "no kind of space around any name changes an order" {
  names = "Mill~Ash Saw~\nproduct~Red pine~,~#2 Saw~\n" + each("", "sample grades~A~,~B 2~\n")
  text = "{names}prices per m3\nlengths 4 m\ntrim 0 cm\nprice 60"
  plain = parse(text.replace("~", " "), none)
  for space in spaces() {
    for gap in [" {space} {space} ", "{space}"] {
      expect parse(text.replace("~", gap), none) == plain
    }
  }
}

test "no kind of space passes for a name" {
  line = each("mill ~", "product ~", "product ~, Saw", "product Pine,~", "sample grades~")
  plain = mistake_in(minimal + line.replace("~", " "), without_taper)
  expect plain.starts_with("7: expected ")
  for space in spaces() {
    expect mistake_in(minimal + line.replace("~", "{space}"), without_taper) == plain
  }
}

test "a name is kept apart from the word before it, and keeps the spaces inside it" {
  expect mistake_in(minimal + "millé", without_taper)
    == "7: 'millé' isn't a line that a price list can have"
  expect parse(minimal.replace("Granvik", "Gran\u{a0}vik"), none)[0].mill == "Gran\u{a0}vik"
}
