import ./machine { Machine }
import ./order { ButtLimit, Terms }
import ./past_logs { PastLog }
import ./samples { account_of, cm, grid_of, harvester, log, order_of, rule, sawlogs }
import ./search
import ./units { one }

fn report_on(grid: Grid, logs: [PastLog], is_exhaustive: Bool = true) -> Text {
  product(Valuation { accounts: [account_of(grid, logs)] }, 0, is_exhaustive)
}

// The premium is 8 on 0.3464 m3, and the thin log is 0.0985 m3 at 60.
const expected = """
  Granvik: Spruce, Sawlog
  =======================
  Price per m3, by top diameter in mm. A range stops just short of its second number.

  Ordered  Cut, cm  150-200  200-450
    4.3 m  440-444      off    60.00
    4.9 m  500-504      off    60.00

  Value of 2 past logs: 29.46 at the mill's prices, 20.78 in this grid, 8.68 lost (29.5%).

  Acceptable sizes left out
    Lengths     Top, mm  Logs  Lost  Why
    4.3, 4.9 m  160-200     1  5.91  shares a cell with sizes that the mill refuses
    4.3, 4.9 m  450-500     0  0.00  no diameter class

  Premiums and prices flattened
    Lengths  Top, mm  Logs  Lost   Mill   Cell  Why
    4.9 m    300-400     1  2.77  68.00  60.00  8 from 30

  Notes
    - Where '70 from 24' overlaps '60 from 16', the lower price is used.

  """

test "a product's report" {
  grid = grid_of(sawlogs(), harvester(), [430, 490], [15, 20, 45])
  expect report_on(grid, [log(500, 30), log(500, 16)]) == expected
}

test "conditions, butt limits and dropped preferences are all mentioned" {
  terms = Terms { ..sawlogs(), butt: ButtLimit { max: cm(55), taper: 12_500 } }
  order = Order { ..order_of(terms), preferred: [cm(490)], by_eye: ["No rot\u{1b}"] }
  text = report_on(
    search.plan(order, Machine { ..harvester(), max_length: cm(450) }, []).grid,
    [],
    false,
  )
  expect text.contains("Butt at most 550 mm") and text.contains("tapers 12.5 mm per m")
  expect text.contains("- No rot\u{fffd}\n")
  expect text.contains("The mill prefers 4.9 m, which this grid leaves out.")
  expect text.contains("No past log suits this product") and text.contains("a better one may exist")
}

test "a product with no grid still lists what's left out" {
  terms = Terms { ..sawlogs(), prices: [order.Rule { ..rule(60, 16, 0), under: no_upper_limit }] }
  text = report_on(grid_of(terms, Machine { ..harvester(), max_length: cm(300) }, [], [0]), [])
  expect text.contains("No cell can be enabled")
  expect text.contains("4.3, 4.9 m  160 and up     0  0.00  longer than the harvester cuts")
}

test "no list is cut short, however long it is" {
  // The cell takes the first 100 prices, and the other 100 have gaps between them.
  var prices = [rule(1, 0, 1)] + List.filled_by(100, i => rule(2 + i, 1 + i, 2 + i))
  prices += List.filled_by(100, i => rule(60, 102 + 2 * i, 103 + 2 * i))
  order = Order {
    ..order_of(Terms { ..sawlogs(), prices, adjustments: [] }),
    by_eye: List.filled_by(100, i => "Fault {i}"),
  }

  machine = Machine { ..harvester(), max_diameter: cm(400) }
  whole = grid.DiameterClass { from: 0, under: cm(101) }
  text = report_on(Grid.of(order, machine, order.terms.lengths, [whole]) else panic("it fits"), [])
  for words in ["no diameter class", "shares a cell with cheaper sizes", "- Fault"] {
    expect text.count(words) == 100
  }
}

test "both kinds of rounding are reported" {
  machine = Machine { ..harvester(), length_step: cm(7), price_step: 7 * one }
  text = report_on(grid_of(sawlogs(), machine, [490], [16, 30]), [log(503, 20), log(504, 20)])
  expect text.contains("- 9.24 on 1 log just too short")
  expect text.contains("- 0.62 on 1 log from prices that were rounded down")
}

test "three lengths in a row are written as a range" {
  order = order_of(Terms { ..sawlogs(), lengths: [cm(310), cm(340), cm(370), cm(400), cm(430)] })
  expect lengths_text(order, [cm(310), cm(370), cm(400), cm(430)]) == "3.1, 3.7 to 4.3 m"
}

// A log of 10 cm is 0.0337679 m3 at 4.3 m, and 0.0384797 m3 at 4.9 m. `price` is in
// ten-thousandths.
fn cost_notes(price: Int, kept: Int, freed: Int) -> List<Text> {
  terms = Terms { ..sawlogs(), prices: [Rule { ..rule(0, 10, 11), amount: price }] }
  machine = Machine { ..harvester(), price_step: 1 }
  var account =
    Account(grid_of(terms, machine, [kept], [10, 11]), grid_of(terms, machine, [freed], [10, 11]))
  _ = account.add(log(500, 10))
  notes(Valuation { accounts: [account] }, 0, true)
}

test "a preference's exact cost is rounded, and is noted from half a cent" {
  // Both grids' values round to 0.04.
  expect cost_notes(10_612, 430, 490)
    == ["Keeping the mill's preferred lengths costs 0.01 of the 0.01 lost."]
  expect cost_notes(10_611, 430, 490).is_empty()

  // These round to 0.03 and 0.04.
  expect cost_notes(one, 430, 490).is_empty()
}

test "there's no cost if a search that was cut short does worse without the preference" {
  expect cost_notes(60 * one, 490, 430).is_empty()
}

test cubic_metres {
  0                              => "0.000"
  litre / 2 - 1                  => "0.000"
  litre / 2                      => "0.001"
  1000 * cubic_metre - litre / 2 => "1,000.000"
}
