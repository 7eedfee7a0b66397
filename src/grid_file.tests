import ./machine { Machine }
import ./order { Order, Terms, cubic_metre }
import ./samples { cm, harvester, order_of, sawlogs }
import ./units { Distance }

// 60 for 7 m3 is 8.571428 a cubic metre, and the steps are a sixteenth of an inch.
const expected = """
  mill,species,grade,ordered_cm,cut_cm,cut_under_cm,top_from_mm,top_under_mm,enabled,price_per_m3
  "Holm, Berg & Co",Spruce,"8"" up",430,440.055,444.055,158.75,160.3375,no,
  "Holm, Berg & Co",Spruce,"8"" up",430,440.055,444.055,160.3375,200.025,yes,8.5714

  """

test "nothing is rounded however fine the steps are, and no name can shift a column" {
  step = 1_587_500
  machine = Machine { ..harvester(), length_step: step, diameter_step: step, price_step: 1 }
  terms = Terms { ..sawlogs(), unit: 7 * cubic_metre }
  order = Order { ..order_of(terms), mill: "Holm, Berg & Co", grade: "8\" up" }
  columns = [(100, 101), (101, 126)].map(((from, under)) => DiameterClass {
    from: Distance(from * step),
    under: Distance(under * step),
  })

  grid = Grid.of(order, machine, [cm(430)], columns) else panic("it fits")
  expect write([grid]) == expected
}
