import ./order { ButtLimit }
import ./samples { cm, harvester, order_of, rule, sawlogs }
import ./units { one }

fn column(from: Int, under: Int) -> DiameterClass {
  DiameterClass { from: cm(from), under: cm(under) }
}

fn price(terms: Terms, ordered: Int, from: Int, under: Int) -> Int? {
  class = length_class(terms, harvester(), cm(ordered))
  cell_price(terms, harvester(), class, column(from, under))
}

test "16 ft with 6 in of trim is cut at 503 cm" {
  terms = Terms { ..sawlogs(), lengths: [4_876_800_000], min_trim: 152_400_000 }
  class = length_class(terms, harvester(), 4_876_800_000)
  expect (class.cut, class.under) == (cm(503), cm(507))
}

test "a length is refused if the harvester can't cut it within the mill's trim" {
  expect length_class(Terms { ..sawlogs(), max_trim: cm(14) }, harvester(), cm(430)).cut == cm(440)
  expect length_class(
    Terms { ..sawlogs(), max_trim: cm(13) },
    harvester(),
    cm(430),
  ) fails :too_much_trim
  expect length_class(
    sawlogs(),
    Machine { ..harvester(), max_length: cm(499) },
    cm(490),
  ) fails :too_long
}

fn crew(trim: Int) -> Machine { Machine { ..harvester(), crew_trim: cm(trim) } }

test "the crew's trim takes the place of the mill's, and is rounded up" {
  expect length_class(sawlogs(), crew(15), cm(430))
    == LengthClass { ordered: cm(430), cut: cm(445), under: cm(449) }
  expect length_class(sawlogs(), Machine { ..crew(16), length_step: cm(5) }, cm(430)).cut == cm(450)
}

test "a mill that needs more trim than the crew's still gets it" {
  expect length_class(sawlogs(), crew(each(0, 9, 10)), cm(430)).cut == cm(440)
}

test "the crew's trim can take a length past the harvester's limit or the mill's" {
  expect length_class(sawlogs(), crew(160), cm(490)).cut == cm(650)
  expect length_class(sawlogs(), crew(each(161, 10_000)), cm(490)) fails :too_long

  strict = Terms { ..sawlogs(), max_trim: cm(20) }
  expect length_class(strict, crew(16), cm(430)).under == cm(450)
  expect length_class(strict, crew(17), cm(430)) fails :too_much_trim
}

test "the crew's trim may hold a longer length, unless that has the same cut" {
  expect length_class(sawlogs(), crew(69), cm(430)).cut == cm(499)
  expect length_class(sawlogs(), crew(70), cm(430)).cut == cm(500)
  coarse = Machine { ..crew(70), length_step: cm(80) }
  expect length_class(sawlogs(), coarse, cm(430)) fails :rounds_to_longer
}

test "a cell has the lowest price in it, even one in the middle" {
  expect price(sawlogs(), 490, 30, 40) == 68 * one
  expect price(sawlogs(), 490, 30, 41) == 60 * one
  expect price(Terms { ..sawlogs(), adjustments: [rule(-9, 20, 21)] }, 490, 16, 50) == 51 * one
}

test "a cell with any size that the mill refuses is disabled" {
  expect price(sawlogs(), 490, 15, 30) is none
  expect price(sawlogs(), 490, 40, 51) is none
  expect price(Terms { ..sawlogs(), prices: [rule(60, 16, 20), rule(60, 21, 50)] }, 490, 16, 30)
    is none
}

test "the butt limit is judged at the longest log in the class" {
  terms = Terms { ..sawlogs(), butt: ButtLimit { max: cm(50), taper: 20_000 } }
  expect price(terms, 490, 16, 39) == 60 * one
  expect price(terms, 490, 16, 40) is none
}

test "a log that runs on to the next ordered length may get that one's lower price" {
  terms = Terms {
    lengths: [cm(430), cm(433), cm(437)],
    min_trim: cm(10),
    prices: [rule(60, 16, 50, [430]), rule(50, 16, 50, [433]), rule(40, 16, 50, [437])],
  }

  expect price(terms, 430, 16, 50) == 50 * one
  expect price(terms, 433, 16, 50) == 50 * one
}

test "the mill scales by its own trim, so the crew's can bring a cheaper length into the window" {
  terms = Terms {
    lengths: [cm(430), cm(440)],
    min_trim: cm(10),
    prices: [rule(60, 16, 50, [430]), rule(50, 16, 50, [440])],
  }

  (trim, paid) = each((16, 60), (17, 50))
  class = length_class(terms, crew(trim), cm(430))
  expect cell_price(terms, crew(trim), class, column(16, 50)) == paid * one
}

test "a cell goes by the worst of the lengths that the crew's trim reaches, even its row's own" {
  lengths: List<Int> = [430, 440, 450]
  worst = lengths[each(0..3)]
  terms = Terms {
    lengths: [cm(430), cm(440), cm(450), cm(460)],
    min_trim: cm(10),
    prices: [rule(50, 16, 30, [worst]), rule(60, 16, 50, lengths.filter(other => other != worst))],
  }

  class = length_class(terms, crew(30), cm(430))
  expect cell_price(terms, crew(30), class, column(16, 30)) == 50 * one
  expect cell_price(terms, crew(30), class, column(16, 31)) is none
}

test "a grid prices each of its cells" {
  columns = [column(15, 30), column(30, 40), column(40, 50)]
  grid =
    Grid.of(order_of(sawlogs()), harvester(), [cm(430), cm(490)], columns) else panic("it fits")
  expect grid.rows[0].cells == [none, 60 * one, 55 * one]
  expect grid.rows[1].cells == [none, 68 * one, 55 * one]
}

test "classes that overlap or don't suit the harvester make no grid" {
  order = order_of(sawlogs())
  expect Grid.of(order, harvester(), [cm(430)], [column(16, 30), column(29, 40)]) is none
  expect Grid.of(order, harvester(), [cm(430), cm(430)], [column(16, 30)]) is none
  expect Grid.of(order, harvester(), [cm(431)], [column(16, 30)]) is none
  expect Grid.of(order, harvester(), [cm(430)], [column(16, 61)]) is none
  small = Machine { ..harvester(), length_classes: 1, diameter_step: cm(2) }
  expect Grid.of(order, small, [cm(430), cm(490)], [column(16, 30)]) is none
  expect Grid.of(order, small, [cm(430)], [column(16, 31)]) is none
}
