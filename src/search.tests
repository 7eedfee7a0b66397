import ./model { World, cuts_of, edges_of }
import ./order { ButtLimit, Terms }
import ./samples { cm, harvester, log, order_of, rule, sawlogs }
import ./units { millimetre }

fn lengths_of(found: Plan) -> List<Int> { found.grid.rows.map(row => row.class.ordered / cm(1)) }

fn one_length() -> Machine { Machine { ..harvester(), length_classes: 1 } }

test "the sample decides which lengths are kept" {
  order = order_of(sawlogs())
  expect lengths_of(plan(order, one_length(), [log(500, 20)])) == [490]
  expect lengths_of(plan(order, one_length(), [log(500, 20), log(440, 20)])) == [430]
}

test "a preferred length is kept even where another would earn more" {
  order = Order { ..order_of(sawlogs()), preferred: [cm(490)] }
  logs = [log(500, 20), log(440, 20)]
  expect lengths_of(plan(order, one_length(), logs, each(0, default_effort))) == [490]
}

test "of two lengths whose classes would overlap, the better one is kept" {
  terms = Terms {
    lengths: [cm(430), cm(432)],
    min_trim: cm(10),
    prices: [rule(60, 16, 50, [430, 432])],
  }

  expect lengths_of(plan(order_of(terms), harvester(), [log(500, 20)])) == [432]
  expect lengths_of(plan(order_of(terms), harvester(), [log(441, 20)])) == [430]
}

test "each length can keep its own limit from the butt" {
  terms = Terms { ..sawlogs(), adjustments: [], butt: ButtLimit { max: cm(50), taper: 20_000 } }
  grid = plan(order_of(terms), harvester(), []).grid
  expect grid.columns.map(column => column.under / cm(1)) == [39, 41]
  expect grid.rows[0].cells[1] is not none and grid.rows[1].cells[1] is none
}

test "with no sample, the classes still cover what they can" {
  found = plan(order_of(sawlogs()), harvester(), [])
  expect lengths_of(found) == [430, 490]
  expect found.grid.columns[0].from == cm(16) and found.grid.columns[2].under == cm(50)
}

test "a product that the harvester can't make has an empty grid" {
  for machine in [
    Machine { ..harvester(), max_length: cm(400) },
    Machine { ..harvester(), max_diameter: 1 },
  ] {
    found = plan(order_of(sawlogs()), machine, [log(500, 20)])
    expect found.grid.rows.is_empty() and found.grid.columns.is_empty()
  }
}

test "among too many lengths to try in every combination, swapping finds the sample's own" {
  lengths = List.filled_by(61, i => 300 + 5 * i)
  terms = Terms {
    lengths: lengths.map(length => units.Distance(cm(length))),
    min_trim: cm(10),
    prices: [rule(60, 16, 50, lengths)],
  }

  logs = [335, 380, 415, 470, 525, 600].map(length => log(length, 20))
  found = plan(order_of(terms), Machine { ..harvester(), length_classes: 6 }, logs)
  expect not found.is_exhaustive and lengths_of(found) == [325, 370, 405, 460, 515, 590]
}

test "each cell is what the model's mill pays, however the lengths were found" (
  world: World,
  is_quick: Bool,
) {
  grid = plan(
    world.order(),
    world.machine(),
    world.logs(),
    if is_quick { 0 } else { default_effort },
  ).grid
  edges = edges_of(grid)
  for at, cut in cuts_of(grid) {
    expect world.cuts().has(cut)
    expect grid.rows[at].cells
      == List.filled_by(edges.size - 1, i => world.cell(cut, edges[i], edges[i + 1]))
    expect grid.rows[at].cells.any(cell => cell is not none)
  }
}

test "no grid that the model tries gets more for the sample" (world: World) {
  found = plan(world.order(), world.machine(), world.logs())
  expect found.is_exhaustive
  expect world.value(cuts_of(found.grid), edges_of(found.grid)) >= world.best_value()
}
