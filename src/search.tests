import ./model { Cut, World, cuts_of, edges_of }
import ./order { ButtLimit, Rule, Terms }
import ./region { Region, classes_of }
import ./rivals { Contested }
import ./samples { cm, harvester, log, order_of, rule, sawlogs }
import ./units { millimetre, one }

fn lengths_of(found: Plan) -> List<Int> { found.grid.rows.map(row => row.class.ordered / cm(1)) }

fn one_length() -> Machine { Machine { ..harvester(), length_classes: 1 } }

test "the sample decides which lengths are kept" {
  order = order_of(sawlogs())
  expect lengths_of(plan(order, one_length(), [log(500, 20)])) == [490]
  expect lengths_of(plan(order, one_length(), [log(500, 20), log(440, 20)])) == [430]
}

test "a preferred length is kept even where another would earn more" {
  order = Order { ..order_of(sawlogs()), preferred: [cm(490)] }
  logs = [log(500, 20), log(440, 20)]
  expect lengths_of(plan(order, one_length(), logs, each(0, default_effort))) == [490]
}

test "the diameter classes make room for a preferred length that the sample doesn't have" {
  terms = Terms {
    lengths: [cm(430), cm(550)],
    min_trim: cm(10),
    prices: [rule(55, 14, 20, [430]), rule(70, 20, 40, [430]), rule(80, 30, 40, [550])],
  }

  order = Order { ..order_of(terms), preferred: [cm(550)] }
  logs = [log(445, 18), log(445, 25)]
  effort = each(0, default_effort)
  machine = Machine { ..one_length(), diameter_classes: 2 }
  expect lengths_of(plan(order, machine, logs, effort)) == [550]

  found = plan(order, Machine { ..machine, length_classes: 2 }, logs, effort)
  expect lengths_of(found) == [430, 550] and edges_of(found.grid) == [140, 300, 400]
}

test "of two lengths whose classes would overlap, the better one is kept" {
  terms = Terms {
    lengths: [cm(430), cm(432)],
    min_trim: cm(10),
    prices: [rule(60, 16, 50, [430, 432])],
  }

  expect lengths_of(plan(order_of(terms), harvester(), [log(500, 20)])) == [432]
  expect lengths_of(plan(order_of(terms), harvester(), [log(441, 20)])) == [430]
}

test "where two lengths round to one cut, the row is for the one that the mill would scale" {
  terms = Terms {
    lengths: [cm(488), cm(490)],
    min_trim: cm(10),
    prices: [rule(50, 16, 50, [488]), rule(70, 16, 50, [490])],
  }

  order = Order { ..order_of(terms), preferred: [cm(488)] }
  found = plan(order, Machine { ..harvester(), length_step: cm(5) }, [log(505, 25)])
  expect lengths_of(found) == [490] and found.grid.rows[0].cells == [70 * one]
}

test "each length can keep its own limit from the butt" {
  terms = Terms { ..sawlogs(), adjustments: [], butt: ButtLimit { max: cm(50), taper: 20_000 } }
  grid = plan(order_of(terms), harvester(), []).grid
  expect grid.columns.map(column => column.under / cm(1)) == [39, 41]
  expect grid.rows[0].cells[1] is not none and grid.rows[1].cells[1] is none
}

test "with no sample, the classes still cover what they can" {
  found = plan(order_of(sawlogs()), harvester(), [])
  expect lengths_of(found) == [430, 490]
  expect found.grid.columns[0].from == cm(16) and found.grid.columns[2].under == cm(50)
}

test "a product that the harvester can't make has an empty grid" {
  for machine in [
    Machine { ..harvester(), max_length: cm(400) },
    Machine { ..harvester(), max_diameter: 1 },
  ] {
    found = plan(order_of(sawlogs()), machine, [log(500, 20)])
    expect found.grid.rows.is_empty() and found.grid.columns.is_empty()
  }
}

test "among too many lengths to try in every combination, swapping finds the sample's own" {
  lengths = List.filled_by(61, i => 300 + 5 * i)
  terms = Terms {
    lengths: lengths.map(length => units.Distance(cm(length))),
    min_trim: cm(10),
    prices: [rule(60, 16, 50, lengths)],
  }

  logs = [335, 380, 415, 470, 525, 600].map(length => log(length, 20))
  found = plan(order_of(terms), Machine { ..harvester(), length_classes: 6 }, logs)
  expect not found.is_exhaustive and lengths_of(found) == [325, 370, 405, 460, 515, 590]
}

test "with too many ways to share the diameter classes among preferred lengths, it says so" {
  // Each length is bought at two diameters that no other shares.
  lengths = List.filled_by(12, i => 300 + 10 * i)
  var prices = List<Rule>()
  for i, length in lengths {
    prices.extend([rule(60, 10 + i, 11 + i, [length]), rule(60, 22 + i, 23 + i, [length])])
  }

  preferred = lengths.map(length => units.Distance(cm(length)))
  order = Order { ..order_of(Terms { lengths: preferred, min_trim: cm(10), prices }), preferred }
  found = plan(order, Machine { ..harvester(), length_classes: 12, diameter_classes: 8 }, [])
  expect not found.is_exhaustive and lengths_of(found).size == 8
}

test "each cell is what the model's mill pays, however the lengths were found" (
  world: World,
  is_quick: Bool,
) {
  grid = plan(
    world.order(),
    world.machine(),
    world.logs(),
    if is_quick { 0 } else { default_effort },
  ).grid
  edges = edges_of(grid)
  for at, cut in cuts_of(grid) {
    expect world.cuts().has(cut)
    expect grid.rows[at].cells
      == List.filled_by(edges.size - 1, i => world.cell(cut, edges[i], edges[i + 1]))
    expect grid.rows[at].cells.any(cell => cell is not none)
  }
}

test "no grid that the model tries has more preferred lengths, or as many and more value" (
  world: World,
) {
  // Without preferences, it's value alone that counts.
  for variant in [world, world.without_preferences()] {
    found = plan(variant.order(), variant.machine(), variant.logs())
    expect found.is_exhaustive
    expect variant.merit(cuts_of(found.grid), edges_of(found.grid)) >= variant.best_merit()
  }
}

test "swapping keeps a preferred length if any grid can" (world: World) {
  grid = plan(world.order(), world.machine(), world.logs(), 0).grid
  expect (world.merit(cuts_of(grid), edges_of(grid)).0 > 0) == (world.best_merit().0 > 0)
}

// The preferred lengths, then the total, then the stems' value here, then the cells' prices times
// their widths. `elsewhere` has what each stem fetches from the other mills.
fn merit_among(
  world: World,
  elsewhere: [i128],
  cuts: [Cut],
  edges: [Int],
) -> (Int, i128, i128, Int) {
  var values = copy elsewhere, coverage = 0
  for i in 1..edges.size {
    for cut in cuts {
      price = world.cell(cut, edges[i - 1], edges[i]) else continue
      coverage += price * (edges[i] - edges[i - 1])
      for at, stem in world.stems {
        if cut.from <= stem.real_length() and edges[i - 1] <= stem.real_top() < edges[i] {
          values[at] = max(values[at], stem.value(cut.ordered, price))
        }
      }
    }
  }

  (preferred, value) = world.merit(cuts, edges)
  (preferred, values.sum(), value, coverage)
}

test "against rivals, no grid that the model tries is better" (region: Region) {
  grids = region.mills().map(mill => classes_of(plan(mill.order(), mill.machine(), []).grid))
  lots = region.lots(grids)
  elsewhere = lots.map(lot => lot.value_without(0))
  drawn = World { ..region.mills()[0], stems: lots.map(lot => lot.stem) }
  logs = drawn.logs()
  var strips = Strips.of(drawn.order(), drawn.machine(), logs)
  strips.rivals = strips.rivals_for(List.filled_by(logs.size, i => Contested {
    log: logs[i],
    elsewhere: elsewhere[i],
  }))

  for world in [drawn, drawn.without_preferences()] {
    found = choose_grid(world.order(), world.machine(), strips, default_effort)
    merit = merit_among(world, elsewhere, cuts_of(found.grid), edges_of(found.grid))
    expect found.is_exhaustive
    for (cuts, edges) in world.possible_grids() {
      expect merit >= merit_among(world, elsewhere, cuts, edges)
    }
  }
}

test "of the classes that keep a preferred length, the total decides before the grid's own value" {
  prices = [rule(70, 10, 20, [430]), rule(70, 25, 30), rule(70, 35, 40)]
  order = Order { ..order_of(Terms { ..sawlogs(), prices }), preferred: [cm(490)] }
  thick = log(445, 38)
  var logs = [18, 18, 18, 26].map(top => Contested { log: log(445, top), elsewhere: 0 })
  logs.push(Contested { log: thick, elsewhere: thick.volume(cm(430)) * 80 * one })

  machine = Machine { ..harvester(), diameter_classes: 1 }
  var strips = Strips.of(order, machine, logs.map(each => each.log))
  expect edges_of(choose_grid(order, machine, strips, default_effort).grid) == [350, 400]
  strips.rivals = strips.rivals_for(logs)
  expect edges_of(choose_grid(order, machine, strips, default_effort).grid) == [250, 300]
}
