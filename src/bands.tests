import ./machine { Machine }
import ./model { World }
import ./order { Terms }
import ./samples { cm, grid_of, harvester, rule, sawlogs }
import ./search
import ./units { millimetre, one }

fn fates(grid: Grid, ordered: Int) -> List<(Int, Fate)> {
  of_length(grid, cm(ordered)).map(each => (each.from / cm(1), each.fate))
}

fn flat(mill_price: Int, cell_price: Int, premiums: List<Text>) -> Fate {
  :flattened(Flattening { mill_price: mill_price * one, cell_price: cell_price * one, premiums })
}

test "each size that the mill accepts has a fate" {
  machine = Machine { ..harvester(), length_classes: 1, max_diameter: cm(48) }
  grid = grid_of(sawlogs(), machine, [490], [15, 20, 35, 46])
  expect fates(grid, 490) == [
    (16, :left_out(:mixed_cell)),
    (20, :kept),
    (24, :kept),
    (30, flat(68, 60, ["8 from 30"])),
    (35, flat(68, 55, ["8 from 30"])),
    (40, flat(60, 55, [])),
    (45, :kept),
    (46, :left_out(:no_diameter_class)),
    (48, :left_out(:too_thick)),
  ]
  expect fates(grid, 430).all(((_, fate)) => fate == :left_out(:no_length_class))
}

test "while a length class is free, the reason is what really keeps a length out" {
  grid = grid_of(
    Terms {
      ..sawlogs(),
      prices: [rule(60, 16, 30, [430]), rule(60, 25, 70, [490])],
      adjustments: [],
    },
    harvester(),
    [430],
    [16, 30],
  )
  expect fates(grid, 490) == [
    (25, :left_out(:mixed_cell)),
    (30, :left_out(:no_diameter_class)),
    (60, :left_out(:too_thick)),
  ]

  lengths: List<Int> = [426, 427, 430, 433, 434]
  close = Terms {
    lengths: lengths.map(length => Distance(cm(length))),
    min_trim: cm(10),
    prices: [rule(60, 16, 30, [430]), rule(60, 30, 40, lengths)],
  }

  crowded = grid_of(close, harvester(), [430], [16, 30])
  for length in [427, 433] {
    expect fates(crowded, length) == [(30, :left_out(:too_close))]
  }

  for length in [426, 434] {
    expect fates(crowded, length) == [(30, :left_out(:no_diameter_class))]
  }
}

test "a length that would earn nothing in a free class says so" {
  coarse = Machine { ..harvester(), price_step: 100 * one }
  expect fates(grid_of(sawlogs(), coarse, [490], [16, 50]), 430)[0].1 == :left_out(:worthless)
}

test "a length that can't be cut says why" {
  short = grid_of(sawlogs(), Machine { ..harvester(), max_length: cm(450) }, [430], [16, 50])
  expect fates(short, 490)[0].1 == :left_out(:too_long)
  tight = grid_of(Terms { ..sawlogs(), max_trim: cm(12) }, harvester(), [], [16, 50])
  expect fates(tight, 490)[0].1 == :left_out(:too_much_trim)
  coarse = grid_of(sawlogs(), Machine { ..harvester(), length_step: cm(100) }, [490], [16, 50])
  expect fates(coarse, 430)[0].1 == :left_out(:rounds_to_longer)
}

test "a premium that vanishes in the rounding counts as flattened" {
  coarse = Machine { ..harvester(), price_step: 10 * one }
  expect fates(grid_of(sawlogs(), coarse, [490], [30, 40]), 490)
    .has((30, flat(68, 60, ["8 from 30"])))
  finer = Machine { ..harvester(), price_step: 5 * one }
  expect fates(grid_of(sawlogs(), finer, [490], [30, 40]), 490).has((30, :kept))
}

fn premium_fate(deduction: order.Rule, machine: Machine = harvester()) -> Fate {
  terms = Terms {
    ..sawlogs(),
    prices: [rule(60, 20, 40)],
    adjustments: [rule(9, 25, 99), deduction],
  }

  fates(grid_of(terms, machine, [430], [20, 40]), 430)[1].1
}

test "a premium is named unless all the cheapest tops have it" {
  expect premium_fate(rule(-10, 32, 99)) == flat(69, 59, [])
  expect premium_fate(rule(-9, 32, 99)) == flat(69, 60, ["9 from 25"])
}

test "the cheapest tops go by unrounded prices, at every length that the window reaches" {
  expect premium_fate(rule(-10, 32, 99), Machine { ..harvester(), price_step: 7 * one })
    == flat(69, 56, [])
  expect premium_fate(rule(-20, 32, 99, [490]), Machine { ..harvester(), crew_trim: cm(70) })
    == flat(69, 49, [])
}

test "the bands hold just what the model's mill accepts, and hide no loss" (world: World) {
  grid = search.plan(world.order(), world.machine(), world.logs()).grid
  for ordered in grid.order.terms.lengths {
    bands = of_length(grid, ordered)
    row = grid.rows.first_where(each => each.class.ordered == ordered)
    for top in 0..40 {
      found = bands.filter(each => each.from <= top * millimetre < each.under)
      price = world.price(ordered / millimetre, top)
      if not world.accepts(ordered / millimetre, top) {
        expect found.is_empty()
        continue
      }

      [only] = found else panic("an accepted size is in one band")
      at = grid.columns.find_where(column => column.from <= top * millimetre < column.under)
      cell: Int? = if row is some(cells) and at is some(i) { cells.cells[i] } else { none }
      expect only.mill_price == (price else 0) and only.cell_price == cell
      expect (only.fate is :left_out(_)) == (cell is none)
      if cell is some(promised) and only.mill_price - promised >= world.price_step.size {
        expect only.fate is :flattened(_)
      }
    }
  }
}

// The search keeps most prices apart, so here the mill buys every size, and they all share a class.
test "a cell names just the premiums that one of its cheapest tops lacks" (
  drawn: World,
  premium: model.Band,
  deduction: model.Band,
) {
  world = World {
    ..drawn,
    diameter_step: 1,
    first_price: model.Band { ..drawn.first_price, skipped: 0, ends: 4 },
    premiums: [some(premium), drawn.premiums[0]],
    deduction,
  }

  column = DiameterClass { from: 10 * millimetre, under: 22 * millimetre }
  for cut in world.cuts() {
    ordered = Distance(cut.ordered * millimetre)
    grid = Grid.of(world.order(), world.machine(), [ordered], [column]) else panic("it fits")
    for each in of_length(grid, ordered) {
      :flattened(found) = each.fate else continue
      if found.mill_price - found.cell_price < world.price_step.size { continue }
      expect found.premiums == world.lost_premiums(cut, each.from / millimetre, 10, 22)
    }
  }
}
