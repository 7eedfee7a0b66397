import ./order { Terms }
import ./region { Bid, Region, classes_of }
import ./samples { cm, grid_of, harvester, log, rule }
import ./search
import ./units { millimetre }

// 4 m at 50 pays the same as 5 m at 40.
fn level_grid() -> Grid {
  terms = Terms {
    lengths: [cm(400), cm(500)],
    min_trim: cm(10),
    prices: [rule(50, 0, 30, [400]), rule(40, 0, 30, [500])],
  }

  grid_of(terms, harvester(), [400, 500], [0, 30])
}

test "ties go to the first product and the longer length" {
  sale = sell([level_grid(), level_grid()], [0, 1], log(520, 20))
  expect sale.buyer == 0 and sale.offer.ordered == cm(500)
  expect sale.elsewhere(each(0, 1)) == sale.offer.value
}

test "a log that fetches nothing goes nowhere" {
  twig = PastLog { length: cm(520), top: 1 }
  expect sell([level_grid()], [0], each(log(400, 20), log(520, 30), twig)) == Sale {}
}

test "each log is sold as the model sells it" (region: Region) {
  sample = region.sample()
  grids = region.orders()
    .map(order => search.plan(order, region.machine(), past_logs.logs_for(sample, order)).grid)
  sales =
    sample.flat_map(batch => batch.logs.map(each => sell(grids, takers_of(grids, batch), each)))
  lots = region.lots(grids.map(classes_of))
  expect sales.size == lots.size
  for i, sale in sales {
    (ordered, value) = (sale.offer.ordered / millimetre, sale.offer.value)
    expect sale.buyer.map(mill => Bid { mill, ordered, value }) == lots[i].winner()
    for at in 0..3 { expect sale.elsewhere(at) == lots[i].value_without(at) }
  }

  expect total(grids, sample) == region.total(grids.map(classes_of))
}
