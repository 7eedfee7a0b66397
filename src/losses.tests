import ./machine { Machine }
import ./model { World }
import ./past_logs { value_per_cent }
import ./samples { account_of, cm, grid_of, harvester, log, sawlogs }
import ./search
import ./units { millimetre, one }

test "a flattened premium costs its amount on each log that would have had it" {
  account = account_of(grid_of(sawlogs(), harvester(), [430, 490], [16, 45, 50]), [
    log(500, 30),
    log(500, 20),
  ])
  [finding] = account.findings() else panic("only the premium is lost")
  expect finding.lengths == [cm(490)] and (finding.from, finding.under) == (cm(30), cm(40))

  // 4.9 m by 30 cm is 0.3464 m3, at 8 a cubic metre.
  expect finding.loss.logs == 1 and finding.loss.value / value_per_cent == 277
}

test "a log whose length has no class loses only what's cut off" {
  machine = Machine { ..harvester(), length_classes: 1 }
  account = account_of(grid_of(sawlogs(), machine, [430], [16, 45, 50]), [log(500, 20)])
  [finding] = account.findings() else panic("only the length is lost")
  expect (finding.from, finding.under, finding.fate)
    == (cm(16), cm(50), :left_out(:no_length_class))

  // 0.6 m by 20 cm is 0.01885 m3, at 60 a cubic metre.
  expect finding.loss.value / value_per_cent == 113
}

test "lengths that lose the same diameters share a finding, even with no logs there" {
  account = account_of(grid_of(sawlogs(), harvester(), [430, 490], [16, 30, 40, 45]), [])
  expect account.findings() == [
    Finding {
      lengths: [cm(430), cm(490)],
      from: cm(45),
      under: cm(50),
      fate: :left_out(:no_diameter_class),
      loss: Loss {},
    },
  ]
}

test "rounding a cut up or a price down is counted on its own" {
  machine = Machine { ..harvester(), length_step: cm(7), price_step: 7 * one }
  account = account_of(grid_of(sawlogs(), machine, [490], [16, 30]), [
    log(503, 20),
    log(504, 20),
    log(504, 21),
    log(400, 20),
  ])
  expect account.logs == 3 and account.rounded_cuts.logs == 1 and account.rounded_prices.logs == 2
}

test "the totals are the model's, and the losses add up to their difference" (world: World) {
  grid = search.plan(world.order(), world.machine(), world.logs()).grid
  account = account_of(grid, world.logs())
  expect account.totals.at_mill == world.mill_value()
  expect account.totals.in_grid == world.value(model.cuts_of(grid), model.edges_of(grid))
  listed = account.findings().sum(finding => finding.loss.value)
  expect listed + account.rounded_cuts.value + account.rounded_prices.value
    == account.totals.at_mill - account.totals.in_grid
}
