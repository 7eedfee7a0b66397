import ./grid_file
import ./model { World }
import ./order { Terms }
import ./outputs
import ./region { classes_of }
import ./samples { grid_of, harvester, log, rule, sawlogs }
import ./search { Plan }

fn report_of(plans: [Plan], sample: [Batch]) -> Text {
  full_report(Choice { plans, method: :separately }, sample)
}

// At 4.9 m, a log of 20 cm is 0.1539 m3, and one of 10 cm is 0.0385 m3. The first grid has no class
// for either, so the thicker one falls back to the cheaper product.
const expected = """
  All products
  ============
  Product                           Logs  At mill  In grid  Lost   Share
  Granvik: Spruce, Sawlog              1     9.24     0.00  9.24  100.0%
  Granvik: Spruce, Sawlog              2     5.77     5.77  0.00    0.0%
  Each log once, at its best price     2    10.39     5.77  4.62   44.4%

  In the sample
    - More than one product takes 1 log.
    - No product takes the size of 1 log.
    - No product takes Spruce, Rotten (2 logs).

  """

test "a log that two products take is counted once" {
  cheap = Terms { ..sawlogs(), prices: [rule(30, 8, 30)] }
  grids = [
    grid_of(sawlogs(), harvester(), [490], [25, 30]),
    grid_of(cheap, harvester(), [490], [8, 30]),
  ]
  sample = [
    Batch { species: "Spruce", grade: "", logs: [log(500, 20), log(500, 10), log(200, 20)] },
    Batch { species: "Spruce", grade: "Rotten", logs: [log(500, 20), log(500, 20)] },
  ]
  text = report_of(grids.map(grid => Plan { grid, is_exhaustive: true }), sample)
  expect text[text.find_bytes("All products") else 0..] == expected
}

test "only the product whose search wasn't exhaustive says so" {
  grid = grid_of(sawlogs(), harvester(), [490], [16, 30])
  text = report_of([true, false].map(is_exhaustive => Plan { grid, is_exhaustive }), [])
  parts = text.split_text("Price per m3").map(part => part.contains("a better one may exist"))
  expect parts == [false, false, true]
}

test "the CSV and the printed report say just what the model does" (world: World) {
  plan = search.plan(world.order(), world.machine(), world.logs())
  text = report_of([plan], [Batch { species: "S", grade: "", logs: world.logs() }])
  _ = outputs.check(world, ["M", "S", "G"], grid_file.write([plan.grid]), text)
}

test "a preference costs what the logs would gain without it, even if the searches are cut short" (
  drawn: World,
  is_quick: Bool,
) {
  // The model's logs are so small that only its highest prices make them worth many cents.
  world = World { ..drawn, load: :tiny }
  effort = if is_quick { 0 } else { Int.max_value() }
  plans = [world, world.without_preferences()].map(
    each => search.plan(each.order(), each.machine(), each.logs(), effort)
  )
  saved = plans.map(plan => classes_of(plan.grid))
  text = report_of(plans[..1], [Batch { species: "S", grade: "", logs: world.logs() }])
  outputs.check_preference_cost(world, ["M", "S", "G"], saved[0], saved[1], text)
}
