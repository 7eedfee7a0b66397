import ./diameters { Strips }
import ./model { World }
import ./order { Rule, Terms }
import ./outputs { Saved, cents }
import ./past_logs { PastLog }
import ./region { Region, classes_of, names_of }
import ./samples { cm, harvester, log, order_of, rule }
import ./summary
import ./units { Distance, millimetre }

fn Choice.start(self) -> List<Grid> {
  :together(start) = @method else panic("the grids were chosen together")
  start
}

// Searches for one mill's grid, against what the model says that the others pay.
fn search_among(region: Region, grids: [Saved], at: Size, mill: World, effort: Int) -> Plan {
  logs = region.lots(grids).filter(lot => lot.takers.has(at)).map(lot => Contested {
    log: PastLog {
      length: lot.stem.real_length() * millimetre,
      top: lot.stem.real_top() * millimetre,
    },
    elsewhere: lot.value_without(at),
  })

  order = mill.order()
  var strips = Strips.of(order, region.machine(), logs.map(each => each.log))
  strips.rivals = strips.rivals_for(logs)
  choose_grid(order, region.machine(), strips, effort)
}

// Takes the steps that README.md gives for --together, with the model's totals. Returns the grids,
// and whether all of each one's searches were exhaustive.
fn choose_slowly(region: Region, alone: [Plan], effort: Int) -> (List<Saved>, List<Bool>) {
  var grids = alone.map(plan => classes_of(plan.grid))
  var are_exhaustive = alone.map(plan => plan.is_exhaustive)
  loop {
    var best = copy grids
    for at, mill in region.mills() {
      found = search_among(region, grids, at, mill, effort)
      if not found.is_exhaustive { are_exhaustive[at] = false }
      var changed = copy grids
      changed[at] = classes_of(found.grid)
      if region.preferred(changed, at) < region.preferred(grids, at) { continue }
      if region.total(changed) > region.total(best) { best = changed }
    }

    if best == grids { return (grids, are_exhaustive) }
    grids = best
  }
}

test "the grids are those that the plain steps give, even if the searches are cut short" (
  region: Region,
  is_quick: Bool,
) {
  effort = if is_quick { 0 } else { default_effort }
  (orders, machine, sample) = (region.orders(), region.machine(), region.sample())
  alone =
    orders.map(order => search.plan(order, machine, past_logs.logs_for(sample, order), effort))
  choice = choose(orders, machine, sample, effort)
  before = choice.start().map(classes_of)
  after = choice.plans.map(plan => classes_of(plan.grid))
  expect before == alone.map(plan => classes_of(plan.grid))
  expect (after, choice.plans.map(plan => plan.is_exhaustive))
    == choose_slowly(region, alone, effort)
  expect region.total(after) >= region.total(before)
  for at in 0..3 {
    expect region.preferred(after, at) >= region.preferred(before, at)
  }
}

test "a preference costs what the total would gain if just that grid were chosen without it" (
  region: Region,
  is_quick: Bool,
) {
  effort = if is_quick { 0 } else { default_effort }
  choice = choose(region.orders(), region.machine(), region.sample(), effort)
  report = summary.full_report(choice, region.sample())
  grids = choice.plans.map(plan => classes_of(plan.grid))
  lost = cents(region.mill_value() - region.total(grids))
  for at, mill in region.mills() {
    indifferent = mill.without_preferences()
    var freed = copy grids
    freed[at] = classes_of(search_among(region, grids, at, indifferent, effort).grid)
    gain = cents(region.total(freed) - region.total(grids))
    noted = outputs.noted_costs(names_of(at), report)
    expect if gain > 0 { noted == [gain, lost] } else { noted.is_empty() }
    expect gain <= lost
  }
}

fn order_preferring(lengths: [Int], prices: List<Rule>) -> Order {
  preferred = lengths.map(length => Distance(cm(length)))
  Order { ..order_of(Terms { lengths: preferred, min_trim: cm(10), prices }), preferred }
}

fn spruce(logs: List<PastLog>) -> List<Batch> { [Batch { species: "Spruce", grade: "", logs }] }

test "a search that's cut short isn't used if it loses a preferred length" {
  // Only the middle length outbids the rival, and its class overlaps both of the others.
  prices = [rule(50, 10, 40, [400]), rule(60, 10, 40, [403, 406])]
  orders = [
    order_preferring([400, 403, 406], prices),
    order_preferring([400], [rule(55, 10, 40, [400])]),
  ]
  sample = spruce([log(410, 30), log(413, 20)])
  kept = choose(orders, harvester(), sample, effort: 0).plans[0]
  expect kept.grid.rows.map(row => row.class.ordered / cm(1)) == [400, 406]
  expect not kept.is_exhaustive

  indifferent = [Order { ..orders[0], preferred: [] }, orders[1]]
  changed = choose(indifferent, harvester(), sample, effort: 0).plans[0]
  expect changed.grid.rows.map(row => row.class.ordered / cm(1)) == [403]
}

test "a product is warned about even if only a search whose grid wasn't used was cut short" {
  // Each length is bought at two diameters that no other shares. The thin logs give them all a
  // class, but the rival gets those.
  lengths = List.filled_by(12, i => 300 + 10 * i)
  var prices = List<Rule>()
  for i, length in lengths {
    prices.extend([rule(60, 10 + i, 11 + i, [length]), rule(1, 33 - i, 34 - i, [length])])
  }

  orders = [order_preferring(lengths, prices), order_preferring([400], [rule(99, 10, 16, [400])])]
  machine = Machine { ..harvester(), length_classes: 12, diameter_classes: 12 }
  sample = spruce(List.filled_by(13, i => log(500, 10 + i)))
  expect choose(orders[..1], machine, sample).plans[0].is_exhaustive

  choice = choose(orders, machine, sample)
  expect choice.plans.map(plan => plan.is_exhaustive) == [false, true]
  expect choice.plans[0].grid == choice.start()[0]
}
