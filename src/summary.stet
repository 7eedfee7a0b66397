// Puts the products' reports together, and values the whole sample. Mills' specifications overlap,
// so there each log is counted once, for whichever product pays most for it.
import unicode
import ./grid { Grid }
import ./losses { Account, Values }
import ./market { Delivery, Sale }
import ./past_logs { Batch }
import ./report { Standing, money }
import ./search { Plan }

data Tally {
  totals: Values = Values {},
  bought: Int = 0,
  contested: Int = 0,  // More than one product takes these logs.
  wrong_size: Int = 0,
  unwanted: List<Text> = [],  // This describes each batch whose species and grade nobody takes.
  deliveries: List<Delivery>? = none,  // Each product has one, if the grids were chosen together.
}

// If the plans were made together, `alone` has the grids that the products got on their own.
pub fn full_report(plans: [Plan], sample: [Batch], alone: List<Grid>? = none) -> Text {
  grids = plans.map(plan => plan.grid)
  var accounts = plans.map(plan => Account(plan.grid, plan.without_preferences)), tally = Tally {}
  if alone is not none { tally.deliveries = List.filled(plans.size, Delivery {}) }
  for batch in sample { tally.add(batch, grids, edit accounts) }

  lost_in_all = tally.totals.at_mill - tally.totals.in_grid
  var parts = List<Text>()
  for at, account in accounts {
    standing = alone.map(before => Standing { is_changed: before[at] != grids[at], lost_in_all })
    parts.push(report.product(account, plans[at].is_exhaustive, standing))
  }

  parts.push(summary(accounts, tally))
  if alone is some(before) and tally.deliveries is some(deliveries) {
    gain = tally.totals.in_grid - market.total(before, sample)
    parts.push(destinations(grids, deliveries))
    parts.push("Choosing the grids together gains {money(gain)}.\n")
  }

  parts.join("\n")
}

fn Tally.add(edit self, batch: Batch, grids: [Grid], edit accounts: List<Account>) {
  takers = market.takers_of(grids, batch)
  if takers.is_empty() {
    name = if batch.grade.is_empty() { batch.species } else { "{batch.species}, {batch.grade}" }
    @unwanted.push("No product takes {name} ({logs_text(batch.logs.size)}).")
    return
  }

  for log in batch.logs {
    // A grid that was chosen alone is judged as if no other would take the log.
    var sale = Sale {}
    if edit @deliveries is some(deliveries) {
      sale = market.sell(grids, takers, log)
      market.deliver(edit deliveries, log, sale)
    }

    var best = Values {}, buyers = 0
    for at in takers {
      values = accounts[at].add(log, sale.elsewhere(at)) else continue
      best.at_mill = max(best.at_mill, values.at_mill)
      best.in_grid = max(best.in_grid, values.in_grid)
      buyers += 1
    }

    @totals.at_mill += best.at_mill
    @totals.in_grid += best.in_grid
    if buyers == 0 { @wrong_size += 1 } else { @bought += 1 }
    if buyers > 1 { @contested += 1 }
  }
}

fn logs_text(count: Int) -> Text { count.with_noun("log", "logs") }

fn summary(accounts: [Account], tally: Tally) -> Text {
  var rows: List<List<Text>> = [["Product", "Logs", "At mill", "In grid", "Lost", "Share"]]
  for account in accounts {
    rows.push(row(account.grid.order.title(), account.logs, account.totals))
  }

  rows.push(row("Each log once, at its best price", tally.bought, tally.totals))

  var notes = List<Text>()
  if tally.contested > 0 {
    notes.push("More than one product takes {logs_text(tally.contested)}.")
  }

  if tally.wrong_size > 0 {
    notes.push("No product takes the size of {logs_text(tally.wrong_size)}.")
  }

  notes.extend(tally.unwanted)

  report.heading("All products")
    + unicode.format_table(rows, [:left, :right, :right, :right, :right, :right])
    + report.section("In the sample", report.bullets(notes))
}

fn row(name: Str, logs: Int, values: Values) -> List<Text> {
  [
    name,
    logs.with_commas(),
    money(values.at_mill),
    money(values.in_grid),
    money(values.at_mill - values.in_grid),
    report.share_lost(values),
  ]
}

fn destinations(grids: [Grid], deliveries: [Delivery]) -> Text {
  var rows: List<List<Text>> = [["Product", "Logs", "m3", "Value"]], all = Delivery {}
  for at, delivery in deliveries {
    rows.push(delivery_row(grids[at].order.title(), delivery))
    all.add(delivery)
  }

  rows.push(delivery_row("Total", all))
  report.heading("Where the logs go") + unicode.format_table(rows, [:left, :right, :right, :right])
}

fn delivery_row(name: Str, delivery: Delivery) -> List<Text> {
  [name, delivery.logs.with_commas(), report.cubic_metres(delivery.volume), money(delivery.value)]
}
