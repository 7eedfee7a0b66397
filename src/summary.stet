// Puts the products' reports together, and values the whole sample. Mills' specifications overlap,
// so there each log is counted once, for whichever product pays most for it.
import unicode
import ./grid { Grid }
import ./losses { Account, Values, best_offer }
import ./market { Delivery, Sale, are_takers }
import ./past_logs { Batch, PastLog }
import ./report { Standing, money }
import ./search { Plan }

data Tally {
  totals: Values = Values {},
  bought: Int = 0,
  contested: Int = 0,  // More than one product takes these logs.
  wrong_size: Int = 0,
  unwanted: List<Text> = [],  // This describes each batch whose species and grade nobody takes.
  deliveries: List<Delivery>? = none,  // Each product has one, if the grids were chosen together.
}

// The deliveries add up to the total, and no preference costs more than the whole sample loses.
spec fn Tally.is_balanced(self, grids: [Grid], accounts: [Account]) -> Bool {
  are_for(accounts, grids)
    and if @deliveries is some(deliveries) {
      deliveries.sum(each => each.value) == @totals.in_grid
        and deliveries.sum(each => each.logs) <= @bought
        and every account in accounts {
          account.preference_cost <= @totals.at_mill - @totals.in_grid
        }
    }
}

spec fn are_for(accounts: [Account], grids: [Grid]) -> Bool {
  accounts.size == grids.size
    and every at, account in accounts { identical(account.grid, grids[at]) }
}

// If the plans were made together, `alone` has the grids that the products got on their own.
pub fn full_report(plans: [Plan], sample: [Batch], alone: List<Grid>? = none) -> Text {
  grids = plans.map(plan => plan.grid)
  (tally, accounts) = value_sample(plans, sample, is_together: alone is not none)
  lost_in_all = tally.totals.at_mill - tally.totals.in_grid
  var parts = List<Text>()
  for at, account in accounts {
    standing = alone.map(before => Standing { is_changed: before[at] != grids[at], lost_in_all })
    parts.push(report.product(account, plans[at].is_exhaustive, standing))
  }

  parts.push(summary(accounts, tally))
  if alone is some(before) and tally.deliveries is some(deliveries) {
    gain = tally.totals.in_grid - market.total(before, sample)
    parts.push(destinations(grids, deliveries))
    parts.push("Choosing the grids together gains {money(gain)}.\n")
  }

  parts.join("\n")
}

fn value_sample(plans: [Plan], sample: [Batch], is_together: Bool) -> (Tally, List<Account>) {
  claim result.0.is_balanced(plans.map(plan => plan.grid), result.1)

  grids = plans.map(plan => plan.grid)
  var accounts = plans.map(plan => Account(plan.grid, plan.without_preferences)), tally = Tally {}
  if is_together { tally.deliveries = List.filled(plans.size, Delivery {}) }
  for batch in sample { tally.add(batch, grids, edit accounts) }
  (tally, accounts)
}

fn Tally.add(edit self, batch: Batch, grids: [Grid], edit accounts: List<Account>) {
  proved require @is_balanced(grids, accounts)
  claim @is_balanced(grids, accounts)

  takers = market.takers_of(grids, batch)
  if takers.is_empty() {
    name = if batch.grade.is_empty() { batch.species } else { "{batch.species}, {batch.grade}" }
    @unwanted.push("No product takes {name} ({logs_text(batch.logs.size)}).")
    return
  }

  for log in batch.logs { @add_log(log, grids, takers, edit accounts) }
}

fn Tally.add_log(
  edit self,
  log: PastLog,
  grids: [Grid],
  takers: [Size],
  edit accounts: List<Account>,
) {
  proved require @is_balanced(grids, accounts) and are_takers(takers, grids)
  claim @is_balanced(grids, accounts)

  // A grid that was chosen alone is judged as if no other would take the log.
  sale = if @deliveries is none { Sale {} } else { market.sell(grids, takers, log) }
  var best = Values {}, buyers = 0
  for i, at in takers {
    invariant 0 <= best.in_grid <= best.at_mill
      and (buyers > 0 or best.in_grid == 0)
      and buyers >= 0
    invariant if @deliveries is not none { best.in_grid <= sale.offer.value }
    invariant every done in takers[..i] { best_offer(grids[done], log).value <= best.in_grid }
    invariant every k in 0..accounts.size {
      takers[..i].has(k) or accounts[k].preference_cost == (old accounts)[k].preference_cost
    }

    invariant if @deliveries is not none {
      every k in 0..accounts.size {
        accounts[k].preference_cost - (old accounts)[k].preference_cost
          <= max(best.at_mill - sale.offer.value, 0)
      }
    }

    values = accounts[at].add(log, sale.elsewhere(at)) else continue
    best.at_mill = max(best.at_mill, values.at_mill)
    best.in_grid = max(best.in_grid, values.in_grid)
    buyers += 1
  }

  @totals.at_mill += best.at_mill
  @totals.in_grid += best.in_grid
  if buyers == 0 { @wrong_size += 1 } else { @bought += 1 }
  if buyers > 1 { @contested += 1 }
  if edit @deliveries is some(deliveries) { market.deliver(edit deliveries, log, sale) }
}

fn logs_text(count: Int) -> Text { count.with_noun("log", "logs") }

fn summary(accounts: [Account], tally: Tally) -> Text {
  var rows: List<List<Text>> = [["Product", "Logs", "At mill", "In grid", "Lost", "Share"]]
  for account in accounts {
    rows.push(row(account.grid.order.title(), account.logs, account.totals))
  }

  rows.push(row("Each log once, at its best price", tally.bought, tally.totals))

  var notes = List<Text>()
  if tally.contested > 0 {
    notes.push("More than one product takes {logs_text(tally.contested)}.")
  }

  if tally.wrong_size > 0 {
    notes.push("No product takes the size of {logs_text(tally.wrong_size)}.")
  }

  notes.extend(tally.unwanted)

  report.heading("All products")
    + unicode.format_table(rows, [:left, :right, :right, :right, :right, :right])
    + report.section("In the sample", report.bullets(notes))
}

fn row(name: Str, logs: Int, values: Values) -> List<Text> {
  [
    name,
    logs.with_commas(),
    money(values.at_mill),
    money(values.in_grid),
    money(values.at_mill - values.in_grid),
    report.share_lost(values),
  ]
}

fn destinations(grids: [Grid], deliveries: [Delivery]) -> Text {
  var rows: List<List<Text>> = [["Product", "Logs", "m3", "Value"]], all = Delivery {}
  for at, delivery in deliveries {
    rows.push(delivery_row(grids[at].order.title(), delivery))
    all.add(delivery)
  }

  rows.push(delivery_row("Total", all))
  report.heading("Where the logs go") + unicode.format_table(rows, [:left, :right, :right, :right])
}

fn delivery_row(name: Str, delivery: Delivery) -> List<Text> {
  [name, delivery.logs.with_commas(), report.cubic_metres(delivery.volume), money(delivery.value)]
}
