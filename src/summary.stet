// Puts the products' reports together, and values the whole sample. Mills' specifications overlap,
// so there each log is counted once, for whichever product pays most for it.
import unicode
import ./losses { Account, Values }
import ./past_logs { Batch }
import ./report { money }
import ./search { Plan }

data Tally {
  totals: Values = Values {},
  bought: Int = 0,
  contested: Int = 0,  // More than one product takes these logs.
  wrong_size: Int = 0,
  unwanted: List<Text> = [],  // This describes each batch whose species and grade nobody takes.
}

pub fn full_report(plans: [Plan], sample: [Batch]) -> Text {
  var accounts = plans.map(plan => Account(plan.grid, plan.without_preferences)), tally = Tally {}
  for batch in sample { tally.add(batch, edit accounts) }

  var parts = List<Text>()
  for at, account in accounts { parts.push(report.product(account, plans[at].is_exhaustive)) }
  parts.push(summary(accounts, tally))
  parts.join("\n")
}

fn Tally.add(edit self, batch: Batch, edit accounts: List<Account>) {
  var takers = List<Size>()
  for at, account in accounts {
    if batch.suits(account.grid.order) { takers.push(at) }
  }

  if takers.is_empty() {
    name = if batch.grade.is_empty() { batch.species } else { "{batch.species}, {batch.grade}" }
    @unwanted.push("No product takes {name} ({logs_text(batch.logs.size)}).")
    return
  }

  for log in batch.logs {
    var best = Values {}, buyers = 0
    for at in takers {
      values = accounts[at].add(log) else continue
      best.at_mill = max(best.at_mill, values.at_mill)
      best.in_grid = max(best.in_grid, values.in_grid)
      buyers += 1
    }

    @totals.at_mill += best.at_mill
    @totals.in_grid += best.in_grid
    if buyers == 0 { @wrong_size += 1 } else { @bought += 1 }
    if buyers > 1 { @contested += 1 }
  }
}

fn logs_text(count: Int) -> Text { count.with_noun("log", "logs") }

fn summary(accounts: [Account], tally: Tally) -> Text {
  var rows: List<List<Text>> = [["Product", "Logs", "At mill", "In grid", "Lost", "Share"]]
  for account in accounts {
    rows.push(row(account.grid.order.title(), account.logs, account.totals))
  }

  rows.push(row("Each log once, at its best price", tally.bought, tally.totals))

  var notes = List<Text>()
  if tally.contested > 0 {
    notes.push("More than one product takes {logs_text(tally.contested)}.")
  }

  if tally.wrong_size > 0 {
    notes.push("No product takes the size of {logs_text(tally.wrong_size)}.")
  }

  notes.extend(tally.unwanted)

  report.heading("All products")
    + unicode.format_table(rows, [:left, :right, :right, :right, :right, :right])
    + report.section("In the sample", report.bullets(notes))
}

fn row(name: Str, logs: Int, values: Values) -> List<Text> {
  [
    name,
    logs.with_commas(),
    money(values.at_mill),
    money(values.in_grid),
    money(values.at_mill - values.in_grid),
    report.share_lost(values),
  ]
}
