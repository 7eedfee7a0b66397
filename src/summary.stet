// Puts the products' reports together, and ends them with the figures for the whole sample.
import unicode
import ./choice { Choice }
import ./losses { Account, Values }
import ./market { Delivery }
import ./past_logs { Batch }
import ./report { money }
import ./valuation { Valuation }

pub fn full_report(choice: Choice, sample: [Batch]) -> Text {
  valuation = Valuation.of(choice, sample)
  var parts = List<Text>()
  for at, plan in choice.plans {
    parts.push(report.product(valuation, at, plan.is_exhaustive))
  }

  parts.push(summary(valuation))
  if valuation.together is some(together) {
    gain = valuation.totals.in_grid - together.total_at_start
    parts.push(destinations(valuation.accounts, together.deliveries))
    parts.push("Choosing the grids together gains {money(gain)}.\n")
  }

  parts.join("\n")
}

fn logs_text(count: Int) -> Text { count.with_noun("log", "logs") }

fn summary(valuation: Valuation) -> Text {
  var rows: List<List<Text>> = [["Product", "Logs", "At mill", "In grid", "Lost", "Share"]]
  for account in valuation.accounts {
    rows.push(row(account.grid.order.title(), account.logs, account.totals))
  }

  rows.push(row("Each log once, at its best price", valuation.bought, valuation.totals))

  var notes = List<Text>()
  if valuation.contested > 0 {
    notes.push("More than one product takes {logs_text(valuation.contested)}.")
  }

  if valuation.wrong_size > 0 {
    notes.push("No product takes the size of {logs_text(valuation.wrong_size)}.")
  }

  for each in valuation.unwanted {
    name = if each.grade.is_empty() { each.species } else { "{each.species}, {each.grade}" }
    notes.push("No product takes {name} ({logs_text(each.logs)}).")
  }

  report.heading("All products")
    + unicode.format_table(rows, [:left, :right, :right, :right, :right, :right])
    + report.section("In the sample", report.bullets(notes))
}

fn row(name: Str, logs: Int, values: Values) -> List<Text> {
  [
    name,
    logs.with_commas(),
    money(values.at_mill),
    money(values.in_grid),
    money(values.at_mill - values.in_grid),
    report.share_lost(values),
  ]
}

fn destinations(accounts: [Account], deliveries: [Delivery]) -> Text {
  var rows: List<List<Text>> = [["Product", "Logs", "m3", "Value"]], all = Delivery {}
  for at, delivery in deliveries {
    rows.push(delivery_row(accounts[at].grid.order.title(), delivery))
    all.add(delivery)
  }

  rows.push(delivery_row("Total", all))
  report.heading("Where the logs go") + unicode.format_table(rows, [:left, :right, :right, :right])
}

fn delivery_row(name: Str, delivery: Delivery) -> List<Text> {
  [name, delivery.logs.with_commas(), report.cubic_metres(delivery.volume), money(delivery.value)]
}
