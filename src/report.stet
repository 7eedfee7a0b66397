// The report for people: each product's grid, what it loses, and what's left to the operator.
import printf
import unicode { Align }
import ./grid { Grid }
import ./losses { Account, Finding, Loss, Values }
import ./order { Order, Rule, cubic_metre, no_upper_limit }
import ./past_logs { value_per_cent }
import ./units { Distance, in_centimetres, in_millimetres, millimetre, price_text }
import ./valuation { Valuation }

// Returns the section for the product at this position.
pub fn product(valuation: Valuation, at: Size, is_exhaustive: Bool) -> Text {
  account = valuation.accounts[at]
  order = account.grid.order
  findings = account.findings()
  heading(order.title())
    + grid_table(account.grid)
    + "\n{totals(account)}\n"
    + section("Acceptable sizes left out", left_out_table(order, findings))
    + section("Premiums and prices flattened", flattened_table(order, findings))
    + section("Lost to rounding", bullets(rounding(account)))
    + section("Judge by eye", bullets(by_eye(order)))
    + section("Notes", bullets(notes(valuation, at, is_exhaustive)))
}

pub fn heading(title: Str) -> Text {
  "{printf.replace_control_chars(title)}\n{"=".repeat(title.char_count())}\n"
}

// A section with nothing in it is left out.
pub fn section(title: Str, body: Str) -> Text {
  if body.is_empty() { return "" }
  "\n{title}\n" + body.lines().map(line => "  {line}\n").join("")
}

pub fn bullets(items: [Text]) -> Text {
  items.map(item => "- {printf.replace_control_chars(item)}\n").join("")
}

fn in_cents(value: i128) -> i128 { (value + value_per_cent / 2) / value_per_cent }

pub fn money(value: i128) -> Text {
  cents = in_cents(value)
  "{(cents / 100).text().with_commas()}.{Int(cents % 100).zero_pad(2)}"
}

const litre = cubic_metre / 1000

pub fn cubic_metres(volume: i128) -> Text {
  litres = (volume + litre / 2) / litre
  "{(litres / 1000).text().with_commas()}.{Int(litres % 1000).zero_pad(3)}"
}

pub fn share_lost(values: Values) -> Text {
  if values.at_mill == 0 { return "-" }
  tenths = (values.at_mill - values.in_grid).mul_div(1000, values.at_mill, :half_up)
    else panic("a share is at most the whole")
  "{tenths / 10}.{tenths % 10}%"
}

fn grid_table(grid: Grid) -> Text {
  if grid.rows.is_empty() { return "No cell can be enabled for this product.\n" }
  var header: List<Text> = ["Ordered", "Cut, cm"]
  for column in grid.columns {
    header.push("{in_millimetres(column.from)}-{in_millimetres(column.under)}")
  }

  var rows: List<List<Text>> = [header]
  for row in grid.rows {
    var cells: List<Text> = [
      grid.order.length_unit.text(row.class.ordered),
      "{in_centimetres(row.class.cut)}-{in_centimetres(row.class.under)}",
    ]
    for cell in row.cells {
      cells.push(if cell is some(price) { price_text(price) } else { "off" })
    }

    rows.push(cells)
  }

  "Price per m3, by top diameter in mm. A range stops just short of its second number.\n\n"
    + unicode.format_table(rows, List.filled(header.size, Align.right))
}

fn totals(account: Account) -> Text {
  if account.logs == 0 {
    return "No past log suits this product, so the sample played no part in its grid."
  }

  Values { at_mill, in_grid } = account.totals
  "Value of {account.logs.with_noun("past log", "past logs")}: {money(at_mill)} at the mill's prices, "
    + "{money(in_grid)} in this grid, {money(at_mill - in_grid)} lost ({share_lost(account.totals)})."
}

fn left_out_table(order: Order, findings: [Finding]) -> Text {
  var rows: List<List<Text>> = [["Lengths", "Top, mm", "Logs", "Lost", "Why"]]
  for finding in findings {
    :left_out(gap) = finding.fate else continue
    rows.push(finding_cells(order, finding) + [Text(gap.reason)])
  }

  if rows.size == 1 { "" } else { unicode.format_table(rows, [:left, :left, :right, :right]) }
}

fn flattened_table(order: Order, findings: [Finding]) -> Text {
  var rows: List<List<Text>> = [["Lengths", "Top, mm", "Logs", "Lost", "Mill", "Cell", "Why"]]
  for finding in findings {
    :flattened(flat) = finding.fate else continue
    why = if flat.premiums.is_empty() {
      "shares a cell with cheaper sizes"
    } else {
      flat.premiums.join("; ")
    }

    rows.push(
      finding_cells(order, finding)
        + [price_text(flat.mill_price), price_text(flat.cell_price), why]
    )
  }

  if rows.size == 1 { return "" }
  unicode.format_table(rows, [:left, :left, :right, :right, :right, :right])
}

fn finding_cells(order: Order, finding: Finding) -> List<Text> {
  [
    lengths_text(order, finding.lengths),
    tops_text(finding.from, finding.under),
    finding.loss.logs.with_commas(),
    money(finding.loss.value),
  ]
}

fn tops_text(from: Int, under: Int) -> Text {
  if under == no_upper_limit { return "{rough(from)} and up" }
  if rough(from) == rough(under) { rough(from) } else { "{rough(from)}-{rough(under)}" }
}

// Writes millimetres to the nearest hundredth, since a limit that comes from taper has many places.
fn rough(distance: Int) -> Text {
  hundredth = millimetre / 100
  in_millimetres(units.round_down(distance + hundredth / 2, hundredth))
}

// Writes some of the order's lengths as "3.7, 4.3 to 5.5 m", where a range is all those in between.
fn lengths_text(order: Order, lengths: [Distance]) -> Text {
  unit = order.length_unit
  var parts = List<Text>()
  for run in order.terms.lengths.split_where(length => not lengths.has(length)) {
    numbers = run.map(length => unit.number_text(length))
    if numbers.size < 3 {
      parts.extend(numbers)
    } else {
      parts.push("{numbers[0]} to {numbers[numbers.size - 1]}")
    }
  }

  "{parts.join(", ")} {unit.symbol()}"
}

fn rounding(account: Account) -> List<Text> {
  var items = List<Text>()
  if account.rounded_cuts.logs > 0 {
    has_crew_trim = account.grid.machine.crew_trim is not none
    cause = if has_crew_trim { "with the crew's trim" } else { "that was rounded up" }
    items.push("{loss_text(account.rounded_cuts)} just too short for a cutting length {cause}")
  }

  if account.rounded_prices.logs > 0 {
    items.push("{loss_text(account.rounded_prices)} from prices that were rounded down")
  }

  items
}

fn loss_text(loss: Loss) -> Text {
  "{money(loss.value)} on {loss.logs.with_noun("log", "logs")}"
}

fn by_eye(order: Order) -> List<Text> {
  butt = order.terms.butt else return order.by_eye

  // Millionths of the length are micrometres in each metre.
  taper = in_millimetres(butt.taper * 1000)
  item = "Butt at most {in_millimetres(butt.max)} mm (the cells stop where a log that tapers "
    + "{taper} mm per m would reach that)"
  [item] + order.by_eye
}

fn notes(valuation: Valuation, at: Size, is_exhaustive: Bool) -> List<Text> {
  account = valuation.accounts[at]
  grid = account.grid
  order = grid.order
  var items = List<Text>()
  dropped = order.preferred.filter(length => not grid.rows.any(row => row.class.ordered == length))
  if not dropped.is_empty() {
    items.push("The mill prefers {lengths_text(order, dropped)}, which this grid leaves out.")
  }

  if in_cents(account.preference_cost) > 0 {
    cost = money(account.preference_cost)
    lost = if valuation.together is none {
      "{money(account.totals.at_mill - account.totals.in_grid)} lost"
    } else {
      "{money(valuation.totals.at_mill - valuation.totals.in_grid)} lost over all products"
    }

    items.push("Keeping the mill's preferred lengths costs {cost} of the {lost}.")
  }

  if valuation.together is some(together) and together.is_changed[at] {
    items.push("This grid was changed to suit the other products.")
  }

  if order.terms.overlap is :lowest {
    for rule in order.terms.prices {
      cheaper = order.terms.prices.first_where(other => undercuts(other, rule)) else continue
      items.push("Where '{rule.text}' overlaps '{cheaper.text}', the lower price is used.")
    }
  }

  if not is_exhaustive {
    items.push("There were too many sets of lengths to try them all, so a better one may exist.")
  }

  items
}

fn undercuts(cheaper: Rule, rule: Rule) -> Bool {
  cheaper.amount < rule.amount
    and max(cheaper.from, rule.from) < min(cheaper.under, rule.under)
    and cheaper.lengths.any(length => rule.lengths.has(length))
}
