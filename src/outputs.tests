// Holds the CSV and the report against the model. It sees only their text, as the crew does.
import csv
import ./model { Cut, World, all_lengths }

// A product's grid as the CSV gives it, in millimetres.
pub data Saved { cuts: List<Cut> = [], edges: List<Int> = [] }

// Checks all that's written about the world's product, whose mill, species and grade are `names`.
pub fn check(world: World, names: [Text], grids: Str, report: Str) -> Saved {
  saved = check_grids(world, csv.rows(grids, ',').filter(line => line[..3] == names))

  part = part_about(names, report)
  check_shown_grid(world, saved, part)
  check_losses(world, saved, part)
  check_short_logs(world, saved, part)
  expect section(part, "Judge by eye") == world.by_eye().map(item => "- {item}")

  dropped = world.preferred().filter(length => not saved.cuts.any(cut => cut.ordered == length))
  noted =
    part.cut_text("- The mill prefers ").1.map(note => read_lengths(note.cut_text(", which").0))
  expect (noted else []) == dropped
  saved
}

// Checks the product's note of what its preferences cost. `saved` is its grid, and `freed` is the
// one that it got when its `prefer` lines were deleted.
pub fn check_preference_cost(world: World, names: [Text], saved: Saved, freed: Saved, report: Str) {
  in_grid = world.value(saved.cuts, saved.edges)
  gain = cents(world.value(freed.cuts, freed.edges) - in_grid)
  lost = cents(world.mill_value() - in_grid)
  noted = noted_costs(names, report)
  expect if gain > 0 { noted == [gain, lost] } else { noted.is_empty() }
  expect gain <= lost
}

pub fn noted_costs(names: [Text], report: Str) -> List<i128> {
  section(part_about(names, report), "Notes")
    .filter(note => note.starts_with("- Keeping the mill's preferred lengths costs "))
    .flat_map(note => [7, 10].map(at => i128(read_number(note.words().list()[at], 2))))
}

pub fn part_about(names: [Text], report: Str) -> Text {
  title = "{names[0]}: {names[1]}, {names[2]}"
  rest = report.cut_text("{title}\n{"=".repeat(title.size)}\n").1 else panic("it has a heading")
  rest.cut_text("\n=").0
}

// Reads a number such as "1,234.5" as a count of the last of so many decimal places.
pub fn read_number(text: Str, places: Int) -> Int {
  (whole, fraction) = text.cut('.')
  expect (fraction else "").size <= places
  "{whole.replace(",", "")}{(fraction else "").pad_end(places, '0')}".to_int()
    else panic("it's a number")
}

fn read_lengths(text: Str) -> List<Int> {
  var lengths = List<Int>()
  for part in text.trim_suffix(" mm").split_text(", ") {
    (first, last) = part.cut_text(" to ")
    (low, high) = (read_number(first, 0), read_number(last else first, 0))
    lengths += all_lengths.filter(length => low <= length <= high)
  }

  lengths
}

pub fn section(part: Str, title: Str) -> List<Text> {
  body = part.cut_text("\n{title}\n").1 else return []
  body.cut_text("\n\n").0.lines().map(line => Text(line.trim()))
}

pub fn columns(line: Str) -> List<Text> {
  line.split_text("  ").map(cell => Text(cell.trim())).filter(cell => not cell.is_empty())
}

fn check_grids(world: World, lines: [List<Text>]) -> Saved {
  var saved = Saved {}, cells = List<(Cut, Int, Int, Int?)>()
  for line in lines {
    cut = Cut {
      ordered: read_number(line[3], 1),
      from: read_number(line[4], 1),
      under: read_number(line[5], 1),
    }

    (from, under) = (read_number(line[6], 0), read_number(line[7], 0))
    price: Int? = if line[9].is_empty() { none } else { read_number(line[9], 4) }
    expect line[8] == if price is none { "no" } else { "yes" }
    cells.push((cut, from, under, price))
    saved.cuts.push_unique(cut)
    for edge in [from, under] { saved.edges.push_unique(edge) }
  }

  Saved { cuts, edges } = saved
  expect cuts.size <= world.length_classes and cuts.all(cut => world.cuts().has(cut))
  for i in 1..cuts.size { expect cuts[i - 1].under <= cuts[i].from }
  expect edges.size <= world.diameter_classes + 1 and edges.is_sorted()
  expect edges.all(edge => edge % world.diameter_step == 0 and edge <= 22)
  expect cells == cuts.flat_map(cut => List.filled_by(edges.size - 1, i => {
    (cut, edges[i], edges[i + 1], world.cell(cut, edges[i], edges[i + 1]))
  }))

  saved
}

// The grid in the report is keyed into the harvester, so it has to be as exact as the CSV.
fn check_shown_grid(world: World, saved: Saved, part: Str) {
  Saved { cuts, edges } = saved
  expect part.starts_with("No cell can be enabled") == cuts.is_empty()
  if cuts.is_empty() { return }

  rows = part.split_text("\n\n").list()[1].lines().map(columns)
  expect rows.size == cuts.size + 1
  expect rows[0][2..] == List.filled_by(edges.size - 1, i => "{edges[i]}-{edges[i + 1]}")
  for at, cut in cuts {
    row = rows[at + 1]
    expect row[0] == "{cut.ordered} mm"
    expect row[1].split('-').map(end => read_number(end, 1)) == [cut.from, cut.under]
    expect row.size == edges.size + 1
    for i, shown in row[2..] {
      price: Int? = if shown == "off" { none } else { read_number(shown, 4) }
      expect price == world.cell(cut, edges[i], edges[i + 1])
    }
  }
}

// What the report should say of a size: why it's left out, or the mill's price, the cell's and why.
type Verdict = left_out(Text) | flattened(Int, Int, Text) | kept

// Returns none if the mill doesn't take this size.
fn verdict(world: World, saved: Saved, ordered: Int, top: Int) -> Verdict? {
  if not world.accepts(ordered, top) { return none }
  price = world.price(ordered, top) else return :left_out("the mill may pay nothing for it")
  cut = world.cuts().first_where(each => each.ordered == ordered) else {
    if world.cutting_length(ordered) > 410 { return :left_out("longer than the harvester cuts") }

    if world.cuts_within_limits().any(each => each.ordered == ordered) {
      return :left_out("its cut would round up to a longer ordered length")
    }

    return :left_out("the cutting window overshoots the mill's trim")
  }

  if not saved.cuts.has(cut) {
    if saved.cuts.size == world.length_classes { return :left_out("no length class") }
    if saved.cuts.any(other => (other.from - cut.from).abs() < world.window) {
      return :left_out("its length class would overlap another")
    }
  }

  if top >= 22 { return :left_out("thicker than the harvester takes") }
  from = saved.edges.last_where(edge => edge <= top) else return :left_out("no diameter class")
  under = saved.edges.first_where(edge => edge > top) else return :left_out("no diameter class")
  cell = world.cell(cut, from, under)
    else return :left_out("shares a cell with sizes that the mill refuses")

  // No class stays free while a length could earn something in it.
  if not saved.cuts.has(cut) {
    expect cell == 0
    return :left_out("its cell's price would round down to 0")
  }

  lost = world.lost_premiums(cut, top, from, under)
  if price - cell >= world.price_step.size {
    why = if lost.is_empty() { "shares a cell with cheaper sizes" } else { lost.join("; ") }
    return :flattened(price, cell, why)
  }

  rounded_away = world.premiums_up_to(ordered, top, price - cell)
  if rounded_away.is_empty() { :kept } else { :flattened(price, cell, rounded_away.join("; ")) }
}

// A row of either table of losses. Its tops are in hundredths of a millimetre, and `under` is none
// if they have no end.
data Row {
  lengths: List<Int>,
  from: Int,
  under: Int?,
  verdict: Verdict,
  logs: Int = 0,
  lost: i128 = 0,
  has_end: Bool = false,  // A range that stops at the butt limit includes it, which isn't printed.
}

// Nothing changes above this diameter in any world.
const thickest = 40

// Returns what each stem loses that the mill would pay most for at this size. It leaves out those
// that have a cell there, but are too short for its cutting length.
fn stem_losses(world: World, saved: Saved, ordered: Int, top: Int, has_cell: Bool) -> List<i128> {
  var losses = List<i128>()
  for stem in world.stems.filter(each => each.real_top() == top) {
    (at_mill, length) = world.best_sale(stem) else continue
    is_short = saved.cuts.any(cut => cut.ordered == ordered and cut.from > stem.real_length())
    if length != ordered or (has_cell and is_short) { continue }
    losses.push(at_mill - World { ..world, stems: [stem] }.value(saved.cuts, saved.edges))
  }

  losses.filter(loss => loss > 0)
}

// Asks about every millimetre of one length, and joins those that are next to each other and alike.
fn rows_of_length(world: World, saved: Saved, ordered: Int) -> List<Row> {
  var rows = List<Row>()
  for top in 0..=thickest {
    found = verdict(world, saved, ordered, top) else continue
    if found is :kept { continue }
    var under: Int? = if top < thickest { 100 * (top + 1) } else { none }
    has_end = not world.butt_fits(ordered + world.trim, top + 1)
    if has_end and world.butt is some(butt) { under = 100 * (16 + butt) - ordered - world.trim }

    if not (rows.last() is some(last) and last.under == 100 * top and last.verdict == found) {
      rows.push(Row { lengths: [ordered], from: 100 * top, under, verdict: found })
    }

    losses = stem_losses(world, saved, ordered, top, found is not :left_out(_))
    edit row = rows[rows.size - 1]
    (row.under, row.has_end) = (under, has_end)
    row.logs += losses.size
    row.lost += losses.sum()
  }

  rows
}

pub fn cents(value: i128) -> i128 { (value + 50_000_000_000_000) / 100_000_000_000_000 }

fn read_row(line: Str, is_left_out: Bool) -> Row {
  cells = columns(line)
  (from, under) = cells[1].trim_suffix(" and up").cut('-')
  Row {
    lengths: read_lengths(cells[0]),
    from: read_number(from, 2),
    under: if cells[1].ends_with(" and up") { none } else { read_number(under else from, 2) },
    verdict: if is_left_out {
      :left_out(cells[4])
    } else {
      :flattened(read_number(cells[4], 4), read_number(cells[5], 4), cells[6])
    },
    logs: read_number(cells[2], 0),
    lost: read_number(cells[3], 2),
  }
}

fn check_losses(world: World, saved: Saved, part: Str) {
  var printed = List<Row>()
  for title in ["Acceptable sizes left out", "Premiums and prices flattened"] {
    for at, line in section(part, title) {
      if at > 0 { printed.push(read_row(line, title.ends_with("left out"))) }
    }
  }

  rows = all_lengths.flat_map(ordered => rows_of_length(world, saved, ordered))
  groups = rows.group_by(row => (row.from, row.under, row.verdict, row.has_end))
  expect printed.size == groups.size
  for _, alike in groups {
    expect printed.has(Row {
      ..alike[0],
      lengths: alike.map(row => row.lengths[0]),
      logs: alike.sum(row => row.logs),
      lost: cents(alike.sum(row => row.lost)),
      has_end: false,
    })
  }

  bought = world.stems.count(stem => world.best_sale(stem) is not none)
  expect part.contains("No past log suits this product") == (bought == 0)
  if bought == 0 { return }
  words = (part.cut_text("\nValue of ").1 else panic("it has totals")).words().list()
  (at_mill, in_grid) = (world.mill_value(), world.value(saved.cuts, saved.edges))
  expect read_number(words[0], 0) == bought
  expect [3, 8, 12].map(at => i128(read_number(words[at], 2)))
    == [at_mill, in_grid, at_mill - in_grid].map(cents)
}

// A stem is just too short if the size that the mill pays most for has a cell, whose cutting length
// the stem doesn't hold.
fn check_short_logs(world: World, saved: Saved, part: Str) {
  var losses = List<i128>()
  for stem in world.stems {
    (at_mill, ordered) = world.best_sale(stem) else continue
    if verdict(world, saved, ordered, stem.real_top()) is some(:left_out(_)) { continue }
    loss = at_mill - World { ..world, stems: [stem] }.value(saved.cuts, saved.edges)
    if stem.real_length() < world.cutting_length(ordered) and loss > 0 { losses.push(loss) }
  }

  items = section(part, "Lost to rounding").filter(item => item.contains("just too short"))
  expect items.size == if losses.is_empty() { 0 } else { 1 }
  item = items.first() else return
  words = item.words().list()
  expect read_number(words[1], 2) == cents(losses.sum()) and read_number(words[3], 0) == losses.size
  cause = if world.crew_trim is none { "that was rounded up" } else { "with the crew's trim" }
  expect item.ends_with(" just too short for a cutting length {cause}")
}
