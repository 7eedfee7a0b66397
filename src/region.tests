// Three of the model's mills that compete for the same stems, with a slow model of where each stem
// goes. It's written from the rules for --together in README.md and NOTES.md, and shares nothing
// with the program.
import ./grid { Grid }
import ./machine { Machine }
import ./model { Stem, World }
import ./order { Order }
import ./outputs { Saved, cents, columns, read_number }
import ./past_logs { Batch }
import ./price_list
import ./sample_file

// A stem has the grade of the mill whose world it's from. So all three take the first mill's stems,
// and two take each of the others'.
const stem_grades: List<Text> = ["", "B", "C"]
const grades_taken: List<Text> = ["B, C", "B", "C"]

// Mills that are drawn apart seldom have prices close enough to compete, so some are made alike.
pub data Region { drawn: [World; 3], copies_first: [Bool; 3] }

// The model's logs are so small that only its highest prices make them worth many cents.
pub fn Region.mills(self) -> List<World> {
  List.filled_by(3, at => {
    terms = @drawn[if @copies_first[at] { 0 } else { at }].with_machine_of(@drawn[0])
    World { ..terms, load: :tiny, prefers: @drawn[at].prefers, stems: @drawn[at].stems }
  })
}

pub fn Region.list_text(self, at: Size) -> Text {
  "mill M{at}\nproduct S, G\nsample grades {grades_taken[at]}\n{@mills()[at].product_text()}"
}

pub fn Region.sample_text(self) -> Text {
  var text = "species,grade,length_mm,top_mm\n"
  for at, world in @drawn {
    for stem in world.stems {
      text += "S,{stem_grades[at]},{stem.real_length()},{stem.real_top()}\n"
    }
  }

  text
}

pub fn Region.machine(self) -> Machine { @drawn[0].machine() }
pub fn Region.sample(self) -> List<Batch> { sample_file.parse(@sample_text()) }

pub fn Region.orders(self) -> List<Order> {
  List.filled_by(3, at => price_list.parse(@list_text(at), @machine().taper)[0])
}

pub fn classes_of(grid: Grid) -> Saved {
  Saved { cuts: model.cuts_of(grid), edges: model.edges_of(grid) }
}

// What one mill's grid pays for a stem, if it's cut to one length.
pub data Bid { mill: Size, ordered: Int, value: i128 }
pub data Lot { stem: Stem, takers: List<Size>, bids: List<Bid> }

pub fn Lot.winner(self) -> Bid? { @bids.max_by(bid => (bid.value, -bid.mill, bid.ordered)) }

pub fn Lot.value_without(self, mill: Size) -> i128 {
  @bids.filter(bid => bid.mill != mill).map(bid => bid.value).max() else 0
}

// Returns each stem, with every bid above 0 that these grids make for it.
pub fn Region.lots(self, grids: [Saved]) -> List<Lot> {
  mills = @mills()
  var lots = List<Lot>()
  for source, world in mills {
    takers = [Size(0), 1, 2].filter(at => grades_taken[at].contains(stem_grades[source]))
    for stem in world.stems {
      bids = takers.flat_map(at => bids_for(stem, at, mills[at], grids[at]))
      lots.push(Lot { stem, takers, bids })
    }
  }

  lots
}

fn bids_for(stem: Stem, mill: Size, world: World, grid: Saved) -> List<Bid> {
  from = grid.edges.last_where(edge => edge <= stem.real_top()) else return []
  under = grid.edges.first_where(edge => edge > stem.real_top()) else return []
  var bids = List<Bid>()
  for cut in grid.cuts.filter(each => each.from <= stem.real_length()) {
    value = stem.value(cut.ordered, world.cell(cut, from, under) else continue)
    if value > 0 { bids.push(Bid { mill, ordered: cut.ordered, value }) }
  }

  bids
}

pub fn Region.total(self, grids: [Saved]) -> i128 {
  @lots(grids).filter_map(lot => lot.winner()).sum(bid => bid.value)
}

// What the stems fetch with no grids in the way.
pub fn Region.mill_value(self) -> i128 {
  mills = @mills()
  @lots(List.filled(3, Saved {})).sum(lot => {
    lot.takers.filter_map(at => mills[at].best_sale(lot.stem)).map(sale => sale.0).max() else 0
  })
}

// How many of this mill's preferred lengths have an enabled cell.
pub fn Region.preferred(self, grids: [Saved], at: Size) -> Int {
  @mills()[at].merit(grids[at].cuts, grids[at].edges).0
}

pub fn names_of(at: Size) -> List<Text> { ["M{at}", "S", "G"] }

// Checks each product's rows in the CSV and its section of the report, and returns the grids.
pub fn Region.check_products(self, csv: Str, report: Str) -> List<Saved> {
  lots = @lots(List.filled(3, Saved {}))
  List.filled_by(3, at => {
    stems = lots.filter(lot => lot.takers.has(at)).map(lot => lot.stem)
    outputs.check(World { ..@mills()[at], stems }, names_of(at), csv, report)
  })
}

// Checks what a report says only if the grids were chosen together.
pub fn Region.check_together(self, alone: [Saved], grids: [Saved], report: Str) {
  for at in 0..3 {
    expect outputs.part_about(names_of(at), report).contains("This grid was changed")
      == (grids[at] != alone[at])
  }

  rows = report.lines().last_items(6).map(columns)
  sold = @lots(grids).filter_map(lot => (lot.stem, try lot.winner()))
  for at, row in rows[..4] {
    won = sold.filter(((_, bid)) => bid.mill == at or at == 3)
    volume = won.sum(((stem, bid)) => stem.value(bid.ordered, 1))
    expect row[0] == if at == 3 { "Total" } else { "M{at}: S, G" }
    expect read_number(row[1], 0) == won.size
    expect read_number(row[2], 3) == (volume + 500_000_000) / 1_000_000_000
    expect read_number(row[3], 2) == cents(won.sum(((_, bid)) => bid.value))
  }

  once =
    report.lines().first_where(line => line.starts_with("Each log once")) else panic("it's there")
  expect read_number(columns(once)[2], 2) == cents(@mill_value())
  expect read_number(columns(once)[3], 2) == cents(@total(grids))
  gain = rows[5][0].trim_prefix("Choosing the grids together gains ").trim_suffix(".")
  expect read_number(gain, 2) == cents(@total(grids) - @total(alone))
}
