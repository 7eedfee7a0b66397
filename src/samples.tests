// A harvester and an order for the tests to start from, and the helpers that they share. Sizes are
// given in centimetres.
import unicode
import ./grid { DiameterClass, Grid }
import ./lines { Mistake }
import ./losses { Account }
import ./machine { Machine }
import ./order { Order, Rule, Terms }
import ./past_logs { PastLog }
import ./units { centimetre, one }

pub fn cm(size: Int) -> Int { size * centimetre }

pub fn harvester() -> Machine {
  Machine {
    length_classes: 3,
    diameter_classes: 3,
    length_step: cm(1),
    diameter_step: cm(1),
    window: cm(4),
    max_length: cm(650),
    max_diameter: cm(60),
    price_step: one,
    taper: none,
    crew_trim: none,
  }
}

pub fn rule(amount: Int, from: Int, under: Int, lengths: List<Int> = [430, 490]) -> Rule {
  Rule {
    lengths: lengths.map(length => units.Distance(cm(length))),
    from: cm(from),
    under: cm(under),
    amount: amount * one,
    text: "{amount} from {from}",
  }
}

pub fn sawlogs() -> Terms {
  Terms {
    lengths: [cm(430), cm(490)],
    min_trim: cm(10),
    prices: [rule(60, 16, 50), rule(70, 24, 50)],
    adjustments: [rule(8, 30, 40, [490]), rule(-5, 45, 99)],
  }
}

pub fn order_of(terms: Terms) -> Order {
  Order { mill: "Granvik", species: "Spruce", grade: "Sawlog", terms }
}

pub fn log(length: Int, top: Int) -> PastLog { PastLog { length: cm(length), top: cm(top) } }

pub fn grid_of(terms: Terms, machine: Machine, lengths: List<Int>, edges: List<Int>) -> Grid {
  columns = List.filled_by(edges.size - 1, i => DiameterClass {
    from: cm(edges[i]),
    under: cm(edges[i + 1]),
  })

  ordered = lengths.map(length => units.Distance(cm(length)))
  Grid.of(order_of(terms), machine, ordered, columns) else panic("the test's classes fit")
}

pub fn account_of(grid: Grid, logs: [PastLog]) -> Account {
  var account = Account(grid)
  for each in logs { _ = account.add(each) }
  account
}

// Returns "LINE: MESSAGE", where the line is 0 if the mistake is about the whole file.
pub fn mistake_in<T>(text: Str, parse: fn(Str) -> T fails Mistake) -> Text {
  _ = parse(text) catch e { return "{e.line else 0}: {e.message}" }
  "no mistake"
}

// Unicode has none above U+3000.
pub fn white_space() -> List<Char> {
  List.filled_by(0x3001, code => Char.of(u32(code))).filter_map(c => c).filter(c => c.is_space())
}

pub fn stays_on_its_line(gap: Char) -> Bool {
  gap == '\t' or unicode.category(gap) is :space_separator
}

// Every kind of space that can stand in a line, including those that have no width.
pub fn spaces() -> List<Char> {
  white_space().filter(stays_on_its_line) + ['\u{180e}', '\u{200b}', '\u{2060}', '\u{feff}']
}
