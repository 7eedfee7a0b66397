// The sample of past logs, and what a log is worth at a given price.
import csv
import unicode
import ./lines { Mistake }
import ./order { Order, name_key }
import ./units { Distance, Unit, metre, millimetre }

// The limit keeps the value of any number of logs within an i128.
pub type Top = Int where 0 <= it <= 10 * metre

// `length` is the log's real length, trim included.
pub data PastLog { length: Distance, top: Top }

// The logs of one species and grade. A blank grade stands for any grade.
pub data Batch { species: Text, grade: Text, logs: List<PastLog> = [] }

pub fn Batch.suits(self, order: Order) -> Bool {
  is_same_name(@species, order.species)
    and (@grade.is_empty() or order.sample_grades.any(grade => is_same_name(grade, @grade)))
}

fn is_same_name(a: Str, b: Str) -> Bool { name_key(a) == name_key(b) }

pub fn logs_for(sample: [Batch], order: Order) -> List<PastLog> {
  var logs = List<PastLog>()
  for batch in sample {
    if batch.suits(order) { logs.extend(batch.logs) }
  }

  logs
}

// A log's volume is taken to be its top's area times its ordered length. That's only used to weigh
// one loss against another, and never for a cell's price. A log's value is its `area()` times the
// `worth` of a length at a price, and there are this many such units in a hundredth of money.
pub const value_per_cent = 100_000_000_000_000

const quarter_pi_millionths = 785_398

// Returns the area of the top, in square millimetres.
pub fn PastLog.area(self) -> Int {
  Int(i128(@top) * @top * quarter_pi_millionths / (millimetre * millimetre * 1_000_000))
}

// Returns the volume that the log is valued by at this length, in trillionths of a cubic metre.
pub fn PastLog.volume(self, ordered: Distance) -> i128 { @area() * worth(ordered, 1) }

pub fn worth(ordered: Distance, price: Int) -> i128 { i128(ordered / 1000) * price }

data SizeColumn { at: Size, name: Text, unit: Unit }

// Reads a CSV file with the columns species, length_UNIT and top_UNIT, and perhaps grade.
pub fn parse(text: Str) -> List<Batch> {
  read_rows(text) catch csv.ParseError(e) {
    fail Mistake { line: e.line, message: "{e.kind.message()}" }
  }
}

fn read_rows(text: Str) -> List<Batch> {
  separator = csv.guess_separator(text)
  var reader = csv.named_reader(text, separator)
  reader.rename_columns(name => name.trim().lower_ascii())
  species_at = reader.names.find("species")
    else fail Mistake { line: none, message: "there's no column called species" }
  grade_at = reader.names.find("grade")
  lengths = size_column(reader.names, "length_")
  tops = size_column(reader.names, "top_")

  var batches = Map<(Text, Text), Batch>()
  while reader.next() {
    species = unicode.trim(reader.row[species_at])
    grade = if grade_at is some(at) { unicode.trim(reader.row[at]) } else { "" }
    if species.is_empty() {
      fail Mistake { line: reader.line, message: "the species is blank" }
    }

    length = lengths.read(reader, separator)
    top = Top.of(tops.read(reader, separator))
      else fail Mistake { line: reader.line, message: "a top can't be over 10 m across" }
    key = (name_key(species), name_key(grade))
    batches.get_or_insert(key, Batch { species, grade }).logs.push(PastLog { length, top })
  }

  batches.values()
}

fn size_column(names: [Text], prefix: Str) -> SizeColumn {
  var found = List<SizeColumn>()
  for at, name in names {
    unit = Unit.read(name.strip_prefix(prefix) else continue) else continue
    found.push(SizeColumn { at, name, unit })
  }

  [only] = found else fail Mistake {
    line: none,
    message: "there has to be one column called {prefix}mm, {prefix}cm, {prefix}m, {prefix}in or {prefix}ft",
  }

  only
}

fn SizeColumn.read(self, reader: csv.Reader, separator: csv.Separator) -> Distance {
  cell = reader.row[@at].trim()

  // Spreadsheets use semicolons where the decimal mark is a comma.
  number = units.read_number(if separator == ';' { cell.replace(",", ".") } else { cell })
  if number is some(size) and size > 0 and @unit.distance(size) is some(distance) {
    return distance
  }

  fail Mistake {
    line: reader.line,
    message: "{@name} has to be a size above 0 and up to 100 m, with at most 4 decimal places, not '{cell}'",
  }
}
