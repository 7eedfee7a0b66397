// Reads the sample of past logs from CSV.
import csv { LineReader }
import ./lines { Mistake }
import ./names { name_key, trim_name }
import ./past_logs { Batch, PastLog, Top }
import ./units { Distance, Unit }

// The columns that are read. A size's name ends in its unit, as in length_cm.
table Column | is_size: Bool | is_required: Bool {
  species    | false         | true
  grade      | false         | false
  length     | true          | true
  top        | true          | true
}

fn Column.unit_in(self, name: Str) -> Unit? { Unit.read(try name.strip_prefix("{@name}_")) }

// Returns none if the column is one to ignore.
fn Column.called(name: Str) -> Column? {
  Column.all.first_where(column => {
    if column.is_size { column.unit_in(name) is not none } else { name == column.name }
  })
}

fn Column.not_found(self) -> Mistake {
  message: Text = if @is_size {
    "there has to be one column called {@name}_mm, {@name}_cm, {@name}_m, {@name}_in or {@name}_ft"
  } else {
    "there's no column called {@name}"
  }

  Mistake { line: none, message }
}

pub fn parse(text: Str) -> List<Batch> {
  all = text.lines()
  header_at = all.find_where(line => not line.is_empty()) else fail Column.species.not_found()
  separator = separator_of(all[header_at])
  var reader = new_reader(separator)
  for line in all[..header_at + 1] { _ = read_row(edit reader, line) }
  header = Header.read(reader)

  var batches = Map<(Text, Text), Batch>()
  for line in all[header_at + 1..] {
    if not read_row(edit reader, line) { continue }
    if reader.row.size != header.width {
      fail mistake_at(reader, "{csv.ErrorKind.wrong_cell_count.message()}")
    }

    species = trim_name(reader.row[header.species_at])
    grade = if header.grade_at is some(at) { trim_name(reader.row[at]) } else { "" }
    if species.is_empty() { fail mistake_at(reader, "the species is blank") }

    length = header.length.read(reader, separator)
    top = Top.of(header.top.read(reader, separator))
      else fail mistake_at(reader, "a top can't be over 10 m across")
    key = (name_key(species), name_key(grade))
    batches.get_or_insert(key, Batch { species, grade }).logs.push(PastLog { length, top })
  }

  batches.values()
}

fn new_reader(separator: csv.Separator) -> LineReader {
  csv.line_reader_with(csv.Options { separator, max_row_bytes: Size.largest() })
}

fn mistake_at(reader: LineReader, message: Str) -> Mistake {
  Mistake { line: reader.line, message }
}

// Returns false if the line is blank. A row is one line, so that a stray quote can't swallow the
// rows below it.
fn read_row(edit reader: LineReader, line: Str) -> Bool {
  outcome = reader.add_line(line)
  if outcome is :invalid(kind) { fail mistake_at(reader, "{kind.message()}") }

  // A lone CR that got this far is between quotes, where many programs show it as a line's end.
  if reader.is_mid_row() or line.has('\r') {
    fail mistake_at(reader, "a quoted cell has to end on the line where it starts")
  }

  outcome is :row
}

fn column_names(cells: [Text]) -> List<Text> { cells.map(name => trim_name(name).lower_ascii()) }

const separators: List<csv.Separator> = [',', ';', '\t', '|']

// Returns the first separator that gives the header its required columns. If none does, it returns
// the one that comes nearest, so that the header's real mistake is the one that's reported.
fn separator_of(header: Str) -> csv.Separator {
  separators.max_by(separator => Fit.of(header, separator)) else panic("there are four separators")
}

// How well a separator suits a header. Each field only breaks ties in those above it.
data Fit {
  required_columns: Int,

  // A quote can open a cell only after the right separator. If that cell never ends, no columns are
  // found, and the quote is the mistake to report.
  has_open_quote: Bool,

  // At a wrong separator, quoted names make the line invalid, which would hide a missing column.
  is_valid: Bool,
}

Fit is Ordered

fn Fit.of(header: Str, separator: csv.Separator) -> Fit {
  var reader = new_reader(separator)
  is_valid = reader.add_line(header) is :row
  found = if is_valid { column_names(reader.row).filter_map(Column.called) } else { [] }
  Fit {
    required_columns: Column.all.count(column => column.is_required and found.has(column)),
    has_open_quote: reader.is_mid_row(),
    is_valid,
  }
}

// Where a file has the columns that are read, among its `width` in all.
data Header { width: Size, species_at: Size, grade_at: Size?, length: SizeColumn, top: SizeColumn }

fn Header.read(reader: LineReader) -> Header {
  names = column_names(reader.row)
  used = names.filter(name => Column.called(name) is not none)
  if Set.of(used).size < used.size {
    fail mistake_at(reader, "{csv.ErrorKind.duplicate_column.message()}")
  }

  Header {
    width: names.size,
    species_at: names.find(Column.species.name) else fail Column.species.not_found(),
    grade_at: names.find(Column.grade.name),
    length: SizeColumn.find(:length, names),
    top: SizeColumn.find(:top, names),
  }
}

data SizeColumn { at: Size, name: Text, unit: Unit }

fn SizeColumn.find(column: Column, names: [Text]) -> SizeColumn {
  var found = List<SizeColumn>()
  for at, name in names {
    unit = column.unit_in(name) else continue
    found.push(SizeColumn { at, name, unit })
  }

  [only] = found else fail column.not_found()
  only
}

fn SizeColumn.read(self, reader: LineReader, separator: csv.Separator) -> Distance {
  cell = reader.row[@at].trim()

  // Spreadsheets use semicolons where the decimal mark is a comma.
  number = units.read_number(if separator == ';' { cell.replace(",", ".") } else { cell })
  if number is some(size) and size > 0 and @unit.distance(size) is some(distance) {
    return distance
  }

  fail mistake_at(
    reader,
    "{@name} has to be a size above 0 and up to 100 m, with at most 4 decimal places, not '{cell}'",
  )
}
