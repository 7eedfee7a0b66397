// Reads the sample of past logs from CSV.
import csv { LineReader }
import ./lines { Mistake }
import ./names { name_key, trim_name }
import ./past_logs { Batch, PastLog, Top }
import ./units { Distance, Unit }

fn new_reader(separator: csv.Separator) -> LineReader {
  csv.line_reader_with(csv.Options { separator, max_row_bytes: Size.largest() })
}

fn mistake_at(reader: LineReader, message: Str) -> Mistake {
  Mistake { line: reader.line, message }
}

// Returns false if the line is blank. A row is one line, so that a stray quote can't swallow the
// rows below it.
fn read_row(edit reader: LineReader, line: Str) -> Bool {
  outcome = reader.add_line(line)
  if outcome is :invalid(kind) { fail mistake_at(reader, "{kind.message()}") }

  // A lone CR that got this far is between quotes, where many programs show it as a line's end.
  if reader.is_mid_row() or line.has('\r') {
    fail mistake_at(reader, "a quoted cell has to end on the line where it starts")
  }

  outcome is :row
}

fn column_names(header: [Text]) -> List<Text> { header.map(name => trim_name(name).lower_ascii()) }

fn unit_after(prefix: Str, name: Str) -> Unit? { Unit.read(try name.strip_prefix(prefix)) }

type Required = species | length | top

fn required_column(name: Str) -> Required? {
  if name == "species" { return :species }
  if unit_after("length_", name) is not none { return :length }
  if unit_after("top_", name) is not none { :top } else { none }
}

const separators: List<csv.Separator> = [',', ';', '\t', '|']

// Returns the first separator that gives the header its required columns. If none does, it returns
// the one that comes nearest, so that the header's real mistake is the one that's reported.
fn separator_of(header: Str) -> csv.Separator {
  best = separators.max_by(separator => {
    var reader = new_reader(separator)
    names = if reader.add_line(header) is :row { column_names(reader.row) } else { [] }
    found = Set.of(names.filter_map(required_column))

    // Most quotes make the line invalid unless it's split at the right separator.
    (found.size, reader.is_mid_row(), not names.is_empty())
  })

  best else panic("there are four separators")
}

data SizeColumn { at: Size, name: Text, unit: Unit }

// Reads a CSV file with the columns species, length_UNIT and top_UNIT, and perhaps grade.
pub fn parse(text: Str) -> List<Batch> {
  all = text.lines()
  header_at = all.find_where(line => not line.is_empty()) else fail no_species()
  separator = separator_of(all[header_at])
  var reader = new_reader(separator)
  for line in all[..header_at + 1] { _ = read_row(edit reader, line) }
  names = column_names(reader.row)
  used = names.filter(name => name == "grade" or required_column(name) is not none)
  if Set.of(used).size < used.size {
    fail mistake_at(reader, "{csv.ErrorKind.duplicate_column.message()}")
  }

  species_at = names.find("species") else fail no_species()
  grade_at = names.find("grade")
  lengths = size_column(names, "length_")
  tops = size_column(names, "top_")

  var batches = Map<(Text, Text), Batch>()
  for line in all[header_at + 1..] {
    if not read_row(edit reader, line) { continue }
    if reader.row.size != names.size {
      fail mistake_at(reader, "{csv.ErrorKind.wrong_cell_count.message()}")
    }

    species = trim_name(reader.row[species_at])
    grade = if grade_at is some(at) { trim_name(reader.row[at]) } else { "" }
    if species.is_empty() { fail mistake_at(reader, "the species is blank") }

    length = lengths.read(reader, separator)
    top = Top.of(tops.read(reader, separator))
      else fail mistake_at(reader, "a top can't be over 10 m across")
    key = (name_key(species), name_key(grade))
    batches.get_or_insert(key, Batch { species, grade }).logs.push(PastLog { length, top })
  }

  batches.values()
}

fn no_species() -> Mistake {
  Mistake { line: none, message: "there's no column called species" }
}

fn size_column(names: [Text], prefix: Str) -> SizeColumn {
  var found = List<SizeColumn>()
  for at, name in names {
    unit = unit_after(prefix, name) else continue
    found.push(SizeColumn { at, name, unit })
  }

  [only] = found else fail Mistake {
    line: none,
    message: "there has to be one column called {prefix}mm, {prefix}cm, {prefix}m, {prefix}in or {prefix}ft",
  }

  only
}

fn SizeColumn.read(self, reader: LineReader, separator: csv.Separator) -> Distance {
  cell = reader.row[@at].trim()

  // Spreadsheets use semicolons where the decimal mark is a comma.
  number = units.read_number(if separator == ';' { cell.replace(",", ".") } else { cell })
  if number is some(size) and size > 0 and @unit.distance(size) is some(distance) {
    return distance
  }

  fail mistake_at(
    reader,
    "{@name} has to be a size above 0 and up to 100 m, with at most 4 decimal places, not '{cell}'",
  )
}
