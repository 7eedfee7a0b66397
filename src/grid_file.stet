// Writes the grids as CSV, with a row for each cell. Every number is exact.
import csv
import ./grid { DiameterClass, Grid, LengthClass, Row }
import ./units { in_centimetres, in_millimetres, price_text, spells }

const header: List<Text> = [
  "mill", "species", "grade", "ordered_cm", "cut_cm", "cut_under_cm", "top_from_mm", "top_under_mm",
  "enabled", "price_per_m3",
]

const header_line: Text = header.join(",")
const byte_order_mark = "\u{feff}"

// A file's first line is exactly the header, apart from what a spreadsheet adds.
pub spec fn has_header(contents: [u8]) -> Bool {
  is_header_at(contents, 0)
    or (contents.starts_with([0xef, 0xbb, 0xbf]) and is_header_at(contents, 3))
}

spec fn is_header_at(contents: [u8], from: Int) -> Bool {
  end = from + header_line.size
  0 <= from
    and end <= contents.size
    and contents[from..end] == header_line.bytes
    and (end == contents.size or contents[end] == '\n' or contents[end..].starts_with("\r\n"))
}

// This much of a file is enough to tell whether it has the header.
pub const start_size = byte_order_mark.size + header_line.size + "\r\n".size

pub fn starts_with_header(start: [u8]) -> Bool {
  claim result == has_header(start)

  unmarked = start.strip_prefix(byte_order_mark) else start
  rest = unmarked.strip_prefix(header_line) else return false
  rest.is_empty() or rest.starts_with("\n") or rest.starts_with("\r\n")
}

// A line of the file gives this cell's product, sizes and price exactly.
spec fn describes(line: [List<u8>], grid: Grid, row: Row, at: Int) -> Bool {
  opaque

  0 <= at < grid.columns.size
    and at < row.cells.size
    and line.size == 10
    and line[0] == grid.order.mill
    and line[1] == grid.order.species
    and line[2] == grid.order.grade
    and spells(line[3], row.class.ordered, 7)
    and spells(line[4], row.class.cut, 7)
    and spells(line[5], row.class.under, 7)
    and spells(line[6], grid.columns[at].from, 6)
    and spells(line[7], grid.columns[at].under, 6)
    and if row.cells[at] is some(price) {
      line[8] == "yes" and spells(line[9], price, 4)
    } else {
      line[8] == "no" and line[9] == ""
    }
}

spec fn is_cell_of(grid: Grid, line: [List<u8>]) -> Bool {
  any row in grid.rows {
    any at in 0..grid.columns.size { describes(line, grid, row, at) }
  }
}

pub fn write(grids: [Grid]) -> Text {
  // Read as CSV, the file has a line for each cell, and after its header no other.
  claim every grid in grids {
    every row in grid.rows {
      every at in 0..grid.columns.size {
        any line in csv.table_of(result, ',') { describes(line, grid, row, at) }
      }
    }
  }

  claim every i, line in csv.table_of(result, ',') {
    i == 0 or any grid in grids { is_cell_of(grid, line) }
  }

  claim csv.table_of(result, ',').size == 1 + grids.sum(grid => grid.rows.size * grid.columns.size)

  var lines: List<List<Text>> = [header]
  for i, grid in grids {
    invariant every done in grids[..i] {
      every row in done.rows { has_row(lines, done, row) }
    }

    lines.append(grid_lines(grid))
  }

  as_csv(lines)
}

spec fn has_row(lines: [List<Text>], grid: Grid, row: Row) -> Bool {
  every at in 0..grid.columns.size {
    any line in lines { describes(bytes_of(line), grid, row, at) }
  }
}

fn grid_lines(grid: Grid) -> List<List<Text>> {
  claim every line in result {
    line.size == header.size and is_cell_of(grid, bytes_of(line))
  }

  claim result.size == grid.rows.size * grid.columns.size
  claim every row in grid.rows { has_row(result, grid, row) }

  var lines = List<List<Text>>()
  for row in grid.rows {
    spec first = lines.size
    lines.append(List.filled_by(grid.columns.size, at => cell_line(grid, row, at)))
    prove every at in 0..grid.columns.size { describes(bytes_of(lines[first + at]), grid, row, at) }
  }

  lines
}

spec fn bytes_of(line: [Text]) -> List<List<u8>> { line.map(field => copy field.bytes) }

fn cell_line(grid: Grid, row: Row, at: Size) -> List<Text> {
  claim describes(bytes_of(result), grid, row, at)

  [
    grid.order.mill,
    grid.order.species,
    grid.order.grade,
    in_centimetres(row.class.ordered),
    in_centimetres(row.class.cut),
    in_centimetres(row.class.under),
    in_millimetres(grid.columns[at].from),
    in_millimetres(grid.columns[at].under),
    if row.cells[at] is none { "no" } else { "yes" },
    if row.cells[at] is some(price) { price_text(price) } else { "" },
  ]
}

fn as_csv(lines: [List<Text>]) -> Text {
  proved require every line in lines { line.size == header.size }
  claim csv.table_of(result, ',').size == lines.size
  claim every i, line in lines { csv.table_of(result, ',')[i] == bytes_of(line) }

  var writer = csv.Writer.for_programs(',', line_ending: :lf)
  for i, line in lines {
    // What's been written reads back as the lines so far.
    invariant csv.is_written_table(writer.pending_text(), lines[..i], ',', false)

    spec before = writer.pending_text()
    writer.write_row(line)
    proof csv.written_table_grows(writer.pending_text(), before, lines, i, writer)
  }

  proof csv.written_table_reads_back(writer.pending_text(), lines, ',', false)
  writer.take_text()
}
