// Writes the grids as CSV, with a row for each cell. Every number is exact.
import csv
import ./grid { Grid }
import ./units { in_centimetres, in_millimetres, price_text }

const header: List<Text> = [
  "mill", "species", "grade", "ordered_cm", "cut_cm", "cut_under_cm", "top_from_mm", "top_under_mm",
  "enabled", "price_per_m3",
]

pub fn write(grids: [Grid]) -> Text {
  var writer = csv.Writer.for_programs(',', line_ending: :lf)
  writer.write_row(header)
  for grid in grids {
    for row in grid.rows {
      for at, column in grid.columns {
        cells: List<Text> = [
          grid.order.mill,
          grid.order.species,
          grid.order.grade,
          in_centimetres(row.class.ordered),
          in_centimetres(row.class.cut),
          in_centimetres(row.class.under),
          in_millimetres(column.from),
          in_millimetres(column.under),
          if row.cells[at] is none { "no" } else { "yes" },
          if row.cells[at] is some(price) { price_text(price) } else { "" },
        ]
        writer.write_row(cells)
      }
    }
  }

  writer.take_text()
}
