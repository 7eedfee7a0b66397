import ./price_list
import ./sample_file { parse }
import ./samples { cm, order_of, sawlogs, stays_on_its_line, white_space }

test "a log suits a product of its species, if its grade is blank or one that the product takes" {
  sample = parse("""
    species,grade,length_cm,top_cm
    SPRUCE,a,400,21
    spruce,,400,22
    spruce,C,400,23
    pine,A,400,24
    Spruce,A,400,25
    """)
  order = Order { ..order_of(sawlogs()), sample_grades: ["A", "B"] }
  expect logs_for(sample, order).map(log => log.top / cm(1)) == [21, 25, 22]
}

fn product(name: Str) -> Order {
  text = "mill M\nproduct {name}\nprices per m3\nlengths 4 m\ntrim 0 cm\nprice 60"
  price_list.parse(text, none)[0]
}

test "a name with a double space matches itself in a price list" {
  sample = parse("species,grade,length_cm,top_cm\nFir,No.  2,400,21")
  expect logs_for(sample, product("Fir, No.  2")).size == 1
}

test "a grade that only looks blank doesn't hide the logs with no grade" {
  sample = parse("species,grade,length_cm,top_cm\nFir,\u{a0},400,21\nFir,,400,22")
  expect logs_for(sample, product("Fir, A")).size == 2
}

test "the kind and number of spaces never decide which product a log suits" {
  gaps = white_space()
    .filter(stays_on_its_line)
    .flat_map(gap => List.filled_by(2, i => "{gap}".repeat(i + 1)))
  for gap in gaps {
    sample = parse("""
      species,grade,length_cm,top_cm
      Red pine,{gap},400,21
      Red pine,,400,22
      {gap}Red{gap}pine{gap},{gap}No.{gap}2{gap},400,23
      Redpine,No. 2,400,24
      """)
    for other in gaps {
      order = product("Red{other}pine,{other}No.{other}2")
      expect logs_for(sample, order).map(log => log.top / cm(1)) == [21, 22, 23]
    }
  }
}

test "5 m by 20 cm is 0.157 m3, which is 15.70 at 100 a cubic metre" {
  log = PastLog { length: cm(510), top: cm(20) }
  expect log.area() * worth(cm(500), 100 * one) / value_per_cent == 1570
}
