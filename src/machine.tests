import ./units { centimetre, millimetre }

const required = """
  length classes 6
  diameter classes 5
  length step 1 cm
  diameter step 5 mm
  cutting window 2 in
  max length 6.5 m
  max diameter 65 cm

  """

test "a harvester's file is read in any units" {
  expect parse(required) == Machine {
    length_classes: 6,
    diameter_classes: 5,
    length_step: centimetre,
    diameter_step: 5 * millimetre,
    window: 50_800_000,
    max_length: 650 * centimetre,
    max_diameter: 65 * centimetre,
    price_step: 100,
    taper: none,
    crew_trim: none,
  }
}

test "comments, blank lines, capitals and Windows line ends are allowed" {
  expect parse("\u{feff}# Ours\r\n\r\n  Price  STEP 0.5\r\n" + required).price_step == 5000
}

test "a taper rounds up" {
  expect parse(required + "taper 12 mm per m").taper == 12_000
  expect parse(required + "taper 1 in per 8 ft").taper == 10_417
}

test "the crew's trim is one size in any unit, and may be 0" {
  size = each("15.24 cm", "152.4 mm", "0.1524 m", "6 in", "0.5 ft")
  expect parse("{required}crew trim {size}").crew_trim == 152_400_000
  expect parse(required + "crew trim 0 cm").crew_trim == 0
}

test "a second crew trim is refused, even after one of 0" {
  expect parse("{required}crew trim {each(0, 15)} cm\ncrew trim 15 cm") fails Mistake {
    line: 9,
    message: "this was already set on an earlier line",
  }
}

table Bad  | line: Str              | message: Str {
  repeated | "length step 2 cm"     | "this was already set on an earlier line"
  unknown  | "colour red"           | "'colour red' isn't one of a harvester's settings"
  no_unit  | "taper 12"             | "expected a unit (mm, cm, m, in or ft) at the end of the line"
  extra    | "price step 1 EUR"     | "expected the end of the line, but found 'EUR'"
  free     | "price step 0"         | "the price step has to be above 0"
  no_step  | "length step 0 cm"     | "this size has to be above 0"
  huge     | "max length 101 m"     | "a size can't be over 100 m"
  steep    | "taper 2 m per m"      | "a taper can't be more than 1 m per m"
  fraction | "length classes 2.5"   | "the number of classes has to be a whole number from 1 to 100"
  range    | "crew trim 5 to 9 cm"  | "expected a unit (mm, cm, m, in or ft), but found 'to'"
  two_ends | "crew trim 0 m to 1 m" | "expected the end of the line, but found 'to'"
}

test "a mistake is reported with its line" {
  bad = each(Bad.all)
  _ = parse(required + bad.line) catch e {
    expect e == Mistake { line: 8, message: bad.message }
    return
  }

  expect false
}

test "a missing setting is named" {
  expect parse(required.replace("cutting window 2 in", "")) fails Mistake {
    line: none,
    message: "a line such as 'cutting window 4 cm' is missing",
  }
}

test "none of the required settings is guessed" {
  line = required.lines()[each(0..7)]
  expect parse(required.replace(line, "")) fails Mistake { line: none, .. }
}
