fn distance_of(number: Str, unit: Str) -> Distance? {
  (try Unit.read(unit)).distance(try read_number(number))
}

test "every unit converts exactly" {
  expect distance_of("16", "ft") == distance_of("4.8768", "m")
  expect distance_of("12", "in") == distance_of("1", "ft")
  expect distance_of("0.0625", "in") == distance_of("1.5875", "mm")
  expect distance_of("490", "cm") == 4900 * millimetre
}

test "a number is refused rather than rounded or wrapped" {
  for word in ["", "-1", "4,9", "0.00001", "1000000000.0001", "99999999999999999999", "ten"] {
    expect read_number(word) is none
  }

  expect distance_of("100", "m") == max_distance
  expect distance_of("100.0001", "m") is none
  expect distance_of("1", "yd") is none
}

test "distances and prices are written without spare zeros" {
  expect Unit.ft.text(5_029_200_000) == "16.5 ft"
  expect Unit.inch.text(254 * millimetre) == "10 in"
  expect in_centimetres(5_029_200_000) == "502.92"
  expect in_millimetres(20 * centimetre) == "200"
  expect [price_text(600_000), price_text(605_000), price_text(21_555)]
    == ["60.00", "60.50", "2.1555"]
}
