fn read_back(text: Str) -> Text? {
  parse(text).map(figure => format(figure.value, figure.places))
}

test "reads the usual ways to print a figure" {
  expect read_back("0") == "0"
  expect read_back("1234.50") == "1,234.50"
  expect read_back("1 234 567") == "1,234,567"
  expect read_back(".5") == "0.5"
  expect read_back("+7") == "7"
  expect read_back(each("-1,200", "−1200", "(1,200)", "$(1,200)", "(£1,200)", "-€ 1,200"))
    == "-1,200"
  expect read_back(each("12*", "12 [a]", "12²", "12†‡", "12[3]")) == "12"
}

test "notices a percent sign" {
  expect parse(each("4.5%", "4.5 %", "(4.5)%", "(4.5%)", "4.5%*"))?.is_in_percent == true
  expect parse("4.5")?.is_in_percent == false
}

test "refuses what it could only guess at" {
  expect parse(
    each(
      "",
      "-",
      ".",
      "1.",
      "12,5",
      "1,23,456",
      "1234,567",
      "1O5",
      "1.2m",
      "007",
      "1.2.3",
      "--1",
      "1.-2",
      "5-9",
    )
  ) is none
}

test "reads the longest figure, and refuses a longer one" {
  expect read_back("999999999999999999.999999999") == "999,999,999,999,999,999.999999999"
  expect parse(each("1000000000000000000", "0.0000000001")) is none
}

test "an amount keeps the digits that it has beyond the places asked for" {
  expect format(ticks_in_one / 4, 1) == "0.25"
}

test "what is written reads back the same" (count: i32, places: Places) {
  value = i128(count) * ticks_per_digit(places)
  text = format(value, places)
  expect parse(text) == Figure { text, value, places, is_in_percent: false }
}

test "any text is read or refused" (text: Text) { _ = parse(text) }
