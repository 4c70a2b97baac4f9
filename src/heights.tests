test "metric heights" {
  expect parse(each("104.5", "104.5cm", "104.5 CM", "1.045 m", "1045 mm"), :cm) == 1_045_000
}

test "feet and inches" {
  text =
    each("41.5 in", "41 1/2\"", "41.5 inches", "3 ft 5.5 in", "3'5 1/2\"", "3’ 5.5”", "3'5.5''")
  expect parse(text, each(Units.all)) == 1_054_100
}

expect parse("41.5", :inches) == 1_054_100
expect parse("4 feet", :cm) == 1_219_200
expect parse("4' 1/2", :cm) == 1_231_900

test "what isn't a height" {
  text = each("", "cm", ".", "-5", "1e2", "nan", "10 4", "411/2", "4 1/0", "'5", "99999999999999")
  expect parse(text, :cm) fails :unreadable
}

expect show(1_045_000, :cm) == "104.5 cm"
expect show(999_600, :cm) == "100.0 cm"
expect show(1_054_100, :inches) == "41.5 in"

test "a height reads back as it's shown, to a tenth of a unit" (height: Height, units: Units) {
  again = parse(show(height / 2, units), :cm)
  expect (again - height / 2).abs() <= units.length / 20
}
