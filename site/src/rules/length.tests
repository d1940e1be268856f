test "inches are written as fractions in their lowest terms" {
  expect Units.inches.show(7 * inch + 3 * inch / 8) == "7 3/8 in"
  expect Units.inches.number(3 * inch / 32) == "3/32"
  expect Units.inches.number(8 * inch - 1) == "8"
  expect Units.inches.number(-inch / 2) == "−1/2"
  expect Units.inches.number(-1) == "0"
}

test "millimeters are written to a tenth" {
  expect Units.millimeters.show(8 * inch) == "203.2 mm"
  expect Units.millimeters.number(150 * mm) == "150"
}

test "a length can be typed in any of the usual ways" {
  typed = each("7 1/2", " 7-1/2 ", "7.5", "7,5", "7 1/2\"", "7.5 IN", "190.5mm")
  expect Units.inches.read(typed) == 60_960
  expect Units.millimeters.read("2 in") == 16_256
  expect Units.inches.read(".25") == 2032
}

test "a half, a quarter or an eighth can be one character" {
  for i, fraction in ["⅛", "¼", "⅜", "½", "⅝", "¾", "⅞"] {
    part = (i + 1) * inch / 8
    expect Units.inches.read(fraction) == part
    for gap in ["", " ", "-", "\u{a0}"] {
      expect Units.inches.read("8{gap}{fraction}") == 8 * inch + part
    }
  }
}

test "a curly inch mark or cm overrides the units" (units: Units) {
  expect units.read(each("8¼”", "8.25“", "8 1/4 \u{2033}", "20.955 cm", "20,955CM")) == 67_056
  expect units.read("20½ cm") == 205 * mm
}

test "a fraction's character doesn't run into the digits round it" {
  expect Units.inches.read(each("¼8", "8¼2", "8.5¼", "¼¼", "1/¼", "-¼", "”", "cm", "8 cm”")) is none
}

test "what isn't a length is refused" {
  typed =
    each("", ".", "oak", "-3", "-1/2", "1/0", "71/2", "1 2", "1.2.3", "1 1/2 3", "9999999999999")
  expect Units.inches.read(typed) is none
}

test "what's written reads back the same" (units: Units, count: u16) {
  length = Int(count) * units.finest
  expect units.read(units.number(length)) == length
  expect units.read(units.show(length)) == length
}

test "no text reads as a negative length" (units: Units, typed: Text) {
  expect (units.read(typed) else 0) >= 0
}
