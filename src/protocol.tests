fn invalid_field(line: Str) -> Text? {
  _ = parse(line) catch e {
    return if e is :invalid(field) { field } else { none }
  }

  none
}

test "a number that's out of range is refused by its name" {
  bad = each("0", "-1", "1e9", "1e300", "nan", "inf", "5,4", "x")
  expect invalid_field("RUN si F {bad} 1.54 0.1") == "cell"
  expect invalid_field("RUN si F 5.43 {bad} 0.1") == "wavelength"
  expect invalid_field("RUN si F 5.43 1.54 {bad}") == "tolerance"
}

expect invalid_field("RUN a/b F 5.43 1.54 0.1") == "name"
expect invalid_field("RUN {"a".repeat(65)} F 5.43 1.54 0.1") == "name"
expect parse("RUN si F 5.43 1.54") fails :not_a_request
expect parse([0xff]) fails :not_a_request

expect invalid_field("STEP si 0 25") == "step"
expect invalid_field("STEP si 99999999999999999999 25") == "step"
expect invalid_field("STEP si 1 -273.16") == "temperature"
expect invalid_field("PEAK si 1 1001 28.4") == "peak"
expect invalid_field("PEAK si 1 1 180") == "angle"
expect invalid_field("PEAK si 1 1 0.000001") == "angle"
expect invalid_field("END si 1 -1") == "count"
expect parse("PEAK si 2 3 28.442139999") == :add(:change("si", :peak(2, 3, 28.44214)))
