fn invalid_field(line: Str) -> Text? {
  _ = parse(line) catch e {
    return if e is :invalid(field) { field } else { none }
  }

  none
}

test "a number that's out of range is refused by its name" {
  bad = each("0", "-1", "1e9", "1e300", "nan", "inf", "5,4", "x")
  expect invalid_field("RUN si F {bad} 1.54 0.1") == "cell"
  expect invalid_field("RUN si F 5.43 {bad} 0.1") == "wavelength"
  expect invalid_field("RUN si F 5.43 1.54 {bad}") == "tolerance"
}

expect invalid_field("RUN a/b F 5.43 1.54 0.1") == "name"
expect invalid_field("RUN {"a".repeat(65)} F 5.43 1.54 0.1") == "name"
expect parse("RUN si F 5.43 1.54") fails :not_a_request
expect parse([0xff]) fails :not_a_request

expect invalid_field("STEP si 0 25") == "step"
expect invalid_field("STEP si 99999999999999999999 25") == "step"
expect invalid_field("STEP si 1 -273.16") == "temperature"
expect invalid_field("PEAK si 1 1001 28.4") == "peak"
expect invalid_field("PEAK si 1 1 180") == "angle"
expect invalid_field("PEAK si 1 1 0.000001") == "angle"
expect invalid_field("END si 1 -1") == "count"
expect parse("PEAK si 2 3 28.442139999") == :add(:change("si", :peak(2, 3, 28.44214)))

test "a known line may be at either end of each range, once it's rounded" {
  lowest = KnownLine { kind: :holder, spacing: 0.1, expansion: -100, window: 0.00001 }
  highest = KnownLine { kind: :standard, spacing: 100, expansion: 100, window: 1 }
  expect parse("LINE si 1 holder 0.1 -100.004 0.00001") == :add(:change("si", :line(1, lowest)))
  expect parse("LINE si 200 standard 100 100.004 1") == :add(:change("si", :line(200, highest)))
}

test "a known line's field is refused by its name" {
  bad = each("-100.01", "201", "1e300", "nan", "inf", "5,4", "x")
  expect invalid_field("LINE si {bad} holder 1.2 8 0.05") == "number"
  expect invalid_field("LINE si 1 {bad} 1.2 8 0.05") == "kind"
  expect invalid_field("LINE si 1 holder {bad} 8 0.05") == "spacing"
  expect invalid_field("LINE si 1 holder 1.2 {bad} 0.05") == "expansion"
  expect invalid_field("LINE si 1 holder 1.2 8 {bad}") == "window"
}

expect invalid_field("LINE a/b 1 holder 1.2 8 0.05") == "name"
expect invalid_field("LINE si 1 holder 100.000001 8 0.05") == "spacing"
expect invalid_field("LINE si 1 holder 1.2 8 0.000001") == "window"
expect parse("LINE si 1 holder 1.2 8") fails :not_a_request

test "a step's tolerance has the range and the rounding of a run's" {
  bad = each("0", "0.000004", "5.00001", "-1", "1e300", "nan", "inf", "0,4", "wide")
  expect invalid_field("TOLERANCE si 1 {bad}") == "tolerance"
  expect parse("TOLERANCE si 1 0.000006") == :add(:change("si", :tolerance(1, 0.00001)))
  expect parse("TOLERANCE si 9 5.000004") == :add(:change("si", :tolerance(9, 5)))
}

expect invalid_field("TOLERANCE a/b 1 0.4") == "name"
expect invalid_field("TOLERANCE si 1.5 0.4") == "step"
expect parse("TOLERANCE si 0.4") fails :not_a_request
