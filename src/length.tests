fn hundredths_in(text: Str) -> Int? { json.try_decode<Length>(text)?.hundredths }

test "a length is rounded to the nearest hundredth, with halves away from zero" {
  (text, expected) = each(
    ("0", 0),
    ("431250.5", 43_125_050),
    ("24.995", 2500),
    ("1.005", 101),
    ("0.005", 1),
    ("0.0049", 0),
    ("0.00499999999999999999999999999999999999999999999", 0),
    ("6.348E+6", 634_800_000),
    ("5e-3", 1),
    ("9e-99999999999999999999", 0),
    ("0e99999999999999999999", 0),
    ("100000000.004999", 10_000_000_000),
  )

  expect hundredths_in(text) == expected and hundredths_in("-{text}") == -expected
}

test "a length may have any number of decimals" {
  expect hundredths_in("1.{"9".repeat(100_000)}") == 200
}

test "a length that's out of range, or isn't a number, is refused" {
  text = each("100000000.005", "-100000000.005", "1e19", "1e99999999999999999999", `"1"`, "null")
  expect hundredths_in(text) is none
}

test "a length reads back, and only its next digit decides how it's rounded" (
  length: Length,
  rest: u64,
) {
  text = json.encode(length)
  expect hundredths_in(text) == length.hundredths
  expect hundredths_in("{text}4{rest}") == length.hundredths

  further = length.hundredths + if length.hundredths < 0 { -1 } else { 1 }
  expect hundredths_in("{text}5{rest}") == Hundredths.of(further)
}
