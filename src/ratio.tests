test "reads whole numbers, decimals and fractions" {
  expect parse("12") == Ratio(12)
  expect parse("8.5") == Ratio(17, 2)
  expect parse(".25") == Ratio(1, 4)
  expect parse("6/14") == Ratio(3, 7)
  expect parse("8.5/11") == Ratio(17, 22)
}

test "refuses what isn't a number" {
  expect parse(each("", ".", "1/0", "1/0.0", "1/", "/2", "-1", "1/2/3", "1.2.3", "1e3", " 1"))
    is none
}

test "prints in lowest terms, with the sign in front" {
  expect "{Ratio(6, -14)} {Ratio(8, 4)} {Ratio(0, -5)}" == "-3/7 2 0"
}

test "keeps every digit of a long fraction" {
  text = "1/1000000000000000000000000000003"
  tiny = parse(text) else panic("it's a fraction")
  expect "{tiny.add(Ratio(1)).sub(Ratio(1))}" == text
}

test "equal values are ==" (numerator: i32, denominator: u16, factor: i16) {
  if denominator == 0 or factor == 0 { return }
  expect Ratio(Int(numerator) * factor, Int(denominator) * factor) == Ratio(numerator, denominator)
}

test "a value beyond every float becomes an infinity" {
  expect Ratio(1, 4).to_float() == 0.25
  expect parse("9".repeat(400))?.to_float() == F64.infinity()
}

test "rounds to a decimal" {
  expect [Ratio(2, 3), Ratio(17, 2), Ratio(100), Ratio(0), Ratio(1, 200)].map(x => x.decimal(3))
    == ["0.667", "8.5", "100", "0", "0.005"]
  expect Ratio(299, 3).decimal(0) == "100"
}
