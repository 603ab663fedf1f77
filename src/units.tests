test convert {
  "1", :lb, :kg, 9                    => "0.45359237"
  "12.5", :lb, :kg, 3                 => "5.67"
  "16", :oz, :lb, 3                   => "1"
  "2", :t, :g, 3                      => "2000000"
  "1", :ft, :inch, 0                  => "12"
  "1", :inch, :cm, 3                  => "2.54"
  "1234", :mm, :m, 3                  => "1.234"
  "1.5E+3", :g, :kg, 3                => "1.5"
  "25e-1", :kg, :kg, 0                => "3"
  "-2.5", :kg, :kg, 0                 => "-3"
  "2.49999999999999999999", :m, :m, 0 => "2"
  "007", :kg, :kg, 3                  => "7"
  "-0.0", :lb, :kg, 3                 => "0"
  "99999999999999999999", :kg, :g, 0  => "99999999999999999999000"
}

test "what isn't plainly a number is refused" {
  number = each("", "-", "--1", "1,200", "1.", ".5", "1.2.3", "1e", "12 lb", "NaN", "+1")
  expect convert(number, :lb, :kg, 3) fails :not_a_number
}

test "a number that's absurdly large or small is refused" {
  expect convert(each("1e401", "1e-999999999"), :lb, :kg, 3) fails :out_of_range
  expect convert("1".repeat(101), :lb, :kg, 3) fails :out_of_range
  expect convert("0.4", :g, :kg, 3) fails :rounds_to_zero
}

test "pounds convert as they do in floating point, to the nearest gram" (hundredths: u32) {
  pounds = "{hundredths / 100}.{(hundredths % 100).zero_pad(2)}"
  kilograms = convert(pounds, :lb, :kg, 3).to_float() else panic("it's a number")
  expect (kilograms - F64(hundredths) / 100.0 * 0.45359237).abs() <= 0.000501
}

test "no spelling stands for two units" {
  for unit in Unit.all {
    for word in "{unit.name} {unit.spellings}".words() {
      expect spelled(" {word.upper_ascii()}") == unit
    }
  }
}
