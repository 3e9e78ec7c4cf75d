test "a name is trimmed, and its ISSNs are checked and tidied" {
  expect name(" Tides ", "99001012, 9900-707x 9900-1012")
    == Name { title: "Tides", issns: ["9900-1012", "9900-707X"] }
  expect name("\u{a0}", "") fails Mistake { .. }
  expect name("Tides", "9900-1013") fails Mistake { .. }
}

test "a price is never misread" {
  expect price(" 12,500 ") == 12500 and price("980.5") == 980.50 and price("0") == 0
  for text in ["", "12,50", "1.234,50", "1.2,5", "12.500", "-5", "ten", "2000000000"] {
    expect price(text) fails Mistake { .. }
  }
}

test "a wall is a whole number, or nothing" {
  expect wall(" ", :months) is none and wall("0", :years) is none
  expect wall("18", :months) == Wall { length: 18, unit: :months }
  for text in ["1.5", "-1", "1000", "six"] { expect wall(text, :months) fails Mistake { .. } }
}

test "a shelf may still be growing, but owned years have to end" {
  expect holding(:shelf(""), "1990-").years.has(2030 * 12)
  expect holding(:owned(""), "1990-") fails Mistake { .. }
}
