const marks = ascii_set("<>)")

fn of(count: Int, orders: Int) -> Fraction { Fraction { count, orders } }

expect [0, 2, 6, 15].map(count => of(count, 6).exact()) == ["0", "1/3", "1", "5/2"]
expect [0, 1, 2, 6].map(count => of(count, 6).percent()) == ["0.0%", "16.7%", "33.3%", "100.0%"]
expect of(45, 720).percent() == "6.3%"
expect of(1, 40_320).percent() == "<0.1%"
expect of(40_319, 40_320).percent() == ">99.9%"
expect [0, 25, 48].map(count => of(count, 24).average()) == ["0", "25/24 (1.04)", "2"]
expect of(1, 720).average() == "1/720 (<0.01)"
expect of(719, 720).average() == "719/720 (>0.99)"
expect of(721, 720).average() == "721/720 (<1.01)"
expect of(1439, 720).average() == "1439/720 (>1.99)"
expect [1, 199].map(count => of(count, 200).average()) == ["1/200 (0.01)", "199/200 (>0.99)"]

expect [0, 3, 4, 11, 12].map(count => of(count, 12).in_ten())
  == ["never", "3 in 10", "3 in 10", "9 in 10", "always"]

expect [1, 5, 6].map(count => of(count, 120).in_ten())
  == ["under 1 in 10", "under 1 in 10", "1 in 10"]

expect [113, 114, 119].map(count => of(count, 120).in_ten())
  == ["9 in 10", "over 9 in 10", "over 9 in 10"]

// Every number of orders divides 40,320, so this covers every chance that can come up.
test "a chance is exact, and rounding never makes it impossible or certain" {
  orders = 40_320
  for count in 0..=orders {
    chance = of(count, orders)
    exact = chance.exact()
    (top, bottom) = exact.cut('/')
    numerator = top.to_int() else panic("not a number")
    denominator = (bottom else "1").to_int() else panic("not a number")
    expect numerator * orders == count * denominator
    expect (chance.percent() == "0.0%") == (count == 0)
    expect (chance.percent() == "100.0%") == (count == orders)
  }
}

// An average can be more than one, so this goes on past two whole numbers.
test "an average is exact, and its figure in brackets is true and never whole" {
  orders = 40_320
  for count in 0..=2 * orders + 500 {
    average = of(count, orders).average()
    (exact, brackets) = average.cut_text(" (")
    (top, bottom) = exact.cut('/')
    numerator = top.to_int() else panic("not a number")
    denominator = (bottom else "1").to_int() else panic("not a number")
    expect numerator * orders == count * denominator and numerator.gcd(denominator) == 1
    expect (brackets is none) == (denominator == 1)

    figure = brackets else continue
    hundredths = figure.trim_chars(marks).replace(".", "").to_int() else panic("not a number")
    excess = 100 * count - hundredths * orders
    expect hundredths % 100 != 0
    expect match figure[0] {
      '<' => hundredths % 100 == 1 and -orders < excess and 2 * excess < -orders
      '>' => hundredths % 100 == 99 and orders <= 2 * excess and excess < orders
      else => -orders <= 2 * excess < orders
    }
  }
}
