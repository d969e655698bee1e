fn of(count: Int, orders: Int) -> Fraction { Fraction { count, orders } }

expect [0, 2, 6, 15].map(count => of(count, 6).exact()) == ["0", "1/3", "1", "5/2"]
expect [0, 1, 2, 6].map(count => of(count, 6).percent()) == ["0.0%", "16.7%", "33.3%", "100.0%"]
expect of(45, 720).percent() == "6.3%"
expect of(1, 40_320).percent() == "<0.1%"
expect of(40_319, 40_320).percent() == ">99.9%"
expect [0, 25, 48].map(count => of(count, 24).average()) == ["0", "25/24 (1.04)", "2"]
expect of(1, 720).average() == "1/720 (<0.01)"

// Every number of orders divides 40,320, so this covers every chance that can come up.
test "a chance is exact, and rounding never makes it impossible or certain" {
  orders = 40_320
  for count in 0..=orders {
    chance = of(count, orders)
    exact = chance.exact()
    (top, bottom) = exact.cut('/')
    numerator = top.to_int() else panic("not a number")
    denominator = (bottom else "1").to_int() else panic("not a number")
    expect numerator * orders == count * denominator
    expect (chance.percent() == "0.0%") == (count == 0)
    expect (chance.percent() == "100.0%") == (count == orders)
  }
}
