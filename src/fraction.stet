// Writes a count of orders as an exact fraction of all the orders, and as a rounded figure.

pub data Fraction { count: Int, orders: Int } where count >= 0 and orders >= 1

// In lowest terms, as in 0, 1/3, 1 or 5/2.
pub fn Fraction.exact(self) -> Text {
  common = @count.gcd(@orders)
  if common == @orders { "{@count / common}" } else { "{@count / common}/{@orders / common}" }
}

// Only an impossible thing is 0.0%, and only a certain one is 100.0%.
pub fn Fraction.percent(self) -> Text {
  require @count <= @orders

  tenths = @rounded(1000)
  if tenths == 0 and @count > 0 { return "<0.1%" }
  if tenths == 1000 and @count < @orders { return ">99.9%" }
  "{tenths / 10}.{tenths % 10}%"
}

// The exact fraction, followed by two decimal places unless it's whole.
pub fn Fraction.average(self) -> Text {
  if @count % @orders == 0 { return @exact() }

  hundredths = @rounded(100)
  if hundredths == 0 { return "{@exact()} (<0.01)" }
  "{@exact()} ({hundredths / 100}.{(hundredths % 100).zero_pad(2)})"
}

// The nearest whole number of parts, where `parts` of them make one. A half rounds up.
fn Fraction.rounded(self, parts: Int) -> Int { (2 * @count * parts + @orders) / (2 * @orders) }
