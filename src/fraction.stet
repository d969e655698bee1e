// Writes a count of orders as an exact fraction of all the orders, and as a rounded figure.

pub data Fraction { count: Int, orders: Int } where count >= 0 and orders >= 1

// In lowest terms, as in 0, 1/3, 1 or 5/2.
pub fn Fraction.exact(self) -> Text {
  common = @count.gcd(@orders)
  if common == @orders { "{@count / common}" } else { "{@count / common}/{@orders / common}" }
}

pub fn Fraction.percent(self) -> Text {
  require @count <= @orders

  // Only an impossible thing is 0.0%, and only a certain one is 100.0%.
  claim (result == "0.0%") == (@count == 0)
  claim (result == "100.0%") == (@count == @orders)

  tenths = @rounded(1000)
  "{tenths.side.mark}{tenths.parts / 10}.{tenths.parts % 10}%"
}

// So many in ten, in words that can be read aloud.
pub fn Fraction.in_ten(self) -> Text {
  require @count <= @orders

  // Only an impossible thing is "never", and only a certain one is "always".
  claim (result == "never") == (@count == 0)
  claim (result == "always") == (@count == @orders)

  // Anything else is the nearest number in ten, with a half going upward. If that would be 0 or 10,
  // it's given a bound instead.
  claim every n in 1..=9 {
    if (2 * n - 1) * @orders <= 20 * @count < (2 * n + 1) * @orders { result == "{n} in 10" }
  }

  claim if 0 < 20 * @count < @orders { result == "under 1 in 10" }
  claim if 19 * @orders <= 20 * @count < 20 * @orders { result == "over 9 in 10" }

  figure = @rounded(10)
  match figure.parts {
    0 => "never"
    10 => "always"
    else => "{figure.side.words}{figure.parts} in 10"
  }
}

// The exact fraction, followed by two decimal places unless it's whole.
pub fn Fraction.average(self) -> Text {
  claim result.starts_with(@exact()) and (result == @exact()) == (@count % @orders == 0)

  // The figure in brackets never looks like a whole number.
  claim not result.ends_with(".00)")

  if @count % @orders == 0 { return @exact() }

  hundredths = @rounded(100)
  digits = "{hundredths.parts / 100}.{(hundredths.parts % 100).zero_pad(2)}"
  "{@exact()} ({hundredths.side.mark}{digits})"
}

// Where a fraction lies, compared with the figure that's shown for it.
table Side | mark: Str | words: Str {
  near     | ""        | ""
  below    | "<"       | "under "
  above    | ">"       | "over "
}

data Figure { side: Side, parts: Int }

// The nearest whole number of parts, where `scale` of them make one. A half rounds up. A whole
// figure reads as "never" or "always", so a fraction that's only close to one gets a bound instead.
fn Fraction.rounded(self, scale: Int) -> Figure {
  require scale == 10 or scale == 100 or scale == 1000

  // The figure is whole only if the fraction is.
  claim (result.parts % scale == 0) == (@count % @orders == 0)

  // What the figure says is true, and it's less than one part out.
  spec excess = @count * scale - result.parts * @orders
  claim match result.side {
    :near => -@orders <= 2 * excess < @orders
    :below => -@orders < excess < 0
    :above => 0 < excess < @orders
  }

  parts = (2 * @count * scale + @orders) / (2 * @orders)

  // A whole fraction is rounded to itself.
  prove if @count % @orders == 0 { parts == @count / @orders * scale }

  if parts % scale != 0 or @count % @orders == 0 { return Figure { side: :near, parts } }
  if @count * scale < parts * @orders { return Figure { side: :above, parts: parts - 1 } }
  Figure { side: :below, parts: parts + 1 }
}
