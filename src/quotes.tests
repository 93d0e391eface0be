fn quote(price: Price, size: PackageSize) -> Quote { Quote { price, size } }

fn fraction(before: Quote, now: Quote) -> Text {
  ratio = price_ratio(before, now)
  "{ratio.numerator}/{ratio.denominator}"
}

test fraction {
  quote(25, 1000), quote(25, 1000)              => "1/1"
  quote(25, 1000), quote(25, 900)               => "10/9"
  quote(25, 1000), quote(22.50, 900)            => "1/1"
  quote(25, 1000), quote(25, 1100)              => "10/11"
  quote(20, 500), quote(21, 450)                => "7/6"
  quote(25, 1_000_000), quote(25, 999_999.999)  => "1000000000/999999999"
  quote(0.01, 1_000_000), quote(100_000, 0.001) => "10000000000000000/1"
}

test "a size is converted to its measure exactly" {
  expect Unit.kg.convert(0.907) == some(907)
  expect Unit.l.convert(1.5) == some(1500)
  expect Unit.g.convert(42.5) == some(42.5)
  expect Unit.kg.convert(1000.001) is none
}

test suspicion {
  quote(20, 1000), quote(30, 1000)    => none
  quote(20, 1000), quote(30.01, 1000) => some(:price_jump)
  quote(30, 1000), quote(20, 1000)    => none
  quote(30, 1000), quote(19.99, 1000) => some(:price_jump)
  quote(20, 1000), quote(20, 900)     => none
  quote(20, 1000), quote(20, 1)       => some(:price_jump)
  quote(20, 1000), quote(10, 500)     => some(:size_jump)
}

test has_quietly_shrunk {
  quote(20, 1000), quote(20, 999.999) => true
  quote(20, 1000), quote(18.01, 900)  => true
  quote(20, 1000), quote(18, 900)     => false
  quote(20, 1000), quote(25, 1000)    => false
  quote(20, 1000), quote(25, 1100)    => false
}
