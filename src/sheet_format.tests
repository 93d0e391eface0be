test id_cell {
  "007"           => "'007"
  "12"            => "'12"
  "7501055300075" => "'7501055300075"
  "1e5"           => "'1e5"
  "3-4"           => "'3-4"
  "5-mayo"        => "'5-mayo"
  "dec1"          => "'dec1"
  "-a1"           => "'-a1"
  "leche-1"       => "leche-1"
  "7up"           => "7up"
  "5-de-mayo"     => "5-de-mayo"
  "mayo"          => "mayo"
}

fn written_row(name: Str, size: quotes.PackageSize) -> List<Text> {
  last = Quote { price: 30.5, size }
  csv.rows(write([Unchecked { store: "centro", product: "007", name, last, unit: :g }]), ',')[1]
}

test "a row has the price with two decimals, and the size with no trailing zeros" {
  expect written_row("Té", 12.5) == ["centro", "'007", "Té", "30.50", "12.5", "", "", "", "g"]
  expect written_row("Té", 1_000_000)[4] == "1000000"
  expect written_row("Té", 0.001)[4] == "0.001"
}

test "a name is marked if it would run as a formula, and is otherwise kept as it is" {
  for name in ["=1+1", "+A1", "-A1", "@SUM(A1)"] { expect written_row(name, 1)[2] == "'{name}" }

  // Some spreadsheets split a line at semicolons.
  expect written_row("a;=1", 1)[2] == "a;'=1"

  for name in ["Arroz, blanco", "Pan \"rico\"", "Dos\nlíneas", "007"] {
    expect written_row(name, 1)[2] == name
  }
}
