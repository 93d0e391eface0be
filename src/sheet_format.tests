test id_cell {
  "007"           => "'007"
  "12"            => "'12"
  "7501055300075" => "'7501055300075"
  "1e5"           => "'1e5"
  "3-4"           => "'3-4"
  "5-mayo"        => "'5-mayo"
  "dec1"          => "'dec1"
  "-a1"           => "'-a1"
  "leche-1"       => "leche-1"
  "7up"           => "7up"
  "5-de-mayo"     => "5-de-mayo"
  "mayo"          => "mayo"
}

fn written_row(name: Str, size: quotes.PackageSize) -> List<Text> {
  last = Quote { price: 30.5, size }
  csv.rows(write([Unchecked { store: "centro", product: "007", name, last, unit: :g }]), ',')[1]
}

test "a row has the price with two decimals, and the size with no trailing zeros" {
  expect written_row("Té", 12.5) == ["centro", "'007", "Té", "30.50", "12.5", "", "", "", "g"]
  expect written_row("Té", 1_000_000)[4] == "1000000"
  expect written_row("Té", 0.001)[4] == "0.001"
}

test "a name is marked if it would run as a formula, and is otherwise kept as it is" {
  for name in ["=1+1", "+A1", "-A1", "@SUM(A1)"] { expect written_row(name, 1)[2] == "'{name}" }

  // Some spreadsheets split a line at semicolons.
  expect written_row("a;=1", 1)[2] == "a;'=1"

  for name in ["Arroz, blanco", "Pan \"rico\"", "Dos\nlíneas", "007"] {
    expect written_row(name, 1)[2] == name
  }
}

const header = "store,product,date,price,size,unit"

// Returns a line for each filled row and each bad one, and then the count of blank rows.
fn lines_read(file: Str) -> List<Text> {
  sheet = read(file)
  filled = sheet.filled.map(row => {
    "{row.number} {row.store} {row.product} {row.date} {row.price} {row.size} {row.unit.name}"
  })

  filled + sheet.bad.map(bad => "{bad.row} bad {bad.field}") + ["{sheet.blank} blank"]
}

test "the same row can be written in many ways" {
  for file in [
    "{header}\ncentro,007,2027-01-05,30,0.9,kg",
    "{header}\r\ncentro,'007,5/1/2027,$30.00,.9,kg\r\n",
    "\u{feff}\"store\",product,date,price,size,unit\n\"centro\",\"'007\",05/01/2027,\"$ 30\",0.900,kg\n",
    " store , \"product\" ,date,price,size,\tunit\n centro , \" '007 \" , 5/1/2027 ,\u{a0}30 , 0.9 , kg \n",
    "unit,,size,x,price,x,date,product,store,\nkg,a,0.9,\"b,\n\"\"c\"\"\",30,d,5/1/2027,007,centro\n",
  ] {
    expect lines_read(file) == ["2 centro 007 2027-01-05 30.00 0.900 kg", "0 blank"]
  }
}

test "rows are numbered as in a spreadsheet, and those with no price are blank" {
  rows = [
    "{header},notas",
    "a,b,,,,g,\"two\nlines\"",
    "",
    "???,,never, ",
    ",,,,,,",
    "a,b,5/1/2027,1,2,g",
    "a,b,,1",
    "",
    "",
  ]
  expect lines_read(rows.join(each("\n", "\r\n")))
    == ["6 a b 2027-01-05 1.00 2.000 g", "7 bad date", "4 blank"]
}

test "a cell that can't be read makes its row bad" {
  for (at, field, cells) in [
    (0, "store", "|Centro|''007"),
    (1, "product", "|jamón|'"),
    (2, "date", "|5/1/27|1/13/2027|29/2/2027|5/1|5/1/2027/|/1/2027|+5/1/2027|2027/01/05|5-1-2027"),
    (3, "price", "22,50|1,000|$1,000.00|$|$$1|1$|0|-1|1.005|100000.01|n/d"),
    (4, "size", "|0,9|1,000|$1|0|0.0001|1000001|1 kg"),
    (5, "unit", "|KG|oz"),
  ] {
    for bad in cells.split('|') {
      var row: List<Text> = ["a", "b", "5/1/2027", "1", "2", "g"]
      row[at] = "\"{bad}\""
      expect lines_read("{header}\n{row.join(",")}") == ["2 bad {field}", "0 blank"]
    }
  }
}

fn refusal_of(file: [u8]) -> Text {
  _ = read(file) catch refusal { return "{refusal.status} {refusal.public_message()}" }
  "read"
}

test refusal_of {
  ""                                  => "400 the file has no header"
  "store,product,date,price,unit"     => "400 the header has no size column"
  header.replace(",", ";")            => "400 the header has no store column"
  "{header}, price"                   => "400 the header has more than one price column"
  concat([header, ",a", [0xf1], "o"]) => "400 the file isn't in UTF-8"
  "{header}\na,\"b"                   => "400 a quote isn't closed, on line 2"
  "{header}\na,b\"c"                  => "400 an unquoted cell contains a quote, on line 2"
  "{header}\ra,b"                     => "400 a CR isn't followed by an LF, on line 1"
  header                              => "read"
}

test "a comma that splits a number isn't taken for another column" {
  for file in [
    "store,product,date,unit,size,price\na,b,5/1/2027,g,1,22,50",
    "store,product,date,unit,size,price,notas\na,b,5/1/2027,g,1,22,50,",
  ] {
    expect refusal_of(file).starts_with("400 row 2 has more cells than the header")
  }
}

test "whatever follows a header is read or refused with 400" (rest: Text) {
  answer = refusal_of("{header}\n{rest}")
  expect answer == "read" or answer.starts_with("400 ")
}

test "any name can be downloaded, and sent back blank" (name: Text, store: Slug) {
  last = Quote { price: 1, size: 1 }
  expect lines_read(write([Unchecked { store, product: "007", name, last, unit: :g }]))
    == ["1 blank"]
}
