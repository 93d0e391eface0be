// The price sheet as a CSV file, which reporters fill in with a spreadsheet.
import csv
import error
import time { Date }
import unicode
import ./names { Slug }
import ./quotes { Measure, PackageSize, Pesos, Price, Quantity, Quote, Unit }

const byte_order_mark = "\u{feff}"

// A product that's still to be checked in a store.
pub data Unchecked { store: Text, product: Text, name: Text, last: Quote, unit: Measure }

pub fn write(rows: [Unchecked]) -> Text {
  var text = "{byte_order_mark}store,product,name,last_price,last_size,date,price,size,unit\r\n"
  var cells = csv.Writer.for_people(',')
  for row in rows {
    // The writer marks formulas. Its rules for ids would either miss 12 or mark leche-1, so those
    // go around it. An id never needs quotes.
    text.add("{id_cell(row.store)},{id_cell(row.product)},")
    (price, size) = (row.last.price.text(), row.last.size.text().without_trailing_zeros())
    cells.write_row([row.name, price, size, "", "", "", row.unit.name])
    text.add(cells.take_text())
  }

  text
}

fn id_cell(id: Str) -> Text {
  if id.starts_with("-") or looks_numeric(id) { "'{id}" } else { id }
}

const digits_and_hyphen = ascii_set("0123456789-")

// Returns whether a spreadsheet would take an id for a number, or for a date, which it keeps as
// one.
fn looks_numeric(id: Str) -> Bool {
  id.bytes.any(byte => byte.is_digit())
    and id.split_in(digits_and_hyphen).all(word => word is "" | "e" or is_month(word))
}

const months: List<Text> = [
  "enero", "febrero", "marzo", "abril", "mayo", "junio", "julio", "agosto", "septiembre", "octubre",
  "noviembre", "diciembre", "january", "february", "march", "april", "may", "june", "july",
  "august", "september", "october", "november", "december",
]

fn is_month(word: Str) -> Bool {
  word.size >= 3 and months.any(month => month.starts_with(word))
}

// A row that has a price, with its number in the spreadsheet.
pub data FilledRow {
  number: Int,
  store: Slug,
  product: Slug,
  date: Date,
  price: Price,
  size: PackageSize,
  unit: Unit,
}

pub data BadRow { row: Int, field: Text, message: Text }

pub fn BadRow.new(row: Int, refusal: error.Error) -> BadRow {
  BadRow { row, field: error.field_of(refusal), message: refusal.public_message() }
}

pub const max_bad_rows = 100

// `bad` has the rows with a cell that can't be read. Rows after the last that it has room for are
// left out of both lists.
pub data Sheet { filled: List<FilledRow> = [], bad: List<BadRow> = [], blank: Int = 0 }

// Fails with 400 if the file as a whole can't be read.
pub fn read(file: [u8]) -> Sheet {
  text = file.utf8() else fail error.bad_request("the file isn't in UTF-8")
  spaces = csv.Leniency { trim_around_quotes: true }
  read_rows(csv.repair(text, ',', spaces)) catch csv.ParseError(fault) { fail fault.error() }
}

fn read_rows(text: Str) -> Sheet {
  var reader = csv.reader(text, ',')
  if not reader.next() { fail error.bad_request("the file has no header") }
  (columns, width) = (Columns.find(reader.row), reader.row.size)

  var sheet = Sheet {}, previous = reader.row_number
  while reader.next() {
    (number, cells) = (reader.row_number, reader.row)
    sheet.blank += number - previous - 1  // The reader passes over empty lines.
    previous = number

    // Otherwise a price of 22,50 in the last column would be read as 22.
    if cells.size > width {
      reason =
        error.any_text("row {number} has more cells than the header. Is there a comma in a number?")
      fail error.bad_request(reason)
    }

    if cell(cells, columns.price).is_empty() {
      sheet.blank += 1
    } else if sheet.bad.size < max_bad_rows {
      row = columns.read_row(number, cells) catch refusal {
        sheet.bad.push(BadRow(number, refusal))
        continue
      }

      sheet.filled.push(row)
    }
  }

  sheet
}

// Where each value is in a row.
data Columns { store: Size, product: Size, date: Size, price: Size, size: Size, unit: Size }

fn Columns.find(header: [Text]) -> Columns {
  Columns {
    store: column(header, "store"),
    product: column(header, "product"),
    date: column(header, "date"),
    price: column(header, "price"),
    size: column(header, "size"),
    unit: column(header, "unit"),
  }
}

fn column(header: [Text], name: Literal) -> Size {
  at = header.find_where(one => unicode.trim(one) == name)
    else fail error.bad_request(error.any_text("the header has no {name} column"))
  if header[at + 1..].any(one => unicode.trim(one) == name) {
    fail error.bad_request(error.any_text("the header has more than one {name} column"))
  }

  at
}

// Some spreadsheets leave off the empty cells at the end of a row.
fn cell(cells: [Text], at: Size) -> Str {
  if at < cells.size { unicode.trim(cells[at]) } else { "" }
}

fn Columns.read_row(self, number: Int, cells: [Text]) -> FilledRow {
  FilledRow {
    number,
    store: read_id("store", cell(cells, @store)),
    product: read_id("product", cell(cells, @product)),
    date: error.check_field(
      "date",
      read_date(cell(cells, @date)),
      "must be a date, as in 2027-01-05 or 5/1/2027",
    ),
    price: error.check_field(
      "price",
      read_price(cell(cells, @price)),
      "must be 0.01 to 100000, with no comma and at most two decimals",
    ),
    size: error.check_field(
      "size",
      read_size(cell(cells, @size)),
      "must be 0.001 to 1000000, with no comma and at most three decimals",
    ),
    unit: error.check_field(
      "unit",
      Unit.from_name(cell(cells, @unit)),
      "must be g, kg, ml, l or piece",
    ),
  }
}

fn read_id(field: Str, text: Str) -> Slug {
  id = Slug.of(text.trim_prefix("'"))
  error.check_field(field, id, "must be 1 to 64 lower-case letters, digits and hyphens")
}

fn read_date(text: Str) -> Date? {
  [day, month, year] = text.split('/').list() else return Date.read(text)
  Date.read("{year}-{month.pad_start(2, '0')}-{day.pad_start(2, '0')}")
}

fn read_price(text: Str) -> Price? {
  Price.of(try Pesos.read(unicode.trim(text.trim_prefix("$"))))
}

fn read_size(text: Str) -> PackageSize? { PackageSize.of(try Quantity.read(text)) }
