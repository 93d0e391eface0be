// The price sheet as a CSV file, which reporters fill in with a spreadsheet.
import csv
import ./quotes { Measure, Quote }

const byte_order_mark = "\u{feff}"

// A product that's still to be checked in a store.
pub data Unchecked { store: Text, product: Text, name: Text, last: Quote, unit: Measure }

pub fn write(rows: [Unchecked]) -> Text {
  var text = "{byte_order_mark}store,product,name,last_price,last_size,date,price,size,unit\r\n"
  var cells = csv.Writer.for_people(',')
  for row in rows {
    // The writer marks formulas. Its rules for ids would either miss 12 or mark leche-1, so those
    // go around it. An id never needs quotes.
    text.add("{id_cell(row.store)},{id_cell(row.product)},")
    (price, size) = (row.last.price.text(), row.last.size.text().without_trailing_zeros())
    cells.write_row([row.name, price, size, "", "", "", row.unit.name])
    text.add(cells.take_text())
  }

  text
}

fn id_cell(id: Str) -> Text {
  if id.starts_with("-") or looks_numeric(id) { "'{id}" } else { id }
}

const digits_and_hyphen = ascii_set("0123456789-")

// Returns whether a spreadsheet would take an id for a number, or for a date, which it keeps as
// one.
fn looks_numeric(id: Str) -> Bool {
  id.bytes.any(byte => byte.is_digit())
    and id.split_in(digits_and_hyphen).all(word => word is "" | "e" or is_month(word))
}

const months: List<Text> = [
  "enero", "febrero", "marzo", "abril", "mayo", "junio", "julio", "agosto", "septiembre", "octubre",
  "noviembre", "diciembre", "january", "february", "march", "april", "may", "june", "july",
  "august", "september", "october", "november", "december",
]

fn is_month(word: Str) -> Bool {
  word.size >= 3 and months.any(month => month.starts_with(word))
}
