// Sending back a price sheet, whose new rows are all posted in one change.
import error
import json { Json }
import time { Date }
import server/http { Request, Response }
import server/saved_state { Tx }
import server/verbs { Verbs }
import ./access { Contributor }
import ./calendar { Week }
import ./names { Slug }
import ./prices { PriceForm }
import ./quotes { Quote }
import ./sheet_format { BadRow, FilledRow, max_bad_rows, Sheet }
import ./sightings
import ./state { database, Entry, max_weekly_prices, State, week_is_full }

pub fn add_routes(edit router: http.Router<Text>) {
  router.with(http.Options { max_body: 4 << 20 }, group => {
    group.write("POST /cities/:city/weeks/:week/sheet", upload)
  })
}

data Receipt is Json {
  posted: Int,
  repeated: Int,
  blank: Int,
  not_counted: List<Int>,
  suspicious: List<Int>,
}

data BadRowsReply is Json { error: Text, message: Text, rows: List<BadRow> }

fn upload(by: Contributor, request: Request, city: Slug, week: Week, file: http.Body) -> Response {
  // Other writers wait for a change, so the file is read before it.
  reading = request.compute(() => read(file.bytes))
  database.write(request, by.caller, (state, tx) => {
    access.permit(tx, :contributor)
    _ = error.found(state.cities.get(city))
    state.check_is_open(city, week)
    sheet = reading.sheet()
    (entries, bad) = checked_rows(state, sheet, city, week, tx.user_id, tx.now)
    if not bad.is_empty() {
      message = "some rows can't be posted, so none was"
      return http.json(400, json.encode(BadRowsReply { error: "bad_rows", message, rows: bad }))
    }

    posted = post_new(edit state, edit tx, city, week, entries)
    standings = standings_of(state, city, week, entries)
    http.json_of(200, Receipt {
      posted,
      repeated: entries.size - posted,
      blank: sheet.blank,
      not_counted: rows_that_are(:not_counted, sheet, standings),
      suspicious: rows_that_are(:suspicious, sheet, standings),
    })
  })
}

// A file's refusal is held back, since there's no use in mending a sheet whose week is closed.
type Reading = readable(Frozen<Sheet>) | unreadable(error.Error)

fn read(file: [u8]) -> Reading {
  :readable(Frozen.of(sheet_format.read(file) catch refusal { return :unreadable(refusal) }))
}

fn Reading.sheet(self) -> Frozen<Sheet> {
  match self {
    :readable(sheet) => sheet
    :unreadable(refusal) => fail refusal
  }
}

// Returns the sheet's first bad rows, in order. If there are none, it has an entry for each filled
// row.
fn checked_rows(
  state: State,
  sheet: Sheet,
  city: Slug,
  week: Week,
  sender: Str,
  now: Moment,
) -> (List<Entry>, List<BadRow>) {
  claim if result.1.is_empty() {
    sheet.bad.is_empty() and result.0.size == sheet.filled.size and every at, entry in result.0 {
      is_posting(entry, sheet.filled[at], city, sender) and entry.date.monday() == week
    }
  }

  var entries = List<Entry>(), bad = List<BadRow>()
  for row in sheet.filled {
    if bad.size == max_bad_rows { break }
    entry = entry_for(state, row, city, week, sender, now) catch refusal {
      bad.push(BadRow(row.number, refusal))
      continue
    }

    entries.push(entry)
  }

  bad.extend(sheet.bad)
  bad.sort_by(one => one.row)
  bad.truncate(max_bad_rows)
  (entries, bad)
}

fn entry_for(
  state: State,
  row: FilledRow,
  city: Slug,
  week: Week,
  sender: Str,
  now: Moment,
) -> Entry {
  claim if succeeds {
    is_posting(result, row, city, sender) and result.date.monday() == week
  }

  FilledRow { store, product, date, price, size, unit, .. } = row
  form = PriceForm { city, store, product, date, price, size, unit }
  entry = prices.checked_entry(state, form, sender, now)
  if entry.date.monday() != week {
    fail error.with_field(error.bad_request("the date isn't in that week"), "date")
  }

  entry
}

// Whether an entry has just what the row says, from 1900 on, as the sender's, with no verdict.
spec fn is_posting(entry: Entry, row: FilledRow, city: Str, sender: Str) -> Bool {
  (entry.city, entry.store, entry.product, entry.date) == (city, row.store, row.product, row.date)
    and entry.quote.price == row.price
    and entry.quote.size.units == row.size.units * if row.unit is :kg | :l { 1000 } else { 1 }
    and entry.date.year >= 1900
    and entry.contributor == sender
    and entry.review is none
}

// Posts the entries that repeat no earlier price, in order, and returns how many there were.
fn post_new(edit state: State, edit tx: Tx, city: Str, week: Week, entries: [Entry]) -> Int {
  proved require every entry in entries { entry.city == city and entry.date.monday() == week }
  claim if fails { identical(state, old state) }

  // No row is lost, and the count is of the prices that were added.
  claim if succeeds {
    every entry in entries { is_saved(state, entry) }
  }

  claim if succeeds {
    state.entries.entries().size == (old state).entries.entries().size + result
  }

  // Every earlier price and verdict stays, and so does everything else.
  claim identical(state, State { ..old state, entries: state.entries })
  claim every id: Text {
    (old state).entries.row(id) is none or state.entries.row(id) == (old state).entries.row(id)
  }

  // Only the sheet's rows are added, and none of those is the same as any other price. So a
  // rejected price isn't brought back, and nor is one that has been corrected.
  claim every id: Text {
    if (old state).entries.row(id) is none and state.entries.row(id) is some(added) {
      entries.has(added) and every other_id: Text {
        if state.entries.row(other_id) is some(other) and are_same(added, other) { other_id == id }
      }
    }
  }

  // Sending a saved sheet again changes nothing.
  claim if every entry in entries { is_saved(old state, entry) } { identical(state, old state) }

  fresh = without_repeats(entries, latest_ids(state, city, week))

  // `State.rules` would say the same, but a large sheet would run out of memory before it could.
  if state.entries.count_by(it => it.counted, (city, week)) + fresh.size > max_weekly_prices {
    fail error.conflict(error.any_text("{week_is_full}"))
  }

  prove every entry in fresh { not is_saved(state, entry) }
  prove every entry in entries {
    is_saved(state, entry) or any one in fresh { are_same(one, entry) }
  }

  ids = insert_all(edit state, edit tx, fresh)
  ids.size
}

// Returns their ids, which are in the same order.
fn insert_all(edit state: State, edit tx: Tx, entries: [Entry]) -> List<Text> {
  claim result.size == entries.size
  claim every at, id in result {
    (old state).entries.row(id) is none and state.entries.row(id) == some(entries[at])
  }

  claim every id: Text {
    result.has(id) or state.entries.row(id) == (old state).entries.row(id)
  }

  var ids = List<Text>()
  for at, entry in entries {
    invariant ids.size == at
    invariant every done, id in ids {
      (old state).entries.row(id) is none and state.entries.row(id) == some(entries[done])
    }

    invariant every id: Text {
      ids.has(id) or state.entries.row(id) == (old state).entries.row(id)
    }

    id = tx.new_id()
    state.entries.insert(id, entry)
    ids.push(id)
  }

  ids
}

spec fn are_same(one: Entry, other: Entry) -> Bool {
  (one.city, one.store, one.product, one.date)
      == (other.city, other.store, other.product, other.date)
    and one.quote == other.quote
}

spec fn is_saved(state: State, entry: Entry) -> Bool {
  any id: Text {
    state.entries.row(id) is some(saved) and are_same(saved, entry)
  }
}

// What a price has in common with a repeat of it, in the same city.
type PriceKey = (Text, Text, Date, Quote)

fn price_key(entry: Entry) -> PriceKey { (entry.store, entry.product, entry.date, entry.quote) }

// Returns the id under which each of a week's prices was last posted, even if it's rejected.
fn latest_ids(state: State, city: Str, week: Week) -> Map<PriceKey, Text> {
  claim every key, id in result {
    state.entries.row(id) is some(entry) and entry.city == city and price_key(entry) == key
  }

  claim every id: Text {
    if state.entries.row(id) is some(entry) and entry.city == city and entry.date.monday() == week {
      result.has(price_key(entry))
    }
  }

  posted = state.entries.all_with_key(it => it.week, (city, week)).to_list()
  prove every id: Text {
    if state.entries.row(id) is some(entry) and entry.city == city and entry.date.monday() == week {
      posted.has((id, entry))
    }
  }

  var ids = Map<PriceKey, Text>()
  for at, (id, entry) in posted {
    invariant every (_, earlier) in posted[..at] { ids.has(price_key(earlier)) }

    ids[price_key(entry)] = id
  }

  ids
}

fn without_repeats(entries: [Entry], saved: Map<PriceKey, Text>) -> List<Entry> {
  claim every entry in result { entries.has(entry) and not saved.has(price_key(entry)) }
  claim every entry in entries {
    saved.has(price_key(entry)) or any kept in result { price_key(kept) == price_key(entry) }
  }

  claim every later in 0..result.size {
    every earlier in 0..later { price_key(result[earlier]) != price_key(result[later]) }
  }

  var fresh = List<Entry>(), seen = Set<PriceKey>()
  for entry in entries {
    invariant every key: PriceKey {
      seen.has(key) == any kept in fresh { price_key(kept) == key }
    }

    key = price_key(entry)
    if saved.has(key) or seen.has(key) { continue }
    seen.add(key)
    fresh.push(entry)
  }

  fresh
}

type Standing = counted | suspicious | not_counted

// Returns what has become of the latest saved price that each entry is the same as.
fn standings_of(state: State, city: Str, week: Week, entries: [Entry]) -> List<Standing> {
  ids = latest_ids(state, city, week)
  var counting = Map<Text, Standing>()
  for one in sightings.in_week(state, city, week) {
    counting[one.id] = if one.suspicion() is none { :counted } else { :suspicious }
  }

  entries.map(entry => {
    id = ids.get(price_key(entry)) else panic("each row has been posted, or repeats a price")
    counting.get(id) else :not_counted
  })
}

fn rows_that_are(wanted: Standing, sheet: Sheet, standings: [Standing]) -> List<Int> {
  var numbers = List<Int>()
  for at, row in sheet.filled {
    if standings[at] == wanted { numbers.push(row.number) }
  }

  numbers
}
