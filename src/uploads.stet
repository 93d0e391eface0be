// Sending back a price sheet, whose new rows are all posted in one change.
import error
import json { Json }
import time { Date }
import server/http { Request, Response }
import server/saved_state { Tx }
import server/verbs { Verbs }
import ./access { Contributor }
import ./calendar { Week }
import ./names { Slug }
import ./prices { PriceForm }
import ./quotes { Quote }
import ./sheet_format { BadRow, max_bad_rows, Sheet }
import ./shelves
import ./state { database, Entry, max_weekly_prices, State, week_is_full }

pub fn add_routes(edit router: http.Router<Text>) {
  router.with(http.Options { max_body: 4 << 20 }, group => {
    group.write("POST /cities/:city/weeks/:week/sheet", upload)
  })
}

data Receipt is Json {
  posted: Int,
  repeated: Int,
  blank: Int,
  not_counted: List<Int>,
  suspicious: List<Int>,
}

data BadRowsReply is Json { error: Text, message: Text, rows: List<BadRow> }

fn upload(by: Contributor, request: Request, city: Slug, week: Week, file: http.Body) -> Response {
  // Other writers wait for a change, so the file is read before it.
  reading = request.compute(() => read(file.bytes, city))
  database.write(request, by.caller, (state, tx) => {
    access.permit(tx, :contributor)
    _ = error.found(state.cities.get(city))
    state.check_is_open(city, week)
    sheet = reading.sheet()
    (entries, bad) = checked_rows(state, sheet, week, tx.user_id, tx.now)
    if not bad.is_empty() {
      message = "some rows can't be posted, so none was"
      return http.json(400, json.encode(BadRowsReply { error: "bad_rows", message, rows: bad }))
    }

    posted = post_new(edit state, edit tx, city, week, entries)
    standings = standings_of(state, city, week, entries)
    http.json_of(200, Receipt {
      posted,
      repeated: entries.size - posted,
      blank: sheet.blank,
      not_counted: rows_that_are(:not_counted, sheet, standings),
      suspicious: rows_that_are(:suspicious, sheet, standings),
    })
  })
}

// A file's refusal is held back, since there's no use in mending a sheet whose week is closed.
type Reading = readable(Frozen<Sheet>) | unreadable(error.Error)

fn read(file: [u8], city: Slug) -> Reading {
  :readable(Frozen.of(sheet_format.read(file, city) catch refusal { return :unreadable(refusal) }))
}

fn Reading.sheet(self) -> Frozen<Sheet> {
  match self {
    :readable(sheet) => sheet
    :unreadable(refusal) => fail refusal
  }
}

// Returns the sheet's first bad rows, in order. If there are none, it has an entry for each filled
// row.
fn checked_rows(
  state: State,
  sheet: Sheet,
  week: Week,
  sender: Str,
  now: Moment,
) -> (List<Entry>, List<BadRow>) {
  var entries = List<Entry>(), bad = List<BadRow>()
  for row in sheet.filled {
    if bad.size == max_bad_rows { break }
    entry = entry_in_week(state, row.form, week, sender, now) catch refusal {
      bad.push(BadRow(row.number, refusal))
      continue
    }

    entries.push(entry)
  }

  bad.extend(sheet.bad)
  bad.sort_by(one => one.row)
  bad.truncate(max_bad_rows)
  (entries, bad)
}

fn entry_in_week(state: State, form: PriceForm, week: Week, sender: Str, now: Moment) -> Entry {
  entry = prices.checked_entry(state, form, sender, now)
  if entry.date.monday() != week {
    fail error.with_field(error.bad_request("the date isn't in that week"), "date")
  }

  entry
}

// Posts the entries that repeat no earlier price, in order, and returns how many there were.
fn post_new(edit state: State, edit tx: Tx, city: Str, week: Week, entries: [Entry]) -> Int {
  fresh = without_repeats(entries, latest_ids(state, city, week))

  // `State.rules` would say the same, but a large sheet would run out of memory before it could.
  if state.entries.count_by(it => it.counted, (city, week)) + fresh.size > max_weekly_prices {
    fail error.conflict(error.any_text("{week_is_full}"))
  }

  for entry in fresh { state.entries.insert(tx.new_id(), entry) }
  fresh.size
}

// What a price has in common with a repeat of it, in the same city.
type PriceKey = (Text, Text, Date, Quote)

fn price_key(entry: Entry) -> PriceKey { (entry.store, entry.product, entry.date, entry.quote) }

// Returns the id under which each of a week's prices was last posted, even if it's rejected.
fn latest_ids(state: State, city: Str, week: Week) -> Map<PriceKey, Text> {
  var ids = Map<PriceKey, Text>()
  for (id, entry) in state.entries.all_with_key(it => it.week, (city, week)).to_list() {
    ids[price_key(entry)] = id
  }

  ids
}

fn without_repeats(entries: [Entry], saved: Map<PriceKey, Text>) -> List<Entry> {
  var fresh = List<Entry>(), seen = Set<PriceKey>()
  for entry in entries {
    key = price_key(entry)
    if not saved.has(key) and not seen.has(key) { fresh.push(entry) }
    seen.add(key)
  }

  fresh
}

type Standing = counted | suspicious | not_counted

// Returns what has become of the latest saved price that each entry is the same as.
fn standings_of(state: State, city: Str, week: Week, entries: [Entry]) -> List<Standing> {
  ids = latest_ids(state, city, week)
  var counting = Map<Text, Standing>()
  for one in shelves.sightings(state, city, week) {
    counting[one.id] = if one.suspicion() is none { :counted } else { :suspicious }
  }

  entries.map(entry => {
    id = ids.get(price_key(entry)) else panic("each row has been posted, or repeats a price")
    counting.get(id) else :not_counted
  })
}

fn rows_that_are(wanted: Standing, sheet: Sheet, standings: [Standing]) -> List<Int> {
  var numbers = List<Int>()
  for at, row in sheet.filled {
    if standings[at] == wanted { numbers.push(row.number) }
  }

  numbers
}
