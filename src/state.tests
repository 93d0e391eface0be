// These tests break each rule in `State.rules` on purpose. The routes never do, so nothing else
// would notice if a rule were weakened or removed.
import ./access { Role }

const centro = Store { name: "Centro" }
const milk = Product { name: "Leche", category: "dairy", measure: :ml }

fn day(text: Str) -> Date { Date.read(text) else panic("that's a date") }

fn entry(date: Str) -> Entry {
  Entry {
    city: "puebla",
    store: "centro",
    product: "milk",
    date: day(date),
    quote: Quote { price: 25, size: 1000 },
    contributor: "ana",
    posted_at: Moment.epoch(),
  }
}

// León has no closed week.
fn in_leon(date: Str) -> Entry { Entry { ..entry(date), city: "leon" } }

const accepted = Review { verdict: :accept, editor: "ana", at: Moment.epoch() }
const uncovered = Coverage { percent: 0, minimum: 75 }
const thin_week = ClosedWeek { matched: 0, min_matches: 5, figure: none, coverage: uncovered }

fn sample_state() -> State {
  var state = State {}
  state.cities.put("puebla", City { name: "Puebla", min_matches: 5 })
  state.closed_weeks.put(("puebla", day("2027-01-04")), thin_week)
  state.stores.put(("puebla", "centro"), centro)
  state.products.put("milk", milk)
  state.entries.put("open", entry("2027-01-12"))
  state.entries.put("closed", entry("2027-01-05"))
  state.entries.put("earlier", entry("2026-12-29"))
  state.entries.put("ancient", in_leon("0026-11-02"))
  state
}

// Returns whether the rules let Ana make this edit, if she has this role.
fn is_allowed(role: Role, make_edit: fn(edit State)) -> Bool {
  before = sample_state()
  var after = copy before, tx = saved_state.fake_tx("ana", Moment.epoch(), role: role.rank)
  make_edit(edit after)
  saved_state.run_rules(before, after, edit tx)
  tx.broken_rule is none
}

test "only an editor changes a city" {
  role = each(Role.all)
  city = City { name: "Puebla", min_matches: 1 }
  expect is_allowed(role, state => state.cities.put("puebla", city)) == (role is :editor)
}

test "only an editor changes the basket" {
  role = each(Role.all)
  expect is_allowed(role, state => state.weights.put("dairy", 1)) == (role is :editor)
}

test "a contributor adds a store, and only an editor renames it" {
  role = each(Role.all)
  key: (Text, Text) = ("puebla", "centro")
  expect is_allowed(role, state => state.stores.put(("puebla", "new"), centro))
    == (role is not :reader)
  expect is_allowed(role, state => state.stores.put(key, Store { name: "x" })) == (role is :editor)
  expect not is_allowed(role, state => state.stores.remove(key))
}

test "a contributor adds a product, and an editor only renames it" {
  role = each(Role.all)
  expect is_allowed(role, state => state.products.put("new", milk)) == (role is not :reader)
  expect is_allowed(role, state => state.products.put("milk", Product { ..milk, name: "x" }))
    == (role is :editor)
  expect not is_allowed(role, state => state.products.put("milk", Product { ..milk, measure: :g }))
  expect not is_allowed(role, state => state.products.put("milk", Product {
    ..milk,
    category: "x",
  }))

  expect not is_allowed(role, state => state.products.remove("milk"))
}

test "a contributor posts a price as themselves, and an editor only reviews it" {
  role = each(Role.all)
  own = entry("2027-01-12")
  (forged, altered) = (Entry { ..own, contributor: "beto" }, Entry { ..own, store: "norte" })
  expect is_allowed(role, state => state.entries.put("new", own)) == (role is not :reader)
  expect not is_allowed(role, state => state.entries.put("new", forged))
  expect not is_allowed(role, state => state.entries.put("open", altered))
  expect not is_allowed(role, state => state.entries.remove("open"))

  reviewed = Entry { ..own, review: accepted }
  expect is_allowed(role, state => state.entries.put("open", reviewed)) == (role is :editor)
  expect not is_allowed(role, state => state.entries.put("new", reviewed))
}

test "no new price is dated before 1900, but a saved one can be reviewed" {
  expect is_allowed(:editor, state => state.entries.put("new", in_leon("1900-01-01")))
  expect not is_allowed(:editor, state => state.entries.put("new", in_leon("1899-12-31")))

  rejected = Entry { ..in_leon("0026-11-02"), review: Review { ..accepted, verdict: :reject } }
  expect is_allowed(:editor, state => state.entries.put("ancient", rejected))
}

test "a closed week's prices never change" {
  expect is_allowed(:editor, state => state.entries.put("new", entry("2027-01-11")))
  for date in ["2027-01-10", "2026-06-01"] {
    expect not is_allowed(:editor, state => state.entries.put("new", entry(date)))
  }

  reviewed = Entry { ..entry("2027-01-05"), review: accepted }
  expect not is_allowed(:editor, state => state.entries.put("closed", reviewed))
}

fn close(edit state: State, week: Str, take closed: ClosedWeek = thin_week) {
  state.closed_weeks.put(("puebla", day(week)), closed)
}

test "a closed week never changes" {
  altered = ClosedWeek { ..thin_week, matched: 1 }
  expect not is_allowed(:editor, state => close(edit state, "2027-01-04", altered))
  expect not is_allowed(:editor, state => state.closed_weeks.remove(("puebla", day("2027-01-04"))))
}

test "an editor closes weeks in order, by the city's minimums" {
  role = each(Role.all)
  lax = ClosedWeek { ..thin_week, min_matches: 4 }
  expect is_allowed(role, state => close(edit state, "2027-01-11")) == (role is :editor)
  expect not is_allowed(role, state => close(edit state, "2026-12-28"))
  expect not is_allowed(role, state => close(edit state, "2027-01-11", lax))
  for coverage in [none, some(Coverage { ..uncovered, minimum: 74 })] {
    other = ClosedWeek { ..thin_week, coverage }
    expect not is_allowed(role, state => close(edit state, "2027-01-11", other))
  }
}

test "a week is published only with a price that isn't rejected" {
  rejected = Entry { ..entry("2027-01-12"), review: Review { ..accepted, verdict: :reject } }
  expect not is_allowed(:editor, state => close(edit state, "2027-01-18"))
  expect not is_allowed(:editor, state => {
    state.entries.put("open", rejected)
    close(edit state, "2027-01-11")
  })
}

test "only closing a week moves a city's chain and shelves" {
  city = each("puebla", "leon")
  quote = Quote { price: 1, size: 1 }
  shelf = Shelf { baseline: Baseline { quote, level: 1 }, latest: quote }
  expect is_allowed(:editor, state => {
    close(edit state, "2027-01-11")
    state.chains.put(city, Chain.new())
  }) == (city == "puebla")

  expect not is_allowed(:editor, state => state.chains.put(city, Chain.new()))
  expect not is_allowed(:editor, state => state.shelves.put((city, "centro", "milk"), shelf))
}

test "a week's shrinks are listed as it closes, and stay" {
  week = each("2027-01-04", "2027-01-11", "2027-01-18")
  (before, after) = (Quote { price: 1, size: 2 }, Quote { price: 1, size: 1 })
  expect is_allowed(:editor, state => {
    close(edit state, "2027-01-11")
    state.shrinks.put(("puebla", day(week), "centro", "milk"), Shrink {
      date: day(week),
      before,
      after,
    })
  }) == (week == "2027-01-11")
}

test "a city has at most 10,000 prices a week that aren't rejected" {
  // The sample has one already.
  posted = entry("2027-01-13")
  rejected = Entry { ..entry("2027-01-12"), review: Review { ..accepted, verdict: :reject } }
  (added, rejects_one, fits) =
    each((9_999, false, true), (10_000, false, false), (10_000, true, true))
  expect is_allowed(:editor, state => {
    for number in 0..added { state.entries.put("{number}", posted) }
    if rejects_one { state.entries.put("open", rejected) }
  }) == fits
}
