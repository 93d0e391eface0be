// The stored data, and the rules that every change to it follows.
import error
import time { Date }
import server/saved_state { Tx }
import server/store
import ./access { has_role }
import ./chain { Baseline, Chain, Figure, Weight, WholePercent }
import ./names { Name, Slug }
import ./quotes { Measure, Quote }

pub type MinMatches = Int where it >= 1

pub const default_min_coverage = 75

// A week gets no figure if it has fewer than `min_matches` matched prices, or if they cover less
// than `min_coverage` percent of the basket.
pub data City {
  name: Name,
  min_matches: MinMatches,
  min_coverage: WholePercent = default_min_coverage,
}

// One branch of a shop, or one stall in a market.
pub data Store { name: Name }

// One line of one brand, which stays the same product when its package changes size.
pub data Product { name: Name, category: Slug, measure: Measure }

pub fn Product.is_comparable_with(self, other: Product) -> Bool {
  @category == other.category and @measure == other.measure
}

// `restart` says that a price is right but can't be compared with the shelf's earlier ones, as when
// those were mistyped or the product's recipe has changed. `unlisted` accepts a price but says that
// it's no shrink, as at the end of a bonus pack.
pub type Verdict = accept | reject | restart | unlisted
pub data Review { verdict: Verdict, editor: Text, at: Moment }

// A shelf price, as a contributor posted it.
pub data Entry {
  city: Slug,
  store: Slug,
  product: Slug,
  date: Date,
  quote: Quote,
  contributor: Text,
  posted_at: Moment,
  review: Review? = none,
}

pub fn Entry.city_week(self) -> (Text, Date) { (@city, @date.monday()) }

// Both are by city and Monday. `counted` leaves out the rejected prices.
pub data EntryIndexes { week: store.Index<(Text, Date)>, counted: store.Index<(Text, Date)> }

pub EntryIndexes is store.Indexes<Text, Entry> {
  fn add_keys(edit self, _id: Text, entry: Entry) {
    @week.add(entry.city_week())
    if entry.review?.verdict != some(:reject) { @counted.add(entry.city_week()) }
  }
}

// An earlier date is most likely mistyped, and its week would hold up all of the later ones.
pub const earliest_year = 1900

pub const max_weekly_prices = 10_000
pub const week_is_full: Literal = "That city already has 10,000 prices for that week."

// A package got smaller in the week of `since`, but cost no more per unit than the `larger` one
// had.
pub data Watch { larger: Quote, since: Date }

// What closed weeks have shown of one product in one store. `latest` is newer than the baseline if
// it's from a week that got no figure. `last_match` is the week of the latest figure in which it
// had a match. Both weeks are none if they're from before those were recorded.
pub data Shelf {
  baseline: Baseline,
  latest: Quote,
  watch: Watch? = none,
  baseline_week: Date? = none,
  last_match: Date? = none,
} where not (watch is some(kept) and kept.larger.size <= latest.size)

// How much of the basket a week's matches covered, and how much they had to.
pub data Coverage { percent: WholePercent, minimum: WholePercent }

// `coverage` is none for a week that was published before that was measured.
pub data ClosedWeek {
  matched: Size,
  min_matches: MinMatches,
  figure: Figure?,
  coverage: Coverage? = none,
}
  where (figure is not none)
    == (matched >= min_matches and not (coverage is some(known) and known.percent < known.minimum))

// `date` is when the smaller package was seen at the price in `after`.
pub data Shrink { date: Date, before: Quote, after: Quote }

pub type ClosedWeeks = store.Table<(Text, Date), ClosedWeek>
pub type ShelfKey = (Text, Text, Text)  // city, store and product
pub type ShelfTable = store.Table<ShelfKey, Shelf>
pub type ShrinkKey = (Text, Date, Text, Text)  // city, Monday, store and product
pub type ShrinkTable = store.Table<ShrinkKey, Shrink>

pub type State {
  pub cities: store.Table<Text, City> = store.Table(),
  pub weights: store.Table<Text, Weight> = store.Table(),        // by category
  pub stores: store.Table<(Text, Text), Store> = store.Table(),  // by city and id
  pub products: store.Table<Text, Product> = store.Table(),
  // By id, which is the order that they were posted in.
  pub entries: store.Table<Text, Entry, store.InMemory, EntryIndexes> = store.Table(),
  pub closed_weeks: store.Table<(Text, Date), ClosedWeek> = store.Table(),  // by city and Monday
  pub chains: store.Table<Text, Chain> = store.Table(),                     // by city
  pub shelves: ShelfTable = store.Table(),
  pub shrinks: ShrinkTable = store.Table(),
}

pub State is store.Tables

pub fn State.product(self, id: Str) -> Product {
  @products.get(id) else panic("a product that has a price is never removed")
}

pub fn State.last_closed_week(self, city: Str) -> Date? {
  (try @closed_weeks.all().under(city).reversed().limit(1).keys().first()).1
}

pub fn State.last_figure_week(self, city: Str) -> Date? {
  for row in @closed_weeks.all().under(city).reversed() {
    if row.read(closed => closed.figure is not none) { return row.key().1 }
  }

  none
}

// Closing a week also closes those before it.
pub fn State.is_open(self, city: Str, week: Date) -> Bool {
  claim result == every other: Date { other < week or @closed_weeks.row((city, other)) is none }

  last = @last_closed_week(city) else return true
  week > last
}

pub fn State.check_is_open(self, city: Str, week: Date) {
  if not @is_open(city, week) {
    fail error.conflict("that week is closed", code: "week_closed")
  }
}

fn State.has_closed_a_week(self, before: State, city: Str) -> Bool {
  @closed_weeks.count_under(city) > before.closed_weeks.count_under(city)
}

pub const database = saved_state.Database<State>.new()

pub State is saved_state.Stored {
  keeps_members = true

  // This runs after every change, whichever route made it. If a rule is broken, nothing is saved.
  //
  // Most rules end in two steps. `keeps_rule` tests the rule on each write, and gives a `kept_`
  // value. The `proved require` on that never runs, but has the prover show that no route can break
  // the rule. That only works in this function itself, so the groups can't be functions of their
  // own.
  fn rules(before: State, after: State, edit tx: Tx) {
    // A new table won't compile until it's listed here.
    State { cities, weights, stores, products, entries, closed_weeks, chains, shelves, shrinks } =
      after
    (is_contributor, is_editor) = (has_role(tx, :contributor), has_role(tx, :editor))

    // -- The catalog: who may change the cities, the basket, the stores and the products.

    cities_by_editors = cities.all_changes(before.cities, (_, _, _) => is_editor)
    kept_cities_by_editors = tx.keeps_rule("only an editor changes a city", cities_by_editors)
    proved require kept_cities_by_editors

    weights_by_editors = weights.all_changes(before.weights, (_, _, _) => is_editor)
    kept_weights_by_editors = tx.keeps_rule("only an editor changes the basket", weights_by_editors)
    proved require kept_weights_by_editors

    stores_kept = stores.all_changes(before.stores, (_, was, now) => match (was, now) {
      (none, _) => is_contributor
      (some(earlier), some(later)) => is_editor or earlier == later
      (some(_), none) => false
    })

    kept_stores =
      tx.keeps_rule("a contributor adds a store, and only an editor renames it", stores_kept)
    proved require kept_stores

    products_kept = products.all_changes(before.products, (_, was, now) => match (was, now) {
      (none, _) => is_contributor
      (some(earlier), some(later)) =>
        earlier.is_comparable_with(later) and (is_editor or earlier == later)
      (some(_), none) => false
    })

    kept_products =
      tx.keeps_rule("a contributor adds a product, and an editor only renames it", products_kept)
    proved require kept_products

    // -- Prices: which may be posted or reviewed, and by whom.

    entries_kept = entries.all_changes(before.entries, (_, was, now) => match (was, now) {
      (none, some(posted)) =>
        is_contributor and posted.contributor == tx.user_id and posted.review is none
      (some(earlier), some(later)) => is_editor
        and later == Entry { ..earlier, review: later.review }
      (_, none) => false
    })

    kept_entries = tx.keeps_rule(
      "a contributor posts a price as themselves, and an editor only reviews it",
      entries_kept,
    )
    proved require kept_entries

    // Earlier versions took older dates, and an editor has to be able to reject those.
    dates_allowed = entries.all_changes(before.entries, (_, was, now) => {
      was is not none or (now is some(posted) and posted.date.year >= earliest_year)
    })

    kept_dates = tx.keeps_rule("no new price is dated before 1900", dates_allowed)
    proved require kept_dates

    in_open_weeks = entries.all_changes(
      before.entries,
      (_, _, now) => now is some(entry) and before.is_open(entry.city, entry.date.monday()),
    )

    kept_in_open_weeks = tx.keeps_rule("a closed week's prices never change", in_open_weeks)
    proved require kept_in_open_weeks

    // Closing a week works through all of its prices in one change, which other writers wait for,
    // and this limit keeps that wait short. An ordinary request can reach it, so it isn't proved,
    // and has a message that's sent with a 409.
    within_limit = entries.all_changes(before.entries, (_, _, now) => {
      now is some(entry)
        and entries.count_by(it => it.counted, entry.city_week()) <= max_weekly_prices
    })

    tx.guard_rule(
      "a city has at most 10,000 prices a week that aren't rejected",
      within_limit,
      message: week_is_full,
    )

    // -- Weeks: when one may close, and that it then stays as it is.

    weeks_are_final = closed_weeks.all_old_rows(before.closed_weeks, _ => false)
    kept_weeks_are_final = tx.keeps_rule("a closed week never changes", weeks_are_final)
    proved require kept_weeks_are_final

    weeks_in_order = closed_weeks.all_changes(before.closed_weeks, ((city, week), _, now) => {
      is_editor
        and before.is_open(city, week)
        and now?.min_matches == cities.get(city)?.min_matches
        and now?.coverage?.minimum == cities.get(city)?.min_coverage
    })

    kept_weeks_in_order =
      tx.keeps_rule("an editor closes weeks in order, by the city's minimums", weeks_in_order)
    proved require kept_weeks_in_order

    // Closing a week closes all of those before it, so an empty one would do only harm.
    weeks_have_prices = closed_weeks.all_changes(before.closed_weeks, (city_week, _, _) => {
      entries.count_by(it => it.counted, city_week) > 0
    })

    kept_weeks_have_prices =
      tx.keeps_rule("a week is published only with a price that isn't rejected", weeks_have_prices)
    proved require kept_weeks_have_prices

    // -- What changes only as a week closes.

    chains_by_closing =
      chains.all_changes(before.chains, (city, _, _) => after.has_closed_a_week(before, city))
    kept_chains_by_closing =
      tx.keeps_rule("only closing a week moves a city's chain", chains_by_closing)
    proved require kept_chains_by_closing

    shelves_by_closing =
      shelves.all_changes(before.shelves, (key, _, _) => after.has_closed_a_week(before, key.0))
    kept_shelves_by_closing =
      tx.keeps_rule("only closing a week changes a city's shelves", shelves_by_closing)
    proved require kept_shelves_by_closing

    shrinks_by_closing = shrinks.all_changes(before.shrinks, ((city, week, _, _), _, _) => {
      closed_weeks.has((city, week)) and not before.closed_weeks.has((city, week))
    })

    kept_shrinks_by_closing =
      tx.keeps_rule("a week's shrinks are listed as it closes, and stay", shrinks_by_closing)
    proved require kept_shrinks_by_closing
  }
}
