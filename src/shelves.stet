// A shelf is one product in one store. It remembers what the next price there is compared with.
import time { Date }
import ./calendar { Week }
import ./chain { Baseline, BasketItem, Chain, Link, Minimums, Observation }
import ./quotes { Quote, Ratio, Suspicion }
import ./state { Entry, Shelf, ShelfKey, Shrink, State, Watch }

// The price that stands for a shelf in one week. `saved` is what closed weeks have shown of that
// shelf, and is none if the product is new in that store.
pub data Sighting { id: Text, entry: Entry, category: Text, saved: Shelf?, is_restarted: Bool }

// Returns the shelf that this price is compared with, unless it's new or an editor has restarted
// it.
pub fn Sighting.shelf(self) -> Shelf? {
  if @is_restarted { none } else { @saved }
}

pub fn shelf_key(entry: Entry) -> ShelfKey { (entry.city, entry.store, entry.product) }

// Whether a price is for this shelf and week, and hasn't been rejected.
pub spec fn counts_for(entry: Entry, shelf: ShelfKey, week: Week) -> Bool {
  (entry.city, entry.store, entry.product) == shelf
    and entry.date.monday() == week
    and entry.review?.verdict != some(:reject)
}

pub spec fn is_restarted(state: State, shelf: ShelfKey, week: Week) -> Bool {
  any id: Text {
    state.entries.row(id) is some(entry)
      and counts_for(entry, shelf, week)
      and entry.review?.verdict == some(:restart)
  }
}

// Whether `chosen` are the prices that stand for a city's week.
pub spec fn stand_for(chosen: [Sighting], state: State, city: Str, week: Week) -> Bool {
  are_on_different_shelves(chosen)
    and (every one in chosen { one.is_true_to(state, city, week) })
    and every id: Text {
      if state.entries.row(id) is some(entry)
          and counts_for(entry, (city, entry.store, entry.product), week) {
        any one in chosen {
          shelf_key(one.entry) == shelf_key(entry) and entry.date <= one.entry.date
        }
      }
    }
}

pub spec fn are_on_different_shelves(chosen: [Sighting]) -> Bool {
  every later in 0..chosen.size {
    every earlier in 0..later {
      shelf_key(chosen[earlier].entry) != shelf_key(chosen[later].entry)
    }
  }
}

// Whether it's a saved price of that week that isn't rejected, in its product's category, beside
// what's known of the same product in the same store.
pub spec fn Sighting.is_true_to(self, state: State, city: Str, week: Week) -> Bool {
  shelf: ShelfKey = (city, @entry.store, @entry.product)
  state.entries.row(@id) == some(@entry)
    and counts_for(@entry, shelf, week)
    and (state.products.row(@entry.product) is some(product) and product.category == @category)
    and @shelf() == if is_restarted(state, shelf, week) { none } else { state.shelves.row(shelf) }
    and @saved == state.shelves.row(shelf)
}

// Returns one price for each shelf, so that visiting a store often doesn't give it more weight.
// That's the one with the latest date, and of those, the last to be posted.
pub fn sightings(state: State, city: Str, week: Week) -> List<Sighting> {
  claim stand_for(result, state, city, week)

  counted = state.entries.all_with_key(it => it.counted, (city, week)).to_list()
  prove every (id, entry) in counted {
    state.entries.row(id) == some(entry)
      and counts_for(entry, (city, entry.store, entry.product), week)
  }

  prove every id: Text {
    if state.entries.row(id) is some(entry)
        and counts_for(entry, (city, entry.store, entry.product), week) {
      counted.has((id, entry))
    }
  }

  restarted = restarted_among(counted)
  prove every shelf: ShelfKey {
    if shelf.0 == city { restarted.has(shelf) == is_restarted(state, shelf, week) }
  }

  found = latest_among(counted).map((key, (id, entry)) => {
    category = state.product(entry.product).category
    Sighting {
      id,
      entry,
      category,
      saved: state.shelves.get(key),
      is_restarted: restarted.has(key),
    }
  })

  prove are_on_different_shelves(found)
  prove every one in found { one.is_true_to(state, city, week) }
  prove every (_, entry) in counted {
    any one in found {
      shelf_key(one.entry) == shelf_key(entry) and entry.date <= one.entry.date
    }
  }

  found
}

fn latest_among(prices: [(Text, Entry)]) -> Map<ShelfKey, (Text, Entry)> {
  claim every key, price in result { prices.has(price) and shelf_key(price.1) == key }
  claim every (_, entry) in prices {
    result.get(shelf_key(entry)) is some((_, chosen)) and entry.date <= chosen.date
  }

  var latest = Map<ShelfKey, (Text, Entry)>()
  for (id, entry) in prices {
    key = shelf_key(entry)
    if latest.get(key) is some((_, other)) and other.date > entry.date { continue }
    latest[key] = (id, entry)
  }

  latest
}

fn restarted_among(prices: [(Text, Entry)]) -> Set<ShelfKey> {
  claim every shelf: ShelfKey {
    result.has(shelf) == any (_, entry) in prices {
      shelf_key(entry) == shelf and entry.review?.verdict == some(:restart)
    }
  }

  var restarted = Set<ShelfKey>()
  for (_, entry) in prices {
    if entry.review?.verdict == some(:restart) { restarted.add(shelf_key(entry)) }
  }

  restarted
}

// Returns why an editor has to look at this price, if none has yet.
pub fn Sighting.suspicion(self) -> Suspicion? {
  if @entry.review is not none { return none }
  quotes.suspicion(try @shelf()?.latest, @entry.quote)
}

// Returns whether its match is with a price from before that week.
pub fn Sighting.is_back_since(self, week: Date) -> Bool {
  shelf = @shelf() else return false
  baseline_week = shelf.baseline_week else return true
  baseline_week < week
}

pub fn Sighting.is_unlisted(self) -> Bool { @entry.review?.verdict == some(:unlisted) }

pub fn Sighting.shrink(self) -> Shrink? {
  claim result
    == if @is_unlisted() {
      none
    } else if @shelf() is some(shelf) and quotes.is_quiet_shrink(shelf.latest, @entry.quote) {
      some(Shrink { date: @entry.date, before: shelf.latest, after: @entry.quote })
    } else if @watched_for() is some(larger) and @entry.quote.price >= larger.price {
      some(Shrink { date: @entry.date, before: larger, after: @entry.quote })
    } else {
      none
    }

  // However it's found, the package is smaller and costs more per unit.
  claim if result is some(found) { quotes.is_quiet_shrink(found.before, found.after) }

  if @is_unlisted() { return none }
  (date, latest, after) = (@entry.date, try @shelf()?.latest, @entry.quote)
  if quotes.has_quietly_shrunk(latest, after) { return Shrink { date, before: latest, after } }
  larger = try @running_watch()?.larger
  if after.price >= larger.price { Shrink { date, before: larger, after } } else { none }
}

const weeks_watched = 8

// Returns the shelf's watch, unless its time is up or this package is another size.
fn Sighting.running_watch(self) -> Watch? {
  shelf = try @shelf()
  watch = try shelf.watch
  is_in_time = time.days_between(watch.since, @entry.date.monday()) <= 7 * weeks_watched
  if is_in_time and @entry.quote.size == shelf.latest.size { watch } else { none }
}

// The larger package that this one replaced on offer, if that was at most eight weeks ago.
pub spec fn Sighting.watched_for(self) -> Quote? {
  opaque

  claim if result is some(larger) {
    @shelf() is some(shelf)
      and shelf.watch?.larger == some(larger)
      and shelf.latest.size == @entry.quote.size
  }

  some(Shelf { latest, watch: some(watch), .. }) = @shelf() else return none
  if @entry.quote.size != latest.size { return none }
  if time.days_between(watch.since, @entry.date.monday()) > 56 { none } else { watch.larger }
}

// Returns what's being watched for once the week has closed. A shrink is only listed once.
fn Sighting.watch_after(self) -> Watch? {
  if @is_unlisted() or @shrink() is not none { return none }
  latest = try @shelf()?.latest
  if @entry.quote.size < latest.size {
    return Watch { larger: latest, since: @entry.date.monday() }
  }

  @running_watch()
}

pub fn observations(week: [Sighting]) -> List<Observation> {
  claim result.size == week.size and every at, one in week {
    result[at].category == one.category
      and result[at].quote == one.entry.quote
      and result[at].baseline == one.shelf()?.baseline
  }

  week.map(one => {
    Observation { category: one.category, quote: one.entry.quote, baseline: one.shelf()?.baseline }
  })
}

// Returns the shelf as it is once the week has closed.
pub fn Sighting.shelf_after(self, link: Link) -> Shelf {
  claim result.latest == @entry.quote

  // A change in a week with no figure isn't lost: it counts when the shelf is next in one.
  claim if link.figure is none and @shelf() is some(shelf) {
    result == Shelf { ..shelf, latest: result.latest, watch: result.watch }
  }

  // Otherwise the next price is compared with this one, as of the level that it's part of.
  claim if link.figure is not none or @shelf() is none {
    result.baseline.quote == @entry.quote
      and result.baseline.level == link.chain.levels.of_category(@category)
      and result.baseline_week == some(@entry.date.monday())
  }

  // A first price is no match, and a restart doesn't undo one.
  claim if @shelf() is none { result.last_match == @saved?.last_match }
  claim if link.figure is not none and @shelf() is not none {
    result.last_match == some(@entry.date.monday())
  }

  // A watch begins just when a package gets smaller at no more per unit. It goes on unchanged until
  // the package is listed, its size changes, it's restarted or its eight weeks are over. An
  // unlisted price leaves none.
  claim result.watch
    == if @is_unlisted() {
      none
    } else if @shelf() is some(shelf) and @entry.quote.size < shelf.latest.size {
      if quotes.is_quiet_shrink(shelf.latest, @entry.quote) {
        none
      } else {
        some(Watch { larger: shelf.latest, since: @entry.date.monday() })
      }
    } else if @watched_for() is some(larger) and @entry.quote.price < larger.price {
      @shelf()?.watch
    } else {
      none
    }

  (quote, watch) = (@entry.quote, @watch_after())
  if link.figure is none and @shelf() is some(shelf) {
    return Shelf { ..shelf, latest: quote, watch }
  }

  (level, week) = (link.chain.levels.of_category(@category), @entry.date.monday())
  Shelf {
    baseline: Baseline { quote, level },
    latest: quote,
    watch,
    baseline_week: week,
    last_match: if @shelf() is none { @saved?.last_match } else { week },
  }
}

// An unlisted price counts just as an accepted one does, in its own week's figure and in all that
// later figures start from. Only its shelf's watch may differ.
pub proof fn unlisting_changes_no_figure(accepted: [Sighting], unlisted: [Sighting], link: Link) {
  require unlisted.size == accepted.size
  require every at, one in unlisted { one == accepted[at] or one.is_unlisting_of(accepted[at]) }
  claim observations(unlisted) == observations(accepted)
  claim every at, one in unlisted { one.suspicion() == accepted[at].suspicion() }
  claim every at, one in unlisted {
    Shelf { ..one.shelf_after(link), watch: none }
      == Shelf { ..accepted[at].shelf_after(link), watch: none }
  }
}

spec fn Sighting.is_unlisting_of(self, accepted: Sighting) -> Bool {
  @entry.review?.verdict == some(:unlisted)
    and accepted.entry.review?.verdict == some(:accept)
    and accepted == Sighting { ..self, entry: Entry { ..@entry, review: accepted.entry.review } }
}

// Suppose that some stores had always charged more, each shelf by its own factor. Then the week has
// the same figure, the same prices to review and the same shrinks. And it leaves the same chain,
// and shelves that differ by just those factors, so this holds for every later week too.
pub proof fn being_expensive_never_matters(
  last: Chain,
  basket: [BasketItem],
  minimums: Minimums,
  plain: [Sighting],
  dear: [Sighting],
  markups: [Ratio],
) {
  require not basket.is_empty(), dear.size == plain.size, markups.size == plain.size
  require every at, one in dear { one.is_marked_up(plain[at], markups[at]) }
  claim every at, one in dear {
    one.suspicion() == plain[at].suspicion()
      and (one.shrink() is none) == (plain[at].shrink() is none)
  }

  claim if last.link(basket, minimums, observations(plain)) returns link {
    if last.link(basket, minimums, observations(dear)) returns dear_link {
      identical(dear_link, link) and every at, one in dear {
        is_shelf_marked_up(one.shelf_after(dear_link), plain[at].shelf_after(link), markups[at])
      }
    }
  }

  prove every at in 0..dear.size { dear[at].compares_like(plain[at]) } by {
    markup_cancels(plain[at], dear[at], markups[at])
  }

  chain.only_changes_matter(last, basket, minimums, observations(plain), observations(dear))
}

pub spec fn Sighting.is_marked_up(self, plain: Sighting, markup: Ratio) -> Bool {
  @category == plain.category
    and @entry.date == plain.entry.date
    and @entry.review == plain.entry.review
    and @saved?.last_match == plain.saved?.last_match
    and quotes.is_marked_up(@entry.quote, plain.entry.quote, markup)
    and match (@shelf(), plain.shelf()) {
      (none, none) => true
      (some(dear), some(usual)) => is_shelf_marked_up(dear, usual, markup)
      else => false
    }
}

pub spec fn is_shelf_marked_up(dear: Shelf, plain: Shelf, markup: Ratio) -> Bool {
  dear.baseline.level == plain.baseline.level
    and (dear.baseline_week, dear.last_match) == (plain.baseline_week, plain.last_match)
    and quotes.is_marked_up(dear.baseline.quote, plain.baseline.quote, markup)
    and quotes.is_marked_up(dear.latest, plain.latest, markup)
    and match (dear.watch, plain.watch) {
      (none, none) => true
      (some(own), some(usual)) =>
        own.since == usual.since and quotes.is_marked_up(own.larger, usual.larger, markup)
      else => false
    }
}

spec fn Sighting.compares_like(self, other: Sighting) -> Bool {
  @suspicion() == other.suspicion()
    and (@shrink() is none) == (other.shrink() is none)
    and if @shelf() is some(own) and other.shelf() is some(its) {
      quotes.price_ratio(own.baseline.quote, @entry.quote)
        == quotes.price_ratio(its.baseline.quote, other.entry.quote)
    }
}

proof fn markup_cancels(plain: Sighting, dear: Sighting, markup: Ratio) {
  require dear.is_marked_up(plain, markup)
  claim dear.compares_like(plain)

  if plain.shelf() is some(usual) and dear.shelf() is some(shelf) {
    quotes.markup_cancels(usual.latest, plain.entry.quote, shelf.latest, dear.entry.quote, markup)
    quotes.markup_cancels(
      usual.baseline.quote, plain.entry.quote, shelf.baseline.quote, dear.entry.quote, markup,
    )

    if usual.watch is some(plain_watch) and shelf.watch is some(watch) {
      quotes.markup_cancels(
        plain_watch.larger, plain.entry.quote, watch.larger, dear.entry.quote, markup,
      )
    }
  }
}
