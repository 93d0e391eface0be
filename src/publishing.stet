// Closing a city's weeks, one after another, and showing readers the figures.
import error
import json { Json }
import time { Date }
import server/http { Anyone, Created, Reply, Request, Response }
import server/verbs { Verbs }
import ./access { Editor }
import ./calendar { Week }
import ./chain { BasketItem, Chain, Contribution, Link, OutOfRange, Percent }
import ./names { Slug }
import ./paging { Page, Wanted }
import ./points { Points }
import ./shelves { Sighting }
import ./shrinks { ShrinkReply }
import ./state { ClosedWeek, database, State }
import ./quotes

pub fn add_routes(edit router: http.Router<Text>) {
  router.read("GET /cities/:city/weeks", list)
  router.read("GET /cities/:city/weeks/:week", show)
  router.read("GET /cities/:city/weeks/:week/draft", preview)
  router.write("POST /cities/:city/weeks/:week/publish", publish)
}

// What closing a week would save.
data Draft { closed: ClosedWeek, link: Link, sightings: List<Sighting> }

fn draft(state: State, city: Str, week: Week) -> Draft {
  claim if succeeds {
    every one in result.sightings {
      if one.shelf is some(shelf) and quotes.suspicion(shelf.latest, one.entry.quote) is not none {
        one.entry.review is not none
      }
    }
  }

  // Later figures start from the chain and the shelves' baselines. A week with no figure leaves
  // those as they were, and takes a newcomer to have had its price at the city's last figure.
  claim if succeeds and result.closed.figure is none {
    last = state.chains.get(city) else Chain.new()
    identical(result.link.chain, last) and every one in result.sightings {
      baseline = one.shelf_after(result.link).baseline
      match one.shelf {
        some(known) => baseline == known.baseline
        none => baseline.quote == one.entry.quote
          and baseline.level
            == (last.levels.by_category.get(one.category) else last.levels.unmatched)
      }
    }
  }

  min_matches = error.found(state.cities.get(city)).min_matches
  check_is_next(state, city, week)
  basket = state.weights.all().map(row => BasketItem { category: row.key(), weight: row.value() })
  if basket.is_empty() {
    fail error.conflict("the basket has no weights yet", code: "no_basket")
  }

  sightings = shelves.sightings(state, city, week)
  if sightings.any(sighting => sighting.suspicion() is not none) {
    fail error.conflict("that week has suspicious prices to review", code: "needs_review")
  }

  observations = sightings.map(sighting => sighting.observation())
  chain = state.chains.get(city) else Chain.new()
  link = chain.link(basket, min_matches, observations) catch OutOfRange(_) {
    fail error.conflict("these prices move the index further than it can go", code: "out_of_range")
  }

  closed = ClosedWeek { matched: link.matched, min_matches, figure: link.figure }
  Draft { closed, link, sightings }
}

// Closing a week closes all of those before it, so only weeks with no prices may be passed over.
fn check_is_next(state: State, city: Str, week: Week) {
  state.check_is_open(city, week)
  var earlier = state.entries.all_by(it => it.counted).under(city).before((city, week))
  if state.last_closed_week(city) is some(last) { earlier = earlier.after((city, last)) }
  if earlier.limit(1).values() is [entry] {
    // This is logged too, which is harmless for a date.
    reason = error.any_text("publish the week of {entry.date.monday()} first")
    fail error.conflict(reason, code: "earlier_week_open")
  }
}

data DraftReply is Json { summary: WeekReply, shrinks: List<ShrinkReply> }

// This has the shrinks too, so that an editor can check them before a brand is named in public.
fn preview(_: Editor, request: Request, city: Slug, week: Week) -> DraftReply {
  database.read(request, state => {
    Draft { closed, sightings, .. } = draft(state, city, week)
    shrunk = sightings.filter_map(one => {
      shrinks.reply(state, city, one.entry.store, one.entry.product, try one.shrink())
    })

    DraftReply { summary: reply(city, week, closed), shrinks: shrunk }
  })
}

fn publish(editor: Editor, request: Request, city: Slug, week: Week) -> Response {
  database.write(request, editor, (state, tx) => {
    access.permit(tx, :editor)
    if not calendar.has_ended(week, tx.now) {
      fail error.conflict("that week hasn't ended yet", code: "week_not_over")
    }

    Draft { closed, link, sightings } = draft(state, city, week)
    state.closed_weeks.insert((city, week), closed)
    state.chains.put(city, link.chain)
    for sighting in sightings {
      entry = sighting.entry
      state.shelves.put(shelves.shelf_key(entry), sighting.shelf_after(link))
      if sighting.shrink() is some(shrink) {
        state.shrinks.insert((city, week, entry.store, entry.product), shrink)
      }
    }

    Created(reply(city, week, closed)).respond()
  })
}

data WeekReply {
  city: Text,
  week: Date,
  matched: Int,
  min_matches: Int,
  index: Points?,
  change: Points?,
  percent_change: Percent?,
  contributions: List<Contribution>,
}

WeekReply is Json { writes_null = true }

fn reply(city: Str, week: Date, closed: ClosedWeek) -> WeekReply {
  claim (result.index is none) == (closed.matched < closed.min_matches)
  claim if closed.figure is some(figure) {
    result.index == some(figure.index)
      and result.change == some(figure.change)
      and result.contributions == figure.contributions
  }

  WeekReply {
    city,
    week,
    matched: closed.matched,
    min_matches: closed.min_matches,
    index: closed.figure?.index,
    change: closed.figure?.change,
    percent_change: closed.figure?.percent_change,
    contributions: closed.figure?.contributions else [],
  }
}

fn show(_: Anyone, request: Request, city: Slug, week: Week) -> WeekReply {
  database.read(
    request,
    state => reply(city, week, error.found(state.closed_weeks.get((city, week)))),
  )
}

fn list(_: Anyone, request: Request, city: Slug, wanted: Wanted) -> Page<WeekReply> {
  database.read(request, state => {
    _ = error.found(state.cities.get(city))
    rows = state.closed_weeks.all().under(city).reversed()
    Page.of(rows.page(wanted.from, wanted.limit, ((_, week), closed) => reply(city, week, closed)))
  })
}
