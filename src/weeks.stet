// The published weeks, which anyone can read.
import error
import time { Date }
import server/http { Anyone, Request }
import server/verbs { Verbs }
import ./calendar { Week }
import ./names { Slug }
import ./paging { Page, Wanted }
import ./spans
import ./state { database, State }
import ./summaries { WeekReply }

pub fn add_routes(edit router: http.Router<Text>) {
  router.read("GET /cities/:city/weeks", list)
  router.read("GET /cities/:city/weeks/:week", show)
}

// An empty `since` is refused, or a week's change could be taken for a year's.
data Compared { since: Date? }
Compared is http.Query { null_is_none = false }

fn show(_: Anyone, request: Request, city: Slug, week: Week, compared: Compared) -> WeekReply {
  database.read(request, state => published_week(state, city, week, compared.since))
}

pub fn published_week(state: State, city: Str, week: Week, since: Date?) -> WeekReply {
  match since {
    none => summaries.published(state.closed_weeks, city, week)
    some(earlier) => spans.reply(state.closed_weeks, city, earlier, week)
  }
}

fn list(_: Anyone, request: Request, city: Slug, wanted: Wanted) -> Page<WeekReply> {
  database.read(request, state => published_weeks(state, city, wanted))
}

pub fn published_weeks(state: State, city: Str, wanted: Wanted) -> Page<WeekReply> {
  _ = error.found(state.cities.get(city))
  rows = state.closed_weeks.all().under(city).reversed()
  Page.of(
    rows.page(wanted.from, wanted.limit, ((_, week), closed) => summaries.reply(city, week, closed))
  )
}
