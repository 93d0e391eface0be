// The editor's review of suspicious prices.
import error
import json { Json }
import server/http { Request, Response }
import server/verbs { Verbs }
import ./access { Editor }
import ./calendar { Week }
import ./names { Slug }
import ./prices { EntryReply }
import ./quotes { Quote, Suspicion }
import ./state { database, Review, Verdict }
import ./sightings

pub fn add_routes(edit router: http.Router<Text>) {
  router.read("GET /cities/:city/weeks/:week/suspicious", list)
  router.write("PUT /prices/:id/review", decide)
}

data SuspiciousEntry { reason: Suspicion, previous: Quote, entry: EntryReply }
data SuspiciousReply is Json { items: List<SuspiciousEntry> }

// Prices are judged against the weeks that are closed, so a later week's list can still change.
fn list(_: Editor, request: Request, city: Slug, week: Week) -> SuspiciousReply {
  database.read(request, state => {
    _ = error.found(state.cities.get(city))
    state.check_is_open(city, week)
    items = sightings.in_week(state, city, week).filter_map(sighting => {
      reason = try sighting.suspicion()
      entry = prices.reply(state, sighting.id, sighting.entry)
      SuspiciousEntry { reason, previous: try sighting.shelf()?.latest, entry }
    })

    SuspiciousReply { items }
  })
}

data ReviewForm is Json { verdict: Verdict }

// Any price can be reviewed, and reviewed again, until its week closes.
fn decide(editor: Editor, request: Request, id: Str, form: ReviewForm) -> Response {
  database.write(request, editor, (state, tx) => {
    access.permit(tx, :editor)
    var entry = error.found(state.entries.get(id))
    state.check_is_open(entry.city, entry.date.monday())
    entry.review = Review { verdict: form.verdict, editor: tx.user_id, at: tx.now }
    state.entries.put(id, entry)
    http.json_of(200, prices.reply(state, id, entry))
  })
}
