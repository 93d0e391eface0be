// An editor's last steps in a week: checking its draft, and publishing it with the draft's stamp.
import codec
import error
import json { Json }
import sha256
import url
import server/http { Created, Reply, Request, Response }
import server/verbs { Verbs }
import ./access { Editor }
import ./calendar { Week }
import ./closing { Draft }
import ./names { Slug }
import ./sightings { Sighting }
import ./shrinks { ShrinkReply }
import ./state { database, Shrink, ShrinkKey, ShrinkTable, State }
import ./summaries { WeekReply }

pub fn add_routes(edit router: http.Router<Text>) {
  router.read("GET /cities/:city/weeks/:week/draft", preview)
  router.write("POST /cities/:city/weeks/:week/publish", publish)
}

data DraftReply is Json { summary: WeekReply, shrinks: List<ShrinkReply>, stamp: Text }

fn preview(_: Editor, request: Request, city: Slug, week: Week) -> DraftReply {
  database.read(request, state => draft_reply(state, city, week))
}

// This has the shrinks too, so that an editor can check them before a brand is named in public.
fn draft_reply(state: State, city: Str, week: Week) -> DraftReply {
  claim if succeeds { result.stamp == stamp_of(result.summary, result.shrinks) }
  claim if succeeds and closing.draft(state, city, week) returns drafted {
    result.summary == summaries.reply(city, week, drafted.closed)
      and are_shown(drafted.sightings, result.shrinks)
  }

  Draft { closed, sightings: chosen, .. } = closing.draft(state, city, week)
  summary = summaries.reply(city, week, closed)
  shrunk = chosen.filter_map(one => {
    shrinks.reply(state, city, one.entry.store, one.entry.product, try shrinks.found_in(one))
  })

  stamp = stamp_of(summary, shrunk)
  DraftReply { summary, shrinks: shrunk, stamp }
}

// Whether `shown` has the sightings' shrinks, and no others.
spec fn are_shown(chosen: [Sighting], shown: [ShrinkReply]) -> Bool {
  (every one in chosen {
    shrinks.found_in(one) is none or any line in shown { shows(line, one) }
  })
    and every line in shown {
      any one in chosen { shows(line, one) }
    }
}

spec fn shows(line: ShrinkReply, one: Sighting) -> Bool {
  (line.store, line.product) == (one.entry.store, one.entry.product)
    and shrinks.found_in(one)
      == some(Shrink { date: line.date, before: line.before, after: line.after })
}

// A stamp is a hash of all that a draft shows, so nothing has to be saved for it. The shrinks are
// sorted, since their order follows that of the posts, and never reaches readers.
fn stamp_of(summary: WeekReply, shrunk: [ShrinkReply]) -> Text {
  var hash = sha256.Sha256.new()
  hash.add(json.encode(summary))
  for one in shrunk.sorted_by(one => (one.store[..], one.product[..])) {
    hash.add(json.encode(one))
  }

  codec.hex(hash.digest()[..16])
}

// An empty stamp, as from a script's unset variable, mustn't count as leaving it out.
data Seen { stamp: Text? }
Seen is http.Query { null_is_none = false }

// Whatever else is sent may be a misplaced stamp, and a week can't be opened again. `Seen` ignores
// the parameters that it doesn't know, so this looks at the address itself.
fn check_has_only_a_stamp(request: Request, body: http.Body) {
  parameters = url.parse_query(request.target().cut('?').1 else "")
  is_only_a_stamp = parameters.size <= 1 and parameters.all(one => one.name == "stamp")
  text = body.bytes.utf8_lossy()
  is_blank = text.is_empty() or json.try_decode<Map<Text, json.RawJson>>(text)?.size == some(0)
  if not (is_only_a_stamp and is_blank) {
    fail error.bad_request(
      "a stamp goes in the address, as ?stamp=, and publishing takes nothing else"
    )
  }
}

fn publish(
  editor: Editor,
  request: Request,
  city: Slug,
  week: Week,
  seen: Seen,
  body: http.Body,
) -> Response {
  check_has_only_a_stamp(request, body)
  database.write(request, editor, (state, tx) => {
    access.permit(tx, :editor)
    if not calendar.has_ended(week, tx.now) {
      fail error.conflict("that week hasn't ended yet", code: "week_not_over")
    }

    Created(close_as_seen(edit state, city, week, seen.stamp)).respond()
  })
}

fn close_as_seen(edit state: State, city: Str, week: Week, stamp: Text?) -> WeekReply {
  claim if fails { identical(state, old state) }
  claim if succeeds and stamp is not none { draft_reply(_, city, week) returned _ }

  // Readers get just what the draft shows now, and that has the stamp that was sent.
  claim if succeeds and draft_reply(old state, city, week) returns shown {
    (stamp is none or stamp == some(shown.stamp))
      and result == shown.summary
      and (state.closed_weeks.row((city, week)) is some(closed)
        and summaries.reply(city, week, closed) == shown.summary)
      and are_listed(shown.shrinks, state.shrinks, (old state).shrinks, city, week)
  }

  if stamp is some(seen) and draft_reply(state, city, week).stamp != seen {
    fail error.conflict("that isn't the stamp of this week's draft now", code: "draft_changed")
  }

  summaries.reply(city, week, closing.close(edit state, city, week))
}

// Whether the list has gained these shrinks for the week, and nothing else.
spec fn are_listed(
  shown: [ShrinkReply],
  now: ShrinkTable,
  was: ShrinkTable,
  city: Str,
  week: Week,
) -> Bool {
  (every one in shown {
    now.row((city, week, one.store, one.product))
      == some(Shrink { date: one.date, before: one.before, after: one.after })
  })
    and every key: ShrinkKey {
      now.row(key) == was.row(key)
        or any one in shown { key == (city, week, one.store, one.product) }
    }
}
