import tasks
import server/scenarios { TestClient, anonymous, start }
import ./newsroom {
  full_basket, add_city, put_product, date_in, editor, give_verdict, set_basket, set_min_coverage,
  index_after, post_price, post_prices, publish_week, week_path, with_puebla, with_server,
}

with scenarios

test "weeks are published once, in order, and after they've ended" {
  with_puebla((elena, ana) => {
    for week in [0, 1, 4] { _ = post_prices(ana, week, ["centro milk 25 1000"]) }
    expect publish_week(elena, 1).text_at("message") == "publish the week of 2027-01-04 first"
    expect publish_week(elena, 0).status() == 201
    expect publish_week(elena, 0).text_at("error") == "week_closed"
    expect publish_week(elena, 4).text_at("error") == "earlier_week_open"
    expect publish_week(elena, 1).status() == 201
    expect publish_week(elena, 4).status() == 201
    expect publish_week(elena, 8).text_at("error") == "week_not_over"

    expect publish_week(elena, 3).text_at("error") == "week_closed"
    expect post_price(ana, date_in(3), "centro milk 25 1000").text_at("error") == "week_closed"
    expect post_price(ana, date_in(4, 6), "centro milk 25 1000").text_at("error") == "week_closed"
    expect post_price(ana, date_in(5), "centro milk 25 1000").status() == 201
  })
}

test "a week with no prices, or only rejected ones, can only be passed over" {
  (december, september) = (-2, -16)  // the weeks of 2026-12-21 and 2026-09-14
  has_a_rejected_price = each(false, true)
  with_puebla((elena, ana) => {
    if has_a_rejected_price {
      _ = give_verdict(elena, post_prices(ana, december, ["centro milk 20 1000"])[0], "reject")
    }

    for refused in [
      elena.get("{week_path(december)}/draft"),
      publish_week(elena, december),
      publish_with(elena, december, "wrong"),
    ] {
      expect refused.status() == 409 and refused.text_at("error") == "no_prices"
    }

    expect post_price(ana, date_in(september, 1), "centro milk 20 1000").status() == 201
    expect publish_week(elena, december).text_at("error") == "earlier_week_open"
    expect publish_week(elena, september).status() == 201
    expect index_after(elena, september + 2, ["centro milk 20 1000"]) == "100.000"
    expect publish_week(elena, september + 1).text_at("error") == "week_closed"
  })
}

test "having no basket is refused before having no prices" {
  with_server(() => {
    elena = editor()
    expect elena.put("/cities/puebla", `{"name":"Puebla"}`).status() == 200
    expect publish_week(elena, 0).text_at("error") == "no_basket"
  })
}

test "a shelf counts once a week, by its latest date and then its last post" {
  with_puebla((elena, ana) => {
    _ = index_after(elena, 0, ["centro milk 100 1000"])
    for (day, price) in [(1, 101), (3, 102), (3, 103), (2, 104)] {
      expect post_price(ana, date_in(1, day), "centro milk {price} 1000").status() == 201
    }

    published = publish_week(elena, 1)
    expect published.int_at("matched") == 1 and published.json_at("index") == "103.000"
  })
}

test "an expensive store never raises the index by opening, staying, closing or coming back" {
  with_puebla((elena, _) => {
    usual: List<Text> = ["centro milk 30 1000", "centro rice 33 1000"]
    with_gourmet = usual + ["gourmet milk 90 1000", "gourmet rice 500 1000", "gourmet eggs 99 6"]
    _ = index_after(elena, 0, ["centro milk 25 1000", "centro rice 30 1000"])
    for at, lines in [usual, with_gourmet, with_gourmet, usual, with_gourmet] {
      expect index_after(elena, at + 1, lines.map(line => line[..])) == "112.500"
    }
  })
}

test "a product that comes back doesn't count its category's rise a second time" {
  with_puebla((elena, _) => {
    _ = index_after(elena, 0, ["centro milk 20 1000", "norte milk 30 1000"])
    expect index_after(elena, 1, ["centro milk 22 1000"]) == "110.000"
    expect index_after(elena, 2, ["centro milk 22 1000", "norte milk 33 1000"]) == "110.000"
  })
}

test "a category that comes back to the basket doesn't count the others' rise a second time" {
  // It leaves either before the city's first figure, or after it.
  leaves_in = each(1, 2)
  with_puebla(basket: full_basket, (elena, _) => {
    for week in 0..leaves_in {
      _ = index_after(elena, week, ["centro milk 20 1000", "centro ham 20 1000"])
    }

    set_basket(elena, "dairy 1")
    expect index_after(elena, 2, ["centro milk 30 1000"]) == "150.000"

    // Every price has now risen by half since it was first seen.
    set_basket(elena, "dairy 1, meat 1")
    expect index_after(elena, 3, ["centro milk 30 1000", "centro ham 30 1000"]) == "150.000"
  })
}

test "a smaller package raises the index even if only a very light category has a match" {
  others = List.filled_by(199, at => "other-{at} 1000000")
  with_puebla(basket: "dairy 1, {others.join(", ")}", (elena, _) => {
    _ = index_after(elena, 0, ["centro milk 20 1000"])
    expect index_after(elena, 1, ["centro milk 20 999.5"]) == "100.050"
    expect index_after(elena, 2, ["centro milk 20 999"]) == "100.100"
    expect index_after(elena, 3, ["centro milk 20 900"]) == "111.111"
  })
}

test "one city's prices and closed weeks don't reach another" {
  with_puebla((elena, _) => {
    other = each("leon", "puebla-sur")
    add_city(elena, other)
    _ = index_after(elena, 1, ["centro milk 20 1000"])
    expect index_after(elena, 2, ["centro milk 22 1000"]) == "110.000"
    _ = post_prices(elena, 3, ["centro milk 24 1000"])

    for (week, index) in [(0, "null"), (4, "100.000")] {
      expect index_after(elena, week, ["centro milk 25 1 l"], city: other) == index
    }
  })
}

test "a price that races with publishing is either counted or refused, and one editor wins" {
  with_puebla((elena, ana) => {
    _ = index_after(elena, 0, ["centro milk 20 1000"])
    _ = post_prices(ana, 1, ["centro milk 22 1000"])
    statuses = simulate(only: [], () => tasks.map_index(3, caller => {
      if caller == 0 {
        post_price(ana, date_in(1), "centro milk 24 1000").status()
      } else {
        publish_week(elena, 1).status()
      }
    }))

    expect statuses[1..].sorted() == [201, 409]
    expect (statuses[0], anonymous().get(week_path(1)).json_at("index")[..]) is (201, "120.000")
      | (409, "110.000")
  })
}

test "whatever fails as a week is published, it's chained exactly once" {
  with_puebla((elena, ana) => {
    _ = index_after(elena, 0, ["centro milk 20 1000"])
    _ = post_prices(ana, 1, ["centro milk 20 800"])
    attempt = simulate(() => publish_week(elena, 1))
    is_saved = anonymous().get(week_path(1)).status() == 200
    if attempt.end is :status(201) { expect is_saved }

    expect publish_week(elena, 1).status() == if is_saved { 409 } else { 201 }
    expect index_after(elena, 2, ["centro milk 24 800"]) == "150.000"
    expect anonymous().get("/cities/puebla/shrinks").int_at("items.size") == 1
  })
}

fn stamp_for(elena: TestClient, week: Int) -> Text {
  elena.get("{week_path(week)}/draft").text_at("stamp")
}

fn publish_with(elena: TestClient, week: Int, stamp: Str) -> scenarios.Reply {
  elena.post("{week_path(week)}/publish?stamp={stamp}", "")
}

test "a stamp publishes the draft that gave it or nothing, even after a restart" {
  with_puebla(basket: "grains 1", (elena, ana) => {
    _ = index_after(elena, 0, ["centro rice 30 1000"])
    _ = post_prices(ana, 1, ["centro rice 30 1000"])
    drafted = elena.get("{week_path(1)}/draft")
    expect drafted.json_at("summary.index") == "100.000" and drafted.json_at("shrinks") == "[]"
    stamp = drafted.text_at("stamp")
    expect stamp.size == 32 and stamp.percent_encode() == stamp

    mistyped = post_prices(ana, 1, ["centro rice 30 700"])[0]
    refused = publish_with(elena, 1, stamp)
    expect refused.status() == 409 and refused.text_at("error") == "draft_changed"
    expect anonymous().get(week_path(1)).status() == 404

    _ = give_verdict(elena, mistyped, "reject")
    start([])
    expect publish_with(elena, 1, stamp).status() == 201
    expect anonymous().get(week_path(1)).body == drafted.json_at("summary")
    expect anonymous().get("/cities/puebla/shrinks").json_at("items") == "[]"
  })
}

test "a stamp that's in the wrong place closes nothing" {
  with_puebla(basket: "dairy 1", (elena, ana) => {
    _ = index_after(elena, 0, ["centro milk 20 1000"])
    _ = post_prices(ana, 1, ["centro milk 20 1000"])
    stale = stamp_for(elena, 1)
    _ = post_prices(ana, 1, ["centro milk 20 900"])

    path = "{week_path(1)}/publish"
    for refused in [
      elena.post(path, json.object().put("stamp", stale).finish()),
      elena.post("{path}?Stamp={stale}", ""),
      elena.post("{path}?since={date_in(0)}", ""),
    ] {
      expect refused.status() == 400 and refused.text_at("message").contains("?stamp=")
    }

    expect publish_with(elena, 1, stale).text_at("error") == "draft_changed"
    expect anonymous().get(week_path(1)).status() == 404

    published = elena.post(path, "\{}")
    expect published.status() == 201 and published.json_at("index") == "111.111"
  })
}

test "an empty object may have spaces, and a misplaced stamp is refused before the week is looked at" {
  with_puebla((elena, ana) => {
    _ = post_prices(ana, 0, ["centro milk 20 1000"])
    path = "{week_path(0)}/publish"
    for body in [" ", "null", "[]", "\{}\{}", `{"stamp":null}`] {
      expect elena.post(path, body).status() == 400
    }

    expect ana.post("{path}?Stamp=x", "").status() == 403
    expect elena.post("{week_path(8)}/publish?Stamp=x", "").status() == 400
    expect elena.post("{path}?stamp", "").text_at("error") == "draft_changed"
    expect elena.post("{path}?%73tamp=x", "").text_at("error") == "draft_changed"
    expect elena.post("{path}?stamp={stamp_for(elena, 0)}&", "\{ }\n").status() == 201
  })
}

// The parts of a request to publish. Each may carry the right stamp, a stale one or nothing.
type Carried = current | stale | nothing

type Parameter =
  | stamp(Carried)
  | capital(Carried)
  | list(Carried)
  | nameless(Carried)
  | bare(Carried)
  | other(Text)

type Sent =
  | no_body
  | empty_object
  | field(Text, Carried)
  | form(Carried)
  | plain(Carried)
  | other(Text)

test "a week closes just when nothing is sent but the right stamp, in the right place" (
  parameters: [Parameter?; 2],
  sent: Sent,
) {
  with_puebla((elena, ana) => {
    _ = index_after(elena, 0, ["centro milk 20 1000"])
    _ = post_prices(ana, 1, ["centro milk 20 1000"])
    stale = stamp_for(elena, 1)
    _ = post_prices(ana, 1, ["centro milk 20 900"])
    stamps: List<Text> = [stamp_for(elena, 1), stale, ""]

    given = parameters.filter_map(one => one)
    query: List<Text> = given.map(one => match one {
      :stamp(carried) => "stamp={stamps[Int(carried)]}"
      :capital(carried) => "STAMP={stamps[Int(carried)]}"
      :list(carried) => "stamp%5B%5D={stamps[Int(carried)]}"
      :nameless(carried) => "={stamps[Int(carried)]}"
      :bare(carried) => "x{stamps[Int(carried)]}"
      :other(name) => "x{name.percent_encode()}=1"
    })

    path = "{week_path(1)}/publish?{query.join("&")}"
    answer = match sent {
      :no_body => elena.post(path, "")
      :empty_object => elena.post(path, "\{}")
      :field(name, carried) =>
        elena.post(path, json.object().put(name, stamps[Int(carried)]).finish())
      :form(carried) => elena.post(path, "stamp={stamps[Int(carried)]}", :form)
      :plain(carried) => elena.post(path, json.quote(stamps[Int(carried)]), :text)
      :other(text) => elena.post(path, "[{text}")
    }

    expected = match (given[..], sent) {
      ([] | [:stamp(:current)], :no_body | :empty_object) => 201
      ([:stamp(_)], :no_body | :empty_object) => 409
      else => 400
    }

    expect answer.status() == expected
    expect anonymous().get(week_path(1)).status() == if expected == 201 { 200 } else { 404 }
  })
}

test "a stamp from another week or city is refused, and so is a made-up or an empty one" {
  with_puebla((elena, _) => {
    // Each of these drafts has one first price, so they differ in nothing else.
    add_city(elena, "leon")
    _ = post_prices(elena, 0, ["centro milk 20 1000"], city: "leon")
    other_city = elena.get("{week_path(0, "leon")}/draft").text_at("stamp")

    _ = post_prices(elena, 1, ["centro milk 20 1000"])
    wrong: List<Text> = [stamp_for(elena, 1), other_city, "made-up", ""]
    _ = post_prices(elena, 0, ["centro milk 20 1000"])
    for stamp in wrong {
      expect publish_with(elena, 0, stamp).text_at("error") == "draft_changed"
    }

    expect publish_with(elena, 0, stamp_for(elena, 0)).status() == 201
  })
}

test "a stamp covers the coverage, its minimum, and the size, date and name in a shrink" {
  change = each(0..5)
  with_puebla(min_matches: 5, (elena, ana) => {
    // The week has no figure, so a shrink can change while the summary doesn't.
    _ = index_after(elena, 0, ["centro rice 30 1000"])
    _ = post_prices(ana, 1, ["centro rice 30 900"])
    stamp = stamp_for(elena, 1)
    match change {
      0 => set_min_coverage(elena, 50)
      1 => set_basket(elena, "grains 1")
      2 => _ = post_prices(ana, 1, ["centro rice 30 800"])
      3 => _ = post_price(ana, date_in(1, 3), "centro rice 30 900")
      else => put_product(elena, "rice", "grains", "g", name: "Otro")
    }

    expect publish_with(elena, 1, stamp).text_at("error") == "draft_changed"
  })
}

test "a stamp outlasts prices that change nothing in its draft but the order of the shrinks" {
  with_puebla((elena, ana) => {
    _ = index_after(elena, 0, ["centro rice 30 1000", "centro milk 25 1000"])
    first = post_prices(ana, 1, ["centro rice 30 900", "centro milk 25 900"])[0]
    stamp = stamp_for(elena, 1)
    _ = post_prices(ana, 1, ["centro rice 30 900", "norte beans 40 1000"])
    _ = give_verdict(elena, first, "reject")
    expect publish_with(elena, 1, stamp).status() == 201
  })
}

test "every other refusal comes before a wrong stamp's" {
  with_puebla((elena, ana) => {
    _ = index_after(elena, 0, ["centro milk 0.01 1000000"])
    id = post_prices(ana, 1, ["centro milk 100000 0.001"])[0]
    expect publish_with(ana, 1, "wrong").status() == 403
    expect elena.post("/cities/leon/weeks/{date_in(1)}/publish?stamp=wrong", "").status() == 404
    expect [0, 1, 2, 8].map(week => publish_with(elena, week, "wrong").text_at("error"))
      == ["week_closed", "needs_review", "earlier_week_open", "week_not_over"]
    _ = give_verdict(elena, id, "accept")
    expect publish_with(elena, 1, "wrong").text_at("error") == "out_of_range"
  })
}

test "a price that races with a stamp is never published unseen" {
  with_puebla((elena, ana) => {
    _ = index_after(elena, 0, ["centro milk 20 1000"])
    _ = post_prices(ana, 1, ["centro milk 22 1000"])
    stamp = stamp_for(elena, 1)
    statuses = simulate(only: [], () => tasks.map_index(2, caller => {
      if caller == 0 {
        post_price(ana, date_in(1), "centro milk 22 900").status()
      } else {
        publish_with(elena, 1, stamp).status()
      }
    }))

    shown = anonymous().get(week_path(1))
    expect statuses.sorted() == [201, 409]
    expect if statuses[1] == 201 {
      shown.json_at("index") == "110.000"
    } else {
      shown.status() == 404
    }

    expect anonymous().get("/cities/puebla/shrinks").json_at("items") == "[]"
  })
}
