// Each scene runs in two worlds, and readers have to get the same from every route in both.
import server/scenarios { TestClient, anonymous }
import server/two_worlds
import ./newsroom {
  contributor, date_in, editor, give_verdict, index_after, post_price, publish_week, add_catalog,
  add_city, sign_up, week_path, with_server,
}

with scenarios

// Publishes two weeks and a shrink, and returns the editor.
fn open_newsroom() -> TestClient {
  elena = editor()
  add_catalog(elena)
  add_city(elena, "puebla")
  _ = index_after(elena, 0, ["centro rice 30 1000"])
  expect index_after(elena, 1, ["centro rice 30 900"]) == "111.111"
  elena
}

// The library can't make up these requests by itself.
fn try_to_write(readers: [TestClient], posted: scenarios.Reply) {
  for reader in readers {
    _ = give_verdict(reader, posted.text_at("id"), "accept")
    try_a_sheet(reader)
  }
}

// If it were let in, its answer would tell whether a row repeats a secret price.
fn try_a_sheet(reader: TestClient) {
  rows = "centro,rice,{date_in(2)},30,800,g\ncentro,rice,{date_in(2, 6)},30,700,g"
  _ = reader.post("{week_path(2)}/sheet", "store,product,date,price,size,unit\n{rows}", :text)
}

fn pages_for(week: Int) -> List<Text> {
  path = week_path(week)
  [path, "{path}?since={date_in(week - 1)}", "{path}/prices", "{path}/sheet"]
}

test "readers can't tell that a price has been posted until its week is published" {
  set_time_limit(3m)
  two_worlds.run(with_server, worlds => {
    (elena, readers) = (open_newsroom(), [sign_up("rita"), anonymous()])
    posted =
      worlds.secretly(elena, readers, () => post_price(elena, date_in(2), "centro rice 30 800"))
    try_to_write(readers, posted)
    worlds.also_get(pages_for(2))
  })
}

test "readers can't tell who posted a price, even once it's published" {
  set_time_limit(3m)
  two_worlds.run(with_server, worlds => {
    (elena, readers) = (open_newsroom(), [sign_up("rita"), anonymous()])
    (ana, beto) = (contributor("ana"), contributor("beto"))
    posted = worlds.secretly_either(
      elena,
      readers,
      () => post_price(ana, date_in(2), "centro rice 30 800"),
      () => post_price(beto, date_in(2), "centro rice 30 800"),
    )

    try_to_write(readers, posted)
    expect publish_week(elena, 2).json_at("index") == "125.000"
    worlds.also_get(pages_for(2))
  })
}

test "a rejected price leaves no trace in what readers get, that week or the next" {
  set_time_limit(3m)
  two_worlds.run(with_server, worlds => {
    (elena, readers) = (open_newsroom(), [sign_up("rita"), anonymous()])
    _ = worlds.secretly(elena, readers, () => {
      posted = post_price(elena, date_in(2, 6), "centro rice 30 700")
      give_verdict(elena, posted.text_at("id"), "reject")
    })

    for reader in readers { try_a_sheet(reader) }
    for week in [2, 3] { _ = index_after(elena, week, ["centro rice 30 800"]) }
    worlds.also_get(pages_for(2))
  })
}
