// When new weights start, and when they wait for checking to recover.
import random
import server/scenarios { TestClient, anonymous, start }
import ./newsroom {
  add_city, full_basket, publish_week, date_in, give_verdict, ham, index_after, indexes,
  gourmet_ham, milk_and_ham, milk_at, post_prices, set_basket, set_random_basket, week_path,
  with_puebla,
}

with scenarios

const first = -9  // the week of 2026-11-02

const norte_milk: List<Text> = ["norte milk 20 1000"]
const dearer_ham: List<Text> = ["centro ham 22 1000"]

// Returns the weights that readers see for a week, as in "dairy 3, meat 1".
fn weights_in(week: Int, city: Str = "puebla") -> Text {
  shown = anonymous().get(week_path(week, city))
  lines = List.filled_by(shown.int_at("contributions.size"), at => {
    "{shown.text_at("contributions.{at}.category")} {shown.int_at("contributions.{at}.weight")}"
  })

  lines.join(", ")
}

// Runs a scene in which meat was guessed at the last figure, which is the third week's.
fn with_meat_guessed(scene: fn(TestClient)) {
  with_puebla(basket: "dairy 3, meat 1", min_coverage: 75, (elena, _) => {
    expect indexes(elena, [milk_and_ham, milk_and_ham, milk_at(28)], first)
      == ["null", "100.000", "140.000"]
    scene(elena)
  })
}

// The same, but it's only norte's milk that was unchecked. The weights have since become 3 and 1.
fn with_norte_unchecked(scene: fn(TestClient)) {
  with_puebla(basket: "dairy 1, meat 3", min_coverage: 100, (elena, _) => {
    usual = milk_and_ham + norte_milk
    expect indexes(elena, [usual, usual, milk_at(28) + ham], first)
      == ["null", "100.000", "110.000"]
    set_basket(elena, "dairy 3, meat 1")
    scene(elena)
  })
}

test "new weights wait until a guessed category has been corrected" {
  with_meat_guessed(elena => {
    set_basket(elena, "dairy 1, meat 3")
    _ = post_prices(elena, first + 3, ["centro milk 28 1000", "centro ham 20 1000"])
    drafted = elena.get("{week_path(first + 3)}/draft").json_at("summary")
    expect indexes(elena, [[], milk_at(28) + dearer_ham], first + 3) == ["130.000", "139.750"]
    expect anonymous().get(week_path(first + 3)).body == drafted
    expect weights_in(first + 3) == "dairy 3, meat 1"
    expect weights_in(first + 4) == "dairy 1, meat 3"

    span = anonymous().get("{week_path(first + 3)}?since={date_in(first + 1)}")
    expect span.json_at("change") == "30.000" and span.json_at("contributions.1.points") == "0.000"
  })
}

test "a guessed category is corrected before it leaves the basket" {
  with_meat_guessed(elena => {
    set_basket(elena, "dairy 1")
    expect indexes(elena, [milk_at(28) + ham], first + 3) == ["130.000"]
    expect weights_in(first + 3) == "dairy 3, meat 1"
  })
}

test "new weights wait for one unchecked store, even past a week with no figure and a restart" {
  is_delayed = each(false, true)
  with_norte_unchecked(elena => {
    var week = first + 3
    if is_delayed {
      expect index_after(elena, week, ["norte milk 20 1000"]) == "null"
      start([])
      week += 1
    }

    all = milk_at(28) + ham + norte_milk
    expect indexes(elena, [all, all], week) == ["104.580", "104.580"]
    expect weights_in(week) == "dairy 1, meat 3" and weights_in(week + 1) == "dairy 3, meat 1"
  })
}

test "a category that went unchecked while it was out of the basket is corrected before it rejoins" {
  with_puebla(basket: "dairy 1, meat 1", min_coverage: 75, (elena, _) => {
    expect indexes(elena, [milk_and_ham, milk_and_ham], first) == ["null", "100.000"]
    set_basket(elena, "dairy 1")
    expect indexes(elena, [milk_at(28)], first + 2) == ["140.000"]
    set_basket(elena, "dairy 1, meat 1")
    expect indexes(elena, [milk_at(28) + ham, milk_at(28) + dearer_ham], first + 3)
      == ["140.000", "147.000"]
    expect weights_in(first + 3) == "dairy 1" and weights_in(first + 4) == "dairy 1, meat 1"
  })
}

test "new weights don't wait if as many products are lost as are back" {
  with_norte_unchecked(elena => {
    expect indexes(elena, [norte_milk + ham], first + 3) == ["86.429"]
    expect weights_in(first + 3) == "dairy 3, meat 1"
  })
}

test "new weights don't wait for a store that was new at the last figure" {
  with_puebla(basket: "dairy 3, meat 1", min_coverage: 75, (elena, _) => {
    _ = indexes(elena, [milk_and_ham, milk_and_ham + gourmet_ham], first)
    set_basket(elena, "dairy 1, meat 3")
    expect indexes(elena, [milk_at(28) + ham + gourmet_ham], first + 2) == ["110.000"]
  })
}

test "each week is judged afresh, so new weights wait for as long as checking keeps recovering" {
  with_puebla(basket: "dairy 1, meat 1", min_coverage: 75, (elena, _) => {
    all = milk_and_ham + norte_milk + gourmet_ham
    _ = indexes(elena, [all, all, milk_and_ham])
    set_basket(elena, "dairy 3, meat 1")
    _ = indexes(elena, [milk_and_ham + norte_milk, all, all], 3)
    expect [3, 4, 5].map(week => weights_in(week))
      == ["dairy 1, meat 1", "dairy 1, meat 1", "dairy 3, meat 1"]
  })
}

test "new weights don't wait if the week would have no figure under the old ones" {
  with_puebla(basket: "dairy 3, meat 1", min_coverage: 75, (elena, _) => {
    _ = indexes(elena, [milk_and_ham + gourmet_ham, milk_and_ham + gourmet_ham, milk_at(20)])
    set_basket(elena, "dairy 1, meat 3")
    expect indexes(elena, [ham + gourmet_ham], 3) == ["100.000"]
    expect weights_in(3) == "dairy 1, meat 3"
  })
}

test "a product that's restarted is lost until it has a match again, and is never back" {
  // Centro's milk is restarted in a week with no figure, or in the one in which norte's is back.
  (restarted_in, is_seen_again, weights) =
    each((3, true, "dairy 1, meat 3"), (3, false, "dairy 3, meat 1"), (4, false, "dairy 3, meat 1"))
  with_norte_unchecked(elena => {
    _ = post_prices(elena, first + restarted_in, ["centro milk 28 1000: restart"])
    if restarted_in == 3 { expect index_after(elena, first + 3, []) == "null" }
    _ = indexes(elena, [ham + norte_milk + if is_seen_again { milk_at(28) } else { [] }], first + 4)
    expect weights_in(first + 4) == weights
  })
}

test "new weights don't wait for a store that was added since the last figure" {
  with_meat_guessed(elena => {
    set_basket(elena, "dairy 1")
    expect indexes(elena, [gourmet_ham, milk_at(28) + gourmet_ham], first + 3)
      == ["null", "140.000"]
    expect weights_in(first + 4) == "dairy 1"
  })
}

test "the same weights again change nothing, and any others are new, even in the same proportions" {
  (basket, index) = each(("dairy 1, meat 1", "150.000"), ("dairy 2, meat 2", "156.250"))
  with_puebla(basket: "dairy 1, meat 1", min_coverage: 75, (elena, _) => {
    expect indexes(elena, [milk_and_ham, milk_at(30) + ham]) == ["null", "125.000"]
    set_basket(elena, basket)
    expect index_after(elena, 2, ["centro milk 30 1000", "centro ham 30 1000"]) == index
  })
}

test "the basket shows new weights at once, and each city starts them in its own week" {
  with_puebla(basket: "dairy 3, meat 1", min_coverage: 75, (elena, _) => {
    add_city(elena, "leon", min_coverage: 75)
    expect indexes(elena, [milk_and_ham, milk_at(28)]) == ["null", "140.000"]
    expect indexes(elena, [milk_and_ham, milk_at(28) + ham], city: "leon") == ["null", "130.000"]
    set_basket(elena, "dairy 1, meat 3")
    expect anonymous().get("/basket").body == `{"weights":{"dairy":1,"meat":3}}`

    expect indexes(elena, [milk_at(28) + dearer_ham], from: 2) == ["132.500"]
    expect indexes(elena, [milk_at(28) + dearer_ham], from: 2, city: "leon") == ["139.750"]
    expect weights_in(2) == "dairy 3, meat 1" and weights_in(2, "leon") == "dairy 1, meat 3"
  })
}

test "new weights don't wait if the old ones would take the index out of range" {
  // Ham is back in the last week, so the new weights wait unless milk's rise is too much.
  (pesos, index, weights) =
    each((1, "9990.100", "dairy 1"), (1000, "10089.901", "dairy 1, meat 999"))
  with_puebla(basket: "dairy 1, meat 999", (elena, _) => {
    cheap_milk: List<Text> = ["centro milk 0.01 1000: accept"]
    _ = indexes(elena, [milk_at(1) + ham, cheap_milk + ham])
    set_basket(elena, "dairy 1")
    expect indexes(elena, [cheap_milk], from: 2) == ["99.901"]

    _ = post_prices(elena, 3, ["centro milk {pesos} 1000: accept", "centro ham 20 1000"])
    if pesos == 1000 {
      expect publish_week(elena, 3).text_at("error") == "out_of_range"
    }

    set_basket(elena, "dairy 1, meat 999")
    expect index_after(elena, 3, []) == index and weights_in(3) == weights
  })
}

// What one product cost in one store when it was first seen, and what it costs now.
data Tracked { store: Text, product: Text, category: Text, began: Int, pesos: Int }

const aisles: List<(Text, Text)> = [("dairy", "milk"), ("grains", "rice"), ("meat", "ham")]

fn lines_for(shelves: [Tracked]) -> List<Text> {
  shelves.map(one => "{one.store} {one.product} {one.pesos} 1000")
}

// What the basket costs now, if it cost 100 at first. There's no chain in this, and no guess.
fn true_index(shelves: [Tracked], weights: Map<Text, Int>) -> F64 {
  costs = weights.map((category, weight) => {
    own = shelves.filter(one => one.category == category)
    F64(weight)
      * (own.map(one => (F64(one.pesos) / F64(one.began)).ln()).sum() / F64(own.size)).exp()
  })

  100.0 * costs.sum() / F64(weights.values().sum())
}

test "once all is checked again, the index is where the prices went, whatever the new weights" (
  seed: u64,
) {
  var rng = random.new(seed), shelves = List<Tracked>()
  for (category, product) in aisles {
    for store in ["centro", "norte"] {
      began = 20 + rng.below(10)
      shelves.push(Tracked { store, product, category, began, pesos: began })
    }
  }

  with_puebla(basket: full_basket, (elena, _) => {
    weights = set_random_basket(elena, edit rng)
    _ = indexes(elena, [lines_for(shelves), lines_for(shelves)])

    // Every change in a price comes under the first weights, while checking is patchy.
    for week in 2..5 {
      for edit one in shelves { one.pesos = 20 + rng.below(10) }
      rng.shuffle(edit shelves)
      _ = indexes(elena, [lines_for(shelves[..1 + rng.below(5)])], week)
    }

    // The last figure before the new weights has a shelf of the basket, and any of the others.
    shelves.sort_by(one => not weights.has(one.category))
    checked = [shelves[0]] + shelves[1..].filter(_ => rng.below(2) == 0)
    expect indexes(elena, [lines_for(checked)], 5) != ["null"]

    _ = set_random_basket(elena, edit rng)
    for index in indexes(elena, [lines_for(shelves), lines_for(shelves)], 6) {
      published = index.to_float() else panic("the week has a figure")
      expect (published - true_index(shelves, weights)).abs() < 0.000_501
    }
  })
}
