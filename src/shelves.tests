// What a week with no figure, which is called thin here, leaves for later weeks to compare with.
import random
import server/scenarios { TestClient, anonymous }
import ./newsroom {
  expect_no_prices, index_after, indexes, post_prices, put_product, week_path, with_puebla,
}

with scenarios

// Runs a scene in which Puebla needs 10 matches, and the basket is just the products p0 to p9.
fn with_ten_products(scene: fn(TestClient)) {
  with_puebla(basket: "food 1", min_matches: 10, min_coverage: 75, (elena, _) => {
    for at in 0..10 { put_product(elena, "p{at}", "food", "g") }
    scene(elena)
  })
}

fn all_ten(store: Str, pesos: Int) -> List<Text> {
  List.filled_by(10, at => "{store} p{at} {pesos} 1000")
}

const usual = all_ten("centro", 20)
const dearer = all_ten("centro", 22)
const gourmet = all_ten("gourmet", 60)

fn matched_in(week: Int) -> Int { anonymous().get(week_path(week)).int_at("matched") }

test "a store that's added in a thin week doesn't keep that week's passing rise or sale" {
  holiday: List<Text> = ["centro p0 {each(28, 14)} 1000"]
  with_ten_products(elena => {
    expect indexes(elena, [usual, usual, holiday + gourmet, usual + gourmet, usual + gourmet])
      == ["null", "100.000", "null", "100.000", "100.000"]
    expect matched_in(2) == 1 and matched_in(3) == 20
  })
}

test "a thin week's rise that lasts counts for that product alone" {
  risen: List<Text> = ["centro p0 28 1000"]
  with_ten_products(elena => {
    expect indexes(elena, [usual, usual, risen + gourmet, risen + usual[1..] + gourmet])
      == ["null", "100.000", "null", "101.697"]
  })
}

test "a store that's added before the city's first figure joins at 100" {
  with_ten_products(elena => {
    expect indexes(elena, [[usual[0]], gourmet + ["centro p0 28 1000"], gourmet + [usual[0]]])
      == ["null", "null", "100.000"]
    expect matched_in(2) == 11
  })
}

test "a store that's added in a thin week joins at the last figure, and its later shrink counts" {
  with_ten_products(elena => {
    shrunk = dearer + ["gourmet p0 60 900"] + gourmet[1..]
    expect indexes(elena, [usual, dearer, gourmet + ["centro p0 28 1000"], shrunk])
      == ["null", "110.000", "null", "110.581"]

    listed = anonymous().get("/cities/puebla/shrinks")
    expect listed.int_at("items.size") == 1 and listed.text_at("items.0.unit_price_ratio") == "10/9"
    expect listed.text_at("items.0.store") == "gourmet"
      and listed.text_at("items.0.product") == "p0"
  })
}

test "a product that's restarted in a thin week joins at the last figure" {
  with_ten_products(elena => {
    expect indexes(elena, [usual, usual]) == ["null", "100.000"]
    _ = post_prices(elena, 2, ["centro p1 25 1000: restart"])

    afterward = usual[..1] + ["centro p1 25 1000"] + usual[2..]
    expect indexes(elena, [["centro p0 28 1000"], afterward], from: 2) == ["null", "100.000"]
    expect matched_in(3) == 10
  })
}

test "a store that's added in a week with a figure joins at that figure" {
  with_ten_products(elena => {
    expect indexes(elena, [usual, usual, dearer + gourmet, dearer + gourmet])
      == ["null", "100.000", "110.000", "110.000"]
    expect matched_in(2) == 10 and matched_in(3) == 20
  })
}

// Centro's ten products are shelves 0 to 9, and gourmet's are 10 to 19.
fn post_reviewed(elena: TestClient, week: Int, shelf: Int, pesos: Int, verdict: Str = "accept") {
  store = if shelf < 10 { "centro" } else { "gourmet" }
  _ = post_prices(elena, week, ["{store} p{shelf % 10} {pesos} 1000: {verdict}"])
}

test "if no price changes for good, no newcomer, restart or thin week moves the index" (seed: u64) {
  var rng = random.new(seed)
  with_ten_products(elena => {
    // Each known shelf's regular price. The city may or may not have a figure to begin with.
    var regular = Map<Int, Int>(), expected = "100.000"
    has_figure = rng.below(2) == 0
    if has_figure { _ = indexes(elena, [usual]) }
    for shelf in 0..10 {
      regular[shelf] = 10 + rng.below(30)
      post_reviewed(elena, 1, shelf, regular[shelf])
    }

    first = index_after(elena, 1, [])
    if has_figure { expected = first }
    for week in 2..8 {
      is_thin = week < 7 and rng.below(3) > 0
      var known = regular.keys()
      rng.shuffle(edit known)
      matches = if is_thin { rng.below(10) } else { 10 + rng.below(known.size - 9) }
      for shelf in known[..matches] {
        post_reviewed(elena, week, shelf, if is_thin { 1 + rng.below(999) } else { regular[shelf] })
      }

      for shelf in 0..20 {
        if known[..matches].has(shelf) or rng.below(4) > 0 { continue }
        regular[shelf] = 1 + rng.below(999)
        verdict = if known.has(shelf) { "restart" } else { "accept" }
        post_reviewed(elena, week, shelf, regular[shelf], verdict)
      }

      if elena.get("{week_path(week)}/prices").int_at("items.size") == 0 {
        expect_no_prices(elena, week)
      } else {
        expect index_after(elena, week, []) == if is_thin { "null" } else { expected }
      }
    }
  })
}
