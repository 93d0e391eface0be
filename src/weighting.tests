// When new weights start, and when they wait for checking to recover.
import server/scenarios { TestClient, anonymous, start }
import ./newsroom {
  date_in, ham, index_after, indexes, lujo_ham, milk_and_ham, milk_at, post_prices, set_basket,
  set_min_coverage, week_path, with_milk_and_ham,
}

with scenarios

const first = -9  // the week of 2026-11-02

const norte_milk: List<Text> = ["norte milk 20 1000"]
const dearer_ham: List<Text> = ["centro ham 22 1000"]

// A weight of 0 leaves meat out of the basket.
fn set_weights(elena: TestClient, dairy: Int, meat: Int) {
  var weights = Map<Text, Int>()
  weights["dairy"] = dairy
  if meat > 0 { weights["meat"] = meat }
  set_basket(elena, weights)
}

// Returns the weights that readers see for a week, as in "dairy 3, meat 1".
fn weights_in(week: Int) -> Text {
  shown = anonymous().get(week_path(week))
  lines = List.filled_by(shown.int_at("contributions.size"), at => {
    "{shown.text_at("contributions.{at}.category")} {shown.int_at("contributions.{at}.weight")}"
  })

  lines.join(", ")
}

// Runs a scene in which meat was guessed at the last figure, which is the third week's.
fn with_meat_guessed(scene: fn(TestClient)) {
  with_milk_and_ham(dairy: 3, meat: 1, elena => {
    expect indexes(elena, [milk_and_ham, milk_and_ham, milk_at(28)], first)
      == ["null", "100.000", "140.000"]
    scene(elena)
  })
}

// The same, but it's only norte's milk that was unchecked. The weights have since become 3 and 1.
fn with_norte_unchecked(scene: fn(TestClient)) {
  with_milk_and_ham(dairy: 1, meat: 3, elena => {
    set_min_coverage(elena, 100)
    usual = milk_and_ham + norte_milk
    expect indexes(elena, [usual, usual, milk_at(28) + ham], first)
      == ["null", "100.000", "110.000"]
    set_weights(elena, 3, 1)
    scene(elena)
  })
}

test "new weights wait until a guessed category has been corrected" {
  with_meat_guessed(elena => {
    set_weights(elena, 1, 3)
    _ = post_prices(elena, first + 3, ["centro milk 28 1000", "centro ham 20 1000"])
    drafted = elena.get("{week_path(first + 3)}/draft").json_at("summary")
    expect indexes(elena, [[], milk_at(28) + dearer_ham], first + 3) == ["130.000", "139.750"]
    expect anonymous().get(week_path(first + 3)).body == drafted
    expect weights_in(first + 3) == "dairy 3, meat 1"
    expect weights_in(first + 4) == "dairy 1, meat 3"

    span = anonymous().get("{week_path(first + 3)}?since={date_in(first + 1)}")
    expect span.json_at("change") == "30.000" and span.json_at("contributions.1.points") == "0.000"
  })
}

test "a guessed category is corrected before it leaves the basket" {
  with_meat_guessed(elena => {
    set_weights(elena, 1, 0)
    expect indexes(elena, [milk_at(28) + ham], first + 3) == ["130.000"]
    expect weights_in(first + 3) == "dairy 3, meat 1"
  })
}

test "new weights wait for one unchecked store, even past a week with no figure and a restart" {
  is_delayed = each(false, true)
  with_norte_unchecked(elena => {
    var week = first + 3
    if is_delayed {
      expect index_after(elena, week, ["norte milk 20 1000"]) == "null"
      start([])
      week += 1
    }

    all = milk_at(28) + ham + norte_milk
    expect indexes(elena, [all, all], week) == ["104.580", "104.580"]
    expect weights_in(week) == "dairy 1, meat 3" and weights_in(week + 1) == "dairy 3, meat 1"
  })
}

test "a category that went unchecked while it was out of the basket is corrected before it rejoins" {
  with_milk_and_ham(dairy: 1, meat: 1, elena => {
    expect indexes(elena, [milk_and_ham, milk_and_ham], first) == ["null", "100.000"]
    set_weights(elena, 1, 0)
    expect indexes(elena, [milk_at(28)], first + 2) == ["140.000"]
    set_weights(elena, 1, 1)
    expect indexes(elena, [milk_at(28) + ham, milk_at(28) + dearer_ham], first + 3)
      == ["140.000", "147.000"]
    expect weights_in(first + 3) == "dairy 1" and weights_in(first + 4) == "dairy 1, meat 1"
  })
}

test "new weights don't wait if as many products are lost as are back" {
  with_norte_unchecked(elena => {
    expect indexes(elena, [norte_milk + ham], first + 3) == ["86.429"]
    expect weights_in(first + 3) == "dairy 3, meat 1"
  })
}

test "new weights don't wait for a store that was new at the last figure" {
  with_milk_and_ham(dairy: 3, meat: 1, elena => {
    _ = indexes(elena, [milk_and_ham, milk_and_ham + lujo_ham], first)
    set_weights(elena, 1, 3)
    expect indexes(elena, [milk_at(28) + ham + lujo_ham], first + 2) == ["110.000"]
  })
}
