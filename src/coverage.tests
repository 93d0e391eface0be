// A week needs matches in enough of the basket, and not just enough of them, to get a figure.
import server/scenarios { anonymous }
import ./newsroom {
  gourmet_ham, ham, index_after, indexes, milk_and_ham, milk_at, post_prices, week_path,
  with_puebla,
}

with scenarios

fn coverage_in(week: Int) -> Int { anonymous().get(week_path(week)).int_at("coverage") }

test "a store that's added while half the basket is unchecked doesn't join at a guess" {
  (minimum, third, fourth) = each((75, "null", "100.000"), (50, "140.000", "109.161"))
  with_puebla(basket: "dairy 1, meat 1", min_coverage: minimum, (elena, _) => {
    expect indexes(elena, [milk_and_ham, milk_and_ham]) == ["null", "100.000"]
    expect indexes(elena, [milk_at(28) + gourmet_ham, milk_and_ham + gourmet_ham], from: 2)
      == [third, fourth]
    expect coverage_in(2) == 50 and coverage_in(3) == 100
  })
}

test "checking the categories in alternate weeks doesn't make the index swing" {
  with_puebla(basket: "dairy 1, meat 1", min_coverage: 75, (elena, _) => {
    expect indexes(elena, [milk_and_ham, milk_at(24), ham, milk_at(24), milk_at(24) + ham])
      == ["null", "null", "null", "null", "110.000"]
  })
}

test "a week has to reach the minimum coverage without rounding up" {
  (dairy, meat, minimum, coverage, index) =
    each((3, 1, 75, 75, "110.000"), (3, 1, 76, 75, "null"), (749, 251, 75, 74, "null"))
  with_puebla(basket: "dairy {dairy}, meat {meat}", min_coverage: minimum, (elena, _) => {
    _ = indexes(elena, [milk_and_ham])
    _ = post_prices(elena, 1, ["centro milk 22 1000"])
    drafted = elena.get("{week_path(1)}/draft")
    expect drafted.int_at("summary.coverage") == coverage
    expect drafted.int_at("summary.min_coverage") == minimum
    expect index_after(elena, 1, []) == index
    expect anonymous().get(week_path(1)).body == drafted.json_at("summary")
  })
}
