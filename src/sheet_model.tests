// A plain model of the price sheet, as README.md describes it. It keeps one list of all that has
// been posted, and searches it for every answer.
import json
import random
import server/scenarios { TestClient }
import ./newsroom { date_in, give_verdict, hire, post_price, publish_week, week_path, with_puebla }
import ./sheet_steps { counts, left_in, send_to, warnings }

with scenarios

data Seen { store: Text, product: Text, week: Int, day: Int, pesos: Int, grams: Int }
data Posted { seen: Seen, sender: Text, is_rejected: Bool = false }

const stores: List<Text> = ["centro", "norte"]
const products: List<Text> = ["beans", "rice"]

// There are few choices, so that rows often repeat and replace each other. 50 pesos is a jump.
fn random_price(week: Int, edit rng: random.Rng) -> Seen {
  Seen {
    store: stores[rng.below(2)],
    product: products[rng.below(2)],
    week,
    day: 6 * rng.below(2),
    pesos: [20, 20, 50][rng.below(3)],
    grams: [900, 1000, 1000][rng.below(3)],
  }
}

fn random_spelling(seen: Seen, edit rng: random.Rng) -> Text {
  date = date_in(seen.week, seen.day)
  day = if rng.below(2) == 0 { "{date}" } else { "{date.day}/{date.month}/{date.year}" }
  size = if rng.below(2) == 0 { "{seen.grams},g" } else { "{F64(seen.grams) / 1000.0},kg" }
  "{seen.store},{seen.product},{day},{seen.pesos},{size}"
}

// Returns the position of the price that counts for a product in a store in one week.
fn counting(all: [Posted], store: Str, product: Str, week: Int) -> Int? {
  var found: Int? = none
  for at, Posted { seen, is_rejected, .. } in all {
    if is_rejected or seen.store != store or seen.product != product or seen.week != week {
      continue
    }

    if found is some(other) and all[other].seen.day > seen.day { continue }
    found = at
  }

  found
}

fn modeled_download(all: [Posted], week: Int) -> List<Text> {
  var lines = List<Text>()
  for store in stores {
    for product in products {
      if counting(all, store, product, week) is not none { continue }
      for ago in 1..=8 {
        last = all[counting(all, store, product, week - ago) else continue].seen
        lines.push("{store},{product},{product.upper_ascii()},{last.pesos}.00,{last.grams},,,,g")
        break
      }
    }
  }

  lines
}

// Checks that the server has just the model's prices for a week, in order, and returns their ids by
// their positions in the model.
fn check_prices(elena: TestClient, all: [Posted], week: Int) -> Map<Int, Text> {
  listed = elena.get("{week_path(week)}/prices")
  var ids = Map<Int, Text>()
  for at, Posted { seen, sender, .. } in all {
    if seen.week != week { continue }
    item = "items.{ids.size}"
    expect ["store", "product", "date", "contributor"].map(
      field => listed.text_at("{item}.{field}")
    ) == [seen.store, seen.product, "{date_in(week, seen.day)}", sender]
    expect listed.json_at("{item}.price") == "{seen.pesos}.00"
    expect listed.json_at("{item}.size") == "{seen.grams}.000"
    ids[at] = listed.text_at("{item}.id")
  }

  expect listed.int_at("items.size") == ids.size
  ids
}

fn check_sheet(
  elena: TestClient,
  sender: (TestClient, Text),
  week: Int,
  edit all: List<Posted>,
  edit rng: random.Rng,
) {
  var file = "store,product,date,price,size,unit", rows = List<(Int, Seen)>(), blank = 0
  before = all.size
  for number in 2..2 + rng.below(8) {
    if rng.below(5) == 0 {
      file.add("\ncentro,rice,,,,g")
      blank += 1
      continue
    }

    seen = random_price(week, edit rng)
    file.add("\n{random_spelling(seen, edit rng)}")
    rows.push((number, seen))
    if not all.any(one => one.seen == seen) { all.push(Posted { seen, sender: sender.1 }) }
  }

  answer = send_to(sender.0, week_path(week), file)
  posted = all.size - before
  expect counts(answer) == (posted, rows.size - posted, blank)

  ids = check_prices(elena, all, week)
  editors_list = elena.get("{week_path(week)}/suspicious")
  var not_counted = List<Int>(), suspicious = List<Int>()
  for (number, seen) in rows {
    at = all.find_last_where(one => one.seen == seen) else panic("it was posted or repeated")
    if counting(all, seen.store, seen.product, week) != some(at) { not_counted.push(number) }
    if editors_list.contains(ids[at]) { suspicious.push(number) }
  }

  expect warnings(answer) == "{json.encode(not_counted)} {json.encode(suspicious)}"

  // Sending it again changes nothing.
  again = send_to(elena, week_path(week), file)
  expect (counts(again), warnings(again)) == ((0, rows.size, blank), warnings(answer))
  expect check_prices(elena, all, week) == ids
}

test "sheets do what a plain model says, among single prices and rejections" (seed: u64) {
  var rng = random.new(seed)
  with_puebla((elena, _) => {
    reporters = [hire("beto"), hire("carla")]
    var all = List<Posted>(), week = -40
    for round in 0..4 {
      for _ in 0..rng.below(6) {
        reporter = reporters[rng.below(2)]
        match rng.below(4) {
          0 => {
            seen = random_price(week, edit rng)
            line = "{seen.store} {seen.product} {seen.pesos} {seen.grams}"
            expect post_price(reporter.0, date_in(week, seen.day), line).status() == 201
            all.push(Posted { seen, sender: reporter.1 })
          }
          1 => for at, id in check_prices(elena, all, week) {
            if rng.below(2) == 0 { continue }
            expect give_verdict(elena, id, "reject").status() == 200
            all[at].is_rejected = true
          }
          else => check_sheet(elena, reporter, week, edit all, edit rng)
        }

        expect left_in(elena, "{date_in(week)}") == modeled_download(all, week)
      }

      // The first week gives later prices something to be suspicious beside. The rest stay open.
      if round == 0 {
        has_a_price = all.any(one => not one.is_rejected)
        expect publish_week(elena, week).status() == if has_a_price { 201 } else { 409 }
      }

      week += [1, 1, 4, 7, 8, 9][rng.below(6)]
    }
  })
}
