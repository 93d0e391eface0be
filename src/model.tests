// Compares the whole server with a plain model of the method in README.md. The model works in
// floats and logarithms, and calls none of the server's code.
import random
import server/scenarios { TestClient, anonymous }
import ./newsroom {
  categories, full_basket, set_random_basket, stores, date_in, expect_no_prices, give_verdict,
  post_price, products, publish_week, week_path, with_puebla,
}

with scenarios

data Posted {
  id: Text = "",
  store: Text,
  product: Text,
  category: Text,
  day: Int,
  pesos: Int,
  size: Int,
  verdict: Text,
}

fn Posted.shelf(self) -> (Text, Text) { (@store, @product) }

// Returns each shelf's last price of the week that isn't rejected.
fn standing_in(posts: [Posted]) -> Map<(Text, Text), Posted> {
  var standing = Map<(Text, Text), Posted>()
  for post in posts.sorted_by(one => one.day) {
    if post.verdict != "reject" { standing[post.shelf()] = post }
  }

  standing
}

data Remembered { unit_price: F64, level: F64, week: Int }

fn Posted.remembered_at(self, levels: Map<Text, F64>, week: Int) -> Remembered {
  Remembered { unit_price: F64(@pesos) / F64(@size), level: levels[@category], week }
}

// A figure's week, the weights that it had, and each price that had a match in it.
data LastFigure { week: Int, weights: Map<Text, Int>, matched: List<Posted> }

data Model {
  min_matches: Int,
  min_coverage: Int,
  weights: Map<Text, Int> = Map(),
  last_figure: LastFigure? = none,
  index: F64 = 100.0,
  levels: Map<Text, F64> = Map.of(categories, category => (category, 100.0)),
  // How much of each category the basket holds, so that the index is what the basket costs.
  amounts: Map<Text, F64> = Map(),
  shelves: Map<(Text, Text), Remembered> = Map(),
  last_seen: Map<(Text, Text), Posted> = Map(),
  // Each shelf's weeks and prices since it was new or restarted.
  histories: Map<(Text, Text), List<(Int, Posted)>> = Map(),
}

// Returns each price that stands and has an earlier one, along with that.
fn Model.compared(self, posts: [Posted]) -> List<(Posted, Posted)> {
  standing_in(posts).filter_map((shelf, now) => {
    if posts.any(post => post.shelf() == shelf and post.verdict == "restart") { return none }
    (try @last_seen.get(shelf), now)
  })
}

fn is_jump(before: Int, now: Int) -> Bool { F64(now) > 1.5 * F64(before) or 3 * now < 2 * before }

// Returns the id of each price that holds up the week, and why, in the order of their ids.
fn Model.suspicious(self, posts: [Posted]) -> List<(Text, Text)> {
  found: List<(Text, Text)> = @compared(posts).filter_map(((before, now)) => {
    if now.verdict != "" { return none }
    if is_jump(before.pesos * now.size, now.pesos * before.size) { return (now.id, "price_jump") }
    if is_jump(before.size, now.size) { (now.id, "size_jump") } else { none }
  })

  found.sorted()
}

// Looks back for the larger package that this one replaced on offer, if it's to be listed now.
fn Model.replaced_on_offer(self, week: Int, now: Posted) -> Posted? {
  history = @histories[now.shelf()]
  at = try history.find_last_where(((_, post)) => post.size != now.size)
  (larger, (first_week, offer)) = (history[at].1, try history.get(at + 1))
  was_on_offer = offer.size < larger.size and offer.pesos * larger.size <= larger.pesos * offer.size
  is_first_back =
    now.pesos >= larger.pesos and history[at + 1..].all(((_, post)) => post.pesos < larger.pesos)
  was_unlisted = history[at + 1..].any(((_, post)) => post.verdict == "unlisted")
  if was_on_offer and is_first_back and not was_unlisted and week <= first_week + 8 {
    larger
  } else {
    none
  }
}

// Returns a line for each package that quietly shrank, in alphabetical order.
fn Model.shrinks(self, week: Int, posts: [Posted]) -> List<Text> {
  found = @compared(posts).filter_map(((last, now)) => {
    if now.verdict == "unlisted" { return none }
    before = @replaced_on_offer(week, now) else last
    (cost, earlier_cost) = (now.pesos * before.size, before.pesos * now.size)
    if now.size >= before.size or cost <= earlier_cost { return none }
    common = cost.gcd(earlier_cost)
    "{date_in(week, now.day)} {now.store} {now.product} {before.size}.000 {now.size}.000 "
      + "{cost / common}/{earlier_cost / common}"
  })

  found.sorted()
}

// Returns the percentage of the weights that's in categories with a match.
fn coverage(weights: Map<Text, Int>, matched: [Posted]) -> F64 {
  covered = weights.map((category, weight) => {
    if matched.any(post => post.category == category) { weight } else { 0 }
  })

  F64(100 * covered.sum()) / F64(weights.values().sum())
}

fn Model.matched(self, posts: [Posted]) -> List<Posted> { @compared(posts).map(((_, now)) => now) }

fn Model.has_figure(self, weights: Map<Text, Int>, matched: [Posted]) -> Bool {
  matched.count(post => weights.has(post.category)) >= @min_matches
    and coverage(weights, matched) >= F64(@min_coverage)
}

// Returns the weights that a week is published under.
fn Model.weights_for(self, posts: [Posted]) -> Map<Text, Int> {
  last = @last_figure else return @weights
  either = last.weights.keys() + @weights.keys()
  matched = @matched(posts)
  back = matched.count(now => either.has(now.category) and @shelves[now.shelf()].week < last.week)
  lost = last.matched.count(then => {
    either.has(then.category) and not matched.any(now => now.shelf() == then.shelf())
  })

  if back > lost and @has_figure(last.weights, matched) { last.weights } else { @weights }
}

// Returns the contribution of each category in the basket, or none if the week gets no figure.
fn Model.close_week(edit self, week: Int, posts: [Posted]) -> List<F64>? {
  (weights, matched) = (@weights_for(posts), @matched(posts))
  standing = standing_in(posts)
  for key, post in standing { @last_seen[key] = post }
  for post in posts {
    if post.verdict != "restart" { continue }
    _ = @shelves.swap_remove(post.shelf())
    _ = @histories.swap_remove(post.shelf())
  }

  for key, post in standing { @histories.get_or_insert(key, []).push((week, post)) }

  var logarithms = Map<Text, List<F64>>()
  for key, post in standing {
    earlier = @shelves.get(key) else continue
    estimate = earlier.level * F64(post.pesos) / F64(post.size) / earlier.unit_price
    logarithms.get_or_insert(post.category, []).push(estimate.ln())
  }

  if not @has_figure(weights, matched) {
    // A newcomer is taken to have had its price at the last figure, and the rest is forgotten.
    for key, post in standing {
      if not @shelves.has(key) { @shelves[key] = post.remembered_at(@levels, week) }
    }

    return none
  }

  if @last_figure?.weights != some(weights) {
    @amounts = Map()
    for category, weight in weights {
      @amounts[category] = @index * F64(weight) / F64(weights.values().sum()) / @levels[category]
    }
  }

  @last_figure = LastFigure { week, weights, matched }
  var levels = copy @levels, cost_before = 0.0, cost_now = 0.0
  for category, found in logarithms {
    levels[category] = (found.sum() / F64(found.size)).exp()
    amount = @amounts.get(category) else continue
    cost_before += amount * @levels[category]
    cost_now += amount * levels[category]
  }

  for category, level in @levels {
    if not logarithms.has(category) { levels[category] = level * cost_now / cost_before }
  }

  for key, post in standing { @shelves[key] = post.remembered_at(levels, week) }
  contributions =
    @amounts.map((category, amount) => amount * (levels[category] - @levels[category]))
  @index += contributions.sum()
  @levels = levels
  contributions
}

fn random_post(edit rng: random.Rng) -> Posted {
  (product, category, _) = products[rng.below(products.size)]
  Posted {
    store: stores[rng.below(stores.size)],
    product,
    category,
    day: rng.below(7),
    pesos: 20 + rng.below(20),
    size: [600, 800, 900, 1000][rng.below(4)],
    verdict: match rng.below(12) {
      0 => "reject"
      1 => "restart"
      2 => "unlisted"
      else => ""
    },
  }
}

// The model isn't told that the gourmet store charges 37 times as much, since that mustn't matter.
fn send(elena: TestClient, week: Int, post: Posted) -> Posted {
  pesos = if post.store == "gourmet" { 37 * post.pesos } else { post.pesos }
  line = "{post.store} {post.product} {pesos} {post.size}"
  id = post_price(elena, date_in(week, post.day), line).text_at("id")
  if post.verdict != "" { expect give_verdict(elena, id, post.verdict).status() == 200 }
  Posted { ..post, id }
}

fn listed_as_suspicious(elena: TestClient, week: Int) -> List<(Text, Text)> {
  listed = elena.get("{week_path(week)}/suspicious")
  List
    .filled_by(listed.int_at("items.size"), at => {
      (listed.text_at("items.{at}.entry.id"), listed.text_at("items.{at}.reason"))
    })
    .sorted()
}

// Gives verdicts until nothing holds up the week. Rejecting one price may uncover another.
fn review(
  elena: TestClient,
  week: Int,
  model: Model,
  edit posts: List<Posted>,
  edit rng: random.Rng,
) {
  loop {
    suspicious = model.suspicious(posts)
    expect listed_as_suspicious(elena, week) == suspicious
    (id, _) = suspicious.first() else return
    expect publish_week(elena, week).text_at("error") == "needs_review"

    edit post = posts.first_where(one => one.id == id) else panic("the model found it there")
    post.verdict = ["accept", "accept", "reject", "restart", "unlisted"][rng.below(5)]
    expect give_verdict(elena, id, post.verdict).status() == 200
  }
}

// Returns the shrinks at `path`, as `Model.shrinks` writes them.
fn shrinks_in(reply: scenarios.Reply, path: Str) -> List<Text> {
  List
    .filled_by(reply.int_at("{path}.size"), at => {
      item = "{path}.{at}"
      [
        reply.text_at("{item}.date"),
        reply.text_at("{item}.store"),
        reply.text_at("{item}.product"),
        reply.json_at("{item}.before.size"),
        reply.json_at("{item}.after.size"),
        reply.text_at("{item}.unit_price_ratio"),
      ].join(" ")
    })
    .sorted()
}

fn distance(reply: scenarios.Reply, path: Str, modeled: F64) -> F64 {
  ((reply.json_at(path).to_float() else panic("that's a number")) - modeled).abs()
}

test "the server publishes what a plain model works out" (seed: u64) {
  var rng = random.new(seed)
  var model = Model {
    min_matches: 1 + rng.below(4),
    min_coverage: [0, 0, 50, 75, 100][rng.below(5)],
  }

  with_puebla(full_basket, model.min_matches, model.min_coverage, (elena, _) => {
    var all_shrinks = List<Text>()
    for week in 0..8 {
      if week == 0 or rng.below(3) == 0 { model.weights = set_random_basket(elena, edit rng) }

      var posts = List<Posted>()
      for _ in 0..rng.below(12) { posts.push(send(elena, week, random_post(edit rng))) }
      review(elena, week, model, edit posts, edit rng)
      if standing_in(posts).is_empty() {
        expect_no_prices(elena, week)
        continue
      }

      shrinks = model.shrinks(week, posts)
      expect shrinks_in(elena.get("{week_path(week)}/draft"), "shrinks") == shrinks
      published = publish_week(elena, week)
      weights = model.weights_for(posts)
      expect F64(published.int_at("coverage")) == coverage(weights, model.matched(posts)).floor()
      all_shrinks += shrinks
      expect shrinks_in(anonymous().get("/cities/puebla/shrinks"), "items") == all_shrinks

      contributions = model.close_week(week, posts) else {
        expect published.json_at("index") == "null"
        continue
      }

      // The index is rounded to the nearest thousandth, and a contribution to either neighbor.
      expect distance(published, "index", model.index) < 0.000_501
      expect published.int_at("contributions.size") == contributions.size
      for at, points in contributions {
        expect published.int_at("contributions.{at}.weight") == weights.values()[at]
        expect distance(published, "contributions.{at}.points", points) < 0.001_001
      }
    }
  })
}

// The test above seldom keeps a size for long, and ends before any watch can run out.
test "the server lists the model's shrinks when sizes last and weeks are skipped" (seed: u64) {
  var rng = random.new(seed)
  var model = Model { min_matches: 1 + rng.below(3), min_coverage: 0 }
  with_puebla(basket: "dairy 1, grains 3", min_matches: model.min_matches, (elena, _) => {
    model.weights = Map.of_pairs([("dairy", 1), ("grains", 3)])
    var week = -100, all_shrinks = List<Text>()
    for _ in 0..12 {
      week += [1, 1, 1, 3, 4, 7, 8, 9][rng.below(8)]
      var posts = List<Posted>()
      for store in ["centro", "gourmet"] {
        known = model.last_seen.get((store, "rice"))?.size else 1000
        size = if rng.below(3) == 0 { 800 + 100 * rng.below(3) } else { known }
        post = Posted {
          ..random_post(edit rng),
          store,
          product: "rice",
          category: "grains",
          pesos: 24 + 3 * rng.below(3),
          size,
        }

        posts.push(send(elena, week, post))
      }

      review(elena, week, model, edit posts, edit rng)
      if standing_in(posts).is_empty() {
        expect_no_prices(elena, week)
        continue
      }

      all_shrinks += model.shrinks(week, posts)
      expect publish_week(elena, week).status() == 201
      expect shrinks_in(anonymous().get("/cities/puebla/shrinks"), "items") == all_shrinks
      _ = model.close_week(week, posts)
    }
  })
}
