// Compares `?since=` with what a reporter gets by adding up the published weeks by hand. The model
// counts in thousandths, and calls none of the server's code.
import random
import server/scenarios { Reply, TestClient, anonymous }
import ./newsroom {
  full_basket, date_in, expect_no_prices, post_prices, publish_week, set_random_basket, week_path,
  with_puebla,
}

with scenarios

const basket: List<(Text, Text)> = [("dairy", "milk"), ("grains", "rice"), ("meat", "ham")]

data Line { category: Text, weight: Int, matched: Int, points: Int }

fn thousandths(reply: Reply, path: Str) -> Int {
  reply.json_at(path).replace(".", "").to_int() else panic("that's a number")
}

fn lines_in(reply: Reply) -> List<Line> {
  List.filled_by(reply.int_at("contributions.size"), at => Line {
    category: reply.text_at("contributions.{at}.category"),
    weight: reply.int_at("contributions.{at}.weight"),
    matched: reply.int_at("contributions.{at}.matched"),
    points: thousandths(reply, "contributions.{at}.points"),
  })
}

fn has_figure(week: Reply) -> Bool { week.status() == 200 and week.json_at("index") != "null" }

// `weeks` has the usual answer for each week after the earlier one.
fn modeled_lines(weeks: [Reply], change: Int) -> List<Line> {
  published = weeks.filter(week => has_figure(week)).flat_map(week => lines_in(week))
  current = lines_in(weeks[weeks.size - 1])
    .map(line => { Line { ..line, points: points_of(published, line.category) } })

  if current.sum(line => line.points) == change { return current }
  current + basket.filter_map(((category, _)) => {
    points = points_of(published, category)
    if points == 0 or current.any(line => line.category == category) { return none }
    Line { category, weight: 0, matched: 0, points }
  })
}

fn points_of(lines: [Line], category: Str) -> Int {
  lines.filter(line => line.category == category).sum(line => line.points)
}

fn check_answer(answer: Reply, usual: [Reply], since: Int, week: Int) {
  if usual[week].status() == 404 {
    expect answer.status() == 404
    return
  }

  if [since, week].first_where(at => not has_figure(usual[at])) is some(lacking) {
    expect answer.status() == 409 and answer.text_at("message").contains("{date_in(lacking)}")
    return
  }

  expect answer.text_at("since") == "{date_in(since)}"
  for name in ["city", "week", "matched", "min_matches", "coverage", "min_coverage", "index"] {
    expect answer.json_at(name) == usual[week].json_at(name)
  }

  base = thousandths(usual[since], "index")
  change = thousandths(usual[week], "index") - base
  expect thousandths(answer, "change") == change
  expect thousandths(answer, "percent_change")
    == change.sign() * ((200_000 * change.abs() + base) / (2 * base))
  expect lines_in(answer) == modeled_lines(usual[since + 1..week + 1], change)
  expect lines_in(answer).sum(line => line.points) == change
}

// The week may get new weights, and may be passed over or get no figure.
fn play_week(elena: TestClient, week: Int, edit rng: random.Rng) {
  if rng.below(2) == 0 { _ = set_random_basket(elena, edit rng) }
  if rng.below(8) == 0 { return }
  checked = basket.filter(_ => rng.below(4) > 0)
  if checked.is_empty() { return expect_no_prices(elena, week) }
  for (_, product) in checked {
    _ = post_prices(elena, week, ["centro {product} {200 + rng.below(100)} 1000"])
  }

  expect publish_week(elena, week).status() == 201
}

test "any two weeks compare as their published figures add up, and always will" (seed: u64) {
  var rng = random.new(seed)
  with_puebla(basket: full_basket, (elena, _) => {
    var usual = List<Reply>(), answers = Map<Text, Text>()
    for week in 0..8 {
      play_week(elena, week, edit rng)
      usual.push(anonymous().get(week_path(week)))
      for since in 0..week {
        path = "{week_path(week)}?since={date_in(since)}"
        answer = anonymous().get(path)
        check_answer(answer, usual, since, week)
        answers[path] = answer.body
      }
    }

    for path, body in answers { expect anonymous().get(path).body == body }
  })
}
