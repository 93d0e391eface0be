// How a city's index changed between two published weeks, and what drove it. This is worked out
// from the figures as readers were given them, so anyone can check it.
import error
import time { Date }
import ./calendar { Week }
import ./chain { Contribution, Figure, Percent }
import ./points { Points }
import ./state { ClosedWeeks }
import ./summaries { ContributionReply, WeekReply }

// Returns a week's usual reply, but with the changes since an earlier week.
pub fn reply(weeks: ClosedWeeks, city: Str, since: Date, week: Week) -> WeekReply {
  if not (since.weekday() == 1 and since < week) {
    fail error.with_field(error.bad_request("it must be the Monday of an earlier week"), "since")
  }

  usual = summaries.published(weeks, city, week)
  Span { change, percent_change, contributions } = between(weeks, city, Week(since), week)
  WeekReply { ..usual, since: some(some(since)), change, percent_change, contributions }
}

data Span { change: Points, percent_change: Percent?, contributions: List<ContributionReply> }

fn between(weeks: ClosedWeeks, city: Str, since: Week, week: Week) -> Span {
  require since < week
  spec first = weeks.row((city, since))?.figure
  spec last = weeks.row((city, week))?.figure
  spec count = Size(time.days_between(since, week) / 7)
  claim succeeds == (first is not none and last is not none)

  // The percentage is to the nearest thousandth, and a half goes away from zero. No index is over
  // 1,000,000, but a stored row's type doesn't say so.
  claim if succeeds and first is some(earlier) and last is some(later) {
    (base, change) = (earlier.index.units, result.change.units)
    change == later.index.units - base
      and (if base == 0 { result.percent_change is none })
      and if 0 < base <= 1_000_000_000 and 0 <= later.index.units <= 1_000_000_000 {
        result.percent_change is some(percent)
          and if change >= 0 {
            -base < 2 * (percent.units * base - change * 100_000) <= base
          } else {
            -base <= 2 * (percent.units * base - change * 100_000) < base
          }
      }
  }

  claim if succeeds and last is some(later) {
    begins_with(result.contributions, later.contributions)
  }

  claim if succeeds {
    every one in result.contributions {
      one.points.units == points_after(weeks, city, since, count, one.category)
    }
  }

  // No published point goes missing, whatever has happened to the basket.
  claim if succeeds {
    result.contributions.sum(one => one.points.units) == all_points_after(weeks, city, since, count)
  }

  earlier = figure_of(weeks, city, since)
  later = figure_of(weeks, city, week)
  change = later.index - earlier.index
  totals = points_by_category(weeks, city, since, Size(time.days_between(since, week) / 7))
  Span {
    change,
    percent_change: Percent.from_ratio(100 * change.units, earlier.index.units, :half_up),
    contributions: contributions(later.contributions, totals),
  }
}

// Whether `shown` has a week's categories in their order, each with its weight and matches. Any
// others come after them, and have neither.
spec fn begins_with(shown: [ContributionReply], usual: [Contribution]) -> Bool {
  shown.size >= usual.size and every at, one in shown {
    if at < usual.size {
      (one.category, one.weight, one.matched)
        == (usual[at].category, usual[at].weight, usual[at].matched)
    } else {
      one.weight == 0 and one.matched == 0 and one.points != 0
    }
  }
}

// The contributions that were published `count` weeks after `since`.
spec fn published_after(weeks: ClosedWeeks, city: Str, since: Week, count: Size) -> [Contribution] {
  monday = since.plus_days(7 * count) else return []
  figure = weeks.row((city, monday))?.figure else return []
  figure.contributions
}

// A category's published points in the `count` weeks after `since`, in thousandths.
spec fn points_after(
  weeks: ClosedWeeks,
  city: Str,
  since: Week,
  count: Size,
  category: Str,
) -> Int {
  if count == 0 { return 0 }
  points_after(weeks, city, since, count - 1, category)
    + points_in(published_after(weeks, city, since, count), category)
}

spec fn points_in(published: [Contribution], category: Str) -> Int {
  published.sum(one => if one.category == category { one.points.units } else { 0 })
}

spec fn all_points_after(weeks: ClosedWeeks, city: Str, since: Week, count: Size) -> Int {
  if count == 0 { return 0 }
  all_points_after(weeks, city, since, count - 1)
    + published_after(weeks, city, since, count).sum(one => one.points.units)
}

// Publishing only adds later weeks, so it never changes a total that readers have been given.
pub proof fn later_weeks_change_no_total(
  weeks: ClosedWeeks,
  afterwards: ClosedWeeks,
  city: Str,
  since: Week,
  count: Size,
  category: Str,
) {
  require every day: Date {
    time.days_between(since, day) > 7 * count
      or afterwards.row((city, day)) == weeks.row((city, day))
  }

  claim points_after(afterwards, city, since, count, category)
    == points_after(weeks, city, since, count, category)

  if count > 0 {
    later_weeks_change_no_total(weeks, afterwards, city, since, count - 1, category)
  }
}

// Lists a week's categories with their totals. Those that have left the basket follow, but only if
// the list wouldn't add up to the change without them (rule 4 in NOTES.md).
fn contributions(usual: [Contribution], take totals: Map<Text, Points>) -> List<ContributionReply> {
  claim begins_with(result, usual)
  claim every one in result { totals.get(one.category) == some(one.points) }
  claim result.sum(one => one.points.units) == totals.values().sum(points => points.units)
  claim result.size == usual.size or result[usual.size..].sum(one => one.points.units) != 0

  spec whole = totals.values().sum(points => points.units)
  var listed = List<ContributionReply>(), left = totals
  for one in usual {
    invariant listed.sum(line => line.points.units) + left.values().sum(points => points.units)
      == whole

    points = left.swap_remove(one.category) else panic("the week's own points were added up")
    listed.push(ContributionReply { ..ContributionReply.of(one), points })
  }

  if left.values().sum(points => points.units) == 0 { return listed }
  departed = left.map((category, points) => {
    ContributionReply { category, weight: 0, matched: 0, points }
  })

  listed + departed.filter(one => one.points != 0).sorted_by(one => one.category[..])
}

fn figure_of(weeks: ClosedWeeks, city: Str, week: Week) -> Figure {
  weeks.get((city, week))?.figure else {
    // This is logged too, which is harmless for a date.
    reason = error.any_text("the week of {week} has no published figure")
    fail error.conflict(reason, code: "no_figure")
  }
}

// Adds up each category's points in the `count` weeks after `since`. It reads one week at a time,
// since there's no limit on how many there are.
fn points_by_category(
  weeks: ClosedWeeks,
  city: Str,
  since: Week,
  count: Size,
) -> Map<Text, Points> {
  claim every category: Text {
    (result.get(category) else 0).units == points_after(weeks, city, since, count, category)
  }

  claim result.values().sum(points => points.units) == all_points_after(weeks, city, since, count)

  var totals = Map<Text, Points>()
  for done in 0..count {
    invariant every category: Text {
      (totals.get(category) else 0).units == points_after(weeks, city, since, done, category)
    }

    invariant totals.values().sum(points => points.units)
      == all_points_after(weeks, city, since, done)

    monday = since.plus_days(7 * (done + 1)) else panic("the span ends in a published week")
    _ = weeks.read((city, monday), closed => {
      if closed.figure is some(figure) { add_points(edit totals, figure.contributions) }
    })
  }

  totals
}

fn add_points(edit totals: Map<Text, Points>, published: [Contribution]) {
  claim every category: Text {
    (totals.get(category) else 0).units
      == ((old totals).get(category) else 0).units + points_in(published, category)
  }

  claim totals.values().sum(points => points.units)
    == (old totals).values().sum(points => points.units) + published.sum(one => one.points.units)

  for one in published { totals.get_or_insert(one.category, 0) += one.points }
}
