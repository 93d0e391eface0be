// How a city's index changed between two published weeks, and what drove it. This is worked out
// from the figures as readers were given them, so anyone can check it.
import error
import time { Date }
import server/store
import ./calendar { Week }
import ./chain { Contribution, Figure, Percent }
import ./points { Points }
import ./state { ClosedWeek }

type ClosedWeeks = store.Table<(Text, Date), ClosedWeek>  // by city and Monday

// A contribution as readers see it. Its weight is 0 if the category has left the basket.
pub data ContributionReply { category: Text, weight: Size, matched: Size, points: Points }

pub fn ContributionReply.of(one: Contribution) -> ContributionReply {
  Contribution { category, weight, matched, points } = one
  ContributionReply { category, weight, matched, points }
}

pub data Span { change: Points, percent_change: Percent?, contributions: List<ContributionReply> }

pub fn between(weeks: ClosedWeeks, city: Str, since: Week, week: Week) -> Span {
  require since < week

  earlier = figure_of(weeks, city, since)
  later = figure_of(weeks, city, week)
  change = later.index - earlier.index
  Span {
    change,
    percent_change: Percent.from_ratio(100 * change.units, earlier.index.units, :half_up),
    contributions: contributions(later.contributions, points_by_category(weeks, city, since, week)),
  }
}

// Lists a week's categories with their totals. Those that have left the basket follow, but only if
// the list wouldn't add up to the change without them (rule 4 in NOTES.md).
fn contributions(usual: [Contribution], take totals: Map<Text, Points>) -> List<ContributionReply> {
  var listed = List<ContributionReply>(), left = totals
  for one in usual {
    points = left.swap_remove(one.category) else panic("the week's own points were added up")
    listed.push(ContributionReply { ..ContributionReply.of(one), points })
  }

  if left.values().sum(points => points.units) == 0 { return listed }
  departed = left.map((category, points) => {
    ContributionReply { category, weight: 0, matched: 0, points }
  })

  listed + departed.filter(one => one.points != 0).sorted_by(one => one.category[..])
}

fn figure_of(weeks: ClosedWeeks, city: Str, week: Week) -> Figure {
  weeks.get((city, week))?.figure else {
    // This is logged too, which is harmless for a date.
    reason = error.any_text("the week of {week} has no published figure")
    fail error.conflict(reason, code: "no_figure")
  }
}

// Adds up each category's points in the weeks after `since`, up to and including `week`. It reads
// one week at a time, since there's no limit on how many there are.
fn points_by_category(weeks: ClosedWeeks, city: Str, since: Week, week: Week) -> Map<Text, Points> {
  var totals = Map<Text, Points>()
  for row in weeks.all().under(city).after((city, since)).through((city, week)) {
    figure = row.value().figure else continue
    for one in figure.contributions { totals.get_or_insert(one.category, 0) += one.points }
  }

  totals
}
