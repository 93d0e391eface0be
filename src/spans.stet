// How a city's index changed between two published weeks, and what drove it. This is worked out
// from the figures as readers were given them, so anyone can check it.
import error
import time { Date }
import server/store
import ./calendar { Week }
import ./chain { Contribution, Figure, Percent }
import ./points { Points }
import ./state { ClosedWeek }

type ClosedWeeks = store.Table<(Text, Date), ClosedWeek>  // by city and Monday

pub data Span { change: Points, percent_change: Percent?, contributions: List<Contribution> }

pub fn between(weeks: ClosedWeeks, city: Str, since: Week, week: Week) -> Span {
  require since < week

  earlier = figure_of(weeks, city, since)
  later = figure_of(weeks, city, week)
  change = later.index - earlier.index
  totals = points_by_category(weeks, city, since, week)
  Span {
    change,
    percent_change: Percent.from_ratio(100 * change.units, earlier.index.units, :half_up),
    contributions: later.contributions.map(one => {
      Contribution { ..one, points: totals[one.category] }
    }),
  }
}

fn figure_of(weeks: ClosedWeeks, city: Str, week: Week) -> Figure {
  weeks.get((city, week))?.figure else {
    // This is logged too, which is harmless for a date.
    reason = error.any_text("the week of {week} has no published figure")
    fail error.conflict(reason, code: "no_figure")
  }
}

// Adds up each category's points in the weeks after `since`, up to and including `week`. It reads
// one week at a time, since there's no limit on how many there are.
fn points_by_category(weeks: ClosedWeeks, city: Str, since: Week, week: Week) -> Map<Text, Points> {
  var totals = Map<Text, Points>()
  for row in weeks.all().under(city).after((city, since)).through((city, week)) {
    figure = row.value().figure else continue
    for one in figure.contributions { totals.get_or_insert(one.category, 0) += one.points }
  }

  totals
}
