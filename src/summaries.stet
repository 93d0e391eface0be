// A week's summary, which readers get once it's published, and an editor sees first in its draft.
import error
import json { Json }
import time { Date }
import ./chain { Contribution, Percent, WholePercent }
import ./points { Points }
import ./state { ClosedWeek, ClosedWeeks }

// A contribution as readers see it. Its weight is 0 if the category has left the basket.
pub data ContributionReply { category: Text, weight: Size, matched: Size, points: Points }

pub fn ContributionReply.of(one: Contribution) -> ContributionReply {
  Contribution { category, weight, matched, points } = one
  ContributionReply { category, weight, matched, points }
}

pub data WeekReply {
  city: Text,
  week: Date,
  since: Date?? = none,  // This is left out, and isn't null, unless a reader has asked for it.
  matched: Int,
  min_matches: Int,
  coverage: WholePercent?,
  min_coverage: WholePercent?,
  index: Points?,
  change: Points?,
  percent_change: Percent?,
  contributions: List<ContributionReply>,
}

pub WeekReply is Json { writes_null = true }

pub fn published(weeks: ClosedWeeks, city: Str, week: Date) -> WeekReply {
  reply(city, week, error.found(weeks.get((city, week))))
}

pub fn reply(city: Str, week: Date, closed: ClosedWeek) -> WeekReply {
  claim result.coverage == closed.coverage?.percent
  claim result.min_coverage == closed.coverage?.minimum
  claim (result.index is none)
    == (closed.matched < closed.min_matches
      or (closed.coverage is some(coverage) and coverage.percent < coverage.minimum))

  claim if closed.figure is some(figure) {
    result.index == some(figure.index)
      and result.change == some(figure.change)
      and result.percent_change == some(figure.percent_change)
      and result.contributions.size == figure.contributions.size
      and every at, one in figure.contributions {
        shown = result.contributions[at]
        (shown.category, shown.weight, shown.matched, shown.points)
          == (one.category, one.weight, one.matched, one.points)
      }
  }

  WeekReply {
    city,
    week,
    matched: closed.matched,
    min_matches: closed.min_matches,
    coverage: closed.coverage?.percent,
    min_coverage: closed.coverage?.minimum,
    index: closed.figure?.index,
    change: closed.figure?.change,
    percent_change: closed.figure?.percent_change,
    contributions: (closed.figure?.contributions else []).map(one => ContributionReply.of(one)),
  }
}
