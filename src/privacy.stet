// Readers never see an unpublished price, or who posted any price. Nothing calls these functions,
// which are here to be proved. Each makes a reply, changes the posted prices, and makes it again.
import time { Date }
import ./calendar { Week }
import ./paging { Wanted }
import ./shrinks
import ./state { Entry, State }
import ./weeks

pub fn a_week_hides_prices(
  edit state: State,
  id: Str,
  entry: Entry,
  city: Str,
  week: Week,
  since: Date?,
) -> ProofOnly<Bool> fails nothing {
  claim result

  before = outcome(() => weeks.published_week(state, city, week, since))
  state.entries.put(id, entry)
  after = outcome(() => weeks.published_week(state, city, week, since))
  proof_only(identical(before, after))
}

pub fn the_weeks_hide_prices(
  edit state: State,
  id: Str,
  entry: Entry,
  city: Str,
  wanted: Wanted,
) -> ProofOnly<Bool> fails nothing {
  claim result

  before = outcome(() => weeks.published_weeks(state, city, wanted))
  state.entries.put(id, entry)
  after = outcome(() => weeks.published_weeks(state, city, wanted))
  proof_only(identical(before, after))
}

pub fn the_shrinks_hide_prices(
  edit state: State,
  id: Str,
  entry: Entry,
  city: Str,
  wanted: Wanted,
) -> ProofOnly<Bool> fails nothing {
  claim result

  before = outcome(() => shrinks.published(state, city, wanted))
  state.entries.put(id, entry)
  after = outcome(() => shrinks.published(state, city, wanted))
  proof_only(identical(before, after))
}

// A refusal could give a price away too.
type Outcome<T, E> = replied(T) | refused(E)

fn outcome<T, E>(reply: fn() -> T fails E) -> Outcome<T, E> {
  :replied(reply() catch failure { return :refused(failure) })
}
