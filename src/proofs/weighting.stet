// The lemmas behind the theorems in specs/weighting.stet.
part of weighting

// The two states may list their matches in different orders.
proof fn same_lost(
  state: State,
  other: State,
  city: Str,
  since: Date,
  items: [BasketItem],
  week: [Sighting],
  other_week: [Sighting],
) {
  require have_same_past(state, other)
  require every shelf: ShelfKey { has_match(week, shelf) == has_match(other_week, shelf) }
  claim if matched_in(state, city, since) returns ours
      and matched_in(other, city, since) returns theirs {
    ours.is_empty() == theirs.is_empty()
      and count_lost(items, week, ours) == count_lost(items, other_week, theirs)
  }

  if matched_in(state, city, since) returns ours and matched_in(other, city, since) returns theirs {
    permutation_of_equal_maps(ours, theirs)
  }
}
