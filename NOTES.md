# Notes

## Open questions for the owner
None.

## Rules that must always hold
1. Adding an expensive store never raises the index by itself, whichever week it's added in. A
   product is only ever compared with itself in the same store. The owner accepts one limit: a
   newcomer joins at its category's level, even a guess or a passing high. In a week with no figure,
   that's its level at the last figure.
2. A smaller package at the same price counts as a price increase, compared as an exact fraction.
3. A city gets no figure for a week with too few matches, or whose matches cover less than the city's
   minimum share of the basket that the week is published under.
4. The categories' contributions add up to the published change, to the last digit.
5. A rejected price never reaches a figure, and nor does a suspicious one until an editor accepts it.
   An `unlisted` price counts in every figure as an accepted one does, and is never listed as a shrink.
6. What readers are given for a week, with or without `since`, comes from published weeks alone. It
   never changes, and nor do the prices behind it. The exception is names: a published shrink shows
   the current ones, so that an editor can correct one.
7. Only the newsroom's contributors post prices, and only its editors set weights, review and publish.
   Only the editor whom the operator names can take away an editor's role.
8. In a week with no figure, the prices of products already known in their stores, and not restarted,
   make no difference to any later figure.
9. A week in which new weights wait has just the figure that it would have had if nobody had changed
   them.
10. A refused request to publish closes nothing, and one that's accepted with a stamp gives readers just
    the summary and shrinks of that stamp's draft.
11. No week is published without a price that isn't rejected.
12. A sheet has just the effect of posting its new rows one by one, in order, so sending it again never
    changes anything, brings back a rejected price or undoes a correction. It's saved whole or not at
    all, even if the server crashes or the week is being published.
13. No new price is dated before 1900-01-01. One that an earlier version saved stays, and can be rejected.

## Other rules
These are the ones that neither SPEC.md nor README.md gives.

**Accounts**
- Accounts aren't deleted, and there's no reset of a forgotten password. Names that look alike, as with
  a Cyrillic letter, are allowed.
- If `EDITOR_NAME` isn't set, or its account isn't an editor as the server starts, nobody can change an
  editor's role until the next start.
- An editor who loses the role leaves their verdicts, and the roles that they gave, as they were.
- Readers never see who posted a price. Contributors see the poster's id.

**Cities, the basket and the catalog**
- The cities share one basket, and there's no national figure.
- A city's `min_matches` is 10 by default. The default `min_coverage` also applies to a city that was
  saved before there was one. Saving a city without either keeps what it had.
- The basket has 1 to 200 categories, each with a whole weight from 1 to 1,000,000. It may have a
  category with no products, and gives no warning of it.
- A new product's category has to be in the basket. Its category and measure never change, only an
  editor renames a store or a product, and nothing is removed.

**Prices and verdicts**
- A price is 0.01 to 100,000 pesos. A size is 0.001 to 1,000,000 grams, millilitres or pieces. The
  latest date that a price can have is today's in Cancún.
- A city's 10,000 prices a week don't include rejected ones. Past that, it answers 409.
- Prices aren't edited or deleted, so a contributor corrects one by posting it again.
- A verdict can be changed until its week closes. Prices are judged against closed weeks only, and a
  verdict stands even if an earlier week then changes the comparison, so review the weeks in order.
- A `restart` on any of a week's prices applies to that product in that store for that week, even once
  that price is replaced.

**Sheets**
- A sheet's 4 MB are 4,194,304 bytes. An unknown city is refused first, then a closed week, then a
  file that can't be read, then bad rows, and then a sheet that would pass the week's 10,000.
- A sheet's header is in lower case. A row that stops short has empty cells for the rest. One with more
  cells than the header makes the file unreadable, since a comma may have split a number.
- A sheet that's valid CSV is read as such, even if a hand-typed comma or quote wasn't meant that way.
- An empty line has a row number, and counts as blank unless it's after the last row. Nothing else in
  a blank row is checked. A row with several faults is listed for one of them.
- In a sheet, a year has four digits, and a space may follow the `$`.
- The ids that a download marks include `12`, `1e5`, dates such as `3-4` and `5-mayo`, and any that
  starts with a hyphen. An empty `?store=` keeps every store.

**Publishing**
- A week can't be published until its Sunday has ended in Tijuana, on winter time.
- A week with no prices, or only rejected ones, may be passed over, which closes it too and leaves it
  out of the list. An empty week that an earlier version published stays.
- Publishing refuses a stray parameter or body before it looks at the city or the week. Its `{}` may
  have JSON's spaces in it and around it. Its last two refusals are `no_prices` and then `draft_changed`.
- A stamp covers the names in a draft's shrinks, but not their order. An empty stamp is a wrong one.
- A week whose prices would take the index or a category to nothing, or past 1,000,000, is refused
  with `out_of_range` until an editor rejects or restarts them. For a category, that holds even if
  the week misses a minimum, and so gets no figure.

**New weights**
- The basket and the minimums that apply to a week are those in force when it's published, unless new
  weights wait. Setting the same numbers again does nothing, and any others are new weights, even in
  the same proportions. `GET /basket` shows them at once, and each city starts them in its own week.
- In counting who's back or lost, a product has a match whether or not its category was in that week's
  basket. A restarted one has none that week, so it can be lost, and its next match is with the new price.
- New weights don't wait on a figure that was published before they could, or if the last figure's
  weights would make the week `out_of_range`.

**Figures**
- 100 stands for the prices as they were first seen, before the city's first figure.
- Figures have three decimal places. A contribution may be rounded either way, so that they add up.
- A category's points are kept to a billionth. So if the only categories with a match each weigh
  under a millionth of the basket, and move differently, they're weighed against each other roughly.
- Coverage goes by the weights as they were set, and not by each category's points. Weeks that were
  published before there was coverage show null for it, and keep their figures.
- While a product or a whole store is missing, it's taken to move with its category. When it comes back,
  its real change replaces that guess, which may move the index either way in a week when no price changed.
- Prices in a category that has left the basket don't count toward the index or the minimums, but are
  still reviewed, and their shrinks are still listed. It moves with the basket in a week when it has no
  match, even if it has never had one, so when it comes back, it adds only how it differed from the rest.
  Earlier versions held one that had never had a match at 100, and what it missed then still counts.
- The level at which a product joined is saved as its week closes, and is never worked out again.
  So one that an earlier version saved still counts, even where it goes against rules 1 and 8.

**Shrinks**
- Only the price that counts for each week is looked at. A shrink is listed for each store when its week
  closes, even if that week has no figure. A later, smaller package is compared with an `unlisted` one
  like any other.
- Weeks that were published before there were watches start none.

**`since`**
- A bad `since` is refused before an unknown city or an unpublished week. The list of weeks and drafts
  ignore `since`, like any other parameter that they don't take.
- Categories that have left the basket are listed in order of id. Two whose points cancel aren't shown,
  if the rest add up without them.
