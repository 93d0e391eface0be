# Notes

## Open questions for the owner
None.

## Rules that must always hold
1. Adding an expensive store never raises the index by itself, whichever week it's added in. A
   product is only ever compared with itself in the same store. The owner accepts one limit: a
   newcomer joins at its category's level, even a guess or a passing high. In a week with no figure,
   that's its level at the last figure.
2. A smaller package at the same price counts as a price increase, compared as an exact fraction.
3. A city with too few matched prices gets no published figure that week.
4. The categories' contributions add up to the published change, to the last digit.
5. A rejected price never reaches a figure, and nor does a suspicious one until an editor accepts it,
   as listed or `unlisted`.
6. What readers have been given for a week never changes, and nor do the prices behind it. The
   exception is names: a published shrink shows the current ones, so that an editor can correct one.
7. Only the newsroom's contributors post prices, and only its editors set weights, review and publish.
8. In a week with no figure, the prices of products already known in their stores, and not restarted,
   make no difference to any later figure.
9. No week gets a figure unless its matches cover at least the city's minimum share of the basket
   that it's published under.
10. Publishing with a stamp gives readers just the summary and shrinks of that draft, or nothing.
11. Only the editor whom the operator names can take away an editor's role.
12. A sheet is saved whole or not at all, even if the server crashes or the week is being published.
13. A sheet has just the effect of posting its new rows one by one, in order.
14. Sending a saved sheet again changes nothing. It never brings back a rejected price or undoes a
    correction.
15. An answer with `since` comes from published weeks alone, and its figures never change afterwards.
16. `since` makes no difference to any answer that's asked for without it, or to any draft's stamp.
17. A week in which new weights wait has just the figure that it would have had if nobody had changed
    them.
18. A refused request to publish closes nothing.
19. An `unlisted` price is never listed as a shrink, and every figure is as if it had been accepted.
20. No week is published without a price that isn't rejected.
21. No new price is dated before 1900-01-01. One that an earlier version saved stays, and can be rejected.

## Other rules
- Anyone may make an account, but it can't write or see unpublished prices until an editor gives it
  a role. Accounts aren't deleted, and there's no reset of a forgotten password. Names that look
  alike, as with a Cyrillic letter, are allowed.
- The account that `EDITOR_NAME` names has to be an editor as the server starts. If it isn't, or the
  name isn't set, nobody can change an editor's role until the next start. Nobody changes their own.
  It makes no difference whether that account was made by the server or through `/join`.
- An editor who loses the role leaves their verdicts, and the roles that they gave, as they were.
- Readers never see who posted a price. Contributors see each other's prices, with the poster's id.
- A price is 0.01 to 100,000 pesos. A size is 0.001 to 1,000,000 grams, millilitres or pieces. The
  basket has 1 to 200 categories, each with a whole weight from 1 to 1,000,000.
- A city takes 10,000 prices a week, not counting rejected ones, and then answers 409.
- A price can't be dated later than today in Cancún, and a week can't be published until its Sunday
  has ended in Tijuana, on winter time.
- Weeks are published in order. One with no prices, or only rejected ones, may be passed over, which
  closes it too and leaves it out of the list. `no_prices` comes after every refusal but
  `draft_changed`. An empty week that an earlier version published stays.
- Prices aren't edited or deleted. Of those for one product, store and week, the latest date counts,
  and then the last one posted, so a contributor corrects a price by posting it again.
- A sheet's 4 MB are 4,194,304 bytes. An unknown city is refused first, then a closed week, then a
  file that can't be read, then bad rows, and then a sheet that would pass the week's 10,000.
- A sheet's header is in lower case. A row that stops short has empty cells for the rest. One with more
  cells than the header makes the file unreadable, since a comma may have split a number.
- A sheet that's valid CSV is read as such, even if a hand-typed comma or quote wasn't meant that way.
- An empty line has a row number, and counts as blank unless it's after the last row. Nothing else in
  a blank row is checked. A row with several faults is listed for one of them.
- In a sheet, a year has four digits, and a space may follow the `$`.
- A repeated row stands for the latest price that it repeats. So if that one is rejected, the row is
  `not_counted`, even if an earlier copy of it counts.
- A download marks any id that a spreadsheet would take for a number or a date, such as `12`, `1e5`,
  `3-4` or `5-mayo`, and any that starts with a hyphen. An empty `?store=` keeps every store.
- A product's first price in a store is never suspicious, since it moves nothing. If it's wrong by
  enough, the next one is suspicious. A smaller mistake counts as a real change.
- A verdict can be changed until its week closes. A `restart` on any of a week's prices applies to
  that product in that store for that week, even once that price is replaced. Prices are judged against
  closed weeks only, and a verdict stands even if an earlier week then changes the comparison, so review
  the weeks in order.
- A new product's category has to be in the basket. Its category and measure never change, only an
  editor renames a store or a product, and nothing is removed. Lists show the current names. Another
  brand is another product, and not a new name for this one.
- The basket may have a category with no products, and gives no warning of it.
- The basket and the minimums that apply to a week are those in force when it's published, unless new
  weights wait. Setting the same numbers again does nothing, and any others are new weights, even in
  the same proportions. `GET /basket` shows them at once, and each city starts them in its own week.
- In counting who's back or lost, a product has a match whether or not its category was in that week's
  basket. A restarted one has none that week, so it can be lost, and its next match is with the new price.
- New weights don't wait on a figure that was published before they could, or if the last figure's
  weights would make the week `out_of_range`.
- Prices in a category that has left the basket don't count toward the index or the minimums, but are
  still reviewed, and their shrinks are still listed. Like any category, it moves with the basket in
  a week when it has no match, even if it has never had one. So when it comes back, it adds only how
  it differed from the rest. Earlier versions held one that had never had a match at 100, and what it
  missed then still counts when it comes back.
- 100 stands for the prices as they were first seen, before the city's first figure.
- An editor sets each city's minimum of matches, which is 10 by default, and of coverage, which is 75,
  also for a city that was saved before there was one. Saving a city without either keeps what it had.
- Coverage goes by the weights as they were set, and not by each category's points. One match covers
  its whole category. Weeks that were published before it was measured show null, and keep their figures.
- A stamp stands for all that a draft shows, with the names in its shrinks but not their order. So it
  survives a price that changes none of that. An empty stamp is a wrong one, and any other refusal
  comes before `draft_changed`.
- Publishing refuses a stray parameter or body before it looks at the city or the week. Its `{}` may
  have JSON's spaces in it and around it.
- Each city has its own index, and they share one basket. There's no national figure.
- While a product is missing, it's taken to move with its category. When it comes back, its real
  change replaces that guess, which may move the index either way in a week when no price changed.
  The same goes for a whole store, cheap or expensive, and like any store, a new one whose prices
  hold steady softens the others' rises and falls.
- The level at which a product joined is saved as its week closes, and is never worked out again.
  So one that an earlier version saved still counts, even where it goes against rules 1 and 8.
- A package has quietly shrunk if it's smaller than when it was last seen in that store, and costs
  more per unit. Only the price that counts for each week is looked at. It's listed for each store
  when its week closes, even if that week has no figure.
- One that's smaller but costs no more per unit is watched for the next eight calendar weeks, checked
  or not, and listed once if its price gets back to the larger package's last. Another size, a
  `restart` or an `unlisted` price ends the watch. Weeks that were published before there were watches
  start none.
- `unlisted` applies to just its own price. One that replaces it in that week is judged as usual, and a
  later, smaller package is compared with it like any other.
- A bad `since` is refused before an unknown city or an unpublished week. The list of weeks and drafts
  ignore `since`, like any other parameter that they don't take.
- With `since`, a category that joined the basket later, or left it and came back, has the points of
  the weeks that it was in. Those that have left are listed just when the rest wouldn't add up without
  them, in order of id, so two whose points cancel aren't shown.
- Figures have three decimal places. A contribution may be rounded either way, so that they add up.
- A category's points are kept to a billionth. So if the only categories with a match each weigh
  under a millionth of the basket, and move differently, they're weighed against each other roughly.
- A week whose prices would take the index or a category to nothing, or past 1,000,000, is refused
  with `out_of_range` until an editor rejects or restarts them. For a category, that holds even if
  the week misses a minimum, and so gets no figure.
