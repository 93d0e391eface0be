# Notes

## Open questions for the owner
1. **Should a new store be able to make a guess permanent?** Dairy and meat weigh the same. In one
   week milk is up 40%, no known ham is checked, and a new store's ham is first seen. Then every
   price is back where it began, but the index stays at 109.161. Without that store it's 100.000.
   Meat was guessed to follow milk, and the new ham joined at that guess. Likewise, a store that
   joins when all prices are up 40% for a week leaves 118.322. Neither depends on its being
   expensive, but both strain rule 1. They stand because you asked that products first seen in a
   week with a figure stay as they are. To avoid the first, a newcomer could wait to join until its
   category has a match, with an exception for one whose old products are all gone. The second comes
   with averaging the stores' changes: a steady store softens the fall, and wasn't there for the rise.
2. **Who may remove an editor?** Nobody can, not even whoever runs the server. One who leaves, is
   promoted by mistake or has their password stolen can publish and appoint editors for good. Either
   editors could demote each other, or the account in `EDITOR_NAME` could outrank them.
3. **Should correcting a guess move the categories that weren't checked?** If milk rises 20% once,
   and reporters check dairy and meat in alternate weeks, the index goes 120, 100, 120, 100, where
   checking both gives 110. The minimum could also ask that the matches cover enough of the basket.
4. **Should publishing be refused if the draft has changed since the editor saw it?** A price that's
   posted in between is published unseen. A size that's mistyped by up to a third isn't suspicious,
   so it can name a brand as having shrunk, and that can't be withdrawn.
5. **Is it a quiet shrink if the smaller package starts on offer?** 1000 g at 30 pesos, then 900 g at
   27, then 900 g at 30 raises the index but is never listed. It could be listed once the price rises.
6. **Are 2 and 2 the same weights as 1 and 1?** Here they're new ones, which undo the drift in each
   category's part of the index. If milk rises by half and falls back, and the weights are doubled
   in between, the index ends at 104.167 and not 100. But it's also the only way to undo that drift.
7. **Is 10,000 prices a week enough for a city?** The spec has no limit. Repeats and corrections
   count, so 1,500 shelves that are checked daily would reach it. It keeps publishing quick.

## Rules that must always hold
1. Adding an expensive store never raises the index by itself, whichever week it's added in. A
   product is only ever compared with itself in the same store.
2. A smaller package at the same price counts as a price increase, compared as an exact fraction.
3. A city with too few matched prices gets no published figure that week.
4. The categories' contributions add up to the published change, to the last digit.
5. A rejected price never reaches a figure, and nor does a suspicious one until an editor accepts it.
6. What readers have been given for a week never changes, and nor do the prices behind it.
7. Only the newsroom's contributors post prices, and only its editors set weights, review and publish.
8. In a week with no figure, the prices of products already known in their stores, and not restarted,
   make no difference to any later figure.

## Other rules
- Anyone may make an account, but it can't write or see unpublished prices until an editor gives it
  a role. No editor can change an editor's role. Accounts aren't deleted, and there's no reset of a
  forgotten password.
- Readers never see who posted a price. Contributors see each other's prices, with the poster's id.
- A price is 0.01 to 100,000 pesos. A size is 0.001 to 1,000,000 grams, millilitres or pieces. The
  basket has 1 to 200 categories, each with a whole weight from 1 to 1,000,000.
- A city takes 10,000 prices a week, not counting rejected ones, and then answers 409.
- A price can't be dated later than today in Cancún, and a week can't be published until its Sunday
  has ended in Tijuana, on winter time.
- Weeks are published in order. One with no prices, or only rejected ones, may be passed over, which
  closes it too and leaves it out of the list.
- Prices aren't edited or deleted. Of those for one product, store and week, the latest date counts,
  and then the last one posted, so a contributor corrects a price by posting it again.
- A product's first price in a store is never suspicious, since it moves nothing. If it's wrong by
  enough, the next one is suspicious. A smaller mistake counts as a real change.
- A verdict can be changed until its week closes. A `restart` on any of a week's prices applies to
  that product in that store for that week. Prices are judged against closed weeks only, and a verdict
  stands even if an earlier week then changes the comparison, so review the weeks in order.
- A new product's category has to be in the basket. Its category and measure never change, only an
  editor renames a store or a product, and nothing is removed. Lists show the current names.
- The basket and the minimum that apply to a week are those in force when it's published. Setting
  the same numbers again does nothing, and any others are new weights, even in the same proportions.
- Prices in a category that has left the basket don't count toward the index or the minimum, but are
  still reviewed, and their shrinks are still listed. Like any category, it moves with the basket in
  a week when it has no match, even if it has never had one. So when it comes back, it adds only how
  it differed from the rest. Earlier versions held one that had never had a match at 100, and what it
  missed then still counts when it comes back.
- 100 stands for the prices as they were first seen, before the city's first figure.
- An editor sets each city's minimum of matches, which is 10 by default. It counts prices, and
  doesn't ask that they cover the basket.
- Each city has its own index, and they share one basket. There's no national figure.
- While a product is missing, it's taken to move with its category. When it comes back, its real
  change replaces that guess, which may move the index either way in a week when no price changed.
  The same goes for a whole store, cheap or expensive, and like any store, a new one whose prices
  hold steady softens the others' rises and falls.
- The level at which a product joined is saved as its week closes, and is never worked out again.
  So one that an earlier version saved still counts, even where it goes against rules 1 and 8.
- A package has quietly shrunk if it's smaller than when it was last seen in that store, and costs
  more per unit. Only the price that counts for each week is looked at. It's listed for each store
  when its week closes, even if that week has no figure.
- Figures have three decimal places. A contribution may be rounded either way, so that they add up.
- A category's points are kept to a billionth. So if the only categories with a match each weigh
  under a millionth of the basket, and move differently, they're weighed against each other roughly.
- A week whose prices would take the index or a category to nothing, or past 1,000,000, is refused
  with `out_of_range` until an editor rejects or restarts them. For a category, that holds even if
  the week has too few matches for a figure.
