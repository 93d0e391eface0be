# Notes

## Open questions for the owner
- **How few matched prices are too few?** The spec gives no number, so an editor sets it for each
  city, and it's 10 unless they do. It counts prices, and doesn't ask that they cover the basket.
- **Is a national figure wanted?** It would need a weight for each city, and the spec only speaks of
  the basket's. Each city has its own index, and they share one basket.
- **May a published week be corrected?** The spec is silent. Here an editor closes each week, and
  it's final from then on, so a price that's posted later is refused.
- **May a product that comes back move the index in a week when no price changed?** Here it may.
  While a product is missing, it's taken to move with its category. When it comes back, its real
  change replaces that guess, in either direction. Treating it as new instead would miss a package
  that left the shelf and came back smaller. The same goes for a whole store, cheap or expensive,
  and like any store, a new one whose prices hold steady softens the others' rises and falls.

## Rules that must always hold
1. Adding an expensive store never raises the index by itself. A product is only ever compared with
   itself in the same store.
2. A smaller package at the same price counts as a price increase, compared as an exact fraction.
3. A city with too few matched prices gets no published figure that week.
4. The categories' contributions add up to the published change, to the last digit.
5. A rejected price never reaches a figure, and nor does a suspicious one until an editor accepts it.
6. What readers have been given for a week never changes, and nor do the prices behind it.
7. Only the newsroom's contributors post prices, and only its editors set weights, review and publish.

## Other rules
- Anyone may make an account, but it can't write or see unpublished prices until an editor gives it
  a role. No editor can change an editor's role. Accounts aren't deleted, and there's no reset of a
  forgotten password.
- Readers never see who posted a price. Contributors see each other's prices, with the poster's id.
- A price is 0.01 to 100,000 pesos. A size is 0.001 to 1,000,000 grams, millilitres or pieces. The
  basket has 1 to 200 categories, each with a whole weight from 1 to 1,000,000.
- A city takes 10,000 prices a week, not counting rejected ones, and then answers 409.
- A price can't be dated later than today in Cancún, and a week can't be published until its Sunday
  has ended in Tijuana, on winter time.
- Weeks are published in order. One with no prices, or only rejected ones, may be passed over, which
  closes it too and leaves it out of the list.
- Prices aren't edited or deleted. Of those for one product, store and week, the latest date counts,
  and then the last one posted, so a contributor corrects a price by posting it again.
- A product's first price in a store is never suspicious, since it moves nothing. If it's wrong, the
  next one shows that.
- A verdict can be changed until its week closes. A `restart` on any of a week's prices applies to
  that product in that store for that week.
- A new product's category has to be in the basket. Its category and measure never change, only an
  editor renames a store or a product, and nothing is removed. Lists show the current names.
- The basket and the minimum that apply to a week are those in force when it's published. Setting
  the same weights again does nothing.
- Prices in a category that has left the basket don't count toward the index or the minimum, but are
  still reviewed, and their shrinks are still listed.
- 100 stands for the prices as they were first seen, before the city's first figure.
- A product that's first seen in a week with no figure joins at the level that the week's few
  matches suggest for its category, or else at the last one.
- A package has quietly shrunk if it's smaller than when it was last seen in that store, and costs
  more per unit. It's listed for each store when its week closes, even if that week has no figure.
- Figures have three decimal places. A contribution may be rounded either way, so that they add up.
- A week whose prices would take the index or a category to nothing, or past 1,000,000, is refused
  with `out_of_range` until an editor rejects or restarts them.
