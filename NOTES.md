# Notes

## Open questions for the owner
- **How few matched prices are too few?** The spec gives no number, so an editor sets it for each
  city, and it's 10 unless they do. It counts prices, and doesn't ask that they cover the basket.
- **Is a national figure wanted?** It would need a weight for each city, and the spec only speaks of
  the basket's. Each city has its own index, and they share one basket.
- **May a published week be corrected?** The spec is silent. Here an editor closes each week, and
  it's final from then on, so a price that's posted later is refused.
- **May a product that comes back move the index in a week when no price changed?** Here it may.
  While a product is missing, it's taken to move with its category. When it comes back, its real
  change replaces that guess, in either direction. Treating it as new instead would miss a package
  that left the shelf and came back smaller.

## Rules that must always hold
1. Adding an expensive store never raises the index by itself. A product is only ever compared with
   itself in the same store.
2. A smaller package at the same price counts as a price increase, compared as an exact fraction.
3. A city with too few matched prices gets no published figure that week.
4. The categories' contributions add up to the published change, to the last digit.
5. A rejected price never reaches a figure, and nor does a suspicious one until an editor accepts it.
6. What readers have been given for a week never changes, and nor do the prices behind it.
7. Only the newsroom's contributors post prices, and only its editors set weights, review and publish.
