# A newsroom's grocery index

An HTTP service that turns reporters' shelf prices into a chained cost-of-living index for each
city. Contributors post prices. An editor sets the basket, reviews suspicious entries and publishes
each week. Anyone can read the index, what each category contributed, and which packages quietly
shrank.

## Run it

    stet build
    EDITOR_NAME=elena EDITOR_PASSWORD='a long password' tmp/main

It listens on 127.0.0.1:8080 and keeps its data in data/. `HOST`, `PORT` and `DATA` change those,
and `HOSTS` lists the names that it answers to once it's deployed. In another shell:

    token=$(curl -s 127.0.0.1:8080/login --json '{"name":"elena","password":"a long password"}' |
      sed 's/.*"token":"\([^"]*\)".*/\1/')
    send() { curl -s -X "$1" "127.0.0.1:8080$2" -H "Authorization: Bearer $token" --json "$3"; echo; }

    send PUT /basket '{"weights":{"grains":3,"dairy":1}}'
    send PUT /cities/puebla '{"name":"Puebla","min_matches":1}'
    send PUT /cities/puebla/stores/centro '{"name":"Abarrotes del Centro"}'
    send PUT /products/arroz '{"name":"Arroz blanco","category":"grains","measure":"g"}'
    shelf='"city":"puebla","store":"centro","product":"arroz"'
    send POST /prices '{'$shelf',"date":"2026-12-08","price":32.50,"size":1,"unit":"kg"}'
    send POST /prices '{'$shelf',"date":"2026-12-15","price":32.50,"size":900,"unit":"g"}'
    send POST /cities/puebla/weeks/2026-12-07/publish ''
    send POST /cities/puebla/weeks/2026-12-14/publish ''

    curl 127.0.0.1:8080/cities/puebla/weeks/2026-12-14    # "index":111.111
    curl 127.0.0.1:8080/cities/puebla/shrinks             # "unit_price_ratio":"10/9"

### Removing an editor

The editor whom `EDITOR_NAME` named at the server's latest start can change any other editor's role,
with `PUT /members/:id/role`. It applies from that member's next request. Other editors can't, and
nobody changes their own role. Look through `GET /members` for editors whom the removed one appointed.

To replace the named editor, as when their password is stolen:
1. Choose a name that isn't in `GET /members`, in any case of letters.
2. Restart the server with that `EDITOR_NAME` and a new `EDITOR_PASSWORD`, and keep them for later
   starts. That adds the account, and the old one becomes an ordinary editor.
3. Log in with them, and change the old editor's role.

If that login fails, someone had the name already, so start again with another. The server never
changes an existing account's role or password: a stranger who signed up under the name stays a
reader, and then nobody can remove an editor. If the account is already an editor, it's the named one.

## Routes

A `:week` is the date of its Monday. You choose the ids of cities, stores, products and categories,
in lower-case letters, digits and hyphens. Lists take `?limit=`, and `?from=` with the last page's
`next`. Send an `Idempotency-Key` header to make a write safe to retry.

| Who | Route | What it does |
|-|-|-|
| Anyone | `GET /cities/:city/weeks`, `…/weeks/:week` | The index, its change and the contributions, newest first. `index` is null if too few prices matched, or their `coverage` is too low |
| | `GET /cities/:city/weeks/:week?since=` | That week, with [the change since an earlier one](#the-change-since-an-earlier-week) |
| | `GET /cities/:city/shrinks` | Packages that quietly shrank, newest week first |
| | `GET /basket`, `/cities`, `/cities/:city/stores`, `/products` | What's being measured |
| | `POST /join`, `POST /login` | Take a `name` and a `password`, and give a `token` |
| Signed in | `POST /logout`, `PUT /password` | The second takes `old_password` and `new_password` |
| Contributor | `PUT /cities/:city/stores/:id`, `PUT /products/:id` | Add one. A `measure` is `g`, `ml` or `piece` |
| | `POST /prices` | Post a price in pesos, dated from 1900-01-01 to today. A `unit` is `g`, `kg`, `ml`, `l` or `piece` |
| | `GET /cities/:city/weeks/:week/prices` | All that was posted for a week |
| | `GET /cities/:city/weeks/:week/sheet` | What's left to check, as a [price sheet](#the-price-sheet). `?store=` keeps one store |
| | `POST /cities/:city/weeks/:week/sheet` | Post the new prices in a filled-in sheet, all or none |
| Editor | `GET /members`, `PUT /members/:id/role` | Set a `role`: `reader`, `contributor` or `editor`. Only the named editor changes an editor's |
| | `PUT /basket`, `PUT /cities/:city` | Set the weights, or a city's `name`, `min_matches` and `min_coverage` |
| | `GET /cities/:city/weeks/:week/suspicious` | The prices that hold up that week |
| | `PUT /prices/:id/review` | Give any price a `verdict`: `accept`, `reject`, `restart` or `unlisted` |
| | `GET /cities/:city/weeks/:week/draft` | What publishing would show, with its shrinks and a `stamp`. This and publishing are 409 `no_prices` if the week has none, or only rejected ones |
| | `POST /cities/:city/weeks/:week/publish` | Close the week for good. With `?stamp=`, it's 409 `draft_changed` unless the draft still has the same summary and shrinks. Any other parameter is 400, and so is a body that isn't empty or `{}` |

Published shrinks show the current names of stores and products, so that an editor can correct one.
Another brand is another product, so give it its own id.

## The change since an earlier week

For a month's or a year's change, give the Monday of an earlier week, however long ago:

    curl '127.0.0.1:8080/cities/puebla/weeks/2026-12-14?since=2026-11-16'

The answer is that week's usual one, with a `since` field and these differences. They come from
published figures alone, and never change.

- `change` is this week's index minus the earlier week's.
- `percent_change` is that as a percentage of the earlier index, to the nearest thousandth, with a half
  going away from zero. It's null if that index is 0.000. **It may differ slightly from the weekly
  percentage,** which uses unrounded indexes: the same two weeks can give 7.936 here and 7.937 there.
- `contributions` has this week's categories, weights and matches. Each one's `points` is the sum of
  its points in the weeks after `since`, up to and including this one. Weeks with no figure add nothing.
- The points always add up to `change`. If they wouldn't, because categories have left the basket,
  those with points follow the rest, with a `weight` and `matched` of 0.

A `since` that's empty, or isn't a Monday before `:week`, is 400. An unknown city or an unpublished
`:week` is 404. If either week has no published figure, it's 409 `no_figure`, and the message names
that week, or the earlier if both lack one. No nearby week stands in.

## The price sheet

Reporters can work in a spreadsheet, in any week that isn't closed. The download is CSV in UTF-8:

    store,product,name,last_price,last_size,date,price,size,unit
    centro,arroz,"Arroz, blanco",30.00,1000,,,,g

It has a row for each store and product with a price in the eight weeks before, published or not, and
none yet this week. Rejected prices are ignored. `last_price` and `last_size` are from the price that
counts in the latest of those weeks. A cell that a spreadsheet would run as a formula, or an id that
it would turn into a number, has a `'` in front.

Fill in `date`, `price` and `size`, save it as UTF-8 CSV of up to 4 MB, and send it back as often as
you like:

    curl 127.0.0.1:8080/cities/puebla/weeks/2026-12-21/sheet -H "Authorization: Bearer $token" \
      -H 'Content-Type: text/csv' --data-binary @sheet.csv

- The header needs `store`, `product`, `date`, `price`, `size` and `unit`, once each, in any order.
  Other columns are ignored, and so is a `'` before an id. The header is row 1.
- A row with no price is `blank`, and is skipped. Any other follows the rules of `POST /prices`, and
  its date must be in that week. It needn't have been downloaded. A date may also be day/month/year,
  as in `5/1/2027`, and a price may start with `$`. A comma in a number is refused.
- If any row is bad, nothing is saved, and the answer is 400 `bad_rows`. Its `rows` lists the first
  100, each with its `row`, `field` and `message`.
- A row is `repeated`, and skipped, if the city already has a price with that store, product, date,
  price and converted size. That may be anyone's, even a rejected or replaced one, or an earlier
  row's. **So going back to such a price takes `POST /prices`.**
- The rest are `posted` as the sender's, in row order. The answer has those three counts, and two
  lists of row numbers: `not_counted` for the prices that are now rejected or replaced, and
  `suspicious` for those on the editor's list. A repeated row stands for the latest that it repeats.

## The method

1. **Match.** Each product's last price of the week in a store is compared with its earlier price in
   that store, per gram, millilitre or piece, as an exact fraction. A first price has no match, so a
   new store or product counts only from its second, and a city's first week has no figure.
2. **Review.** A price is suspicious if its unit price or its size is over 1.5 times the one before,
   or under two thirds of it. Its week can't be published until an editor decides. `restart` keeps
   the price but treats the product as new in that store, as after a mistyped first price.
3. **Combine by category.** Each match multiplies its category's level, as of the earlier price, by
   its fraction. The new level is the geometric mean of those (a Jevons index). So a product that
   vanishes simply drops out, and if it comes back, no change is missed or counted twice. A category
   with no match moves as the rest of the basket did, and shows `"matched":0`. That has a limit:
   in a week with a figure, a new product or store joins at its category's level, even if that's such
   a guess or a passing high, and then keeps part of it in the index. A `min_coverage` of 100 keeps
   guessed categories out of every figure.
4. **Combine by city, and chain.** The index starts at 100, which the weights divide among the
   categories. Each one's points then move with its level, and that move is its contribution. New
   weights divide up the index as it stands, so they don't move it. They may
   [wait while checking recovers](#when-new-weights-start).
5. **Withhold.** A week gets no figure if it has fewer than `min_matches` matches, or if its `coverage`
   is under `min_coverage`, which is 75 by default. The coverage is the percentage of the basket's
   weight that's in categories with a match, rounded down. The next figure compares with the prices
   from before that week, so a change that lasts counts when that product is next in a week with a
   figure. A product that's first seen in a store, or restarted, in a week with no figure is taken to
   have had that price at the city's last figure, or at 100 if there's been none. That has limits:
   whatever the newcomer's own price did before it was first seen is missed, and as in step 3, it joins
   at that figure's level even if that's a guess or a passing high.
6. **List shrinks.** A package is listed if it's smaller than when that store last had it, and costs
   more per unit. If it costs no more, as on offer, it's watched for the next eight calendar weeks, and
   listed in the first in which its price is at least the larger package's last. Another size or a
   `restart` ends the watch. `unlisted` is for a smaller package that's no shrink, as at the end of a
   bonus pack. It counts a price just as `accept` does, and if that's the price that counts for its
   week, it lists nothing, starts no watch and ends any.

### When new weights start

A guess at an unchecked price is only taken back exactly under the weights that it was made with. So
when the weights differ from those of a city's last figure, the products in the categories of either
basket are counted, store by store:
- One is *back* if its match this week is with a price from before that figure's week.
- One is *lost* if it had a match in that figure, and has none now.

If more are back than lost, and the week would have a figure under the last figure's weights, it's
drafted and published under those, and its `contributions` show them. Otherwise the new weights start.
Each week is judged afresh. That has a limit: **what's still a guess when new weights start can stay
in the index.**

### What else can mislead

- **Stores that are checked in turn** make the index swing from week to week, if their prices have moved
  differently.
- **A clearance price** stays in the index if the product is never seen in that store again.
- **A mistyped first price** is never suspicious, so its correction in a later week counts as a real
  change, unless an editor restarts it.
- **New weights that start during a sale** leave the index too low or too high for good once the sale ends.

## What's proved, and what's tested

The proofs trust the store's tables and indexes. They share these gaps, which are only tested:
- **Whole histories.** The method is proved one week at a time. That shows that each week follows the
  steps above, and not that the index ends up where the prices did. The method's limits say when it doesn't.
- **Refusals.** The proofs cover a week or a sheet that's accepted. Tests check that a good one isn't
  refused, that a week out of range is, and which refusal is sent.
- **Routes.** Tests check that each route calls the proved steps and sends their answer, and that
  `POST /prices` saves a price as it was sent, with kilos and litres converted.

**Which prices count** (src/shelves.stet, src/closing.stet)
- A week's figure comes from its weights, the city's chain and one price for each product and
  store that has any. That's a price of that city and week, which isn't rejected, and has the latest
  date. That the last one posted wins a tie is only tested.
- It's compared with the same product in the same store, and with nothing if that's new or restarted.
- A week can't be drafted or published while one of those prices is suspicious and has no verdict.
- Closing a week saves just its draft. A rejected price is never kept for a later week to compare with.

**Which weights count** (src/closing.stet, src/weighting.stet)
- A week in which new weights wait has just the figure that the last figure's weights give it. Every
  other week is worked out under the saved weights. They never wait if that would leave no figure.
- Only tested: counting the products that are back and lost, which decides whether they should wait.
  So the proofs below that compare two versions of a week take both to have the same weights.

**An expensive store** (src/chain.stet, src/shelves.stet)
- Prices that have no earlier match, such as a new store's, change nothing in that week's figure.
  From its second week a store counts like any other, so later figures can be higher or lower than
  they'd have been without it.
- If a store had always charged more, by any factor for each product, the week's figure, suspicious
  prices and shrunken products would be the same. What's saved for the next week would differ only
  by those factors. This proof starts from the prices that count, once they've been chosen.
- The index rises only if some product's price has outpaced its category since the price that it's
  compared with. An unchanged price can do that, if its category fell while it went unchecked.

**A smaller package** (src/quotes.stet, src/chain.stet, src/closing.stet)
- The comparison of two prices is the exact fraction, in lowest terms. A smaller package at the same
  or a higher price is an increase, and goes into its category's mean as that fraction.
- Making any packages smaller never makes that week's index lower. That the index goes up is only
  tested, since a tiny rise can be rounded away.
- Unless its price is `unlisted`, closing a week lists a package in just two cases. Either it's smaller
  than when that store last had it and costs more per unit, or it's being watched and is back at the
  larger package's price.
- An `unlisted` price is never listed, and leaves no watch. It goes into that week's figure, and is
  saved for later ones, just as if it had been accepted. That whole histories then agree is only tested.
- A listed package is smaller and dearer per unit than the one beside it, and is shown with both
  prices and their fraction. Its names, and reading the list a page at a time, are only tested.
- Otherwise a watch begins just when a package gets smaller at no more per unit, and lasts until it's
  listed, its size changes, it's restarted or eight weeks have passed.

**The figure** (src/levels.stet, src/chain.stet)
- A category's level is the exact geometric mean of what its own matches say, rounded down to a
  billionth of a point. One with no match, in the basket or out of it, is guessed to move as the matched
  part of the basket did. Only tests check that rounding loses no visible part of that move.
- New weights divide up the index in proportion. Each category's points then move with its level,
  and the index is their sum. **No proof says that a guess is later undone exactly.** Tests check that
  it is, if everything is checked again in the first week after the weights are changed.
- A contribution is the move in that category's points, to within a thousandth. That may be a guess, or
  the correction of one, and not a change in its prices.
- The contributions add up to the change, which is this published index minus the last. The percentage
  is of the unrounded indexes.

**A week with no figure** (src/chain.stet, src/closing.stet)
- A week has a figure just when enough of its matched prices are in the basket, and their categories
  have at least the city's minimum share of its weight. Otherwise its reply has no index. Its
  `coverage` is that share, rounded down. That a week from before coverage was measured keeps its
  figure, and shows null for it, is only tested.
- Closing it leaves the saved chain as it was, and what each known product's next price will be compared
  with, unless that's restarted. One that's new or restarted is saved with its own price, at its
  category's level as of the last figure, or at 100 if there's been none.

**The change since an earlier week** (src/spans.stet)
- Two weeks can be compared just when both have a published figure. The change is the difference between
  their indexes, and its percentage is rounded as above, or null if the earlier index is 0.000.
- It lists this week's categories in order, with their weights and matches. Any others come last, and
  only if the points wouldn't add up without them. Their order is only tested.
- Each category's points are the sum of its published ones after `since`, through this week, and later
  weeks make no difference to that sum. Together they come to all the points published in those weeks.
- Only tested: that the points of several weeks add up to `change`, that a whole answer never changes,
  that a bad `since` is refused, and that stamps and answers without `since` are as they were.

**A stamp** (src/publishing.stet)
- Publishing with a stamp goes ahead only if the week's draft has that stamp now. It then saves just
  that draft's summary and shrinks, and a refusal changes nothing.
- Only tested: that the same draft keeps its stamp, and a different one gets another. A stamp is a
  SHA-256 hash, cut to 128 bits. That one in the wrong place is refused is only tested too.

**A price sheet** (src/uploads.stet, src/checklist.stet)
- If no row is bad, each filled row gives a price with just its values, converted, in that city and
  week, as the sender's.
- Afterwards the city has every one of those prices. Nothing else is added, and no earlier price or
  verdict changes.
- A row that repeats a saved price is never added. So sending a saved sheet again changes nothing, even
  after a rejection or a correction. The same price with another date isn't a repeat, and is posted.
- A download has just the products and stores with a price in the eight weeks before and none this
  week, not counting rejected ones. Each shows one of its own such prices. That it's the one that
  counts in the latest week is only tested.
- Only tested: reading and writing the CSV, which rows are bad, `?store=`, the order of the rows in a
  download and in posting, `not_counted`, `suspicious`, and that a sheet is saved whole or not at all.

**Removing an editor** (src/accounts.stet)
- Only the named editor is given the power to change an editor's role, and never over their own.
- Only tested: that anyone without that power is refused, and that the right editor is found at the start.

**Every route** (src/state.stet). These are also checked on every write.
- Only a contributor or an editor posts a price, as themselves, or adds a store or a product. Only an
  editor sets the basket or a city, renames anything, reviews a price or closes a week. Signing in,
  giving and ranking roles, and which role may read what are only tested.
- No new price is dated before 1900.
- Weeks close in order, and only closing one moves that city's chain and what its prices are compared
  with. A week is published only if it has a price that isn't rejected. That no week with prices is
  passed over is only tested.
- Nothing changes a closed week's figure or its shrinks, or adds or alters a price in it. But a shrink
  is shown with its store's and product's current names, so renaming one changes what readers see.

**What readers see** (src/privacy.stet)
- Posting or altering a price makes no difference to the replies or refusals for a week, with or without
  `since`, the list of weeks or the list of shrinks, until a week is closed. That no other route gives a
  price away, and that a published week doesn't show who posted one, are only tested.

Checked on every write, and tested, but not proved: the limit of 10,000 prices a week.

Also tested: the whole server against a separate model of the method, with its suspicious prices and
shrinks, with new weights that wait, and with categories that leave the basket and come back; sheets and `since` against models of
their own; each route against each role; and races, crashes and disk failures while posting, sending a
sheet and publishing. The built program is given weeks of 10,000 prices, also with new weights, sheets of 4 MB, a download of
80,000 rows and a `since` across 2,600 figures of 200 categories. Publishing takes about a tenth of a
second, that `since` takes less, and those sheets take a few tenths at most.
