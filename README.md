# A newsroom's grocery index

This HTTP service lets a newsroom measure for itself what groceries cost in each city. Reporters send
in the prices that they see on the shelves. An editor chooses the *basket*, which is the categories
that are measured and the weight of each, reviews suspicious prices and publishes each week. Anyone
can then read the index, what each category contributed to it, and which packages quietly shrank.

## A newsroom's week

The commands on this page run in order, on a server that starts empty. First build it and start it
with an editor's account:

    stet build
    EDITOR_NAME=elena EDITOR_PASSWORD='a long password' tmp/main

It listens on 127.0.0.1:8080 and keeps its data in data/. `HOST`, `PORT` and `DATA` change those,
and `HOSTS` lists the names that it answers to once it's deployed.

In another shell, define two helpers. `send` makes a request with someone's token, and `field` picks
a text out of a reply.

    api=127.0.0.1:8080
    send() { curl -s -X "$2" "$api$3" -H "Authorization: Bearer $1" --json "$4"; echo; }
    field() { sed 's/.*"'"$1"'":"\([^"]*\)".*/\1/'; }

**The editor sets up.** Elena logs in, sets the basket and adds a city. A real city should ask for more
than the two comparable prices a week that this one does.

    elena=$(curl -s $api/login --json '{"name":"elena","password":"a long password"}' | field token)
    send $elena PUT /basket '{"weights":{"grains":3,"dairy":1}}'
    send $elena PUT /cities/puebla '{"name":"Puebla","min_matches":2}'

**A reporter joins.** Anyone can make an account, but it can't post or see unpublished prices until an
editor gives it a role. Elena makes Ana a contributor.

    joined=$(curl -s $api/join --json '{"name":"ana","password":"another long password"}')
    ana=$(echo "$joined" | field token)
    send $elena PUT /members/$(echo "$joined" | field id)/role '{"role":"contributor"}'

**She sends prices.** Ana adds a store and two products, and posts what they cost in two weeks running.
In the second, the bag of rice has shrunk.

    send $ana PUT /cities/puebla/stores/centro '{"name":"Abarrotes del Centro"}'
    send $ana PUT /products/arroz '{"name":"Arroz, blanco","category":"grains","measure":"g"}'
    send $ana PUT /products/leche '{"name":"Leche entera","category":"dairy","measure":"ml"}'
    arroz='"city":"puebla","store":"centro","product":"arroz"'
    leche='"city":"puebla","store":"centro","product":"leche"'
    send $ana POST /prices '{'$arroz',"date":"2026-12-08","price":30,"size":1,"unit":"kg"}'
    send $ana POST /prices '{'$leche',"date":"2026-12-08","price":20,"size":1,"unit":"l"}'
    send $ana POST /prices '{'$arroz',"date":"2026-12-15","price":30,"size":900,"unit":"g"}'
    send $ana POST /prices '{'$leche',"date":"2026-12-15","price":20,"size":1,"unit":"l"}'

**The editor checks the draft, and publishes it.** A week is named by its Monday, and weeks are
published in order, once they've ended. The first has nothing to be compared with, so its index is null.

    weeks=/cities/puebla/weeks
    send $elena POST $weeks/2026-12-07/publish      # "index":null

For the second, Elena sees that no price needs her review, and reads the *draft*, which is what readers
would get. Publishing can't be undone, so she sends back the draft's *stamp*. If a late price had
changed the draft since she read it, she'd be refused.

    send $elena GET $weeks/2026-12-14/suspicious    # "items":[]
    draft=$(send $elena GET $weeks/2026-12-14/draft)
    echo "$draft"                                   # "index":108.333
    send $elena POST "$weeks/2026-12-14/publish?stamp=$(echo "$draft" | field stamp)"

**Anyone can read it.** Rice costs a ninth more per gram, and is three quarters of the basket.

    curl $api$weeks/2026-12-14                      # "index":108.333
    curl $api/cities/puebla/shrinks                 # "unit_price_ratio":"10/9"

## The method

Each city has its own index. The method uses these terms:
- The *price that counts* for a product in a store in one week is the one with the latest date that
  isn't rejected. Of several on that date, it's the last to be posted.
- A *match* is such a price together with an earlier one for the same product in the same store.
- A category's *level* follows its prices, from 100. It's *matched* in a week in which it has a match,
  and otherwise it's *guessed*.
- A week's *coverage* is the percentage of the basket's weight that's in matched categories, rounded down.
- A *figure* is a week's index, with its change and each category's contribution. A week can be
  published without one.

Each week goes through six steps.

1. **Match.** Each price that counts is compared with that product's earlier price in that store, per
   gram, millilitre or piece, as an exact fraction. A first price has no match, so a new store or
   product counts only from its second, and a city's first week has no figure.
2. **Review.** A price is suspicious if its unit price or its size is over 1.5 times the one before,
   or under two thirds of it. Its week can't be published until an editor decides. `restart` keeps
   the price but treats the product as new in that store, as after a mistyped first price.
3. **Combine by category.** Each match multiplies its category's level, as of the earlier price, by
   its fraction. The new level is the geometric mean of those (a Jevons index). So a product that
   vanishes simply drops out, and if it comes back, no change is missed or counted twice. A category
   with no match is guessed to move as the rest of the basket did, and shows `"matched":0`. That has a
   limit: in a week with a figure, a new product or store joins at its category's level, even if
   that's a guess or a passing high, and then keeps part of it in the index. A `min_coverage` of 100
   keeps guessed categories out of every figure.
4. **Combine by city, and chain.** The index starts at 100, which the weights divide among the
   categories. Each one's points then move with its level, and that move is its contribution. New
   weights divide up the index as it stands, so they don't move it. They may
   [wait while checking recovers](#when-new-weights-start).
5. **Withhold.** A week gets no figure if it has fewer than `min_matches` matches, or if its `coverage`
   is under `min_coverage`, which is 75 by default. The next figure compares with the prices from before
   that week, so a change that lasts counts when that product is next in a week with a figure. A product
   that's first seen in a store, or restarted, in a week with no figure is taken to have had that price
   at the city's last figure, or at 100 if there's been none. That has limits: whatever the newcomer's
   own price did before it was first seen is missed, and as in step 3, it joins at that figure's level
   even if that's a guess or a passing high.
6. **List shrinks.** A package is listed if it's smaller than when that store last had it, and costs
   more per unit. If it costs no more, as on offer, it's watched for the next eight calendar weeks, and
   listed in the first in which its price is at least the larger package's last. Another size or a
   `restart` ends the watch. `unlisted` is for a smaller package that's no shrink, as at the end of a
   bonus pack. It counts a price just as `accept` does, and if that's the price that counts for its
   week, it lists nothing, starts no watch and ends any.

### When new weights start

A guess at an unchecked price is only taken back exactly under the weights that it was made with. So
when the weights differ from those of a city's last figure, the products in the categories of either
basket are counted, store by store:
- One is *back* if its match this week is with a price from before that figure's week.
- One is *lost* if it had a match in that figure, and has none now.

If more are back than lost, and the week would have a figure under the last figure's weights, it's
drafted and published under those, and its `contributions` show them. Otherwise the new weights start.
Each week is judged afresh. That has a limit: **what's still a guess when new weights start can stay
in the index.**

### What else can mislead

- **Stores that are checked in turn** make the index swing from week to week, if their prices have moved
  differently.
- **A clearance price** stays in the index if the product is never seen in that store again.
- **A mistyped first price** is never suspicious, so its correction in a later week counts as a real
  change, unless an editor restarts it.
- **A contribution** may be a guess, or the correction of one, and not a change in that category's prices.
- **A new store** counts like any other from its second week. If its prices hold steady, it softens the
  others' rises and falls, and it can change the week in which new weights start.
- **New weights that start during a sale** leave the index too low or too high for good once the sale ends.

## Routes

A `:week` is the date of its Monday. You choose the ids of cities, stores, products and categories,
in lower-case letters, digits and hyphens. Lists take `?limit=`, and `?from=` with the last page's
`next`. Send an `Idempotency-Key` header to make a write safe to retry.

| Who | Route | What it does |
|-|-|-|
| Anyone | `GET /cities/:city/weeks`, `…/weeks/:week` | The index, its change and the contributions, newest first. `index` is null if too few prices matched, or their `coverage` is too low |
| | `GET /cities/:city/weeks/:week?since=` | That week, with [the change since an earlier one](#the-change-since-an-earlier-week) |
| | `GET /cities/:city/shrinks` | Packages that quietly shrank, newest week first |
| | `GET /basket`, `/cities`, `/cities/:city/stores`, `/products` | What's being measured |
| | `POST /join`, `POST /login` | Take a `name` and a `password`, and give a `token` |
| Signed in | `POST /logout`, `PUT /password` | The second takes `old_password` and `new_password` |
| Contributor | `PUT /cities/:city/stores/:id`, `PUT /products/:id` | Add one. A `measure` is `g`, `ml` or `piece` |
| | `POST /prices` | Post a price in pesos, dated from 1900-01-01 to today. A `unit` is `g`, `kg`, `ml`, `l` or `piece` |
| | `GET /cities/:city/weeks/:week/prices` | All that anyone posted for a week |
| | `GET /cities/:city/weeks/:week/sheet` | What's left to check, as a [price sheet](#the-price-sheet). `?store=` keeps one store |
| | `POST /cities/:city/weeks/:week/sheet` | Post the new prices in a filled-in sheet, all or none |
| Editor | `GET /members`, `PUT /members/:id/role` | Set a `role`: `reader`, `contributor` or `editor`. Only the named editor changes an editor's |
| | `PUT /basket`, `PUT /cities/:city` | Set the weights, or a city's `name`, `min_matches` and `min_coverage` |
| | `GET /cities/:city/weeks/:week/suspicious` | The prices that hold up that week |
| | `PUT /prices/:id/review` | Give any price a `verdict`: `accept`, `reject`, `restart` or `unlisted` |
| | `GET /cities/:city/weeks/:week/draft` | What publishing would show, with its shrinks and a `stamp`. This and publishing are 409 `no_prices` if the week has none, or only rejected ones |
| | `POST /cities/:city/weeks/:week/publish` | Close the week for good. With `?stamp=`, it's 409 `draft_changed` unless the draft still has the same summary and shrinks. Any other parameter is 400, and so is a body that isn't empty or `{}` |

Published shrinks show the current names of stores and products, so that an editor can correct one.
Another brand is another product, so give it its own id.

## The price sheet

Reporters can work in a spreadsheet, in any week that isn't closed. Ana downloads the third week's:

    curl -s $api$weeks/2026-12-21/sheet -H "Authorization: Bearer $ana"

It's CSV in UTF-8:

```csv
store,product,name,last_price,last_size,date,price,size,unit
centro,arroz,"Arroz, blanco",30.00,900,,,,g
centro,leche,Leche entera,20.00,1000,,,,ml
```

It has a row for each store and product with a price in the eight weeks before, published or not, and
none yet this week. Rejected prices are ignored. `last_price` and `last_size` are from the price that
counts in the latest of those weeks. A cell that a spreadsheet would run as a formula, or an id that
it would turn into a number, has a `'` in front.

She fills in `date`, `price` and `size`, saves it as UTF-8 CSV of up to 4 MB, and can send it back as
often as she likes. Here the shell stands in for her spreadsheet:

    printf '%s\n' 'store,product,date,price,size,unit' \
      'centro,arroz,22/12/2026,30,900,g' 'centro,leche,22/12/2026,22,1000,ml' > sheet.csv
    curl $api$weeks/2026-12-21/sheet -H "Authorization: Bearer $ana" \
      -H 'Content-Type: text/csv' --data-binary @sheet.csv    # "posted":2

- The header needs `store`, `product`, `date`, `price`, `size` and `unit`, once each, in any order.
  Other columns are ignored, and so is a `'` before an id. The header is row 1.
- A row with no price is `blank`, and is skipped. Any other follows the rules of `POST /prices`, and
  its date must be in that week. It needn't have been downloaded. A date may also be day/month/year,
  as in `5/1/2027`, and a price may start with `$`. A comma in a number is refused.
- If any row is bad, nothing is saved, and the answer is 400 `bad_rows`. Its `rows` lists the first
  100, each with its `row`, `field` and `message`.
- A row is `repeated`, and skipped, if the city already has a price with that store, product, date,
  price and converted size. That may be anyone's, even a rejected or replaced one, or an earlier
  row's. **So going back to such a price takes `POST /prices`.**
- The rest are `posted` as the sender's, in row order. The answer has those three counts, and two
  lists of row numbers: `not_counted` for the prices that are now rejected or replaced, and
  `suspicious` for those on the editor's list. A repeated row stands for the latest that it repeats,
  so it's `not_counted` if that one is rejected, even if an earlier copy counts.

## The change since an earlier week

For a month's or a year's change, give the Monday of an earlier week, however long ago. Both weeks
need a figure, so Elena first publishes the week of that sheet:

    send $elena POST $weeks/2026-12-21/publish      # "index":110.833
    curl "$api$weeks/2026-12-21?since=2026-12-14"   # "change":2.500

The answer is that week's usual one, with a `since` field and these differences. They come from
published figures alone, and never change.

- `change` is this week's index minus the earlier week's.
- `percent_change` is that as a percentage of the earlier index, to the nearest thousandth, with a half
  going away from zero. It's null if that index is 0.000. **It may differ slightly from the weekly
  percentage,** which uses unrounded indexes: the same two weeks can give 7.936 here and 7.937 there.
- `contributions` has this week's categories, weights and matches. Each one's `points` is the sum of
  its points in the weeks after `since`, up to and including this one. Weeks with no figure add nothing.
- The points always add up to `change`. If they wouldn't, because categories have left the basket,
  those with points follow the rest, with a `weight` and `matched` of 0.

A `since` that's empty, or isn't a Monday before `:week`, is 400. An unknown city or an unpublished
`:week` is 404. If either week has no published figure, it's 409 `no_figure`, and the message names
that week, or the earlier if both lack one. No nearby week stands in.

## Removing an editor

The editor whom `EDITOR_NAME` named at the server's latest start can change any other editor's role,
with `PUT /members/:id/role`. It applies from that member's next request. Other editors can't, and
nobody changes their own role. Look through `GET /members` for editors whom the removed one appointed.

To replace the named editor, as when their password is stolen:
1. Choose a name that isn't in `GET /members`, in any case of letters.
2. Restart the server with that `EDITOR_NAME` and a new `EDITOR_PASSWORD`, and keep them for later
   starts. That adds the account, and the old one becomes an ordinary editor.
3. Log in with them, and change the old editor's role.

If that login fails, someone had the name already, so start again with another. The server never
changes an existing account's role or password: a stranger who signed up under the name stays a
reader, and then nobody can remove an editor. If the account is already an editor, it's the named one.

## What's proved, and what's tested

A proof covers every input, and a test covers the ones that it tries. `stet prove --thorough` and
`stet test --thorough --scripts` run them all.

### SPEC.md's three rules

1. **Adding an expensive store never raises the index by itself.** It's proved that first prices, such
   as a new store's, change nothing in their week's figure or in the choice of its weights. It's also
   proved that if a store had always charged more, by any factor for each product, the week would have
   the same weights, figure, suspicious prices and shrunken products, and what's saved for the next
   would differ only by those factors. Both proofs start from the prices that count, and from the same
   earlier figures and matches. From its second week a store counts like any other, so later figures
   can be higher or lower than without it. (src/expensive_stores.stet)
2. **A smaller package at the same price is a price increase.** It's proved that two prices compare as
   an exact fraction in lowest terms, that this one is a rise and enters its category's mean as that
   fraction, and that under the same weights, smaller packages never make a week's index lower. That
   the index goes up is only tested, since a tiny rise can be rounded away. (src/quotes.stet,
   src/specs/chain.stet)
3. **A city with too few matches gets no figure.** It's proved that a week has a figure just when its
   matches in the basket reach both of the city's minimums, and that otherwise its reply has no index.
   Closing such a week leaves the index and the levels alone, and also what each known product will be
   compared with, unless that's restarted. (src/chain.stet, src/closing.stet)

### What no proof covers

The proofs trust the store's tables and indexes. They share these gaps, which are only tested:
- **Whole histories.** The method is proved one week at a time, which doesn't show that the index ends
  up where the prices did. **No proof says that a guess is later undone exactly.** Tests check that it
  is, if everything is checked again in the first week after the weights change.
- **Refusals.** The proofs cover a week or a sheet that's accepted. Tests check that a good one isn't
  refused, that a week out of range is, and which refusal is sent.
- **Routes.** Tests check that each route calls the proved steps and sends their answer, and that
  `POST /prices` saves a price as it was sent, with kilos and litres converted.

### The rest

| Subject | What's proved | What's only tested |
|-|-|-|
| Prices (src/sightings.stet) | A figure uses one price for each product and store, which is of that week, isn't rejected and has the latest date. A suspicious one needs a verdict first. A rejected one is never kept for later weeks. | The last price to be posted wins a tie. |
| Figures (src/chain.stet) | A level is the exact geometric mean of its matches, rounded down to a billionth, or is guessed from the matched part of the basket. The index rises only if some price, even an unchanged one, has outpaced its category. Each contribution is its category's move, to within a thousandth, and they add up to the change. | Rounding loses no visible part of a guess. Weeks from before there was coverage keep their figures. |
| Weights (src/weighting.stet) | New weights divide up the index in proportion. A week in which they wait has just the figure that the old ones give it, and any other is worked out under the saved ones. | The right products are counted as back and lost. |
| Shrinks (src/shrinks.stet) | Packages are listed and watched just as step 6 says, and each is shown with both prices and their fraction. An `unlisted` price is never listed, and under the same weights it enters a figure as an accepted one does. | The list has the right names and pages. |
| `since` (src/spans.stet) | The change and its percentage are as described above. Each category's points are the sum of its published ones, later weeks don't alter that sum, and no published point is left out of the total. | The points add up to `change`, a whole answer never changes, and those that left the basket are in order. |
| Stamps (src/publishing.stet) | Publishing with a stamp goes ahead only if the draft has that stamp now, and saves just its summary and shrinks. | The same draft keeps its stamp, which is 128 bits of a SHA-256 hash, and a different one gets another. A misplaced one is refused. |
| Sheets (src/uploads.stet, src/checklist.stet) | Each filled row of a good sheet is saved with just its values, unless it repeats a price, and nothing else changes. So sending it again changes nothing. A download has just the products and stores that are left to check, each with one of its own recent prices. | The CSV is read and written rightly, and the right rows are bad, `not_counted` or `suspicious`. Rows are in order, `?store=` filters them, and the price shown is the latest. A sheet is saved whole or not at all. |
| Every write (src/state.stet), where these are also checked as it runs | Only contributors and editors post prices, as themselves, and only editors set the basket or a city, rename, review or publish. No new price is dated before 1900. Weeks close in order, each with a price that isn't rejected, and their prices, figures and saved shrinks never change. | Signing in and giving roles work, and each role reads only what it may. No week with prices is passed over. The limit of 10,000 prices a week holds, and is checked on every write. |
| Editors (src/accounts.stet) | Only the named editor is given the power to change an editor's role, and never over their own. | Anyone without that power is refused, and the right editor is found at the start. |
| Privacy (src/privacy.stet) | Posting or altering a price makes no difference to what readers get for a week, the list of weeks or the shrinks, until a week is closed. | No other route gives a price away, and readers can't tell who posted one. |

The tests also compare the whole server with separate models of the method, of sheets and of `since`.
They try each route as each role, and try races, crashes and disk failures while posting and
publishing. The built program is given weeks of 10,000 prices, sheets of 4 MB, a download of 80,000
rows and a `since` across 2,600 figures of 200 categories. None of those requests takes more than a
few tenths of a second.
