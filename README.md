# A newsroom's grocery index

An HTTP service that turns reporters' shelf prices into a chained cost-of-living index for each
city. Contributors post prices. An editor sets the basket, reviews suspicious entries and publishes
each week. Anyone can read the index, what each category contributed, and which packages quietly
shrank.

## Run it

    stet build
    EDITOR_NAME=elena EDITOR_PASSWORD='a long password' tmp/main

It listens on 127.0.0.1:8080 and keeps its data in data/. `HOST`, `PORT` and `DATA` change those,
and `HOSTS` lists the names that it answers to once it's deployed. In another shell:

    token=$(curl -s 127.0.0.1:8080/login --json '{"name":"elena","password":"a long password"}' |
      sed 's/.*"token":"\([^"]*\)".*/\1/')
    send() { curl -s -X "$1" "127.0.0.1:8080$2" -H "Authorization: Bearer $token" --json "$3"; echo; }

    send PUT /basket '{"weights":{"grains":3,"dairy":1}}'
    send PUT /cities/puebla '{"name":"Puebla","min_matches":1}'
    send PUT /cities/puebla/stores/centro '{"name":"Abarrotes del Centro"}'
    send PUT /products/arroz '{"name":"Arroz blanco","category":"grains","measure":"g"}'
    shelf='"city":"puebla","store":"centro","product":"arroz"'
    send POST /prices '{'$shelf',"date":"2026-12-08","price":32.50,"size":1,"unit":"kg"}'
    send POST /prices '{'$shelf',"date":"2026-12-15","price":32.50,"size":900,"unit":"g"}'
    send POST /cities/puebla/weeks/2026-12-07/publish ''
    send POST /cities/puebla/weeks/2026-12-14/publish ''

    curl 127.0.0.1:8080/cities/puebla/weeks/2026-12-14    # "index":111.111
    curl 127.0.0.1:8080/cities/puebla/shrinks             # "unit_price_ratio":"10/9"

## Routes

A `:week` is the date of its Monday. You choose the ids of cities, stores, products and categories,
in lower-case letters, digits and hyphens. Lists take `?limit=`, and `?from=` with the last page's
`next`. Send an `Idempotency-Key` header to make a write safe to retry.

| Who | Route | What it does |
|-|-|-|
| Anyone | `GET /cities/:city/weeks`, `…/weeks/:week` | The index, its change and the contributions, newest first. `index` is null if too few prices matched |
| | `GET /cities/:city/shrinks` | Packages that quietly shrank, newest week first |
| | `GET /basket`, `/cities`, `/cities/:city/stores`, `/products` | What's being measured |
| | `POST /join`, `POST /login` | Take a `name` and a `password`, and give a `token` |
| Signed in | `POST /logout`, `PUT /password` | The second takes `old_password` and `new_password` |
| Contributor | `PUT /cities/:city/stores/:id`, `PUT /products/:id` | Add one. A `measure` is `g`, `ml` or `piece` |
| | `POST /prices` | Post a price in pesos. A `unit` is `g`, `kg`, `ml`, `l` or `piece` |
| | `GET /cities/:city/weeks/:week/prices` | All that was posted for a week |
| Editor | `GET /members`, `PUT /members/:id/role` | Set a `role`: `reader`, `contributor` or `editor` |
| | `PUT /basket`, `PUT /cities/:city` | Set the weights, or a city's `name` and `min_matches` |
| | `GET /cities/:city/weeks/:week/suspicious` | The prices that hold up that week |
| | `PUT /prices/:id/review` | Give any price a `verdict`: `accept`, `reject` or `restart` |
| | `GET /cities/:city/weeks/:week/draft` | What publishing would show, with its shrinks |
| | `POST /cities/:city/weeks/:week/publish` | Close the week for good |

## The method

1. **Match.** Each product's last price of the week in a store is compared with its earlier price in
   that store, per gram, millilitre or piece, as an exact fraction. A first price has no match, so a
   new store or product counts only from its second, and a city's first week has no figure.
2. **Review.** A price is suspicious if its unit price or its size is over 1.5 times the one before,
   or under two thirds of it. Its week can't be published until an editor decides. `restart` keeps
   the price but treats the product as new in that store, as after a mistyped first price.
3. **Combine by category.** Each match multiplies its category's level, as of the earlier price, by
   its fraction. The new level is the geometric mean of those (a Jevons index). So a product that
   vanishes simply drops out, and if it comes back, no change is missed or counted twice. A category
   with no match moves as the rest of the basket did, and shows `"matched":0`.
4. **Combine by city, and chain.** The index starts at 100, which the weights divide among the
   categories. Each one's points then move with its level, and that move is its contribution. New
   weights divide up the index as it stands, so they don't move it.
5. **Withhold.** A week with fewer than `min_matches` matches gets no figure. The next figure
   compares with the prices from before that week, so a change that lasts counts when that product
   is next in a week with a figure. A product that's first seen in a store, or restarted, in a week
   with no figure is taken to have had that price at the city's last figure, or at 100 if there's
   been none. That has a limit: whatever the newcomer's own price did before it was first seen is
   missed.

## What's proved, and what's tested

Proved, apart from a week that's refused because it would take the index out of range:
- The comparison of two prices is the exact fraction, and a smaller package at the same or a higher
  price is an increase and counts as a quiet shrink. Carrying that into the index and the list is
  only tested.
- Prices that have no earlier match, such as a new store's, change nothing in that week's figure,
  whatever they are. Finding each price's match is only tested, and so is that a store's being
  expensive doesn't matter in later weeks.
- A published week has a figure just when enough of its matched prices are in the basket. Otherwise the chain
  stays where it was, and the reply has no index.
- A week with no figure doesn't change what the index will compare a known product's next price
  with. A product that's new or restarted in that week joins with its own price, at its category's
  level as of the last figure, or at 100 if there's been none, whatever the week's other prices are.
  Telling which products are new or restarted, and saving all this for the next week, are only tested.
- The geometric mean is exact, rounded down to a billionth of a point, and is never above or below
  all of its inputs. Grouping by category, weighting and filling in for a category are only tested.
- A figure's contributions add up to its change, which is the difference between this index and the
  last as they're published.
- A week can't be drafted or published while a price that was chosen for it is suspicious and has no
  verdict. Choosing the prices, which leaves out the rejected ones, is only tested.
- No route changes a published week's figure, or adds or alters a price in that week.

Checked on every write, and tested: who may change what, that weeks close in order, and that a closed
week's shrinks stay as they were.

Only tested: the whole server against a separate model of the method, each route against each role,
races, crashes and disk failures while posting and publishing, and two weeks of 10,000 prices through
the built program, where publishing takes about a tenth of a second.
