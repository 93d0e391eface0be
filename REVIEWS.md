# Reviews

The owner has settled both bugs and all 15 questions below. README.md and NOTES.md say what holds today.

## 2027-01-09, at dc14b65

One bug, and none in `since` itself. Everything here was seen in the built server.

### Bug: new weights move the index for good if a category was guessed at the last figure

Dairy weighs 3 and meat 1. Puebla has `min_matches` 1, the default `min_coverage` and one store, with
leche (dairy) and jamon (meat), always of size 1000. These weeks of 2026 are published. Just before
11-23, the weights become dairy 1 and meat 3.

| Week | Leche | Jamon | Right index | Published | Meat's published points |
|-|-|-|-|-|-|
| 11-02 | 20 | 20 | null | null | |
| 11-09 | 20 | 20 | 100.000 | 100.000 | 0.000 |
| 11-16 | 28 | not checked | 140.000 | 140.000 | 10.000, a guess |
| 11-23 | 28 | 20 | **130.000** | **110.000** | **-30.000** |
| 11-30 | 28 | 20 | **130.000** | **110.000** | 0.000 |

The only price that ever changed is leche's, by 40% while dairy was three quarters of the basket,
which is 30 points. NOTES.md says that when a product comes back "its real change replaces that
guess", and README.md says that new weights "don't move" the index. The program itself gives 130.000
if the weights stay, if they change a week later, or if jamon is checked on 11-16.

Instead a guess of 10 points is taken back as 30, with no warning. `…/weeks/2026-11-23?since=2026-11-09`
gives `change` 10.000 and **meat -20.000**, though jamon has always cost 20. It should be 30.000, with
meat 0.000. The reverse happens too: if meat leaves the basket before 11-23, the index stays at 140.000.

### For the owner to decide

Each city has `min_matches` 1. The first four can put a change in the index that shoppers never saw.

1. **Should checking stores in turn make the index swing?** Two stores sell milk at 20, and one goes
   to 24 for good. Checked in alternate weeks, they give 120, 100, 120, 100, 120, 100. Checking both
   gives 109.545. You ruled out this swing for categories, but here `coverage` is 100 throughout.
2. **Should a category that returns to the basket bring the time that it was out?** Meat leaves, milk
   rises 40%, and meat returns at half the weight of the basket. Ham has always cost 20, but the index
   falls from 140 to 120. Had ham been checked while it was out, it would stay at 140. NOTES.md gives
   this rule, and it holds even with a `min_coverage` of 100. It's close kin to the bug above.
3. **Should a clearance price stay in the index?** Of two stores with milk at 20, one marks it down to
   14 and then stops selling it. The index stays at 83.666, though the only milk on sale is still 20.
   The limit that you accepted for newcomers is its mirror, and still gives 118.322.
4. **Should first prices be reviewed?** A store's first price of 32, mistyped as 23, becomes a 39% rise
   the next week, and is never suspicious. With one other steady store, the index goes to 117.954.
5. **Should publishing refuse a stamp that's in the wrong place?** With a stale stamp sent as a JSON
   body, the week closed for good, with a shrink that the editor hadn't seen. `?Stamp=` is ignored too.
6. **Should renaming a product change its published shrinks?** After "Leche Lala" was renamed "Leche
   Alpura", its old shrink named Alpura. NOTES.md says that lists show current names, but see rule 6.
7. **Should names that look alike be allowed?** A stranger joined as `еlena`, with a Cyrillic е, beside
   `elena`. An editor who gives out roles from `GET /members` can't see the difference.
8. **Should a sheet be stricter with hand-typed CSV?** Under a header that ends `price,notas`, an
   unquoted `22,50` is saved as 22. A ditto mark (`"`) in the notes of two rows running hides the second
   row. Both get 200, and both are valid CSV. A spreadsheet would have quoted them.
9. **Should `since` always list the categories that have left?** This is NOTES.md's open question. Meat
   with 10 points and fruit with -10 both left the basket, and neither is shown, since they cancel.

### Tried, with nothing found

- A separate model of the method, on 60 random cities of 16 weeks, with verdicts, new weights, gaps
  and restarts. It agreed on 487 figures, 1,422 shrinks, 1,955 `since` answers, every download and
  the paged lists. It follows README.md's steps, so it shares the bug above.
- Odd `since` values, stamps, cursors, dates, numbers, ids and names, and downloads sent back as they are.
- Strangers, readers and a removed editor; replacing the named editor; repeats with and without a key.
- Three senders of a sheet racing two publishers, with the server killed in half of the rounds.
- A second server on the same data, and a journal cut short, which are both refused. Data from the
  first release kept its figures, and `since` works across the upgrade.
- Weeks of 10,000 shrinks or suspicious prices, and a download of 80,000 rows with the longest names.
  No request took over 0.7 s.

## 2027-01-09, second review, at a961948

One bug, which is close kin to the one above but needs no guessed category. The code hasn't changed
since that review. Everything here was seen in the built server, in cities with `min_matches` 1.

### Bug: new weights move the index for good if one store was unchecked at the last figure

Dairy weighs 1 and meat 3, and Puebla has **`min_coverage` 100**. Centro sells leche (dairy) and jamon
(meat), and norte sells leche, always of size 1000. Jamon is 20 every week. These weeks of 2026 are
published, and just before 11-23 the weights become dairy 3 and meat 1.

| Week | Centro's leche | Norte's leche | Right index | Published |
|-|-|-|-|-|
| 11-02 | 20 | 20 | null | null |
| 11-09 | 20 | 20 | 100.000 | 100.000 |
| 11-16 | 28 | not checked | 110.000 | 110.000 |
| 11-23 | 28 | 20 | **104.580** | **97.225** |
| 11-30 | 28 | 20 | **104.580** | **97.225** |

One price rose and none ever fell, yet readers are told that groceries got cheaper.
`…/weeks/2026-11-30?since=2026-11-09` gives `change` **-2.775**, all of it dairy's, where it should be
4.580. NOTES.md says that when a product comes back "its real change replaces that guess", and README.md
says that new weights "don't move" the index. The program itself gives 104.580 if the weights stay, if
they change a week later, or if norte is checked on 11-16.

Every figure has `coverage` 100 and no category shows `"matched":0`, so nothing warns the editor. One
missed product is enough, so a fix for the bug above should be tried on this case too.

### For the owner to decide

The numbers go on from the first review's. Packages are 1000 g unless stated.

10. **May a store that's added in a week with no figure join at a passing high?** Dairy weighs 3 and
    meat 1, with `min_coverage` 100. Milk goes 20, 20, 28, which gives 130.000. The next week has no
    figure, since ham is unchecked. Milk is back at 20, and lujo is added with milk at 60. From then on
    the index is **113.741**, and without lujo it's 100.000. It joins at a guess in the same way.
    That follows your ticket and README.md's step 5, but **it breaks rule 1 as it's written**, whose one
    limit is for weeks with a figure. Either that limit or the method has to change.
11. **Should new weights lock in a sale?** Dairy weighs 3 and meat 1, and milk goes from 20 to 14, which
    gives 77.500. The weights become 1 and 3, and milk returns to 20. Every price was checked and is as
    it began, but the index stays at 85.804. Chained indexes do this, but README.md doesn't warn of it.
12. **Should an editor be able to leave a shrink off the list?** A bonus pack of 1200 g at 30 goes back
    to the usual 1000 g at 30, and the brand is listed as having shrunk. `accept` lists it, `reject`
    throws out a true price, and `restart` leaves the index at 83.333 for good, where it should be 100.
    Old stock has a like effect: 1000, 900, 1000 and 900 g lists the same shrink twice.
13. **Should a restart outlast the price that it was given for?** An editor restarts a price of 300,
    where the last was 30. It's then corrected to 900 g at 30. The draft has no match and no shrink for
    it, so that rise is never counted unless the editor changes the verdict on the replaced price.
14. **Should publishing a week with no prices be refused?** One request for 2026-12-21 in a new city,
    as from picking the wrong one, got 201. That closed every earlier week for good, so prices from
    September that hadn't been sent yet got 409 `week_closed`.
15. **Should the basket warn of a category that has no products?** With dairy 3 and `meats` 1, mistyped
    for `meat`, ham rose from 20 to 28 and the index stayed at 100.000. The weeks were published at
    `coverage` 75, and only that and `"matched":0` showed it.

### Tried, with nothing found

- Four years of 10,000 prices a week. The last index agreed with a direct comparison of the first and
  last weeks. It took 370 MB, and after a kill it restarted in 4 s with every figure and shrink.
- Running out of memory or of room for the journal, which refuses the sheet and keeps what was saved.
  Data behind a link, which a second server can't open by its real path. Swapping the data folder
  under a running server: one more price went to the old folder, and then writes got 503.
- A removed editor's requests that were begun earlier and held open, which get 403. Other spellings of
  the named editor's id and name, old tokens after a new password, and guessing passwords.
- Idempotency keys after a refused sheet or stamp, and reused on another body, week or route.
- About 60 odd sheets: 4 MB of commas, quotes or empty lines, two files joined, other line endings,
  byte-order marks, odd numbers and dates, and an upload cut short. Also 16 sheets of 220,000 rows at once.
- Stamped weeks of 10,000 shrinks, with the longest ids and names of control characters, up to an index
  of 587,730. None took over 0.3 s to publish.
