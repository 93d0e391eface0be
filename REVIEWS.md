# Reviews

## 2027-01-09, at dc14b65

One bug, and none in `since` itself. Everything here was seen in the built server.

### Bug: new weights move the index for good if a category was guessed at the last figure

Dairy weighs 3 and meat 1. Puebla has `min_matches` 1, the default `min_coverage` and one store, with
leche (dairy) and jamon (meat), always of size 1000. These weeks of 2026 are published. Just before
11-23, the weights become dairy 1 and meat 3.

| Week | Leche | Jamon | Right index | Published | Meat's published points |
|-|-|-|-|-|-|
| 11-02 | 20 | 20 | null | null | |
| 11-09 | 20 | 20 | 100.000 | 100.000 | 0.000 |
| 11-16 | 28 | not checked | 140.000 | 140.000 | 10.000, a guess |
| 11-23 | 28 | 20 | **130.000** | **110.000** | **-30.000** |
| 11-30 | 28 | 20 | **130.000** | **110.000** | 0.000 |

The only price that ever changed is leche's, by 40% while dairy was three quarters of the basket,
which is 30 points. NOTES.md says that when a product comes back "its real change replaces that
guess", and README.md says that new weights "don't move" the index. The program itself gives 130.000
if the weights stay, if they change a week later, or if jamon is checked on 11-16.

Instead a guess of 10 points is taken back as 30, with no warning. `…/weeks/2026-11-23?since=2026-11-09`
gives `change` 10.000 and **meat -20.000**, though jamon has always cost 20. It should be 30.000, with
meat 0.000. The reverse happens too: if meat leaves the basket before 11-23, the index stays at 140.000.

### For the owner to decide

Each city has `min_matches` 1. The first four can put a change in the index that shoppers never saw.

1. **Should checking stores in turn make the index swing?** Two stores sell milk at 20, and one goes
   to 24 for good. Checked in alternate weeks, they give 120, 100, 120, 100, 120, 100. Checking both
   gives 109.545. You ruled out this swing for categories, but here `coverage` is 100 throughout.
2. **Should a category that returns to the basket bring the time that it was out?** Meat leaves, milk
   rises 40%, and meat returns at half the weight of the basket. Ham has always cost 20, but the index
   falls from 140 to 120. Had ham been checked while it was out, it would stay at 140. NOTES.md gives
   this rule, and it holds even with a `min_coverage` of 100. It's close kin to the bug above.
3. **Should a clearance price stay in the index?** Of two stores with milk at 20, one marks it down to
   14 and then stops selling it. The index stays at 83.666, though the only milk on sale is still 20.
   The limit that you accepted for newcomers is its mirror, and still gives 118.322.
4. **Should first prices be reviewed?** A store's first price of 32, mistyped as 23, becomes a 39% rise
   the next week, and is never suspicious. With one other steady store, the index goes to 117.954.
5. **Should publishing refuse a stamp that's in the wrong place?** With a stale stamp sent as a JSON
   body, the week closed for good, with a shrink that the editor hadn't seen. `?Stamp=` is ignored too.
6. **Should renaming a product change its published shrinks?** After "Leche Lala" was renamed "Leche
   Alpura", its old shrink named Alpura. NOTES.md says that lists show current names, but see rule 6.
7. **Should names that look alike be allowed?** A stranger joined as `еlena`, with a Cyrillic е, beside
   `elena`. An editor who gives out roles from `GET /members` can't see the difference.
8. **Should a sheet be stricter with hand-typed CSV?** Under a header that ends `price,notas`, an
   unquoted `22,50` is saved as 22. A ditto mark (`"`) in the notes of two rows running hides the second
   row. Both get 200, and both are valid CSV. A spreadsheet would have quoted them.
9. **Should `since` always list the categories that have left?** This is NOTES.md's open question. Meat
   with 10 points and fruit with -10 both left the basket, and neither is shown, since they cancel.

### Tried, with nothing found

- A separate model of the method, on 60 random cities of 16 weeks, with verdicts, new weights, gaps
  and restarts. It agreed on 487 figures, 1,422 shrinks, 1,955 `since` answers, every download and
  the paged lists. It follows README.md's steps, so it shares the bug above.
- Odd `since` values, stamps, cursors, dates, numbers, ids and names, and downloads sent back as they are.
- Strangers, readers and a removed editor; replacing the named editor; repeats with and without a key.
- Three senders of a sheet racing two publishers, with the server killed in half of the rounds.
- A second server on the same data, and a journal cut short, which are both refused. Data from the
  first release kept its figures, and `since` works across the upgrade.
- Weeks of 10,000 shrinks or suspicious prices, and a download of 80,000 rows with the longest names.
  No request took over 0.7 s.
