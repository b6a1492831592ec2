# Reviews

## 2027-01-07, after margins (3b1b34b)
**No bug was found.**

### What was tried
- 3,000 generated tables against a separate model in exact fractions, with ties, planted relations, nested categories, clocks, margins and the ends of the Ints. The findings, supports and candidate counts all matched. Shuffling, moving, capping, pruning, a larger margin, and saving and loading kept their promises, and each finding's text gave the same verdict as the finding.
- Odd field names and categories, repeated fields, bad clocks, values of the wrong kind, and saved findings that were cut short, doubled or wrongly edited. Each such file was refused.
- A release of a new project that imports the package, with Maps, lines of text and JSON documents as records, and accessors that fail.
- The time for 15 awkward tables, such as running balances, hundreds of flags and 2,000 vendors. Most took under 3 seconds. The slowest had 100 samples of 20 huge numbers with `max_linear_fields` at 20 (84 s), and 7,000 samples of 700 yes-or-no categories, which gave 490,000 findings (29 s).

### For the owner to decide
These follow the rules in README.md, but could hurt a user. Options are the defaults unless given.

1. **With only two prices, a wrong total passes.** Mine 100 samples of (net, tax, total), half (1000, 200, 1200) and half (5000, 1000, 6000). The record (1000, 200, 5999) breaks nothing, even with `keep_redundant`. `5*tax = net` is withheld as chance, and `total = net + tax` goes with it, though it's a plain sum. Should a plain sum survive that?
2. **One odd sample can set a false rule, which shows full support.** Mine (net, tax, fee) with (100i, 20i, 0) for i from 1 to 11, and one (1500, 307, 3). That gives `35*fee = 15*tax - 3*net (12 samples)`, which flags a good bill of (500, 100, 3). Should a relation have to survive the loss of any one sample?
3. **One small refund takes away the margin's stop at zero.** Mine net with 0, 10000 and so on to 100000, and one -1, with `margin` 10. That gives `-10002 <= net <= 110001`, so an amount of -10000 passes. Should the room below zero be that large?
4. **A field or a whole table can go unchecked, with no sign in the report.** A field with 17 categories, each seen 10 times, gets no finding, so any text or integer passes there. Nine samples give no findings, so every record passes. `is_complete` is true both times. Should the report say what it left unchecked?
5. **One repeated id flags every new record.** Twelve samples with 11 different ids give `id is one of …`, which any new id breaks. Should a list need more than one repeat?
6. **A bad option stops the caller's program.** If a margin worked out at run time is -1, building the `Options` panics, and there's no failure to catch. Should a setting that a person may type be refused by `mine` instead?
