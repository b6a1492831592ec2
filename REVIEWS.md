# Reviews

## 2027-01-07, after margins (3b1b34b)
**No bug was found.**

### What was tried
- 3,000 generated tables against a separate model in exact fractions, with ties, planted relations, nested categories, clocks, margins and the ends of the Ints. The findings, supports and candidate counts all matched. Shuffling, moving, capping, pruning, a larger margin, and saving and loading kept their promises, and each finding's text gave the same verdict as the finding.
- Odd field names and categories, repeated fields, bad clocks, values of the wrong kind, and saved findings that were cut short, doubled or wrongly edited. Each such file was refused.
- A release of a new project that imports the package, with Maps, lines of text and JSON documents as records, and accessors that fail.
- The time for 15 awkward tables, such as running balances, hundreds of flags and 2,000 vendors. Most took under 3 seconds. The slowest had 100 samples of 20 huge numbers with `max_linear_fields` at 20 (84 s), and 7,000 samples of 700 yes-or-no categories, which gave 490,000 findings (29 s).

### For the owner to decide
These follow the rules in README.md, but could hurt a user. Options are the defaults unless given.

1. **With only two prices, a wrong total passes.** Mine 100 samples of (net, tax, total), half (1000, 200, 1200) and half (5000, 1000, 6000). The record (1000, 200, 5999) breaks nothing, even with `keep_redundant`. `5*tax = net` is withheld as chance, and `total = net + tax` goes with it, though it's a plain sum. Should a plain sum survive that?
2. **One odd sample can set a false rule, which shows full support.** Mine (net, tax, fee) with (100i, 20i, 0) for i from 1 to 11, and one (1500, 307, 3). That gives `35*fee = 15*tax - 3*net (12 samples)`, which flags a good bill of (500, 100, 3). Should a relation have to survive the loss of any one sample?
3. **One small refund takes away the margin's stop at zero.** Mine net with 0, 10000 and so on to 100000, and one -1, with `margin` 10. That gives `-10002 <= net <= 110001`, so an amount of -10000 passes. Should the room below zero be that large?
4. **A field or a whole table can go unchecked, with no sign in the report.** A field with 17 categories, each seen 10 times, gets no finding, so any text or integer passes there. Nine samples give no findings, so every record passes. `is_complete` is true both times. Should the report say what it left unchecked?
5. **One repeated id flags every new record.** Twelve samples with 11 different ids give `id is one of …`, which any new id breaks. Should a list need more than one repeat?
6. **A bad option stops the caller's program.** If a margin worked out at run time is -1, building the `Options` panics, and there's no failure to catch. Should a setting that a person may type be refused by `mine` instead?

## 2027-01-07, a second look (2746f33)
**One small bug was found.** It changes no verdict.

### Bug: an ordering is kept though it follows from a chain of earlier ones
**Input.** Use the default options, and the fields region, shop, ordered, delivered, paid and shipped, in that order. There are 21 samples, where i runs from 0 to 9 and d is 10i + 1 + i % 3:
- ten of ("north", "A", 10i, d, 10i, d)
- ten of ("north", "B", 10i, 10i + 9, 10i + 2, 10i + 5)
- one of ("south", "C", 50, 40, 60, 30)

**What it did.** The report has these findings among others, in this order:

    ordered <= paid (21 samples)
    shipped <= delivered (21 samples)
    when region is "north": paid < shipped (20 samples)
    when shop is "A": region is "north" (10 samples)
    when shop is "A": ordered < delivered (10 samples)

**The right answer** leaves out the last, since the first four give `ordered <= paid < shipped <= delivered` for shop "A". README.md says that an ordering is dropped if it follows from a chain of others, even with the help of unconditional rules or those of a containing category, and that those kinds "really are dropped". It is dropped if delivered is named last.

### What was tried
- Whether what README.md says is dropped really is: 12,000 generated tables with nested categories, tied fields, clocks and margins, each kept finding being tested against those before it by a separate model. 28 tables kept an ordering that follows from a chain. None kept a repeated rule, an implied relation or list, a gap that follows from its pair's relation, or an ordering that follows from ranges or its gap.
- Shuffling 36,000 samples with thousands of tied groups, with and without reaching the cap. The findings stayed the same.
- README.md's first example and its `save` and `load`, in an importing project, with up to 300,000 findings. They worked.
- The time to check records, and to mine sparse, constant and nested columns, timestamps with their durations, and a loan's balances. Apart from 7 and 8 below, each took under 10 seconds.
- The gaps that NOTES.md names: missing fields, and categories that look alike.

### For the owner to decide
These follow README.md and NOTES.md, but could hurt a user. The numbers go on from the last review's.

7. **Checking a batch can take far longer than mining it.** Mining 200,000 invoices from 10,000 vendors, with five integer fields, gave 55,693 findings in 0.3 s. Running `violations` on as many records took 87 s, with about 55,700 calls of the accessor for each. Passing it only the unconditional findings and that vendor's took 0.09 s. Should the package offer a way to check many records?
8. **`keep_redundant` can turn seconds into minutes.** Mine 5,000 loans with 120 monthly balances, each less than the last by that loan's payment. That takes 2.5 s, but 96 s with `keep_redundant`, which gives 288,100 findings. Should README.md warn of that?
9. **A misspelled category escapes its own rules.** Mine 20 vendors "V0" to "V19", where vendor n has ten amounts from 1000n to 1000n + 9. The record ("V1", 19000) is flagged, but ("v1", 19000) and ("V1 ", 19000) break nothing, since 20 vendors are too many to list. Also, a list can read `"Café", "Café"`, if the accent is encoded in two ways. Should a category that was never seen be reported?
10. **There's no good way to give a date that's missing.** Put issued and paid on a clock, with `margin` 10. Mine 20 invoices issued on days 100, 110 and so on, of which every other one is unpaid, with paid = 0. An unpaid invoice from day 400 then breaks two gaps. A category such as "none" in place of the 0 makes it a `MixedField`. Should a field be allowed to be missing?
11. **Fields that never vary use up the cap.** Mine 60 samples of 100 integer fields and a kind, where tax is 0 for one kind. The search finds that rule, in 500,251 candidates. Add five category fields that each hold one value, and it reaches the cap with no conditional finding at all, though `is_complete` does say so. Should a category that has every sample be searched?
12. **A category that makes no difference still causes false alarms.** Mine 2,000 invoices from 100 vendors, with three random amounts that don't depend on the vendor. Of 1,000 more drawn the same way, 216 are flagged, or 26 with `margin` 10. Without the vendor field, none is. Should a category's range be withheld if chance explains it?
