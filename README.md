# miner
This package finds what seems always to be true of some records, and then checks new records against that. An invoice importer can use it to flag unusual rows, and a test harness can use it to learn how a function normally behaves. From 60 past invoices, it proposes rules such as these:

    kind is one of "domestic", "export" (60 samples)
    total = net + tax (60 samples)
    1000 <= net <= 47000 (60 samples)
    issued < due (60 samples)
    when kind is "export": tax = 0 (20 samples)

Each of these is a *finding*. Every sample passes every finding, but for any other record a finding is only a guess, so read [Limits](#limits) before you rely on one. The [last section](#whats-proved-and-what-isnt) says what is proved and what is only tested.

## Using it
Add this folder to your project with `stet add DIR local/miner`. Then give `mine` your samples, the names of their fields, and an *accessor*, which is a function that returns one field of a record as an integer or a category. Give the findings to `violations`, with a new record and the same accessor, to see which ones it breaks.

This program learns how `abs` behaves, and then checks a wrong answer:

```stet
import local/miner { Options, Value }

data Call { input: Int, output: Int }

fn field_of(call: Call, field: Str) -> Value {
  match field {
    "sign" => :category(if call.input < 0 { "negative" } else { "other" })
    "input" => :integer(call.input)
    "output" => :integer(call.output)
    else => panic("a call has no field {field}")
  }
}

fn main() {
  calls = List.filled_by(21, n => Call { input: n - 10, output: (n - 10).abs() })
  report = miner.mine(calls, ["sign", "input", "output"], field_of, Options { min_support: 5 })
  for finding in report.findings { Console.print("{finding}") }
  if not report.is_complete { Console.print("The search reached its cap.") }

  for finding in miner.violations(report.findings, Call { input: -3, output: 4 }, field_of) {
    Console.print("broken: {finding}")
  }
}
```

Save it as your project's src/main.stet, and run `stet run`. It prints this:

```text
sign is one of "negative", "other" (21 samples)
-10 <= input <= 10 (21 samples)
0 <= output <= 10 (21 samples)
input <= output (21 samples)
when sign is "other": output = input (11 samples)
when sign is "negative": output = -input (10 samples)
when sign is "negative": -10 <= input <= -1 (10 samples)
broken: when sign is "negative": output = -input (10 samples)
```

A longer example, an invoice importer, is in demo/main.stet. To try it, run `stet build demo/main.stet -o tmp/demo && tmp/demo` in this folder.

## Calls, findings and options
| Call | What it does |
|-|-|
| `mine(samples, fields, accessor, options)` | It returns a `Report` with `findings`, `candidates_tried` and `is_complete`. It fails with `MixedField` if a field has both integers and categories, and with `BadClock` if a clock names a field that it can't have. |
| `violations(findings, record, accessor)` | It returns the findings that a record breaks. |
| `Checker(findings)`, and then `checker.violations(record, accessor)` | It returns the same, but is much faster for many records. See [Batches](#batches). |
| `finding.check(record, accessor)` | It returns `:holds`, `:broken`, or `:not_applicable` if the record doesn't meet the finding's condition. |

An accessor may fail, and its failure is passed on to you.

A `Finding` is plain data. It may have a `condition`, which is a field and a category, and then it only applies to the records that have that category. Its `support` is the number of samples that it applies to. Its `rule` is one of these:

| Rule | Reads as |
|-|-|
| `:one_of(field, categories)` | `kind is one of "domestic", "export"` |
| `:range(field, low, high)` | `1000 <= net <= 47000`, or `tax = 0` |
| `:ordering(left, right, is_strict)` | `issued < due`, or `tax <= net` |
| `:linear(terms, constant)` | `5*tax = net`. Its numbers are `big.Integer`s, so nothing overflows or is rounded. |
| `:gap(field, base, low, high)` | `14 <= due - issued <= 60`, or `due - issued = 30`. Its bounds are `big.Integer`s too. |

You can leave out `options`, or any of its fields.

| Option | Default | What it does |
|-|-|-|
| `min_support` | 10 | It withholds a finding unless this many samples meet its condition. It has to be at least 1. |
| `max_candidates` | 1,000,000 | It stops the search after this many candidates. You get what it has found, and `is_complete` is false if there was more to try. |
| `max_linear_fields` | 3 | A linear relation has at most this many fields. |
| `max_categories` | 16 | A finding lists at most this many categories. A field with more can still be a condition, but gets no list. |
| `keep_redundant` | false | It also returns what follows from other findings. Set it if you'll discard some by hand. |
| `clocks` | `[]` | Each is a list of integer fields that move on together. See [Clocks](#clocks). |
| `margin` | 0 | It widens each range and gap at both ends by this whole percentage of its width. It can't be negative. See [Margins](#margins). |

A *group* is all of the samples, or those of one category, and a *candidate* is one set of fields in one group. The search takes all of the samples first, and then each category from the largest down. In each group, it tries single fields, then pairs, then larger sets. A category that every sample has is never a condition, so it uses no candidates, though its field is still a candidate in each group.

## Batches
`violations` looks at every finding for each record. To check many records, make a `Checker` once, which only looks at the findings that apply:

```stet
import local/miner { Checker, Value }

data Invoice { vendor: Text, amount: Int }

fn field_of(invoice: Invoice, field: Str) -> Value {
  match field {
    "vendor" => :category(invoice.vendor)
    "amount" => :integer(invoice.amount)
    else => panic("an invoice has no field {field}")
  }
}

fn main() {
  samples = List.filled_by(200_000, i => {
    Invoice { vendor: "V{i / 20}", amount: 1000 * (i / 20) + i % 20 }
  })

  checker = Checker(miner.mine(samples, ["vendor", "amount"], field_of).findings)
  for invoice in samples + [Invoice { vendor: "V7", amount: 7020 }] {
    for finding in checker.violations(invoice, field_of) {
      Console.print("{invoice.amount} breaks {finding}")
    }
  }
}
```

It prints just `7020 breaks when vendor is "V7": 7000 <= amount <= 7019 (20 samples)`.

- A record gets just what `violations` gives it: the same findings in the order that you gave them, repeats included, or the same failure. That's so for any findings, even those that you've loaded, edited or reordered.
- The accessor is asked for no field that `violations` wouldn't ask for. It's asked less often, so it should give the same answer each time.
- A record's time depends on the findings that apply to it, and on how many different fields the conditions name, but not on how many other categories have findings.
- A Checker has its own copy of the findings, which you can read as `checker.findings`. If you change yours, make a new one.

## Clocks
Next month's dates and invoice numbers lie outside any range that you sampled. A *clock* is a list of integer fields that move on together, and to *move* a record is to add one amount to every field of one clock. Moving a record changes no verdict, and moving your samples, each by its own amount, changes nothing in the report.

```stet
import local/miner { Options, Value }

data Invoice { issued: Int, due: Int, number: Int }

fn field_of(invoice: Invoice, field: Str) -> Value {
  match field {
    "issued" => :integer(invoice.issued)
    "due" => :integer(invoice.due)
    "number" => :integer(invoice.number)
    else => panic("an invoice has no field {field}")
  }
}

fn main() {
  samples = List.filled_by(12, i => {
    Invoice { issued: 10 * i, due: 10 * i + [14, 30, 60][i % 3], number: 500 + i }
  })

  options = Options { clocks: [["issued", "due"], ["number"]] }
  report = miner.mine(samples, ["issued", "due", "number"], field_of, options)
  for due in [430, 461] {
    later = Invoice { issued: 400, due, number: 9000 }
    for finding in miner.violations(report.findings, later, field_of) {
      Console.print("day {due} breaks {finding}")
    }
  }
}
```

It prints just `day 461 breaks 14 <= due - issued <= 60 (12 samples)`.

- A field on a clock gets no range, even if it's constant, and is only ordered against fields of its own clock.
- Each pair of fields on one clock gets a *gap*: the narrowest bounds on their difference, before any margin. The one that comes first among your fields is subtracted.
- Only *balanced* linear relations are found, in which the coefficients of each clock's fields add up to 0, as in `fee = 80*end - 80*start`. Only a smaller balanced relation, or a constant field that's on no clock, keeps a set of fields from giving one. So `due = issued + terms` is found even if every sample was issued on one day.
- A gap belongs to its pair's candidate, so clocks change neither `candidates_tried` nor `is_complete`.

The order of the clocks, or within one, makes no difference. A name that's repeated within a clock counts once, and an empty clock is ignored. `mine` fails with a `BadClock`, which has the `field` and one of these as its `fault`:

| Fault | The field |
|-|-|
| `:unknown_field` | isn't among your fields. This fails even with no samples. |
| `:on_two_clocks` | is on another clock too. This fails even with no samples. |
| `:holds_categories` | holds only categories. If it holds both kinds, that's still a `MixedField`. |

## Margins
A range ends exactly at your smallest and largest samples, so a good invoice that's one cent above them is flagged. `margin` leaves some room. These twelve amounts run from 100 to 210, a width of 110, so a margin of 10% adds 11 at each end:

```stet
import local/miner { Options, Value }

fn field_of(net: Int, _field: Str) -> Value { :integer(net) }

fn main() {
  samples = List.filled_by(12, i => 100 + 10 * i)
  report = miner.mine(samples, ["net"], field_of, Options { margin: 10 })
  for net in [221, 222] {
    for finding in miner.violations(report.findings, net, field_of) {
      Console.print("{net} breaks {finding}")
    }
  }
}
```

It prints just `222 breaks 89 <= net <= 221 (12 samples)`.

- Each range and each gap, conditional or not, is widened by that percentage of its own width, rounded up. One with equal bounds stays as it is. Lists of categories, orderings and linear relations get no margin.
- No bound crosses zero: a low bound of 0 or more stops at 0, and so does a high bound of 0 or less. With a margin of 200, the example's range is `0 <= net <= 430`.
- A range's bound also stops at the smallest or largest Int, which changes no verdict. A gap's bounds can be of any size.
- The widened bounds are the finding's own. They're what's shown, saved and checked, so checking needs no option.
- A larger margin never flags a record that a smaller one passes. Support, `candidates_tried` and `is_complete` don't change.
- Redundancy is judged by the widened bounds, so you may get more findings. `14 <= due - issued <= 60` implies `issued < due`, but with a margin of 50 the gap starts at 0, and the ordering is kept.

## Saving and loading findings
Findings can be saved as JSON, so you can mine once and check records later:

```stet
import io
import json
import local/miner { Finding }

fn save(findings: List<Finding>) { io.save("findings.json", json.encode(findings)) }

fn load() -> List<Finding> { json.decode_strict<List<Finding>>(io.read("findings.json")) }
```

Load with `json.decode_strict`, which fails on a key that it doesn't know, and says where it is. `json.decode` skips such a key, so if an edit misspelled `condition`, a rule for exports would apply to every record.

## What's withheld as chance
Any samples would have given some findings, so these are left out, even with `keep_redundant`. Each rule looks at the samples that meet the finding's condition, or all of them if it has none.
- **A list of two or more categories, if none of them occurs twice,** as with ids.
- **A linear relation among k fields, unless those fields show more than k different combinations of values,** since any k points fit some such relation. Combinations that differ only by moves count as one. A relation whose coefficients in lowest terms are all 1 or -1 is kept whatever its constant, since `total = net + tax` is seldom chance. A larger set of fields that contains a withheld relation gives none either.

A withheld finding needn't follow from those that you get, and nothing is dropped as redundant because of it, or of one that a clock rules out. Support still counts every sample, repeats included.

## What's dropped as redundant
A finding is only dropped if it follows from those that come before it in the report. The miner looks for these kinds:
- An ordering that follows from a chain of others, from ranges that don't overlap, or from the gap of its two fields. A chain can have any length, whatever the order of the fields, and a link may be an ordering that was itself dropped, as `a <= b` is for `b = a`.
- A linear relation that's a combination of other relations and constant fields.
- A gap that follows from a relation between its two fields.
- The simpler cases of a range, a gap or an ordering that follows from ranges and relations, as `net <= total` does from `total = net + tax` and `0 <= tax`.
- A conditional rule that follows in those ways with the help of the unconditional ones, or those of a category that's found to contain its own. So `when city is "Paris": currency is "EUR"` is dropped, given that Paris is in "FR" and "FR" has "EUR". A conditional gap is dropped if it's the same as the one for all samples, or for such a category.

## Limits
Findings are guesses about anything that you didn't sample. The examples here use the default options, unless they say otherwise.

### A bad record can pass
- **With too few samples, every record passes, though the report is complete.** Nothing is found with fewer than `min_support` samples. With nine samples of `net`, even a net of -5 or of "x" passes, so see that the report has some findings.
- **A true rule is withheld if it's seen at too few points.** With only two amounts, you don't get `5*tax = net`.
- **With only two prices, a wrong total can pass.** If every (net, tax, total) is (1000, 200, 1200) or (5000, 1000, 6000), then `total = net + tax` is withheld along with `5*tax = net`, and (1000, 200, 5999) passes. A sample with a third price catches it.
- **A field with more than `max_categories` categories gets no list, and the report doesn't say so.** A category that was never seen, such as a misspelled vendor, then passes, and escapes that vendor's rules. With 20 vendors "V0" to "V19", an amount that's flagged for "V1" can pass for "v1". Raising the option catches it: with `max_categories` at 20, "v1" breaks the list of vendors.
- **One small refund takes away the margin's stop at zero.** Amounts from 0 to 100000 with a margin of 10 give `0 <= net <= 110000`. One more sample of -1 makes that `-10002 <= net <= 110001`, so -10000 passes.

### A good record can be flagged
- **A range is only as wide as the samples.** Give it a [margin](#margins), and put dates and counters on [clocks](#clocks).
- **Small categories cause false alarms, even if they make no difference,** since each gets ranges of its own from just a few samples. With 2,000 invoices from 100 vendors, and three random amounts, a fifth to a quarter of good invoices were flagged.
- **A field can't be missing, and 0 is a poor stand-in for a date.** The accessor has to return a value for each field, or fail. If `issued` and `paid` are on a clock, and an unpaid invoice has a `paid` of 0, you get a gap such as `-290 <= paid - issued <= 5`. It flags every unpaid invoice that's issued after day 290.
- **One repeated id brings back the list of ids,** which then flags every new id. So it's best to leave out a field of ids.
- **A single odd sample can set a coefficient.** If `tax` is always a fifth of `net`, except on the one bill that has a `fee`, you get a relation among all three.

### Some redundant findings remain
Only the kinds under [What's dropped as redundant](#whats-dropped-as-redundant) are looked for, and which others remain can depend on the order of the fields. The range of a total that's named before its parts is kept, even if theirs imply it. So is a list of categories that only follows from others that are each over 64 times as long.

### A bad option panics
Building `Options` with a number that isn't allowed, such as a negative `margin`, stops your program. Check a number that a person typed before you use it.

### Some tables take a long time
bench/main.stet times tables of many shapes. A million samples of 12 fields take about 2 seconds, and the example under [Batches](#batches) takes well under one. With up to 1,000 samples, a million candidates take a few seconds, or 20 if nearly all of the fields are related.
- **The cap counts candidates and not time.** Single fields, pairs and findings each take a pass over their samples, and a million sets of about ten fields take most of a minute.
- **A relation among four or more fields with few values may take a pass too.** With `max_linear_fields` at 8, 100,000 samples of 20 two-valued fields can take half a minute.
- **`keep_redundant` can turn seconds into minutes.** For 5,000 loans with 120 monthly balances, each less than the last by that loan's payment, it took mining from 2 seconds to 97.
- **A large clock has many gaps.** One of 100 fields has 4,950, so mining 100,000 samples of them can take 20 seconds.
- **A margin can bring back many orderings.** With 1,400 related fields, one that brought back 440,000 of them took mining from 17 seconds to about a minute.
- **Adding the package to a project can take a minute,** since that proves its indexes and sums again.

## What's proved, and what isn't
`mine` works in three stages. A *search* proposes findings for each group. Then the margin is added, and last the redundant findings are dropped. Most of the proofs are about the last two stages, and about checking records. **That the search proposes every rule that it should is only tested.**

The proofs are checked with an Int standing for your record type, and for any accessor that has no side effects. They take the claims of Stet's own libraries as given.

**Proved**
- Dropping redundant findings loses nothing. Any record passes the findings that you get just when it passes all that the search proposed, with the margin added. Each finding that you get is one of those, and with `keep_redundant` you get them all.
- The margin moves each bound of a range or a gap by just the amount given under [Margins](#margins), however large the numbers are, except that a range stops at the smallest or largest Int. It takes no bound across zero, and changes nothing else in a finding. A margin of 0 changes nothing at all.
- A larger margin never flags a record that a smaller one passes, as long as the search proposes the same findings for both. That it does is only tested.
- `check` gives the verdict that exact arithmetic does, however large the numbers are. `violations` returns every broken finding and no other, in order. Both are for a record whose accessor can read each field that the findings name.
- A `Checker` returns just the findings that `check` calls broken, in order and with their repeats, whenever `check` has a verdict for each of them.
- Moving a record, by any amount, doesn't change the verdict of a finding that's *balanced* on that clock. That means a list of categories, a range of a field that isn't on the clock, a gap or an ordering with both fields on it or neither, or a relation in which the coefficients of the clock's fields add up to 0.
- Each list of categories in a report is sorted.
- `candidates_tried` is never above `max_candidates`, and a report is only incomplete if it reached that cap.
- No index is out of range and no sum overflows. `mine`, `violations` and a Checker's `violations` end, if your accessor does.
- `check`, `violations` and a `Checker` never panic, and `mine` can only do so if one of the checks below fails. That's proved for records that are Maps of any values. It leaves out your own accessor, and running out of memory, or of stack in the `big` library's arithmetic. It also leaves out building your `Options`, which [can panic](#a-bad-option-panics).

**Proved of single steps in the search**

That each step is run on the right fields and samples, and that the search passes on its answer, is only tested.
- Before any margin, a gap has the narrowest bounds on the exact difference of its two fields.
- A field's categories are listed, unless there are more than `max_categories`, or there are two or more and none repeats.
- Every pair of a group's integer fields is tried and counted, and so is every larger set up to `max_linear_fields`, unless the cap stops the search. What's found in a set is only tested.

**Checked on every call**

`mine` checks its own work, and panics if a check fails, so it's proved never to return a report that breaks these rules. Only a bug in the miner could cause that panic. That none does is only tested, with integers up to the ends of their range. These checks are the 2 calls of `panic` that `stet add` reports.
- Every sample passes every finding. A finding's support is the number of samples that meet its condition, and is at least `min_support`.
- A category that every sample has is never a finding's condition.
- Every finding is balanced on each of your clocks, so moving a record changes no verdict.
- Each division in solving for a relation, or in using one, leaves no remainder.

**Only tested**
- The order of the samples makes no difference to the report as a whole. Nor does moving them, or the order of the clocks.
- The search finds every rule that it should, with or without `keep_redundant`, clocks and a margin. On generated tables of up to ten fields, it proposes just what a plain model does, and in a small world, the findings flag just the records that a model does. Examples go up to 200,000 samples, 100 fields, 30,000 categories and a relation among 12 fields.
- A linear relation is withheld as chance just when the rule above says so.
- `mine` reads every field that you name, and fails only for a mixed field, for a bad clock or with your accessor's failure. A failure names the right field and fault.
- `candidates_tried` is the right total, whatever the clocks, the margin and the fields that never vary, and a report says so when the search stopped early.
- A `Checker` fails just as `violations` does, asks for no other fields, and spends nothing on other categories' findings.
- The kinds of redundancy above really are dropped.
- Findings have the right order, wording and JSON, and strict loading refuses an unknown key.
- Some very large tables are mined within the tests' time limit. The times under [Limits](#limits) were only measured.

To check the package, run `stet prove` and `stet test` in this folder. `sh slow/importer.sh` adds it to a new project, and runs this page's four example programs there. That's slow, so the other two commands leave it out.
