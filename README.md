# miner
What seems always to be true of these records? Give `mine` some samples, their field names and an accessor, and it proposes rules that every sample passes:

    kind is one of "domestic", "export" (60 samples)
    total = net + tax (60 samples)
    1000 <= net <= 47000 (60 samples)
    issued < due (60 samples)
    when kind is "export": tax = 0 (20 samples)

Findings are plain data that you can run against new records, or save with `json.encode`. **They're guesses about anything that you didn't sample.** A range, above all, is only as wide as the samples.

## Using it
Add this folder to your project with `stet add DIR local/miner`. This program learns how a function behaves, and then checks a wrong answer:

```stet
import local/miner { Options, Value }

data Call { input: Int, output: Int }

fn field_of(call: Call, field: Str) -> Value {
  match field {
    "sign" => :category(if call.input < 0 { "negative" } else { "other" })
    "input" => :integer(call.input)
    "output" => :integer(call.output)
    else => panic("a call has no field {field}")
  }
}

fn main() {
  calls = List.filled_by(21, n => Call { input: n - 10, output: (n - 10).abs() })
  report = miner.mine(calls, ["sign", "input", "output"], field_of, Options { min_support: 5 })
  for finding in report.findings { Console.print("{finding}") }
  if not report.is_complete { Console.print("The search reached its cap.") }

  for finding in miner.violations(report.findings, Call { input: -3, output: 4 }, field_of) {
    Console.print("broken: {finding}")
  }
}
```

Its last line is `broken: when sign is "negative": output = -input (10 samples)`. demo/main.stet is an invoice importer, which `stet build demo/main.stet -o tmp/demo && tmp/demo` builds and runs.

| Call | What it returns |
|-|-|
| `mine(samples, fields, accessor, options)` | A `Report` with `findings`, `candidates_tried` and `is_complete`. It fails with `MixedField` if a field has both integers and categories. |
| `violations(findings, record, accessor)` | The findings that a record breaks. |
| `finding.check(record, accessor)` | `:holds`, `:broken`, or `:not_applicable` if the record doesn't meet the finding's condition. |

An accessor may fail, and its failure is passed on to you. A `Finding` has a `support` count, an optional `condition` (a field and a category) and one of these as its `rule`:

| Rule | Reads as |
|-|-|
| `:one_of(field, categories)` | `kind is one of "domestic", "export"` |
| `:range(field, low, high)` | `1000 <= net <= 47000`, or `tax = 0` |
| `:ordering(left, right, is_strict)` | `issued < due`, or `tax <= net` |
| `:linear(terms, constant)` | `5*tax = net`. Its numbers are `big.Integer`s, so nothing overflows or is rounded. |

| Option | Default | What it does |
|-|-|-|
| `min_support` | 10 | Withholds a finding unless this many samples meet its condition. With fewer samples than this, nothing is found. |
| `max_candidates` | 1,000,000 | Stops the search, and makes `is_complete` false if there was more to try. |
| `max_linear_fields` | 3 | The most fields in one linear relation. |
| `max_categories` | 16 | The most categories that one finding lists. A field with more can still be a condition. |
| `keep_redundant` | false | Also returns what follows from other findings. Set it if you'll discard some by hand. |

A candidate is one set of fields in one group of samples. The search takes all of the samples first, and then each category from the largest down. In each it tries single fields, then pairs, then larger sets. bench/main.stet times it: a million samples of 12 fields take about 2 seconds. A million candidates take 1 or 2, or up to 20 if nearly all of the fields are related.

## What's dropped as redundant
- An ordering that follows from a chain of others, or from ranges that don't overlap.
- A linear relation that's a combination of other relations and constant fields.
- A range or an ordering that follows from ranges and relations, as `net <= total` does from `total = net + tax` and `0 <= tax`.
- A conditional rule that follows in those ways with the help of the unconditional ones, or those of a category that contains its own.

Subtler redundancy may remain.

## What's proved, and what isn't
The proofs are checked with an Int standing for your record type, and for any accessor that has no side effects.

**Proved**
- A record that passes the findings that pruning keeps also passes all that it dropped, whatever values the record holds.
- `check` gives the verdict that exact arithmetic does, however large the numbers are.
- `candidates_tried` is never above the cap, and a report is only incomplete if it reached the cap.

**Checked on every call**
- Every sample passes every finding, and a finding's support is the number of samples that meet its condition, which is at least your threshold. It's proved that `mine` can't return anything else. The search itself isn't proved, so a bug in it would be a panic.

**Only tested**
- The order of the samples makes no difference.
- The search finds every rule that it should. In a small world, the findings flag just the records that a plain model does.
- The search counts each candidate that it tries, and says so when it stops early.
- The kinds of redundancy above really are dropped.
- `violations`, which is a filter on `check`, and the wording and JSON of findings.
