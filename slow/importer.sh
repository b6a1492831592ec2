#!/bin/sh
# Adds the package to a new project, as a user would. An importer has to prove the package's guards
# again, for its own record type and for an accessor that may have side effects. Run this from the
# project's top.
set -eu

package=$PWD
project=$(mktemp -d)
trap 'rm -rf "$project"' EXIT
cd "$project"

stet new . tool empty > /dev/null
stet add "$package" local/miner > added.txt 2>&1 || { cat added.txt; exit 1; }
if grep -E 'unproved|may not terminate' added.txt; then exit 1; fi

cat > src/main.stet <<'END'
import local/miner { Checker, Value }

data Call { name: Text, input: Int }

fn main() {
  calls = List.filled_by(10, input => Call { name: "abs", input })
  var reads = 0
  report = miner.mine(calls, ["input"], (call, _) => {
    reads += 1
    Value.integer(call.input)
  })

  broken = miner.violations(report.findings, Call { name: "abs", input: 10 }, (call, field) => {
    Console.print("reading {field} of {call.name}")
    Value.integer(call.input)
  })

  for finding in broken { Console.print("{finding}, from {reads} reads") }

  again = Checker(broken).violations(Call { name: "sign", input: 10 }, (call, field) => {
    Console.print("reading {field} of {call.name}")
    Value.integer(call.input)
  })

  Console.print("{again == broken}")
}
END

stet release
test "$(out/main)" = "reading input of abs
0 <= input <= 9 (10 samples), from 10 reads
reading input of sign
true"
echo "The package can be imported."

# Takes the title of a section of the README, and what its example should print.
run_example() {
  sed -n "/^## $1/,/^\`\`\`\$/p" "$package/README.md" | sed '1,/^```stet/d;$d' > src/main.stet
  stet release
  test "$(out/main)" = "$2"
  echo "The README's example in $1 runs."
}

# The first example's output is the README's only block of plain text.
run_example "Using it" "$(sed -n '/^```text/,/^```$/p' "$package/README.md" | sed '1d;$d')"
run_example Batches '7020 breaks when vendor is "V7": 7000 <= amount <= 7019 (20 samples)'
run_example Clocks "day 461 breaks 14 <= due - issued <= 60 (12 samples)"
run_example Margins "222 breaks 89 <= net <= 221 (12 samples)"
