// Saving findings as JSON, and loading them.

import json
import miner { Checker, Finding }

import ./rows { everywhere, gap, labeled, linear, lines, when }
import ./sheets { Sheet }

test "a finding reads back from JSON" (finding: Finding) {
  expect json.decode<Finding>(json.encode(finding)) == finding
}

// A round trip alone wouldn't notice a renamed field, which would strand the findings that are
// saved.
test "findings that were saved as JSON keep their meaning" {
  findings: List<Finding> = [
    when("a", "sale", :range("b", -1, 9)),
    everywhere(:one_of("a", Set<Text>.of(["gift", "sale"]))),
    everywhere(:ordering("b", "c", true)),
    everywhere(linear([(-2, "b")], 6)),
    everywhere(gap("c", "b", -1, 60)),
  ]

  saved = [
    `{"condition":{"field":"a","category":"sale"},"rule":{"range":["b",-1,9]},"support":1}`,
    `{"rule":{"one_of":["a",["gift","sale"]]},"support":1}`,
    `{"rule":{"ordering":["b","c",true]},"support":1}`,
    `{"rule":{"linear":[[{"coefficient":"-2","field":"b"}],"6"]},"support":1}`,
    `{"rule":{"gap":["c","b","-1","60"]},"support":1}`,
  ]

  expect saved.map(text => json.decode<Finding>(text)) == findings
}

// This is as README.md shows, so that a typo can't change what a finding means.
fn load(saved: Str) -> List<Finding> { json.decode_strict<List<Finding>>(saved) }

fn refusal_of(saved: Str) -> Text {
  _ = load(saved) catch e { return "{e}" }
  "it loaded"
}

test "a misspelled condition is refused by name" {
  saved =
    `[{"conditon":{"field":"kind","category":"export"},"rule":{"range":["tax",0,0]},"support":20}]`
  expect refusal_of(saved).contains("conditon")
  expect lines(load(saved.replace("conditon", "condition")))
    == [`when kind is "export": tax = 0 (20 samples)`]
}

test "an unknown key is refused in each part of a finding" {
  saved = `[{"condition":{"field":"a","category":"sale"},`
    + `"rule":{"linear":[[{"coefficient":"2","field":"b"}],"6"]},"support":1}]`

  expect load(saved).size == 1
  (key, place) = each(
    (`"support"`, "[0]"),
    (`"category"`, "[0].condition"),
    (`"linear"`, "[0].rule.*"),
    (`"coefficient"`, "[0].rule.linear[0][0]"),
  )

  expect refusal_of(saved.replace(key, `"typo":1,` + key)).starts_with("\"{place}\": ")
}

test "any findings that were saved can be loaded" (findings: List<Finding>) {
  expect load(json.encode(findings)) == findings
}

test "a checker keeps its own copy of loaded findings, even of one that nothing can pass" {
  var loaded = load(
    `[{"condition":{"field":"kind","category":"export"},"rule":{"range":["tax",0,0]},"support":20},`
      + `{"rule":{"range":["tax",9,1]},"support":30}]`
  )

  checker = Checker(loaded)
  loaded.clear()
  both: List<Text> = [`when kind is "export": tax = 0 (20 samples)`, "9 <= tax <= 1 (30 samples)"]
  expect loaded.is_empty() and lines(checker.findings) == both

  sheet = Sheet { fields: ["kind", "tax"], rows: [] }
  (tax, first_broken) = each((5, 0), (0, 1))
  broken = checker.violations(labeled("export", [tax]), (row, field) => sheet.cell(row, field))
  expect lines(broken) == both[first_broken..]
}
