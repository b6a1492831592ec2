// Checks many records against the same findings.

import miner { Finding, Options }

import ./rows { Row, cell, labeled, mine_rows }

// Returns how often the accessor is called to check these records, none of which may be flagged.
fn reads_to_pass(findings: [Finding], records: [Row]) -> Int {
  var reads = 0
  for record in records {
    broken = miner.violations(findings, record, (row, field) => {
      reads += 1
      cell(row, field)
    })

    expect broken.is_empty()
  }

  reads
}

// Vendor "Vn" has twenty amounts, from 1000n up.
fn invoices() -> List<Row> {
  List.filled_by(200_000, at => labeled("V{at / 20}", [1000 * (at / 20) + at % 20]))
}

test "an invoice isn't read again for each of 10,000 vendors" {
  samples = invoices()
  findings = mine_rows(samples, Options {}).findings
  expect findings.size == 10_001
  expect reads_to_pass(findings, samples[..20]) <= 4 * 20
}
