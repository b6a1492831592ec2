// An invoice importer that learns from past invoices, and flags the new ones that look unusual.

import miner { Checker, Options, Value }

data Invoice { kind: Text, net: Int, tax: Int, total: Int, issued: Int, due: Int }

const fields: List<Text> = ["kind", "net", "tax", "total", "issued", "due"]

fn field_of(invoice: Invoice, field: Str) -> Value {
  match field {
    "kind" => :category(invoice.kind)
    "net" => :integer(invoice.net)
    "tax" => :integer(invoice.tax)
    "total" => :integer(invoice.total)
    "issued" => :integer(invoice.issued)
    "due" => :integer(invoice.due)
    else => panic("an invoice has no field {field}")
  }
}

// Amounts are in cents, and day 1 is last year's first. Every third invoice is an export.
fn past_invoices() -> List<Invoice> {
  List.filled_by(60, n => {
    net = 1000 + n * n * 7 % 97 * 500
    issued = 1 + n * 6
    if n % 3 == 0 {
      Invoice { kind: "export", net, tax: 0, total: net, issued, due: issued + 30 + n % 7 * 5 }
    } else {
      Invoice {
        kind: "domestic",
        net,
        tax: net / 5,
        total: net + net / 5,
        issued,
        due: issued + 14,
      }
    }
  })
}

fn main() {
  // New invoices are dated later than any sample, so only the time between their dates matters.
  options = Options { min_support: 15, clocks: [["issued", "due"]] }
  report = miner.mine(past_invoices(), fields, field_of, options)
  for finding in report.findings { Console.print("{finding}") }
  if not report.is_complete {
    Console.print("The search reached its cap, so there may be more.")
  }

  // These are dated a year after the last sample.
  arrivals = [
    Invoice { kind: "domestic", net: 5000, tax: 1000, total: 6000, issued: 720, due: 734 },
    Invoice { kind: "domestic", net: 5000, tax: 1000, total: 6100, issued: 721, due: 735 },
    Invoice { kind: "export", net: 8000, tax: 1600, total: 9600, issued: 722, due: 710 },
  ]

  Console.print("")
  checker = Checker(report.findings)
  for index, invoice in arrivals {
    broken = checker.violations(invoice, field_of)
    Console.print(
      "Invoice {index + 1} looks {if broken.is_empty() { "normal" } else { "unusual" }}."
    )
    for finding in broken { Console.print("  It breaks {finding}") }
  }
}
