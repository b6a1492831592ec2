// However long the lists of categories are, and however the categories nest, the work has to stay
// in proportion to the table. If a long list is read once for each customer, this runs into stet's
// time limit.

import miner { Options, Value }
import random

const customers = 16_384

// How the customers are split in two by each of several attributes, such as their plan.
type Split = alternating | at_random | in_overlapping_runs

fn has_attribute(split: Split, attribute: Int, customer: Int) -> Bool {
  match split {
    :alternating => (customer >> attribute) % 2 == 0
    :at_random => random.new(customer * 8 + attribute).chance(0.5)
    :in_overlapping_runs => (customer + attribute * customers / 5) % customers < customers / 2
  }
}

test "long lists cost little for each small category within them" {
  split = each(Split.all)
  attributes = List.filled_by(each(1, 2, 6), attribute => "{attribute}")
  fields = attributes + ["customer", "order"]

  // Each customer has two orders, and a sample is an order's number. The first of the two is
  // repeated, so that no list is withheld.
  report = miner.mine(
    List.filled_by(2 * customers, order => order)
      + List.filled_by(customers, customer => 2 * customer),
    fields,
    (order, field) => Value.category(match field {
      "order" => order.zero_pad(5)
      "customer" => (order / 2).zero_pad(5)
      else => "{has_attribute(split, field.to_int() else panic("it's a number"), order / 2)}"
    }),
    Options { min_support: 2, max_categories: 2 * customers },
  )

  expect report.is_complete
  expect report.findings.count(
    finding => finding.condition?.field == "customer" and finding.rule is :one_of("order", _)
  ) == customers
}
