// Orderings that follow from a chain of earlier ones.

import ./rows { Row, labeled_by }
import ./sheets { Sheet }

fn order(region: Str, shop: Str, days: [Int]) -> Row { labeled_by([region, shop], days) }

// In shop A, an order is paid on the day that it's ordered, and delivered on the day it's shipped.
fn orders() -> Sheet {
  Sheet {
    fields: ["region", "shop", "ordered", "delivered", "paid", "shipped"],
    rows: List.filled_by(10, i => {
      last_day = 10 * i + 1 + i % 3
      order("north", "A", [10 * i, last_day, 10 * i, last_day])
    })
      + List.filled_by(10, i => order("north", "B", [10 * i, 10 * i + 9, 10 * i + 2, 10 * i + 5]))
      + [order("south", "C", [50, 40, 60, 30])],
  }
}

test "a shop's ordering is dropped if it follows from a chain through its region's" {
  expect orders().lines() == [
    `region is one of "north", "south" (21 samples)`,
    `shop is one of "A", "B", "C" (21 samples)`,
    "0 <= ordered <= 90 (21 samples)",
    "1 <= delivered <= 99 (21 samples)",
    "0 <= paid <= 92 (21 samples)",
    "1 <= shipped <= 95 (21 samples)",
    "ordered <= paid (21 samples)",
    "shipped <= delivered (21 samples)",
    `when region is "north": shop is one of "A", "B" (20 samples)`,
    `when region is "north": paid < shipped (20 samples)`,
    `when shop is "A": region is "north" (10 samples)`,
    `when shop is "A": paid = ordered (10 samples)`,
    `when shop is "A": shipped = delivered (10 samples)`,
    `when shop is "A": 1 <= delivered <= 91 (10 samples)`,
    `when shop is "B": region is "north" (10 samples)`,
    `when shop is "B": delivered = ordered + 9 (10 samples)`,
    `when shop is "B": paid = ordered + 2 (10 samples)`,
    `when shop is "B": shipped = ordered + 5 (10 samples)`,
  ]

  expect orders().broken_by(order("north", "A", [50, 50, 50, 50]))
    == [`when region is "north": paid < shipped (20 samples)`]
}
