import miner { Options, Report }

import ./rows { row_of, statements }
import ./sheets { lettered }

// These have three fields, three pairs and one triple to try.
fn capped(max_candidates: Size) -> Report {
  rows = [row_of([1, 2, 9]), row_of([5, 9, 0]), row_of([3, 4, 4]), row_of([2, 7, 1])]
  lettered(rows).mine(Options { min_support: 1, max_candidates })
}

test "the cap stops the search, and the report says so" {
  expect capped(0) == Report { findings: [], candidates_tried: 0, is_complete: false }
  expect statements(capped(2)) == ["1 <= a <= 5", "2 <= b <= 9"]
  expect statements(capped(4)) == ["1 <= a <= 5", "2 <= b <= 9", "0 <= c <= 9", "a < b"]
  expect not capped(4).is_complete
}

test "a search that needs exactly its cap is complete" {
  needed = capped(1000).candidates_tried
  expect needed == 7
  expect capped(needed).is_complete and not capped(needed - 1).is_complete
}
