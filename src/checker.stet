// Checks many records against the same findings, without looking at other categories' findings.

import ./findings { Condition, Finding, Value }

// A record is checked by going through the `stops` in order. Each makes some findings due, from its
// own position on, and those are run in order too. So a field is only read once a walk through all
// of the findings would have read it, and an accessor fails just where it would on that walk.
pub type Checker {
  findings: List<Finding>,
  // The positions of the unconditional findings, and of the first condition on each field.
  stops: List<Size>,
  positions: Map<Condition, List<Size>>,
}

// Takes time in proportion to the number of findings, so make one for a whole batch.
pub fn Checker.new(take findings: List<Finding>) -> Checker {
  var stops = List<Size>(), positions = Map<Condition, List<Size>>(), fields = Set<Text>()
  for at, finding in findings {
    if finding.condition is some(given) {
      if fields.add(given.field) { stops.push(at) }
      positions.get_or_insert(given, []).push(at)
    } else {
      stops.push(at)
    }
  }

  Checker { findings, stops, positions }
}

// Returns just what `miner.violations` does for these findings, or fails as it does.
pub fn Checker.violations<Record, E>(
  self,
  record: Record,
  accessor: fn(Record, Str) -> Value fails E,
) -> List<Finding> fails E {
  var due = Heap<Size>(), broken = List<Finding>()
  for stop in @stops {
    @run_before(stop, edit due, edit broken, record, accessor)
    given = @findings[stop].condition else {
      due.push(stop, is_earlier)
      continue
    }

    :category(category) = accessor(record, given.field) else continue
    met = @positions.get(Condition { field: given.field, category }) else continue
    for at in met { due.push(at, is_earlier) }
  }

  @run_before(@findings.size, edit due, edit broken, record, accessor)
  broken
}

fn Checker.run_before<Record, E>(
  self,
  end: Size,
  edit due: Heap<Size>,
  edit broken: List<Finding>,
  record: Record,
  accessor: fn(Record, Str) -> Value fails E,
) fails E {
  while due.peek() is some(at) and at < end {
    if not @findings[at].rule.holds(record, accessor) { broken.push(@findings[at]) }
    due.pop(is_earlier)
  }
}

fn is_earlier(a: Size, b: Size) -> Bool { a < b }
