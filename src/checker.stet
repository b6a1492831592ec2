// Checks many records against the same findings, without looking at other categories' findings.

import ./findings { Condition, Finding, Value }

// A record is checked by going through the `stops` in order. Each makes some findings due, from its
// own position on, and those are run in order too. So a field is only read once a walk through all
// of the findings would have read it, and an accessor fails just where it would on that walk.
pub type Checker {
  pub readonly findings: List<Finding>,
  // The positions of the unconditional findings, and of the first condition on each field.
  stops: List<Size>,
  // Where each condition's findings are.
  positions: Map<Condition, List<Size>>,
} where stops.all(stop => stop < findings.size)
  claim is_index(@stops, @positions, @findings, @findings.size)

// Takes time in proportion to the number of findings, so make one for a whole batch.
pub fn Checker.new(take findings: List<Finding>) -> Checker {
  claim identical(result.findings, old findings)

  var stops = List<Size>(), positions = Map<Condition, List<Size>>(), fields = Set<Text>()
  for at, finding in findings {
    invariant is_index(stops, positions, findings, at)
    invariant every earlier in findings[..at] {
      if earlier.condition is some(given) { fields.has(given.field) }
    }

    invariant every field in fields {
      any stop in stops {
        findings[stop].condition is some(given) and given.field == field
      }
    }

    if finding.condition is some(given) {
      if fields.add(given.field) { stops.push(at) }
      positions.get_or_insert(given, []).push(at)
    } else {
      stops.push(at)
    }
  }

  Checker { findings, stops, positions }
}

// Returns just what `miner.violations` does for these findings, or fails as it does.
pub fn Checker.violations<Record, E>(
  self,
  record: Record,
  accessor: fn(Record, Str) -> Value fails E,
) -> List<Finding> fails E {
  spec is_checkable = every finding in @findings { finding.check(record, accessor) succeeds }

  claim if is_checkable {
    succeeds
      and result == @findings.filter(finding => finding.check(record, accessor) returns :broken)
  }

  claim terminates

  var due = Heap<Size>(), broken = List<Size>()
  spec var done = 0
  for passed, stop in @stops {
    // The findings before `done` have been run. Of the rest, those that apply are due, if their
    // stop has been passed.
    invariant done == if passed == 0 { 0 } else { Int(@stops[passed - 1]) }
    invariant is_queue(due.items()) and broken.strictly_sorted(is_earlier)
    invariant every at in broken { at < done }
    invariant if is_checkable {
      every at in 0..done {
        broken.has(at) == (@findings[at].check(record, accessor) returns :broken)
      }
    }

    invariant every at in due.items() { done <= at < @findings.size }
    invariant every at in done..@findings.size {
      due.items().has(at)
        == ((any earlier in @stops[..passed] { is_stop_of(@findings, earlier, at) })
          and (if @findings[at].condition is some(given) {
            accessor(record, given.field) returns :category(name) and name == given.category
          } else {
            true
          }))
    }

    @run_before(stop, edit due, edit broken, record, accessor)
    spec done = stop
    given = @findings[stop].condition else {
      make_due(edit due, [stop])
      continue
    }

    :category(category) = accessor(record, given.field) else continue
    if @positions.get(Condition { field: given.field, category }) is some(met) {
      make_due(edit due, met)
    }
  }

  @run_before(@findings.size, edit due, edit broken, record, accessor)
  proof if is_checkable {
    picks_filter(@findings, broken, finding => finding.check(record, accessor) returns :broken)
  }

  broken.map(at => @findings[at])
}

fn make_due(edit due: Heap<Size>, positions: [Size]) {
  claim every at: Size {
    due.items().has(at) == ((old due).items().has(at) or positions.has(at))
  }

  claim if is_queue((old due).items())
      and positions.strictly_sorted(is_earlier)
      and every at in positions { not (old due).items().has(at) } {
    is_queue(due.items())
  }

  for at in positions { due.push(at, is_earlier) }
}

// Runs the findings that are due before `end`, and adds the positions of those that are broken.
fn Checker.run_before<Record, E>(
  self,
  end: Size,
  edit due: Heap<Size>,
  edit broken: List<Size>,
  record: Record,
  accessor: fn(Record, Str) -> Value fails E,
) fails E {
  require end <= @findings.size
  spec was_tidy = is_queue((old due).items())
    and (old broken).strictly_sorted(is_earlier)
    and every at in old broken {
      every later in (old due).items() { at < later }
    }

  claim if every at in (old due).items() {
    at >= end or @findings[at].rule.holds(record, accessor) succeeds
  } {
    succeeds
  }

  claim every at in broken { (old broken).has(at) or at < end }
  claim if succeeds and was_tidy {
    is_queue(due.items())
      and broken.strictly_sorted(is_earlier)
      and (every at: Size {
        due.items().has(at) == ((old due).items().has(at) and at >= end)
      })
      and every at: Size {
        broken.has(at)
          == ((old broken).has(at)
            or (at < end
              and (old due).items().has(at)
              and @findings[at].rule.holds(record, accessor) returns false))
      }
  }

  while due.peek() is some(at) and at < end {
    invariant every other in broken { (old broken).has(other) or other < end }
    invariant if was_tidy {
      is_queue(due.items())
        and broken.strictly_sorted(is_earlier)
        and (every other in broken {
          every later in due.items() { other < later }
        })
        and (every other in due.items() { (old due).items().has(other) })
        and (every other in (old due).items() { other < end or due.items().has(other) })
        and every other: Size {
          broken.has(other)
            == ((old broken).has(other)
              or (other < end
                and (old due).items().has(other)
                and not due.items().has(other)
                and @findings[other].rule.holds(record, accessor) returns false))
        }
    }

    decreases due.size

    if not @findings[at].rule.holds(record, accessor) { broken.push(at) }
    due.pop(is_earlier)
  }
}

fn is_earlier(a: Size, b: Size) -> Bool { a < b }

// Whether these are the stops and positions for the first `count` findings.
spec fn is_index(
  stops: [Size],
  positions: Map<Condition, List<Size>>,
  findings: [Finding],
  count: Int,
) -> Bool {
  count <= findings.size
    and stops.strictly_sorted(is_earlier)
    and (every stop in stops { stop < count })
    and (every stop in stops {
      every at in 0..stop { not share_a_field(findings[at], findings[stop]) }
    })
    and (every at in 0..count {
      any stop in stops { is_stop_of(findings, stop, at) }
    })
    and (every condition, met in positions {
      met.strictly_sorted(is_earlier)
        and every at in met { at < count and findings[at].condition == condition }
    })
    and every at in 0..count {
      if findings[at].condition is some(given) { positions.get(given) is some(met) and met.has(at) }
    }
}

spec fn share_a_field(a: Finding, b: Finding) -> Bool {
  a.condition is some(first) and b.condition is some(second) and first.field == second.field
}

spec fn is_stop_of(findings: [Finding], stop: Int, at: Int) -> Bool {
  0 <= stop <= at < findings.size and (stop == at or share_a_field(findings[stop], findings[at]))
}

spec fn is_queue(due: [Size]) -> Bool { is_heap(due, is_earlier) and due.all_distinct(at => at) }

proof fn picks_filter(findings: [Finding], picks: [Size], is_picked: fn(Finding) -> Bool) {
  require picks.strictly_sorted(is_earlier), every at in picks { at < findings.size }
  require every at, finding in findings { picks.has(at) == is_picked(finding) }
  claim identical(picks.map(at => findings[at]), findings.filter(is_picked))

  if findings.size > 0 {
    last = findings.size - 1
    picks_filter(findings[..last], picks[..picks.size - Int(picks.has(last))], is_picked)
  }
}
