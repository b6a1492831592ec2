// Checks many records against the same findings, without looking at other categories' findings.
//
// Of the findings whose conditions name one field, the first is their *leader*, and an
// unconditional finding leads only itself. A record is checked by visiting the leaders in order.
// Each reads its field once, and looks up the findings for that category, which are then *pending*.
//
// They can't be run at once, since other leaders' findings may lie between them, and the answer has
// to be that of a walk through all of the findings: the same order, and the same failure if the
// accessor fails. So they wait in a heap, which merges the leaders' lists by position, and all that
// come before a leader are run before its field is read.

import ./findings { Condition, Finding, Value }

pub type Checker {
  pub readonly findings: List<Finding>,
  // The leaders' positions in `findings`, in order.
  leaders: List<Size>,
  // Where each condition's findings are.
  positions: Map<Condition, List<Size>>,
} where leaders.all(leader => leader < findings.size)
  claim is_index(@leaders, @positions, @findings, @findings.size)

// Takes time in proportion to the number of findings, so make one for a whole batch.
pub fn Checker.new(take findings: List<Finding>) -> Checker {
  claim identical(result.findings, old findings)

  var leaders = List<Size>(), positions = Map<Condition, List<Size>>(), fields = Set<Text>()
  for at, finding in findings {
    invariant is_index(leaders, positions, findings, at)
    invariant every earlier in findings[..at] {
      if earlier.condition is some(given) { fields.has(given.field) }
    }

    invariant every field in fields {
      any leader in leaders {
        findings[leader].condition is some(given) and given.field == field
      }
    }

    if finding.condition is some(given) {
      if fields.add(given.field) { leaders.push(at) }
      positions.get_or_insert(given, []).push(at)
    } else {
      leaders.push(at)
    }
  }

  Checker { findings, leaders, positions }
}

// How far the check of one record has got. Both fields hold positions of findings.
type Progress { pending: Heap<Size> = Heap(), broken: List<Size> = [] }

// Returns just what `miner.violations` does for these findings, or fails as it does.
pub fn Checker.violations<Record, E>(
  self,
  record: Record,
  accessor: fn(Record, Str) -> Value fails E,
) -> List<Finding> fails E {
  spec is_checkable = every finding in @findings { finding.check(record, accessor) succeeds }

  claim if is_checkable {
    succeeds
      and result == @findings.filter(finding => finding.check(record, accessor) returns :broken)
  }

  claim terminates

  var progress = Progress {}
  for visited, leader in @leaders {
    invariant @is_up_to_date(progress, visited, record, accessor)
    invariant if is_checkable {
      every at in 0..@reached(visited) {
        progress.broken.has(at) == (@findings[at].check(record, accessor) returns :broken)
      }
    }

    @run_before(leader, edit progress, record, accessor)
    @visit(leader, edit progress.pending, record, accessor)
  }

  @run_before(@findings.size, edit progress, record, accessor)
  proof if is_checkable {
    picks_filter(
      @findings,
      progress.broken,
      finding => finding.check(record, accessor) returns :broken,
    )
  }

  progress.broken.map(at => @findings[at])
}

// Of the findings that this one leads, those that apply to the record become pending.
fn Checker.visit<Record, E>(
  self,
  leader: Size,
  edit pending: Heap<Size>,
  record: Record,
  accessor: fn(Record, Str) -> Value fails E,
) fails E {
  require leader < @findings.size

  given = @findings[leader].condition else {
    make_pending(edit pending, [leader])
    return
  }

  :category(category) = accessor(record, given.field) else return
  if @positions.get(Condition { field: given.field, category }) is some(met) {
    make_pending(edit pending, met)
  }
}

fn make_pending(edit pending: Heap<Size>, positions: [Size]) {
  claim every at: Size {
    pending.items().has(at) == ((old pending).items().has(at) or positions.has(at))
  }

  claim if is_heap_without_repeats((old pending).items())
      and positions.strictly_sorted(is_earlier)
      and every at in positions { not (old pending).items().has(at) } {
    is_heap_without_repeats(pending.items())
  }

  for at in positions { pending.push(at, is_earlier) }
}

// Runs the pending findings that come before `end`, and notes those that are broken. It's called
// for every leader, and a batch takes a tenth more work if it isn't inlined.
inline fn Checker.run_before<Record, E>(
  self,
  end: Size,
  edit progress: Progress,
  record: Record,
  accessor: fn(Record, Str) -> Value fails E,
) fails E {
  require end <= @findings.size

  // It only fails if one of those findings does.
  claim if every at in (old progress).pending.items() {
    at >= end or @findings[at].rule.holds(record, accessor) succeeds
  } {
    succeeds
  }

  // They're all run, and no others are.
  claim every at in progress.broken { (old progress).broken.has(at) or at < end }
  claim if succeeds and (old progress).is_in_order() {
    @have_run_some(end, old progress, progress, record, accessor)
      and every at in progress.pending.items() { at >= end }
  }

  while progress.pending.peek() is some(at) and at < end {
    invariant every other in progress.broken { (old progress).broken.has(other) or other < end }
    invariant if (old progress).is_in_order() {
      @have_run_some(end, old progress, progress, record, accessor)
    }

    decreases progress.pending.size

    if not @findings[at].rule.holds(record, accessor) { progress.broken.push(at) }
    progress.pending.pop(is_earlier)
  }
}

fn is_earlier(a: Size, b: Size) -> Bool { a < b }

// The rest of this file is only for the proofs.

// Once this many leaders have been visited, the findings before this position have been run.
spec fn Checker.reached(self, visited: Int) -> Int {
  if visited == 0 { 0 } else { Int(@leaders[visited - 1]) }
}

// Whether the findings that are pending are just those that haven't been run, though they apply to
// the record and their leader has been visited.
spec fn Checker.is_up_to_date<Record, E>(
  self,
  progress: Progress,
  visited: Int,
  record: Record,
  accessor: fn(Record, Str) -> Value fails E,
) -> Bool {
  is_heap_without_repeats(progress.pending.items())
    and progress.broken.strictly_sorted(is_earlier)
    and (every at in progress.broken { at < @reached(visited) })
    and (every at in progress.pending.items() { @reached(visited) <= at < @findings.size })
    and every at in @reached(visited)..@findings.size {
      progress.pending.items().has(at)
        == ((any leader in @leaders[..visited] { leads(@findings, leader, at) })
          and (if @findings[at].condition is some(given) {
            accessor(record, given.field) returns :category(name) and name == given.category
          } else {
            true
          }))
    }
}

// Whether all that's happened is that some pending findings before `end` have been run.
spec fn Checker.have_run_some<Record, E>(
  self,
  end: Int,
  before: Progress,
  after: Progress,
  record: Record,
  accessor: fn(Record, Str) -> Value fails E,
) -> Bool {
  after.is_in_order()
    and (every at in after.pending.items() { before.pending.items().has(at) })
    and (every at in before.pending.items() { at < end or after.pending.items().has(at) })
    and every at: Size {
      after.broken.has(at)
        == (before.broken.has(at)
          or (at < end <= @findings.size
            and before.pending.items().has(at)
            and not after.pending.items().has(at)
            and @findings[at].rule.holds(record, accessor) returns false))
    }
}

// Whether running the pending findings in turn would keep the broken ones in order.
spec fn Progress.is_in_order(self) -> Bool {
  is_heap_without_repeats(@pending.items())
    and @broken.strictly_sorted(is_earlier)
    and every at in @broken {
      every later in @pending.items() { at < later }
    }
}

// Whether these are the leaders and positions for the first `count` findings.
spec fn is_index(
  leaders: [Size],
  positions: Map<Condition, List<Size>>,
  findings: [Finding],
  count: Int,
) -> Bool {
  count <= findings.size
    and leaders.strictly_sorted(is_earlier)
    and (every leader in leaders { leader < count })
    and (every leader in leaders {
      every at in 0..leader { not share_a_field(findings[at], findings[leader]) }
    })
    and (every at in 0..count {
      any leader in leaders { leads(findings, leader, at) }
    })
    and (every condition, met in positions {
      met.strictly_sorted(is_earlier)
        and every at in met { at < count and findings[at].condition == condition }
    })
    and every at in 0..count {
      if findings[at].condition is some(given) { positions.get(given) is some(met) and met.has(at) }
    }
}

spec fn share_a_field(a: Finding, b: Finding) -> Bool {
  a.condition is some(first) and b.condition is some(second) and first.field == second.field
}

spec fn leads(findings: [Finding], leader: Int, at: Int) -> Bool {
  0 <= leader <= at < findings.size
    and (leader == at or share_a_field(findings[leader], findings[at]))
}

spec fn is_heap_without_repeats(pending: [Size]) -> Bool {
  is_heap(pending, is_earlier) and pending.all_distinct(at => at)
}

proof fn picks_filter(findings: [Finding], picks: [Size], is_picked: fn(Finding) -> Bool) {
  require picks.strictly_sorted(is_earlier), every at in picks { at < findings.size }
  require every at, finding in findings { picks.has(at) == is_picked(finding) }
  claim identical(picks.map(at => findings[at]), findings.filter(is_picked))

  if findings.size > 0 {
    last = findings.size - 1
    picks_filter(findings[..last], picks[..picks.size - Int(picks.has(last))], is_picked)
  }
}
