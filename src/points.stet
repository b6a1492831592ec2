// Counts the points that a linear relation rests on, to tell whether it may be chance. A point is a
// combination of the related fields' values, and those that differ only by moves are one point.

import ./series { Series, have_same_rows }

// Remembers its counts for positions in one list of Series.
pub type PointCounter {
  // How many points some axes show, counted up to a limit.
  counts: Map<(Axes, Size), Size>,
}

pub fn PointCounter.new() -> PointCounter { PointCounter { counts: Map() } }

// What tells one point from another: some fields' values, and some pairs' differences.
data Axes { fields: List<Size> = [], pairs: List<(Size, Size)> = [] }

spec fn are_among(axes: Axes, numbers: [Series]) -> Bool {
  (every at in axes.fields { at < numbers.size })
    and every pair in axes.pairs { max(pair.0, pair.1) < numbers.size }
}

// Whether some related fields have more points than there are fields. A count can take a pass over
// the rows, so to let many sets share one, it leaves out the axes that earlier ones decide. The
// relation always decides the last.
pub fn PointCounter.has_spare_point(edit self, numbers: [Series], related: [Size]) -> Bool {
  proved require related.size > 0 and every at in related { at < numbers.size }
  proved require have_same_rows(numbers)

  enough = related.size + 1
  var deciding = Axes {}, points = 1
  for done, at in related[..related.size - 1] {
    var wider = deciding
    if numbers[at].clock is some(clock) {
      // A clock's fields are measured from its first, so that a move doesn't make a new point.
      base = related[..done].first_where(earlier => numbers[earlier].clock == clock) else continue
      wider.pairs.push((at, base))
    } else {
      wider.fields.push(at)
    }

    count =
      @counts.get_or_insert_by((wider, enough), () => distinct_rows(numbers, wider, enough).size)
    if count == enough { return true }
    if count > points {
      deciding = wider
      points = count
    }
  }

  false
}

// Returns a row for each different point, until it has as many as the limit.
fn distinct_rows(numbers: [Series], axes: Axes, limit: Size) -> List<Size> {
  proved require numbers.size > 0 and have_same_rows(numbers)
  proved require are_among(axes, numbers)
  claim result.size <= limit and every row in result { row < numbers[0].values.size }
  claim every i, row in result {
    every earlier in result[..i] { not is_same_point(numbers, axes, earlier, row) }
  }

  claim result.size == limit or every row in 0..numbers[0].values.size {
    any found in result { is_same_point(numbers, axes, found, row) }
  }

  var rows = List<Size>()
  for row in 0..numbers[0].values.size {
    if rows.size == limit { break }
    if not rows.any(earlier => is_same_point(numbers, axes, earlier, row)) { rows.push(row) }
  }

  rows
}

fn is_same_point(numbers: [Series], axes: Axes, a: Size, b: Size) -> Bool {
  proved require are_among(axes, numbers)
  proved require every series in numbers { max(a, b) < series.values.size }

  axes.fields.all(at => numbers[at].values[a] == numbers[at].values[b])
    and axes.pairs.all(((at, base)) => {
      i128(numbers[at].values[a]) - numbers[base].values[a]
        == i128(numbers[at].values[b]) - numbers[base].values[b]
    })
}
