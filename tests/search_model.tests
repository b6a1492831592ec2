// Compares all that the search proposes with a plain model, on tables that are too large for
// model.tests to try every record.

import big { Integer, Nat }
import miner { Condition, Options, Rule, Term }

import ./rows { Row, cell, field_name, number }
import ./sheets { lettered }
import ./tables { Kind, Trial, trial_for }

data Group { condition: Condition?, rows: List<Row>, clocks: List<List<Text>> }

fn Group.is_on_a_clock(self, field: Str) -> Bool { @clocks.any(clock => clock.has(field)) }

fn Group.integer_fields(self) -> List<Text> {
  List.filled_by(@rows[0].size, field_name).filter(field => cell(@rows[0], field) is :integer(_))
}

// A group's own field isn't searched.
fn Group.category_fields(self) -> List<Text> {
  List.filled_by(@rows[0].size, field_name)
    .filter(field => cell(@rows[0], field) is :category(_) and @condition?.field != field)
}

fn Group.categories(self, field: Str) -> Set<Text> {
  Set.of(@rows.filter_map(row => if cell(row, field) is :category(name) { name } else { none }))
}

// The largest come first. Ties go by field, and then by category. A category that every sample has
// isn't one.
fn groups_of(rows: [Row], options: Options) -> List<Group> {
  whole = Group { condition: none, rows, clocks: options.clocks }
  var groups: List<Group> = [whole]
  for field in whole.category_fields() {
    for category in whole.categories(field).keys().sorted() {
      members = rows.filter(row => cell(row, field) == :category(category))
      if members.size == rows.size { continue }
      groups.push(Group { ..whole, condition: Condition { field, category }, rows: members })
    }
  }

  groups
    .filter(group => group.rows.size >= options.min_support)
    .sorted_by(group => -group.rows.size)
}

// The high bound for these values. Their low bound is its mirror image.
fn top_of(values: [i128], margin: Int) -> Integer {
  sorted = values.sorted()
  (low, high) = (sorted[0], sorted[sorted.size - 1])
  room = (high - low) * (margin / 100) + ((high - low) * (margin % 100) + 99) / 100
  Integer.from_i128(if high <= 0 { min(high + room, 0) } else { high + room })
}

fn bottom_of(values: [i128], margin: Int) -> Integer { top_of(values.map(n => -n), margin).neg() }

fn nearest_int(n: Integer) -> Int {
  n.to_int() else if n.sign() < 0 { Int.min_value() } else { Int.max_value() }
}

// Everything but the linear relations.
fn Group.simple_rules(self, max_categories: Int, margin: Int) -> List<Rule> {
  var rules = List<Rule>()
  for field in @category_fields() {
    listed = @categories(field)
    has_repeat = listed.any(name => @rows.count(row => cell(row, field) == :category(name)) >= 2)
    if listed.size <= max_categories and (listed.size == 1 or has_repeat) {
      rules.push(:one_of(field, listed))
    }
  }

  for left in @integer_fields() {
    values = @rows.map(row => i128(number(row, left)))
    (low, high) = (nearest_int(bottom_of(values, margin)), nearest_int(top_of(values, margin)))
    if not @is_on_a_clock(left) { rules.push(:range(left, low, high)) }
    for right in @integer_fields() {
      share_a_clock = @clocks.any(clock => clock.has(left) and clock.has(right))
      if share_a_clock and left < right {
        differences = @rows.map(row => i128(number(row, right)) - number(row, left))
        rules.push(:gap(right, left, bottom_of(differences, margin), top_of(differences, margin)))
      }

      if not share_a_clock and (@is_on_a_clock(left) or @is_on_a_clock(right)) { continue }
      if left != right and @rows.all(row => number(row, left) <= number(row, right)) {
        is_strict = @rows.all(row => number(row, left) < number(row, right))
        rules.push(:ordering(left, right, is_strict))
      }
    }
  }

  rules
}

fn subsets_of(fields: [Text]) -> List<List<Text>> {
  last = fields.last() else return [[]]
  subsets_of(fields[..fields.size - 1]).flat_map(subset => [subset, subset + [last]])
}

// The flat space that some rows and all of their moves lie in. `rows` has enough to span it.
data Span { rows: List<Row>, dimensions: Size }

// It's schoolbook elimination on the rows themselves, where the miner uses their covariances.
fn span_of(rows: [Row], fields: [Text], clocks: [List<Text>]) -> Span {
  var spanning: List<Row> = [rows[0]], directions = List<(Size, List<Integer>)>()
  for clock in clocks {
    pivot = fields.find_where(field => clock.has(field)) else continue
    directions.push((pivot, fields.map(field => Integer.from_int(Int(clock.has(field))))))
  }

  for row in rows {
    var step =
      fields.map(field => Integer.from_int(number(row, field)).sub_int(number(rows[0], field)))
    for (pivot, direction) in directions {
      step = List.filled_by(
        step.size,
        i => step[i].mul(direction[pivot]).sub(direction[i].mul(step[pivot])),
      )
    }

    if step.find_where(n => not n.is_zero()) is some(pivot) {
      directions.push((pivot, step))
      spanning.push(row)
    }
  }

  Span { rows: spanning, dimensions: directions.size }
}

// The sets of fields that are related, but wouldn't be without any one of them.
fn Group.related_sets(self, max_fields: Int) -> Set<List<Text>> {
  rows = span_of(@rows, @integer_fields(), @clocks).rows
  related = subsets_of(@integer_fields()).filter(
    fields => fields.size <= max_fields and span_of(rows, fields, @clocks).dimensions < fields.size
  )

  Set.of(
    related.filter(
      fields => fields.size >= 2
        and not related.any(
          fewer => fewer.size < fields.size and fewer.all(field => fields.has(field))
        )
    )
  )
}

// A row's values, moved so that the least of these fields on each clock is 0.
fn Group.point(self, row: Row, fields: [Text]) -> List<i128> {
  fields.map(field => {
    together = fields.filter(other => @clocks.any(clock => clock.has(field) and clock.has(other)))
    i128(number(row, field)) - (together.map(other => number(row, other)).min() else 0)
  })
}

// Whether related fields have too few points, and no balanced way of just adding and subtracting
// them all gives a constant.
fn Group.is_chance(self, fields: [Text]) -> Bool {
  points = Set.of(@rows.map(row => @point(row, fields))).keys()
  points.size <= fields.size and not subsets_of(fields).any(subtracted => {
    totals = points.map(point => {
      List
        .filled_by(fields.size, at => point[at] * if subtracted.has(fields[at]) { -1 } else { 1 })
        .sum()
    })

    totals.all(total => total == totals[0])
      and @clocks.all(
        clock => 2 * subtracted.count(field => clock.has(field))
          == fields.count(field => clock.has(field))
      )
  })
}

// A set of fields that needs all of its members has just one relation that passes this.
fn Group.expect_relation(self, terms: [Term], constant: Integer) {
  var divisor = Nat.zero()
  for term in terms { divisor = divisor.gcd(term.coefficient.magnitude) }
  expect divisor == Nat.from_u64(1) and terms[terms.size - 1].coefficient.sign() > 0

  for clock in @clocks {
    var balance = Integer.from_int(0)
    for term in terms.filter(term => clock.has(term.field)) {
      balance = balance.add(term.coefficient)
    }

    expect balance.is_zero()
  }

  for row in @rows {
    var rest = constant
    for term in terms {
      rest = rest.sub(term.coefficient.mul_int(number(row, term.field)))
    }

    expect rest.is_zero()
  }
}

test "the search proposes just the rules that each group obeys" (seed: u32) {
  expect_proposals(trial_for(seed, each(Kind.varied, Kind.repetitive)))
}

test "with clocks, it proposes just those that no move can break" (seed: u32) {
  expect_proposals(trial_for(seed, each(Kind.varied, Kind.repetitive), has_clocks: true))
}

test "with a margin, each range and gap is wider by just that much" (seed: u32) {
  expect_proposals(trial_for(seed, :varied, has_clocks: each(false, true), has_margin: true))
}

fn expect_proposals(trial: Trial) {
  options = Options { ..trial.options, keep_redundant: true }
  findings = lettered(trial.rows).mine(options).findings
  groups = groups_of(trial.rows, options)

  // Clocks can leave a group with no findings. The loop below sees that none is missing.
  expect findings.chunks_by(finding => finding.condition).map(run => run[0].condition)
    == groups
      .map(group => group.condition)
      .filter(
        given => options.clocks.is_empty() or findings.any(finding => finding.condition == given)
      )

  for group in groups {
    var simple = List<Rule>(), related = List<List<Text>>()
    for finding in findings.filter(finding => finding.condition == group.condition) {
      expect finding.support == group.rows.size
      if finding.rule is :linear(terms, constant) {
        group.expect_relation(terms, constant)
        related.push(terms.map(term => term.field))
      } else {
        simple.push(finding.rule)
      }
    }

    expected = group.simple_rules(options.max_categories, options.margin)
    expect simple.size == expected.size and expected.all(rule => simple.has(rule))
    sets = group.related_sets(options.max_linear_fields).keys()
    expect related.sorted() == sets.filter(fields => not group.is_chance(fields)).sorted()
  }
}

test "the search counts one candidate for each set of fields in each group" (seed: u32) {
  trial = trial_for(seed, :varied, has_clocks: each(false, true))
  widest = max(trial.options.max_linear_fields, 2)
  expected = groups_of(trial.rows, trial.options).sum(
    group => group.category_fields().size
      + subsets_of(group.integer_fields()).count(fields => 1 <= fields.size <= widest)
  )

  report = lettered(trial.rows).mine(trial.options)
  expect report.is_complete and report.candidates_tried == expected
}
