// Every ordering that follows from a chain of those that have been added, however long the chain is
// and in whatever order its links came.

import bitset { BitSet }

import ./any_record { AnyRecord }

// A field's number is its position in `fields`. Keeping both directions means that a new link only
// visits the fields that it tells something new about.
pub type Chains { fields: Set<Text>, above: List<Reach>, below: List<Reach> }
  claim @above.size == @fields.size and @below.size == @fields.size
  claim every reach in @above { reach.is_within(@fields.size) }
  claim every reach in @below { reach.is_within(@fields.size) }

// The numbers of the fields that chains lead to from one field, in one direction. `all` includes
// the field itself, and `strict` has those whose chain has a strict link.
data Reach { all: BitSet, strict: BitSet }

pub fn Chains.new() -> Chains {
  claim every record: AnyRecord { result.describe(record) }

  Chains { fields: Set(), above: [], below: [] }
}

pub fn Chains.imply(self, left: Str, right: Str, must_be_strict: Bool) -> Bool {
  claim every record: AnyRecord {
    if result and @describe(record) { is_below(record, left, right, must_be_strict) }
  }

  @fields.position(left) is some(lower)
    and @fields.position(right) is some(upper)
    and @above[lower].has(upper, must_be_strict)
}

pub fn Chains.add(edit self, left: Str, right: Str, is_strict: Bool) {
  claim every record: AnyRecord {
    if (old self).describe(record) and is_below(record, left, right, is_strict) {
      @describe(record)
    }
  }

  lower = @number_of(left)
  upper = @number_of(right)
  if @above[lower].has(upper, is_strict) { return }

  starts = @below[lower].across(is_strict)
  ends = @above[upper].across(is_strict)
  new_starts = starts.beyond(@below[upper])
  new_ends = ends.beyond(@above[lower])
  for start in new_starts.iter() { @above[start].extend(ends, starts.strict.has(start)) }
  for end in new_ends.iter() { @below[end].extend(starts, ends.strict.has(end)) }
}

fn Chains.number_of(edit self, field: Str) -> Size {
  claim result < @fields.size and @fields.key_at(result) == field
  claim @fields.size >= old @fields.size
  claim every number in 0..old @fields.size {
    @fields.key_at(number) == (old @fields).key_at(number)
  }

  claim every record: AnyRecord {
    if (old self).describe(record) and record.has_integer(field) { @describe(record) }
  }

  if @fields.position(field) is some(number) { return number }

  number = @fields.size
  itself = Reach { all: BitSet.of([number]), strict: BitSet() }
  @fields.add(field)
  @above.push(itself)
  @below.push(itself)
  number
}

fn Reach.has(self, number: Int, must_be_strict: Bool) -> Bool {
  if must_be_strict { @strict.has(number) } else { @all.has(number) }
}

// What's reached by taking one more link first.
fn Reach.across(self, is_strict: Bool) -> Reach {
  Reach { all: @all, strict: if is_strict { @all } else { @strict } }
}

// The fields that `known` lacks, or lacks a strict chain to.
fn Reach.beyond(self, known: Reach) -> BitSet {
  var numbers = copy @all, strict_numbers = copy @strict
  numbers.remove_all(known.all)
  strict_numbers.remove_all(known.strict)
  numbers.add_all(strict_numbers)
  numbers
}

fn Reach.extend(edit self, further: Reach, is_strict: Bool) {
  @all.add_all(further.all)
  @strict.add_all(if is_strict { further.all } else { further.strict })
}

pub spec fn Chains.describe(self, record: AnyRecord) -> Bool {
  (every field in @fields { record.has_integer(field) }) and every from in 0..@fields.size {
    every to in 0..@fields.size {
      @above[from].allows(to, rise(@fields, record, from, to))
        and @below[from].allows(to, rise(@fields, record, to, from))
    }
  }
}

spec fn rise(fields: Set<Text>, record: AnyRecord, from: Int, to: Int) -> Int {
  record.number(fields.key_at(to)) - record.number(fields.key_at(from))
}

// Whether a field can be this far away, in the direction of the reach.
spec fn Reach.allows(self, number: Int, distance: Int) -> Bool {
  (not @all.has(number) or distance >= 0) and (not @strict.has(number) or distance > 0)
}

spec fn Reach.is_within(self, count: Int) -> Bool {
  every number: Int {
    if @all.has(number) or @strict.has(number) { 0 <= number < count }
  }
}

spec fn is_below(record: AnyRecord, left: Str, right: Str, is_strict: Bool) -> Bool {
  record.has_integer(left)
    and record.has_integer(right)
    and record.number(left) + Int(is_strict) <= record.number(right)
}
