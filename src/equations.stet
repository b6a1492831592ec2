// Linear equations that are known to hold, each as a form that equals zero.

import ./forms { Form }

// No later row mentions this one's pivot.
data Row { pivot: Text, zero: Form }

// `stated` has the independent equations as they were given, and `rows` has them in echelon form.
pub type Equations { pub readonly stated: List<Form>, rows: List<Row> }

pub fn Equations.new() -> Equations { Equations { stated: [], rows: [] } }

pub fn Equations.add(edit self, take zero: Form) {
  reduced = @reduce(zero)
  last = reduced.terms.last() else return
  @rows.push(Row { pivot: last.field, zero: reduced })
  @stated.push(zero)
}

// Whether the equations make this form zero.
pub fn Equations.cancel(self, form: Form) -> Bool {
  reduced = @reduce(form)
  reduced.terms.is_empty() and reduced.constant.is_zero()
}

// Returns a form with none of the pivots, which has the same sign wherever the equations hold.
pub fn Equations.reduce(self, form: Form) -> Form {
  var reduced = form
  for row in @rows {
    if reduced.eliminate(row.pivot, row.zero) is some(simpler) { reduced = simpler }
  }

  reduced
}
