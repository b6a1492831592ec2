// Linear equations that are known to hold, each as a form that equals zero.

import ./any_record { AnyRecord }
import ./forms { Form, have_same_sign }

// An equation that's used to eliminate one field, its pivot. No later one mentions that field.
data Pivoted { pivot: Text, zero: Form }

// `stated` has the independent equations as they were given, and `echelon` has them in echelon
// form.
pub type Equations { pub readonly stated: List<Form>, echelon: List<Pivoted> }

pub spec fn Equations.describe(self, record: AnyRecord) -> Bool {
  (every zero in @stated { zero.at(record) == 0 })
    and every equation in @echelon { equation.zero.at(record) == 0 }
}

pub fn Equations.new() -> Equations { Equations { stated: [], echelon: [] } }

pub fn Equations.add(edit self, take zero: Form) {
  claim every record: AnyRecord {
    if (old self).describe(record) and (old zero).at(record) == 0 { @describe(record) }
  }

  reduced = @reduce(zero)
  last = reduced.terms.last() else return
  @echelon.push(Pivoted { pivot: last.field, zero: reduced })
  @stated.push(zero)
}

// Whether the equations make this form zero.
pub fn Equations.cancel(self, form: Form) -> Bool {
  claim every record: AnyRecord {
    if result and @describe(record) { form.at(record) == 0 }
  }

  reduced = @reduce(form)
  reduced.terms.is_empty() and reduced.constant.is_zero()
}

// Returns a form with none of the pivots, which has the same sign wherever the equations hold.
pub fn Equations.reduce(self, form: Form) -> Form {
  claim every record: AnyRecord {
    if @describe(record) { have_same_sign(result.at(record), form.at(record)) }
  }

  var reduced = form
  for equation in @echelon {
    if reduced.eliminate(equation.pivot, equation.zero) is some(simpler) { reduced = simpler }
  }

  reduced
}
