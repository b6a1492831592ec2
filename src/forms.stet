// Linear expressions over named fields, such as 2*net - total + 5.

import big { Integer }

import ./divisors { common_divisor, exact_quotient }
import ./findings { Term }

pub data Form { terms: List<Term>, constant: Integer }

// sign * field + offset
pub fn Form.of_field(sign: Int, field: Str, offset: i128) -> Form {
  Form {
    terms: [Term { coefficient: Integer.from_int(sign), field }],
    constant: Integer.from_i128(offset),
  }
}

// left - right + offset
pub fn Form.of_difference(left: Str, right: Str, offset: Int) -> Form {
  var form = Form.of_field(1, left, offset)
  form.add_term(Integer.from_int(-1), right)
  form
}

// The form that's zero just where the terms add up to `total`.
pub fn Form.of_equation(terms: [Term], total: Integer) -> Form {
  Form { terms, constant: total.neg() }
}

// Removes a field by adding a multiple of `zero`. Wherever `zero` is 0, the result has the same
// sign as this form. Returns none unless they both have the field.
pub fn Form.eliminate(self, field: Str, zero: Form) -> Form? {
  own = (try @terms.first_where(term => term.field == field)).coefficient
  other = (try zero.terms.first_where(term => term.field == field)).coefficient
  if other.is_zero() { return none }

  var sum = Form { terms: [], constant: Integer.from_int(0) }
  sum.add_multiple(other.abs(), self)
  sum.add_multiple(if other.sign() > 0 { own.neg() } else { own }, zero)

  // Otherwise the coefficients could double in length with each field that's removed.
  sum.in_lowest_terms()
}

fn Form.add_multiple(edit self, factor: Integer, form: Form) {
  for term in form.terms { @add_term(factor.mul(term.coefficient), term.field) }
  @constant = @constant.add(factor.mul(form.constant))
}

fn Form.add_term(edit self, take coefficient: Integer, field: Str) {
  var sum = coefficient
  if @terms.find_where(term => term.field == field) is some(at) {
    sum = sum.add(@terms.remove(at).coefficient)
  }

  if not sum.is_zero() { @terms.push(Term { coefficient: sum, field }) }
}

fn Form.in_lowest_terms(self) -> Form {
  divisor = common_divisor(@terms.map(term => term.coefficient) + [@constant])
  var terms = List<Term>()
  for term in @terms {
    terms.push(Term { coefficient: exact_quotient(term.coefficient, divisor), field: term.field })
  }

  Form { terms, constant: exact_quotient(@constant, divisor) }
}
