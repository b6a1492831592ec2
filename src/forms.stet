// Linear expressions over named fields, such as 2*net - total + 5.

import big { Integer }

import ./any_record { AnyRecord }
import ./divisors { common_divisor, exact_quotient }
import ./findings { Term }

pub data Form { terms: List<Term>, constant: Integer }

pub spec fn Form.at(self, record: AnyRecord) -> Int { record.total(@terms) + @constant.value() }

pub spec fn have_same_sign(a: Int, b: Int) -> Bool { (a > 0) == (b > 0) and (a == 0) == (b == 0) }

pub fn Form.of_field(sign: Int, field: Str, offset: i128) -> Form {
  claim every record: AnyRecord { result.at(record) == sign * record.number(field) + offset }

  Form {
    terms: [Term { coefficient: Integer.from_int(sign), field }],
    constant: Integer.from_i128(offset),
  }
}

pub fn Form.of_difference(left: Str, right: Str, offset: Integer) -> Form {
  claim every record: AnyRecord {
    result.at(record) == record.number(left) - record.number(right) + offset.value()
  }

  var form = Form {
    terms: [Term { coefficient: Integer.from_int(1), field: left }],
    constant: offset,
  }

  form.add_term(Integer.from_int(-1), right)
  form
}

pub fn Form.of_equation(terms: [Term], total: Integer) -> Form {
  claim every record: AnyRecord { result.at(record) == record.total(terms) - total.value() }

  Form { terms, constant: total.neg() }
}

// Removes a field by adding a multiple of `zero`. Wherever `zero` is 0, the result has the same
// sign as this form. Returns none unless they both have the field.
pub fn Form.eliminate(self, field: Str, zero: Form) -> Form? {
  claim if result is some(form) {
    every record: AnyRecord {
      if zero.at(record) == 0 { have_same_sign(form.at(record), @at(record)) }
    }
  }

  own = (try @terms.first_where(term => term.field == field)).coefficient
  other = (try zero.terms.first_where(term => term.field == field)).coefficient
  if other.is_zero() { return none }

  var sum = Form { terms: [], constant: Integer.from_int(0) }
  sum.add_multiple(other.abs(), self)
  sum.add_multiple(if other.sign() > 0 { own.neg() } else { own }, zero)

  // Otherwise the coefficients could double in length with each field that's removed.
  sum.in_lowest_terms()
}

fn Form.add_multiple(edit self, factor: Integer, form: Form) {
  claim every record: AnyRecord {
    @at(record) == (old self).at(record) + factor.value() * form.at(record)
  }

  for done, term in form.terms {
    invariant every record: AnyRecord {
      @at(record) == (old self).at(record) + factor.value() * record.total(form.terms[..done])
    }

    @add_term(factor.mul(term.coefficient), term.field)
  }

  @constant = @constant.add(factor.mul(form.constant))
}

fn Form.add_term(edit self, take coefficient: Integer, field: Str) {
  claim every record: AnyRecord {
    @at(record) == (old self).at(record) + (old coefficient).value() * record.number(field)
  }

  var sum = coefficient
  if @terms.find_where(term => term.field == field) is some(at) {
    sum = sum.add(@terms.remove(at).coefficient)
  }

  if not sum.is_zero() { @terms.push(Term { coefficient: sum, field }) }
}

fn Form.in_lowest_terms(self) -> Form {
  claim every record: AnyRecord { have_same_sign(result.at(record), @at(record)) }

  divisor = common_divisor(@terms.map(term => term.coefficient) + [@constant])
  var terms = List<Term>()
  for done, term in @terms {
    invariant every record: AnyRecord {
      record.total(terms) * divisor.value() == record.total(@terms[..done])
    }

    terms.push(Term { coefficient: exact_quotient(term.coefficient, divisor), field: term.field })
  }

  Form { terms, constant: exact_quotient(@constant, divisor) }
}
