// The tests' one way to mine a table. Its options are the package's defaults, unless a test says.

import miner { Options, Report, Value }

import ./rows { Row, field_name, labeled, lines, row_of, statements }

pub data Sheet { fields: List<Text>, rows: List<Row> }

// For tables that are too small for the default threshold.
pub const any_support = Options { min_support: 1 }

// Any two rows lie on a line, whose relation could make an ordering redundant.
pub const no_relations = Options { min_support: 1, max_linear_fields: 0 }

// The fields are named a, b, c and so on, so `rows.cell` can read these rows too.
pub fn lettered(rows: [Row]) -> Sheet {
  Sheet { fields: List.filled_by(rows.first()?.size else 0, field_name), rows }
}

pub fn integers(points: [List<Int>]) -> Sheet { lettered(points.map(point => row_of(point))) }

pub fn Sheet.cell(self, row: Row, field: Str) -> Value {
  row[@fields.find(field) else panic("there's no {field}")]
}

pub fn Sheet.mine(self, options: Options = Options {}) -> Report {
  miner.mine(@rows, @fields, (row, field) => @cell(row, field), options)
}

pub fn Sheet.lines(self, options: Options = Options {}) -> List<Text> {
  lines(@mine(options).findings)
}

pub fn Sheet.statements(self, options: Options = Options {}) -> List<Text> {
  statements(@mine(options))
}

// Just the linear relations, without their conditions or support.
pub fn Sheet.relations(self, options: Options = Options {}) -> List<Text> {
  @mine(options).findings.filter(found => found.rule is :linear(..)).map(found => "{found.rule}")
}

// Just the orderings, likewise.
pub fn Sheet.orderings(self, options: Options = Options {}) -> List<Text> {
  @mine(options).findings.filter(found => found.rule is :ordering(..)).map(found => "{found.rule}")
}

pub fn Sheet.broken_by(self, record: Row, options: Options = Options {}) -> List<Text> {
  lines(miner.violations(@mine(options).findings, record, (row, field) => @cell(row, field)))
}

pub fn twelve(fields: List<Text>, make: fn(Int) -> List<Int>) -> Sheet {
  Sheet { fields, rows: List.filled_by(12, i => row_of(make(i))) }
}

// A's invoices are due in 30 days, and B's in 14 and 60 in turn.
pub fn two_vendors() -> Sheet {
  Sheet {
    fields: ["vendor", "issued", "due"],
    rows: List.filled_by(10, day => labeled("A", [day, day + 30]))
      + List.filled_by(10, day => labeled("B", [day, day + [14, 60][day % 2]])),
  }
}
