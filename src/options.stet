pub type Support = Int where it >= 1
pub type Limit = Int where it >= 0
pub type Percentage = Int where it >= 0

pub data Options {
  // A finding is withheld unless at least this many samples meet its condition.
  min_support: Support = 10,
  // The search stops after this many candidates. A candidate is one set of fields, looked at in
  // one group of samples.
  max_candidates: Limit = 1_000_000,
  // The most fields in one linear relation. Below 2, none are looked for.
  max_linear_fields: Limit = 3,
  // The most categories that one finding may list. A field with more is probably free text or an
  // id, and a list of those would flag every new record.
  max_categories: Limit = 16,
  // Also return the findings that follow from others. Set this if you mean to discard some by hand,
  // since a finding that's dropped may depend on one that you discard.
  keep_redundant: Bool = false,
  // Each clock lists integer fields that move on together, such as an invoice's dates. No finding
  // is affected by adding one amount to all of a clock's fields.
  clocks: List<List<Text>> = [],
  // Each range and each gap is widened at both ends by this percentage of its width, rounded up,
  // but never across zero.
  margin: Percentage = 0,
}
