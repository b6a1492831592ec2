// Counts the candidates that a search tries, against the caller's cap.

import ./options { Limit }

pub type Budget {
  pub readonly cap: Limit,
  pub readonly spent: Limit,
  pub readonly has_refused: Bool,
} where spent <= cap
  claim not @has_refused or @spent == @cap

pub fn Budget.new(cap: Limit) -> Budget { Budget { cap, spent: 0, has_refused: false } }

// Pays for one more candidate, or returns false if the search has to stop.
pub fn Budget.spend(edit self) -> Bool {
  claim result == (old @spent < @cap) and @spent == old @spent + Int(result)
  claim @has_refused == (old @has_refused or not result)

  if @spent == @cap {
    @has_refused = true
    return false
  }

  @spent += 1
  true
}
