// One integer field of one group, which is what every rule about integers is made from.

import ./clocks { ClockId }

// Wide enough for the sum of any list of Ints, and narrow enough that two can be subtracted.
type Total = i128 where -(1 << 120) <= it <= 1 << 120

// An integer field's values in the rows that are being searched.
pub data Series { field: Text, clock: ClockId?, values: List<Int>, total: Total }
  where values.size > 0

pub fn Series.new(field: Str, clock: ClockId?, take values: List<Int>) -> Series {
  require values.size > 0
  claim result.values.size == (old values).size

  total = values.sum(value => i128(value))
  Series { field, clock, values, total }
}

pub spec fn have_same_rows(numbers: [Series]) -> Bool {
  every series in numbers { series.values.size == numbers[0].values.size }
}
