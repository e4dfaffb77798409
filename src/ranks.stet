// Order statistics. Each returns one of the values, and leaves them all in another order.
import sorted

pub fn percentile<T: Ordered + Copy>(edit values: [T], percent: Int) -> T {
  require values.size > 0, 0 <= percent < 100

  rank = values.size * percent / 100
  sorted.select_nth(edit values, rank, (a, b) => a < b)
  values[rank]
}

// Of an even number of values, this is the higher of the middle two.
pub fn median<T: Ordered + Copy>(edit values: [T]) -> T {
  require values.size > 0

  percentile(edit values, 50)
}

// Of an even number of values, this is the lower of the middle two.
pub fn lower_median<T: Ordered + Copy>(edit values: [T]) -> T {
  require values.size > 0

  rank = (values.size - 1) / 2
  sorted.select_nth(edit values, rank, (a, b) => a < b)
  values[rank]
}

test "the median is the middle of the sorted values" (first: u8, rest: List<u8>) {
  var values = rest + [first]
  expect median(edit values) == (rest + [first]).sorted()[(rest.size + 1) / 2]
}

test "the lower median is the middle too, or the value before it" (first: u8, rest: List<u8>) {
  var values = rest + [first]
  expect lower_median(edit values) == (rest + [first]).sorted()[rest.size / 2]
}
