const lowest = Int.min_value()
const highest = Int.max_value()

test "ranges that touch or overlap are joined, in any order" {
  set = ValueSet.of([Range(9, 9), Range(4, 7), Range(0, 2), Range(5, 5), Range(2, 3)])
  expect set.ranges == [Range(0, 7), Range(9, 9)]
}

test "a set can have every integer, or just the two ends" {
  all = ValueSet.of([Range(0, highest), Range(lowest, lowest), Range(lowest, highest)])
  expect all.count(lowest, highest) == 1 << 64

  ends = ValueSet.of([Range(highest, highest), Range(lowest, lowest)])
  expect ends.count(lowest, highest) == 2
  expect ends.trim(lowest + 1, highest) == Range(highest, highest)
  expect ends.trim(lowest + 1, highest - 1) is none
}

test "trimming and counting agree with trying each value" (starts: List<u8>, a: u8, b: u8) {
  ranges = starts.map(start => Range(start, Int(start) + start % 7))
  (low, high) = (Int(min(a, b)), Int(max(a, b)))
  found = List
    .filled_by(high - low + 1, i => low + i)
    .filter(x => ranges.any(range => range.low <= x <= range.high))

  set = ValueSet.of(ranges)
  expect set.count(low, high) == found.size
  expect set.trim(low, high)?.low == found.min() and set.trim(low, high)?.high == found.max()
}
