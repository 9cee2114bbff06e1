// Sets of integers, which cost the same however wide their ranges are.

// The values from low to high, including both.
pub data Range { low: Int, high: Int }

pub fn Range.new(low: Int, high: Int) -> Range { Range { low, high } }

pub spec fn Range.has(self, x: Int) -> Bool { @low <= x <= @high }

pub type ValueSet { ranges: List<Range> }
  claim are_apart(@ranges)

// Whether ranges are in rising order, and no value is in two of them.
spec fn are_apart(ranges: [Range]) -> Bool {
  (every range in ranges { range.low <= range.high }) and every j in 0..ranges.size {
    every i in 0..j { ranges[i].high < ranges[j].low }
  }
}

pub fn ValueSet.every_integer() -> ValueSet {
  ValueSet { ranges: [Range(Int.min_value(), Int.max_value())] }
}

// The ranges may be in any order, and may touch or overlap.
pub fn ValueSet.of(take ranges: List<Range>) -> ValueSet {
  proved require every range in ranges { range.low <= range.high }

  if not ranges.is_sorted_by(range => range.low) { ranges.sort_by_int(range => range.low) }

  var joined = List<Range>()
  for range in ranges {
    if edit joined.last() is some(last) and i128(range.low) - 1 <= last.high {
      last.high = max(last.high, range.high)
    } else {
      joined.push(range)
    }
  }

  ValueSet { ranges: joined }
}

// This set is the default, so it's worth skipping the work that only the others need.
pub fn ValueSet.has_every_integer(self) -> Bool {
  @ranges is [only] and only == Range(Int.min_value(), Int.max_value())
}

// Returns the lowest and the highest of its values from low to high, if it has any there.
pub inline fn ValueSet.trim(self, low: Int, high: Int) -> Range? {
  proved require low <= high

  if @has_every_integer() { return Range(low, high) }

  met = @ranges_that_meet(low, high)
  Range(max(low, (try met.first()).low), min(high, (try met.last()).high))
}

// Counts its values from low to high, which can be as many as 2^64.
pub fn ValueSet.count(self, low: Int, high: Int) -> i128 {
  proved require low <= high

  @ranges_that_meet(low, high).sum(range => i128(min(high, range.high)) - max(low, range.low) + 1)
}

fn ValueSet.ranges_that_meet(self, low: Int, high: Int) -> [Range] {
  start = @ranges.partition_point(range => range.high < low)
  end = @ranges.partition_point(range => range.low <= high)
  @ranges[start..end]
}
