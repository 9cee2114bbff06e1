// Sets of integers, which cost the same however wide their ranges are.

// The values from low to high, including both.
pub data Range { low: Int, high: Int }

pub fn Range.new(low: Int, high: Int) -> Range { Range { low, high } }

pub spec fn Range.has(self, x: Int) -> Bool { @low <= x <= @high }

pub type ValueSet { ranges: List<Range> }
  claim are_apart(@ranges)

// Whether ranges are in rising order, and no value is in two of them.
spec fn are_apart(ranges: [Range]) -> Bool {
  (every range in ranges { range.low <= range.high }) and every j in 0..ranges.size {
    every i in 0..j { ranges[i].high < ranges[j].low }
  }
}

pub spec fn in_ranges(ranges: [Range], x: Int) -> Bool {
  any range in ranges { range.has(x) }
}

pub spec fn ValueSet.has(self, x: Int) -> Bool {
  opaque

  claim if result { Int.min_value() <= x <= Int.max_value() }

  in_ranges(@ranges, x)
}

// How many values it has from start up to, but not including, end.
pub spec fn ValueSet.count_in(self, start: Int, end: Int) -> Int {
  range_list(start, end).count(x => @has(x))
}

pub fn ValueSet.every_integer() -> ValueSet {
  claim every x: Int { result.has(x) == (Int.min_value() <= x <= Int.max_value()) }

  ValueSet { ranges: [Range(Int.min_value(), Int.max_value())] }
}

// The ranges may be in any order, and may touch or overlap.
pub fn ValueSet.of(take ranges: List<Range>) -> ValueSet {
  proved require every range in ranges { range.low <= range.high }
  claim every x: Int { result.has(x) == in_ranges(old ranges, x) }

  if not ranges.is_sorted_by(range => range.low) { ranges.sort_by_int(range => range.low) }

  prove every x: Int { in_ranges(ranges, x) == in_ranges(old ranges, x) }

  var joined = List<Range>()
  for at, range in ranges {
    // The joined ranges have just the values so far, and the next range can only meet the last.
    invariant are_apart(joined)
    invariant if joined.last() is some(last) { at > 0 and last.low <= ranges[at - 1].low }
    invariant every x: Int { in_ranges(joined, x) == in_ranges(ranges[..at], x) }

    if edit joined.last() is some(last) and i128(range.low) - 1 <= last.high {
      last.high = max(last.high, range.high)
    } else {
      joined.push(range)
    }
  }

  ValueSet { ranges: joined }
}

// This set is the default, so it's worth skipping the work that only the others need.
pub fn ValueSet.has_every_integer(self) -> Bool {
  claim if result {
    every x in Int.min_value()..=Int.max_value() { @has(x) }
  }

  @ranges is [only] and only == Range(Int.min_value(), Int.max_value())
}

// Returns the lowest and the highest of its values from low to high, if it has any there.
pub inline fn ValueSet.trim(self, low: Int, high: Int) -> Range? {
  proved require low <= high
  claim if result is some(kept) {
    low <= kept.low <= kept.high <= high and @has(kept.low) and @has(kept.high)
  }

  claim every x in low..=high {
    if @has(x) { result is some(kept) and kept.has(x) }
  }

  if @has_every_integer() { return Range(low, high) }

  met = @ranges_that_meet(low, high)
  Range(max(low, (try met.first()).low), min(high, (try met.last()).high))
}

// Counts its values from low to high, which can be as many as 2^64.
pub fn ValueSet.count(self, low: Int, high: Int) -> i128 {
  proved require low <= high
  claim never panics
  claim result == @count_in(low, high + 1)
  claim result <= high - low + 1 and if @has(low) { result > 0 }

  met = @ranges_that_meet(low, high)
  var total = i128(0)
  spec var end = low
  for at, range in met {
    // Every value below the end has been counted.
    invariant end == if at == 0 { low } else { min(high, met[at - 1].high) + 1 }
    invariant total == @count_in(low, end) and at <= total <= end - low

    (first, last) = (max(low, range.low), min(high, range.high))
    proof counts_add(self, low, end, first)
    proof counts_add(self, low, first, last + 1)
    total += i128(last) - first + 1
    spec end = last + 1
  }

  prove every x in end..high + 1 { not @has(x) }
  total
}

proof fn counts_add(set: ValueSet, start: Int, middle: Int, end: Int) {
  require start <= middle <= end

  spec added = set.count_in(middle, end)

  claim set.count_in(start, end) == set.count_in(start, middle) + added
  claim if (every x in middle..end { set.has(x) }) { added == end - middle }
  claim if (every x in middle..end { not set.has(x) }) { added == 0 }

  decreases end - middle

  if middle < end { counts_add(set, start, middle, end - 1) }
}

fn ValueSet.ranges_that_meet(self, low: Int, high: Int) -> [Range] {
  proved require low <= high
  claim never panics
  claim are_apart(result) and every range in result { low <= range.high and range.low <= high }
  claim every x in low..=high { @has(x) == in_ranges(result, x) }

  start = @ranges.partition_point(range => range.high < low)
  end = @ranges.partition_point(range => range.low <= high)
  @ranges[start..end]
}
