// What the caller gives: the cases and the possible values, what they mean, and why they may be
// refused.

import ./machine { Destination }
import ./values { Range }

// Sends the values from low to high, including both, to a destination. The frequency says how often
// that happens, in any unit. For a range, it's the total for all of its values.
pub data Case { low: Int, high: Int, destination: Destination, frequency: u64 = 1 }

pub fn Case.value(value: Int, destination: Destination, frequency: u64 = 1) -> Case {
  Case { low: value, high: value, destination, frequency }
}

pub fn Case.range(low: Int, high: Int, destination: Destination, frequency: u64 = 1) -> Case {
  Case { low, high, destination, frequency }
}

internal fn Case.has(self, value: Int) -> Bool { @low <= value <= @high }

// The values that can occur. The code needn't be right for any others.
pub type Possible =
  | every_integer
  // They may be in any order, and may touch or overlap.
  | ranges(List<Range>)
  // Only the values that the cases list, including the cases that go to the default.
  | listed

pub spec fn Possible.has(self, cases: [Case], x: Int) -> Bool {
  match self {
    :every_integer => Int.min_value() <= x <= Int.max_value()
    :ranges(ranges) => any range in ranges { range.low <= x <= range.high }
    :listed => is_listed(cases, x)
  }
}

spec fn Possible.has_backward_range(self) -> Bool {
  self is :ranges(ranges) and any range in ranges { range.low > range.high }
}

pub spec fn Possible.is_valid(self, cases: [Case]) -> Bool {
  not @has_backward_range() and any x: Int { @has(cases, x) }
}

pub spec fn is_listed(cases: [Case], x: Int) -> Bool {
  any case in cases { case.low <= x <= case.high }
}

// Two cases that send the same value to different destinations, by their indexes in the caller's
// list.
pub data Overlap { first: Int, second: Int, value: Int }

// A range whose low is above its high could be meant as empty, as swapped or as wrapping around, so
// it's refused, with its index.
pub type Refusal =
  | overlap(Overlap)
  | backward_range(Int)
  | backward_possible_range(Int)
  | no_possible_value

Refusal is Shown {
  fn text(self) -> Text {
    match self {
      :overlap(Overlap { first, second, value }) =>
        "cases {first} and {second} send {value} to different destinations"
      :backward_range(index) => "case {index} ends before it starts"
      :backward_possible_range(index) => "possible range {index} ends before it starts"
      :no_possible_value => "no value is possible"
    }
  }
}

// Whether no value is sent to two destinations.
pub spec fn all_agree(cases: [Case]) -> Bool {
  every a in cases {
    every b in cases {
      if max(a.low, b.low) <= min(a.high, b.high) { a.destination == b.destination }
    }
  }
}

pub spec fn are_valid(cases: [Case]) -> Bool {
  all_agree(cases) and every case in cases { case.low <= case.high }
}

internal spec fn Overlap.is_in(self, cases: [Case]) -> Bool {
  cases.get(@first) is some(a)
    and cases.get(@second) is some(b)
    and a.low <= @value <= a.high
    and b.low <= @value <= b.high
    and a.destination != b.destination
}

// Whether a switch really has the fault that a refusal names.
pub spec fn is_true_of(refusal: Refusal, cases: [Case], possible: Possible) -> Bool {
  match refusal {
    :backward_range(index) => cases.get(index) is some(case) and case.low > case.high
    :overlap(overlap) => overlap.is_in(cases)
    :backward_possible_range(index) =>
      possible is :ranges(ranges) and ranges.get(index) is some(range) and range.low > range.high
    :no_possible_value => every x: Int { not possible.has(cases, x) }
  }
}

// Whether a refusal names the first backward range, or if there's none, the lowest value that's
// sent to two destinations. Faults in the possible values come after those in the cases.
pub spec fn is_first_fault(refusal: Refusal, cases: [Case], possible: Possible) -> Bool {
  match refusal {
    :backward_range(index) => every i, case in cases { i >= index or case.low <= case.high }
    :overlap(overlap) =>
      (every case in cases { case.low <= case.high }) and agree_below(cases, overlap.value)
    :backward_possible_range(index) => are_valid(cases)
      and possible is :ranges(ranges)
      and every i, range in ranges { i >= index or range.low <= range.high }
    :no_possible_value => are_valid(cases) and not possible.has_backward_range()
  }
}

pub spec fn agree_below(cases: [Case], value: Int) -> Bool {
  every a in cases {
    every b in cases {
      if max(a.low, b.low) <= min(min(a.high, b.high), value - 1) { a.destination == b.destination }
    }
  }
}
