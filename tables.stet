// Decides which dense stretches of cases get the table space.

import ./cases { Run }
import ./dense { Stretch }
import ./machine { Destination, entry_size }

// Returns the stretches that become tables.
pub fn choose(cases: [Run], candidates: [Stretch], space: Size) -> List<Stretch> {
  var chosen = List<Stretch>(), left = i128(space)
  for stretch in candidates {
    size = table_size(cases, stretch)
    if size <= left {
      chosen.push(stretch)
      left -= size
    }
  }

  chosen
}

// The bytes that a stretch's table would take.
fn table_size(cases: [Run], stretch: Stretch) -> i128 {
  (i128(cases[stretch.end - 1].high) - cases[stretch.start].low + 1) * entry_size
}

// Returns a table's entries, from its runs including those that go to the default.
pub fn entries(runs: [Run]) -> List<Destination> {
  var filled = List<Destination>()
  for run in runs { filled.grow_by(Size(run.width()), run.destination) }
  filled
}
