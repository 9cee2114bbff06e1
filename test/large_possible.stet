// Checks and times switches of a million cases, where only those or a million ranges are possible.

import random
import ./support/million { Domain, Shape, time_switch }

fn main() {
  var rng = random.new(1)
  for shape in Shape.all {
    for domain in [Domain.listed, :patchy, :wide] {
      time_switch(edit rng, shape, :skewed, domain, [1 << 30])
    }
  }
}
