// Checks and times switches of a million cases, where every integer is possible.

import random
import ./support/million { Profile, Shape, time_switch }

fn main() {
  var rng = random.new(1)
  for shape in Shape.all {
    for profile in Profile.all {
      time_switch(edit rng, shape, profile, :all_integers, [0, 10_000, 1 << 30])
    }
  }
}
