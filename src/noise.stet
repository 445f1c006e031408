// Measures the converter's noise, from a cycle's own samples.
//
// The second half of a cycle is the first upside down, for the supply and for nearly any load. So
// when a sample is added to the one half a cycle later, only the noise of the two is left.
must only panic explicitly

import ./chip { channel_count, scans_per_cycle }
import ./driver { Cycle }

// The mean square of a sample's noise, in counts.
pub type Variance = Int where 0 <= it <= 1 << 31

// The channels share one converter, so this is over all of them. It's rounded up.
pub fn variance_in(cycle: Cycle) -> Variance {
  half = scans_per_cycle / 2
  var squares = 0
  for scan in 0..half {
    for channel in 0..channel_count {
      left = Int(cycle[scan].samples[channel]) + cycle[scan + half].samples[channel]
      squares += left * left
    }
  }

  squares.ceil_div(scans_per_cycle * channel_count)
}
