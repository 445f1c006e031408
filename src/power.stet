// Works out real power from a cycle's samples, in integers.
//
// The chip reads a clamp up to 23/24 of a scan after the voltage, which is 11 degrees of the cycle,
// and could put a motor's power out by a third. So the voltage is interpolated to the moment when
// each clamp was read. Unlike a current, it's smooth and the same in every cycle, so the samples at
// one end of a cycle can stand in for those past the other, and none has to be kept for the next.
must only panic explicitly

import ./chip { Phase, channel_count, phase_count, scans_per_cycle }
import ./driver { Cycle }

// A steady watt adds this much to a sum in each cycle.
pub const units_per_watt_cycle = chip.counts_per_volt * chip.counts_per_amp * scans_per_cycle

const weight_bits = 14
const unit_weight = 1 << weight_bits

// These ranges keep a weighted sum of four samples within 32 bits.
type NearWeight = i32 where 0 <= it <= unit_weight
type FarWeight = i32 where -unit_weight / 8 <= it <= 0

// The phase that each channel is measured against, and the weights of the four voltage samples
// around the moment when it's read. Each array has a lane for each channel, to suit vector code.
pub type Pairing {
  phases: [i16; channel_count] = [0; channel_count],
  earliest: [FarWeight; channel_count] = [0; channel_count],
  earlier: [NearWeight; channel_count] = [0; channel_count],
  later: [NearWeight; channel_count] = [0; channel_count],
  latest: [FarWeight; channel_count] = [0; channel_count],
}

// No channel is paired at first, so each reads as 0.
pub fn Pairing.new() -> Pairing { Pairing {} }

// Pairs every clamp with this phase, and the phase's own channel too, which gives volts squared.
pub fn Pairing.all_with(phase: Phase) -> Pairing {
  var pairing = Pairing()
  pairing.pair(Int(phase), phase)
  for socket in chip.first_socket..channel_count { pairing.pair(socket, phase) }
  pairing
}

// The weights are those of the cubic through the four samples (Lagrange's formula). A straight
// line through two would cut the wave's corners, and read up to 0.5% low.
pub fn Pairing.pair(edit self, channel: Int, phase: Phase) {
  require Int(phase) <= channel < channel_count

  n = channel_count
  delay = channel - Int(phase)  // In nths of a scan.
  earliest = to_weight(-delay * (n - delay) * (2 * n - delay))
  later = to_weight(3 * (n + delay) * delay * (2 * n - delay))
  latest = to_weight(-(n + delay) * delay * (n - delay))
  earlier = unit_weight - earliest - later - latest

  @phases[channel] = i16(Int(phase))
  @earliest[channel] = i32(earliest)
  @earlier[channel] = i32(earlier)
  @later[channel] = i32(later)
  @latest[channel] = i32(latest)
}

fn to_weight(numerator: Int) -> Int {
  require -1_000_000 <= numerator <= 1_000_000

  denominator = 6 * channel_count * channel_count * channel_count
  (numerator * unit_weight + denominator / 2).floor_div(denominator)
}

// For each channel, the sum of voltage times current over the cycles so far. This is all that's
// kept of their samples.
pub data Sums { by_channel: [i128; channel_count] = [0; channel_count] }

pub fn Sums.add(edit self, cycle: Cycle, pairing: Pairing) {
  claim never allocates

  for channel, sum in cycle_sums(cycle, pairing) {
    @by_channel[channel] = @by_channel[channel].checked_add(sum)
      else panic("a capture has under 2^32 cycles, and each adds under 2^63")
  }
}

simd fn cycle_sums(cycle: Cycle, pairing: Pairing) -> [Int; channel_count] {
  // Each channel's voltage, from the scan before the cycle's first to two after its last.
  var volts = [[i16(0); channel_count]; scans_per_cycle + 3]
  for row in 0..scans_per_cycle + 3 {
    samples = cycle[(row + scans_per_cycle - 1) % scans_per_cycle].samples
    (l1, l2, l3) = (samples[0], samples[1], samples[2])
    for lane in 0..channel_count {
      phase = pairing.phases[lane]
      volts[row][lane] = if phase == 0 { l1 } else if phase == 1 { l2 } else { l3 }
    }
  }

  var sums = [0; channel_count]
  for scan in 0..scans_per_cycle {
    for lane in 0..channel_count {
      weighted = pairing.earliest[lane] * i32(volts[scan][lane])
        + pairing.earlier[lane] * i32(volts[scan + 1][lane])
        + pairing.later[lane] * i32(volts[scan + 2][lane])
        + pairing.latest[lane] * i32(volts[scan + 3][lane])
      voltage = (weighted + unit_weight / 2) >> weight_bits
      sums[lane] += Int(voltage) * Int(cycle[scan].samples[lane])
    }
  }

  sums
}
