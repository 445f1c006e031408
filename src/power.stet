// Works out real power from a cycle's samples, in integers.
//
// The chip reads a clamp up to 23/24 of a scan after the voltage, which is 11 degrees of the cycle,
// and could put a motor's power out by a third. So the voltage is interpolated to the moment when
// each clamp was read. Unlike a current, it's smooth and the same in every cycle, so the samples at
// one end of a cycle can stand in for those past the other, and none has to be kept for the next.
must only panic explicitly

import ./chip { Phase, channel_count, phase_count, scans_per_cycle }
import ./driver { Cycle }

// A steady watt adds this much to a sum in each cycle.
pub const units_per_watt_cycle = chip.counts_per_volt * chip.counts_per_amp * scans_per_cycle

const weight_bits = 14
const unit_weight = 1 << weight_bits

// These ranges keep a weighted sum of four samples within 32 bits.
type NearWeight = i32 where 0 <= it <= unit_weight
type FarWeight = i32 where -unit_weight / 8 <= it <= 0

type PhaseIndex = i16 where 0 <= it < phase_count

// The phase that each channel is measured against, and the weights of the four voltage samples
// around the moment when it's read. Each array has a lane for each channel, to suit vector code.
pub type Pairing {
  phases: [PhaseIndex; channel_count] = [0; channel_count],
  earliest: [FarWeight; channel_count] = [0; channel_count],
  earlier: [NearWeight; channel_count] = [0; channel_count],
  later: [NearWeight; channel_count] = [0; channel_count],
  latest: [FarWeight; channel_count] = [0; channel_count],
}

// No channel is paired at first, so each reads as 0.
pub fn Pairing.new() -> Pairing { Pairing {} }

// Pairs every clamp with this phase. So are the phase's own channel, which gives volts squared, and
// the later phases', which gives their angles from it.
pub fn Pairing.all_with(phase: Phase) -> Pairing {
  claim every channel in Int(phase)..channel_count { result.pairs(channel, phase) }

  var pairing = Pairing()
  for channel in Int(phase)..channel_count { pairing.pair(channel, phase) }
  pairing
}

// The weights are those of the cubic through the four samples (Lagrange's formula). A straight
// line through two would cut the wave's corners, and read up to 0.5% low.
pub fn Pairing.pair(edit self, channel: Int, phase: Phase) {
  require Int(phase) <= channel < channel_count
  claim @pairs(channel, phase)
  claim every other in 0..channel_count {
    every its_phase: Phase {
      if other != channel and (old self).pairs(other, its_phase) { @pairs(other, its_phase) }
    }
  }

  n = channel_count
  delay = channel - Int(phase)  // In nths of a scan.
  earliest = to_weight(-delay * (n - delay) * (2 * n - delay))
  later = to_weight(3 * (n + delay) * delay * (2 * n - delay))
  latest = to_weight(-(n + delay) * delay * (n - delay))
  earlier = unit_weight - earliest - later - latest

  @phases[channel] = i16(Int(phase))
  @earliest[channel] = i32(earliest)
  @earlier[channel] = i32(earlier)
  @later[channel] = i32(later)
  @latest[channel] = i32(latest)
}

// The channel is measured against this phase's voltage, as it was when the channel was read. The
// four samples are at times t of -1, 0, 1 and 2 scans. The weights give 1, t, t^2 and t^3 their
// values at that moment, to a 2,000th, and so they do the same for any cubic.
pub spec fn Pairing.pairs(self, channel: Int, phase: Phase) -> Bool {
  require 0 <= channel < channel_count

  delay = channel - Int(phase)
  (a, b, c, d) = (@earliest[channel], @earlier[channel], @later[channel], @latest[channel])
  @phases[channel] == Int(phase)
    and a + b + c + d == unit_weight
    and is_near(-a + c + 2 * d, delay, channel_count)
    and is_near(a + c + 4 * d, delay * delay, channel_count * channel_count)
    and is_near(
      -a + c + 8 * d,
      delay * delay * delay,
      channel_count * channel_count * channel_count,
    )
}

spec fn is_near(weighted: Int, numerator: Int, denominator: Int) -> Bool {
  2000 * (weighted * denominator - numerator * unit_weight).abs() <= unit_weight * denominator
}

fn to_weight(numerator: Int) -> Int {
  require -1_000_000 <= numerator <= 1_000_000

  denominator = 6 * channel_count * channel_count * channel_count
  (numerator * unit_weight + denominator / 2).floor_div(denominator)
}

// The same cycle, with this phase's voltage a quarter of a cycle late. Sums against that voltage
// give reactive power, which is positive for a current that lags.
pub fn with_late_voltage(cycle: Cycle, phase: Phase) -> Cycle {
  var late = cycle
  for scan in 0..scans_per_cycle {
    later = (scan + scans_per_cycle / 4) % scans_per_cycle
    late[later].samples[Int(phase)] = cycle[scan].samples[Int(phase)]
  }

  late
}

// For each channel, the sum of voltage times current over the cycles so far. This is all that's
// kept of their samples.
pub data Sums { by_channel: [i128; channel_count] = [0; channel_count] }

pub fn Sums.add(edit self, cycle: Cycle, pairing: Pairing) {
  claim never allocates
  claim every channel in 0..channel_count {
    @by_channel[channel] == (old @by_channel)[channel] + power_in(cycle, pairing, channel)
  }

  @add_powers(cycle_sums(cycle, pairing))
}

// Like Sums, but for one cycle or one second. Those fit in an Int, which is quicker to add to.
pub type Powers = [Int; channel_count]

pub fn Sums.add_powers(edit self, powers: Powers) {
  claim every channel in 0..channel_count {
    @by_channel[channel] == (old @by_channel)[channel] + powers[channel]
  }

  add_by_channel(edit @by_channel, powers, (a, b) => a.checked_add(b))
}

// The caller supplies the checked addition, since Powers and Sums have integers of different
// widths.
pub inline fn add_by_channel<T: Plain, U: Plain>(
  edit sums: [T; channel_count],
  more: [U; channel_count],
  plus: fn(T, U) -> T?,
) {
  for channel in 0..channel_count {
    sums[channel] = plus(sums[channel], more[channel])
      else panic("a cycle's power is under 2^36, a second has at most 80 and a capture under 2^32")
  }
}

// The channel's own current times its phase's voltage, summed over the cycle.
pub spec fn power_in(cycle: Cycle, pairing: Pairing, channel: Int) -> Int {
  require 0 <= channel < channel_count

  power_before(scans_per_cycle, cycle, pairing, channel)
}

spec fn power_before(end: Int, cycle: Cycle, pairing: Pairing, channel: Int) -> Int {
  require 0 <= channel < channel_count, 0 <= end <= scans_per_cycle

  if end == 0 { return 0 }
  scan = end - 1
  power_before(scan, cycle, pairing, channel)
    + voltage_for(scan, cycle, pairing, channel) * cycle[scan].samples[channel]
}

spec fn voltage_for(scan: Int, cycle: Cycle, pairing: Pairing, channel: Int) -> Int {
  require 0 <= channel < channel_count, 0 <= scan < scans_per_cycle

  phase = pairing.phases[channel]
  weighted = pairing.earliest[channel] * voltage_sample(cycle, scan - 1, phase)
    + pairing.earlier[channel] * voltage_sample(cycle, scan, phase)
    + pairing.later[channel] * voltage_sample(cycle, scan + 1, phase)
    + pairing.latest[channel] * voltage_sample(cycle, scan + 2, phase)
  (weighted + unit_weight / 2) >> weight_bits
}

spec fn voltage_sample(cycle: Cycle, scan: Int, phase: Int) -> Int {
  require scan >= -1, 0 <= phase < phase_count

  cycle[(scan + scans_per_cycle) % scans_per_cycle].samples[phase]
}

pub simd fn cycle_sums(cycle: Cycle, pairing: Pairing) -> Powers {
  claim every channel in 0..channel_count { result[channel] == power_in(cycle, pairing, channel) }

  // Each channel's voltage, from the scan before the cycle's first to two after its last.
  var volts = [[i16(0); channel_count]; scans_per_cycle + 3]
  for row in 0..scans_per_cycle + 3 {
    invariant every r in 0..row {
      every l in 0..channel_count {
        volts[r][l] == voltage_sample(cycle, r - 1, pairing.phases[l])
      }
    }

    samples = cycle[(row + scans_per_cycle - 1) % scans_per_cycle].samples
    (l1, l2, l3) = (samples[0], samples[1], samples[2])
    for lane in 0..channel_count {
      phase = pairing.phases[lane]
      volts[row][lane] = if phase == 0 { l1 } else if phase == 1 { l2 } else { l3 }
    }
  }

  var sums = [0; channel_count]
  for scan in 0..scans_per_cycle {
    for lane in 0..channel_count {
      // The lanes that are done have this scan, and the rest don't yet.
      invariant every l in 0..lane { sums[l] == power_before(scan + 1, cycle, pairing, l) }
      invariant every l in lane..channel_count { sums[l] == power_before(scan, cycle, pairing, l) }

      weighted = pairing.earliest[lane] * i32(volts[scan][lane])
        + pairing.earlier[lane] * i32(volts[scan + 1][lane])
        + pairing.later[lane] * i32(volts[scan + 2][lane])
        + pairing.latest[lane] * i32(volts[scan + 3][lane])
      voltage = (weighted + unit_weight / 2) >> weight_bits
      sums[lane] += Int(voltage) * Int(cycle[scan].samples[lane])
    }
  }

  sums
}

// Turning a clamp round exactly negates its power, whatever the other clamps show.
pub proof fn turning_negates_the_power(
  cycle: Cycle,
  turned: Cycle,
  pairing: Pairing,
  socket: chip.Socket,
) {
  require every scan in 0..scans_per_cycle {
    turned[scan].samples[socket] == -cycle[scan].samples[socket] and every phase in 0..phase_count {
      turned[scan].samples[phase] == cycle[scan].samples[phase]
    }
  }

  claim power_in(turned, pairing, socket) == -power_in(cycle, pairing, socket)

  prove every end in 0..scans_per_cycle + 1 {
    power_before(end, turned, pairing, socket) == -power_before(end, cycle, pairing, socket)
  }
}
