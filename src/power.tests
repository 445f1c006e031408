import math { tau }
import ./chip { Scan, Socket }

// A cycle of a 230 V supply, with 100 A through every clamp, read at the moments when the chip
// would.
fn sine_cycle(phase: Phase, lag_degrees: Int) -> Cycle {
  var cycle = [Scan {}; scans_per_cycle]
  for scan in 0..32 {
    for channel in 0..24 {
      (counts, lag) = if channel < 3 {
        (230.0 * 80.0, 120 * channel)
      } else {
        (100.0 * 100.0, 120 * Int(phase) + lag_degrees)
      }

      angle = tau * F64(scan * 24 + channel) / 768.0 - F64(lag).to_radians()
      sample = (counts * F64(2).sqrt() * angle.sin()).round().to_int() else panic("it's finite")
      cycle[scan].samples[channel] = i16(sample)
    }
  }

  cycle
}

// Without the interpolation, the last socket would be out by up to 4,300 W.
test "23 kVA reads right to 2 W, in any socket, on any phase and at any power factor" {
  phase = each(Phase.all)
  for lag in -180..180 by 15 {
    sums = cycle_sums(sine_cycle(phase, lag), Pairing.all_with(phase))
    for socket in chip.first_socket..channel_count {
      watts = F64(sums[socket]) / F64(units_per_watt_cycle)
      expect (watts - 23_000.0 * F64(lag).to_radians().cos()).abs() < 2.0
    }
  }
}

test "reactive power reads right to 2 W too, against a voltage that's a quarter of a cycle late" {
  phase = each(Phase.all)
  for lag in -180..180 by 15 {
    sums = cycle_sums(with_late_voltage(sine_cycle(phase, lag), phase), Pairing.all_with(phase))
    for socket in chip.first_socket..channel_count {
      watts = F64(sums[socket]) / F64(units_per_watt_cycle)
      expect (watts - 23_000.0 * F64(lag).to_radians().sin()).abs() < 2.0
    }
  }
}

// Lagrange's formula as a textbook gives it, in floats, and one channel at a time.
fn plain_sum(cycle: Cycle, socket: Socket, phase: Phase) -> F64 {
  moment = F64(socket - Int(phase)) / 24.0
  var sum = 0.0
  for scan in 0..32 {
    for node in -1..=2 {
      var term = F64(cycle[(scan + node).floor_mod(32)].samples[Int(phase)])
      for other in -1..=2 {
        if other != node { term *= (moment - F64(other)) / F64(node - other) }
      }

      sum += term * F64(cycle[scan].samples[socket])
    }
  }

  sum
}

fn expect_plain_sums(cycle: Cycle, phases: [Phase; channel_count]) {
  var pairing = Pairing()
  for socket in chip.first_socket..channel_count { pairing.pair(socket, phases[socket]) }
  sums = cycle_sums(cycle, pairing)
  for socket in chip.first_socket..channel_count {
    // Rounding the weights moves a voltage by at most 6 counts, and rounding it by half of one.
    slack = 6.5 * F64(cycle.sum(scan => Int(scan.samples[socket]).abs()))
    expect (F64(sums[socket]) - plain_sum(cycle, socket, phases[socket])).abs() <= slack
  }
}

test "the vector code matches a plain version" (cycle: Cycle, phases: [Phase; channel_count]) {
  expect_plain_sums(cycle, phases)
}

test "full-scale square waves, which make the cubic overshoot most, don't overflow" {
  var cycle = [Scan {}; scans_per_cycle]
  for scan in 0..32 {
    cycle[scan].samples = [if scan % 4 < 2 { i16(-32768) } else { i16(32767) }; channel_count]
  }

  expect_plain_sums(cycle, [Phase.l1; channel_count])
}

test "cycles add up exactly, and a channel that isn't paired stays at 0" {
  var pairing = Pairing(), sums = Sums {}
  pairing.pair(7, :l2)
  cycle = sine_cycle(:l2, 30)
  for _ in 0..3 { sums.add(cycle, pairing) }
  expect sums.by_channel[7] == 3 * cycle_sums(cycle, pairing)[7]
  expect sums.by_channel.count(sum => sum != 0) == 1
}
