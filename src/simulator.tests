import ./driver { Tally }
import ./house { Circuit, Clamp, Faults, Line }
import ./power { Pairing, Sums }

fn workshop(load: Load) -> House {
  House {
    heater_watts: 2000,
    circuits: [
      Circuit { name: "Shop", phase: "L2", loads: [load] },
      Circuit { name: "Den", phase: "L2" },
    ],
    clamps: [Clamp { socket: "M1", on: "L2" }, Clamp { socket: "C18", on: "Shop", backward: true }],
  }
}

// The watts in M1 and in C18 over the next second.
fn next_second() -> (F64, F64) {
  var sums = Sums {}
  pairing = Pairing.all_with(:l2)
  expect driver.capture(50, cycle => sums.add(cycle, pairing)).missing == 0
  watts = sums.by_channel.map(sum => (F64(Int(sum)) / F64(50 * power.units_per_watt_cycle)).round())
  (watts[3], watts[23])
}

fn tally(home: House, cycles: u32) -> Tally {
  with Chip = Simulator(home) {
    driver.capture(cycles, _ => {})
  }
}

test "the clamps see the loads and the heater" {
  home = workshop(Load {
    watts: 700.0,
    lag_degrees: 50.0,
    start_seconds: 1,
    on_seconds: 3,
    off_seconds: 9,
  })

  with Chip, Heater = Simulator(home) {
    expect next_second() == (0.0, 0.0)
    expect next_second() == (700.0, -700.0)
    Heater.switch_on(0)
    expect next_second() == (2700.0, -2700.0)
    Heater.switch_on(1)
    expect next_second() == (2700.0, -700.0)
    Heater.switch_off()
    expect next_second() == (0.0, 0.0)
  }
}

test "the channels are read one after another" {
  home = House {
    ..workshop(Load { watts: 23_000.0 }),
    clamps: [Clamp { socket: "C1", on: "Shop" }, Clamp { socket: "C18", on: "Shop" }],
    noise_amps: 0.0,
  }

  // 14,142 counts times the sines of 2.8125 - 120 and 10.78125 - 120 degrees.
  with Chip = Simulator(home) {
    var first = Scan {}
    _ = driver.capture(1, cycle => first = cycle[0])
    expect (first.samples[6], first.samples[23]) == (-12580, -13354)
  }
}

test "the queue can be read a few packets at a time" {
  var buffer = List.filled(each(1, 5, 40) * packet_size + 7, u8(0)), positions = List<Int>()
  with Chip = Simulator(workshop(Load { watts: 60.0 })) {
    Chip.write_register(chip.capture_register, 2)
    loop {
      size = Chip.read_queue(edit buffer)
      if size == 0 { break }
      for packet in buffer[..size].chunks(packet_size) {
        scan = chip.decode(packet) else panic("this house has no faults")
        positions.push(32 * Int(scan.cycle) + scan.index)
      }
    }
  }

  expect positions == List.filled_by(64, at => at)
}

test "each kind of fault spoils the cycle that it happens in" {
  faults =
    each(Faults { overrun: 1.0 }, Faults { flipped_bit: 1.0 }, Faults { skipped_sample: 1.0 })
  expect tally(House { ..workshop(Load { watts: 60.0 }), faults }, 200)
    == Tally { measured: 0, missing: 200 }
}

test "a current clips at just over 231 A" {
  expect tally(workshop(Load { watts: 230.0 * 231.0 }), 9) == Tally { measured: 9, missing: 0 }
  expect tally(workshop(Load { watts: each(230.0 * 233.0, 1e6) }), 9)
    == Tally { measured: 0, missing: 9, has_clipped: true }
}

test "noise dithers a standby load that's under half a count" {
  var sums = Sums {}
  pairing = Pairing.all_with(:l2)
  with Chip = Simulator(workshop(Load { watts: 0.5 })) {
    _ = driver.capture(2000, cycle => sums.add(cycle, pairing))
  }

  expect 400 < 1000 * sums.by_channel[3] / (2000 * power.units_per_watt_cycle) < 600
}

// Loud noise and a low voltage show up a steady error soonest. The noise is 5,000 counts and a
// voltage with its noise is 6,400, so by chance a sum of n products strays by that times root n.
test "noise averages out, in every socket and against every phase" (seed: Int) {
  supply: List<Line> = [0.0, 120.0, 240.0].map(lag_degrees => Line { volts: 50.0, lag_degrees })
  home = House { heater_watts: 2000, circuits: [], clamps: [], supply, noise_amps: 50.0, seed }
  pairings = chip.Phase.all.map(phase => Pairing.all_with(phase))
  var sums = [Sums {}; chip.phase_count]
  with Chip = Simulator(home) {
    measured = driver.capture(5000, cycle => {
      for at, pairing in pairings { sums[at].add(cycle, pairing) }
    }).measured

    by_chance = 5000 * 6400 * (measured * scans_per_cycle).isqrt()
    expect measured > 4900
    for against in sums {
      for sum in against.by_channel[chip.first_socket..] { expect sum.abs() < 6 * by_chance }
    }
  }
}
