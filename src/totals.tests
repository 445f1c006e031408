import random
import ./accuracy { Grade }
import ./chip { Chip, Scan, packet_size }
import ./fit { Match }
import ./heater { Heater }
import ./house { Circuit, Clamp, Faults, House, Line, Load }
import ./simulator { Simulator }
import ./tariff { TimeOfDay }

fn run_on(schedule: Schedule, home: House, length: Duration) -> Metered {
  with Chip, Heater = Simulator(home) {
    period = driver.read_period()
    cycles = cycles_in(length, period) else panic("it's a short run")
    survey = setup.survey(home.circuits.size, home.heater_watts)
    meter(survey, home.circuits.size, cycles, period, schedule)
  }
}

fn run(home: House, length: Duration) -> (Totals, Tally) {
  metered = run_on(Schedule { tariff: tariff.free, start: tariff.midnight }, home, length)
  (metered.whole(), metered.tally)
}

// A steady load on its own circuit. In 3.6 seconds, each kilowatt uses one watt-hour.
data Branch { phase: Phase, kilowatts: Kilowatts, lag_degrees: Lag, is_clamped: Bool }
type Kilowatts = Int where -4 <= it <= 4
type Lag = Int where -60 <= it <= 60
type Branches = List<Branch> where it.size <= 6

// The seed chooses each clamp's socket and direction.
fn wire_up(branches: [Branch], seed: Int) -> House {
  var rng = random.new(seed), circuits = List<Circuit>(), clamps = List<Clamp>()
  for index, socket in rng.sample([1, 2, 3], 3) {
    clamps.push(Clamp { socket: "M{socket}", on: "L{index + 1}", backward: rng.chance(0.5) })
  }

  sockets = rng.sample(List.filled_by(18, index => "C{index + 1}"), branches.size)
  for index, branch in branches {
    load = Load { watts: F64(1000 * branch.kilowatts), lag_degrees: F64(branch.lag_degrees) }
    circuits.push(Circuit { name: "{index}", phase: branch.phase.label, loads: [load] })
    if branch.is_clamped {
      clamps.push(Clamp { socket: sockets[index], on: "{index}", backward: rng.chance(0.5) })
    }
  }

  House { heater_watts: 2000, circuits, clamps, seed }
}

const one_on_each_phase =
  Phase.all.map(phase => Branch { phase, kilowatts: 4, lag_degrees: 0, is_clamped: true })

test "the totals are what the loads drew, however the clamps went on" (
  more: Branches,
  seed: Int,
  is_60_hertz: Bool,
) {
  branches = one_on_each_phase + more
  home = House { ..wire_up(branches, seed), hertz: if is_60_hertz { 60.0 } else { 50.0 } }
  (totals, tally) = run(home, 3.6s)
  for index, branch in branches {
    expect totals.circuits[index]
      == if branch.is_clamped { some(Int(branch.kilowatts)) } else { none }
  }

  expect totals.main == branches.sum(branch => branch.kilowatts)
  expect totals.remainder
    == branches.filter(branch => not branch.is_clamped).sum(branch => branch.kilowatts)
  expect tally == Tally { measured: if is_60_hertz { 216 } else { 180 }, missing: 0 }
}

type Tenths = Int where -9 <= it <= 9 and it.abs() != 5

test "a fraction of a watt-hour is rounded to the nearest, whichever way round the clamps are" (
  tenths: [Tenths; 3],
  seed: Int,
) {
  // Circuit 1 generates. An exact half is left to the test of watt_hours, since noise would settle
  // it.
  var home = wire_up(one_on_each_phase, seed), expected = List<Int?>()
  for index, whole in [3, -2, 0] {
    home.circuits[index].loads[0].watts = F64(1000 * whole + 100 * tenths[index])
    expected.push(whole + if tenths[index].abs() > 5 { tenths[index].sign() } else { 0 })
  }

  var turned = copy home
  for edit clamp in turned.clamps { clamp.backward = not clamp.backward }

  (totals, _) = run(home, 3.6s)
  expect totals.circuits == expected and totals.remainder == 0
  expect run(turned, 3.6s).0 == totals
}

test "a shift that's allowed isn't corrected, so it misreads a load that lags" {
  // The load draws 100 Wh, and is totaled as 100 * cos(45 + shift) / cos(45).
  (shift, energy) = each((0.0, some(100)), (16.0, some(69)), (-16.0, some(124)), (40.0, none))
  loads: List<Load> = [Load { watts: 20_000.0, lag_degrees: 45.0 }]
  home = House {
    heater_watts: 2000,
    supply: [Line {}],
    circuits: [Circuit { name: "Shop", phase: "L1", loads }],
    clamps: [
      Clamp { socket: "M1", on: "L1" },
      Clamp { socket: "C1", on: "Shop", lag_degrees: shift },
    ],
  }

  (totals, _) = run(home, 18s)
  expect totals.circuits == [energy] and totals.main == 100
}

test "missing cycles add nothing to any total" {
  faults = Faults { overrun: 0.1, flipped_bit: 0.1, skipped_sample: 0.1 }
  (totals, tally) = run(House { ..wire_up(one_on_each_phase, 1), faults }, 3m)
  expect tally.measured + tally.missing == 9000 and 2500 < tally.missing < 4000

  // 4 kW uses a watt-hour in 45 cycles.
  energy = (tally.measured + 22) / 45
  expect totals.circuits == [energy, energy, energy] and totals.main == 3 * energy
}

test "there are no totals unless every live phase has its main clamp" {
  phase = each(Phase.all)
  var home = wire_up(one_on_each_phase, 1)
  home.clamps[Int(phase)].gain = 0.5
  expect run(home, 1s) fails NoMainClamp { phase }
}

test "there are no totals if a live phase has no main clamp at all, or no circuit to find it by" {
  phase = each(Phase.all)
  var unclamped = wire_up(one_on_each_phase, 1)
  unclamped.clamps.remove(Int(phase))
  unlisted = wire_up(one_on_each_phase.filter(branch => branch.phase != phase), 1)
  expect run(each(unclamped, unlisted), 1s) fails NoMainClamp { phase }
}

test "half a watt-hour goes to the even one, either way round" {
  half = i128(power.units_per_watt_cycle) * 90_000
  sign = each(1, -1)
  expect [half, half + 1, 3 * half - 1, 3 * half].map(
    sum => sign * watt_hours(sign * sum, 20_000_000)
  ) == [0, 1, 1, 2]
}

test "the longest capture at full scale doesn't overflow" {
  // 409.6 V times 327.68 A, for 2^32 fortieths of a second.
  expect watt_hours(i128(1 << 35) * (1 << 32), 25_000_000) == 4_003_199_669
}

expect cycles_in(1h, 16_666_667) == 216_000
expect cycles_in(20ms * 0xffff_ffff, 20_000_000) == 0xffff_ffff
expect cycles_in(20ms * (1 << 32), 20_000_000) is none

type GainPercent = Int where 76 <= it <= 124

// The load draws 100 Wh, so a figure is the gain of the clamp that was used.
test "of three clamps on one wire, the truest is used, in whichever sockets and directions" (
  main_gains: [GainPercent; 3],
  circuit_gains: [GainPercent; 3],
  seed: Int,
) {
  var rng = random.new(seed)
  circuits: List<Circuit> = [
    Circuit { name: "Shop", phase: "L1", loads: [Load { watts: 20_000.0 }] },
  ]
  for _ in 0..3 {
    var clamps = List<Clamp>()
    for (kind, sockets, on, gains) in [
      ("M", 3, "L1", main_gains),
      ("C", 18, "Shop", circuit_gains),
    ] {
      for index, socket in rng.sample(List.filled_by(sockets, at => "{kind}{at + 1}"), 3) {
        clamps.push(Clamp {
          socket,
          on,
          backward: rng.chance(0.5),
          gain: F64(gains[index]) / 100.0,
        })
      }
    }

    (totals, _) = run(House { heater_watts: 2000, supply: [Line {}], circuits, clamps }, 18s)
    expect totals.main == truest(main_gains) and totals.circuits == [truest(circuit_gains)]
  }
}

fn truest(gains: [GainPercent]) -> Int {
  for error in 0..25 {
    if gains.has(100 - error) { return 100 - error }
    if gains.has(100 + error) { return 100 + error }
  }

  panic("no gain is further out")
}

// A run's first minute is in the last of these rates, and its second is in the first.
fn over_midnight() -> Schedule {
  source = `{"rates": [{"from": "00:00", "price": 1}, {"from": "00:01", "price": 2},`
    + `{"from": "23:00", "price": 3}]}`
  Schedule { tariff: tariff.parse(source), start: TimeOfDay { minute: 23 * 60 + 59 } }
}

test "every clamp's energy in a cycle goes in that cycle's row, however the clamps went on" {
  // Setup takes 8.8 s. For 30 s of the first minute, a generator on L2 outweighs the other phases.
  var home = wire_up(one_on_each_phase, each(0..6))
  home.circuits[0].loads = [Load { watts: 1200.0 }]
  home.circuits[1].loads = [
    Load { watts: -4800.0, start_seconds: 20, on_seconds: 30, off_seconds: 999 },
  ]
  home.circuits[2].loads = [Load { watts: 2400.0 }]
  running = run_on(over_midnight(), home, 150s).running
  expect running.map(totals => totals.circuits)
    == [[20, 0, 40], [30, 0, 60], [40, 0, 80], [50, -40, 100]]
  expect running.map(totals => totals.main) == [60, 90, 120, 110]
}

test "it's each clamp's running total that's rounded, and not its rows" {
  // Each clamp sees 1.4 Wh in each of three rates.
  var home = wire_up(one_on_each_phase, 1)
  for edit circuit in home.circuits { circuit.loads = [Load { watts: 84.0 }] }
  running = run_on(over_midnight(), home, 3m).running
  expect running.map(totals => totals.circuits[0]) == [1, 3, 4, 4]
  expect running.map(totals => totals.main) == [3, 9, 12, 12]
}

test "a tariff changes no total, even if noise decides which seconds are exported" {
  var home = wire_up(one_on_each_phase, each(0..4))
  home.circuits[1].loads = [Load { watts: -8000.0 }]
  home.heater_watts = 8000
  (home.noise_amps, home.faults) = (10.0, Faults { overrun: 0.1, flipped_bit: 0.1 })
  metered = run_on(over_midnight(), home, 15m)
  expect (metered.whole(), metered.tally) == run(home, 15m)

  // The house is balanced, and yet it both buys and exports.
  expect 0 < metered.running[2].main and metered.running[2].main > metered.whole().main
}

// One cycle that arrives whole. L1 holds still at one count, and so do the clamps in M1, M2 and C1.
data Steady { number: u32, counts: [i8; 3] }

const steady_sockets = [3, 4, 6]

type SteadyChip { cycles: Deque<Steady> }

SteadyChip is Chip {
  fn read_register(self, _address: u8) -> u32 { panic("the period is passed in") }
  fn write_register(self, _address: u8, _value: u32) {}

  fn read_queue(edit self, edit buffer: [u8]) -> Size {
    next = @cycles.pop_front() else return 0
    var scan = Scan { cycle: next.number }
    scan.samples[0] = 1
    for at, socket in steady_sockets { scan.samples[socket] = next.counts[at] }
    for index in 0..chip.scans_per_cycle {
      scan.index = u16(index)
      chip.encode(scan, edit buffer[index * packet_size..(index + 1) * packet_size])
    }

    chip.scans_per_cycle * packet_size
  }
}

type Gap = Int where 0 <= it <= 90

// The cycles start a little before a rate does, and each follows a gap of missing ones.
test "a second's measured cycles all go in one row, by what the main clamps add up to over them" (
  arrivals: List<(Gap, [i8; 3])>,
  backward: [Bool; 3],
  any_period: Period,
) {
  period: Period = each(any_period, 16_666_667, 20_000_000)
  var cycles = List<Steady>(), queue = Deque<Steady>(), count = 58_000_000_000 / period
  for (gap, counts) in arrivals {
    cycles.push(Steady { number: u32(count + gap), counts })
    count += gap + 1
  }

  var expected = [Sums {}; tariff.max_rows]
  for second, members in cycles.group_by(cycle => cycle.number * period / 1_000_000_000) {
    shown = [0, 1, 2].map(at => members.sum(cycle => 32 * Int(cycle.counts[at])))
    inward = [0, 1].sum(at => if backward[at] { -shown[at] } else { shown[at] })
    row = if inward < 0 { 3 } else if second < 60 { 2 } else if second < 120 { 0 } else { 1 }
    for at, socket in steady_sockets { expected[row].by_channel[socket] += shown[at] }
  }

  var pairing = Pairing(), findings = List<Finding>()
  for at, wire in [Wire.main(:l1), :main(:l2), :circuit(0)] {
    pairing.pair(steady_sockets[at], :l1)
    found = Match { phase: :l1, is_backward: backward[at] }
    role = roles.Role.assigned(wire, found, Grade { reading: 100 })
    findings.push(Finding { socket: steady_sockets[at], role })
  }

  for cycle in cycles { queue.push_back(cycle) }
  with Chip = SteadyChip { cycles: queue } {
    expect accumulate(pairing, u32(count), over_midnight(), findings, period).0.rows == expected
  }
}
