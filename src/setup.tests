import ./accuracy { Grade }
import ./chip { Chip }
import ./fit { Match }
import ./house { Circuit, Clamp, Faults, House, Line, Load }
import ./roles { Role }
import ./simulator { Simulator }

const shop_clamp = Clamp { socket: "C18", on: "Shop" }

fn workshop(clamp: Clamp = shop_clamp, phase: Phase = :l1, loads: [Load] = []) -> House {
  House {
    heater_watts: 2000,
    circuits: [
      Circuit { name: "Den", phase: "L1" },
      Circuit { name: "Shop", phase: phase.label, loads },
    ],
    clamps: [clamp],
  }
}

fn survey_of(home: House) -> Survey {
  with Chip, Heater = Simulator(home) { survey(home.circuits.size, home.heater_watts) }
}

// The role of the house's one clamp. The empty sockets have to be quiet.
fn only_role(home: House) -> Role {
  findings = survey_of(home).findings.filter(finding => finding.role != :unassigned(:no_response))
  expect findings.map(finding => chip.socket_label(finding.socket)) == [home.clamps[0].socket]
  findings[0].role
}

const l1 = Match { phase: :l1, is_backward: false }
const on_shop = Role.assigned(:circuit(1), l1, Grade { reading: 100 })

test "a clamp is found in any socket, on any phase and either way round" {
  (phase, is_backward) = (each(Phase.all), each(false, true))
  for socket in chip.first_socket..channel_count {
    is_main = socket < 6
    clamp = Clamp {
      socket: chip.socket_label(socket),
      on: if is_main { phase.label } else { "Shop" },
      backward: is_backward,
    }

    expect only_role(workshop(clamp, phase, [Load { watts: 3000.0, lag_degrees: 60.0 }]))
      == :assigned(
        if is_main { :main(phase) } else { :circuit(1) },
        Match { phase, is_backward },
        Grade { reading: 100 },
      )
  }
}

test "an appliance that keeps starting and stopping doesn't mislead setup" {
  load = Load {
    watts: each(1000.0, 2000.0, -4000.0),
    lag_degrees: each(0.0, 60.0),
    on_seconds: each(1, 2),
    off_seconds: each(1, 3),
  }

  expect only_role(House { ..workshop(loads: [load]), hertz: each(40.0, 50.0, 60.0) }) == on_shop
}

test "a clamp that isn't quite shut is warned of, and refused once it doesn't fit clearly" {
  expect only_role(workshop(Clamp { ..shop_clamp, lag_degrees: each(-15.0, 15.0) }))
    == :assigned(:circuit(1), l1, Grade { reading: 97, has_shift_warning: true })
  expect only_role(workshop(Clamp { ..shop_clamp, lag_degrees: 18.0 }))
    == :unassigned(:unclear(:l1, :l3))
  expect only_role(workshop(Clamp { ..shop_clamp, lag_degrees: -42.0 }))
    == :unassigned(:unclear(:l2, :l1))
  expect only_role(workshop(Clamp { ..shop_clamp, gain: 0.6 })) == :unassigned(:wrong_size(60))
}

const one_phase: List<Line> = [Line {}]
const two_phases: List<Line> = [Line {}, Line { lag_degrees: 120.0 }]
const split_phase: List<Line> = [Line {}, Line { lag_degrees: 180.0 }]

fn three_phases(l1_volts: F64 = 230.0, other_volts: F64 = 230.0) -> List<Line> {
  [
    Line { volts: l1_volts },
    Line { volts: other_volts, lag_degrees: 120.0 },
    Line { volts: other_volts, lag_degrees: 240.0 },
  ]
}

// Tries a forward clamp on L1 that shifts the current by each whole degree from -90 to 89. Returns
// what it was taken for, in each run of shifts at which it was assigned.
fn assigned_shifts(supply: List<Line>, gain: F64 = 1.0) -> List<Text> {
  var outcomes = List<(Int, Match?)>()
  for degrees in -90..90 {
    clamp = Clamp { ..shop_clamp, gain, lag_degrees: F64(degrees) }
    circuits: List<Circuit> = [Circuit { name: "Shop", phase: "L1" }]
    findings = survey_of(House { ..workshop(clamp), circuits, supply }).findings
    outcomes.push((degrees, roles.clamp_on(findings, :circuit(0)).map(((_, found)) => found)))
  }

  var runs = List<Text>()
  for run in outcomes.chunks_by(((_, found)) => found) {
    (first, some(found)) = run[0] else continue
    direction = if found.is_backward { "backward" } else { "forward" }
    runs.push("{first} to {first + run.size - 1}: {found.phase.label} {direction}")
  }

  runs
}

// These four tests are the table of shifts in README.md.
test "the shifts that are allowed on three phases" {
  expect assigned_shifts(three_phases())
    == ["-76 to -44: L2 backward", "-16 to 16: L1 forward", "44 to 76: L3 backward"]
  expect assigned_shifts(three_phases(l1_volts: 207.0, other_volts: 253.0))
    == ["-76 to -44: L2 backward", "-7 to 7: L1 forward", "44 to 76: L3 backward"]
  expect assigned_shifts(three_phases(l1_volts: 253.0, other_volts: 207.0))
    == ["-76 to -53: L2 backward", "-16 to 16: L1 forward", "53 to 76: L3 backward"]
}

test "the shifts that are allowed on two phases" {
  expect assigned_shifts(two_phases) == ["-76 to -44: L2 backward", "-16 to 16: L1 forward"]
}

test "the shifts that are allowed on one phase" {
  expect assigned_shifts(one_phase, gain: each(0.8, 1.0, 1.2)) == ["-16 to 16: L1 forward"]
}

test "no shift is allowed on a split phase" { expect assigned_shifts(split_phase).is_empty() }

test "an appliance that keeps starting and stopping neither makes a shift nor hides one" {
  load = Load { watts: each(2000.0, -4000.0), lag_degrees: each(-60.0, 80.0), off_seconds: 1 }
  lag_degrees = each(-17.0, -16.0, 16.0, 17.0)
  home = workshop(Clamp { ..shop_clamp, lag_degrees }, loads: [load])
  expect only_role(House { ..home, supply: one_phase, hertz: each(40.0, 50.0) })
    == if lag_degrees.abs() > 16.5 {
      :unassigned(:shifts_too_much)
    } else {
      :assigned(:circuit(1), l1, Grade { reading: 96, has_shift_warning: true })
    }
}

test "an appliance that keeps starting and stopping neither makes nor hides a shift warning" {
  load = Load { watts: each(2000.0, -4000.0), lag_degrees: each(-60.0, 80.0), off_seconds: 1 }
  lag_degrees = each(-3.6, -3.4, 3.4, 3.6)
  home = workshop(Clamp { ..shop_clamp, lag_degrees }, loads: [load])
  expect only_role(House { ..home, hertz: each(40.0, 50.0) }) == :assigned(:circuit(1), l1, Grade {
    reading: 100,
    has_shift_warning: lag_degrees.abs() > 3.5,
  })
}

test "a single phase is enough, but the legs of a split phase can't be told apart" {
  single = House { ..workshop(), supply: [Line { volts: 50.0 }] }
  expect only_role(single) == on_shop and survey_of(single).live_phases == [:l1]
  expect survey_of(workshop()).live_phases == [:l1, :l2, :l3]

  split = House { ..workshop(), supply: [Line {}, Line { lag_degrees: 180.0 }] }
  expect only_role(split) is :unassigned(:unclear(_, _))
}

test "two phases are opposites up to 5 degrees from it, either way" {
  (way, (off, is_opposite)) = (each(1.0, -1.0), each((0.0, true), (5.0, true), (5.1, false)))
  supply: List<Line> = [Line { volts: 50.0 }, Line { volts: 50.0, lag_degrees: 180.0 + way * off }]
  expect survey_of(House { ..workshop(), supply }).opposites
    == if is_opposite { some((Phase.l1, Phase.l2)) } else { none }
}

test "loud noise doesn't hide a split phase, or make one of a phase that isn't live" {
  home = House { ..workshop(), heater_watts: 5000, noise_amps: 14.0, seed: each(0..20) }
  expect survey_of(House { ..home, supply: split_phase }).opposites == (:l1, :l2)
  expect survey_of(House { ..home, supply: one_phase }).opposites is none
}

test "setup takes 8 cycles for the supply, and 144 for each circuit" {
  with Chip, Heater = Simulator(workshop()) {
    _ = survey(2, 2000)
    expect Chip.write_register.calls.sum(call => Int(call.args.value)) == 8 + 2 * 144
  }
}

test "every phase of the supply is live, even at the lowest voltage and with most cycles missing" {
  size = each(1..=3)
  supply = copy three_phases(l1_volts: 50.0, other_volts: 50.0)[..size]
  home = House { ..workshop(), supply, faults: Faults { flipped_bit: each(0.0, 0.8) } }
  expect survey_of(home).live_phases == Phase.all[..size]
}

test "setup works with most cycles missing, and gives up if all are" {
  expect only_role(House { ..workshop(), faults: Faults { flipped_bit: 0.8 }, seed: each(0..10) })
    == on_shop
  expect survey_of(House { ..workshop(), faults: Faults { overrun: 1.0 } }) fails TooLossy {
    has_clipped: false,
  }

  expect survey_of(workshop(loads: [Load { watts: 52_000.0 }])) fails TooLossy { has_clipped: true }
}

test "noise that's as large as the heater isn't taken for it" {
  home = House { ..workshop(), heater_watts: 50, noise_amps: 2.0, seed: each(0..12) }
  expect survey_of(home) fails TooNoisy {}
}

// At 290 V, each amp of noise puts 26 W in a round.
test "setup gives up where the noise passes a third of the heater's power, and not before" {
  home = House { ..workshop(), noise_amps: each(0.5, 2.0, 10.0), seed: each(0..4) }
  heater_watts = (F64(26 * 3) * home.noise_amps).to_int_clamped(1, 1000)
  expect survey_of(House { ..home, heater_watts: heater_watts * 9 / 10 }) fails TooNoisy {}
  expect survey_of(House { ..home, heater_watts: heater_watts * 11 / 10 }) succeeds
}

test "a strong heater is found through loud noise, with most cycles missing" {
  faults = Faults { flipped_bit: 0.7 }
  role = only_role(House { ..workshop(), noise_amps: 2.0, faults, seed: each(0..10) })
  expect role is :assigned(:circuit(1), found, grade) and found == l1 and 95 <= grade.reading <= 105
}

test "on one phase, noise doesn't give a wire to an empty socket" {
  home = House {
    heater_watts: 50,
    supply: one_phase,
    circuits: [Circuit { name: "Shop", phase: "L1", loads: [Load { watts: 1000.0 }] }],
    clamps: [Clamp { socket: "M3", on: "L1" }, shop_clamp],
    noise_amps: 2.0,
    seed: each(3, 203),
  }

  expect survey_of(home) fails TooNoisy {}
}

test "noise doesn't make a phase live that the house hasn't got" {
  home = House { ..workshop(), supply: one_phase, heater_watts: 20_000, noise_amps: 35.0 }
  expect survey_of(home) fails TooNoisy {}
}

type PhaseCount = Int where 1 <= it <= phase_count
type Volts = Int where 50 <= it <= 250
type LossPercent = Int where 0 <= it <= 80

// The noise runs from 1 mA up to the most that a file may have, so it passes any heater's size.
test "at any noise, setup gives up or says only what's true" (
  size: PhaseCount,
  volts: Volts,
  heater_scale: u8,
  loss: LossPercent,
  seed: Int,
) {
  home = House {
    heater_watts: 1 << (Int(heater_scale) % 14),
    supply: three_phases(F64(volts), F64(volts))[..size],
    circuits: [Circuit { name: "Shop", phase: "L1", loads: [Load { watts: 1000.0 }] }],
    clamps: [Clamp { socket: "M3", on: "L1", backward: true }, shop_clamp],
    faults: Faults { flipped_bit: F64(loss) / 100.0 },
    seed,
  }

  wiring: List<(Socket, roles.Wire, Match)> = [
    (5, :main(:l1), Match { ..l1, is_backward: true }),
    (23, :circuit(0), l1),
  ]
  for step in 0..29 {
    found = survey_of(House { ..home, noise_amps: 100.0 / F64(1.5).powi(step) }) catch _ {
      continue
    }

    for finding in found.findings {
      :assigned(wire, fitted, _) = finding.role else continue
      expect wiring.has((finding.socket, wire, fitted))
    }

    expect found.live_phases == Phase.all[..size]
  }
}

type Degrees = Int where -180 <= it < 180
type GainPercent = Int where 70 <= it <= 130

// The phases can have any voltages and angles, so no other phase need be near enough to show up a
// shift.
test "on any supply, an assigned clamp is within 16.5 degrees of the phase that it's given" (
  size: PhaseCount,
  lines: [(Volts, Degrees); phase_count],
  gain: GainPercent,
  shift: Degrees,
  is_main: Bool,
  backward: Bool,
) {
  supply = lines[..size].map(((volts, lag)) => Line { volts: F64(volts), lag_degrees: F64(lag) })
  for lag in shift - 180..shift + 180 by 15 {
    clamp = Clamp {
      socket: if is_main { "M2" } else { "C18" },
      on: if is_main { "L1" } else { "Shop" },
      backward,
      gain: F64(gain) / 100.0,
      lag_degrees: F64(lag),
    }

    for finding in survey_of(House { ..workshop(clamp), supply }).findings {
      :assigned(_, found, _) = finding.role else continue
      turn = if found.is_backward == backward { 0 } else { 180 }
      apart = (lines[0].1 + lag + turn - lines[Int(found.phase)].1).floor_mod(360)
      expect min(apart, 360 - apart) <= 16
    }
  }
}

test "with sound main clamps, a circuit's clamp is given its true phase or none" (
  is_two_phase: Bool,
  phase_index: u8,
  gain: GainPercent,
  shift: Degrees,
  backward: [Bool; 4],
) {
  supply = if is_two_phase { two_phases } else { three_phases() }
  phases = Phase.all[..supply.size]
  phase = phases[Int(phase_index) % phases.size]
  circuits = phases.map(each => Circuit { name: each.label, phase: each.label })
  mains = phases.map(each => Clamp {
    socket: "M{3 - Int(each)}",
    on: each.label,
    backward: backward[Int(each)],
  })

  for lag in shift - 180..shift + 180 by 30 {
    clamp = Clamp {
      socket: "C1",
      on: phase.label,
      backward: backward[3],
      gain: F64(gain) / 100.0,
      lag_degrees: F64(lag),
    }

    found = survey_of(House { heater_watts: 2000, supply, circuits, clamps: mains + [clamp] })
    given = roles.clamp_on(found.findings, :circuit(Int(phase))).map(((_, each)) => each.phase)
    expect given is none or given == phase
    if lag.abs() <= 16 and 80 <= gain <= 120 { expect given == phase }
  }
}
