import ./chip { Chip }
import ./fit { Match }
import ./house { Circuit, Clamp, Faults, House, Line, Load }
import ./roles { Role }
import ./simulator { Simulator }

const shop_clamp = Clamp { socket: "C18", on: "Shop" }

fn workshop(clamp: Clamp = shop_clamp, phase: Phase = :l1, loads: [Load] = []) -> House {
  House {
    heater_watts: 2000,
    circuits: [
      Circuit { name: "Den", phase: "L1" },
      Circuit { name: "Shop", phase: phase.label, loads },
    ],
    clamps: [clamp],
  }
}

fn survey_of(home: House) -> Survey {
  with Chip, Heater = Simulator(home) { survey(home.circuits.size, home.heater_watts) }
}

// The role of the house's one clamp. The empty sockets have to be quiet.
fn only_role(home: House) -> Role {
  findings = survey_of(home).findings.filter(finding => finding.role != :unassigned(:no_response))
  expect findings.map(finding => chip.socket_label(finding.socket)) == [home.clamps[0].socket]
  findings[0].role
}

const on_shop = Role.assigned(:circuit(1), Match { phase: :l1, is_backward: false })

test "a clamp is found in any socket, on any phase and either way round" {
  (phase, is_backward) = (each(Phase.all), each(false, true))
  for socket in chip.first_socket..channel_count {
    is_main = socket < 6
    clamp = Clamp {
      socket: chip.socket_label(socket),
      on: if is_main { phase.label } else { "Shop" },
      backward: is_backward,
    }

    expect only_role(workshop(clamp, phase, [Load { watts: 3000.0, lag_degrees: 60.0 }]))
      == :assigned(if is_main { :main(phase) } else { :circuit(1) }, Match { phase, is_backward })
  }
}

test "an appliance that keeps starting and stopping doesn't mislead it" {
  load = Load {
    watts: each(1000.0, 2000.0, -4000.0),
    lag_degrees: each(0.0, 60.0),
    on_seconds: each(1, 2),
    off_seconds: each(1, 3),
  }

  expect only_role(House { ..workshop(loads: [load]), hertz: each(40.0, 50.0, 60.0) }) == on_shop
}

test "a clamp that isn't quite shut is left unassigned" {
  expect only_role(workshop(Clamp { ..shop_clamp, lag_degrees: each(-15.0, 15.0) })) == on_shop
  expect only_role(workshop(Clamp { ..shop_clamp, lag_degrees: 18.0 }))
    == :unassigned(:unclear(:l1, :l3))
  expect only_role(workshop(Clamp { ..shop_clamp, lag_degrees: -42.0 }))
    == :unassigned(:unclear(:l2, :l1))
  expect only_role(workshop(Clamp { ..shop_clamp, gain: 0.6 })) == :unassigned(:wrong_size(60))
}

test "a single phase is enough, but the legs of a split phase can't be told apart" {
  single = House { ..workshop(), supply: [Line { volts: 50.0 }] }
  expect only_role(single) == on_shop and survey_of(single).live_phases == [:l1]
  expect survey_of(workshop()).live_phases == [:l1, :l2, :l3]

  split = House { ..workshop(), supply: [Line {}, Line { lag_degrees: 180.0 }] }
  expect only_role(split) is :unassigned(:unclear(_, _))
}

test "it works with most cycles missing, and gives up if all are" {
  expect only_role(House { ..workshop(), faults: Faults { flipped_bit: 0.8 }, seed: each(0..10) })
    == on_shop
  expect survey_of(House { ..workshop(), faults: Faults { overrun: 1.0 } }) fails TooLossy {
    has_clipped: false,
  }

  expect survey_of(workshop(loads: [Load { watts: 52_000.0 }])) fails TooLossy { has_clipped: true }
}

test "noise that's as large as the heater isn't taken for it" {
  home = House { ..workshop(), heater_watts: 50, noise_amps: 2.0, seed: each(0..12) }
  for finding in survey_of(home).findings {
    expect finding.role is :unassigned(_) or finding == Finding { socket: 23, role: on_shop }
  }
}
