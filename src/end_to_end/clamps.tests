// Which clamps are assigned, and what the clamp table says of the others.
import server/scenarios { CommandResult }
import ../house { Circuit, Clamp, Line, Load }
import ./command { no_main_clamp, run_on }
import ./houses { on_supply, one_phase, pump_motor, steady, three_phases }

test "a main clamp that shifts the current too much is refused, and leaves no totals"
    with scenarios {
  home = one_phase([pump_motor], clamps: [Clamp { socket: "M1", on: "L1", lag_degrees: 40.0 }])
  stdout = """
    Clamp  Phase  Direction  Measures
    M1     -      -          (unassigned: shifts the current too much)
    C1     L1     forward    Pump
    Empty or no response: M2 M3 C2 C3 C4 C5 C6 C7 C8 C9 C10 C11 C12 C13 C14 C15 C16 C17 C18

    """
  expect run_on(home) == no_main_clamp("L1", stdout)
}

test "a circuit's clamp may shift the current by 16 degrees, and not by 17" with scenarios {
  home = one_phase([pump_motor, steady("Oven", 1000), steady("Lights", 200)], clamps: [
    Clamp { socket: "C1", on: "Pump", lag_degrees: 40.0 },
    Clamp { socket: "C2", on: "Oven", lag_degrees: 16.0, backward: true },
    Clamp { socket: "C18", on: "Lights", lag_degrees: -17.0 },
  ])
  stdout = """
    Clamp  Phase  Direction  Measures
    M1     L1     forward    (main)
    C1     -      -          (unassigned: shifts the current too much)
    C2     L1     backward   Oven
    C18    -      -          (unassigned: shifts the current too much)
    Empty or no response: M2 M3 C3 C4 C5 C6 C7 C8 C9 C10 C11 C12 C13 C14 C15 C16 C17
    Check C2: it shifts the current, so it may misread a motor. See that it's fully shut.

    Circuit                 kWh  Share
    Oven                  0.961    44%
    Pump                      -      -  (no clamp assigned, so it's in the remainder)
    Lights                    -      -  (no clamp assigned, so it's in the remainder)
    Unassigned remainder  1.239    56%
    Main total            2.200   100%

    Cycles: 180,000 measured, 0 missing

    """
  expect run_on(home) == CommandResult { stdout }
}

test "a circuit's clamp can't have another phase than the main clamps saw" with scenarios {
  home = three_phases(
    [pump_motor, steady("Oven", 2000, "L2"), steady("Lights", 200, "L3")],
    clamps: [
      Clamp { socket: "C1", on: "Pump", lag_degrees: 45.0 },
      Clamp { socket: "C2", on: "Oven", lag_degrees: -60.0, backward: true },
    ],
  )
  stdout = """
    Clamp  Phase  Direction  Measures
    M1     L1     forward    (main)
    M2     L2     forward    (main)
    M3     L3     forward    (main)
    C1     -      -          (unassigned: fits L3, but the main clamps put Pump on L1)
    C2     -      -          (unassigned: fits L3, but the main clamps put Oven on L2)
    C3     L3     forward    Lights
    Empty or no response: C4 C5 C6 C7 C8 C9 C10 C11 C12 C13 C14 C15 C16 C17 C18

    Circuit                 kWh  Share
    Lights                0.200     6%
    Pump                      -      -  (no clamp assigned, so it's in the remainder)
    Oven                      -      -  (no clamp assigned, so it's in the remainder)
    Unassigned remainder  3.000    94%
    Main total            3.200   100%

    Cycles: 180,000 measured, 0 missing

    """
  expect run_on(home) == CommandResult { stdout }
}

test "of two clamps on one wire, the truer one is used" with scenarios {
  home = one_phase([steady("Shop", 1000), steady("Oven", 2000)], clamps: [
    Clamp { socket: "M1", on: "L1", gain: 1.1 },
    Clamp { socket: "M3", on: "L1", backward: true },
    Clamp { socket: "C1", on: "Shop", gain: 0.8 },
    Clamp { socket: "C2", on: "Shop" },
    Clamp { socket: "C3", on: "Oven", gain: 1.15, lag_degrees: 30.0 },
    Clamp { socket: "C4", on: "Oven", gain: 0.97 },
  ])
  stdout = """
    Clamp  Phase  Direction  Measures
    M1     -      -          (unassigned: on the same wire as M3)
    M3     L1     backward   (main)
    C1     -      -          (unassigned: on the same wire as C2)
    C2     L1     forward    Shop
    C3     -      -          (unassigned: shifts the current too much)
    C4     L1     forward    Oven
    Empty or no response: M2 C5 C6 C7 C8 C9 C10 C11 C12 C13 C14 C15 C16 C17 C18

    Circuit                 kWh  Share
    Oven                  1.940    65%
    Shop                  1.000    33%
    Unassigned remainder  0.060     2%
    Main total            3.000   100%

    Cycles: 180,000 measured, 0 missing

    """
  expect run_on(home) == CommandResult { stdout }
}

test "of two clamps that are as far out, the lower is used, and only it is warned of"
    with scenarios {
  home = one_phase([steady("Shop", 1000), steady("Oven", 2000)], clamps: [
    Clamp { socket: "C1", on: "Shop", gain: 1.1 },
    Clamp { socket: "C2", on: "Shop", gain: 0.9 },
    Clamp { socket: "C3", on: "Oven", backward: true },
    Clamp { socket: "C4", on: "Oven" },
  ])
  stdout = """
    Clamp  Phase  Direction  Measures
    M1     L1     forward    (main)
    C1     -      -          (unassigned: on the same wire as C2)
    C2     L1     forward    Shop
    C3     L1     backward   Oven
    C4     -      -          (unassigned: on the same wire as C3)
    Empty or no response: M2 M3 C5 C6 C7 C8 C9 C10 C11 C12 C13 C14 C15 C16 C17 C18
    Check C2: it saw 90% of the heater's power, so its energy may be out by as much.

    Circuit                 kWh  Share
    Oven                  2.000    67%
    Shop                  0.900    30%
    Unassigned remainder  0.100     3%
    Main total            3.000   100%

    Cycles: 180,000 measured, 0 missing

    """
  expect run_on(home) == CommandResult { stdout }
}

test "on two phases, a weak clamp is refused, and a much weaker one didn't respond" with scenarios {
  var home = on_supply(
    [Line { volts: 120.0 }, Line { volts: 120.0, lag_degrees: 120.0 }],
    [
      Circuit { name: "Dryer", phase: "L2", loads: [Load { watts: 2400.0, lag_degrees: 30.0 }] },
      steady("Den", 600),
      steady("Porch", 200, "L2"),
    ],
    clamps: [
      Clamp { socket: "M3", on: "L1" },
      Clamp { socket: "M1", on: "L2", backward: true },
      Clamp { socket: "C9", on: "Dryer" },
      Clamp { socket: "C2", on: "Den", gain: 0.5 },
      Clamp { socket: "C3", on: "Porch", gain: 0.2 },
    ],
  )
  home.hertz = 60.0
  stdout = """
    Clamp  Phase  Direction  Measures
    M1     L2     backward   (main)
    M3     L1     forward    (main)
    C2     -      -          (unassigned: saw 50% of the heater's power)
    C9     L2     forward    Dryer
    Empty or no response: M2 C1 C3 C4 C5 C6 C7 C8 C10 C11 C12 C13 C14 C15 C16 C17 C18

    Circuit                 kWh  Share
    Dryer                 1.200    75%
    Den                       -      -  (no clamp assigned, so it's in the remainder)
    Porch                     -      -  (no clamp assigned, so it's in the remainder)
    Unassigned remainder  0.400    25%
    Main total            1.600   100%

    Cycles: 108,000 measured, 0 missing

    """
  expect run_on(home, "--for 30m") == CommandResult { stdout }
}
