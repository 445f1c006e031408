// Houses that generate: which seconds are exported, what they're paid, and the shares.
import server/scenarios { CommandResult }
import ../house { Circuit, Clamp, Load }
import ../tariff { TimeOfDay }
import ./command { run_on }
import ./houses { once_a_day, one_phase, steady, three_phases }

test "a circuit that runs on spare sunshine costs the export price" with scenarios {
  home = three_phases(
    [
      steady("Pool", 1000),
      once_a_day("Solar", -3000, "L2", start_seconds: 900, on_seconds: 1800),
      steady("Lights", 200, "L3"),
    ],
    clamps: [
      Clamp { socket: "M1", on: "L3" },
      Clamp { socket: "M2", on: "L1", backward: true },
      Clamp { socket: "M3", on: "L2" },
      Clamp { socket: "C7", on: "Solar", backward: true },
      Clamp { socket: "C18", on: "Lights" },
    ],
  )
  prices = `{"rates": [{"from": "00:00", "price": 0.3}], "export_price": 0.1}`
  stdout = """
    Clamp  Phase  Direction  Measures
    M1     L3     forward    (main)
    M2     L1     backward   (main)
    M3     L2     forward    (main)
    C1     L1     forward    Pool
    C7     L2     backward   Solar
    C18    L3     forward    Lights
    Empty or no response: C2 C3 C4 C5 C6 C8 C9 C10 C11 C12 C13 C14 C15 C16 C17

    Circuit                  kWh  Share
    Pool                   1.000    83%
    Lights                 0.200    17%
    Solar                 -1.500      -
    Unassigned remainder   0.000     0%
    Main total            -0.300      -

    Cycles: 180,000 measured, 0 missing

    Bill                kWh   Cost
    From 00:00        0.600   0.18
    Exported         -0.900  -0.09
    Standing charge       -   0.00
    Total            -0.300   0.09

    Circuit                Cost  Share
    Pool                   0.20    83%
    Lights                 0.04    17%
    Solar                 -0.15      -
    Unassigned remainder   0.00     0%
    Standing charge        0.00     0%
    Total                  0.09      -

    """
  expect run_on(home, "--start 12:00", prices) == CommandResult { stdout }
}

test "a house that only exports is paid, and its half cents go to the even one" with scenarios {
  home = one_phase(
    [steady("Solar", -2000), steady("Shed", 200), steady("Hall", 200), steady("Den", 600)],
    clamps: [Clamp { socket: "C2", on: "Hall" }, Clamp { socket: "C3", on: "Shed" }],
  )
  prices = `{"rates": [{"from": "00:00", "price": 0.3}],`
    + `"export_price": 0.125, "standing_charge": 0.6}`
  stdout = """
    Clamp  Phase  Direction  Measures
    M1     L1     forward    (main)
    C1     L1     forward    Solar
    C2     L1     forward    Hall
    C3     L1     forward    Shed
    C4     L1     forward    Den
    Empty or no response: M2 M3 C5 C6 C7 C8 C9 C10 C11 C12 C13 C14 C15 C16 C17 C18

    Circuit                  kWh  Share
    Den                    0.600    60%
    Shed                   0.200    20%
    Hall                   0.200    20%
    Solar                 -2.000      -
    Unassigned remainder   0.000     0%
    Main total            -1.000      -

    Cycles: 180,000 measured, 0 missing

    Bill                kWh   Cost
    From 00:00        0.000   0.00
    Exported         -1.000  -0.12
    Standing charge       -   0.02
    Total            -1.000  -0.10

    Circuit                Cost  Share
    Den                    0.08    53%
    Shed                   0.02    13%
    Hall                   0.02    13%
    Solar                 -0.25      -
    Unassigned remainder   0.01     7%
    Standing charge        0.02    13%
    Total                 -0.10      -

    """
  expect run_on(home, prices: prices) == CommandResult { stdout }
}

test "exports go by the meter's seconds, and a last part of one counts" with scenarios {
  home = one_phase([
    Circuit {
      name: "Press",
      phase: "L1",
      loads: [Load { watts: 18000.0, start_seconds: 20, on_seconds: 1, off_seconds: 1 }],
    },
    steady("Solar", -7200),
    steady("Lights", 1800),
  ])
  prices = `{"rates": [{"from": "00:00", "price": 10}], "export_price": 1}`
  stdout = """
    Clamp  Phase  Direction  Measures
    M1     L1     forward    (main)
    C1     L1     forward    Press
    C2     L1     forward    Solar
    C3     L1     forward    Lights
    Empty or no response: M2 M3 C4 C5 C6 C7 C8 C9 C10 C11 C12 C13 C14 C15 C16 C17 C18

    Circuit                  kWh  Share
    Press                  0.230    82%
    Lights                 0.051    18%
    Solar                 -0.205      -
    Unassigned remainder   0.000     0%
    Main total             0.076    27%

    Cycles: 5,130 measured, 0 missing

    Bill                kWh   Cost
    From 00:00        0.115   1.15
    Exported         -0.039  -0.04
    Standing charge       -   0.00
    Total             0.076   1.11

    Circuit                Cost  Share
    Press                  1.90    88%
    Lights                 0.26    12%
    Solar                 -1.04      -
    Unassigned remainder  -0.01      -
    Standing charge        0.00     0%
    Total                  1.11      -

    """
  expect run_on(home, "--for 102.6s", prices) == CommandResult { stdout }
}

test "the exports come after the last of twelve rates" with scenarios {
  home = one_phase([
    steady("Kiln", 3600),
    once_a_day("Solar", -7200, start_seconds: 150, on_seconds: 120),
  ])

  // Each lasts a minute, and the nth from 23:54 has a price of n.
  rates = List.filled_by(12, at => {
    from = TimeOfDay { minute: (23 * 60 + 54 + at) % (24 * 60) }
    "\{\"from\": \"{from}\", \"price\": {at + 1}}"
  })

  prices = `{"export_price": 0.5, "standing_charge": 12, "rates": [` + rates.join(", ") + "]}"
  stdout = """
    Clamp  Phase  Direction  Measures
    M1     L1     forward    (main)
    C1     L1     forward    Kiln
    C2     L1     forward    Solar
    Empty or no response: M2 M3 C3 C4 C5 C6 C7 C8 C9 C10 C11 C12 C13 C14 C15 C16 C17 C18

    Circuit                  kWh  Share
    Kiln                   0.720   100%
    Solar                 -0.240      -
    Unassigned remainder   0.000     0%
    Main total             0.480    67%

    Cycles: 36,000 measured, 0 missing

    Bill                kWh   Cost
    From 00:00        0.060   0.42
    From 00:01        0.060   0.48
    From 00:02        0.060   0.54
    From 00:03        0.060   0.60
    From 00:04        0.060   0.66
    From 00:05        0.060   0.72
    From 23:54        0.060   0.06
    From 23:55        0.060   0.12
    From 23:56        0.024   0.07
    From 23:57        0.000   0.00
    From 23:58        0.036   0.18
    From 23:59        0.060   0.36
    Exported         -0.120  -0.06
    Standing charge       -   0.10
    Total             0.480   4.25

    Circuit                Cost  Share
    Kiln                   4.27    98%
    Solar                 -0.12      -
    Unassigned remainder   0.00     0%
    Standing charge        0.10     2%
    Total                  4.25      -

    """
  expect run_on(home, "--for 12m --start 23:54", prices) == CommandResult { stdout }
}

test "noise doesn't make a house with no generator export" with scenarios {
  var home = three_phases(
    [steady("Fridge", 60), steady("Shed", 0, "L2"), steady("Loft", 0, "L3")],
    unclamped: ["Shed", "Loft"],
  )
  home.noise_amps = 1.0
  prices = `{"rates": [{"from": "00:00", "price": 10}]}`
  stdout = """
    Clamp  Phase  Direction  Measures
    M1     L1     forward    (main)
    M2     L2     forward    (main)
    M3     L3     forward    (main)
    C1     L1     forward    Fridge
    Empty or no response: C2 C3 C4 C5 C6 C7 C8 C9 C10 C11 C12 C13 C14 C15 C16 C17 C18

    Circuit                 kWh  Share
    Fridge                0.060   100%
    Shed                      -      -  (no clamp assigned, so it's in the remainder)
    Loft                      -      -  (no clamp assigned, so it's in the remainder)
    Unassigned remainder  0.000     0%
    Main total            0.060   100%

    Cycles: 180,000 measured, 0 missing

    Bill               kWh  Cost
    From 00:00       0.060  0.60
    Exported         0.000  0.00
    Standing charge      -  0.00
    Total            0.060  0.60

    Circuit               Cost  Share
    Fridge                0.60   100%
    Shed                     -      -
    Loft                     -      -
    Unassigned remainder  0.00     0%
    Standing charge       0.00     0%
    Total                 0.60      -

    """
  expect run_on(home, prices: prices) == CommandResult { stdout }
}

test "with solar panels, the shares are of the energy that was used" with scenarios {
  home = one_phase([steady("Pump", 2000), steady("Solar", -1990)])
  stdout = """
    Clamp  Phase  Direction  Measures
    M1     L1     forward    (main)
    C1     L1     forward    Pump
    C2     L1     forward    Solar
    Empty or no response: M2 M3 C3 C4 C5 C6 C7 C8 C9 C10 C11 C12 C13 C14 C15 C16 C17 C18

    Circuit                  kWh  Share
    Pump                   2.000   100%
    Solar                 -1.990      -
    Unassigned remainder   0.000     0%
    Main total             0.010     1%

    Cycles: 180,000 measured, 0 missing

    """
  expect run_on(home) == CommandResult { stdout }
}
