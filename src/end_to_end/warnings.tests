// The lines that tell the family to check a clamp that's in use, for its reading or for its shift.
import server/scenarios { CommandResult }
import ../house { Clamp, House }
import ./command { no_main_clamp, run_on }
import ./houses { flat, one_phase, one_rate, pump_motor, steady, three_phases }

// The drawn tests put a clamp on each of the flat's wires. If the main one is refused, there are no
// totals, and the others' warnings are printed anyway.
const flat_clamps = [
  Clamp { socket: "M3", on: "L1" },
  Clamp { socket: "C2", on: "Shop" },
  Clamp { socket: "C10", on: "Hall" },
]

test "a main clamp that reads low is warned of, and not corrected" with scenarios {
  home = one_phase([steady("Shop", 1000)], clamps: [Clamp { socket: "M1", on: "L1", gain: 0.76 }])
  stdout = """
    Clamp  Phase  Direction  Measures
    M1     L1     forward    (main)
    C1     L1     forward    Shop
    Empty or no response: M2 M3 C2 C3 C4 C5 C6 C7 C8 C9 C10 C11 C12 C13 C14 C15 C16 C17 C18
    Check M1: it saw 76% of the heater's power, so its energy may be out by as much.

    Circuit                  kWh  Share
    Shop                   1.000   100%
    Unassigned remainder  -0.240      -
    Main total             0.760    76%

    Cycles: 180,000 measured, 0 missing

    """
  expect run_on(home) == CommandResult { stdout }
}

test "readings from 95% to 105% get no warning" with scenarios {
  home = one_phase(
    [steady("Hall", 1000), steady("Shed", 1000), steady("Loft", 1000), steady("Barn", 1000)],
    clamps: [
      Clamp { socket: "C1", on: "Hall", gain: 0.94 },
      Clamp { socket: "C2", on: "Shed", gain: 0.95 },
      Clamp { socket: "C3", on: "Loft", gain: 1.05 },
      Clamp { socket: "C10", on: "Barn", gain: 1.06, backward: true },
    ],
  )
  stdout = """
    Clamp  Phase  Direction  Measures
    M1     L1     forward    (main)
    C1     L1     forward    Hall
    C2     L1     forward    Shed
    C3     L1     forward    Loft
    C10    L1     backward   Barn
    Empty or no response: M2 M3 C4 C5 C6 C7 C8 C9 C11 C12 C13 C14 C15 C16 C17 C18
    Check C1: it saw 94% of the heater's power, so its energy may be out by as much.
    Check C10: it saw 106% of the heater's power, so its energy may be out by as much.

    Circuit                 kWh  Share
    Barn                  1.060    27%
    Loft                  1.050    26%
    Shed                  0.950    24%
    Hall                  0.940    24%
    Unassigned remainder  0.000     0%
    Main total            4.000   100%

    Cycles: 180,000 measured, 0 missing

    """
  expect run_on(home) == CommandResult { stdout }
}

type GainPercent = Int where 70 <= it <= 130

test "every clamp in use that's over 5% out is warned of, and no other" (
  gains: [GainPercent; 3],
  backward: [Bool; 3],
) with scenarios {
  var clamps = List<Clamp>(), warnings = ""
  for at, clamp in flat_clamps {
    // Each gain is a little nearer to 1, so that noise doesn't decide whether 75% or 125% fits.
    gain = F64(gains[at]) / 100.0 + 0.002 * F64((100 - gains[at]).sign())
    clamps.push(Clamp { ..clamp, gain, backward: backward[at] })
    if 5 < (gains[at] - 100).abs() <= 25 {
      warnings.add("Check {clamp.socket}: it saw {gains[at]}% of the heater's power, ")
      warnings.add("so its energy may be out by as much.\n")
    }
  }

  run = run_on(House { ..flat, clamps }, "--for 1s")
  table = run.stdout.cut_text("\nCircuit").0
  expect table.ends_with("C18\n{warnings}")
  expect run.exit_code == if 75 <= gains[0] <= 125 { 0 } else { 1 }
}

test "a main clamp with a small shift is warned of, and not corrected" with scenarios {
  home = one_phase([pump_motor], clamps: [Clamp { socket: "M1", on: "L1", lag_degrees: 16.0 }])
  stdout = """
    Clamp  Phase  Direction  Measures
    M1     L1     forward    (main)
    C1     L1     forward    Pump
    Empty or no response: M2 M3 C2 C3 C4 C5 C6 C7 C8 C9 C10 C11 C12 C13 C14 C15 C16 C17 C18
    Check M1: it shifts the current, so it may misread a motor. See that it's fully shut.

    Circuit                  kWh  Share
    Pump                   1.000   100%
    Unassigned remainder  -0.314      -
    Main total             0.686    69%

    Cycles: 180,000 measured, 0 missing

    Bill               kWh  Cost
    From 00:00       0.686  0.21
    Exported         0.000  0.00
    Standing charge      -  0.00
    Total            0.686  0.21

    Circuit                Cost  Share
    Pump                   0.30   100%
    Unassigned remainder  -0.09      -
    Standing charge        0.00     0%
    Total                  0.21      -

    """
  expect run_on(home, prices: one_rate) == CommandResult { stdout }
}

type Shift = Int where -20 <= it <= 20
type NearGain = Int where 85 <= it <= 115

test "every clamp in use that shifts the current by over 3.5 degrees is warned of, and no other" (
  shifts: [Shift; 3],
  gains: [NearGain; 3],
  backward: [Bool; 3],
) with scenarios {
  (way, at_least) = (each(1, -1), each(0, 3, 4))
  var clamps = List<Clamp>(), warned = List<Text>(), degrees = List<Int>()
  for at, clamp in flat_clamps {
    degrees.push(way * if shifts[at].abs() < at_least { at_least } else { shifts[at] })
    gain = F64(gains[at]) / 100.0
    clamps.push(Clamp { ..clamp, lag_degrees: F64(degrees[at]), gain, backward: backward[at] })
    if 4 <= degrees[at].abs() <= 16 { warned.push("Check {clamp.socket}") }
  }

  run = run_on(House { ..flat, clamps }, "--for 1s")
  lines = run.stdout.lines().filter(line => line.contains("it shifts the current"))
  expect lines.map(line => "{line.cut(':').0}") == warned
  expect run.exit_code == if degrees[0].abs() <= 16 { 0 } else { 1 }
}

test "the warnings go by socket, with a reading first, even if no totals follow" with scenarios {
  home = three_phases(
    [
      steady("Hall", 1000),
      steady("Shed", 1000),
      steady("Loft", 1000),
      steady("Barn", 1000),
      steady("Den", 1000, "L2"),
    ],
    clamps: [
      Clamp { socket: "C1", on: "Hall", lag_degrees: 3.0 },
      Clamp { socket: "C2", on: "Shed", lag_degrees: -4.0, backward: true },
      Clamp { socket: "C3", on: "Loft", lag_degrees: 10.0, gain: 0.9 },
      Clamp { socket: "C4", on: "Barn", lag_degrees: 12.0 },
      Clamp { socket: "C10", on: "Barn", lag_degrees: 20.0 },
      Clamp { socket: "C11", on: "Barn" },
      Clamp { socket: "C18", on: "Den", gain: 0.92 },
    ],
    unclamped: ["L2", "L3"],
  )
  stdout = """
    Clamp  Phase  Direction  Measures
    M1     L1     forward    (main)
    C1     L1     forward    Hall
    C2     L1     backward   Shed
    C3     L1     forward    Loft
    C4     -      -          (unassigned: on the same wire as C11)
    C10    -      -          (unassigned: L1 doesn't fit clearly better than L3)
    C11    L1     forward    Barn
    C18    L2     forward    Den
    Empty or no response: M2 M3 C5 C6 C7 C8 C9 C12 C13 C14 C15 C16 C17
    Check C2: it shifts the current, so it may misread a motor. See that it's fully shut.
    Check C3: it saw 89% of the heater's power, so its energy may be out by as much.
    Check C3: it shifts the current, so it may misread a motor. See that it's fully shut.
    Check C18: it saw 92% of the heater's power, so its energy may be out by as much.

    """
  expect run_on(home) == no_main_clamp("L2", stdout)
}
