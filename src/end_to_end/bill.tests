// What the energy cost, by rate and by circuit.
import server/scenarios { CommandResult }
import ../house { Clamp }
import ./command { run_on }
import ./houses { once_a_day, one_phase, steady }

test "a bill follows the totals" with scenarios {
  home = one_phase(
    [steady("Lights", 200), steady("Oven", 2000), steady("Office", 300)],
    clamps: [Clamp { socket: "C2", on: "Oven", backward: true }],
    unclamped: ["Office"],
  )
  prices = `{"rates": [{"from": "07:00", "price": 0.3}], "standing_charge": 1.2}`
  stdout = """
    Clamp  Phase  Direction  Measures
    M1     L1     forward    (main)
    C1     L1     forward    Lights
    C2     L1     backward   Oven
    Empty or no response: M2 M3 C3 C4 C5 C6 C7 C8 C9 C10 C11 C12 C13 C14 C15 C16 C17 C18

    Circuit                 kWh  Share
    Oven                  2.000    80%
    Lights                0.200     8%
    Office                    -      -  (no clamp assigned, so it's in the remainder)
    Unassigned remainder  0.300    12%
    Main total            2.500   100%

    Cycles: 180,000 measured, 0 missing

    Bill               kWh  Cost
    From 07:00       2.500  0.75
    Exported         0.000  0.00
    Standing charge      -  0.05
    Total            2.500  0.80

    Circuit               Cost  Share
    Oven                  0.60    75%
    Lights                0.06     8%
    Office                   -      -
    Unassigned remainder  0.09    11%
    Standing charge       0.05     6%
    Total                 0.80      -

    """
  expect run_on(home, prices: prices) == CommandResult { stdout }
}

test "each circuit pays the rates at which it ran" with scenarios {
  home = one_phase([
    once_a_day("Car", 3600, start_seconds: 2400, on_seconds: 3600),
    once_a_day("Oven", 2400, start_seconds: 60, on_seconds: 1500),
    steady("Fridge", 100),
  ])
  prices = `{"rates": [{"from": "23:30", "price": 0.07}, {"from": "05:30", "price": 0.24567},`
    + `{"from": "16:00", "price": 0.4}], "standing_charge": 0.6}`
  stdout = """
    Clamp  Phase  Direction  Measures
    M1     L1     forward    (main)
    C1     L1     forward    Car
    C2     L1     forward    Oven
    C3     L1     forward    Fridge
    Empty or no response: M2 M3 C4 C5 C6 C7 C8 C9 C10 C11 C12 C13 C14 C15 C16 C17 C18

    Circuit                 kWh  Share
    Car                   3.600    75%
    Oven                  1.000    21%
    Fridge                0.200     4%
    Unassigned remainder  0.000     0%
    Main total            4.800   100%

    Cycles: 360,000 measured, 0 missing

    Bill               kWh  Cost
    From 05:30       0.000  0.00
    From 16:00       1.050  0.42
    From 23:30       3.750  0.26
    Exported         0.000  0.00
    Standing charge      -  0.05
    Total            4.800  0.73

    Circuit               Cost  Share
    Oven                  0.40    55%
    Car                   0.25    34%
    Fridge                0.03     4%
    Unassigned remainder  0.00     0%
    Standing charge       0.05     7%
    Total                 0.73      -

    """
  expect run_on(home, "--for 2h --start 23:00", prices) == CommandResult { stdout }
}

test "rates change past midnight, and the rows' kWh add up" with scenarios {
  var home =
    one_phase([steady("Kiln", 1000)], clamps: [Clamp { socket: "M1", on: "L1", backward: true }])
  home.hertz = 60.0
  prices = `{"rates": [{"from": "23:59", "price": 30}, {"from": "00:00", "price": 10},`
    + `{"from": "00:01", "price": 20}, {"from": "12:00", "price": 1000}]}`
  stdout = """
    Clamp  Phase  Direction  Measures
    M1     L1     backward   (main)
    C1     L1     forward    Kiln
    Empty or no response: M2 M3 C2 C3 C4 C5 C6 C7 C8 C9 C10 C11 C12 C13 C14 C15 C16 C17 C18

    Circuit                 kWh  Share
    Kiln                  0.050   100%
    Unassigned remainder  0.000     0%
    Main total            0.050   100%

    Cycles: 10,800 measured, 0 missing

    Bill               kWh  Cost
    From 00:00       0.017  0.17
    From 00:01       0.016  0.32
    From 12:00       0.000  0.00
    From 23:59       0.017  0.51
    Exported         0.000  0.00
    Standing charge      -  0.00
    Total            0.050  1.00

    Circuit               Cost  Share
    Kiln                  1.00   100%
    Unassigned remainder  0.00     0%
    Standing charge       0.00     0%
    Total                 1.00      -

    """
  expect run_on(home, "--for 3m --start 23:59", prices) == CommandResult { stdout }
}
