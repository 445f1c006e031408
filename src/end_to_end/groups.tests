// Circuits that `--group` shows as one row.
import server/scenarios { CommandResult }
import ./command { refusal, run_on }
import ./houses { one_phase, one_rate, steady, three_phases, with_weak_clamp }

const charger = three_phases([
  steady("Heat pump", 1800, "L2"),
  steady("Car L1", 1150, "L1"),
  steady("Car L2", 1150, "L2"),
  steady("Car L3", 1150, "L3"),
])

test "a car charger's three circuits are one row" with scenarios {
  stdout = """
    Clamp  Phase  Direction  Measures
    M1     L1     forward    (main)
    M2     L2     forward    (main)
    M3     L3     forward    (main)
    C1     L2     forward    Heat pump
    C2     L1     forward    Car L1
    C3     L2     forward    Car L2
    C4     L3     forward    Car L3
    Empty or no response: C5 C6 C7 C8 C9 C10 C11 C12 C13 C14 C15 C16 C17 C18

    Circuit                 kWh  Share
    Car (3 circuits)      3.450    66%
    Heat pump             1.800    34%
    Unassigned remainder  0.000     0%
    Main total            5.250   100%

    Cycles: 180,000 measured, 0 missing

    """
  expect run_on(charger, "--group Car") == CommandResult { stdout }
}

test "a group's cost is the sum of its circuits' rounded costs" with scenarios {
  home =
    three_phases(charger.circuits + [steady("Hall lights", 50), steady("Porch lights", 50, "L3")])
  prices = `{"rates": [{"from": "00:00", "price": 0.3}], "standing_charge": 1.2}`
  stdout = """
    Clamp  Phase  Direction  Measures
    M1     L1     forward    (main)
    M2     L2     forward    (main)
    M3     L3     forward    (main)
    C1     L2     forward    Heat pump
    C2     L1     forward    Car L1
    C3     L2     forward    Car L2
    C4     L3     forward    Car L3
    C5     L1     forward    Hall lights
    C6     L3     forward    Porch lights
    Empty or no response: C7 C8 C9 C10 C11 C12 C13 C14 C15 C16 C17 C18

    Circuit                 kWh  Share
    Car (3 circuits)      3.450    64%
    Heat pump             1.800    34%
    lights (2 circuits)   0.100     2%
    Unassigned remainder  0.000     0%
    Main total            5.350   100%

    Cycles: 180,000 measured, 0 missing

    Bill               kWh  Cost
    From 00:00       5.350  1.60
    Exported         0.000  0.00
    Standing charge      -  0.05
    Total            5.350  1.65

    Circuit               Cost  Share
    Car (3 circuits)      1.02    62%
    Heat pump             0.54    33%
    lights (2 circuits)   0.04     2%
    Unassigned remainder  0.00     0%
    Standing charge       0.05     3%
    Total                 1.65      -

    """
  expect run_on(home, "--group lights --group Car", prices) == CommandResult { stdout }
}

test "a group has whole words in either case, and is labeled as it was typed" with scenarios {
  home = one_phase([
    steady("Carport", 100),
    steady("CAR", 1400),
    steady("Car-wash", 300),
    steady("Second car", 700),
    steady("Bread oven", 1500),
  ])
  stdout = """
    Clamp  Phase  Direction  Measures
    M1     L1     forward    (main)
    C1     L1     forward    Carport
    C2     L1     forward    CAR
    C3     L1     forward    Car-wash
    C4     L1     forward    Second car
    C5     L1     forward    Bread oven
    Empty or no response: M2 M3 C6 C7 C8 C9 C10 C11 C12 C13 C14 C15 C16 C17 C18

    Circuit                 kWh  Share
    car (2 circuits)      2.100    53%
    Oven (1 circuit)      1.500    38%
    Car-wash              0.300     8%
    Carport               0.100     3%
    Unassigned remainder  0.000     0%
    Main total            4.000   100%

    Cycles: 180,000 measured, 0 missing

    """
  expect run_on(home, "--group car --group Oven") == CommandResult { stdout }
}

test "a circuit with no clamp keeps its own row, and isn't counted in its group" with scenarios {
  home = one_phase(
    [
      steady("Shed lights", 100),
      steady("Shed saw", 400),
      steady("Shed heater", 500),
      steady("Office", 300),
      steady("Oven", 700),
    ],
    unclamped: ["Shed saw", "Office"],
  )
  stdout = """
    Clamp  Phase  Direction  Measures
    M1     L1     forward    (main)
    C1     L1     forward    Shed lights
    C3     L1     forward    Shed heater
    C5     L1     forward    Oven
    Empty or no response: M2 M3 C2 C4 C6 C7 C8 C9 C10 C11 C12 C13 C14 C15 C16 C17 C18

    Circuit                 kWh  Share
    Oven                  0.700    35%
    Shed (2 circuits)     0.600    30%
    Shed saw                  -      -  (no clamp assigned, so it's in the remainder)
    Office                    -      -  (no clamp assigned, so it's in the remainder)
    Unassigned remainder  0.700    35%
    Main total            2.000   100%

    Cycles: 180,000 measured, 0 missing

    Bill               kWh  Cost
    From 00:00       2.000  0.60
    Exported         0.000  0.00
    Standing charge      -  0.00
    Total            2.000  0.60

    Circuit               Cost  Share
    Oven                  0.21    35%
    Shed (2 circuits)     0.18    30%
    Shed saw                 -      -
    Office                   -      -
    Unassigned remainder  0.21    35%
    Standing charge       0.00     0%
    Total                 0.60      -

    """
  expect run_on(home, "--group Shed --group Office", one_rate) == CommandResult { stdout }
}

test "in a tie, a group stands where its first circuit is" with scenarios {
  home = one_phase([
    steady("Den", 600),
    steady("Loft east", 200),
    steady("Hall", 600),
    steady("Loft west", 400),
  ])
  prices = `{"rates": [{"from": "00:00", "price": 0.25}]}`
  stdout = """
    Clamp  Phase  Direction  Measures
    M1     L1     forward    (main)
    C1     L1     forward    Den
    C2     L1     forward    Loft east
    C3     L1     forward    Hall
    C4     L1     forward    Loft west
    Empty or no response: M2 M3 C5 C6 C7 C8 C9 C10 C11 C12 C13 C14 C15 C16 C17 C18

    Circuit                 kWh  Share
    Den                   0.600    33%
    Loft (2 circuits)     0.600    33%
    Hall                  0.600    33%
    Unassigned remainder  0.000     0%
    Main total            1.800   100%

    Cycles: 180,000 measured, 0 missing

    Bill               kWh  Cost
    From 00:00       1.800  0.45
    Exported         0.000  0.00
    Standing charge      -  0.00
    Total            1.800  0.45

    Circuit               Cost  Share
    Den                   0.15    33%
    Loft (2 circuits)     0.15    33%
    Hall                  0.15    33%
    Unassigned remainder  0.00     0%
    Standing charge       0.00     0%
    Total                 0.45      -

    """
  expect run_on(home, "--group Loft", prices) == CommandResult { stdout }
}

test "a group that generates more than it uses has no share of the costs" with scenarios {
  home = one_phase([
    steady("Barn solar", -1000),
    steady("Barn pump", 600),
    steady("Oven", 1500),
    steady("Lights", 500),
  ])
  prices = `{"rates": [{"from": "00:00", "price": 0.3}], "export_price": 0.1}`
  stdout = """
    Clamp  Phase  Direction  Measures
    M1     L1     forward    (main)
    C1     L1     forward    Barn solar
    C2     L1     forward    Barn pump
    C3     L1     forward    Oven
    C4     L1     forward    Lights
    Empty or no response: M2 M3 C5 C6 C7 C8 C9 C10 C11 C12 C13 C14 C15 C16 C17 C18

    Circuit                  kWh  Share
    Oven                   1.500    75%
    Lights                 0.500    25%
    Barn (2 circuits)     -0.400      -
    Unassigned remainder   0.000     0%
    Main total             1.600    80%

    Cycles: 180,000 measured, 0 missing

    Bill               kWh  Cost
    From 00:00       1.600  0.48
    Exported         0.000  0.00
    Standing charge      -  0.00
    Total            1.600  0.48

    Circuit                Cost  Share
    Oven                   0.45    75%
    Lights                 0.15    25%
    Barn (2 circuits)     -0.12      -
    Unassigned remainder   0.00     0%
    Standing charge        0.00     0%
    Total                  0.48      -

    """
  expect run_on(home, "--group Barn", prices) == CommandResult { stdout }
}

test "a group and the remainder are shared out as they're printed" with scenarios {
  home = one_phase(
    [
      steady("Barn solar", -3000),
      steady("Barn pump", 600),
      steady("Oven", 1500),
      steady("Lights", 100),
      steady("Office", 400),
      steady("Spare", 0),
    ],
    unclamped: ["Office"],
  )
  stdout = """
    Clamp  Phase  Direction  Measures
    M1     L1     forward    (main)
    C1     L1     forward    Barn solar
    C2     L1     forward    Barn pump
    C3     L1     forward    Oven
    C4     L1     forward    Lights
    C6     L1     forward    Spare
    Empty or no response: M2 M3 C5 C7 C8 C9 C10 C11 C12 C13 C14 C15 C16 C17 C18

    Circuit                  kWh  Share
    Oven                   1.500    75%
    Lights                 0.100     5%
    Spare                  0.000     0%
    Barn (2 circuits)     -2.400      -
    Office                     -      -  (no clamp assigned, so it's in the remainder)
    Unassigned remainder   0.400    20%
    Main total            -0.400      -

    Cycles: 180,000 measured, 0 missing

    """
  expect run_on(home, "--group Barn") == CommandResult { stdout }
}

test "a word that's given again is the same group" with scenarios {
  run = run_on(charger, "--for 10s --group Car --group CAR --group Car")
  expect run.exit_code == 0 and run == run_on(charger, "--for 10s --group Car")
}

test "a word that no circuit has exits with 2 before any output" with scenarios {
  word = each("Sauna", "Heat pump", "", "-x")
  expect run_on(charger, "--group Car --group '{word}'")
    == refusal(2, "no circuit has the word \"{word}\" in its name")
}

test "two groups that would add up the same circuit exit with 2 before any output" with scenarios {
  expect run_on(charger, "--group car --group Heat --group L2")
    == refusal(2, `the groups "car" and "L2" would both add up Car L2`)
}

test "two groups that share a circuit are reported ahead of a missing main clamp" with scenarios {
  expect run_on(three_phases(charger.circuits, unclamped: ["L3"]), "--group car --group L2")
    == refusal(2, `the groups "car" and "L2" would both add up Car L2`)
}

test "two groups may share a circuit that has no clamp assigned" with scenarios {
  // C3 is on Car L2.
  run = run_on(with_weak_clamp(charger, "C3"), "--for 72s --group Car --group L2")
  expect run.exit_code == 0 and run.stdout.cut_text("\n\n").1 == """
    Circuit                 kWh  Share
    Car (2 circuits)      0.046    44%
    Heat pump             0.036    34%
    Car L2                    -      -  (no clamp assigned, so it's in the remainder)
    Unassigned remainder  0.023    22%
    Main total            0.105   100%

    Cycles: 3,600 measured, 0 missing

    """
}

test "a shared circuit with no clamp keeps its own row in the costs too" with scenarios {
  home = three_phases(charger.circuits, unclamped: ["Car L2"])
  prices = `{"rates": [{"from": "00:00", "price": 0.2}], "standing_charge": 2.4}`
  stdout = """
    Clamp  Phase  Direction  Measures
    M1     L1     forward    (main)
    M2     L2     forward    (main)
    M3     L3     forward    (main)
    C1     L2     forward    Heat pump
    C2     L1     forward    Car L1
    C4     L3     forward    Car L3
    Empty or no response: C3 C5 C6 C7 C8 C9 C10 C11 C12 C13 C14 C15 C16 C17 C18

    Circuit                 kWh  Share
    car (2 circuits)      2.300    44%
    Heat pump             1.800    34%
    Car L2                    -      -  (no clamp assigned, so it's in the remainder)
    Unassigned remainder  1.150    22%
    Main total            5.250   100%

    Cycles: 180,000 measured, 0 missing

    Bill               kWh  Cost
    From 00:00       5.250  1.05
    Exported         0.000  0.00
    Standing charge      -  0.10
    Total            5.250  1.15

    Circuit               Cost  Share
    car (2 circuits)      0.46    40%
    Heat pump             0.36    31%
    Car L2                   -      -
    Unassigned remainder  0.23    20%
    Standing charge       0.10     9%
    Total                 1.15      -

    """
  expect run_on(home, "--group car --group L2 --group CAR", prices) == CommandResult { stdout }
}
