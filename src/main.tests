// These tests run the real main on a simulated machine.
import server/scenarios { CommandResult, run_command, start_command }
import ./end_to_end/houses { flat_file, one_rate }

fn with_house(source: Str, scene: fn()) {
  scenarios.run(main, autostart: false, files: [("house", source)], scene)
}

fn refusal(exit_code: u8, message: Str) -> CommandResult {
  CommandResult { exit_code, stderr: "clampmeter: {message}\n" }
}

fn expect_run(source: Str, expected: CommandResult) {
  with_house(source, () => { expect run_command("house") == expected })
}

test "a whole run" with scenarios {
  stdout = """
    Clamp  Phase  Direction  Measures
    M2     L1     forward    (main)
    C18    L1     backward   Shop
    Empty or no response: M1 M3 C1 C2 C3 C4 C5 C6 C7 C8 C9 C10 C11 C12 C13 C14 C15 C16 C17

    Circuit                 kWh  Share
    Shop                  0.008    80%
    Hall                      -      -  (no clamp assigned, so it's in the remainder)
    Unassigned remainder  0.002    20%
    Main total            0.010   100%

    Cycles: 600 measured, 0 missing

    """
  with_house(flat_file, () => {
    expect run_command("house --for 10s") == CommandResult { stdout }
  })
}

test "a bad command line exits with 2" with scenarios {
  with_house(flat_file, () => {
    expect run_command("x") == refusal(2, `"x": no such file or folder`)
    expect run_command("house --for 20000h")
      == refusal(2, "--for is more cycles than the chip can count")
    expect run_command("house --for 0s").exit_code == 2
    expect run_command("").exit_code == 2
  })
}

test "so does a bad file" with scenarios {
  with_house(flat_file.replace("C18", "C0"), () => {
    expect run_command("house") == refusal(2, "the meter has no socket C0")
  })
}

test "it says why it couldn't set up" with scenarios {
  (from, to, cause) = each(
    ("120", "400", "a signal is beyond the meter's range"),
    (`"hertz": 60`, `"faults": {"overrun": 1}`, "too many samples are being lost"),
    (`1500`, `50, "noise_amps": 2`, "there's too much noise. A stronger heater may help"),
  )

  with_house(flat_file.replace(from, to), () => {
    expect run_command("house") == refusal(1, "can't set up the clamps: {cause}")
  })
}

test "lost output exits with 3" with scenarios {
  with_house(flat_file, () => {
    process = start_command("house --for 1s")
    process.close_output()
    expect process.wait_for_exit(1m) == 3
  })
}

test "a damaged file is refused, or else can be simulated" (position: u16, byte: u8) {
  var source = copy flat_file.bytes
  source[Int(position) % source.size] = byte
  home = house.parse(source) catch _ { return }
  with Chip = Simulator(home) {
    _ = driver.read_period()
    tally = driver.capture(2, _ => {})
    expect tally.measured == 2 or tally.has_clipped
  }
}

fn with_tariff(source: Str, prices: Str, scene: fn()) {
  scenarios.run(main, autostart: false, files: [("house", source), ("tariff", prices)], scene)
}

fn expect_bill(source: Str, prices: Str, options: Str, stdout: Str) {
  with_tariff(source, prices, () => {
    expect run_command("house --tariff tariff {options}") == CommandResult { stdout }
  })
}

test "a bad tariff or --start exits with 2 before any output" with scenarios {
  repeated = `{"rates": [{"from": "07:00", "price": 0.3}, {"from": "23:00", "price": 0.1},`
    + `{"from": "07:00", "price": 0.2}]}`
  with_tariff(flat_file, repeated, () => {
    expect run_command("house --tariff tariff")
      == refusal(2, "in the tariff, two rates are from 07:00")
    expect run_command("house --tariff x") == refusal(2, `"x": no such file or folder`)
  })

  with_tariff(flat_file, one_rate, () => {
    for (options, message) in [
      ("--tariff house", "in the tariff"),
      ("--tariff tariff --start 24:00", "00:00 to 23:59"),
      ("--tariff tariff --start 7:00", "00:00 to 23:59"),
      ("--start 00:00", "--start needs --tariff"),
    ] {
      run = run_command("house {options}")
      expect run.exit_code == 2 and run.stdout == "" and run.stderr.contains(message)
    }
  })
}

const charger = """
  \{"heater_watts": 2000,
   "circuits": [
     \{"name": "Heat pump", "phase": "L2", "loads": [\{"watts": 1800}]},
     \{"name": "Car L1", "phase": "L1", "loads": [\{"watts": 1150}]},
     \{"name": "Car L2", "phase": "L2", "loads": [\{"watts": 1150}]},
     \{"name": "Car L3", "phase": "L3", "loads": [\{"watts": 1150}]}],
   "clamps": [
     \{"socket": "M1", "on": "L1"},
     \{"socket": "M2", "on": "L2"},
     \{"socket": "M3", "on": "L3"},
     \{"socket": "C1", "on": "Heat pump"},
     \{"socket": "C2", "on": "Car L1"},
     \{"socket": "C3", "on": "Car L2"},
     \{"socket": "C4", "on": "Car L3"}]}
  """

test "a car charger's three circuits are one row" with scenarios {
  stdout = """
    Clamp  Phase  Direction  Measures
    M1     L1     forward    (main)
    M2     L2     forward    (main)
    M3     L3     forward    (main)
    C1     L2     forward    Heat pump
    C2     L1     forward    Car L1
    C3     L2     forward    Car L2
    C4     L3     forward    Car L3
    Empty or no response: C5 C6 C7 C8 C9 C10 C11 C12 C13 C14 C15 C16 C17 C18

    Circuit                 kWh  Share
    Car (3 circuits)      3.450    66%
    Heat pump             1.800    34%
    Unassigned remainder  0.000     0%
    Main total            5.250   100%

    Cycles: 180,000 measured, 0 missing

    """
  with_house(charger, () => {
    expect run_command("house --group Car") == CommandResult { stdout }
  })
}

test "a group's cost is the sum of its circuits' rounded costs" with scenarios {
  source = """
    \{"heater_watts": 2000,
     "circuits": [
       \{"name": "Heat pump", "phase": "L2", "loads": [\{"watts": 1800}]},
       \{"name": "Car L1", "phase": "L1", "loads": [\{"watts": 1150}]},
       \{"name": "Car L2", "phase": "L2", "loads": [\{"watts": 1150}]},
       \{"name": "Car L3", "phase": "L3", "loads": [\{"watts": 1150}]},
       \{"name": "Hall lights", "phase": "L1", "loads": [\{"watts": 50}]},
       \{"name": "Porch lights", "phase": "L3", "loads": [\{"watts": 50}]}],
     "clamps": [
       \{"socket": "M1", "on": "L1"},
       \{"socket": "M2", "on": "L2"},
       \{"socket": "M3", "on": "L3"},
       \{"socket": "C1", "on": "Heat pump"},
       \{"socket": "C2", "on": "Car L1"},
       \{"socket": "C3", "on": "Car L2"},
       \{"socket": "C4", "on": "Car L3"},
       \{"socket": "C5", "on": "Hall lights"},
       \{"socket": "C6", "on": "Porch lights"}]}
    """
  stdout = """
    Clamp  Phase  Direction  Measures
    M1     L1     forward    (main)
    M2     L2     forward    (main)
    M3     L3     forward    (main)
    C1     L2     forward    Heat pump
    C2     L1     forward    Car L1
    C3     L2     forward    Car L2
    C4     L3     forward    Car L3
    C5     L1     forward    Hall lights
    C6     L3     forward    Porch lights
    Empty or no response: C7 C8 C9 C10 C11 C12 C13 C14 C15 C16 C17 C18

    Circuit                 kWh  Share
    Car (3 circuits)      3.450    64%
    Heat pump             1.800    34%
    lights (2 circuits)   0.100     2%
    Unassigned remainder  0.000     0%
    Main total            5.350   100%

    Cycles: 180,000 measured, 0 missing

    Bill               kWh  Cost
    From 00:00       5.350  1.60
    Exported         0.000  0.00
    Standing charge      -  0.05
    Total            5.350  1.65

    Circuit               Cost  Share
    Car (3 circuits)      1.02    62%
    Heat pump             0.54    33%
    lights (2 circuits)   0.04     2%
    Unassigned remainder  0.00     0%
    Standing charge       0.05     3%
    Total                 1.65      -

    """
  prices = `{"rates": [{"from": "00:00", "price": 0.3}], "standing_charge": 1.2}`
  expect_bill(source, prices, "--group lights --group Car", stdout)
}

test "a word that no circuit has exits with 2 before any output" with scenarios {
  word = each("Sauna", "Heat pump", "", "-x")
  with_house(charger, () => {
    expect run_command("house --group Car --group '{word}'")
      == refusal(2, "no circuit has the word \"{word}\" in its name")
  })
}

test "so do two groups that would add up the same circuit" with scenarios {
  with_house(charger, () => {
    expect run_command("house --group car --group Heat --group L2")
      == refusal(2, `the groups "car" and "L2" would both add up Car L2`)
  })
}

test "two groups may share a circuit that has no clamp assigned" with scenarios {
  // C3, which is on Car L2, reads too low to be assigned.
  with_house(charger.replace(`"C3"`, `"C3", "gain": 0.5`), () => {
    run = run_command("house --for 72s --group Car --group L2")
    expect run.exit_code == 0 and run.stdout.cut_text("\n\n").1 == """
      Circuit                 kWh  Share
      Car (2 circuits)      0.046    44%
      Heat pump             0.036    34%
      Car L2                    -      -  (no clamp assigned, so it's in the remainder)
      Unassigned remainder  0.023    22%
      Main total            0.105   100%

      Cycles: 3,600 measured, 0 missing

      """
  })
}

test "a word that's given again is the same group" with scenarios {
  with_house(charger, () => {
    run = run_command("house --for 10s --group Car --group CAR --group Car")
    expect run.exit_code == 0 and run == run_command("house --for 10s --group Car")
  })
}

test "a group has whole words in either case, and is labeled as it was typed" with scenarios {
  source = """
    \{"heater_watts": 2000, "supply": [\{}],
     "circuits": [
       \{"name": "Carport", "phase": "L1", "loads": [\{"watts": 100}]},
       \{"name": "CAR", "phase": "L1", "loads": [\{"watts": 1400}]},
       \{"name": "Car-wash", "phase": "L1", "loads": [\{"watts": 300}]},
       \{"name": "Second car", "phase": "L1", "loads": [\{"watts": 700}]},
       \{"name": "Bread oven", "phase": "L1", "loads": [\{"watts": 1500}]}],
     "clamps": [
       \{"socket": "M1", "on": "L1"},
       \{"socket": "C1", "on": "Carport"},
       \{"socket": "C2", "on": "CAR"},
       \{"socket": "C3", "on": "Car-wash"},
       \{"socket": "C4", "on": "Second car"},
       \{"socket": "C5", "on": "Bread oven"}]}
    """
  stdout = """
    Clamp  Phase  Direction  Measures
    M1     L1     forward    (main)
    C1     L1     forward    Carport
    C2     L1     forward    CAR
    C3     L1     forward    Car-wash
    C4     L1     forward    Second car
    C5     L1     forward    Bread oven
    Empty or no response: M2 M3 C6 C7 C8 C9 C10 C11 C12 C13 C14 C15 C16 C17 C18

    Circuit                 kWh  Share
    car (2 circuits)      2.100    53%
    Oven (1 circuit)      1.500    38%
    Car-wash              0.300     8%
    Carport               0.100     3%
    Unassigned remainder  0.000     0%
    Main total            4.000   100%

    Cycles: 180,000 measured, 0 missing

    """
  with_house(source, () => {
    expect run_command("house --group car --group Oven") == CommandResult { stdout }
  })
}

test "a circuit with no clamp keeps its own row, and isn't counted" with scenarios {
  source = """
    \{"heater_watts": 2000, "supply": [\{}],
     "circuits": [
       \{"name": "Shed lights", "phase": "L1", "loads": [\{"watts": 100}]},
       \{"name": "Shed saw", "phase": "L1", "loads": [\{"watts": 400}]},
       \{"name": "Shed heater", "phase": "L1", "loads": [\{"watts": 500}]},
       \{"name": "Office", "phase": "L1", "loads": [\{"watts": 300}]},
       \{"name": "Oven", "phase": "L1", "loads": [\{"watts": 700}]}],
     "clamps": [
       \{"socket": "M1", "on": "L1"},
       \{"socket": "C1", "on": "Shed lights"},
       \{"socket": "C3", "on": "Shed heater"},
       \{"socket": "C5", "on": "Oven"}]}
    """
  stdout = """
    Clamp  Phase  Direction  Measures
    M1     L1     forward    (main)
    C1     L1     forward    Shed lights
    C3     L1     forward    Shed heater
    C5     L1     forward    Oven
    Empty or no response: M2 M3 C2 C4 C6 C7 C8 C9 C10 C11 C12 C13 C14 C15 C16 C17 C18

    Circuit                 kWh  Share
    Oven                  0.700    35%
    Shed (2 circuits)     0.600    30%
    Shed saw                  -      -  (no clamp assigned, so it's in the remainder)
    Office                    -      -  (no clamp assigned, so it's in the remainder)
    Unassigned remainder  0.700    35%
    Main total            2.000   100%

    Cycles: 180,000 measured, 0 missing

    Bill               kWh  Cost
    From 00:00       2.000  0.60
    Exported         0.000  0.00
    Standing charge      -  0.00
    Total            2.000  0.60

    Circuit               Cost  Share
    Oven                  0.21    35%
    Shed (2 circuits)     0.18    30%
    Shed saw                 -      -
    Office                   -      -
    Unassigned remainder  0.21    35%
    Standing charge       0.00     0%
    Total                 0.60      -

    """
  prices = `{"rates": [{"from": "00:00", "price": 0.3}]}`
  expect_bill(source, prices, "--group Shed --group Office", stdout)
}

test "in a tie, a group stands where its first circuit is" with scenarios {
  source = """
    \{"heater_watts": 2000, "supply": [\{}],
     "circuits": [
       \{"name": "Den", "phase": "L1", "loads": [\{"watts": 600}]},
       \{"name": "Loft east", "phase": "L1", "loads": [\{"watts": 200}]},
       \{"name": "Hall", "phase": "L1", "loads": [\{"watts": 600}]},
       \{"name": "Loft west", "phase": "L1", "loads": [\{"watts": 400}]}],
     "clamps": [
       \{"socket": "M1", "on": "L1"},
       \{"socket": "C1", "on": "Den"},
       \{"socket": "C2", "on": "Loft east"},
       \{"socket": "C3", "on": "Hall"},
       \{"socket": "C4", "on": "Loft west"}]}
    """
  stdout = """
    Clamp  Phase  Direction  Measures
    M1     L1     forward    (main)
    C1     L1     forward    Den
    C2     L1     forward    Loft east
    C3     L1     forward    Hall
    C4     L1     forward    Loft west
    Empty or no response: M2 M3 C5 C6 C7 C8 C9 C10 C11 C12 C13 C14 C15 C16 C17 C18

    Circuit                 kWh  Share
    Den                   0.600    33%
    Loft (2 circuits)     0.600    33%
    Hall                  0.600    33%
    Unassigned remainder  0.000     0%
    Main total            1.800   100%

    Cycles: 180,000 measured, 0 missing

    Bill               kWh  Cost
    From 00:00       1.800  0.45
    Exported         0.000  0.00
    Standing charge      -  0.00
    Total            1.800  0.45

    Circuit               Cost  Share
    Den                   0.15    33%
    Loft (2 circuits)     0.15    33%
    Hall                  0.15    33%
    Unassigned remainder  0.00     0%
    Standing charge       0.00     0%
    Total                 0.45      -

    """
  prices = `{"rates": [{"from": "00:00", "price": 0.25}]}`
  expect_bill(source, prices, "--group Loft", stdout)
}

test "a group that generates more than it uses has no share of the costs" with scenarios {
  source = """
    \{"heater_watts": 2000, "supply": [\{}],
     "circuits": [
       \{"name": "Barn solar", "phase": "L1", "loads": [\{"watts": -1000}]},
       \{"name": "Barn pump", "phase": "L1", "loads": [\{"watts": 600}]},
       \{"name": "Oven", "phase": "L1", "loads": [\{"watts": 1500}]},
       \{"name": "Lights", "phase": "L1", "loads": [\{"watts": 500}]}],
     "clamps": [
       \{"socket": "M1", "on": "L1"},
       \{"socket": "C1", "on": "Barn solar"},
       \{"socket": "C2", "on": "Barn pump"},
       \{"socket": "C3", "on": "Oven"},
       \{"socket": "C4", "on": "Lights"}]}
    """
  stdout = """
    Clamp  Phase  Direction  Measures
    M1     L1     forward    (main)
    C1     L1     forward    Barn solar
    C2     L1     forward    Barn pump
    C3     L1     forward    Oven
    C4     L1     forward    Lights
    Empty or no response: M2 M3 C5 C6 C7 C8 C9 C10 C11 C12 C13 C14 C15 C16 C17 C18

    Circuit                  kWh  Share
    Oven                   1.500    75%
    Lights                 0.500    25%
    Barn (2 circuits)     -0.400      -
    Unassigned remainder   0.000     0%
    Main total             1.600    80%

    Cycles: 180,000 measured, 0 missing

    Bill               kWh  Cost
    From 00:00       1.600  0.48
    Exported         0.000  0.00
    Standing charge      -  0.00
    Total            1.600  0.48

    Circuit                Cost  Share
    Oven                   0.45    75%
    Lights                 0.15    25%
    Barn (2 circuits)     -0.12      -
    Unassigned remainder   0.00     0%
    Standing charge        0.00     0%
    Total                  0.48      -

    """
  prices = `{"rates": [{"from": "00:00", "price": 0.3}], "export_price": 0.1}`
  expect_bill(source, prices, "--group Barn", stdout)
}

test "a group and the remainder are shared out as they're printed" with scenarios {
  source = """
    \{"heater_watts": 2000, "supply": [\{}],
     "circuits": [
       \{"name": "Barn solar", "phase": "L1", "loads": [\{"watts": -3000}]},
       \{"name": "Barn pump", "phase": "L1", "loads": [\{"watts": 600}]},
       \{"name": "Oven", "phase": "L1", "loads": [\{"watts": 1500}]},
       \{"name": "Lights", "phase": "L1", "loads": [\{"watts": 100}]},
       \{"name": "Office", "phase": "L1", "loads": [\{"watts": 400}]},
       \{"name": "Spare", "phase": "L1", "loads": [\{"watts": 0}]}],
     "clamps": [
       \{"socket": "M1", "on": "L1"},
       \{"socket": "C1", "on": "Barn solar"},
       \{"socket": "C2", "on": "Barn pump"},
       \{"socket": "C3", "on": "Oven"},
       \{"socket": "C4", "on": "Lights"},
       \{"socket": "C6", "on": "Spare"}]}
    """
  stdout = """
    Clamp  Phase  Direction  Measures
    M1     L1     forward    (main)
    C1     L1     forward    Barn solar
    C2     L1     forward    Barn pump
    C3     L1     forward    Oven
    C4     L1     forward    Lights
    C6     L1     forward    Spare
    Empty or no response: M2 M3 C5 C7 C8 C9 C10 C11 C12 C13 C14 C15 C16 C17 C18

    Circuit                  kWh  Share
    Oven                   1.500    75%
    Lights                 0.100     5%
    Spare                  0.000     0%
    Barn (2 circuits)     -2.400      -
    Office                     -      -  (no clamp assigned, so it's in the remainder)
    Unassigned remainder   0.400    20%
    Main total            -0.400      -

    Cycles: 180,000 measured, 0 missing

    """
  with_house(source, () => {
    expect run_command("house --group Barn") == CommandResult { stdout }
  })
}
