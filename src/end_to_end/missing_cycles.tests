// Runs in which some cycles, or all of them, aren't measured.
import server/scenarios { CommandResult }
import ../house { Circuit, Faults, House, Load }
import ./command { refusal, run_on }
import ./houses { flat, once_a_day, one_phase, one_rate, steady }

test "the clock runs through missing cycles" with scenarios {
  home = one_phase(
    [steady("Pump", 1200), once_a_day("Welder", 60000, start_seconds: 600, on_seconds: 600)],
    unclamped: ["Welder"],
  )
  prices = `{"rates": [{"from": "00:00", "price": 0.5}, {"from": "00:30", "price": 0.1}],`
    + `"standing_charge": 2.4}`
  stdout = """
    Clamp  Phase  Direction  Measures
    M1     L1     forward    (main)
    C1     L1     forward    Pump
    Empty or no response: M2 M3 C2 C3 C4 C5 C6 C7 C8 C9 C10 C11 C12 C13 C14 C15 C16 C17 C18

    Circuit                 kWh  Share
    Pump                  1.000   100%
    Welder                    -      -  (no clamp assigned, so it's in the remainder)
    Unassigned remainder  0.000     0%
    Main total            1.000   100%

    Cycles: 150,000 measured, 30,000 missing
    The energy used in missing cycles is in none of the totals.
    Some are missing because a signal was beyond the meter's range.

    Bill               kWh  Cost
    From 00:00       0.400  0.20
    From 00:30       0.600  0.06
    Exported         0.000  0.00
    Standing charge      -  0.10
    Total            1.000  0.36

    Circuit               Cost  Share
    Pump                  0.26    72%
    Welder                   -      -
    Unassigned remainder  0.00     0%
    Standing charge       0.10    28%
    Total                 0.36      -

    These costs leave out the missing cycles: 30,000 of 180,000.

    """
  expect run_on(home, prices: prices) == CommandResult { stdout }
}

test "a run that measured nothing has no totals, with or without a tariff" with scenarios {
  home = one_phase([
    Circuit { name: "Welder", phase: "L1", loads: [Load { watts: 60000.0, start_seconds: 3 }] },
  ])
  stdout = """
    Clamp  Phase  Direction  Measures
    M1     L1     forward    (main)
    C1     L1     forward    Welder
    Empty or no response: M2 M3 C2 C3 C4 C5 C6 C7 C8 C9 C10 C11 C12 C13 C14 C15 C16 C17 C18

    """
  message = "no totals, as no cycle of 180,000 was measured: a signal was beyond the meter's range"
  expect run_on(home, prices: each(none, some(one_rate))) == refusal(1, message, stdout)
}

test "a run that's too short to have a cycle has totals of zero" with scenarios {
  run = run_on(flat, "--for 8ms", one_rate)
  expect run.exit_code == 0 and run.stdout.contains("Cycles: 0 measured, 0 missing\n\nBill")
  expect run.stdout.ends_with("Total                 0.00      -\n")
}

test "a run with no cycle has no shares, and a circuit with no clamp still has no figure"
    with scenarios {
  home = one_phase([steady("Oven", 1000), steady("Office", 1000)], unclamped: ["Office"])
  prices = `{"rates": [{"from": "00:00", "price": 0.3}], "standing_charge": 1.2}`
  stdout = """
    Clamp  Phase  Direction  Measures
    M1     L1     forward    (main)
    C1     L1     forward    Oven
    Empty or no response: M2 M3 C2 C3 C4 C5 C6 C7 C8 C9 C10 C11 C12 C13 C14 C15 C16 C17 C18

    Circuit                 kWh  Share
    Oven                  0.000      -
    Office                    -      -  (no clamp assigned, so it's in the remainder)
    Unassigned remainder  0.000      -
    Main total            0.000      -

    Cycles: 0 measured, 0 missing

    Bill               kWh  Cost
    From 00:00       0.000  0.00
    Exported         0.000  0.00
    Standing charge      -  0.00
    Total            0.000  0.00

    Circuit               Cost  Share
    Oven                  0.00      -
    Office                   -      -
    Unassigned remainder  0.00      -
    Standing charge       0.00      -
    Total                 0.00      -

    """
  expect run_on(home, "--for 8ms", prices) == CommandResult { stdout }
}

// Most cycles are lost, so these short runs lose all of theirs, some or none.
test "whatever is missing, there are either no totals or costs that say so" with scenarios {
  var outcomes = Set<Text>()
  for seed in 0..12 {
    home = House { ..flat, hertz: 50.0, seed, faults: Faults { flipped_bit: 0.6 } }
    for count in 1..=3 {
      run = run_on(home, "--for {20 * count}ms", one_rate)
      if run.stdout.contains(" measured, 0 missing\n") {
        outcomes.add("none")
        expect run.exit_code == 0 and run.stdout.ends_with(" -\n")
      } else if run.stdout.cut_text("Cycles: ").1 is some(rest) {
        outcomes.add("some")
        missing = count - (rest[..1].to_int() else panic("it's a digit"))
        note = "These costs leave out the missing cycles: {missing} of {count}."
        expect missing < count and run.exit_code == 0 and run.stdout.ends_with(" -\n\n{note}\n")
      } else {
        outcomes.add("all")
        expect run.stdout.ends_with("C17\n")
          and CommandResult { ..run, stdout: "" }
            == refusal(1, "no totals, as no cycle of {count} was measured")
      }
    }
  }

  expect outcomes.size == 3
}
