// The command line, the files and the exit codes. The tests of what a run prints are in
// end_to_end/, by subject.
import server/scenarios { CommandResult, run_command, start_command }
import ./end_to_end/command { refusal, run_on, with_files }
import ./end_to_end/houses { flat, flat_file, one_phase, one_rate, steady }
import ./house { Faults, House, Line }

test "a whole run prints the clamps and then the totals" with scenarios {
  stdout = """
    Clamp  Phase  Direction  Measures
    M2     L1     forward    (main)
    C18    L1     backward   Shop
    Empty or no response: M1 M3 C1 C2 C3 C4 C5 C6 C7 C8 C9 C10 C11 C12 C13 C14 C15 C16 C17

    Circuit                 kWh  Share
    Shop                  0.008    80%
    Hall                      -      -  (no clamp assigned, so it's in the remainder)
    Unassigned remainder  0.002    20%
    Main total            0.010   100%

    Cycles: 600 measured, 0 missing

    """
  with_files(flat_file, one_rate, () => {
    expect run_command("house --for 10s") == CommandResult { stdout }
  })
}

test "a bad command line exits with 2" with scenarios {
  with_files(flat_file, one_rate, () => {
    expect run_command("x") == refusal(2, `"x": no such file or folder`)
    expect run_command("house --for 20000h")
      == refusal(2, "--for is more cycles than the chip can count")
    expect run_command("house --for 0s").exit_code == 2
    expect run_command("").exit_code == 2
  })
}

test "a bad house file exits with 2" with scenarios {
  with_files(flat_file.replace("C18", "C0"), one_rate, () => {
    expect run_command("house") == refusal(2, "the meter has no socket C0")
  })
}

test "a damaged house file is refused, or else can be simulated" (position: u16, byte: u8) {
  var source = copy flat_file.bytes
  source[Int(position) % source.size] = byte
  home = house.parse(source) catch _ { return }
  with Chip = Simulator(home) {
    _ = driver.read_period()
    tally = driver.capture(2, _ => {})
    expect tally.measured == 2 or tally.has_clipped
  }
}

test "a bad tariff or --start exits with 2 before any output" with scenarios {
  repeated = `{"rates": [{"from": "07:00", "price": 0.3}, {"from": "23:00", "price": 0.1},`
    + `{"from": "07:00", "price": 0.2}]}`
  with_files(flat_file, repeated, () => {
    expect run_command("house --tariff tariff")
      == refusal(2, "in the tariff, two rates are from 07:00")
    expect run_command("house --tariff x") == refusal(2, `"x": no such file or folder`)
  })

  with_files(flat_file, one_rate, () => {
    for (options, message) in [
      ("--tariff house", "in the tariff"),
      ("--tariff tariff --start 24:00", "00:00 to 23:59"),
      ("--tariff tariff --start 7:00", "00:00 to 23:59"),
      ("--start 00:00", "--start needs --tariff"),
    ] {
      run = run_command("house {options}")
      expect run.exit_code == 2 and run.stdout == "" and run.stderr.contains(message)
    }
  })
}

test "if setup gives up, it exits with 1 and says why" with scenarios {
  usual = each(flat, one_phase([steady("Oven", 1000)]))
  (home, cause) = each(
    (House { ..usual, supply: [Line { volts: 400.0 }] }, "a signal is beyond the meter's range"),
    (
      House { ..usual, hertz: 50.0, faults: Faults { overrun: 1.0 } },
      "too many samples are being lost",
    ),
    (
      House { ..usual, heater_watts: 50, noise_amps: 2.0 },
      "there's too much noise. A stronger heater may help",
    ),
  )

  expect run_on(home) == refusal(1, "can't set up the clamps: {cause}")
}

test "lost output exits with 3" with scenarios {
  with_files(flat_file, one_rate, () => {
    process = start_command("house --for 1s")
    process.close_output()
    expect process.wait_for_exit(1m) == 3
  })
}
