// These tests run the real main on a simulated machine.
import server/scenarios { CommandResult, run_command, start_command }
import ./end_to_end/houses { flat_file, one_rate }

fn with_house(source: Str, scene: fn()) {
  scenarios.run(main, autostart: false, files: [("house", source)], scene)
}

fn refusal(exit_code: u8, message: Str) -> CommandResult {
  CommandResult { exit_code, stderr: "clampmeter: {message}\n" }
}

test "a whole run" with scenarios {
  stdout = """
    Clamp  Phase  Direction  Measures
    M2     L1     forward    (main)
    C18    L1     backward   Shop
    Empty or no response: M1 M3 C1 C2 C3 C4 C5 C6 C7 C8 C9 C10 C11 C12 C13 C14 C15 C16 C17

    Circuit                 kWh  Share
    Shop                  0.008    80%
    Hall                      -      -  (no clamp assigned, so it's in the remainder)
    Unassigned remainder  0.002    20%
    Main total            0.010   100%

    Cycles: 600 measured, 0 missing

    """
  with_house(flat_file, () => {
    expect run_command("house --for 10s") == CommandResult { stdout }
  })
}

test "a bad command line exits with 2" with scenarios {
  with_house(flat_file, () => {
    expect run_command("x") == refusal(2, `"x": no such file or folder`)
    expect run_command("house --for 20000h")
      == refusal(2, "--for is more cycles than the chip can count")
    expect run_command("house --for 0s").exit_code == 2
    expect run_command("").exit_code == 2
  })
}

test "so does a bad file" with scenarios {
  with_house(flat_file.replace("C18", "C0"), () => {
    expect run_command("house") == refusal(2, "the meter has no socket C0")
  })
}

test "it says why it couldn't set up" with scenarios {
  (from, to, cause) = each(
    ("120", "400", "a signal is beyond the meter's range"),
    (`"hertz": 60`, `"faults": {"overrun": 1}`, "too many samples are being lost"),
    (`1500`, `50, "noise_amps": 2`, "there's too much noise. A stronger heater may help"),
  )

  with_house(flat_file.replace(from, to), () => {
    expect run_command("house") == refusal(1, "can't set up the clamps: {cause}")
  })
}

test "lost output exits with 3" with scenarios {
  with_house(flat_file, () => {
    process = start_command("house --for 1s")
    process.close_output()
    expect process.wait_for_exit(1m) == 3
  })
}

test "a damaged file is refused, or else can be simulated" (position: u16, byte: u8) {
  var source = copy flat_file.bytes
  source[Int(position) % source.size] = byte
  home = house.parse(source) catch _ { return }
  with Chip = Simulator(home) {
    _ = driver.read_period()
    tally = driver.capture(2, _ => {})
    expect tally.measured == 2 or tally.has_clipped
  }
}

fn with_tariff(source: Str, prices: Str, scene: fn()) {
  scenarios.run(main, autostart: false, files: [("house", source), ("tariff", prices)], scene)
}

test "a bad tariff or --start exits with 2 before any output" with scenarios {
  repeated = `{"rates": [{"from": "07:00", "price": 0.3}, {"from": "23:00", "price": 0.1},`
    + `{"from": "07:00", "price": 0.2}]}`
  with_tariff(flat_file, repeated, () => {
    expect run_command("house --tariff tariff")
      == refusal(2, "in the tariff, two rates are from 07:00")
    expect run_command("house --tariff x") == refusal(2, `"x": no such file or folder`)
  })

  with_tariff(flat_file, one_rate, () => {
    for (options, message) in [
      ("--tariff house", "in the tariff"),
      ("--tariff tariff --start 24:00", "00:00 to 23:59"),
      ("--tariff tariff --start 7:00", "00:00 to 23:59"),
      ("--start 00:00", "--start needs --tariff"),
    ] {
      run = run_command("house {options}")
      expect run.exit_code == 2 and run.stdout == "" and run.stderr.contains(message)
    }
  })
}
