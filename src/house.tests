const flat = `{"heater_watts": 2000, "supply": [{"volts": 120}],`
  + `"circuits": [{"name": "Hall", "phase": "L1", "loads": [{"watts": 60}]},`
  + `{"name": "Den", "phase": "L1"}],`
  + `"clamps": [{"socket": "M2", "on": "L1"}, {"socket": "C18", "on": "Hall"}]}`

fn refusal(from: Str, to: Str) -> Text {
  _ = parse(flat.replace(from, to)) catch e { return e.message }
  "accepted"
}

test "a file is read, with defaults for what it leaves out" {
  house = parse(flat)
  expect house.hertz == 50.0 and house.supply == [Line { volts: 120.0 }]
  expect house.circuits[0].loads == [Load { watts: 60.0 }]
  expect house.clamps[1] == Clamp { socket: "C18", on: "Hall" }
}

test "wiring that can't exist is refused" {
  expect refusal("Den", "Hall") == "two circuits are named Hall"
  expect refusal(`"phase": "L1"`, `"phase": "L2"`) == "the supply has no phase L2"
  expect refusal(`"on": "L1"`, `"on": "Hall"`) == "the supply has no phase Hall"
  expect refusal(`"on": "Hall"`, `"on": "L1"`) == "there's no circuit named L1"
  expect refusal("C18", "C19") == "the meter has no socket C19"
  expect refusal("C18", "M2") == "two clamps are in M2"
}

test "a misspelled name or a number that's out of range is refused" {
  expect refusal("volts", "vots")
    == `"supply[0]": line 1: vots isn't allowed here. Did you mean volts?`
  expect refusal("120", "0") == `"supply[0].volts": must be 50.0 to 1000.0`
  expect refusal("120", `"NaN"`) == `"supply[0].volts": must be 50.0 to 1000.0`
  expect refusal("2000", "0") == `"heater_watts": must be 1 to 1000000`
  expect refusal("60", `60, "on_seconds": 0`) == `"circuits[0].loads[0]": on_seconds can't be 0`
}

test "a load follows its schedule" {
  load = Load { watts: 1.0, start_seconds: 3, on_seconds: 2, off_seconds: 4 }
  expect List.filled_by(12, second => second).filter(second => load.is_on(second)) == [3, 4, 9, 10]
  expect Load { watts: 1.0 }.is_on(each(0..3))
}

// The tests in end_to_end/ write their files from a House, so they'd follow a field that was
// renamed.
test "every field is read under its own name" {
  file = `{"heater_watts": 900, "hertz": 60, "noise_amps": 2, "seed": 7,`
    + `"supply": [{"volts": 110, "lag_degrees": 5}],`
    + `"circuits": [{"name": "Den", "phase": "L1", "loads": [{"name": "fan", "watts": -40,`
    + `"lag_degrees": 30, "start_seconds": 3, "on_seconds": 4, "off_seconds": 6}]}],`
    + `"clamps": [{"socket": "C2", "on": "Den", "backward": true, "gain": 0.9, "lag_degrees": 8}],`
    + `"faults": {"overrun": 0.1, "flipped_bit": 0.2, "skipped_sample": 0.3}}`
  fan = Load {
    name: "fan",
    watts: -40.0,
    lag_degrees: 30.0,
    start_seconds: 3,
    on_seconds: 4,
    off_seconds: 6,
  }

  expect parse(file) == House {
    heater_watts: 900,
    hertz: 60.0,
    noise_amps: 2.0,
    seed: 7,
    supply: [Line { volts: 110.0, lag_degrees: 5.0 }],
    circuits: [Circuit { name: "Den", phase: "L1", loads: [fan] }],
    clamps: [Clamp { socket: "C2", on: "Den", backward: true, gain: 0.9, lag_degrees: 8.0 }],
    faults: Faults { overrun: 0.1, flipped_bit: 0.2, skipped_sample: 0.3 },
  }
}

test "a file with no supply has three phases of 230 V, 120 degrees apart" {
  supply = parse(`{"heater_watts": 2000, "circuits": [], "clamps": []}`).supply
  expect supply.map(line => (line.volts, line.lag_degrees))
    == [(230.0, 0.0), (230.0, 120.0), (230.0, 240.0)]
}
