// The main clamps can't give a total, so only the clamp table is printed.
import server/scenarios { CommandResult }
import ../house { Circuit, Clamp, House, Line }
import ./command { no_main_clamp, refusal, run_on }
import ./houses { flat, on_supply, one_rate, steady, three_phases, with_weak_clamp }

test "without a main clamp, it prints the clamps and no totals" with scenarios {
  run = run_on(with_weak_clamp(flat, "M2"))
  expect run.exit_code == 1 and run.stderr.contains("no main clamp was matched to L1")
  expect run.stdout.contains("saw 50% of the heater's power") and not run.stdout.contains("kWh")
}

fn split_phase(first: Str, second: Str, stdout: Str = "") -> CommandResult {
  refusal(
    1,
    "no totals, as {first} and {second} are opposites, and a split-phase supply isn't supported",
    stdout,
  )
}

test "a split-phase house is told that it isn't supported" with scenarios {
  var home = on_supply(
    [Line { volts: 120.0 }, Line { volts: 120.0, lag_degrees: 177.0 }],
    [steady("Den", 1000), steady("Porch", 1000, "L2")],
    unclamped: ["Den", "Porch"],
  )
  home.hertz = 60.0
  stdout = """
    Clamp  Phase  Direction  Measures
    M1     -      -          (unassigned: L1 doesn't fit clearly better than L2)
    M2     -      -          (unassigned: L2 doesn't fit clearly better than L1)
    Empty or no response: M3 C1 C2 C3 C4 C5 C6 C7 C8 C9 C10 C11 C12 C13 C14 C15 C16 C17 C18

    """
  expect run_on(home) == split_phase("L1", "L2", stdout)
}

// A house with a sound main clamp and a circuit on each of these phases.
fn with_supply(lines: [(Int, F64)]) -> House {
  supply = lines.map(((volts, lag_degrees)) => Line { volts: F64(volts), lag_degrees })
  rooms = List.filled_by(lines.size, at => Circuit { name: "Room {at + 1}", phase: "L{at + 1}" })
  on_supply(supply, rooms, unclamped: ["Room 1", "Room 2", "Room 3"])
}

type Volts = Int where 50 <= it <= 280
type FewDegrees = Int where -6 <= it <= 6

// A scenario test is given few inputs, so each one is tried with every arrangement of the phases.
test "on any supply, the first pair of opposites is named, and no other pair ever is" (
  phases: [(Volts, FewDegrees); 3],
) with scenarios {
  angles: List<Int> = each(
    [0, 180],
    [-90, 90],
    [0, 120],
    [0, 0],
    [0, 180, 180],
    [0, 0, 180],
    [0, 90, -180],
    [0, 90, 270],
    [0, 120, 240],
  )
  lines = List.filled_by(angles.size, at => (Int(phases[at].0), F64(angles[at] + phases[at].1)))
  pairs: List<(Int, Int)> = [(0, 1), (0, 2), (1, 2)]
  opposites = pairs.first_where(
    ((a, b)) => b < lines.size and ((lines[a].1 - lines[b].1).abs() - 180.0).abs() <= 5.0
  )

  run = run_on(with_supply(lines), "--for 1s")
  match opposites {
    some((a, b)) =>
      expect CommandResult { ..run, stdout: "" } == split_phase("L{a + 1}", "L{b + 1}")
    none => expect not run.stderr.contains("opposites")
  }
}

// M3 is on L1 with M1, and shifts the current so far that it passes for L3's.
const doubled_main = three_phases(
  [steady("Oven", 200, "L2"), steady("Pump", 1000), steady("Lights", 100, "L3")],
  clamps: [
    Clamp { socket: "M1", on: "L1" },
    Clamp { socket: "M3", on: "L1", lag_degrees: 60.0 },
    Clamp { socket: "C1", on: "Pump" },
  ],
  unclamped: ["L3", "Oven", "Lights"],
)

test "two main clamps that saw one heater leave no totals" with scenarios {
  stdout = """
    Clamp  Phase  Direction  Measures
    M1     L1     forward    (main)
    M2     L2     forward    (main)
    M3     L3     backward   (main)
    C1     L1     forward    Pump
    Empty or no response: C2 C3 C4 C5 C6 C7 C8 C9 C10 C11 C12 C13 C14 C15 C16 C17 C18

    """
  expect run_on(doubled_main)
    == refusal(1, "no totals, as M1 and M3 both saw the heater on Pump", stdout)
}

test "a missing main clamp is reported ahead of two that saw one heater" with scenarios {
  run = run_on(with_weak_clamp(doubled_main, "M2"))
  expect CommandResult { ..run, stdout: "" } == no_main_clamp("L2")
}

test "with no totals, there's no bill" with scenarios {
  home = each(doubled_main, with_weak_clamp(flat, "M2"))
  run = run_on(home, prices: one_rate)
  expect run.exit_code == 1 and run == run_on(home)
}
