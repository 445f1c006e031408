import ./chip { Chip }
import ./house { Circuit, Clamp, House, Load }
import ./simulator { Simulator }

// The least and the most that any of 20 cycles shows, with 140 A through two clamps.
fn variances(noise_amps: F64) -> (Int, Int) {
  home = House {
    heater_watts: 2000,
    circuits: [
      Circuit { name: "Shop", phase: "L2", loads: [Load { watts: 23_000.0, lag_degrees: 45.0 }] },
    ],
    clamps: [Clamp { socket: "M1", on: "L2" }, Clamp { socket: "C18", on: "Shop", backward: true }],
    noise_amps,
  }

  var least = Int.max_value(), most = 0
  with Chip = Simulator(home) {
    _ = driver.capture(20, cycle => {
      least = min(least, variance_in(cycle))
      most = max(most, variance_in(cycle))
    })
  }

  (least, most)
}

test "one cycle gives the noise's variance to a quarter" {
  counts = each(10, 100, 1000)
  (least, most) = variances(F64(counts) / F64(chip.counts_per_amp))
  expect 3 * counts * counts <= 4 * least <= 4 * most <= 5 * counts * counts
}

test "the supply and the loads aren't taken for noise" { expect variances(0.0).1 <= 1 }
