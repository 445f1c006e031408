import ./accuracy { Grade }
import ./fit { Match }

fn schedule_from(start: Str) -> Schedule {
  source = `{"rates": [{"from": "07:00", "price": 3}, {"from": "23:30", "price": 1}]}`
  Schedule { tariff: tariff.parse(source), start: TimeOfDay.read(start) else panic("it's a time") }
}

const day = 0
const night = 1
const exported = 2

test "a cycle belongs to the rate that's in force when it begins" {
  (start, number, period, row) = each(
    ("07:00", 0, 20_000_000, day),
    ("00:00", 0, 20_000_000, night),
    ("06:59", 2999, 20_000_000, night),
    ("06:59", 3000, 20_000_000, day),
    ("23:29", 3599, 16_666_667, day),
    ("23:29", 3600, 16_666_667, night),
    ("06:59", 2608, 23_000_000, night),  // This one ends after 07:00.
    ("06:59", 2609, 23_000_000, day),
    ("23:00", 8 * 180_000 - 1, 20_000_000, night),
    ("23:00", 8 * 180_000, 20_000_000, day),
    ("23:00", (900 * 24 + 8) * 180_000 - 1, 20_000_000, night),
    ("23:00", (900 * 24 + 8) * 180_000, 20_000_000, day),
    ("23:59", 0xffff_ffff, 25_000_000, day),  // It's 18:08, over three years later.
  )

  second = Second { number: second_of(u32(number), period) }
  expect schedule_from(start).row_for(second, []) == row
}

test "a second is exported if the main clamps add up to less than zero, whichever way round they are" {
  (inward, row) = each(([5, -3, -1], day), ([5, -3, -2], day), ([5, -3, -3], exported))
  turned = [each(false, true), each(false, true), each(false, true)]

  // A circuit's clamp has no say.
  var powers = [each(-100, 100); channel_count]
  var findings: List<Finding> = [
    Finding {
      socket: 6,
      role: :assigned(
        :circuit(0),
        Match { phase: :l1, is_backward: false },
        Grade { reading: 100 },
      ),
    },
  ]
  for at, phase in chip.Phase.all {
    found = Match { phase, is_backward: turned[at] }
    findings.push(Finding {
      socket: 3 + at,
      role: :assigned(:main(phase), found, Grade { reading: 100 }),
    })

    powers[3 + at] = if turned[at] { -inward[at] } else { inward[at] }
  }

  expect schedule_from("12:00").row_for(Second { number: 0, powers }, findings) == row
}
