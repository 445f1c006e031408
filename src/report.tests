import ./accuracy { Grade }
import ./fit { Match }
import ./roles { Role }
import ./tariff

const none_missing = Tally { measured: 1, missing: 0 }

test "every role that a socket can have" {
  all_roles: List<Role> = [
    :assigned(:main(:l2), Match { phase: :l2, is_backward: true }, Grade { reading: 100 }),
    :unassigned(:inconsistent),
    :unassigned(:no_response),
    :assigned(:circuit(1), Match { phase: :l3, is_backward: false }, Grade { reading: 100 }),
    :unassigned(:same_wire_as(6)),
    :unassigned(:unclear(:l1, :l3)),
    :unassigned(:wrong_size(60)),
    :unassigned(:several_circuits),
    :unassigned(:unsteady),
    :unassigned(:no_response),
    :unassigned(:shifts_too_much),
    :unassigned(:other_phase(:l3, 1, :l2)),
  ]

  findings = List.filled_by(all_roles.size, at => Finding { socket: 3 + at, role: all_roles[at] })
  expect clamps(findings, ["Den", "Shop"]) == """
    Clamp  Phase  Direction  Measures
    M1     L2     backward   (main)
    M2     -      -          (unassigned: its phase or direction differed between circuits)
    C1     L3     forward    Shop
    C2     -      -          (unassigned: on the same wire as C1)
    C3     -      -          (unassigned: L1 doesn't fit clearly better than L3)
    C4     -      -          (unassigned: saw 60% of the heater's power)
    C5     -      -          (unassigned: responded on more than one circuit)
    C6     -      -          (unassigned: its response varied too much)
    C8     -      -          (unassigned: shifts the current too much)
    C9     -      -          (unassigned: fits L3, but the main clamps put Shop on L2)
    Empty or no response: M3 C7

    """
}

test "with no socket empty, a warning comes straight after the table" {
  grade = Grade { reading: 76, has_reading_warning: true }
  role = Role.assigned(:main(:l1), Match { phase: :l1, is_backward: false }, grade)
  expect clamps([Finding { socket: 3, role }], []) == """
    Clamp  Phase  Direction  Measures
    M1     L1     forward    (main)
    Check M1: it saw 76% of the heater's power, so its energy may be out by as much.

    """
}

test "the largest circuit comes first, and one that generates is negative" {
  tally = Tally { measured: 1500, missing: 2, has_clipped: true }
  expect energy(Totals([2000], [-40, none, 1500]), tally, ["Solar", "Den", "Shop"]) == """
    Circuit                  kWh  Share
    Shop                   1.500    74%
    Solar                 -0.040      -
    Den                        -      -  (no clamp assigned, so it's in the remainder)
    Unassigned remainder   0.540    26%
    Main total             2.000    98%

    Cycles: 1,500 measured, 2 missing
    The energy used in missing cycles is in none of the totals.
    Some are missing because a signal was beyond the meter's range.

    """
}

test "the printed figures add up to the printed main total" (
  mains: [i32; 3],
  circuits: List<i32?>,
) {
  used = Totals(mains.map(each => Int(each)), circuits.map(each => each.map(n => Int(n))))
  text = energy(used, none_missing, circuits.map(_ => "Room"))
  figures =
    text.words().filter(word => word.has('.')).filter_map(word => word.replace(".", "").to_int())
  expect figures.size == circuits.count(each => each is not none) + 2
  expect figures[..figures.size - 1].sum() == figures.last()
  expect figures.last() == mains.sum(each => Int(each))
}

test "each figure is printed once, beside its own circuit's name" (circuits: List<i32?>) {
  names: List<Text> = List.filled_by(circuits.size, index => "Room{index}")
  used = Totals([0], circuits.map(each => each.map(n => Int(n))))
  text = energy(used, none_missing, names)
  for index, circuit in circuits {
    rows = text.lines().filter(line => line.starts_with("{names[index]} "))
    expect rows.size == 1
    figure = rows[0].words().get(1) else ""
    match circuit {
      some(watt_hours) => expect figure.to_float() == F64(watt_hours) / 1000.0
      none => expect figure == "-"
    }
  }
}

test "there are no shares unless some row's energy is above zero" {
  used = each(Totals([0], [0]), Totals([-5], [0]), Totals([-5], [-5]))
  expect not energy(used, none_missing, ["Den"]).has('%')
}

// A watt-hour costs a cent, bought or sold.
const ten = tariff.parse(`{"rates": [{"from": "07:00", "price": 10}], "export_price": 10}`)

fn costs_of(main: Int, circuits: [Int?]) -> Text {
  names: List<Text> = List.filled_by(circuits.size, index => "Room{index}")
  used = Totals([main], circuits)
  costs(Bill([used, used], ten, 1h), none_missing, names)
}

test "the dearest circuit comes first, ties keep their order, and half a percent goes up" {
  expect costs_of(150, [none, 1, -50, 198, none, 0, 1]) == """
    Bill               kWh  Cost
    From 07:00       0.150  1.50
    Exported         0.000  0.00
    Standing charge      -  0.00
    Total            0.150  1.50

    Circuit                Cost  Share
    Room3                  1.98    99%
    Room1                  0.01     1%
    Room6                  0.01     1%
    Room5                  0.00     0%
    Room2                 -0.50      -
    Room0                     -      -
    Room4                     -      -
    Unassigned remainder   0.00     0%
    Standing charge        0.00     0%
    Total                  1.50      -

    """
}

test "there are no shares unless some cost is above zero" {
  expect costs_of(-7, [-5, 0]).cut_text("\n\n").1 == """
    Circuit                Cost  Share
    Room1                  0.00      -
    Room0                 -0.05      -
    Unassigned remainder  -0.02      -
    Standing charge        0.00      -
    Total                 -0.07      -

    """
}

// A table's figures in one column, counted from the right, without their points.
fn figures_in(table: Str, column: Int) -> List<Int> {
  table.lines().filter_map(line => line.words().list().reversed()[column].replace(".", "").to_int())
}

fn adds_up(figures: [Int]) -> Bool { figures[..figures.size - 1].sum() == figures.last() }

test "the printed costs add up to the total in both tables, and the kWh to the main total" (
  mains: [i32; 3],
  circuits: List<[i32; 3]?>,
  amounts: [tariff.Amount; 4],
  seconds: u32,
) {
  [day, night, export, standing] = amounts
  prices = tariff.parse("""
    \{"rates": [\{"from": "07:00", "price": {day.value}}, \{"from": "23:00", "price": {night.value}}],
     "export_price": {export.value}, "standing_charge": {standing.value}}
    """)
  running =
    List.filled_by(3, row => Totals([mains[row]], circuits.map(each => each.map(n => Int(n[row])))))
  text = costs(Bill(running, prices, 1s * Int(seconds)), none_missing, circuits.map(_ => "Room"))
  (by_rate, some(by_circuit)) = text.cut_text("\n\n") else panic("there are two tables")
  (energies, by_row, by_name) =
    (figures_in(by_rate, 1), figures_in(by_rate, 0), figures_in(by_circuit, 1))
  expect adds_up(energies) and energies.size == 4 and energies.last() == Int(mains[2])
  expect adds_up(by_row) and by_row.size == 5
  expect adds_up(by_name) and by_name.size == circuits.count(each => each is not none) + 3
  expect by_name.last() == by_row.last()
}

test "a group is ranked and shared out as one row, and its column grows to fit" {
  names: List<Text> = ["Outbuilding saw", "Den", "Outbuilding solar", "Hall", "Outbuilding pump"]
  used = Totals([200], [none, 50, -100, 50, 150])
  words: List<Text> = ["outbuilding"]
  expect energy(used, none_missing, names, words) == """
    Circuit                     kWh  Share
    Den                       0.050    25%
    outbuilding (2 circuits)  0.050    25%
    Hall                      0.050    25%
    Outbuilding saw               -      -  (no clamp assigned, so it's in the remainder)
    Unassigned remainder      0.050    25%
    Main total                0.200   100%

    Cycles: 1 measured, 0 missing

    """
  expect costs_by_circuit(Bill([used, used], ten, 1h), names, words) == """
    Circuit                   Cost  Share
    Den                       0.50    25%
    outbuilding (2 circuits)  0.50    25%
    Hall                      0.50    25%
    Outbuilding saw              -      -
    Unassigned remainder      0.50    25%
    Standing charge           0.00     0%
    Total                     2.00      -

    """
}

type Kind = car | shed | oven

test "a group's row is that of one circuit with the sum of its circuits' figures" (
  main: i16,
  circuits: List<(Kind, i8?)>,
  grouped: List<Kind>,
) {
  names: List<Text> = List.filled_by(circuits.size, at => "{circuits[at].0.name} {at}")
  words: List<Text> = grouped.map(kind => kind.name.upper_ascii())

  // The same house, with each group's circuits wired as one, and named as its row should be.
  var joined = List<(Text, Int?)>()
  for at, (kind, figure) in circuits {
    if figure is none or not grouped.has(kind) {
      joined.push((names[at], figure.map(n => Int(n))))
    } else if not circuits[..at].any(other => other.0 == kind and other.1 is not none) {
      figures = circuits.filter(other => other.0 == kind).filter_map(other => other.1)
      noun = if figures.size == 1 { "circuit" } else { "circuits" }
      joined.push(("{kind.name.upper_ascii()} ({figures.size} {noun})", figures.sum(n => Int(n))))
    }
  }

  used = Totals([main], circuits.map(each => each.1.map(n => Int(n))))
  (as_one, labels) = (Totals([main], joined.map(each => each.1)), joined.map(each => each.0))
  expect energy(used, none_missing, names, words) == energy(as_one, none_missing, labels)
  expect costs(Bill([used, used], ten, 1h), none_missing, names, words)
    == costs(Bill([as_one, as_one], ten, 1h), none_missing, labels)
}

// Checks the shares of a table whose last row is its total, against the figures as they're printed.
fn expect_fair_shares(table: Str, total_has_one: Bool) {
  rows = table.lines()[1..].map(line => {
    words = line.cut_text("  (no clamp").0.words().list().reversed()
    (words[1].replace(".", "").to_int(), "{words[0]}")
  })

  whole = rows[..rows.size - 1].sum(((figure, _)) => max(figure else 0, 0))
  for at, (figure, shown) in rows {
    if figure is some(part) and part >= 0 and whole > 0 and (total_has_one or at + 1 < rows.size) {
      percent = (200 * part + whole) / (2 * whole)
      expect shown == "{percent}%" and 0 <= percent <= 100
    } else {
      expect shown == "-"
    }
  }
}

test "in both tables, a share is of the rows above zero, and from 0% to 100%" (
  main: i16,
  circuits: List<(Kind, i16?)>,
  grouped: List<Kind>,
) {
  names: List<Text> = List.filled_by(circuits.size, at => "{circuits[at].0.name} {at}")
  words: List<Text> = grouped.map(kind => "{kind.name}")
  used = Totals([main], circuits.map(each => each.1.map(n => Int(n))))
  text = energy(used, none_missing, names, words)
  expect_fair_shares(text.cut_text("\n\n").0, true)
  expect_fair_shares(costs_by_circuit(Bill([used, used], ten, 1h), names, words), false)
}
