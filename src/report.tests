import ./fit { Match }
import ./roles { Role }

test "every role that a socket can have" {
  all_roles: List<Role> = [
    :assigned(:main(:l2), Match { phase: :l2, is_backward: true }, 100),
    :unassigned(:inconsistent),
    :unassigned(:no_response),
    :assigned(:circuit(1), Match { phase: :l3, is_backward: false }, 100),
    :unassigned(:same_wire_as(6)),
    :unassigned(:unclear(:l1, :l3)),
    :unassigned(:wrong_size(60)),
    :unassigned(:several_circuits),
    :unassigned(:unsteady),
    :unassigned(:no_response),
    :unassigned(:shifted),
    :unassigned(:other_phase(:l3, 1, :l2)),
  ]

  findings = List.filled_by(all_roles.size, at => Finding { socket: 3 + at, role: all_roles[at] })
  expect clamps(findings, ["Den", "Shop"]) == """
    Clamp  Phase  Direction  Measures
    M1     L2     backward   (main)
    M2     -      -          (unassigned: its phase or direction differed between circuits)
    C1     L3     forward    Shop
    C2     -      -          (unassigned: on the same wire as C1)
    C3     -      -          (unassigned: L1 doesn't fit clearly better than L3)
    C4     -      -          (unassigned: saw 60% of the heater's power)
    C5     -      -          (unassigned: responded on more than one circuit)
    C6     -      -          (unassigned: its response varied too much)
    C8     -      -          (unassigned: shifts the current too much)
    C9     -      -          (unassigned: fits L3, but the main clamps put Shop on L2)
    Empty or no response: M3 C7

    """
}

test "with no socket empty, a warning comes straight after the table" {
  role = Role.assigned(:main(:l1), Match { phase: :l1, is_backward: false }, 76)
  expect clamps([Finding { socket: 3, role }], []) == """
    Clamp  Phase  Direction  Measures
    M1     L1     forward    (main)
    Check M1: it saw 76% of the heater's power, so its energy may be out by as much.

    """
}

test "the largest circuit comes first, and one that generates is negative" {
  tally = Tally { measured: 1500, missing: 2, has_clipped: true }
  expect energy(Totals([2000], [-40, none, 1500]), tally, ["Solar", "Den", "Shop"]) == """
    Circuit                  kWh  Share
    Shop                   1.500    75%
    Solar                 -0.040    -2%
    Den                        -      -  (no clamp assigned, so it's in the remainder)
    Unassigned remainder   0.540    27%
    Main total             2.000   100%

    Cycles: 1,500 measured, 2 missing
    The energy used in missing cycles is in none of the totals.
    Some are missing because a signal was beyond the meter's range.

    """
}

test "the printed figures add up to the printed main total" (
  mains: [i32; 3],
  circuits: List<i32?>,
) {
  used = Totals(mains.map(each => Int(each)), circuits.map(each => each.map(n => Int(n))))
  text = energy(used, Tally { measured: 1, missing: 0 }, circuits.map(_ => "Room"))
  figures =
    text.words().filter(word => word.has('.')).filter_map(word => word.replace(".", "").to_int())
  expect figures.size == circuits.count(each => each is not none) + 2
  expect figures[..figures.size - 1].sum() == figures.last()
  expect figures.last() == mains.sum(each => Int(each))
}

test "each figure is printed once, beside its own circuit's name" (circuits: List<i32?>) {
  names: List<Text> = List.filled_by(circuits.size, index => "Room{index}")
  used = Totals([0], circuits.map(each => each.map(n => Int(n))))
  text = energy(used, Tally { measured: 1, missing: 0 }, names)
  for index, circuit in circuits {
    rows = text.lines().filter(line => line.starts_with("{names[index]} "))
    expect rows.size == 1
    figure = rows[0].words().get(1) else ""
    match circuit {
      some(watt_hours) => expect figure.to_float() == F64(watt_hours) / 1000.0
      none => expect figure == "-"
    }
  }
}

test "there are no shares of a total that's zero or negative" {
  expect share(5, each(0, -5)) == "-"
}
