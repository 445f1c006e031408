// The tables that the family reads.
must only panic explicitly

import unicode
import ./accuracy { Reading }
import ./bill { Bill }
import ./chip { Socket }
import ./circuit_names { name_of }
import ./driver { Tally }
import ./groups
import ./roles { Finding, Reason }
import ./totals { Totals }

pub fn clamps(findings: [Finding], names: [Text]) -> Text {
  claim warns_of_every_shift(result, findings)

  var rows: List<List<Text>> = [["Clamp", "Phase", "Direction", "Measures"]]
  var silent = List<Text>()
  for finding in findings {
    label = chip.socket_label(finding.socket)
    match finding.role {
      :assigned(wire, found, _) => {
        direction = if found.is_backward { "backward" } else { "forward" }
        name: Text = match wire {
          :main(_) => "(main)"
          :circuit(index) => name_of(index, names)
        }

        rows.push([label, found.phase.label, direction, name])
      }
      :unassigned(:no_response) => silent.push(label)
      :unassigned(reason) => rows.push([label, "-", "-", "(unassigned: {explain(reason, names)})"])
    }
  }

  var text = unicode.format_table(rows, [])
  if not silent.is_empty() { text.add("Empty or no response: {silent.join(" ")}\n") }
  text + warnings(findings)
}

fn warnings(findings: [Finding]) -> Text {
  claim warns_of_every_shift(result, findings)

  var text = ""
  for finding in findings {
    :assigned(_, _, grade) = finding.role else continue
    if grade.has_reading_warning { text.add(reading_warning(finding.socket, grade.reading)) }
    if grade.has_shift_warning { text.add(shift_warning(finding.socket)) }
  }

  text
}

fn reading_warning(socket: Socket, reading: Reading) -> Text {
  "Check {chip.socket_label(socket)}: it saw {reading}% of the heater's power, "
    + "so its energy may be out by as much.\n"
}

fn shift_warning(socket: Socket) -> Text {
  "Check {chip.socket_label(socket)}: it shifts the current, so it may misread a motor. "
    + "See that it's fully shut.\n"
}

spec fn warns_of_every_shift(text: Str, findings: [Finding]) -> Bool {
  every finding in findings {
    if finding.role is :assigned(_, _, grade) and grade.has_shift_warning {
      text.contains(shift_warning(finding.socket))
    }
  }
}

fn explain(reason: Reason, names: [Text]) -> Text {
  match reason {
    :no_response => "no response"
    :unclear(best, runner_up) => "{best.label} doesn't fit clearly better than {runner_up.label}"
    :wrong_size(percent) => "saw {percent}% of the heater's power"
    :unsteady => "its response varied too much"
    :several_circuits => "responded on more than one circuit"
    :inconsistent => "its phase or direction differed between circuits"
    :shifts_too_much => "shifts the current too much"
    :other_phase(fitted, circuit, by_mains) =>
      "fits {fitted.label}, but the main clamps put {name_of(circuit, names)} on {by_mains.label}"
    :same_wire_as(socket) => "on the same wire as {chip.socket_label(socket)}"
  }
}

// The two tables by circuit differ only in these ways.
table Measure | heading: Str | decimals: Decimals | total_label: Str | total_has_share: Bool
    | no_clamp_note: Str? {
  energy | "kWh"  | 3 | "Main total" | true  | "(no clamp assigned, so it's in the remainder)"
  money  | "Cost" | 2 | "Total"      | false | none
}

type Decimals = Int where 2 <= it <= 3

// A figure is in watt-hours or cents, and is shown in kilowatt-hours or whole units of money.
fn Measure.show(self, figure: i128) -> Text {
  one = 10.pow(@decimals)
  sign = if figure < 0 { "-" } else { "" }
  "{sign}{(figure / one).abs()}.{Int(figure % one).abs().zero_pad(@decimals)}"
}

// Each of `words` names a group, which has one row.
pub fn energy(used: Totals, tally: Tally, names: [Text], words: [Text] = []) -> Text {
  parts = parts_of(used.circuits, used.remainder, names, words)
  "{table_of_shares(:energy, parts, used.main)}\n{coverage(tally)}"
}

fn table_of_shares(measure: Measure, parts: [Part], total: i128) -> Text {
  proved require parts.sum(part => part.figure else 0) == total

  whole = sum_above_zero(parts)
  var rows: List<List<Text>> = [["Circuit", measure.heading, "Share"]]
  for part in parts {
    rows.push(match (part.figure, measure.no_clamp_note) {
      (some(figure), _) => [part.name, measure.show(figure), share(figure, whole)]
      (none, some(note)) => [part.name, "-", "-", note]
      (none, none) => [part.name, "-", "-"]
    })
  }

  total_share: Text = if measure.total_has_share { share(total, whole) } else { "-" }
  rows.push([measure.total_label, measure.show(total), total_share])
  unicode.format_table(rows, [:left, :right, :right])
}

// A row above a table's total, in watt-hours or cents. A circuit with no clamp has no figure.
data Part { name: Text, figure: i128? }

// The largest come first, then those with no clamp, and last the remainder.
fn parts_of(circuits: [Int?], remainder: i128, names: [Text], words: [Text]) -> List<Part> {
  claim result.sum(part => part.figure else 0) == circuits.sum(figure => figure else 0) + remainder

  rows = groups.rows_for(circuits, names, words)
  var parts = rows.map(row => Part { name: row.label(names), figure: row.figure })
  parts.sort_with(
    (a, b) => (a.figure is not none, a.figure else 0) > (b.figure is not none, b.figure else 0)
  )
  parts.push(Part { name: "Unassigned remainder", figure: remainder })
  parts
}

// What a table shares out. Neither a part nor the parts' total is more than this.
fn sum_above_zero(parts: [Part]) -> i128 {
  claim result == parts.sum(part => max(part.figure else 0, 0))
  claim every part in parts { (part.figure else 0) <= result }
  claim parts.sum(part => part.figure else 0) <= result

  var sum = i128(0)
  for part in parts {
    sum = sum.checked_add(max(part.figure else 0, 0)) else panic("figures are far below 2^120")
  }

  sum
}

type Percent = i128 where 0 <= it <= 100

fn share(part: i128, whole: i128) -> Text {
  proved require part <= whole

  if part < 0 or whole <= 0 { return "-" }
  percent: Percent = part.mul_div(100, whole, :half_up) else panic("figures are far below 2^120")
  "{percent}%"
}

fn coverage(tally: Tally) -> Text {
  var text =
    "Cycles: {tally.measured.with_commas()} measured, {tally.missing.with_commas()} missing\n"
  if tally.missing > 0 {
    text.add("The energy used in missing cycles is in none of the totals.\n")
  }

  if tally.has_clipped {
    text.add("Some are missing because a signal was beyond the meter's range.\n")
  }

  text
}

pub fn costs(owed: Bill, tally: Tally, names: [Text], words: [Text] = []) -> Text {
  var text = "{costs_by_rate(owed)}\n{costs_by_circuit(owed, names, words)}"
  if tally.missing > 0 {
    cycles = tally.measured.checked_add(tally.missing) else panic("a capture has under 2^32 cycles")
    text.add("\nThese costs leave out the missing cycles: ")
    text.add("{tally.missing.with_commas()} of {cycles.with_commas()}.\n")
  }

  text
}

fn costs_by_rate(owed: Bill) -> Text {
  var rows: List<List<Text>> = [["Bill", "kWh", "Cost"]]
  for row in owed.rows {
    label: Text = match row.kind {
      :rate(rate) => "From {rate.from}"
      :exports => "Exported"
    }

    rows.push([label, Measure.energy.show(row.watt_hours), Measure.money.show(row.cents)])
  }

  rows.push(["Standing charge", "-", Measure.money.show(owed.standing_charge)])
  rows.push(["Total", Measure.energy.show(owed.watt_hours), Measure.money.show(owed.total)])
  unicode.format_table(rows, [:left, :right, :right])
}

fn costs_by_circuit(owed: Bill, names: [Text], words: [Text]) -> Text {
  var parts = parts_of(owed.circuits, owed.remainder, names, words)
  parts.push(Part { name: "Standing charge", figure: owed.standing_charge })
  table_of_shares(:money, parts, owed.total)
}
