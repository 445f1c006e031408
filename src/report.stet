// The tables that the family reads.
must only panic explicitly

import unicode
import ./accuracy { Reading }
import ./bill { Bill }
import ./chip { Socket }
import ./driver { Tally }
import ./groups
import ./roles { Finding, Reason }
import ./tariff { Rate }
import ./totals { Totals }

pub fn clamps(findings: [Finding], names: [Text]) -> Text {
  claim warns_of_every_shift(result, findings)

  var rows: List<List<Text>> = [["Clamp", "Phase", "Direction", "Measures"]]
  var silent = List<Text>()
  for finding in findings {
    label = chip.socket_label(finding.socket)
    match finding.role {
      :assigned(wire, found, _) => {
        direction = if found.is_backward { "backward" } else { "forward" }
        name: Text = match wire {
          :main(_) => "(main)"
          :circuit(index) => name_of(index, names)
        }

        rows.push([label, found.phase.label, direction, name])
      }
      :unassigned(:no_response) => silent.push(label)
      :unassigned(reason) => rows.push([label, "-", "-", "(unassigned: {explain(reason, names)})"])
    }
  }

  var text = unicode.format_table(rows, [])
  if not silent.is_empty() { text.add("Empty or no response: {silent.join(" ")}\n") }
  text + warnings(findings)
}

fn warnings(findings: [Finding]) -> Text {
  claim warns_of_every_shift(result, findings)

  var text = ""
  for at, finding in findings {
    invariant warns_of_every_shift(text, findings[..at])

    :assigned(_, _, grade) = finding.role else continue
    if accuracy.needs_checking(grade.reading) {
      text.add(reading_warning(finding.socket, grade.reading))
    }

    if grade.is_shifted { text.add(shift_warning(finding.socket)) }
  }

  text
}

fn reading_warning(socket: Socket, reading: Reading) -> Text {
  "Check {chip.socket_label(socket)}: it saw {reading}% of the heater's power, "
    + "so its energy may be out by as much.\n"
}

fn shift_warning(socket: Socket) -> Text {
  "Check {chip.socket_label(socket)}: it shifts the current, so it may misread a motor. "
    + "See that it's fully shut.\n"
}

spec fn warns_of_every_shift(text: Str, findings: [Finding]) -> Bool {
  every finding in findings {
    if finding.role is :assigned(_, _, grade) and grade.is_shifted {
      text.contains(shift_warning(finding.socket))
    }
  }
}

fn name_of(circuit: Size, names: [Text]) -> Text {
  names.get(circuit) else panic("the heater only visits named circuits")
}

fn explain(reason: Reason, names: [Text]) -> Text {
  match reason {
    :no_response => "no response"
    :unclear(best, runner_up) => "{best.label} doesn't fit clearly better than {runner_up.label}"
    :wrong_size(percent) => "saw {percent}% of the heater's power"
    :unsteady => "its response varied too much"
    :several_circuits => "responded on more than one circuit"
    :inconsistent => "its phase or direction differed between circuits"
    :shifted => "shifts the current too much"
    :other_phase(fitted, circuit, by_mains) =>
      "fits {fitted.label}, but the main clamps put {name_of(circuit, names)} on {by_mains.label}"
    :same_wire_as(socket) => "on the same wire as {chip.socket_label(socket)}"
  }
}

// The circuits that used most come first. Each of `words` names a group, which has one row.
pub fn energy(used: Totals, tally: Tally, names: [Text], words: [Text] = []) -> Text {
  var metered = List<(Text, i128)>(), unmetered = List<List<Text>>()
  for row in groups.rows_for(used.circuits, names, words) {
    name = row.label(names)
    match row.figure {
      some(watt_hours) => metered.push((name, watt_hours))
      none => unmetered.push([name, "-", "-", "(no clamp assigned, so it's in the remainder)"])
    }
  }

  metered.sort_with((a, b) => a.1 > b.1)
  var rows: List<List<Text>> = [["Circuit", "kWh", "Share"]]
  for (name, watt_hours) in metered { rows.push(energy_row(name, watt_hours, used.main)) }
  rows.append(unmetered)
  rows.push(energy_row("Unassigned remainder", used.remainder, used.main))
  rows.push(energy_row("Main total", used.main, used.main))
  "{unicode.format_table(rows, [:left, :right, :right])}\n{coverage(tally)}"
}

fn energy_row(name: Str, watt_hours: i128, main: i128) -> List<Text> {
  [name, kilowatt_hours(watt_hours), share(watt_hours, main)]
}

fn kilowatt_hours(watt_hours: i128) -> Text {
  sign = if watt_hours < 0 { "-" } else { "" }
  "{sign}{(watt_hours / 1000).abs()}.{Int(watt_hours % 1000).abs().zero_pad(3)}"
}

type Percent = i128 where 0 <= it <= 100

// A house that exported as much as it used has no bill to share out.
fn share(part: i128, main: i128) -> Text {
  if main <= 0 { return "-" }
  percent: Percent = part.mul_div(100, main, :half_up) else panic("totals are far below 2^120")
  "{percent}%"
}

fn coverage(tally: Tally) -> Text {
  var text =
    "Cycles: {tally.measured.with_commas()} measured, {tally.missing.with_commas()} missing\n"
  if tally.missing > 0 {
    text.add("The energy used in missing cycles is in none of the totals.\n")
  }

  if tally.has_clipped {
    text.add("Some are missing because a signal was beyond the meter's range.\n")
  }

  text
}

pub fn costs(owed: Bill, rates: [Rate], names: [Text], words: [Text] = []) -> Text {
  "{costs_by_rate(owed, rates)}\n{costs_by_circuit(owed, names, words)}"
}

fn costs_by_rate(owed: Bill, rates: [Rate]) -> Text {
  var rows: List<List<Text>> = [["Bill", "kWh", "Cost"]]
  for index, row in owed.rows {
    label: Text = if rates.get(index) is some(rate) { "From {rate.from}" } else { "Exported" }
    rows.push([label, kilowatt_hours(row.watt_hours), money(row.cents)])
  }

  rows.push(["Standing charge", "-", money(owed.standing_charge)])
  rows.push(["Total", kilowatt_hours(owed.watt_hours), money(owed.total)])
  unicode.format_table(rows, [:left, :right, :right])
}

// The dearest circuits come first, and those with no clamp last.
fn costs_by_circuit(owed: Bill, names: [Text], words: [Text]) -> Text {
  var parts =
    groups.rows_for(owed.circuits, names, words).map(row => (row.label(names), row.figure))
  parts.sort_with((a, b) => (a.1 is not none, a.1 else 0) > (b.1 is not none, b.1 else 0))
  parts.push(("Unassigned remainder", owed.remainder))
  parts.push(("Standing charge", owed.standing_charge))

  var spent = i128(0)
  for (_, cost) in parts {
    spent = spent.checked_add(max(cost else 0, 0)) else panic("costs are far below 2^120")
  }

  var rows: List<List<Text>> = [["Circuit", "Cost", "Share"]]
  for (name, cost) in parts {
    rows.push(match cost {
      some(cents) => [name, money(cents), if cents < 0 { "-" } else { share(cents, spent) }]
      none => [name, "-", "-"]
    })
  }

  rows.push(["Total", money(owed.total), "-"])
  unicode.format_table(rows, [:left, :right, :right])
}

fn money(cents: i128) -> Text {
  sign = if cents < 0 { "-" } else { "" }
  "{sign}{(cents / 100).abs()}.{Int(cents % 100).abs().zero_pad(2)}"
}
