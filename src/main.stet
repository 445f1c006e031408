// clampmeter HOUSE [--for TIME] [--tariff FILE [--start HH:MM]] [--group WORD]...
//
// Connects the meter to a simulated house, sets up its clamps, and prints its energy totals and
// what they cost.
import cli
import io
import system
import ./bill { Bill }
import ./chip { Chip }
import ./driver
import ./groups
import ./heater { Heater }
import ./house
import ./ledger { Schedule }
import ./report
import ./roles
import ./setup
import ./simulator { Simulator }
import ./tariff { Tariff, TimeOfDay }
import ./totals

// Finds each current clamp's phase and direction, and then totals energy by circuit.
data Options {
  file: cli.File,            // the JSON file that describes the simulated house
  length: Length = 1h,       // how much simulated time to meter, such as 90s or 24h
  prices: cli.File?,         // the JSON file of prices, to show what each circuit costs
  start: TimeOfDay?,         // the time of day when the totals start, which is 00:00 by default
  words: List<cli.AnyText>,  // show the circuits with this word in their names as one row
} where start is none or prices is not none, "--start needs --tariff"

Options is cli.Cli {
  file as "HOUSE"
  length as "--for TIME"
  prices as "--tariff FILE"
  start as "--start HH:MM"
  words as "--group WORD"
}

type Length = Duration where it > 0s, "must be more than 0"

data TooLong {}

// This knows nothing of the house but what the family would tell it.
fn run_meter(
  names: [Text],
  rating: heater.Watts,
  length: Length,
  prices: Tariff?,
  start: TimeOfDay,
  words: [Text],
) {
  // No table is printed in which two groups would add up the same circuit.
  claim before groups.rows_for(figures, its_names, its_words) {
    groups.are_apart(figures, its_names, its_words) and (its_names, its_words) == (names, words)
  }

  // A group is only ever refused before any output.
  claim before groups.check_words(_, _) { io.write_stdout never called }
  claim before groups.check_unshared(_, _) { io.write_stdout never called }

  // No clamp is used until the table that has its warnings has been printed.
  claim before totals.meter(survey, _, _, _, _) {
    any report.clamps(findings, _) returned text {
      findings == survey.findings and io.write_stdout(text.bytes) returned _
    }
  }

  // No totals are shown if every cycle was missing.
  claim before report.energy(_, tally, _, _) { tally.measured > 0 or tally.missing == 0 }

  groups.check_words(words, names)
  period = driver.read_period()
  cycles = totals.cycles_in(length, period) else fail TooLong {}

  survey = setup.survey(names.size, rating)
  for circuit, name in names {
    invariant every done in 0..circuit {
      if roles.has_clamp(survey.findings, :circuit(done)) { groups.is_unshared(names[done], words) }
    }

    if roles.clamp_on(survey.findings, :circuit(circuit)) is not none {
      groups.check_unshared(words, name)
    }
  }

  io.write_stdout(report.clamps(survey.findings, names))

  schedule = Schedule { tariff: prices else tariff.free, start }
  metered = totals.meter(survey, names.size, cycles, period, schedule)
  prove groups.are_apart(metered.whole().circuits, names, words)
  io.write_stdout("\n{report.energy(metered.whole(), metered.tally, names, words)}")
  if prices is some(given) {
    owed = Bill(metered.running, given, length)
    io.write_stdout("\n{report.costs(owed, metered.tally, names, words)}")
  }
}

fn read_tariff(file: cli.File?) -> Tariff? { tariff.parse(io.read((try file).path())) }

fn stop(exit_code: u8, message: Str) -> u8 {
  io.report(exit_code, "clampmeter: {system.unquoted_line(message)}")
}

fn main() -> u8 {
  options = cli.read<Options>("clampmeter") catch e { return cli.report(e) }
  source = io.read(options.file.path()) catch e { return stop(2, "{e}") }
  home = house.parse(source) catch e { return stop(2, e.message) }
  names: List<Text> = home.circuits.map(circuit => circuit.name)
  prices = read_tariff(options.prices) catch failure {
    return match failure {
      io.Error(e) => stop(2, "{e}")
      tariff.Invalid(e) => stop(2, "in the tariff, {e.message}")
    }
  }

  start = options.start else tariff.midnight
  words = options.words.map(word => word.text())
  with Chip, Heater = Simulator(home) {
    run_meter(names, home.heater_watts, options.length, prices, start, words) catch failure {
      return match failure {
        driver.NoSupply(_) => stop(1, "the chip can't lock on to the supply")
        setup.TooLossy(e) => {
          cause = if e.has_clipped {
            "a signal is beyond the meter's range"
          } else {
            "too many samples are being lost"
          }

          stop(1, "can't set up the clamps: {cause}")
        }
        setup.TooNoisy(_) =>
          stop(1, "can't set up the clamps: there's too much noise. A stronger heater may help")
        totals.NoMainClamp(e) => stop(
          1,
          "no totals, as no main clamp was matched to {e.phase.label}. "
            + "Check that clamp, and that a circuit on that phase is listed",
        )
        totals.SplitPhase(e) => stop(
          1,
          "no totals, as {e.first.label} and {e.second.label} are opposites, "
            + "and a split-phase supply isn't supported",
        )
        roles.Overlap(e) => stop(
          1,
          "no totals, as {chip.socket_label(e.first)} and {chip.socket_label(e.second)} "
            + "both saw the heater on {names[e.circuit]}",
        )
        totals.NothingMeasured(e) => {
          cause = if e.tally.has_clipped { ": a signal was beyond the meter's range" } else { "" }
          stop(1, "no totals, as no cycle of {e.tally.missing.with_commas()} was measured{cause}")
        }
        groups.NoSuchWord(e) => stop(2, "no circuit has the word \"{e.word}\" in its name")
        groups.SharedCircuit(e) =>
          stop(2, "the groups \"{e.first}\" and \"{e.second}\" would both add up {e.name}")
        TooLong(_) => stop(2, "--for is more cycles than the chip can count")
        io.Error(e) => stop(3, "the output is incomplete: {e}")
      }
    }
  }

  0
}
