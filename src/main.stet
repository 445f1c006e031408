// clampmeter HOUSE [--for TIME] [--tariff FILE [--start HH:MM]] [--group WORD]...
//
// Connects the meter to a simulated house, sets up its clamps, and prints its energy totals and
// what they cost.
import cli
import io
import system
import ./chip { Chip }
import ./circuit_names { name_of }
import ./driver
import ./groups
import ./heater { Heater }
import ./house
import ./roles
import ./session { Request }
import ./setup
import ./simulator { Simulator }
import ./tariff { TimeOfDay }
import ./totals

// Finds each current clamp's phase and direction, and then totals energy by circuit.
data Options {
  file: cli.File,            // the JSON file that describes the simulated house
  length: Length = 1h,       // how much simulated time to meter, such as 90s or 24h
  prices: cli.File?,         // the JSON file of prices, to show what each circuit costs
  start: TimeOfDay?,         // the time of day when the totals start, which is 00:00 by default
  words: List<cli.AnyText>,  // show the circuits with this word in their names as one row
} where start is none or prices is not none, "--start needs --tariff"

Options is cli.Cli {
  file as "HOUSE"
  length as "--for TIME"
  prices as "--tariff FILE"
  start as "--start HH:MM"
  words as "--group WORD"
}

type Length = Duration where it > 0s, "must be more than 0"

fn main() -> u8 {
  options = cli.read<Options>("clampmeter") catch e { return cli.report(e) }
  run_and_explain(options)
}

fn run(options: Options) {
  home = house.parse(read_file(options.file))
  request = Request {
    names: home.circuits.map(circuit => circuit.name),
    rating: home.heater_watts,
    length: options.length,
    prices: options.prices.map(file => tariff.parse(read_file(file))),
    start: options.start else tariff.midnight,
    words: options.words.map(word => word.text()),
  }

  with Chip, Heater = Simulator(home) {
    session.run_meter(request) catch roles.Overlap(overlap) {
      fail NamedOverlap { overlap, name: name_of(overlap.circuit, request.names) }
    }
  }
}

fn read_file(file: cli.File) -> List<u8> {
  io.read(file.path()) catch error { fail Unreadable { error } }
}

// A file that the command line names. Any other io.Error is from writing the output.
data Unreadable { error: io.Error }

// An Overlap, with the name of its circuit.
data NamedOverlap { overlap: roles.Overlap, name: Text }

const meter_failed: u8 = 1
const bad_input: u8 = 2
const output_lost: u8 = 3

// Every failure's message and exit code is here.
fn run_and_explain(options: Options) -> u8 {
  run(options) catch failure {
    return match failure {
      Unreadable(e) => stop(bad_input, "{e.error}")
      house.Invalid(e) => stop(bad_input, e.message)
      tariff.Invalid(e) => stop(bad_input, "in the tariff, {e.message}")
      session.TooLong(_) => stop(bad_input, "--for is more cycles than the chip can count")
      groups.NoSuchWord(e) => stop(bad_input, "no circuit has the word \"{e.word}\" in its name")
      groups.SharedCircuit(e) =>
        stop(bad_input, "the groups \"{e.first}\" and \"{e.second}\" would both add up {e.name}")

      driver.NoSupply(_) => stop(meter_failed, "the chip can't lock on to the supply")
      setup.TooLossy { has_clipped: true } => no_setup("a signal is beyond the meter's range")
      setup.TooLossy { has_clipped: false } => no_setup("too many samples are being lost")
      setup.TooNoisy(_) => no_setup("there's too much noise. A stronger heater may help")

      totals.NoMainClamp(e) => no_totals(
        "no main clamp was matched to {e.phase.label}. "
          + "Check that clamp, and that a circuit on that phase is listed"
      )
      totals.SplitPhase(e) => no_totals(
        "{e.first.label} and {e.second.label} are opposites, "
          + "and a split-phase supply isn't supported"
      )
      NamedOverlap { overlap, name } => no_totals(
        "{chip.socket_label(overlap.first)} and {chip.socket_label(overlap.second)} "
          + "both saw the heater on {name}"
      )
      totals.NothingMeasured(e) => {
        cause = if e.tally.has_clipped { ": a signal was beyond the meter's range" } else { "" }
        no_totals("no cycle of {e.tally.missing.with_commas()} was measured{cause}")
      }

      io.Error(e) => stop(output_lost, "the output is incomplete: {e}")
    }
  }

  0
}

fn no_setup(cause: Str) -> u8 { stop(meter_failed, "can't set up the clamps: {cause}") }

fn no_totals(cause: Str) -> u8 { stop(meter_failed, "no totals, as {cause}") }

fn stop(exit_code: u8, message: Str) -> u8 {
  io.report(exit_code, "clampmeter: {system.unquoted_line(message)}")
}
