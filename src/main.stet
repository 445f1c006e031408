// clampmeter HOUSE [--for TIME] [--tariff FILE [--start HH:MM]] [--group WORD]...
//
// Connects the meter to a simulated house, sets up its clamps, and prints its energy totals and
// what they cost.
import cli
import io
import system
import ./chip { Chip }
import ./driver
import ./groups
import ./heater { Heater }
import ./house
import ./roles
import ./session { Request }
import ./setup
import ./simulator { Simulator }
import ./tariff { Tariff, TimeOfDay }
import ./totals

// Finds each current clamp's phase and direction, and then totals energy by circuit.
data Options {
  file: cli.File,            // the JSON file that describes the simulated house
  length: Length = 1h,       // how much simulated time to meter, such as 90s or 24h
  prices: cli.File?,         // the JSON file of prices, to show what each circuit costs
  start: TimeOfDay?,         // the time of day when the totals start, which is 00:00 by default
  words: List<cli.AnyText>,  // show the circuits with this word in their names as one row
} where start is none or prices is not none, "--start needs --tariff"

Options is cli.Cli {
  file as "HOUSE"
  length as "--for TIME"
  prices as "--tariff FILE"
  start as "--start HH:MM"
  words as "--group WORD"
}

type Length = Duration where it > 0s, "must be more than 0"

fn read_tariff(file: cli.File?) -> Tariff? { tariff.parse(io.read((try file).path())) }

fn stop(exit_code: u8, message: Str) -> u8 {
  io.report(exit_code, "clampmeter: {system.unquoted_line(message)}")
}

fn main() -> u8 {
  options = cli.read<Options>("clampmeter") catch e { return cli.report(e) }
  source = io.read(options.file.path()) catch e { return stop(2, "{e}") }
  home = house.parse(source) catch e { return stop(2, e.message) }
  names: List<Text> = home.circuits.map(circuit => circuit.name)
  prices = read_tariff(options.prices) catch failure {
    return match failure {
      io.Error(e) => stop(2, "{e}")
      tariff.Invalid(e) => stop(2, "in the tariff, {e.message}")
    }
  }

  request = Request {
    names,
    rating: home.heater_watts,
    length: options.length,
    prices,
    start: options.start else tariff.midnight,
    words: options.words.map(word => word.text()),
  }

  with Chip, Heater = Simulator(home) {
    session.run_meter(request) catch failure {
      return match failure {
        driver.NoSupply(_) => stop(1, "the chip can't lock on to the supply")
        setup.TooLossy(e) => {
          cause = if e.has_clipped {
            "a signal is beyond the meter's range"
          } else {
            "too many samples are being lost"
          }

          stop(1, "can't set up the clamps: {cause}")
        }
        setup.TooNoisy(_) =>
          stop(1, "can't set up the clamps: there's too much noise. A stronger heater may help")
        totals.NoMainClamp(e) => stop(
          1,
          "no totals, as no main clamp was matched to {e.phase.label}. "
            + "Check that clamp, and that a circuit on that phase is listed",
        )
        totals.SplitPhase(e) => stop(
          1,
          "no totals, as {e.first.label} and {e.second.label} are opposites, "
            + "and a split-phase supply isn't supported",
        )
        roles.Overlap(e) => stop(
          1,
          "no totals, as {chip.socket_label(e.first)} and {chip.socket_label(e.second)} "
            + "both saw the heater on {names[e.circuit]}",
        )
        totals.NothingMeasured(e) => {
          cause = if e.tally.has_clipped { ": a signal was beyond the meter's range" } else { "" }
          stop(1, "no totals, as no cycle of {e.tally.missing.with_commas()} was measured{cause}")
        }
        groups.NoSuchWord(e) => stop(2, "no circuit has the word \"{e.word}\" in its name")
        groups.SharedCircuit(e) =>
          stop(2, "the groups \"{e.first}\" and \"{e.second}\" would both add up {e.name}")
        session.TooLong(_) => stop(2, "--for is more cycles than the chip can count")
        io.Error(e) => stop(3, "the output is incomplete: {e}")
      }
    }
  }

  0
}
