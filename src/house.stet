// The file that describes the simulated house. Only the simulator sees the wiring. The meter is
// told just what a family would know: the circuits' names and the heater's rating.
import json { Json }
import ./chip { Phase, Socket }
import ./heater

type Hertz = F64 where 40.0 <= it <= 80.0
type Volts = F64 where 50.0 <= it <= 1000.0
type Watts = F64 where -1e6 <= it <= 1e6
type Degrees = F64 where -360.0 <= it <= 360.0
type LoadDegrees = F64 where -89.0 <= it <= 89.0
type Gain = F64 where 0.0 <= it <= 100.0
type NoiseAmps = F64 where 0.0 <= it <= 100.0
type Chance = F64 where 0.0 <= it <= 1.0
type Name = Text where not it.is_blank(), "can't be blank"
type Supply = List<Line> where 1 <= it.size <= chip.phase_count

pub data House {
  heater_watts: heater.Watts,
  circuits: List<Circuit>,
  clamps: List<Clamp>,
  hertz: Hertz = 50.0,
  supply: Supply = [Line {}, Line { lag_degrees: 120.0 }, Line { lag_degrees: 240.0 }],
  noise_amps: NoiseAmps = 0.02,
  faults: Faults = Faults {},
  seed: Int = 0,
}

pub House is Json

// One phase of the supply. They're listed from L1.
pub data Line { volts: Volts = 230.0, lag_degrees: Degrees = 0.0 }

pub data Circuit { name: Name, phase: Text, loads: List<Load> = [] }

// From its start, a load is on and then off, over and over. One that generates has negative watts.
pub data Load {
  name: Text = "",
  watts: Watts,
  lag_degrees: LoadDegrees = 0.0,
  start_seconds: u32 = 0,
  on_seconds: u32 = 1,
  off_seconds: u32 = 0,
} where on_seconds > 0, "on_seconds can't be 0"

pub data Clamp {
  socket: Text,
  on: Text,  // A phase for a main clamp, or else a circuit.
  backward: Bool = false,
  gain: Gain = 1.0,            // A clamp that isn't quite shut reads low,
  lag_degrees: Degrees = 0.0,  // and shifts the current's angle.
}

// The chance of each in any one cycle.
pub data Faults { overrun: Chance = 0.0, flipped_bit: Chance = 0.0, skipped_sample: Chance = 0.0 }

pub data Invalid { message: Text }

pub fn parse(source: [u8]) -> House {
  house = json.decode_strict<House>(source) catch e { fail Invalid { message: "{e}" } }
  var names = Set<Text>(), sockets = Set<Text>()
  for circuit in house.circuits {
    if names.has(circuit.name) {
      fail Invalid { message: "two circuits are named {circuit.name}" }
    }

    names.add(circuit.name)
    house.check_phase(circuit.phase)
  }

  for clamp in house.clamps {
    socket = socket_labeled(clamp.socket)
      else fail Invalid { message: "the meter has no socket {clamp.socket}" }
    if sockets.has(clamp.socket) { fail Invalid { message: "two clamps are in {clamp.socket}" } }
    sockets.add(clamp.socket)
    if chip.is_main(socket) {
      house.check_phase(clamp.on)
    } else if not names.has(clamp.on) {
      fail Invalid { message: "there's no circuit named {clamp.on}" }
    }
  }

  house
}

fn House.check_phase(self, label: Str) {
  if @phase_labeled(label) is none { fail Invalid { message: "the supply has no phase {label}" } }
}

pub fn House.phase_labeled(self, label: Str) -> Phase? {
  Phase.all.first_where(phase => phase.label == label and Int(phase) < @supply.size)
}

pub fn socket_labeled(label: Str) -> Socket? {
  for socket in chip.first_socket..chip.channel_count {
    if chip.socket_label(socket) == label { return socket }
  }

  none
}

pub fn Load.is_on(self, second: Int) -> Bool {
  second >= @start_seconds
    and (second - @start_seconds) % (Int(@on_seconds) + @off_seconds) < @on_seconds
}
