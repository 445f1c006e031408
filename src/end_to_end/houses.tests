// Houses and tariffs for the tests that run the real main. A test gives only what's special about
// its own.
import ../house { Circuit, Clamp, House, Line, Load }

// A house with a 2,000 W heater. Each phase and circuit has a sound clamp in the socket with its
// own number, such as M1 for L1 and C2 for the second circuit, unless `clamps` has any for it or
// it's named in `unclamped`.
pub fn on_supply(
  supply: [Line],
  circuits: [Circuit],
  clamps: [Clamp] = [],
  unclamped: [Str] = [],
) -> House {
  usual = List.filled_by(supply.size, at => Clamp { socket: "M{at + 1}", on: "L{at + 1}" })
    + List.filled_by(circuits.size, at => Clamp { socket: "C{at + 1}", on: circuits[at].name })
  sound =
    usual.filter(clamp => not unclamped.has(clamp.on) and clamps.all(odd => odd.on != clamp.on))
  House { heater_watts: 2000, supply, circuits, clamps: sound + clamps }
}

pub fn one_phase(circuits: [Circuit], clamps: [Clamp] = [], unclamped: [Str] = []) -> House {
  on_supply([Line {}], circuits, clamps, unclamped)
}

pub fn three_phases(circuits: [Circuit], clamps: [Clamp] = [], unclamped: [Str] = []) -> House {
  supply = [Line {}, Line { lag_degrees: 120.0 }, Line { lag_degrees: 240.0 }]
  on_supply(supply, circuits, clamps, unclamped)
}

// The clamp in this socket sees only half of the current, which is too little for it to be
// assigned.
pub fn with_weak_clamp(take home: House, socket: Str) -> House {
  edit clamp =
    home.clamps.first_where(each => each.socket == socket) else panic("it has that clamp")
  clamp.gain = 0.5
  home
}

// A circuit whose load is always on.
pub fn steady(name: Str, watts: Int, phase: Str = "L1") -> Circuit {
  Circuit { name, phase, loads: [Load { watts: F64(watts) }] }
}

// A circuit whose load comes on once, and is then off for a day.
pub fn once_a_day(
  name: Str,
  watts: Int,
  phase: Str = "L1",
  start_seconds: u32,
  on_seconds: u32,
) -> Circuit {
  load = Load { watts: F64(watts), start_seconds, on_seconds, off_seconds: 86_400 }
  Circuit { name, phase, loads: [load] }
}

// Its load lags, so a clamp that shifts the current misreads it.
pub const pump_motor = Circuit {
  name: "Pump",
  phase: "L1",
  loads: [Load { watts: 1000.0, lag_degrees: 45.0 }],
}

// A small house, as someone would type it.
pub const flat_file = """
  \{"heater_watts": 1500, "supply": [\{"volts": 120}], "hertz": 60,
   "circuits": [
     \{"name": "Hall", "phase": "L1", "loads": [\{"watts": 720}]},
     \{"name": "Shop", "phase": "L1", "loads": [\{"watts": 2880, "lag_degrees": 60}]}],
   "clamps": [\{"socket": "M2", "on": "L1"}, \{"socket": "C18", "on": "Shop", "backward": true}]}
  """

pub const flat = house.parse(flat_file)

pub const one_rate = `{"rates": [{"from": "00:00", "price": 0.3}]}`
