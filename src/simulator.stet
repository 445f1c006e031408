// A house with the meter chip wired into it, and a heater to carry around. This is the physical
// world, so unlike the meter it uses floats. Its time only passes while the chip is capturing.
import math { tau }
import random
import ./chip { Chip, Scan, channel_count, packet_size, scans_per_cycle }
import ./heater { Heater }
import ./house { House, Load }

const samples_per_cycle = scans_per_cycle * channel_count

// Fresh noise for every sample would take most of a run's time. So this many samples of it are made
// once, and each cycle starts at a random place in them. Samples that are a few apart happen to be
// a little alike, which between a voltage and a clamp would read as a steady power. So in each
// cycle, each channel's noise is also turned upside down, or not, at random.
const noise_size = 4096

// An overrun can take a whole cycle and parts of those around it.
const max_overrun_scans = 2 * scans_per_cycle

// The sine and cosine of the cycle's angle at each sample. No two channels are read together.
const sines = List.filled_by(samples_per_cycle, at => angle_at(at).sin())
const cosines = List.filled_by(samples_per_cycle, at => angle_at(at).cos())

fn angle_at(sample: Int) -> F64 { tau * F64(sample) / F64(samples_per_cycle) }

// What reaches the converter. It's in fractions of a count, so that noise dithers a small signal as
// it would in a real chip, and it saturates far beyond the converter's own range.
const fraction_bits = 8
const max_level = 1 << 28
type Level = i32 where -max_level <= it <= max_level

fn to_level(counts: F64) -> Level {
  i32((counts * F64(1 << fraction_bits)).to_int_clamped(-max_level, max_level))
}

// A sine wave that's part of a channel's signal while its source is on. It's in counts.
type Wave { source: Source, channel: Int, sine: F64, cosine: F64 }
type Source = supply | load(Load) | heater(circuit: Size)

fn Wave.new(take source: Source, channel: Int, rms: F64, lag_degrees: F64) -> Wave {
  (peak, lag) = (rms * F64(2).sqrt(), lag_degrees.to_radians())
  Wave { source, channel, sine: peak * lag.cos(), cosine: -peak * lag.sin() }
}

fn waves_of(home: House) -> List<Wave> {
  var waves = List<Wave>()
  for channel, line in home.supply {
    waves.push(Wave(:supply, channel, line.volts * F64(chip.counts_per_volt), line.lag_degrees))
  }

  for clamp in home.clamps {
    socket = house.socket_labeled(clamp.socket) else panic("parse checks the sockets")
    for index, circuit in home.circuits {
      wire = if chip.is_main(socket) { circuit.phase } else { circuit.name }
      if clamp.on != wire { continue }
      phase = home.phase_labeled(circuit.phase) else panic("parse checks the phases")
      line = home.supply[Int(phase)]
      direction = if clamp.backward { -1.0 } else { 1.0 }
      counts_per_watt = direction * clamp.gain * F64(chip.counts_per_amp) / line.volts
      lag = line.lag_degrees + clamp.lag_degrees
      waves.push(Wave(:heater(index), socket, F64(home.heater_watts) * counts_per_watt, lag))
      for load in circuit.loads {
        volt_amps = load.watts / load.lag_degrees.to_radians().cos()
        waves.push(Wave(:load(load), socket, volt_amps * counts_per_watt, lag + load.lag_degrees))
      }
    }
  }

  waves
}

pub type Simulator {
  hertz: F64,
  faults: house.Faults,
  waves: List<Wave>,
  noise: List<Level>,
  rng: random.Rng,
  heated_circuit: Size? = none,
  elapsed_cycles: Int = 0,
  signal: [Level; samples_per_cycle] = [0; samples_per_cycle],  // One cycle, without noise.
  signal_second: Int? = none,  // When that's for. Loads only switch on whole seconds.
  capture: Capture = Capture {},
}

type Capture { size: u32 = 0, done: u32 = 0, scans_to_drop: Int = 0, queue: Queue = Queue {} }

// It has room for one cycle, so that a capture never allocates. The unread bytes are from start to
// end.
type Queue { bytes: [u8; queue_size] = [0; queue_size], start: Int = 0, end: Int = 0 }

const queue_size = scans_per_cycle * packet_size

fn Queue.size(self) -> Int { @end - @start }

pub fn Simulator.new(home: House) -> Simulator {
  var rng = random.new(home.seed)
  spread = home.noise_amps * F64(chip.counts_per_amp)
  noise = List.filled_by(noise_size, _ => to_level(rng.normal() * spread))
  Simulator {
    hertz: home.hertz,
    faults: home.faults,
    waves: waves_of(home),
    noise: noise + noise[..samples_per_cycle],
    rng,
  }
}

pub Simulator is Heater {
  fn switch_on(edit self, circuit: Size) {
    @heated_circuit = circuit
    @signal_second = none
  }

  fn switch_off(edit self) {
    @heated_circuit = none
    @signal_second = none
  }
}

pub Simulator is Chip {
  fn read_register(self, address: u8) -> u32 {
    if address != chip.period_register { panic("that register can't be read") }
    u32((1e9 / @hertz).round().to_int() else panic("parse checks the frequency"))
  }

  fn write_register(edit self, address: u8, value: u32) {
    if address != chip.capture_register { panic("that register can't be written") }
    @capture = Capture { size: value }
  }

  fn read_queue(edit self, edit buffer: [u8]) -> Size {
    if buffer.size < packet_size { panic("the buffer has no room for a packet") }
    while @capture.queue.size() == 0 and @capture.done < @capture.size { @run_cycle() }

    edit queue = @capture.queue
    size = min(queue.size(), buffer.size.round_down(packet_size))
    buffer[..size].copy_from(queue.bytes[queue.start..queue.start + size])
    queue.start += size
    size
  }
}

// Fills the empty queue with what survives of the next cycle.
fn Simulator.run_cycle(edit self) {
  second = (F64(@elapsed_cycles) / @hertz).to_int() else panic("parse checks the frequency")
  if @signal_second != second { @update_signal(second) }

  noise_start = @rng.below(noise_size)
  var scans = convert(@signal, @noise[noise_start..], u32.wrap(@rng.next()), @capture.done)
  if @rng.chance(@faults.skipped_sample) {
    edit scan = scans[@rng.below(scans_per_cycle)]
    scan.status |= chip.skipped_flag
    scan.samples[@rng.below(channel_count)] = i16.wrap(@rng.next())
  }

  overrun_at: Int? = if @rng.chance(@faults.overrun) { @rng.below(scans_per_cycle) } else { none }
  edit queue = @capture.queue
  var size = 0
  for index, scan in scans {
    if overrun_at == index { @capture.scans_to_drop = 1 + @rng.below(max_overrun_scans) }
    if @capture.scans_to_drop > 0 {
      @capture.scans_to_drop -= 1
    } else {
      chip.encode(scan, edit queue.bytes[size..size + packet_size])
      size += packet_size
    }
  }

  (queue.start, queue.end) = (0, size)
  if size > 0 and @rng.chance(@faults.flipped_bit) {
    bit = @rng.below(8 * size)
    queue.bytes[bit / 8] ^= u8(1) << (bit % 8)
  }

  @capture.done += 1
  @elapsed_cycles += 1
}

fn Simulator.update_signal(edit self, second: Int) {
  var sine = [0.0; channel_count], cosine = [0.0; channel_count]
  for wave in @waves {
    is_on = match wave.source {
      :supply => true
      :load(load) => load.is_on(second)
      :heater(circuit) => @heated_circuit == circuit
    }

    if is_on {
      sine[wave.channel] += wave.sine
      cosine[wave.channel] += wave.cosine
    }
  }

  for at in 0..samples_per_cycle {
    channel = at % channel_count
    @signal[at] = to_level(sine[channel] * sines[at] + cosine[channel] * cosines[at])
  }

  @signal_second = second
}

type Sign = i32 where -1 <= it <= 1

// The converter, which clips a level that's out of its range. `flips` has a bit for each channel,
// which turns its noise upside down.
simd fn convert(
  signal: [Level; samples_per_cycle],
  noise: [Level],
  flips: u32,
  cycle: u32,
) -> [Scan; scans_per_cycle] {
  require noise.size >= samples_per_cycle

  var signs: [Sign; channel_count] = [1; channel_count]
  for channel in 0..channel_count { signs[channel] = 1 - 2 * i32((flips >> channel) & 1) }

  var scans = [Scan { cycle }; scans_per_cycle]
  for index in 0..scans_per_cycle {
    var clipped_bits = i32(0)
    for channel in 0..channel_count {
      at = index * channel_count + channel
      level = signal[at] + signs[channel] * noise[at]
      counts = (level + (1 << (fraction_bits - 1))) >> fraction_bits
      sample = counts.clamp(-32768, 32767)
      clipped_bits |= counts ^ sample
      scans[index].samples[channel] = i16(sample)
    }

    scans[index].index = u16(index)
    if clipped_bits != 0 { scans[index].status = chip.clipped_flag }
  }

  scans
}
