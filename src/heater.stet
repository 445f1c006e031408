// The known load that's carried from circuit to circuit. It's a plain resistance, so its current is
// in step with its circuit's voltage.
pub port Heater {
  switch_on(circuit: Size)
  switch_off()
}

// What its label says that it draws.
pub type Watts = Int where 1 <= it <= 1_000_000
