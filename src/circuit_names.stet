// The meter knows a circuit by its position in the house file, and the family by its name.
must only panic explicitly

pub fn name_of(circuit: Size, names: [Text]) -> read Text {
  names.get(circuit) else panic("only named circuits are set up and metered")
}
