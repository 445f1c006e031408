test "a word is whole, and only A to Z match in either case" {
  for name in ["Car L1", "Second car", "CAR", " Old  cAr shed "] { expect has_word(name, "car") }
  for name in ["Carport", "Car-wash", "Sidecar", "Ca r", "Car,", "Car\tL1", "Car\u{a0}L1"] {
    expect not has_word(name, "car")
  }

  expect has_word("Büro 2", "BüRO") and not has_word("Büro 2", "BÜRO")
  expect not has_word("Shed [1]", "\{1}")
}

test "a name has a word if that's in it with a space or an end on each side" {
  var names: List<Text> = [""]
  for at in 0..341 {
    for letter in ["a", "A", "b", " "] { names.push(names[at] + letter) }
  }

  for name in names {
    for word in ["a", "B", "ab", "aA"] {
      expect has_word(name, word) == " {name} ".lower_ascii().contains(" {word} ".lower_ascii())
    }
  }
}

test "no name has an empty word, or one with a space in it" {
  expect not has_word(each("Heat pump", " Heat  pump "), each("", " ", "Heat pump", "Heat "))
}

test "the first word that no circuit has is refused" {
  names: List<Text> = ["Heat pump", "Car L1"]
  check_words([], names)
  check_words(["l1", "HEAT"], names)
  expect check_words(["car", "Sauna", "Pool"], names) fails NoSuchWord { word: "Sauna" }
  expect check_words(["car"], []) fails NoSuchWord { word: "car" }
}

test "a circuit can't be in two groups, but a word that's repeated is one group" {
  words: List<Text> = ["Car", "lights", "LIGHTS", "garage", "lights"]
  check_unshared(words, each("Oven", "Hall lights", "Car car"))
  expect check_unshared(words, "Garage lights") fails SharedCircuit {
    name: "Garage lights",
    first: "lights",
    second: "garage",
  }
}

test "a group stands where the first circuit that it adds up is" {
  names: List<Text> = ["Shed saw", "Den", "Shed lights", "Office", "Old shed", "Bread oven"]
  rows = rows_for([none, 5, 100, none, -30, 0], names, ["OVEN", "office", "shed", "Shed"])
  expect rows.map(row => (row.label(names), row.figure)) == [
    ("Shed saw", none),
    ("Den", 5),
    ("shed (2 circuits)", 70),
    ("Office", none),
    ("OVEN (1 circuit)", 0),
  ]
}
