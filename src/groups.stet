// Shows related circuits as one row. A group is named by a word that its circuits' names share.
must only panic explicitly

pub data NoSuchWord { word: Text }

// This circuit would be added up twice, so the rows would come to more than the total.
pub data SharedCircuit { name: Text, first: Text, second: Text }

fn has_word(name: Str, word: Str) -> Bool {
  not word.is_empty() and name.split(' ').any(part => part.equals_no_case_ascii(word))
}

pub fn check_words(words: [Text], names: [Text]) {
  for word in words {
    if not names.any(name => has_word(name, word)) { fail NoSuchWord { word } }
  }
}

// This is for a circuit that has a clamp assigned, since no group adds up any other.
pub fn check_unshared(words: [Text], name: Str) {
  first = words.first_where(word => has_word(name, word)) else return
  for second in words {
    if has_word(name, second) and not second.equals_no_case_ascii(first) {
      fail SharedCircuit { name, first, second }
    }
  }
}
