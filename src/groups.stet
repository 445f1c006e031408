// Shows related circuits as one row. A group is named by a word that its circuits' names share.
must only panic explicitly

pub data NoSuchWord { word: Text }

// This circuit would be added up twice, so the rows would come to more than the total.
pub data SharedCircuit { name: Text, first: Text, second: Text }

fn has_word(name: Str, word: Str) -> Bool {
  not word.is_empty() and name.split(' ').any(part => part.equals_no_case_ascii(word))
}

// A word that was given more than once keeps its first spelling.
fn group_of(name: Str, words: [Text]) -> Text? { words.first_where(word => has_word(name, word)) }

pub fn check_words(words: [Text], names: [Text]) {
  for word in words {
    if not names.any(name => has_word(name, word)) { fail NoSuchWord { word } }
  }
}

// This is for a circuit that has a clamp assigned, since no group adds up any other.
pub fn check_unshared(words: [Text], name: Str) {
  first = group_of(name, words) else return
  for second in words {
    if has_word(name, second) and not second.equals_no_case_ascii(first) {
      fail SharedCircuit { name, first, second }
    }
  }
}

// A circuit by itself, or a group. Its figure is in watt-hours or cents, as it's printed.
pub data Row { first_circuit: Size, group: Text?, count: Int, figure: i128? }

pub fn Row.label(self, names: [Text]) -> Text {
  match @group {
    some(word) => "{word} ({@count.with_noun("circuit")})"
    none => names.get(@first_circuit) else panic("only named circuits are metered")
  }
}

// The rows are in the house file's order. A circuit with no clamp assigned has no figure.
pub fn rows_for(figures: [Int?], names: [Text], words: [Text]) -> List<Row> {
  var rows = List<Row>()
  for circuit, figure in figures {
    name = names.get(circuit) else panic("only named circuits are metered")
    group = if figure is none { none } else { group_of(name, words) }
    if group is not none and rows.find_where(row => row.group == group) is some(at) {
      rows[at].add(figure else 0)
    } else {
      rows.push(Row { first_circuit: circuit, group, count: 1, figure: figure.map(n => i128(n)) })
    }
  }

  rows
}

fn Row.add(edit self, figure: Int) {
  @count = @count.checked_add(1) else panic("there are far fewer than 2^63 circuits")
  @figure = (@figure else 0).checked_add(figure) else panic("figures are far below 2^126")
}
