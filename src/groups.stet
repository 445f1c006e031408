// Shows related circuits as one row. A group is named by a word that its circuits' names share.
must only panic explicitly

import ./circuit_names { name_of }
import ./roles { Finding }

pub data NoSuchWord { word: Text }

// This circuit would be added up twice, so the rows would come to more than the total.
pub data SharedCircuit { name: Text, first: Text, second: Text }

fn has_word(name: Str, word: Str) -> Bool {
  not word.is_empty() and name.split(' ').any(part => part.equals_no_case_ascii(word))
}

// A word that was given more than once keeps its first spelling.
fn group_of(name: Str, words: [Text]) -> Text? { words.first_where(word => has_word(name, word)) }

pub fn check_words(words: [Text], names: [Text]) {
  claim succeeds == every word in words {
    any name in names { has_word(name, word) }
  }

  for word in words {
    if not names.any(name => has_word(name, word)) { fail NoSuchWord { word } }
  }
}

// Two groups may share a circuit that has no clamp assigned, since neither adds it up.
pub fn check_apart(words: [Text], names: [Text], findings: [Finding]) {
  claim succeeds == every circuit, name in names {
    if roles.has_clamp(findings, :circuit(circuit)) { is_unshared(name, words) }
  }

  for circuit, name in names {
    if roles.clamp_on(findings, :circuit(circuit)) is not none { check_unshared(words, name) }
  }
}

fn check_unshared(words: [Text], name: Str) {
  claim succeeds == is_unshared(name, words)

  first = group_of(name, words) else return
  for second in words {
    if has_word(name, second) and not second.equals_no_case_ascii(first) {
      fail SharedCircuit { name, first, second }
    }
  }
}

// A circuit by itself, or a group. Its figure is in watt-hours or cents, as it's printed.
pub data CircuitRow { first_circuit: Size, group: Text?, count: Int, figure: i128? }

pub fn CircuitRow.label(self, names: [Text]) -> Text {
  match @group {
    some(word) => "{word} ({@count.with_noun("circuit")})"
    none => name_of(@first_circuit, names)
  }
}

// The rows are in the house file's order. A circuit with no clamp assigned has no figure.
pub fn rows_for(figures: [Int?], names: [Text], words: [Text]) -> List<CircuitRow> {
  // Whatever the words, nothing is lost or added up twice.
  claim result.sum(row => row.figure else 0) == figures.sum(figure => figure else 0)

  claim if are_apart(figures, names, words) {
    every row in result { is_right(row, figures.size, figures, names, words) }
  }

  // A circuit that no group adds up keeps its own row, and any other's group has one.
  claim every circuit in 0..figures.size {
    any row in result { stands_for(row, circuit, figures, names) }
  }

  claim every at in 1..result.size { result[at - 1].first_circuit < result[at].first_circuit }
  claim if words.is_empty() {
    result.size == figures.size and every at, row in result {
      row.first_circuit == at and row.group is none and row.figure == figures[at]
    }
  }

  var rows = List<CircuitRow>()
  for circuit, figure in figures {
    invariant rows.sum(row => row.figure else 0) == figures[..circuit].sum(each => each else 0)
    invariant every row in rows { row.first_circuit < circuit }
    invariant every at, row in rows {
      every other in 0..at { row.group is none or rows[other].group != row.group }
    }

    invariant every row in rows {
      if row.group is some(word) {
        row.first_circuit < names.size and group_of(names[row.first_circuit], words) == word
      }
    }

    invariant every done in 0..circuit {
      any row in rows { stands_for(row, done, figures, names) }
    }

    invariant if are_apart(figures, names, words) {
      every row in rows { is_right(row, circuit, figures, names, words) }
    }

    name = name_of(circuit, names)
    group = if figure is none { none } else { group_of(name, words) }

    // Any other word that this circuit has is the same but for case, and so names no row.
    prove every row in rows {
      if are_apart(figures, names, words) and row.group is some(word) {
        adds_up(word, circuit, figures, names) == (row.group == group)
      }
    } by {
      if row.group is some(word) {
        a_group_has_one_spelling(name, names[row.first_circuit], word, words)
      }
    }

    // A group that has no row yet has had no circuit to add up.
    prove if are_apart(figures, names, words)
        and group is some(word)
        and not rows.any(row => row.group == group) {
      every done in 0..circuit { not adds_up(word, done, figures, names) }
    }

    if group is not none and rows.find_where(row => row.group == group) is some(at) {
      rows[at].add(figure else 0)
    } else {
      rows.push(CircuitRow {
        first_circuit: circuit,
        group,
        count: 1,
        figure: figure.map(n => i128(n)),
      })
    }
  }

  rows
}

fn CircuitRow.add(edit self, figure: Int) {
  @count = @count.checked_add(1) else panic("there are far fewer than 2^63 circuits")
  @figure = (@figure else 0).checked_add(figure) else panic("figures are far below 2^126")
}

pub spec fn is_unshared(name: Str, words: [Text]) -> Bool {
  every first in words {
    every second in words {
      if has_word(name, first) and has_word(name, second) { second.equals_no_case_ascii(first) }
    }
  }
}

// No two groups would add up the same circuit.
pub spec fn are_apart(figures: [Int?], names: [Text], words: [Text]) -> Bool {
  figures.size == names.size and every circuit, figure in figures {
    if figure is not none { is_unshared(names[circuit], words) }
  }
}

spec fn adds_up(word: Str, circuit: Int, figures: [Int?], names: [Text]) -> Bool {
  0 <= circuit < min(figures.size, names.size)
    and figures[circuit] is not none
    and has_word(names[circuit], word)
}

spec fn stands_for(row: CircuitRow, circuit: Int, figures: [Int?], names: [Text]) -> Bool {
  match row.group {
    some(word) => adds_up(word, circuit, figures, names)
    none => row.first_circuit == circuit
  }
}

// Whether a row is as it should be for the circuits before `end`.
spec fn is_right(row: CircuitRow, end: Int, figures: [Int?], names: [Text], words: [Text]) -> Bool {
  require 0 <= end <= figures.size

  row.first_circuit < end and match row.group {
    some(word) => words.has(word)
      and adds_up(word, row.first_circuit, figures, names)
      and (every circuit in 0..row.first_circuit { not adds_up(word, circuit, figures, names) })
      and row.count == count_before(end, word, figures, names)
      and row.figure is some(sum)
      and sum == sum_before(end, word, figures, names)
    none => row.figure == figures[row.first_circuit]
      and every word in words { not adds_up(word, row.first_circuit, figures, names) }
  }
}

spec fn count_before(end: Int, word: Str, figures: [Int?], names: [Text]) -> Int {
  claim if every circuit in 0..end { not adds_up(word, circuit, figures, names) } { result == 0 }

  if end <= 0 { return 0 }
  count_before(end - 1, word, figures, names)
    + if adds_up(word, end - 1, figures, names) { 1 } else { 0 }
}

spec fn sum_before(end: Int, word: Str, figures: [Int?], names: [Text]) -> Int {
  claim if every circuit in 0..end { not adds_up(word, circuit, figures, names) } { result == 0 }

  if end <= 0 { return 0 }
  sum_before(end - 1, word, figures, names)
    + if adds_up(word, end - 1, figures, names) { figures[end - 1] else 0 } else { 0 }
}

proof fn case_is_ignored(name: Str, word: Str, other: Str) {
  require word.equals_no_case_ascii(other)
  claim has_word(name, word) == has_word(name, other)
}

proof fn a_group_has_one_spelling(name: Str, member: Str, word: Text, words: [Text]) {
  require group_of(member, words) == word
  claim if is_unshared(name, words) { has_word(name, word) == (group_of(name, words) == word) }

  if group_of(name, words) is some(own) and own.equals_no_case_ascii(word) {
    case_is_ignored(member, own, word)
  }
}
