// The labels on the cups, and which sample each stands for at one table.
import server/store
import ./names { Name }
import ./rejection { Rejection }

pub const max_samples = 32

// A sample's position in the host's list of coffees. Tasters never see it.
pub type Sample = Int where 0 <= it < max_samples

// A digit, a letter and a digit, as in 4K7. That's rare enough in ordinary talk to need no marker.
pub type Label = Text where it.size == label_size

pub const label_size = 3

// This leaves out the letters that look like digits, and those in 2m30s, 3x2 and the like.
const letters = "ABDEFJKNPQRTUWYZ"

// For where it only matters that a label may have the letter, and not which one it is.
pub const any_label_letter = Char(letters[0])

// Whether the text here has the form of a label, in either case. It needn't be on any table.
pub fn is_label_at(text: Str, at: Int) -> Bool {
  claim result == label_starts(text.bytes, at)

  [first, letter, last] = text.bytes.slice(at, at + label_size) else return false
  first.is_digit() and letters.bytes.has(letter.upper_ascii()) and last.is_digit()
}

pub spec fn label_starts(text: [u8], at: Int) -> Bool {
  0 <= at <= text.size - 3
    and '0' <= text[at] <= '9'
    and letters.bytes.has(text[at + 1].upper_ascii())
    and '0' <= text[at + 2] <= '9'
}

pub fn has_label(text: Str) -> Bool {
  any at in 0..text.size { is_label_at(text, at) }
}

// A Chinese or Japanese keyboard may type 4K7 as ４Ｋ７.
pub fn with_ascii_width(text: Str) -> Text {
  var plain = ""
  for char in text.chars {
    is_wide = char is '０'..='９' | 'Ａ'..='Ｚ' | 'ａ'..='ｚ'
    plain.push_char(if is_wide { Char(u8(Int(char) - Int('０') + Int('0'))) } else { char })
  }

  plain
}

// ## Sheets

// One table's pour sheet. `labels[sample]` is the label on its cup of that sample.
pub type Sheet { pub readonly table_name: Name, pub readonly labels: List<Label> }
  where labels.size <= max_samples and every a in 0..labels.size {
    every b in 0..a { labels[a] != labels[b] }
  }

pub Sheet is store.Row, Equal

pub fn Sheet.new(table_name: Name, take labels: List<Label>) -> Sheet {
  Sheet { table_name, labels }
}

// Draws a new table's labels at random. None of them is on another table, so a label that's
// overheard can't be taken for a different cup.
pub fn Sheet.deal(table_name: Name, samples: Size, others: [Sheet]) -> Sheet {
  claim result.table_name == table_name and result.labels.size == samples
  claim every label in result.labels {
    every other in others { not other.labels.has(label) }
  }

  var unused = every_label().filter(label => not others.any(other => other.labels.has(label)))
  var labels = List<Label>()
  for _ in 0..samples { labels.push(unused.swap_remove(Random.below(unused.size))) }

  Sheet(table_name, labels)
}

fn every_label() -> List<Label> {
  var labels = List<Label>()
  for letter in letters.chars {
    for number in 0..100 { labels.push("{number / 10}{letter}{number % 10}") }
  }

  labels
}

// For claims, the sample in the cup with this label, if the table has one. It's written apart from
// `sample_of`, so that a slip there is noticed.
pub spec fn Sheet.cup_labeled(self, label: Str) -> Size? {
  @labels.find_where(each => each == label)
}

pub fn Sheet.sample_of(self, label: Str) -> Sample {
  claim succeeds == @labels.any(each => each == label)
  claim if succeeds { result < @labels.size and @labels[result] == label }

  @labels.find_where(each => each == label) else fail Rejection.label
}

// The samples in the order of their labels. Any other order would be the same at every table, and
// would show where the host put the duplicates.
pub fn Sheet.serving_order(self) -> List<Sample> {
  claim result.size == @labels.size and every sample in result { sample < @labels.size }
  claim every at in 1..result.size { @labels[result[at - 1]] < @labels[result[at]] }

  List.filled_by(@labels.size, sample => Sample(sample)).sorted_by(sample => @labels[sample][..])
}
