// What hosts call things. Each type is checked once, where it's read from a request or the disk.
import unicode
import server/account
import ./labels
import ./rejection { Rejection }

// The name of a tasting, a table or a taster.
pub type Name = Text where 1 <= it.size <= 40

pub type Coffee = Text where 1 <= it.size <= 100

// Names are kept in lower case, so that "Oslo" and "oslo" can't become two tables.
pub fn read_name(word: Str) -> Name {
  name = unicode.name_key(word)
  for char in name.chars {
    is_separator = char.is_space() or unicode.is_punctuation_or_symbol(char)
    if is_separator and char is not '-' | '_' { fail Rejection.name }
  }

  Name.of(name) else fail Rejection.name
}

// Reads a name that's being given to something. Looking one up asks less, so that a stricter rule
// here doesn't put a saved tasting out of reach.
pub fn read_new_name(word: Str) -> Name {
  name = read_name(word)
  if not account.is_visible_name(name) { fail Rejection.name }

  // A speaker's name is shown beside their remarks, where it mustn't seem to name a cup.
  if labels.has_label(name) or labels.has_lookalike(name) { fail Rejection.unclear }
  name
}

// Reads a list such as "Huila | Sidama | huila". A coffee that's repeated keeps its first spelling,
// so that from here on, duplicates are exactly the coffees that are equal.
pub fn read_coffees(list: Str) -> List<Coffee> {
  var spellings = Map<Text, Coffee>(), coffees = List<Coffee>()
  for item in list.split('|') {
    coffee = Coffee.of(single_spaced(item)) else fail Rejection.coffees
    key = unicode.name_key(single_spaced(visible(coffee)))
    if key.is_empty() { fail Rejection.coffees }
    coffees.push(spellings.get_or_insert(key, coffee))
  }

  coffees
}

fn single_spaced(text: Str) -> Text { unicode.words(text).join(" ") }

// Pasted text can carry a zero-width space or a soft hyphen that the host doesn't see.
fn visible(text: Str) -> Text {
  unicode.split_where(text, char => unicode.is_default_ignorable(char)).join("")
}

expect read_name("José") == "josé"
expect read_name("table_2-b") == "table_2-b"
expect read_new_name(each("ann-4K7", "ann-４Ｋ７", "ann-4\u{41a}7")) fails Rejection.unclear
expect read_name("ann:") fails Rejection.name
expect read_name("a".repeat(41)) fails Rejection.name
expect read_coffees("El Paraíso|Guji | el  PARAÍSO ") == ["El Paraíso", "Guji", "El Paraíso"]
expect read_coffees("Huila || Guji") fails Rejection.coffees
