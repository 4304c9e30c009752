// What hosts call things. Each type is checked once, where it's read from a request or the disk.
import unicode
import server/account
import ./labels
import ./rejection { Rejection }

// The name of a tasting, a table or a taster, or the key of one.
pub type Name = Text where 1 <= it.size <= 40

pub type Coffee = Text where 1 <= it.size <= 100

// A name in a command that may give it to something. It may also be another spelling of one in use.
pub type TypedName { pub readonly key: Name, typed: Text }
  claim @key == key_of(@typed)

pub TypedName is Equal

// Names are compared by their keys, so that "Oslo" and "oslo" can't become two tables.
pub fn key_of(name: Str) -> Text { unicode.name_key(name) }

// Reads the key of a name that's being looked up. That asks less than giving a name does, so that a
// stricter rule for new ones doesn't put a saved tasting out of reach.
pub fn read_name(word: Str) -> Name { well_formed(key_of(word)) }

pub fn read_new_name(word: Str) -> TypedName {
  TypedName { key: fit_to_give(key_of(word)), typed: word }
}

// What to show, if the name does turn out to be new. Only then does its spelling matter.
pub fn TypedName.spelling(self) -> Name {
  claim if succeeds { result == @typed and not labels.has_label(result) }

  name = fit_to_give(@typed)

  // This waits until now because a saved name may be a look-alike that its build didn't know.
  if labels.has_lookalike(name) or labels.has_lookalike(@key) { fail Rejection.unclear }
  name
}

fn well_formed(text: Str) -> Name {
  for char in text.chars {
    is_separator = char.is_space() or unicode.is_punctuation_or_symbol(char)
    if is_separator and char is not '-' | '_' { fail Rejection.name }
  }

  Name.of(text) else fail Rejection.name
}

fn fit_to_give(text: Str) -> Name {
  name = well_formed(text)
  if not account.is_visible_name(name) { fail Rejection.name }

  // A speaker's name is shown beside their remarks, where it mustn't seem to name a cup.
  if labels.has_label(name) { fail Rejection.unclear }
  name
}

// Reads a list such as "Huila | Sidama | huila". A coffee that's repeated keeps its first spelling,
// so that from here on, duplicates are exactly the coffees that are equal.
pub fn read_coffees(list: Str) -> List<Coffee> {
  var spellings = Map<Text, Coffee>(), coffees = List<Coffee>()
  for item in list.split('|') {
    coffee = Coffee.of(single_spaced(item)) else fail Rejection.coffees
    key = unicode.name_key(single_spaced(visible(coffee)))
    if key.is_empty() { fail Rejection.coffees }
    coffees.push(spellings.get_or_insert(key, coffee))
  }

  coffees
}

fn single_spaced(text: Str) -> Text { unicode.words(text).join(" ") }

// Pasted text can carry a zero-width space or a soft hyphen that the host doesn't see.
fn visible(text: Str) -> Text {
  unicode.split_where(text, char => unicode.is_default_ignorable(char)).join("")
}

expect read_name("José") == "josé"
expect read_name("table_2-b") == "table_2-b"
expect read_new_name("ann-4K7") fails Rejection.unclear

expect read_new_name(each("ann-４Ｋ７", "ann-4\u{41a}7", "ann-4ᴋ7"))
  .spelling() fails Rejection.unclear

expect read_name("ann:") fails Rejection.name
expect read_name("a".repeat(41)) fails Rejection.name
expect read_coffees("El Paraíso|Guji | el  PARAÍSO ") == ["El Paraíso", "Guji", "El Paraíso"]
expect read_coffees("Huila || Guji") fails Rejection.coffees
