// What hosts call things. Each type is checked once, where it's read from a request or the disk.
import unicode
import server/account
import ./labels { has_label }
import ./lookalikes { has_lookalike }
import ./rejection { Rejection }

// The name of a tasting, a table, a taster or an attribute.
pub type Name = Text where 1 <= it.size <= 40

pub type Coffee = Text where 1 <= it.size <= 100

// ## The three forms of a name

// A name in a command. It may be new, or any spelling of one that's in use.
pub type TypedName {
  // As it was sent, such as "Νίκος". A new name is saved and shown this way.
  typed: Text,

  // In lower case, such as "νίκοσ". A tasting is saved under this. Earlier builds compared names by
  // it, so it also tells apart two saved names that now count as the same.
  pub readonly folded: Text,

  // Without what varies within one name, such as "νικοσ". Two names are the same if these are
  // equal. It's never saved or shown.
  pub readonly canonical: Text,
}
  claim @canonical == canonical_of(@typed) and @folded == fold(@typed)

pub TypedName is Equal

pub fn TypedName.new(word: Str) -> TypedName {
  folded = fold(word)
  TypedName { typed: word, canonical: simplified(folded), folded }
}

pub fn fold(name: Str) -> Text { unicode.name_key(name) }

pub fn canonical_of(name: Str) -> Text { simplified(fold(name)) }

// Leaves out what varies within one name: Turkish pairs i with İ and ı with I, Greek capitals drop
// their accents, and Persian and Indic names are typed with and without invisible joiners.
fn simplified(folded: Str) -> Text {
  var plain = "", base = ' '
  for char in unicode.nfd(visible(folded)).chars {
    if unicode.category(char) is not :nonspacing_mark {
      base = if char == 'ı' { 'i' } else { char }
      plain.push_char(base)
    } else if unicode.script(base) is not :greek and (base, char) != ('i', '\u{307}') {
      plain.push_char(char)
    }
  }

  unicode.nfc(plain)
}

// Pasted text can carry a zero-width space or a soft hyphen that the host doesn't see.
fn visible(text: Str) -> Text {
  var seen = ""
  for char in text.chars {
    if not unicode.is_default_ignorable(char) { seen.push_char(char) }
  }

  seen
}

// The position of the name that this is a spelling of. An earlier build may have saved two that now
// count as the same, and then each is found by its own spelling.
pub fn TypedName.find_in(self, names: [Name]) -> Size? {
  claim match result {
    some(at) => at < names.size and canonical_of(names[at]) == @canonical
    none => every name in names { canonical_of(name) != @canonical }
  }

  claim if any name in names { fold(name) == @folded } {
    result is some(at) and fold(names[at]) == @folded
  }

  names.find_where(name => fold(name) == @folded)
    else names.find_where(name => canonical_of(name) == @canonical)
}

// The store's rules may only call code that's proved to return, which `canonical_of` isn't, since
// it could run out of memory.
pub spec fn are_different_names(one: Str, other: Str) -> Bool {
  if canonical_of(one) returns first and canonical_of(other) returns second { first != second }
}

// ## The rules for a name

// A name passes these in order, as far as its command takes it.
type Stage =
  | looked_up   // Any command has it.
  | may_be_new  // Its command could give it to something, unless it's in use.
  | is_new      // It isn't in use, so it will be saved and shown as it was typed.

fn TypedName.check(self, stage: Stage) {
  match stage {
    // This asks little, so that a stricter rule for new names doesn't put a saved one out of reach.
    :looked_up => {
      for char in @folded.chars {
        is_separator = char.is_space() or unicode.is_punctuation_or_symbol(char)
        if is_separator and char is not '-' | '_' { fail Rejection.name }
      }

      if Name.of(@folded) is none and Name.of(@canonical) is none { fail Rejection.name }
    }

    // A speaker's name is shown beside their remarks, where it mustn't seem to name a cup.
    :may_be_new => {
      if not account.is_visible_name(@folded) { fail Rejection.name }
      if has_label(@folded) { fail Rejection.unclear }
    }

    // Only now does it matter how the name was typed. Look-alikes wait until now too, because a
    // saved name may be one that its build didn't know.
    :is_new => {
      if Name.of(@typed) is none or Name.of(@folded) is none { fail Rejection.name }
      if not account.is_visible_name(@typed) { fail Rejection.name }
      if has_label(@typed) { fail Rejection.unclear }
      if has_lookalike(@typed) or has_lookalike(@folded) { fail Rejection.unclear }
    }
  }
}

// Reads a name that's only being looked up.
pub fn read_name(word: Str) -> TypedName {
  name = TypedName(word)
  name.check(:looked_up)
  name
}

// Reads a name that a command may give to something.
pub fn read_new_name(word: Str) -> TypedName {
  name = read_name(word)
  name.check(:may_be_new)
  name
}

// What to save and show, once a name from `read_new_name` has turned out to be new.
pub fn TypedName.spelling(self) -> Name {
  claim if succeeds { result == @typed and not has_label(result) }
  claim if succeeds { Name.of(@folded) is not none }

  @check(:is_new)
  @typed
}

// ## The word again

// A host ends SEAT with this to ask for a new key. If they leave out the table or the taster, the
// word lands in that one's place. So no new table or taster may have it as a name.
pub const again = "again"

// Whether this is any spelling of that word.
pub fn TypedName.is_again(self) -> Bool { @canonical == again }

// What the claims mean by a name that isn't that word. It's written apart from `is_again`, so that
// a slip there is noticed, and it has `returns` for the same reason as `are_different_names`.
pub spec fn differs_from_again(name: Str) -> Bool {
  if canonical_of(name) returns canonical { canonical != "again" }
}

// ## Coffees

// Reads a list such as "Huila | Sidama | huila". A coffee that's repeated keeps its first spelling,
// so that from here on, duplicates are exactly the coffees that are equal.
pub fn read_coffees(list: Str) -> List<Coffee> {
  var spellings = Map<Text, Coffee>(), coffees = List<Coffee>()
  for item in list.split('|') {
    coffee = Coffee.of(single_spaced(item)) else fail Rejection.coffees
    canonical = canonical_of(single_spaced(visible(coffee)))
    if canonical.is_empty() { fail Rejection.coffees }
    coffees.push(spellings.get_or_insert(canonical, coffee))
  }

  coffees
}

fn single_spaced(text: Str) -> Text { unicode.words(text).join(" ") }

expect TypedName("Νίκος") is TypedName { folded: "νίκοσ", canonical: "νικοσ", .. }
expect read_name("José").canonical == "josé"
expect read_name("table_2-b").canonical == "table_2-b"
expect read_new_name("ann-4K7") fails Rejection.unclear

expect read_new_name(each("ann-４Ｋ７", "ann-4\u{41a}7", "ann-4ᴋ7"))
  .spelling() fails Rejection.unclear

expect read_name("ann:") fails Rejection.name
expect read_name("a".repeat(41)) fails Rejection.name
expect read_coffees("El Paraíso|Guji | el  PARAÍSO ") == ["El Paraíso", "Guji", "El Paraíso"]
expect read_coffees("Huila || Guji") fails Rejection.coffees
