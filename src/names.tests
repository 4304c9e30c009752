import ./characters { chars_with }

// The text with an invisible character in it, for each such character and each place.
fn with_invisible(text: Str) -> List<Text> {
  var spellings = List<Text>()
  for char in chars_with("Default_Ignorable_Code_Point") {
    for at in 0..=text.size { spellings.push("{text[..at]}{char}{text[at..]}") }
  }

  spellings
}

test "nothing invisible makes a new name that looks like another" {
  for typed in with_invisible("bo") { expect read_new_name(typed) fails Rejection.name }
}

test "nothing invisible makes a coffee differ from its duplicate" {
  for typed in with_invisible("A B") { expect read_coffees("A B|{typed}") == ["A B", "A B"] }
}

expect read_coffees("A B|A \u{200b} B") == ["A B", "A B"]
expect read_coffees("Huila|\u{200b}") fails Rejection.coffees

// Persian and the Indic scripts spell with joiners and marks.
test "names and coffees in other scripts keep their spelling" {
  spelling = each("علی\u{200c}رضا", "अनिल", "ශ්\u{200d}රී", "nguyễn", "李娜", "оля")
  expect read_new_name(spelling).spelling() == spelling and read_coffees(spelling) == [spelling]
}

// A saved tasting may have a name that a new one couldn't.
expect read_name(each("spring\u{200b}", "3\u{432}1")) succeeds

// Earlier builds saved a name's key in its place, so that has to find the same name again.
test "a key is its own key" {
  for char in chars_with("Changes_When_NFKC_Casefolded") {
    for mark in ["", "\u{301}", "\u{307}", "\u{345}"] {
      key = key_of("{char}{mark}")
      expect key_of(key) == key
    }
  }
}
