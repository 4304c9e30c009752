import ./characters { chars_with, with_invisible }

test "nothing invisible makes a new name that looks like another" {
  for typed in with_invisible("bo") { expect read_new_name(typed) fails Rejection.name }
}

// Each has places where an invisible character would come between a letter and its mark.
test "nothing invisible makes a different name, in any script" {
  name = each("محمّدرضا", "अनिल", "ශ්රී", "কো", "Nguye\u{302}\u{303}n", "I\u{307}z", "Νι\u{301}κος")
  for typed in with_invisible(name) { expect read_name(typed).find_in(["bo", name]) == 1 }
}

test "nothing invisible makes a coffee differ from its duplicate" {
  for typed in with_invisible("A B") { expect read_coffees("A B|{typed}") == ["A B", "A B"] }
}

expect read_coffees("A B|A \u{200b} B") == ["A B", "A B"]
expect read_coffees("Huila|\u{200b}") fails Rejection.coffees

// Persian and the Indic scripts spell with joiners and marks.
test "names and coffees in other scripts keep their spelling" {
  spelling = each("علی\u{200c}رضا", "अनिल", "ශ්\u{200d}රී", "nguyễn", "李娜", "оля")
  expect read_new_name(spelling).spelling() == spelling and read_coffees(spelling) == [spelling]
}

// A saved tasting may have a name that a new one couldn't.
expect read_name(each("spring\u{200b}", "3\u{432}1")) succeeds

// A name may be saved in lower case, so that has to find the same name again.
test "a canonical name is its own canonical form, and a name in lower case is the same name" {
  for char in chars_with("Changes_When_NFKC_Casefolded") {
    for mark in ["", "\u{301}", "\u{307}", "\u{345}"] {
      canonical = canonical_of("{char}{mark}")
      folded = fold("{char}{mark}")
      expect canonical_of(canonical) == canonical
        and fold(folded) == folded
        and canonical_of(folded) == canonical
    }
  }
}

// ## Which spellings are the same name

const accents = [
  "",
  "\u{300}",
  "\u{301}",
  "\u{304}",
  "\u{307}",
  "\u{308}",
  "\u{313}\u{342}",
  "\u{323}",
]

test "every letter is the same in either case, with any accent" {
  for char in chars_with("Cased").filter(char => unicode.is_letter(char)) {
    for accent in accents {
      letter = "{char}{accent}"
      expect canonical_of(unicode.upper(letter)) == canonical_of(letter)
      expect canonical_of(unicode.lower(letter)) == canonical_of(letter)
    }
  }
}

test "i, I, ı and İ are one letter, with any accent" {
  letter = each("I", "ı", "İ", "I\u{307}")
  for accent in accents {
    expect canonical_of("k{letter}{accent}s") == canonical_of("ki{accent}s")
  }
}

test "an accent makes a different letter, except on a Greek one, and the dot on an i" {
  for char in chars_with("Letter") {
    if unicode.nfd("{char}") != "{char}" { continue }

    // In lower case, the micro sign is Greek, and ﬁ ends with an i.
    base = unicode.fold_full("{char}").char_list().reversed()[0]
    for accent in accents[1..] {
      is_ignored = unicode.script(base) is :greek or (base is 'i' | 'ı' and accent == "\u{307}")
      expect (canonical_of("{char}{accent}") == canonical_of("{char}")) == is_ignored
    }
  }
}

test "no other two letters become one" {
  var seen = Map<Text, Text>()
  for char in chars_with("Letter") {
    if unicode.script(char) is :greek or char is 'ı' | 'İ' { continue }
    if unicode.is_default_ignorable(char) { continue }  // the Hangul fillers
    folded = unicode.name_key("{char}")
    expect seen.get_or_insert(canonical_of("{char}"), folded) == folded
  }

  expect canonical_of("ΑΒΓΔΕΖΗΘΙΚΛΜΝΞΟΠΡΣΤΥΦΧΨΩ") == "αβγδεζηθικλμνξοπρστυφχψω"
}
