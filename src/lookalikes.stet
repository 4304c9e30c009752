// Spots what a reader would take for a label, though it isn't typed as one.
import unicode
import ./labels { any_label_letter, is_label_at }

// Whether a reader could find a label here that `is_label_at` can't: one that has another script's
// digits or letter, styled characters, or something invisible inside it.
pub fn has_lookalike(text: Str) -> Bool { count_labels(as_read(text)) > count_labels(text) }

fn count_labels(text: Str) -> Int {
  var count = 0
  for at in 0..text.size {
    if is_label_at(text, at) { count += 1 }
  }

  count
}

// The text as a reader sees it. A Cyrillic or Greek letter could mean several of ours, but this is
// only for counting labels. So any label's letter will do for it, and 0 will do for any digit.
fn as_read(text: Str) -> Text {
  // Digits come first, since NFKC would turn ⑶ into (3).
  var zeroed = ""
  for char in text.chars {
    zeroed.push_char(if is_any_digit(char) { '0' } else { char })
  }

  var plain = ""
  for char in unicode.nfkc(zeroed).chars {
    is_mark = unicode.category(char) is :nonspacing_mark | :enclosing_mark
    if is_mark or unicode.is_default_ignorable(char) { continue }
    plain.push_char(if could_stand_for_a_letter(char) { any_label_letter } else { unstyled(char) })
  }

  plain
}

// The library knows only the decimal digits. The rest have Unicode's Numeric_Type of Digit, or are
// among the later ones that it calls digits without giving them that type.
fn is_any_digit(char: Char) -> Bool {
  match char {
    '⁰' | '¹' | '²' | '³' | '⁴'..='⁹' | '₀'..='₉' => true
    '⓪' | '①'..='⑨' | '⓵'..='⓽' | '⓿' | '❶'..='❾' | '➀'..='➈' | '➊'..='➒' => true
    '⑴'..='⑼' | '⒈'..='⒐' | '🄀'..='🄌' => true
    '\u{1369}'..='\u{1371}' => true                                // Ethiopic
    '\u{19da}' => true                                             // New Tai Lue
    '\u{102e1}'..='\u{102e9}' => true                              // Coptic
    '\u{10a40}'..='\u{10a43}' => true                              // Kharoshthi
    '\u{10e60}'..='\u{10e68}' => true                              // Rumi
    '\u{11052}'..='\u{1105a}' => true                              // Brahmi
    '\u{111e1}'..='\u{111e9}' => true                              // Sinhala
    '\u{16e80}'..='\u{16e89}' | '\u{16e94}'..='\u{16e96}' => true  // Medefaidrin
    '\u{1d360}'..='\u{1d368}' => true                              // counting rods
    '\u{1e8c7}'..='\u{1e8cf}' => true                              // Mende Kikakui
    else => unicode.is_digit(char)
  }
}

// From A to Z. Unicode has none for X.
const small_capitals = "ᴀʙᴄᴅᴇꜰɢʜɪᴊᴋʟᴍɴᴏᴘꞯʀꜱᴛᴜᴠᴡXʏᴢ".char_list()

// The letter for a circled, boxed or small-capital one that NFKC leaves as it is.
fn unstyled(char: Char) -> Char {
  place = match char {
    '🅐'..='🅩' => Int(char) - Int('🅐')
    '🅰'..='🆉' => Int(char) - Int('🅰')
    '🇦'..='🇿' => Int(char) - Int('🇦')  // Outside a flag, these are drawn as boxed letters.
    '🆊' => return 'P'
    '🆥' => return 'D'
    else => small_capitals.find(char) else return char
  }

  Char(u8(Int('A') + place))
}

// On a Cyrillic or Greek keyboard, people pick a label's letter by its look or by its sound. As
// labels.stet does, this leaves out those in times and sizes, such as 2м30с, 1ч15 and 3х2.
fn could_stand_for_a_letter(char: Char) -> Bool {
  unicode.script(char) is :cyrillic | :greek
    and unicode.lower_char(char) is not 'м' | 'с' | 'ч' | 'х' | 'μ' | 'χ'
}
