// Lists characters from Unicode's own tables, for tests that try every one of a kind.
import unicode

pub fn chars_with(property: Str) -> List<Char> {
  ranges = unicode.property_ranges(property) else panic("Unicode has no such property")
  var chars = List<Char>()
  for at in 0..ranges.size by 2 {
    for code in ranges[at]..=ranges[at + 1] {
      chars.push(Char.of(u32(code)) else panic("that isn't a character"))
    }
  }

  chars
}

// The text with an invisible character in it, for each such character and each place.
pub fn with_invisible(text: Str) -> List<Text> {
  var spellings = List<Text>()
  for char in chars_with("Default_Ignorable_Code_Point") {
    for at in unicode.char_indices(text).map(((at, _)) => at) + [text.size] {
      spellings.push("{text[..at]}{char}{text[at..]}")
    }
  }

  spellings
}

// ASCII text as a full-width keyboard types it. With `is_wide`, only the characters that it picks
// are changed.
pub fn widened(text: Str, is_wide: [Bool] = []) -> Text {
  var typed = ""
  for at, byte in text.bytes {
    wide = Char.of(if byte == ' ' { 0x3000 } else { u32(byte) + 0xfee0 }) else panic("it's ASCII")
    typed.push_char(if is_wide.is_empty() or is_wide[at] { wide } else { Char(byte) })
  }

  typed
}

// The library has no tables for the next two, so they were listed from UnicodeData.txt.

// Besides the decimal digits, each character that has a digit's value there, or that's a number
// from 0 to 9 with DIGIT in its name.
pub const other_digits = [
  "²³¹፩፪፫፬፭፮፯፰፱᧚⁰⁴⁵⁶⁷⁸⁹₀₁₂₃₄₅₆₇₈₉①②", "③④⑤⑥⑦⑧⑨⑴⑵⑶⑷⑸⑹⑺⑻⑼⒈⒉⒊⒋⒌⒍⒎⒏⒐⓪⓵⓶⓷⓸⓹⓺",
  "⓻⓼⓽⓿❶❷❸❹❺❻❼❽❾➀➁➂➃➄➅➆➇➈➊➋➌➍➎➏➐➑➒𐋡", "𐋢𐋣𐋤𐋥𐋦𐋧𐋨𐋩𐩀𐩁𐩂𐩃𐹠𐹡𐹢𐹣𐹤𐹥𐹦𐹧𐹨𑁒𑁓𑁔𑁕𑁖𑁗𑁘𑁙𑁚𑇡𑇢",
  "𑇣𑇤𑇥𑇦𑇧𑇨𑇩𖺀𖺁𖺂𖺃𖺄𖺅𖺆𖺇𖺈𖺉𖺔𖺕𖺖𝍠𝍡𝍢𝍣𝍤𝍥𝍦𝍧𝍨𞣇𞣈𞣉", "𞣊𞣋𞣌𞣍𞣎𞣏🄀🄁🄂🄃🄄🄅🄆🄇🄈🄉🄊🄋🄌",
].join("")

// For each of A to Z, the characters whose names make them that letter circled, squared, a regional
// indicator or a small capital.
pub const styled_letters = [
  "ᴀⒶⓐ🄰🅐🅰🇦", "ʙⒷⓑ𐞄🄱🅑🅱🇧", "ᴄⒸⓒ🄫🄲🅒🅲🇨", "ᴅⒹⓓ🄳🅓🅳🆥🇩", "ᴇⒺⓔ🄴🅔🅴🇪", "Ⓕⓕꜰ🄵🅕🅵🇫", "ɢⒼⓖ𐞒🄶🅖🅶🇬", "ʜⒽⓗ𐞖🄷🅗🅷🇭",
  "ɪᶦⒾⓘ🄸🅘🅸🇮", "ᴊⒿⓙ🄹🅙🅹🇯", "ᴋⓀⓚ🄺🅚🅺🇰", "ʟᶫⓁⓛ🄻🅛🅻🇱", "ᴍⓂⓜ🄼🅜🅼🇲", "ɴᶰⓃⓝ🄽🅝🅽🇳", "ᴏⓄⓞ🄾🅞🅾🇴", "ᴘⓅⓟ🄿🅟🅿🆊🇵",
  "Ⓠⓠꞯ🅀🅠🆀🇶", "ʀⓇⓡ𐞪🄬🅁🅡🆁🇷", "Ⓢⓢꜱ🅂🅢🆂🇸", "ᴛⓉⓣ🅃🅣🆃🇹", "ᴜᶸⓊⓤ🅄🅤🆄🇺", "ᴠⓋⓥ🅅🅥🆅🇻", "ᴡⓌⓦ🅆🅦🆆🇼", "Ⓧⓧ🅇🅧🆇🇽",
  "ʏⓎⓨ𐞲🅈🅨🆈🇾", "ᴢⓏⓩ🅉🅩🆉🇿",
]
