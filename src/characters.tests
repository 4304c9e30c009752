// Lists characters from Unicode's own tables, for tests that try every one of a kind.
import unicode

pub fn chars_with(property: Str) -> List<Char> {
  ranges = unicode.property_ranges(property) else panic("Unicode has no such property")
  var chars = List<Char>()
  for at in 0..ranges.size by 2 {
    for code in ranges[at]..=ranges[at + 1] {
      chars.push(Char.of(u32(code)) else panic("that isn't a character"))
    }
  }

  chars
}

// An ASCII character other than a space, as a full-width keyboard types it.
pub fn widened(byte: u8) -> Text { "{Char.of(u32(byte) + 0xfee0) else panic("it's ASCII")}" }
