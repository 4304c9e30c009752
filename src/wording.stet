// Takes the labels out of what a taster says, and puts a listener's in their place.
import unicode
import server/store
import ./labels { Label, Sheet, has_label, is_label_at, label_size, label_starts }
import ./lookalikes { has_lookalike }
import ./rejection { Rejection }

const max_remark_size = 1_000
const max_mentions = 2 * labels.max_samples

// The text before, between and after a remark's labels. It has none itself, so no label can reach
// a listener without being translated.
pub type Wording { gaps: List<Text> }
  where not gaps.is_empty() and gaps.all(gap => not has_label(gap))
  // No label touches a letter, a digit or another label, so filling one in can't make a second.
  claim every at in 1..@gaps.size {
    not is_in_word(@gaps[at - 1], @gaps[at - 1].size - 1)
      and not is_in_word(@gaps[at], 0)
      and (at == 1 or not @gaps[at - 1].is_empty())
  }

pub Wording is store.Row, Equal

// How many labels were taken out.
pub fn Wording.blanks(self) -> Size { @gaps.size - 1 }

// Returns the wording, and the labels that were in it, in order and in upper case.
pub fn split(typed: Str) -> (Wording, List<Label>) {
  claim never panics
  claim succeeds
    == (typed.size <= max_remark_size
      and is_clear(labels.with_ascii_width(typed).bytes)
      and not has_lookalike(labels.with_ascii_width(typed)))

  // All that's taken out is labels, and putting them back gives what was typed.
  claim if succeeds {
    result.1.size == result.0.blanks()
      and (every label in result.1 { label_starts(label.bytes, 0) })
      and is_tidied(labels.with_ascii_width(typed).bytes, result.0.filled(result.1))
  }

  if typed.size > max_remark_size { fail Rejection.long }
  text = labels.with_ascii_width(typed)

  // Guessing which label it is could name the wrong cup, since a Cyrillic Р is a P or an R.
  if has_lookalike(text) { fail Rejection.lookalike }

  var gaps = List<Text>(), found = List<Label>(), gap_start = 0
  for at in 0..text.size {
    invariant gaps.size == found.size and gap_start <= text.size and gap_start <= at + 2
    invariant is_tidied(text.bytes[..gap_start], woven(gaps, found, found.size))
    invariant every label in found { label_starts(label.bytes, 0) }
    invariant gap_start == 0
      or (is_label_at(text, gap_start - 3) and not is_in_word(text, gap_start))
    invariant (gap_start == 0) == found.is_empty()
    invariant every i in gap_start..at { not label_starts(text.bytes, i) }
    invariant every i, gap in gaps {
      not is_in_word(gap, gap.size - 1)
        and (i == 0 or (not gap.is_empty() and not is_in_word(gap, 0)))
    }

    invariant found.size == labels_before(text.bytes, at)
    invariant every i in 0..at {
      if label_starts(text.bytes, i) { stands_apart(text.bytes, i) }
    }

    if not is_label_at(text, at) { continue }

    // In "lot17A23" it may or may not be a label, and either guess could mislead the listener.
    end = at + label_size
    if is_in_word(text, at - 1) or is_in_word(text, end) { fail Rejection.unclear }
    gaps.push(text[gap_start..at])
    found.push(text[at..end].upper_ascii())
    gap_start = end
  }

  if found.size > max_mentions { fail Rejection.long }
  gaps.push(text[gap_start..])
  (Wording { gaps }, found)
}

// Only ASCII counts, since Chinese and Japanese put no spaces around a label.
fn is_in_word(text: Str, at: Int) -> Bool {
  text.get(at) is some(byte) and (byte.is_digit() or byte.is_letter())
}

// Whether one of this table's labels was left in the words because it has spaces or hyphens between
// its characters, as in "4 K-7".
pub fn Wording.has_spaced_label(self, sheet: Sheet) -> Bool {
  @gaps.any(gap => {
    chars = unicode.char_indices(gap).filter(((_, char)) => not is_spacing(char))
    any at in 2..chars.size {
      (start, first) = chars[at - 2]
      (end, last) = chars[at]
      first.is_digit()
        and last.is_digit()
        and not is_in_word(gap, start - 1)
        and not is_in_word(gap, end + 1)
        and Label.of("{first}{chars[at - 1].1}{last}".upper_ascii()) is some(label)
        and sheet.labels.has(label)
    }
  })
}

fn is_spacing(char: Char) -> Bool { char.is_space() or char is '-' | '－' }

pub fn Wording.fill(self, replacements: [Label]) -> Text {
  require replacements.size == @blanks()
  claim result.bytes == @filled(replacements)
  claim has_only_labels(result.bytes, replacements)

  var text = @gaps[0]
  for at, label in replacements {
    invariant text.bytes == woven(@gaps, replacements, at) + @gaps[at].bytes
    invariant has_only_labels(text.bytes, replacements)

    spec gap = @gaps[at + 1]
    proof joining_makes_no_label(text.bytes + label.bytes, gap.bytes, replacements)
    text.add("{label}{@gaps[at + 1]}")
  }

  text
}

// ## What the claims mean

// The wording with these labels in its blanks.
pub spec fn Wording.filled(self, mentions: [Label]) -> [u8] {
  woven(@gaps, mentions, mentions.size) + @gaps[@gaps.size - 1].bytes
}

// The first `count` gaps, each followed by its label.
spec fn woven(gaps: [Text], mentions: [Label], count: Int) -> [u8] {
  if not (0 < count <= min(gaps.size, mentions.size)) { return [] }
  woven(gaps, mentions, count - 1) + gaps[count - 1].bytes + mentions[count - 1].bytes
}

// Whatever a reader could take for a label is one of these.
pub spec fn has_only_labels(text: [u8], allowed: [Label]) -> Bool {
  every at in 0..text.size {
    if label_starts(text, at) {
      any label in allowed { label.bytes == text[at..at + 3] }
    }
  }
}

// The same text, except that each label's letter is in upper case.
spec fn is_tidied(typed: [u8], tidied: [u8]) -> Bool {
  tidied.size == typed.size and every at, byte in typed {
    tidied[at] == if label_starts(typed, at - 1) { byte.upper_ascii() } else { byte }
  }
}

// There aren't too many labels, and none is inside a word.
spec fn is_clear(text: [u8]) -> Bool {
  labels_before(text, text.size) <= max_mentions and every at in 0..text.size {
    if label_starts(text, at) { stands_apart(text, at) }
  }
}

spec fn labels_before(text: [u8], end: Int) -> Int {
  range_list(0, end).count(at => label_starts(text, at))
}

spec fn stands_apart(text: [u8], label_at: Int) -> Bool {
  not is_word_byte(text, label_at - 1) and not is_word_byte(text, label_at + 3)
}

spec fn is_word_byte(text: [u8], at: Int) -> Bool {
  0 <= at < text.size and text[at] is '0'..='9' | 'A'..='Z' | 'a'..='z'
}

pub proof fn joining_makes_no_label(left: [u8], right: [u8], allowed: [Label]) {
  require has_only_labels(left, allowed) and has_only_labels(right, allowed)
  require not is_word_byte(left, left.size - 1) or not is_word_byte(right, 0)
  claim has_only_labels(left + right, allowed)
}
