// Takes the labels out of what a taster says, and puts a listener's in their place.
import server/store
import ./labels { Label, has_label, is_label_at, label_size }
import ./rejection { Rejection }

const max_remark_size = 1_000
const max_mentions = 2 * labels.max_samples

// The text before, between and after a remark's labels. It has none itself, so no label can reach
// a listener without being translated.
pub type Wording { gaps: List<Text> }
  where not gaps.is_empty() and gaps.all(gap => not has_label(gap))

pub Wording is store.Row, Equal

// Returns the wording, and the labels that were in it, in order and in upper case.
pub fn split(typed: Str) -> (Wording, List<Label>) {
  if typed.size > max_remark_size { fail Rejection.long }
  text = labels.with_ascii_width(typed)
  var gaps = List<Text>(), found = List<Label>(), gap_start = 0
  for at in 0..text.size {
    if not is_label_at(text, at) { continue }

    // In "lot17A23" it may or may not be a label, and either guess could mislead the listener.
    end = at + label_size
    if is_in_word(text, at - 1) or is_in_word(text, end) { fail Rejection.unclear }
    gaps.push(text[gap_start..at])
    found.push(text[at..end].upper_ascii())
    gap_start = end
  }

  if found.size > max_mentions { fail Rejection.long }
  gaps.push(text[gap_start..])
  (Wording { gaps }, found)
}

// Only ASCII counts, since Chinese and Japanese put no spaces around a label.
fn is_in_word(text: Str, at: Int) -> Bool {
  text.get(at) is some(byte) and (byte.is_digit() or byte.is_letter())
}

pub fn Wording.fill(self, replacements: [Label]) -> Text {
  require replacements.size == @gaps.size - 1

  var text = @gaps[0]
  for at, label in replacements { text.add("{label}{@gaps[at + 1]}") }

  text
}
