// Which way a passage is read. A browser would go by its first letter, so one foreign word could
// turn a remnant round. This goes by most of its words.
import unicode

// Returns a value for the `dir` attribute.
pub fn of(text: Str) -> Literal {
  var lead = 0
  for word in unicode.words(text) { lead += leaning(word) }
  if lead > 0 { "rtl" } else { "ltr" }
}

// This is 1 for a word that's read from the right, -1 from the left, and 0 for a number.
fn leaning(word: Str) -> Int {
  for c in word.chars {
    if unicode.is_letter(c) {
      return if is_read_from_right(c) { 1 } else { -1 }
    }
  }

  0
}

// These are the blocks that Unicode sets aside for such scripts, as for Hebrew and Arabic.
fn is_read_from_right(letter: Char) -> Bool {
  Int(letter) is 0x590..=0x8ff | 0xfb1d..=0xfdff | 0xfe70..=0xfeff | 0x10800..=0x10fff
    | 0x1e800..=0x1efff
}
