// Which way a passage is read. A browser would go by its first letter, so one foreign word could
// turn a remnant round. This goes by most of its words.
import unicode

// Returns a value for the `dir` attribute.
pub fn of(text: Str) -> Literal {
  if lead(text) > 0 { "rtl" } else { "ltr" }
}

// Neighboring words that are read the same way, by their positions. `end` is just past the last.
pub data Run { key start: Int, end: Int, direction: Literal }

// As in an ordinary line of text, a number goes with the word before it.
pub fn runs(words: [Text]) -> List<Run> {
  var found = List<Run>(), direction = of(words.join(" "))
  for position, word in words {
    if lead(word) != 0 { direction = of(word) }
    if found.last()?.direction == direction {
      found[found.size - 1].end += 1
    } else {
      found.push(Run { start: position, end: position + 1, direction })
    }
  }

  found
}

fn lead(text: Str) -> Int { unicode.words(text).sum(leaning) }

// This is 1 for a word that's read from the right, -1 from the left, and 0 for a number.
fn leaning(word: Str) -> Int {
  for c in word.chars {
    if unicode.is_letter(c) {
      return if is_read_from_right(c) { 1 } else { -1 }
    }
  }

  0
}

// These are the blocks that Unicode sets aside for such scripts, as for Hebrew and Arabic.
fn is_read_from_right(letter: Char) -> Bool {
  Int(letter) is 0x590..=0x8ff | 0xfb1d..=0xfdff | 0xfe70..=0xfeff | 0x10800..=0x10fff
    | 0x1e800..=0x1efff
}
