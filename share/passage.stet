// How a passage is divided into words. The page counts them as they're typed, and the server counts
// them again. Here and on the stone, a *text* is one string, and *words* are a list.
import json
import unicode

pub const fewest_words = 30
pub const most_words = 50
pub const remnant_size = 6

// A longer word wouldn't fit on the stone.
const longest_word = 30

// This counts what's between the words too. The most that the words themselves can take is 6,000.
const most_bytes = 10_000

pub type Passage = Text
  where it.size <= most_bytes, "That's far too long. Carve between 30 and 50 words.",
    fewest_words <= words_of(it).size <= most_words, "Carve between 30 and 50 words.",
    words_of(it).all(word => word.char_count() <= longest_word), "Keep each word to 30 characters."

// Gives Passage's own message for a text that isn't one. `Passage.of` doesn't say which condition
// failed, but a reader such as JSON's does.
pub fn explain_refusal(text: Str) -> Text {
  // One character past the limit, of up to four bytes, is enough to show that a text is too long.
  encoded = json.encode(Text(text.first_bytes(most_bytes + 4)))
  _ = json.decode<Passage>(encoded) catch refusal { return "{refusal.reason}" }
  panic("only a text that isn't a passage is explained")
}

// Words keep their punctuation. Anything that has no letter or digit, such as a lone dash, is left
// out, since removing it would waste a turn.
pub fn words_of(text: Str) -> List<Text> {
  spaced = text.replace("—", "— ").replace("–", "– ").replace("…", "… ")
  unicode.words(spaced).filter(has_letter_or_digit).flat_map(divide_at_pauses)
}

// The host's page is sent a stone's words as one text, since that's what a rewrite edits.
pub fn text_of(saved_words: [Text]) -> Text { saved_words.join(" ") }

// Undoes `text_of`. `words_of` might not, if an earlier release divided the words differently.
pub fn saved_words_of(text: Str) -> List<Text> { text.split(' ').list().map(word => Text(word)) }

// A word ends at any of these if a letter comes straight after. One dot or hyphen doesn't end it,
// which keeps "U.S." and "well-known" whole.
const pauses = ["..", "--", ",", ";", ":", "?", "!"]

fn divide_at_pauses(run: Str) -> List<Text> {
  var words = List<Text>(), word = ""
  for c in run.chars {
    is_letter = unicode.is_letter(c) and is_part_of_word(c)

    // A pause that has no word before it, as in "...and", stays on the one after.
    if is_letter and pauses.any(pause => word.ends_with(pause)) and has_letter_or_digit(word) {
      words.push(replace(edit word, ""))
    }

    word.push_char(c)
  }

  words.push(word)
  words
}

// An accent is part of a word, but isn't one by itself.
fn has_letter_or_digit(word: Str) -> Bool {
  for c in word.chars {
    if is_part_of_word(c) and unicode.mark_category(c) is none { return true }
  }

  false
}

// A word without the punctuation at its ends, which is how the traveler finds it.
pub fn bare(word: Str) -> Str { unicode.trim_where(word, c => not is_part_of_word(c)) }

// What two words are compared by when a rewrite is judged. It has no case, no punctuation and no
// difference between "i" and "ı", so it's never shown to anyone.
pub fn comparison_key(word: Str) -> Text {
  var key = "", base = ' '
  for c in unicode.nfd(unicode.name_key(word).replace("ı", "i")).chars {
    if not is_part_of_word(c) or is_apostrophe_letter(c) { continue }
    if unicode.mark_category(c) is none { base = c }
    if not changes_with_case(base, c) { key.push_char(c) }
  }

  key
}

// Unicode counts these as letters, as in "ʼ" and "ʻ", but people type "'" for them too.
fn is_apostrophe_letter(c: Char) -> Bool { Int(c) is 0x2b9..=0x2bf }

// In capitals, a Turkish i gains a dot, and a Greek letter loses its accent.
fn changes_with_case(base: Char, mark: Char) -> Bool {
  (base == 'i' and mark == '\u{307}') or (unicode.script(base) is :greek and mark == '\u{301}')
}

fn is_part_of_word(c: Char) -> Bool {
  c != '_' and unicode.is_word_char(c) and not unicode.is_default_ignorable(c)
}
