test "words are divided by any space, and keep their punctuation" {
  expect words_of(" I came,\n\tI\u{a0}saw. ") == ["I", "came,", "I", "saw."]
  expect words_of("").is_empty()
}

test "a dash or an ellipsis ends a word, but a hyphen or an apostrophe doesn't" {
  expect words_of("well-worn—don't…go") == ["well-worn—", "don't…", "go"]
}

const nine_words = "wait...what well--no king,and 1,000 U.S. well-known"

test "a word ends at dots, hyphens or a comma, though no space follows" {
  expect words_of(nine_words)
    == ["wait...", "what", "well--", "no", "king,", "and", "1,000", "U.S.", "well-known"]
  expect Passage.of(nine_words + " rock".repeat(21)) is not none
  expect Passage.of(nine_words + " rock".repeat(42)) is none
  expect words_of("why?because look:here") == ["why?", "because", "look:", "here"]
}

test "other joins stay one word, with all their punctuation" {
  word = each(`"wonder..."`, "10:30", "don't", "end.Then", "“...and")
  expect words_of(word) == [word]
}

table Piece | text: Str | is_letters: Bool {
  english   | "king"    | true
  initial   | "U"       | true
  hebrew    | "שלום"    | true
  astral    | "𐐀"       | true
  number    | "10"      | false
}

table Join       | text: Str | divides: Bool {
  dots           | ".."      | true
  more_dots      | "...."    | true
  hyphens        | "--"      | true
  more_hyphens   | "---"     | true
  comma          | ","       | true
  semicolon      | ";"       | true
  colon          | ":"       | true
  question       | "?"       | true
  exclamation    | "!"       | true
  quoted_first   | "”?!"     | true
  abbreviated    | ".,"      | true
  dot            | "."       | false
  hyphen         | "-"       | false
  dot_and_hyphen | ".-"      | false
  hyphen_and_dot | "-."      | false
  apostrophe     | "'"       | false
  slash          | "/"       | false
  quoted_last    | ",“"      | false
}

test "however words are run together, each can be taken by itself, and no mark is lost" (
  first: Piece,
  rest: List<(Join, Piece)>,
) {
  var expected = List<Text>(), word = Text(first.text)
  for (join, piece) in rest {
    word.add(join.text)
    if join.divides and piece.is_letters { expected.push(replace(edit word, "")) }
    word.add(piece.text)
  }

  expected.push(word)
  expect words_of(expected.join("")) == expected
  expect words_of(expected.join(" ")) == expected
}

test "punctuation, emoji and invisible characters aren't words" {
  expect words_of("wait - ... ___ ❤️ \u{200d} \u{3164} 42") == ["wait", "42"]
}

test "a keycap emoji or a stray accent isn't a word" {
  expect words_of("wait #\u{fe0f}\u{20e3} \u{301} here") == ["wait", "here"]
}

test "of all Unicode's characters, just the visible letters and digits are words by themselves" {
  set_time_limit(2m)
  for number in 0..=0x10ffff {
    c = Char.of(number) else continue
    category = unicode.category(c).label
    is_word =
      (category.starts_with("L") or category is "Nd" | "Nl") and not unicode.is_default_ignorable(c)
    expect (number, words_of("{c}").size) == (number, if is_word { 1 } else { 0 })
  }
}

test "a bare word loses only the punctuation at its ends" {
  expect bare("“Don't!”") == "Don't"
  expect bare("cafe\u{301},") == "cafe\u{301}"
}

test "a passage has 30 to 50 words" {
  expect Passage.of("stone ".repeat(each(30, 40, 50))) is not none
  expect Passage.of("stone ".repeat(each(0, 29, 51))) is none
  expect Passage.of("stone - ".repeat(20)) is none
}

test "a word has up to 30 characters" {
  expect Passage.of("stone ".repeat(39) + "é".repeat(30)) is not none
  expect Passage.of("stone ".repeat(39) + "é".repeat(31)) is none
}

test "the longest words fit with room to spare, up to 10,000 bytes in all" {
  longest = "{"𐐀".repeat(30)} ".repeat(50)
  expect Passage.of(longest + " ".repeat(10_000 - longest.size)) is not none
  expect Passage.of(longest + " ".repeat(10_001 - longest.size)) is none
}

test "thirty words can't bring a megabyte of dots with them" {
  expect Passage.of("stone ".repeat(30) + ". ".repeat(500_000)) is none
}

test "a refusal gives the first limit that's passed, to the byte" {
  too_long = "That's far too long. Carve between 30 and 50 words."
  wrong_count = "Carve between 30 and 50 words."
  expect explain_refusal("stone ".repeat(each(0, 29, 51))) == wrong_count
  expect explain_refusal("é".repeat(31) + " \"\u{0}\\") == wrong_count
  expect explain_refusal("stone ".repeat(39) + "é".repeat(31)) == "Keep each word to 30 characters."
  expect explain_refusal(" ".repeat(10_000)) == wrong_count
  expect explain_refusal("stone ".repeat(30).pad_end(10_000) + each("a", "𐐀", "𐐀𐐀")) == too_long
}

test "dividing a passage's words again changes nothing" (text: Text) {
  expect words_of(words_of(text).join(" ")) == words_of(text)
}

test "saved words come back from their text, even if they'd be divided differently today" (
  text: Text,
) {
  saved: List<Text> = ["wait...what"] + words_of(text)
  expect saved_words_of(text_of(saved)) == saved
}
