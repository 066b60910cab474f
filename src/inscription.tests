import sim
import unicode

pub fn stone_of(text: Str) -> Inscription {
  Inscription { words: passage.words_of(text).map(word => Word { text: word }) }
}

test "removing a repeated word takes only the one that was chosen" {
  var stone = stone_of("the king and the queen and the fool")
  stone.weather(3, "ann")
  expect stone.survivors().join(" ") == "the king and queen and the fool"
  stone.weather(5, "bo")
  expect stone.survivors().join(" ") == "the king and queen the fool"
  expect stone.words[3].removal == Removal { step: 1, player_id: "ann" }
  expect stone.words[5].removal == Removal { step: 2, player_id: "bo" }
}

test "a word that's gone, was never there or is one of the last six can't be removed" {
  var stone = stone_of("a b c d e f g h")
  stone.weather(0, "ann")
  expect stone.weather(0, "bo") fails Refusal.already_gone
  expect stone.weather(each(-1, 8), "bo") fails Refusal.no_such_word
  stone.weather(7, "bo")
  expect stone.weather(1, "ann") fails Refusal.worn_down
}

test "weathering matches crossing words off a list" (choices: List<u8>) {
  text: Passage = "ash oak ash elm yew oak ash elm ".repeat(5)
  var stone = Inscription(text)
  var words = passage.words_of(text), positions = List.filled_by(40, i => i)
  for choice in choices {
    if words.size == 6 { break }
    at = Int(choice) % words.size
    _ = words.remove(at)
    stone.weather(positions.remove(at), "ann")
    expect stone.survivors() == words
    expect stone.is_worn_down() == (words.size == 6)
  }
}

test "a saved stone whose thirtieth word is no longer a word still reads as it was carved" {
  var stone = stone_of("rock ".repeat(30))
  stone.words[29].text = "\u{301}"
  expect stone.as_text() == "rock ".repeat(29) + "\u{301}"
}

test "the old words make a new passage once they're shuffled" {
  words = List.filled_by(40, i => "rock{i}")
  expect not stone_of(words.reversed().join(" ")).is_same_passage(stone_of(words.join(" ")))
}

test "pairs go by today's words, if an earlier release divided the first passage differently" {
  first = Inscription { words: List.filled(7, Word { text: "wait...what" }) }
  expect stone_of("wait what ".repeat(7)).is_same_passage(first)
}

// Each row is one word, in ways that differ only in case, punctuation or how an accent is typed.
const ways_to_write: List<List<Text>> = [
  ["don't", "DON’T", "dont", "“Donʼt,”", "don`t", "don´t"],
  ["sınır", "SINIR", "sinir.", "SİNİR", "SI\u{307}NI\u{307}R"],
  ["well-known", "Wellknown!", "well‑known", "(well_known)", "well\u{ad}known"],
  ["straße", "STRASSE", "STRAẞE?"],
  ["café", "CAFÉ", "cafe\u{301}…"],
  ["cafe", "C.A.F.E."],
  ["οδός", "ΟΔΟΣ", "Οδός;"],
  ["צה\u{05f4}ל", "צה\"ל", "צהל"],
  ["1,000", "1.000", "1000"],
]

fn written_somehow(rows: [Int]) -> Inscription {
  stone_of(rows.map(row => sim.one_of(ways_to_write[row])).join(" "))
}

fn times_together(rows: [Int], left: Int, right: Int) -> Int {
  List.filled_by(rows.size - 1, at => at).count(at => rows[at] == left and rows[at + 1] == right)
}

test "it's the same passage just if twelve pairs are shared, however each word is written" (
  _run: Int,
) {
  // With this few words, about half of the draws share twelve pairs, and many repeat one.
  [first, rewrite] = List.filled_by(2, _ => {
    List.filled_by(30 + Sim.below(21), _ => Sim.below(ways_to_write.size))
  }) else never

  var shared = 0
  for left in 0..ways_to_write.size {
    for right in 0..ways_to_write.size {
      shared += min(times_together(first, left, right), times_together(rewrite, left, right))
    }
  }

  expect written_somehow(rewrite).is_same_passage(written_somehow(first)) == (shared >= 12)
}

test "a passage is the same in capitals, whichever letter it's written with" {
  for code in unicode.case_pairs() + [Int('ı'), Int('İ'), Int('ŉ'), Int('ﬁ')] {
    text = "a{Char(code)} ".repeat(13)
    expect stone_of(unicode.upper(text)).is_same_passage(stone_of(text))
  }
}
