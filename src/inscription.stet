// The words on the stone. A word that's weathered away keeps its place in the list and is only
// marked, so a position always means the same occurrence, and the marks are the replay.
import ../share/passage { Passage, remnant_size }

// `step` is 1 for the first word to go, 2 for the second, and so on.
pub data Removal { step: Int, player_id: Text }

pub data Word { text: Text, removal: Removal? = none }

pub fn Word.survives(self) -> Bool { @removal is none }

pub data Inscription { words: List<Word> }

pub fn Inscription.new(text: Passage) -> Inscription {
  claim result.words.map(word => word.text) == passage.words_of(text)
  claim every word in result.words { word.removal is none }
  claim 30 <= result.words_left() <= 50

  // Every other save waits while this runs, so whatever is in the text, there's little of it.
  claim text.size <= 10_000

  Inscription { words: passage.words_of(text).map(word => Word { text: word }) }
}

// The saved words aren't divided again, since an earlier release may have counted differently.
pub fn Inscription.unweathered(self) -> Inscription {
  Inscription { words: @words.map(word => Word { text: word.text }) }
}

// This may not be a Passage, if an earlier release carved the stone and counted differently.
pub fn Inscription.as_text(self) -> Text { passage.text_of(@words.map(word => word.text)) }

// Unrelated passages have many words in common, but few pairs of neighbors.
const pairs_of_same_passage = 12

// Whether someone who knows `first` is taken to know this too.
pub fn Inscription.is_same_passage(self, first: Inscription) -> Bool {
  var unmatched = first.pairs(), shared = 0
  for pair in @pairs() {
    at = unmatched.find(pair) else continue
    _ = unmatched.swap_remove(at)
    shared += 1
  }

  shared >= pairs_of_same_passage
}

// Each word with the next. They're divided again, since an earlier release may have carved them.
fn Inscription.pairs(self) -> List<(Text, Text)> {
  keys = passage.words_of(@as_text()).map(passage.comparison_key)
  var pairs = List<(Text, Text)>()
  for at in 1..keys.size { pairs.push((keys[at - 1], keys[at])) }
  pairs
}

pub fn Inscription.words_left(self) -> Int {
  claim result == @words.count(word => word.removal is none)

  @words.count(word => word.survives())
}

pub fn Inscription.words_gone(self) -> Int { @words.size - @words_left() }

// How many words have been removed, and how many more will be.
pub data Progress { gone: Int, to_go: Int }

pub fn Inscription.progress(self) -> Progress {
  Progress { gone: @words_gone(), to_go: @words_left() - remnant_size }
}

pub fn Inscription.is_worn_down(self) -> Bool {
  claim result == (@words.count(word => word.removal is none) == 6)

  @words_left() == remnant_size
}

pub fn Inscription.survivors(self) -> List<Text> {
  // They're the words that haven't been removed, in the order that they were carved.
  claim result == @words.filter(word => word.removal is none).map(word => word.text)

  var found = List<Text>()
  for word in @words {
    if word.survives() { found.push(word.text) }
  }

  found
}

// The words as the traveler finds them, once the stone is worn down.
pub fn Inscription.remnant(self) -> List<Text> {
  @survivors().map(word => Text(passage.bare(word)))
}

pub type Refusal = no_such_word | already_gone | worn_down

pub fn Inscription.weather(edit self, position: Int, player_id: Str) {
  // Any surviving word can be removed, until six remain.
  claim succeeds
    == (old @words_left() > 6 and (old @words).get(position) is some(word) and word.removal is none)
  claim if fails { identical(self, old self) }

  // No word is moved or rewritten.
  claim @words.size == (old @words).size
  claim every i in 0..@words.size { @words[i].text == (old @words)[i].text }

  // The chosen word goes and no other does, even one that's spelled the same.
  claim if succeeds { @words[position].removal?.player_id == player_id }
  claim every i in 0..@words.size { i == position or @words[i] == (old @words)[i] }
  claim if succeeds { @words_left() == old @words_left() - 1 }

  if @words_left() <= remnant_size { fail Refusal.worn_down }
  chosen = @words.get(position) else fail Refusal.no_such_word
  if not chosen.survives() { fail Refusal.already_gone }
  @words[position].removal = Removal { step: @words_gone() + 1, player_id }
}
