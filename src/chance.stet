// Everything that's drawn at random.
import clock
import ../share/mood { Mood, are_all_different }

// No two of these look alike, so a code can be read aloud or copied by hand.
const code_letters = "23456789ABCDEFGHJKMNPQRSTUVWXYZ"
const code_length = 8

// A game's code is its address and its invitation, so it mustn't be guessable.
pub fn new_code() -> Text {
  var code = ""
  for _ in 0..code_length {
    code.push_char(Char(code_letters[clock.random_id(code_letters.size)]))
  }

  code
}

const place_names: List<Text> = [
  "Raven", "Heron", "Juniper", "Thistle", "Ember", "Hermit's", "Shepherd's", "Pilgrim's",
  "Windy", "Hollow", "Broken", "Silver", "Kestrel", "Marmot", "Thunder", "Lantern",
]

const landforms: List<Text> = [
  "Pass", "Crag", "Ridge", "Bluff", "Tor", "Gorge", "Ledge", "Spur", "Notch", "Fell", "Gap", "Peak",
]

// The traveler sees a game's name, so it's drawn at random. One that the host chose could give the
// passage away.
pub fn new_place() -> Text { "{one_of(place_names)} {one_of(landforms)}" }

pub fn place_other_than(taken: Str) -> Text {
  loop {
    place = new_place()
    if place != taken { return place }
  }
}

fn one_of(choices: [Text]) -> Text { choices[Random.below(choices.size)] }

pub type Deck = List<Mood> where it.size == Mood.all.size and are_all_different(it)

pub fn shuffled_moods() -> Deck {
  var deck = List<Mood>()
  for mood in Mood.all { deck.insert(Random.below(deck.size + 1), mood) }
  deck
}

// Every number of players divides 840, so a lot's remainder favors none of them.
pub fn draw_lot() -> Size { Random.below(840) }
