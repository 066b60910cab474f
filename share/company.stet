// How many people a game has, counting the host and the traveler.

// It takes two players to pull in different directions.
pub const fewest_people = 3

// With more, a player might get only two turns.
pub const most_people = 9

// Why an expedition's next leg wasn't carved. Either the page or the server may notice first.
pub fn has_changed(traveler_name: Str) -> Text {
  "The party has changed, and this leg is now for {traveler_name}. Carve it again when you're ready."
}
