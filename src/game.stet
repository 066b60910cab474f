// What everyone in a game may know about it. Its secrets are in tables of their own.

pub data Game {
  place: Text,
  host_id: Text,
  // Everyone but the traveler, in the order that they take turns.
  players: List<Text>,
  carved_at: Moment,
}

pub fn Game.includes(self, person_id: Str) -> Bool { @players.has(person_id) }
pub fn Game.headcount(self) -> Int { @players.size }

pub fn Game.remove(edit self, person_id: Str) { @players.retain(id => id != person_id) }
