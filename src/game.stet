// What everyone in a game may know about it. Its secrets are in tables of their own.
import ../share/kind { Kind }
import ../share/mood { Mood }
import ../share/pace { Pace }

// `number` goes up with every turn, so it tells a page that's behind from one that isn't.
pub data Turn { number: Int, player_id: Text, began_at: Moment }

// A game that ended unread has no pick.
pub type Stage = gathering | weathering(Turn) | reading | finished(picked: Mood?, at: Moment)

// A game's place in an expedition, which goes by its first leg's code. `number` counts from 1.
pub data Leg { expedition: Text, number: Int }

pub data Game {
  place: Text,
  pace: Pace,
  host_id: Text,
  // Everyone but the traveler, in the order that they take turns.
  players: List<Text>,
  traveler_id: Text? = none,
  // These people still have the code, but can't join again.
  sent_away: List<Text> = [],
  stage: Stage = :gathering,
  carved_at: Moment,
  // The code of an earlier game, whose people are all invited to this one.
  follows: Text? = none,
  // When the move that left six words was made. An earlier release didn't save this.
  worn_down_at: Moment? = none,
  leg: Leg? = none,
  // The code of the finished game whose passage this one started with. No page is sent it.
  carved_from: Text? = none,
  // The code of the game that first had this passage, if that was another. Nor is this sent.
  origin: Text? = none,
} where players.has(host_id) and not (traveler_id is some(id) and players.has(id))

pub fn Game.includes(self, person_id: Str) -> Bool {
  @players.has(person_id) or @traveler_id == person_id
}

pub fn Game.everyone(self) -> List<Text> {
  claim if @traveler_id is some(id) { result == @players + [id] } else { result == @players }

  var ids = copy @players
  if @traveler_id is some(id) { ids.push(id) }
  ids
}

pub fn Game.headcount(self) -> Int { @everyone().size }

pub fn Game.kind(self) -> Kind {
  if @leg is none { :single } else { :expedition }
}

// The code of the game that first had this one's passage, which may be its `own_code`.
pub fn Game.passage_origin(self, own_code: Text) -> Text { @origin else own_code }

// Such a leg has no lobby, and so begins as it's carved.
pub fn Game.is_later_leg(self) -> Bool { @leg is some(leg) and leg.number > 1 }

pub fn Game.has_begun(self) -> Bool { @stage is not :gathering }
pub fn Game.is_finished(self) -> Bool { @stage is :finished(_, _) }

pub fn Game.is_waiting_for(self, person_id: Str) -> Bool {
  match @stage {
    :gathering => @host_id == person_id
    :weathering(turn) => turn.player_id == person_id
    :reading => @traveler_id == person_id
    :finished(_, _) => false
  }
}

pub fn Game.places_of(self, person_id: Str) -> Int {
  @players.count(id => id == person_id) + if @traveler_id == person_id { 1 } else { 0 }
}

pub fn Game.remove(edit self, person_id: Str) {
  require person_id != @host_id
  claim every id: Text {
    @places_of(id) == if id == person_id { 0 } else { old @places_of(id) }
  }

  if @traveler_id == person_id { @traveler_id = none }
  @players = @players.filter(id => id != person_id)
}

// Whoever was the traveler becomes a player again.
pub fn Game.with_traveler(self, person_id: Str) -> Game {
  require person_id != @host_id
  claim every id: Text {
    result.places_of(id) == if id == person_id { 1 } else { @places_of(id) }
  }

  claim if @includes(person_id) { result.headcount() <= @headcount() }

  Game { ..self, players: @everyone().filter(id => id != person_id), traveler_id: person_id }
}

pub fn Game.deadline(self, turn: Turn) -> Moment { turn.began_at + @pace.limit }

pub fn Game.pick_deadline(self) -> Moment? { @worn_down_at.map(at => at + @pace.time_to_pick) }

// A traveler who was already reading before there were deadlines has no time left.
pub fn Game.is_pick_overdue(self, now: Moment) -> Bool {
  deadline = @pick_deadline() else return true
  now >= deadline
}

pub fn Game.turn_after(self, turn: Turn, now: Moment) -> Turn {
  seat = @players.find(turn.player_id) else panic("only a player has a turn")
  Turn { number: turn.number + 1, player_id: @players[(seat + 1) % @players.size], began_at: now }
}
