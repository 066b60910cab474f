// Who has met a passage that's been carved again. It's in several games, so each has to keep its
// traveler from the words that the others show. A passage goes by its origin, which is the code of
// the game that first had it.
import calls
import ./account
import ./game { Game }
import ./state { State }

// A traveler is shown the passage when their game is finished, and never if it's called off.
pub type Encounter = as_player | as_traveler(code: Text)

pub type Knowledge = unseen | traveling | seen

pub fn knowledge(db: State, origin: Text, person_id: Text) -> Knowledge {
  if db.encounters.get((origin, person_id)) is some(encounter) {
    :as_traveler(code) = encounter else return :seen
    if db.games.get(code) is some(journey) {
      return if journey.is_finished() { :seen } else { :traveling }
    }
  }

  if db.games.get(origin) is some(first) and first.includes(person_id) { :seen } else { :unseen }
}

pub fn check_can_travel(db: State, game: Game, person_id: Text) {
  if game.origin is some(origin) and knowledge(db, origin, person_id) is not :unseen {
    name = account.name_of(db, person_id)
    fail calls.invalid(
      "{name} has met this passage before, so someone else has to be the traveler."
    )
  }
}

// Notes that a game's people are about to meet its passage, or refuses if that would spoil it for
// a traveler, here or in another game.
pub fn meet(edit db: State, code: Text, game: Game, traveler_id: Text) {
  origin = game.origin else return
  check_can_travel(db, game, traveler_id)
  if game.players.first_where(id => knowledge(db, origin, id) is :traveling) is some(id) {
    name = account.name_of(db, id)
    fail calls.invalid("{name} is this passage's traveler in another game, and can't see it yet.")
  }

  for seat, id in game.players {
    invariant every noted in game.players[..seat] {
      db.encounters.row((origin, noted)) == Encounter.as_player
    }

    db.encounters.put((origin, id), :as_player)
  }

  db.encounters.put((origin, traveler_id), :as_traveler(code))
}
