// How the games that share a passage may change. `State.rules` asks these about every change. They
// don't use `encounters.knowledge`, so that a slip there can't pass for the rule.
import ./encounters { Encounter }
import ./game { Game }
import ./rules
import ./state { State }

// A game starts with its source's origin, and only its host's rewrite in the lobby can change that.
pub fn keeps_origin(db: State, before: Game?, after: Game?, user_id: Str) -> Bool {
  game = after else return true
  if before is some(was) {
    return game.origin == was.origin or (game.stage is :gathering and was.host_id == user_id)
  }

  earlier = game.carved_from else return game.origin is none
  game.origin == (db.games.get(earlier)?.origin else earlier)
}

pub fn spoils_no_traveler(db: State, before: Game?, after: Game?) -> Bool {
  game = after else return true
  (some(origin), some(traveler_id)) = (game.origin, game.traveler_id) else return true
  if not rules.is_beginning(before, after) { return true }
  is_newcomer = db.games.get(origin)?.includes(traveler_id) != true
    and match db.encounters.get((origin, traveler_id)) {
      none => true
      some(:as_player) => false
      some(:as_traveler(code)) => not db.games.has(code)
    }

  is_newcomer and game.players.all(id => not is_under_way(db, db.encounters.get((origin, id))))
}

fn is_under_way(db: State, encounter: Encounter?) -> Bool {
  encounter is some(:as_traveler(code))
    and db.games.get(code) is some(journey)
    and journey.stage is not :finished(_, _)
}

// Here `db` is as the change leaves it.
pub fn notes_everyone(db: State, code: Text, before: Game?, after: Game?) -> Bool {
  game = after else return true
  (some(origin), some(traveler_id)) = (game.origin, game.traveler_id) else return true
  if not rules.is_beginning(before, after) { return true }
  db.encounters.get((origin, traveler_id)) == Encounter.as_traveler(code)
    and game.players.all(id => db.encounters.get((origin, id)) == Encounter.as_player)
}

// A traveler may go on to play once their game is over, or to travel again if it was called off.
pub fn forgets_nothing(db: State, before: Encounter?, after: Encounter?) -> Bool {
  match (before, after) {
    (none, _) => true
    (some(:as_traveler(_)), some(:as_player)) => not is_under_way(db, before)
    (some(:as_traveler(code)), some(:as_traveler(_))) => after == before or not db.games.has(code)
    else => after == before
  }
}
