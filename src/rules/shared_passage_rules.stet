// How the games that share a passage may change. These don't use `encounters.knowledge`, so that a
// slip there can't pass for the rule.
import server/saved_state { Tx }
import ../encounters { Encounter }
import ../game { Game }
import ../inscription { Inscription }
import ../state { State, unsealed }
import ./beginning_rules

pub fn check(before: State, after: State, edit tx: Tx) {
  is_carved_again_fairly = after.games.all_changes(before.games, (code, was, game) => {
    (none, some(earlier)) = (was, game?.carved_from) else return true
    may_carve_again(before.games.get(earlier), tx.user_id)
      and has_same_words(unsealed(before.stones.get(earlier)), unsealed(after.stones.get(code)))
  })

  kept_carving_again = tx.keeps_rule(
    "only someone in a finished game carves its passage again, word for word",
    is_carved_again_fairly,
  )
  proved require kept_carving_again

  shows_no_traveler =
    after.games.all_changes(before.games, (_, was, game) => spoils_no_traveler(before, was, game))
  kept_from_travelers =
    tx.keeps_rule("a passage's traveler isn't shown it by any other game", shows_no_traveler)
  proved require kept_from_travelers

  notes_encounters = after.games.all_changes(before.games, (code, was, game) => {
    keeps_origin(before, was, game, tx.user_id) and notes_everyone(after, code, was, game)
  })

  keeps_encounters = after.encounters.all_changes(before.encounters, (_, was, encounter) => {
    forgets_nothing(before, was, encounter)
  })

  kept_encounters =
    tx.keeps_rule("whoever has met a passage is remembered", notes_encounters and keeps_encounters)
  proved require kept_encounters
}

fn may_carve_again(earlier: Game?, user_id: Str) -> Bool {
  earlier is some(game) and game.stage is :finished(_, _) and game.includes(user_id)
}

fn has_same_words(first: Inscription?, again: Inscription?) -> Bool {
  (some(was), some(stone)) = (first, again) else return false
  stone.words.map(word => word.text) == was.words.map(word => word.text)
}

// A game starts with its source's origin, and only its host's rewrite in the lobby can change that.
fn keeps_origin(db: State, before: Game?, after: Game?, user_id: Str) -> Bool {
  game = after else return true
  if before is some(was) {
    return game.origin == was.origin or (game.stage is :gathering and was.host_id == user_id)
  }

  earlier = game.carved_from else return game.origin is none
  game.origin == (db.games.get(earlier)?.origin else earlier)
}

fn spoils_no_traveler(db: State, before: Game?, after: Game?) -> Bool {
  game = after else return true
  (some(origin), some(traveler_id)) = (game.origin, game.traveler_id) else return true
  if not beginning_rules.is_beginning(before, after) { return true }
  is_newcomer = db.games.get(origin)?.includes(traveler_id) != true
    and match db.encounters.get((origin, traveler_id)) {
      none => true
      some(:as_player) => false
      some(:as_traveler(code)) => not db.games.has(code)
    }

  is_newcomer and game.players.all(id => not is_under_way(db, db.encounters.get((origin, id))))
}

fn is_under_way(db: State, encounter: Encounter?) -> Bool {
  encounter is some(:as_traveler(code))
    and db.games.get(code) is some(journey)
    and journey.stage is not :finished(_, _)
}

// Here `db` is as the change leaves it.
fn notes_everyone(db: State, code: Text, before: Game?, after: Game?) -> Bool {
  game = after else return true
  (some(origin), some(traveler_id)) = (game.origin, game.traveler_id) else return true
  if not beginning_rules.is_beginning(before, after) { return true }
  db.encounters.get((origin, traveler_id)) == Encounter.as_traveler(code)
    and game.players.all(id => db.encounters.get((origin, id)) == Encounter.as_player)
}

// A traveler may go on to play once their game is over, or to travel again if it was called off.
fn forgets_nothing(db: State, before: Encounter?, after: Encounter?) -> Bool {
  match (before, after) {
    (none, _) => true
    (some(:as_traveler(_)), some(:as_player)) => not is_under_way(db, before)
    (some(:as_traveler(code)), some(:as_traveler(_))) => after == before or not db.games.has(code)
    else => after == before
  }
}
