// How an expedition and its legs may change. `State.rules` asks these about every change, as it
// does those in rules.stet.
import ./expedition { Expedition }
import ./game { Game, Leg }

// This covers a game that has just been added. `before` and `after` are its expedition.
pub fn is_the_next_leg(code: Text, game: Game, before: Expedition?, after: Expedition?) -> Bool {
  if not game.is_later_leg() {
    return game.leg is none or game.leg == Leg { expedition: code, number: 1 }
  }

  was = before else return false
  next = was.next_leg() else return false
  game.leg?.number == next.number
    and game.pace == was.pace
    and game.host_id == next.carver_id
    and game.traveler_id == next.traveler_id
    and game.players == next.party.filter(id => id != next.traveler_id)
    and after == Expedition { ..was, phase: :in_play(code) }
}

// This says what mustn't happen to anyone in a new leg, and doesn't ask the rota.
pub fn wrongs_nobody(game: Game, expedition: Expedition?) -> Bool {
  if not game.is_later_leg() { return true }
  (some(party), some(traveler_id)) = (expedition, game.traveler_id) else return false
  game.everyone().all(id => party.rota.has(id) and not party.gone.has(id))
    and traveler_id != game.host_id
    and not party.traveled.has(traveler_id)
}
