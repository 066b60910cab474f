// What an expedition's members do between its legs.
import calls { Seen }
import server/backend { After, Tx, User }
import server/private_rows { Private }
import ../share/company
import ../share/passage { Passage }
import ./access
import ./account
import ./beginning
import ./chance
import ./expedition { Expedition, NextLeg }
import ./game { Game, Leg }
import ./gathering
import ./inscription { Inscription }
import ./state { State }

// Begins the next leg, and returns its code.
export mutation carve(
  _user: User,
  expedition_code: Text,
  seen: Seen<NextLeg>,
  passage: Passage,
) -> After<LegCarving, Text> {
  After(LegCarving {
    expedition_code,
    seen,
    passage,
    code: chance.new_code(),
    place: chance.new_place(),
    deck: chance.shuffled_moods(),
    lot: chance.draw_lot(),
  })
}

data LegCarving {
  expedition_code: Text,
  seen: Seen<NextLeg>,
  passage: Passage,
  code: Text,
  place: Text,
  deck: chance.Deck,
  lot: Size,
}

LegCarving is backend.Change {
  fn save(self, _user: User, edit db: State, edit tx: Tx) -> Text {
    // The leg is for the party and the traveler that its carver saw, and has the passage's words.
    claim if succeeds {
      (old db).expeditions.row(@expedition_code)?.next_leg() == @seen.value
        and db.games.row(result)?.traveler_id == @seen.value.traveler_id
        and db.stone(result) is some(stone)
        and stone.words.map(word => word.text) == passage.words_of(@passage)
    }

    (expedition, next) = access.leg_to_carve(db, tx.user_id, @expedition_code)
    @seen.check_unchanged(next, company.has_changed(account.name_of(db, next.traveler_id)))
    gathering.check_can_add(db, tx.user_id, @code, tx.now)
    game = Game {
      place: @place,
      pace: expedition.pace,
      host_id: tx.user_id,
      players: next.party.filter(id => id != next.traveler_id),
      traveler_id: next.traveler_id,
      carved_at: tx.now,
      leg: Leg { expedition: @expedition_code, number: next.number },
    }

    db.stones.put(@code, Private(@code, Inscription(@passage)))
    beginning.deal(edit db, @code, game, @deck, @lot, tx.now)
    db.expeditions.put(@expedition_code, Expedition { ..expedition, phase: :in_play(@code) })
    @code
  }
}
