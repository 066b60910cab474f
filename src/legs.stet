// What an expedition's members do between its legs, and what becomes of it if one is called off.
import calls { Seen }
import server/backend { After, Tx, User }
import server/private_rows { Private }
import ../share/company
import ../share/mood
import ../share/passage { Passage }
import ./access
import ./account
import ./beginning
import ./chance
import ./expedition { Expedition, NextLeg }
import ./game { Game, Leg }
import ./inscription { Inscription }
import ./new_games
import ./rules/lobby_rules
import ./state { State }

// Begins the next leg, and returns its code.
export mutation carve(
  _user: User,
  expedition_code: Text,
  seen: Seen<NextLeg>,
  passage: Passage,
) -> After<LegCarving, Text> {
  After(LegCarving {
    expedition_code,
    seen,
    passage,
    code: chance.new_code(),
    place: chance.new_place(),
    deck: chance.shuffled_moods(),
    lot: chance.draw_lot(),
  })
}

data LegCarving {
  expedition_code: Text,
  seen: Seen<NextLeg>,
  passage: Passage,
  code: Text,
  place: Text,
  deck: chance.Deck,
  lot: Size,
}

LegCarving is backend.Change {
  fn save(self, _user: User, edit db: State, edit tx: Tx) -> Text {
    // The leg is for the party and the traveler that its carver saw, and has the passage's words.
    claim if succeeds {
      (old db).expeditions.row(@expedition_code)?.next_leg() == @seen.value
        and db.games.row(result)?.traveler_id == @seen.value.traveler_id
        and db.stone(result) is some(stone)
        and stone.words.map(word => word.text) == passage.words_of(@passage)
    }

    // Everyone has one place in it, and each player has a mood of their own.
    claim if succeeds { lobby_rules.has_room_for_all(db.games.row(result)) }
    claim if succeeds {
      db.deal(result) is some(dealt)
        and db.games.row(result)?.players.size == dealt.size
        and mood.are_all_different(dealt)
    }

    (expedition, next) = access.leg_to_carve(db, tx.user_id, @expedition_code)
    @seen.check_unchanged(next, company.has_changed(account.name_of(db, next.traveler_id)))
    new_games.check_can_add(db, tx.user_id, @code, tx.now)
    game = Game {
      place: @place,
      pace: expedition.pace,
      host_id: tx.user_id,
      players: next.players(),
      traveler_id: next.traveler_id,
      carved_at: tx.now,
      leg: Leg { expedition: @expedition_code, number: next.number },
    }

    db.stones.put(@code, Private(@code, Inscription(@passage)))
    beginning.deal(edit db, @code, game, @deck, @lot, tx.now)
    db.expeditions.put(@expedition_code, Expedition { ..expedition, phase: :in_play(@code) })
    @code
  }
}

export mutation leave(edit db: State, edit tx: Tx, code: Text) {
  // A remaining member can leave whenever there's a leg to carve, and is then gone.
  claim succeeds
    == ((old db).expeditions.row(code) is some(row)
      and row.remains(tx.user_id)
      and row.next_leg() is not none)
  claim if succeeds {
    db.expeditions.row(code) is some(row) and row.gone.has(tx.user_id)
  }

  var expedition = access.between_legs(db, tx.user_id, code).0
  expedition.lose_member(tx.user_id, tx.now)
  db.expeditions.put(code, expedition)
}

// It names the leg and its carver, so that a stale screen can't leave someone else behind.
export mutation go_on_without(
  edit db: State,
  edit tx: Tx,
  code: Text,
  leg_number: Int,
  carver_id: Text,
) {
  // Once the carver's time is up, any other remaining member can go on, and the carver is gone.
  claim succeeds
    == ((old db).expeditions.row(code) is some(row)
      and row.remains(tx.user_id)
      and tx.user_id != carver_id
      and row.next_leg() is some(due)
      and due.number == leg_number
      and due.carver_id == carver_id
      and tx.now >= due.deadline)
  claim if succeeds {
    db.expeditions.row(code) is some(row) and row.gone.has(carver_id)
  }

  (found, next) = access.leg_awaited(db, tx.user_id, code)
  if next.number != leg_number or next.carver_id != carver_id {
    fail calls.invalid("The expedition has moved on since you chose. Have another look.")
  }

  if tx.now < next.deadline { fail calls.invalid("They still have time to carve.") }
  var expedition = found
  expedition.lose_member(carver_id, tx.now)
  db.expeditions.put(code, expedition)
}

// Calling off the first leg leaves no expedition. Calling off a later one counts as its host
// leaving, and its address then leads to the expedition.
pub fn note_called_off(edit db: State, code: Text, leg: Leg, host_id: Text, now: Moment) {
  var expedition = db.expedition_during(code, leg)
  if expedition.finished_legs.is_empty() {
    db.expeditions.remove(leg.expedition)
  } else {
    expedition.call_off_leg(host_id, now)
    db.expeditions.put(leg.expedition, expedition)
    db.called_off_legs.put(code, leg.expedition)
  }
}
