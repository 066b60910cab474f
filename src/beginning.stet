// Naming the traveler, and dealing the moods.
import calls { Seen }
import server/backend { After, Tx, User }
import server/private_rows { Private }
import ../share/company { fewest_people }
import ../share/mood { Mood }
import ./access
import ./chance
import ./encounters
import ./expedition { Expedition }
import ./game { Game, Turn }
import ./state { State }

export mutation name_traveler(edit db: State, edit tx: Tx, code: Text, person_id: Text) {
  // Until the game begins, the host can name anyone else in it who hasn't met its passage in
  // another game, and that friend is the traveler.
  claim succeeds
    == ((old db).games.row(code) is some(row)
      and row.stage is :gathering
      and row.host_id == tx.user_id
      and person_id != row.host_id
      and (row.players.has(person_id) or row.traveler_id == person_id)
      and (if row.origin is some(origin) {
        encounters.knowledge(old db, origin, person_id) is :unseen
      }))

  claim if succeeds { db.games.row(code)?.traveler_id == person_id }

  game = access.game_for(db, tx.user_id, code, :arrange)
  if person_id == game.host_id {
    fail calls.invalid("You know the passage, so you can't be the traveler.")
  }

  if not game.includes(person_id) { fail calls.invalid("They're no longer in this game.") }
  encounters.check_can_travel(db, game, person_id)
  db.games.put(code, game.with_traveler(person_id))
}

// Who the host saw on each side. Beginning shows the passage to the players, which can't be undone.
pub data Sides { players: List<Text>, traveler_id: Text? }

export mutation begin(_user: User, code: Text, seen: Seen<Sides>) -> After<Beginning, ()> {
  After(Beginning { code, seen, deck: chance.shuffled_moods(), lot: chance.draw_lot() })
}

// `lot` decides who goes first.
data Beginning { code: Text, seen: Seen<Sides>, deck: chance.Deck, lot: Size }

Beginning is backend.Change {
  fn save(self, _user: User, edit db: State, edit tx: Tx) {
    game = access.game_for(db, tx.user_id, @code, :arrange)
    @seen.check_unchanged(
      Sides { players: game.players, traveler_id: game.traveler_id },
      "Someone has just joined, left or changed sides. Check who's here, and begin again.",
    )
    if game.headcount() < fewest_people {
      fail calls.invalid("It takes {fewest_people} people to play.")
    }

    traveler_id = game.traveler_id else fail calls.invalid("Name a traveler first.")
    encounters.meet(edit db, @code, game, traveler_id)

    if game.leg is some(leg) {
      db.expeditions.insert(leg.expedition, Expedition(@code, game))
    }

    deal(edit db, @code, game, @deck, @lot, tx.now)
  }
}

// Saves the game with its deal and its first turn.
pub fn deal(edit db: State, code: Text, game: Game, deck: chance.Deck, lot: Size, now: Moment) {
  first = Turn { number: 1, player_id: game.players[lot % game.players.size], began_at: now }
  dealt: List<Mood> = deck[..game.players.size]
  db.deals.put(code, Private(code, dealt))
  db.games.put(code, Game { ..game, stage: :weathering(first) })
}
