// Carving a passage, which opens a game for friends to gather in, and thinking better of it.
import calls { Edit }
import server/backend { After, Tx, User }
import server/private_rows { Private }
import ./chance
import ./game { Game, Leg }
import ./state { State }
import ../share/passage { Passage }
import ./inscription { Inscription }
import ../share/kind { Kind }
import ../share/pace { Pace }
import ./access

// A host plays in every game that they carve, so nobody who's playing comes near this.
const most_games_a_day = 100

// Returns the new game's code.
export mutation carve(
  _user: User,
  passage: Passage,
  pace: Pace = :together,
  follows: Text? = none,
  kind: Kind = :single,
) -> After<Carving, Text> {
  After(Carving {
    code: chance.new_code(),
    place: chance.new_place(),
    passage,
    pace,
    follows,
    kind,
  })
}

data Carving { code: Text, place: Text, passage: Passage, pace: Pace, follows: Text?, kind: Kind }

Carving is backend.Change {
  fn save(self, _user: User, edit db: State, edit tx: Tx) -> Text {
    // The stone has the passage's words, in their order.
    claim if succeeds {
      db.stone(result) is some(stone)
        and stone.words.map(word => word.text) == passage.words_of(@passage)
    }

    if @follows is some(earlier) { _ = access.game_for(db, tx.user_id, earlier, :play_again) }
    check_can_add(db, tx.user_id, @code, tx.now)
    db.games.insert(@code, Game {
      place: @place,
      pace: @pace,
      host_id: tx.user_id,
      players: [tx.user_id],
      carved_at: tx.now,
      follows: @follows,
      leg: if @kind is :expedition { Leg { expedition: @code, number: 1 } } else { none },
    })

    db.stones.put(@code, Private(@code, Inscription(@passage)))
    @code
  }
}

pub fn check_can_add(db: State, host_id: Text, code: Text, now: Moment) {
  if db.carved_today(host_id, now) >= most_games_a_day {
    fail calls.invalid("You've carved {most_games_a_day} passages today. Rest your chisel.")
  }

  if db.games.has(code) { fail calls.invalid("The chisel slipped. Please try again.") }
}

// The change is to a Text, since only the new words have to make a Passage.
export mutation rewrite(edit db: State, edit tx: Tx, code: Text, change: Edit<Text>) -> Text {
  // What's saved is a fresh stone that meets today's count, whatever it replaces.
  claim if succeeds {
    db.stone(code) is some(stone)
      and 30 <= stone.words_left() <= 50
      and every word in stone.words { word.removal is none }
  }

  // It looks at the stone only for the host, so nobody else can use it to try a guess.
  claim before access.sight(_, _, read_code) {
    (old db).games.row(read_code)?.host_id == old tx.user_id
  }

  _ = access.game_for(db, tx.user_id, code, :arrange)
  text = change.over(access.whole_stone(db, tx.user_id, code).as_carved())
  stone = Inscription(Passage.of(text) else fail calls.invalid(passage.explain_refusal(text)))
  db.stones.put(code, Private(code, stone))
  stone.as_carved()
}

export mutation call_off(edit db: State, edit tx: Tx, code: Text) {
  // The host can call a game off until six words remain.
  claim succeeds
    == ((old db).games.row(code) is some(row)
      and row.host_id == tx.user_id
      and row.stage is :gathering | :weathering(_))

  game = access.game_for(db, tx.user_id, code, :call_off)
  if game.leg is some(leg) and game.has_begun() {
    var expedition = db.expedition_during(code, leg)
    if expedition.finished_legs.is_empty() {
      db.expeditions.remove(leg.expedition)
    } else {
      expedition.go_on_without(game.host_id, tx.now)
      db.expeditions.put(leg.expedition, expedition)
    }
  }

  db.games.remove(code)
  db.stones.remove(code)
  db.deals.remove(code)
}
