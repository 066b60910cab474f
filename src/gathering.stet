// Carving a passage, which opens a game for friends to gather in. The host's other calls are in
// this module's parts. A call's address has its module's name, and open pages keep using it after a
// deploy, so they aren't modules of their own.
import calls { Edit }
import server/backend { After, Tx, User }
import server/private_rows { Private }
import ./chance
import ./game { Game, Leg }
import ./state { State }
import ../share/passage { Passage, remnant_size }
import ./inscription { Inscription }
import ../share/kind { Kind }
import ../share/pace { Pace }
import ./access
import ./legs
import ./new_games

part gathering/carving_again, gathering/rewriting, gathering/calling_off

// Returns the new game's code.
export mutation carve(
  _user: User,
  passage: Passage,
  pace: Pace = :together,
  follows: Text? = none,
  kind: Kind = :single,
) -> After<Carving, Text> {
  After(Carving {
    code: chance.new_code(),
    place: chance.new_place(),
    passage,
    pace,
    follows,
    kind,
  })
}

data Carving { code: Text, place: Text, passage: Passage, pace: Pace, follows: Text?, kind: Kind }

Carving is backend.Change {
  fn save(self, _user: User, edit db: State, edit tx: Tx) -> Text {
    // The stone has the passage's words, in their order.
    claim if succeeds {
      db.stone(result) is some(stone)
        and stone.words.map(word => word.text) == passage.words_of(@passage)
    }

    if @follows is some(earlier) { _ = access.game_for(db, tx.user_id, earlier, :play_again) }
    new_games.check_can_add(db, tx.user_id, @code, tx.now)
    game = new_lobby(@code, @place, @pace, @kind, tx.user_id, tx.now)
    db.games.insert(@code, Game { ..game, follows: @follows })
    db.stones.put(@code, Private(@code, Inscription(@passage)))
    @code
  }
}

fn new_lobby(code: Text, place: Text, pace: Pace, kind: Kind, host_id: Text, now: Moment) -> Game {
  Game {
    place,
    pace,
    host_id,
    players: [host_id],
    carved_at: now,
    leg: if kind is :expedition { Leg { expedition: code, number: 1 } } else { none },
  }
}
