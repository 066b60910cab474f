// Proofs that a game's screen gives no secret away. Each asks for the screen, swaps the secret for
// any other, and asks again. Nothing calls them, and `stet prove` shows that they're always true.
import server/backend { User }
import server/private_rows { Private }
import ../share/mood { Mood }
import ../share/passage
import ./game_view { Destination, GameView }
import ./inscription { Inscription }
import ./state { State }

// A refusal could give a secret away too.
type Outcome<T, E> = shown(T) | refused(E)

fn outcome<T, E>(ask: fn() -> T fails E) -> Outcome<T, E> {
  :shown(ask() catch refusal { return :refused(refusal) })
}

// The page asks `at_address`, and the proofs below are about `show`. For any game that exists, the
// two give the same answer or the same refusal.
pub fn shows_game_at_its_address(db: State, user: User, code: Text) -> ProofOnly<Bool>
    fails nothing {
  claim result

  if not db.games.has(code) { return proof_only(true) }
  first = outcome(() => game_view.at_address(user, db, code))
  second = outcome(() => Destination.game(game_view.show(user, db, code)))
  proof_only(identical(first, second))
}

// Someone outside the party is sent the same for a called-off leg as if its code had never been
// used.
pub fn hides_called_off_leg_from_outsiders(
  edit db: State,
  user: User,
  code: Text,
  expedition: Text,
) -> ProofOnly<Bool> fails nothing {
  claim result

  if db.expeditions.get(expedition)?.rota.has(user.id) == true { return proof_only(true) }

  db.called_off_legs.remove(code)
  first = outcome(() => game_view.at_address(user, db, code))
  db.called_off_legs.put(code, expedition)
  second = outcome(() => game_view.at_address(user, db, code))
  proof_only(identical(first, second))
}

// A stranger is sent the same whatever the stone is. So is everyone but the host while friends
// gather, since any of them may yet be named the traveler.
pub fn hides_passage_from_outsiders(
  edit db: State,
  user: User,
  code: Text,
  stone: Inscription,
  other: Inscription,
) -> ProofOnly<Bool> fails nothing {
  claim result

  game = db.games.get(code) else return proof_only(true)
  is_in_game = game.players.has(user.id) or game.traveler_id == user.id
  if game.host_id == user.id or (is_in_game and game.stage is not :gathering) {
    return proof_only(true)
  }

  db.stones.put(code, Private(code, stone))
  first = outcome(() => game_view.show(user, db, code))
  db.stones.put(code, Private(code, other))
  second = outcome(() => game_view.show(user, db, code))
  proof_only(identical(first, second))
}

// Until six words remain, the traveler is sent the same whatever the words are, and whichever have
// been removed. Only how many there are makes a difference.
pub fn hides_passage_from_traveler(
  edit db: State,
  user: User,
  code: Text,
  stone: Inscription,
  other: Inscription,
) -> ProofOnly<Bool> fails nothing {
  claim result

  game = db.games.get(code) else return proof_only(true)
  if game.traveler_id != user.id or stone.words_left() <= 6 { return proof_only(true) }
  if other.words.size != stone.words.size or other.words_left() != stone.words_left() {
    return proof_only(true)
  }

  db.stones.put(code, Private(code, stone))
  first = outcome(() => game_view.show(user, db, code))
  db.stones.put(code, Private(code, other))
  second = outcome(() => game_view.show(user, db, code))
  proof_only(identical(first, second))
}

// From then until the game is finished, the traveler is sent the same for any two stones that leave
// the same six words, whatever was removed, and whenever, wherever and by whom.
pub fn hides_removed_words_from_traveler(
  edit db: State,
  user: User,
  code: Text,
  stone: Inscription,
  other: Inscription,
) -> ProofOnly<Bool> fails nothing {
  claim result

  game = db.games.get(code) else return proof_only(true)
  if game.traveler_id != user.id or game.stage is not :reading { return proof_only(true) }
  if as_found(other) != as_found(stone) { return proof_only(true) }

  db.stones.put(code, Private(code, stone))
  first = outcome(() => game_view.show(user, db, code))
  db.stones.put(code, Private(code, other))
  second = outcome(() => game_view.show(user, db, code))
  proof_only(identical(first, second))
}

// Punctuation would hint at the sentences that a word came from.
fn as_found(stone: Inscription) -> List<Text> {
  stone.survivors().map(word => Text(passage.bare(word)))
}

// Until the game is finished, everyone is sent the same whatever moods the others hold. A
// stranger always is.
pub fn hides_others_moods(
  edit db: State,
  user: User,
  code: Text,
  deal: List<Mood>,
  other: List<Mood>,
) -> ProofOnly<Bool> fails nothing {
  claim result

  game = db.games.get(code) else return proof_only(true)
  is_in_game = game.players.has(user.id) or game.traveler_id == user.id
  if is_in_game and game.stage is :finished(_, _) { return proof_only(true) }
  if game.players.find(user.id) is some(seat) and deal.get(seat) != other.get(seat) {
    return proof_only(true)
  }

  db.deals.put(code, Private(code, deal))
  first = outcome(() => game_view.show(user, db, code))
  db.deals.put(code, Private(code, other))
  second = outcome(() => game_view.show(user, db, code))
  proof_only(identical(first, second))
}
