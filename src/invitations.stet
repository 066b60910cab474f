// Joining a game by its code, and leaving it again before it begins.
import calls
import server/backend { Tx, User }
import ../share/company { most_people }
import ../share/kind { Kind }
import ./access
import ./account
import ./state { State }
import ./game { Game }

// This is all that a code shows to someone who hasn't joined.
pub data Invitation {
  key code: Text,
  place: Text,
  kind: Kind,
  host_name: Text,
  headcount: Int,
  has_joined: Bool,
}

fn Invitation.new(db: State, user_id: Str, code: Str, game: Game) -> Invitation {
  Invitation {
    code,
    place: game.place,
    kind: game.kind(),
    host_name: account.name_of(db, game.host_id),
    headcount: game.headcount(),
    has_joined: game.includes(user_id),
  }
}

export query show(user: User, db: State, code: Text) -> Invitation {
  Invitation(db, user.id, code, access.game_to_join(db, user.id, code))
}

// When friends play again, the last game's screen invites them, so nobody has to pass a code round.
export query to_play_again(user: User, db: State, code: Text) -> List<Invitation> {
  // There are no more invitations than the last game had people. Each is from one of them, and
  // to a game that the user hasn't been sent away from.
  claim if succeeds {
    db.games.row(code) is some(last)
      and result.size <= last.headcount()
      and every invitation in result {
        db.games.row(invitation.code) is some(next)
          and last.includes(next.host_id)
          and not next.sent_away.has(user.id)
      }
  }

  access.sequels(db, user.id, code)
    .map(((next_code, game)) => Invitation(db, user.id, next_code, game))
}

export mutation join(edit db: State, edit tx: Tx, code: Text) {
  var game = access.game_to_join(db, tx.user_id, code)
  if game.includes(tx.user_id) { return }
  if game.headcount() >= most_people {
    fail calls.invalid("This game is full. It has room for {most_people} people.")
  }

  game.players.push(tx.user_id)
  db.games.put(code, game)
}

export mutation leave(edit db: State, edit tx: Tx, code: Text) {
  var game = access.game_for(db, tx.user_id, code, :leave)
  game.remove(tx.user_id)
  db.games.put(code, game)
}

export mutation send_away(edit db: State, edit tx: Tx, code: Text, person_id: Text) {
  // Until the game begins, the host can send away anyone else who has an account, even if they've
  // just left. They're then out of the game, and on the list of those who can't join it.
  claim succeeds
    == ((old db).games.row(code) is some(row)
      and row.stage is :gathering
      and row.host_id == tx.user_id
      and person_id != row.host_id
      and (old db).names.has(person_id))
  claim if succeeds {
    db.games.row(code) is some(row)
      and row.sent_away.has(person_id)
      and not row.players.has(person_id)
      and row.traveler_id != person_id
  }

  var game = access.game_for(db, tx.user_id, code, :arrange)
  if person_id == game.host_id { fail calls.invalid("The host can't leave their own game.") }
  if not db.names.has(person_id) { fail calls.invalid("There's no such person.") }
  game.remove(person_id)
  if not game.sent_away.has(person_id) { game.sent_away.push(person_id) }
  db.games.put(code, game)
}
