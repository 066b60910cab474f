// Who may see and do what. Queries and mutations get their rows from these functions, and don't
// test the user themselves.
import calls
import server/private_rows
import ./game { Game }
import ./state { State }
import ./inscription { Inscription }

// The games that someone is in, with their codes.
pub fn games_of(db: State, user_id: Str) -> List<(Text, Game)> {
  db.games.all_with_key(it => it.person, user_id).to_list()
}

// Someone who isn't in a game can't tell whether it exists.
pub fn game(db: State, user_id: Str, code: Str) -> Game {
  if db.games.get(code) is some(found) and found.includes(user_id) { return found }
  fail calls.not_found("This game has been called off, or you aren't in it.")
}

// How much of a stone someone can see.
pub type Sight = nothing | whole(Inscription)

// This is the only way to read a stone.
pub fn sight(db: State, user_id: Str, code: Str) -> Sight {
  found = db.games.get(code) else return :nothing
  stored = db.stones.get(code) else return :nothing
  stone = stored.read(private_rows.read_as(code)) else return :nothing

  // Any of the others may yet be named the traveler.
  if user_id == found.host_id { :whole(stone) } else { :nothing }
}
