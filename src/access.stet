// Who may see and do what. Queries and mutations get their rows from these functions, and don't
// test the user themselves.
import calls
import server/private_rows
import ./game { Game }
import ./state { State }
import ./inscription { Inscription }

// The games that someone is in, with their codes.
pub fn games_of(db: State, user_id: Str) -> List<(Text, Game)> {
  db.games.all_with_key(it => it.person, user_id).to_list()
}

// Someone who isn't in a game can't tell whether it exists.
pub fn game(db: State, user_id: Str, code: Str) -> Game {
  if db.games.get(code) is some(found) and found.includes(user_id) { return found }
  fail calls.not_found("This game has been called off, or you aren't in it.")
}

// Whoever has a game's code is invited.
pub fn game_to_join(db: State, _user_id: Str, code: Str) -> Game {
  db.games.get(code)
    else fail calls.not_found("No game is open to join with that code. It may have begun already.")
}

// To arrange a game is to choose its people or its passage.
pub type Action = arrange | leave

// Returns the game if the user may do `action` in it now.
pub fn game_for(db: State, user_id: Str, code: Str, action: Action) -> Game {
  found = game(db, user_id, code)
  if refusal(action, part_in(found, user_id)) is some(reason) { fail calls.forbidden(reason) }
  found
}

type Part = host | player

fn part_in(found: Game, user_id: Str) -> Part {
  if user_id == found.host_id { :host } else { :player }
}

// The first row that matches wins.
table refusal(action: Action, part: Part) -> Str? {
  :arrange | :host => none
  :arrange | _     => "Only the host can do that."
  :leave   | :host => "The host can't leave their own game."
  :leave   | _     => none
}

// How much of a stone someone can see.
pub type Sight = nothing | whole(Inscription)

// This is the only way to read a stone.
pub fn sight(db: State, user_id: Str, code: Str) -> Sight {
  found = db.games.get(code) else return :nothing
  stored = db.stones.get(code) else return :nothing
  stone = stored.read(private_rows.read_as(code)) else return :nothing

  // Any of the others may yet be named the traveler.
  if user_id == found.host_id { :whole(stone) } else { :nothing }
}
