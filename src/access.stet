// Who may see and do what. Queries and mutations get their rows from these functions, and don't
// test the user themselves.
import calls
import server/private_rows
import ./game { Game, Stage }
import ./state { State }
import ./inscription { Inscription, Progress }
import ../share/mood { Mood }

// The games that someone is in, with their codes.
pub fn games_of(db: State, user_id: Str) -> List<(Text, Game)> {
  db.games.all_with_key(it => it.person, user_id).to_list()
}

// Someone who isn't in a game can't tell whether it exists.
pub fn game(db: State, user_id: Str, code: Str) -> Game {
  if db.games.get(code) is some(found) and found.includes(user_id) { return found }
  fail calls.not_found("This game has been called off, or you aren't in it.")
}

// Whoever has a game's code is invited, until it begins.
pub fn game_to_join(db: State, user_id: Str, code: Str) -> Game {
  if db.games.get(code) is some(found) and (not found.has_begun() or found.includes(user_id)) {
    return found
  }

  fail calls.not_found("No game is open to join with that code. It may have begun already.")
}

// To arrange a game is to choose its people or its passage.
pub type Action = arrange | leave

// Returns the game if the user may do `action` in it now.
pub fn game_for(db: State, user_id: Str, code: Str, action: Action) -> Game {
  found = game(db, user_id, code)
  if refusal(action, part_in(found, user_id), found.stage) is some(reason) {
    fail calls.forbidden(reason)
  }

  found
}

type Part = host | player

fn part_in(found: Game, user_id: Str) -> Part {
  if user_id == found.host_id { :host } else { :player }
}

// The first row that matches wins.
table refusal(action: Action, part: Part, stage: Stage) -> Str? {
  :arrange | :host | :gathering => none
  :arrange | :host | _          => "The game has already begun."
  :arrange | _     | _          => "Only the host can do that."
  :leave   | :host | _          => "The host can't leave their own game."
  :leave   | _     | :gathering => none
  :leave   | _     | _          => "The game has already begun."
}

// How much of a stone someone can see.
pub type Sight = nothing | from_afar(Progress) | whole(Inscription)

// This is the only way to read a stone.
pub fn sight(db: State, user_id: Str, code: Str) -> Sight {
  found = db.games.get(code) else return :nothing
  stored = db.stones.get(code) else return :nothing
  stone = stored.read(private_rows.read_as(code)) else return :nothing

  if found.traveler_id == user_id {
    return if found.has_begun() { :from_afar(stone.progress()) } else { :nothing }
  }

  // Until the game begins, anyone but the host may yet be named the traveler.
  may_read = if found.has_begun() { found.players.has(user_id) } else { found.host_id == user_id }
  if may_read { :whole(stone) } else { :nothing }
}

// Returns a person's mood, if they have one and the user may know it. This is the only way to read
// a deal.
pub fn mood_of(db: State, user_id: Str, code: Str, person_id: Str) -> Mood? {
  found = try db.games.get(code)
  if person_id != user_id { return none }
  stored = try db.deals.get(code)
  moods = try stored.read(private_rows.read_as(code))
  moods.get(try found.players.find(person_id))
}
