// Who may see and do what. Queries and mutations get their rows from these functions, and don't
// test the user themselves.
import calls
import server/private_rows
import ./expedition { Expedition, NextLeg }
import ./game { Game, Stage }
import ./state { State }
import ./inscription { Inscription, Progress }
import ../share/mood { Mood }
import ../share/passage

// The games that someone is in, with their codes.
pub fn games_of(db: State, user_id: Str) -> List<(Text, Game)> {
  db.games.all_with_key(it => it.person, user_id).to_list()
}

// Someone who isn't in a game can't tell whether it exists.
pub fn game(db: State, user_id: Str, code: Str) -> Game {
  if db.games.get(code) is some(found) and found.includes(user_id) { return found }
  fail calls.not_found("This game has been called off, or you aren't in it.")
}

// Whoever has a game's code is invited, until it begins.
pub fn game_to_join(db: State, user_id: Str, code: Str) -> Game {
  if db.games.get(code) is some(found) and (not found.has_begun() or found.includes(user_id)) {
    if found.sent_away.has(user_id) {
      fail calls.forbidden("The host has sent you away from this game.")
    }

    return found
  }

  fail calls.not_found("No game is open to join with that code. It may have begun already.")
}

// The games that follow one that the user was in, are still gathering, and are open to the user.
// Only each host's newest counts, so that nobody can fill the others' screens.
pub fn sequels(db: State, user_id: Str, code: Str) -> List<(Text, Game)> {
  claim if succeeds {
    db.games.row(code) is some(row)
      and result.size <= row.headcount()
      and every sequel in result { may_offer(db, user_id, row, sequel.0) }
  }

  last = game_for(db, user_id, code, :play_again)
  following = db.games.all_with_key(it => it.follows, code).to_list()
  var offered = List<(Text, Game)>()
  for host_id in last.everyone() {
    hosted = following.filter(((_, next)) => next.host_id == host_id)
    newest = hosted.max_by(((_, next)) => next.carved_at) else continue
    if not newest.1.sent_away.has(user_id) { offered.push(newest) }
  }

  offered
}

pub spec fn may_offer(db: State, user_id: Text, last: Game, next_code: Text) -> Bool {
  db.games.row(next_code) is some(next)
    and last.includes(next.host_id)
    and not next.sent_away.has(user_id)
}

// To arrange a game is to choose its people or its passage.
pub type Action =
  | arrange
  | call_off
  | leave
  | weather
  | skip
  | pick
  | end_unread
  | play_again
  | carve_again

// Returns the game if the user may do `action` in it now.
pub fn game_for(db: State, user_id: Str, code: Str, action: Action) -> Game {
  found = game(db, user_id, code)
  if refusal_by_part(action, part_in(found, user_id)) is some(reason) {
    fail calls.forbidden(reason)
  }

  if refusal_by_stage(action, found.stage) is some(reason) { fail calls.forbidden(reason) }
  if action is :weather and not found.is_waiting_for(user_id) {
    fail calls.forbidden("It isn't your turn.")
  }

  if action is :skip and found.is_waiting_for(user_id) {
    fail calls.forbidden("You can't skip your own turn.")
  }

  if action is :play_again and db.expedition_of(found)?.is_over() == false {
    fail calls.forbidden("That expedition isn't over yet.")
  }

  found
}

type Part = host | player | traveler

fn part_in(found: Game, user_id: Str) -> Part {
  if found.traveler_id == user_id { return :traveler }
  if found.host_id == user_id { :host } else { :player }
}

// In these tables the first row that matches wins, and none means that there's no objection.
table refusal_by_part(action: Action, part: Part) -> Str? {
  :arrange or :call_off | :host     => none
  :arrange or :call_off | _         => "Only the host can do that."
  :leave                | :host     => "The host can't leave their own game."
  :leave                | _         => none
  :weather              | :traveler => "The traveler doesn't weather words."
  :weather              | _         => none
  :skip or :play_again  | _         => none
  :carve_again          | _         => none
  :pick                 | :traveler => none
  :pick                 | _         => "Only the traveler picks the mood."
  :end_unread           | :traveler => "Only a player can end the game unread."
  :end_unread           | _         => none
}

table refusal_by_stage(action: Action, stage: Stage) -> Str? {
  :play_again or :carve_again | :finished(_, _) => none
  :play_again or :carve_again | _               => "That game isn't over yet."
  _                           | :finished(_, _) => "This game is over."
  :call_off                   | :reading        => "Only six words remain, so the game can't be called off."
  :call_off                   | _               => none
  :arrange or :leave          | :gathering      => none
  :arrange or :leave          | _               => "The game has already begun."
  _                           | :gathering      => "The game hasn't begun yet."
  :weather or :skip           | :weathering(_)  => none
  :weather or :skip           | _               => "Only six words remain, so the weathering is over."
  :pick or :end_unread        | :reading        => none
  :pick or :end_unread        | _               => "Wait until only six words remain."
}

// Someone who has left an expedition can still see it, but an outsider can't tell that it exists.
pub fn expedition(db: State, user_id: Str, code: Str) -> Expedition {
  if db.expeditions.get(code) is some(found) and found.rota.has(user_id) { return found }
  fail calls.not_found("This expedition has been called off, or you aren't in it.")
}

// The code of the expedition that a called-off leg was in, if the user is one of its party.
pub fn expedition_of_called_off(db: State, user_id: Str, leg_code: Str) -> Text? {
  if db.games.has(leg_code) { return none }
  code = try db.called_off_legs.get(leg_code)
  if db.expeditions.get(code)?.rota.has(user_id) == true { code } else { none }
}

// Returns the expedition and its next leg, if there's one to carve and the user hasn't left.
pub fn between_legs(db: State, user_id: Str, code: Str) -> (Expedition, NextLeg) {
  found = expedition(db, user_id, code)
  if not found.remains(user_id) { fail calls.forbidden("You're no longer in this expedition.") }
  if found.phase is :in_play(_) {
    fail calls.forbidden("Leg {found.leg_number()} has already begun.")
  }

  next = found.next_leg() else fail calls.forbidden("This expedition is over.")
  (found, next)
}

pub fn leg_to_carve(db: State, user_id: Str, code: Str) -> (Expedition, NextLeg) {
  (found, next) = between_legs(db, user_id, code)
  if next.carver_id != user_id { fail calls.forbidden("It isn't your turn to carve.") }
  (found, next)
}

pub fn leg_awaited(db: State, user_id: Str, code: Str) -> (Expedition, NextLeg) {
  (found, next) = between_legs(db, user_id, code)
  if next.carver_id == user_id { fail calls.forbidden("It's your turn to carve.") }
  (found, next)
}

// The leg that's to be carved straight after this game, unless the user has left its expedition.
pub fn leg_after(db: State, user_id: Str, last: Game) -> NextLeg? {
  next = try db.expedition_of(last)?.next_leg()
  if last.leg?.number == next.number - 1 and next.party.has(user_id) { next } else { none }
}

// The legs that the user was in, with their codes, or none until the expedition is over.
pub fn legs_at_the_end(db: State, user_id: Str, code: Str) -> List<(Text, Game)> {
  found = expedition(db, user_id, code)
  if not found.is_over() { return [] }
  found.finished_legs.filter_map(leg_code => {
    leg = try db.games.get(leg_code)
    if leg.includes(user_id) { (leg_code, leg) } else { none }
  })
}

// How much of a stone someone can see.
pub type Sight = nothing | from_afar(Progress) | remnant(List<Text>) | whole(Inscription)

// This is the only way to read a stone.
pub fn sight(db: State, user_id: Str, code: Str) -> Sight {
  // Whoever sees anything is in the game, and before it begins, is its host.
  claim if result is not :nothing {
    db.games.row(code) is some(row)
      and (row.players.has(user_id) or row.traveler_id == user_id)
      and (row.stage is not :gathering or row.host_id == user_id)
  }

  // The traveler has only the remnant to go on until the game is finished.
  claim if result is :whole(_) and db.games.row(code) is some(row) and row.traveler_id == user_id {
    row.stage is :finished(_, _)
  }

  claim if result is :remnant(words) { words.size == 6 }

  // What's seen is what's saved, though a remnant's words lose the punctuation at their ends.
  claim if result is :remnant(words) {
    db.stone(code) is some(saved) and words == saved.survivors().map(word => passage.bare(word))
  }

  claim if result is :whole(seen) { db.stone(code) == seen }

  found = db.games.get(code) else return :nothing
  stored = db.stones.get(code) else return :nothing
  stone = stored.read(private_rows.read_as(code)) else return :nothing

  if found.traveler_id == user_id {
    if not found.has_begun() { return :nothing }
    if not stone.is_worn_down() { return :from_afar(stone.progress()) }
    return if found.is_finished() { :whole(stone) } else { :remnant(stone.remnant()) }
  }

  // Until the game begins, anyone but the host may yet be named the traveler.
  may_read = if found.has_begun() { found.players.has(user_id) } else { found.host_id == user_id }
  if may_read { :whole(stone) } else { :nothing }
}

pub fn whole_stone(db: State, user_id: Str, code: Str) -> Inscription {
  :whole(stone) = sight(db, user_id, code) else fail calls.forbidden("You can't see the passage.")
  stone
}

// Returns a person's mood, if they have one and the user may know it. This is the only way to get a
// mood from a deal.
pub fn mood_of(db: State, user_id: Str, code: Str, person_id: Str) -> Mood? {
  // Someone else's mood is only given once the game is finished, and only to its own people.
  claim if result is not none and person_id != user_id {
    db.games.row(code) is some(row)
      and row.stage is :finished(_, _)
      and (row.players.has(user_id) or row.traveler_id == user_id)
  }

  // The traveler has none.
  claim if db.games.row(code)?.traveler_id == person_id { result is none }

  // Whoever may know a player's mood is given the one that was dealt to them.
  claim if db.games.row(code) is some(row)
      and row.players.find(person_id) is some(seat)
      and db.deal(code) is some(dealt)
      and (person_id == user_id or (row.stage is :finished(_, _) and row.includes(user_id))) {
    result == dealt.get(seat)
  }

  found = try db.games.get(code)
  is_revealed = found.is_finished() and found.includes(user_id)
  if person_id != user_id and not is_revealed { return none }
  stored = try db.deals.get(code)
  moods = try stored.read(private_rows.read_as(code))
  moods.get(try found.players.find(person_id))
}

// Returns who held the mood that was picked in one of an expedition's legs. The whole party may
// know that, even those who had left by then, but it doesn't tell them what the mood was.
pub fn winner_of_leg(db: State, user_id: Str, expedition_code: Str, code: Str) -> Text? {
  claim result
    == if db.expeditions.row(expedition_code) is some(row)
        and row.rota.has(user_id)
        and row.finished_legs.has(code) {
          db.winner(code)
        } else {
          none
        }

  party = try db.expeditions.get(expedition_code)
  if not party.rota.has(user_id) or not party.finished_legs.has(code) { return none }
  found = try db.games.get(code)
  :finished(some(picked), _) = found.stage else return none
  stored = try db.deals.get(code)
  moods = try stored.read(private_rows.read_as(code))
  found.players.get(try moods.find(picked))
}
