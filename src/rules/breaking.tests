// What the rules' tests share. They break each rule on purpose. The mutations never do, so nothing
// else would notice if a rule were weakened or removed.
import server/private_rows { Private }
import server/saved_state
import ../../share/mood { Mood }
import ../friends { kings_boast, other_passage }
import ../game { Game, Stage, Turn }
import ../inscription { Inscription, Removal }
import ../state { State, unsealed }

// Returns the name of the first rule that stops `user_id` from making this edit, or "" if none
// does.
pub fn broken(before: State, user_id: Str, role: Int = 0, make_edit: fn(edit State)) -> Text {
  var after = copy before, tx = saved_state.fake_tx(user_id, Moment.epoch(), role)
  make_edit(edit after)
  saved_state.run_rules(before, after, edit tx)
  if tx.broken_rule is some(rule) { "{rule.text()}" } else { "" }
}

// Ann begins the game properly, but for this one change to it.
pub fn broken_by_beginning(spoil: fn(edit Game)) -> Text {
  broken(gathering(), "ann", db => {
    begin(edit db, [:sorry, :weary])
    change_game(edit db, spoil)
  })
}

// ## Rows to start from

// Ann hosts game "A", Bo plays, and Cy is the traveler.
pub fn gathering() -> State {
  var db = State {}
  db.games.put("A", Game {
    place: "Raven Pass",
    pace: :together,
    host_id: "ann",
    players: ["ann", "bo"],
    traveler_id: "cy",
    carved_at: Moment.epoch(),
  })

  db.stones.put("A", Private("A", Inscription(kings_boast)))
  db
}

// It's Bo's turn.
pub fn weathering() -> State {
  var db = gathering()
  begin(edit db, [:sorry, :boastful])
  db
}

pub fn with_words_left(count: Int) -> State {
  var db = weathering()
  wear(edit db, 0, 40 - count)
  db
}

pub fn at_six_words(stage: Stage) -> State {
  var db = with_words_left(6)
  set_stage(edit db, stage)
  db
}

pub const picked_sorry = Stage.finished(:sorry, Moment.epoch())

pub fn turn_of(player_id: Str, number: Int, age: Duration = 0s) -> Stage {
  :weathering(Turn { number, player_id, began_at: Moment.epoch() - age })
}

// ## Edits to game "A", with none of the checks that a mutation has

pub fn change_game(edit db: State, change: fn(edit Game)) {
  var game = db.games.get("A") else panic("there's no game")
  change(edit game)
  db.games.put("A", game)
}

pub fn set_stage(edit db: State, stage: Stage) {
  change_game(edit db, game => { game.stage = stage })
}

pub fn begin(edit db: State, moods: List<Mood>) {
  set_stage(edit db, turn_of("bo", 1))
  db.deals.put("A", Private("A", moods))
}

pub fn change_stone(edit db: State, change: fn(edit Inscription)) {
  var stone = unsealed(db.stones.get("A")) else panic("there's no stone")
  change(edit stone)
  db.stones.put("A", Private("A", stone))
}

// Marks words as gone.
pub fn wear(edit db: State, from: Int, count: Int) {
  change_stone(edit db, stone => {
    for i in from..from + count {
      stone.words[i].removal = Removal { step: stone.words_gone() + 1, player_id: "bo" }
    }
  })
}

// Bo takes `count` words. All get this turn's mark, so that taking too many is the only fault.
pub fn take_turn(edit db: State, count: Int) {
  change_stone(edit db, stone => {
    mark = Removal { step: stone.words_gone() + 1, player_id: "bo" }
    for i in 40 - count..40 { stone.words[i].removal = mark }
  })

  set_stage(edit db, turn_of("ann", 2))
}

// ## Whole games

pub fn carve(edit db: State, code: Text, host_id: Text, follows: Text? = none, age: Duration = 0s) {
  db.stones.put(code, Private(code, Inscription(other_passage)))
  db.games.put(code, Game {
    place: "Heron Tor",
    pace: :slow,
    host_id,
    players: [host_id],
    carved_at: Moment.epoch() - age,
    follows,
  })
}

pub fn delete_game(edit db: State, code: Text) {
  db.games.remove(code)
  db.stones.remove(code)
  db.deals.remove(code)
}
