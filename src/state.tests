// These tests break each rule in `State.rules` on purpose. The mutations never do, so nothing else
// would notice if a rule were weakened or removed.
import ./friends { kings_boast, other_passage }
import ./game { Leg, Stage, Turn }
import ./inscription { Removal }
import ./rules/breaking {
  at_six_words, begin, broken, broken_by_beginning, carve, change_game, change_stone, gathering,
  picked_sorry, set_stage, turn_of, wear, weathering, with_words_left,
}
import ../share/pace { Pace }

test "only staff can set someone else's name" {
  expect broken(State {}, "ann", db => db.names.put("ann", "Ann")) == ""
  expect broken(State {}, "bo", db => db.names.put("ann", "Ann")) != ""
  expect broken(State {}, "bo", Role.staff.rank(), db => db.names.put("ann", "Ann")) == ""
}

test "only the host runs a game" {
  rule = "only the host runs a game"
  expect broken(gathering(), "ann", db => begin(edit db, [:sorry, :weary])) == ""
  expect broken(gathering(), "bo", db => begin(edit db, [:sorry, :weary])) == rule
  expect broken(gathering(), "bo", db => db.games.remove("A")) == rule
  expect broken(gathering(), "bo", db => db.games.put("B", db.games.get("A") else never)) == rule
  expect broken(gathering(), "bo", db => change_game(edit db, game => { game.host_id = "bo" }))
    == rule
  expect broken(gathering(), "bo", db => change_game(edit db, game => { game.traveler_id = "di" }))
    == rule
  expect broken(weathering(), "bo", db => change_game(edit db, game => { game.pace = :slow }))
    == rule
}

fn broken_while_gathering(user_id: Str, change: fn(edit Game)) -> Text {
  var db = gathering()
  change_game(edit db, game => game.sent_away.push("ed"))
  broken(db, user_id, after => change_game(edit after, change))
}

test "people join by themselves, unless they were sent away" {
  rule = "people join by themselves, unless they were sent away"
  expect broken_while_gathering("di", game => game.players.push("di")) == ""
  expect broken_while_gathering("ed", game => game.players.push("ed")) == rule
  expect broken_while_gathering(each("ann", "bo", "flo"), game => game.players.push("di")) == rule
  expect broken_while_gathering("ann", game => { game = game.with_traveler("di") }) == rule
  expect broken(State {}, "ann", db => { db = gathering() }) == rule
}

test "only the host sends someone away" {
  rule = "only the host sends someone away"
  user_id = each("ann", "bo", "cy", "di")
  expect broken_while_gathering(user_id, game => game.remove("bo"))
    == if user_id is "ann" | "bo" { "" } else { rule }
  expect broken_while_gathering(user_id, game => game.remove("cy"))
    == if user_id is "ann" | "cy" { "" } else { "only the host runs a game" }

  unless_host = if user_id == "ann" { "" } else { rule }
  expect broken_while_gathering(user_id, game => game.sent_away.push("flo")) == unless_host
  expect broken_while_gathering(user_id, game => game.sent_away.clear()) == unless_host
}

test "a game has up to nine people, with one place each" {
  rule = "a game has up to nine people, with one place each"
  expect broken_while_gathering("bo", game => game.players.push("bo")) == rule

  var db = gathering()
  for headcount in 4..=10 {
    id = "friend {headcount}"
    expect broken(db, id, after => change_game(edit after, game => game.players.push(id)))
      == if headcount <= 9 { "" } else { rule }
    change_game(edit db, game => game.players.push(id))
  }
}

test "nobody changes sides once a game has begun" {
  rule = "nobody changes sides once a game has begun"
  expect broken(weathering(), "ann", db => change_game(edit db, game => {
    game = game.with_traveler("bo")
  })) == rule

  expect broken(weathering(), "di", db => change_game(edit db, game => game.players.push("di")))
    == rule
  expect broken(weathering(), "ann", db => set_stage(edit db, :gathering)) == rule
}

test "only the host carves the passage" {
  other = Private("A", Inscription(other_passage))
  expect broken(gathering(), "ann", db => db.stones.put("A", other)) == ""
  expect broken(gathering(), "bo", db => db.stones.put("A", other))
    == "only the host carves the passage"
}

test "each player is dealt a different mood, once" {
  rule = "each player is dealt a different mood, once"
  expect broken(gathering(), "ann", db => begin(edit db, [:sorry, :sorry])) == rule
  expect broken(gathering(), "ann", db => begin(edit db, [:sorry])) == rule
  expect broken(gathering(), "ann", db => begin(edit db, [:sorry, :weary, :jealous])) == rule
  expect broken(weathering(), "ann", db => begin(edit db, [:weary, :jealous])) == rule
  expect broken(gathering(), "ann", db => set_stage(edit db, turn_of("bo", 1))) == rule
  expect broken(weathering(), "ann", db => db.deals.remove("A")) == rule
}

const beginning_rule = "a game begins with a traveler, two players or more, and a player's turn"

test "a game doesn't begin with no traveler, or with one player" {
  expect broken_by_beginning(game => { game.traveler_id = none }) == beginning_rule
  expect broken(gathering(), "ann", db => {
    change_game(edit db, game => game.remove("bo"))
    begin(edit db, [:sorry])
    set_stage(edit db, turn_of("ann", 1))
  }) == beginning_rule
}

test "the first turn is a player's, and has its full time" {
  for player in ["ann", "bo"] {
    expect broken_by_beginning(game => { game.stage = turn_of(player, 1) }) == ""
  }

  for stage in [turn_of("cy", 1), turn_of("di", 1), turn_of("bo", 1, age: 2m)] {
    expect broken_by_beginning(game => { game.stage = stage }) == beginning_rule
  }
}

const one_word_rule = "a player takes one word in their turn, and leaves the rest alone"

// All the words get this turn's mark, so that taking too many is the only fault.
fn take_turn(edit db: State, count: Int) {
  change_stone(edit db, stone => {
    mark = Removal { step: stone.words_gone() + 1, player_id: "bo" }
    for i in 40 - count..40 { stone.words[i].removal = mark }
  })

  set_stage(edit db, turn_of("ann", 2))
}

test "a player takes one word, in their turn, which then ends" {
  expect broken(weathering(), "bo", db => take_turn(edit db, 1)) == ""
  expect broken(weathering(), each("ann", "cy", "di"), db => take_turn(edit db, 1)) == one_word_rule
  expect broken(weathering(), "bo", db => take_turn(edit db, 2)) == one_word_rule
  expect broken(weathering(), "bo", db => wear(edit db, 0, 1)) == one_word_rule
}

test "a word that goes is marked with the next step, and with who took it" {
  (gone, step, player_id) = (each(0, 3), each(0, 1, 3, 4, 5, 17), each("bo", "ann", "cy"))
  refusal = broken(with_words_left(40 - gone), "bo", db => {
    take_turn(edit db, 1)
    change_stone(edit db, stone => { stone.words[39].removal = Removal { step, player_id } })
  })

  expect refusal == if step == gone + 1 and player_id == "bo" { "" } else { one_word_rule }
}

const order_rule = "a turn passes to the next player, after a move or when time is up"

test "a turn passes to the next player, after a move or when time is up" {
  expect broken(weathering(), "ann", db => set_stage(edit db, turn_of("ann", 2))) == order_rule

  // A turn with an old number would accept a move that was meant for an earlier one.
  next = each(turn_of("bo", 2), turn_of("cy", 2), turn_of("ann", 1), turn_of("ann", 2, age: 2m))
  expect broken(weathering(), "bo", db => {
    wear(edit db, 0, 1)
    set_stage(edit db, next)
  }) == order_rule
}

test "only someone else in the game skips a turn, and not a moment early" {
  (user_id, age) = (each("ann", "bo", "cy", "di"), each(2m - 1ms, 2m))
  var before = weathering()
  set_stage(edit before, turn_of("bo", 1, age))
  expect broken(before, user_id, db => set_stage(edit db, turn_of("ann", 2)))
    == if age == 2m and user_id is "ann" | "cy" { "" } else { order_rule }
}

test "a turn can't reorder, rewrite or restore a word, or change an earlier mark" {
  cheat = each("reorder", "rewrite", "rewrite its own", "restore", "mark again", "drop")
  refusal = broken(with_words_left(39), "bo", db => {
    take_turn(edit db, if cheat == "restore" { 2 } else { 1 })
    change_stone(edit db, stone => match cheat {
      "reorder" => stone.words.swap(5, 6)
      "rewrite" => stone.words[5].text = "goats"
      "rewrite its own" => stone.words[39].text = "goats"
      "restore" => stone.words[0].removal = none
      "mark again" => stone.words[0].removal = Removal { step: 2, player_id: "bo" }
      else => _ = stone.words.remove(0)
    })
  })

  expect refusal == one_word_rule
}

fn take_last_turn(edit db: State, worn_down_at: Moment?) {
  wear(edit db, 39, 1)
  set_stage(edit db, :reading)
  change_game(edit db, game => { game.worn_down_at = worn_down_at })
}

test "weathering stops at six words, and no sooner" {
  rule = "weathering stops at six words"
  expect broken(with_words_left(7), "bo", db => take_last_turn(edit db, Moment.epoch())) == ""

  expect broken(with_words_left(8), "bo", db => take_last_turn(edit db, Moment.epoch())) == rule

  expect broken(with_words_left(7), "bo", db => take_turn(edit db, 1)) == rule
}

fn being_read_for(age: Duration) -> State {
  var db = at_six_words(:reading)
  change_game(edit db, game => { game.worn_down_at = Moment.epoch() - age })
  db
}

test "the traveler's time runs from the last move, and can't be cut short or stretched" {
  rule = "the traveler's time runs from the last move"
  wrong: Moment? = each(none, some(Moment.epoch() - 1ms), some(Moment.epoch() + 1ms))
  expect broken(with_words_left(7), "bo", db => take_last_turn(edit db, wrong)) == rule
  expect broken(being_read_for(0s), each("ann", "cy"), db => {
    change_game(edit db, game => { game.worn_down_at = wrong })
  }) == rule
}

const unread = Stage.finished(none, Moment.epoch())
const ending_rule = "at six words the traveler picks, or a player ends the game when time is up"

test "only a player ends a game unread, at six words and not a moment early" {
  (user_id, early_by) = (each("ann", "bo", "cy", "di"), each(1ms, 0ms))
  (pace, limit) = each((Pace.together, 10m), (Pace.slow, 72h))
  var before = being_read_for(limit - early_by)
  change_game(edit before, game => { game.pace = pace })
  expect broken(before, user_id, db => set_stage(edit db, unread))
    == if early_by == 0ms and user_id is "ann" | "bo" { "" } else { ending_rule }
  expect broken(with_words_left(7), user_id, db => set_stage(edit db, unread)) == ending_rule
}

test "only the traveler picks, once the weathering is over" {
  expect broken(at_six_words(:reading), "cy", db => set_stage(edit db, picked_sorry)) == ""
  expect broken(at_six_words(:reading), "ann", db => set_stage(edit db, picked_sorry))
    == ending_rule
  expect broken(weathering(), "cy", db => set_stage(edit db, picked_sorry)) == ending_rule
}

test "once six words remain, a game is never deleted" {
  (before, rule) = each(
    (with_words_left(7), ""),
    (being_read_for(0s), "once six words remain, a game is never deleted"),
    (being_read_for(72h), "once six words remain, a game is never deleted"),
  )
  expect broken(before, "ann", db => {
    db.games.remove("A")
    db.stones.remove("A")
    db.deals.remove("A")
  }) == rule
}

test "a finished game never changes" {
  rule = "a finished game never changes"
  expect broken(at_six_words(picked_sorry), "cy", db => set_stage(edit db, :reading)) == rule
  expect broken(at_six_words(picked_sorry), "ann", db => db.games.remove("A")) == rule
}

test "only someone in a finished game invites its people to the next" {
  (user_id, stage) = (each("ann", "cy", "di"), each(Stage.gathering, :reading, picked_sorry))
  follows = each("A", "Z")
  refusal =
    broken(at_six_words(stage), user_id, db => carve(edit db, "B", user_id, follows: follows))
  expect refusal
    == if follows == "A" and stage == picked_sorry and user_id != "di" {
      ""
    } else {
      "only someone in a finished game invites its people to the next"
    }
}

test "someone adds up to a hundred games in a day" {
  rule = "someone adds up to a hundred games in a day"
  var db = State {}
  for i in 0..99 { carve(edit db, "today's {i}", "ann") }
  carve(edit db, "yesterday's", "ann", age: 24h)
  expect broken(db, "ann", after => carve(edit after, "B", "ann")) == ""
  expect broken(db, "ann", after => carve(edit after, "B", "ann", age: 24h)) == rule

  carve(edit db, "the hundredth", "ann")
  expect broken(db, "ann", after => carve(edit after, "B", "ann")) == rule
  expect broken(db, "bo", after => carve(edit after, "B", "bo")) == ""
}
