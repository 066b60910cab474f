// These tests break each rule in `State.rules` on purpose. The mutations never do, so nothing else
// would notice if a rule were weakened or removed.
import ./friends { kings_boast, other_passage }
import ./game { Leg, Stage, Turn }
import ./inscription { Removal }
import ./rules/breaking {
  at_six_words, begin, broken, broken_by_beginning, carve, change_game, change_stone, gathering,
  picked_sorry, set_stage, turn_of, wear, weathering, with_words_left,
}
import ../share/pace { Pace }

test "only staff can set someone else's name" {
  expect broken(State {}, "ann", db => db.names.put("ann", "Ann")) == ""
  expect broken(State {}, "bo", db => db.names.put("ann", "Ann")) != ""
  expect broken(State {}, "bo", Role.staff.rank(), db => db.names.put("ann", "Ann")) == ""
}

test "only the host runs a game" {
  rule = "only the host runs a game"
  expect broken(gathering(), "ann", db => begin(edit db, [:sorry, :weary])) == ""
  expect broken(gathering(), "bo", db => begin(edit db, [:sorry, :weary])) == rule
  expect broken(gathering(), "bo", db => db.games.remove("A")) == rule
  expect broken(gathering(), "bo", db => db.games.put("B", db.games.get("A") else never)) == rule
  expect broken(gathering(), "bo", db => change_game(edit db, game => { game.host_id = "bo" }))
    == rule
  expect broken(gathering(), "bo", db => change_game(edit db, game => { game.traveler_id = "di" }))
    == rule
  expect broken(weathering(), "bo", db => change_game(edit db, game => { game.pace = :slow }))
    == rule
}

fn broken_while_gathering(user_id: Str, change: fn(edit Game)) -> Text {
  var db = gathering()
  change_game(edit db, game => game.sent_away.push("ed"))
  broken(db, user_id, after => change_game(edit after, change))
}

test "people join by themselves, unless they were sent away" {
  rule = "people join by themselves, unless they were sent away"
  expect broken_while_gathering("di", game => game.players.push("di")) == ""
  expect broken_while_gathering("ed", game => game.players.push("ed")) == rule
  expect broken_while_gathering(each("ann", "bo", "flo"), game => game.players.push("di")) == rule
  expect broken_while_gathering("ann", game => { game = game.with_traveler("di") }) == rule
  expect broken(State {}, "ann", db => { db = gathering() }) == rule
}

test "only the host sends someone away" {
  rule = "only the host sends someone away"
  user_id = each("ann", "bo", "cy", "di")
  expect broken_while_gathering(user_id, game => game.remove("bo"))
    == if user_id is "ann" | "bo" { "" } else { rule }
  expect broken_while_gathering(user_id, game => game.remove("cy"))
    == if user_id is "ann" | "cy" { "" } else { "only the host runs a game" }

  unless_host = if user_id == "ann" { "" } else { rule }
  expect broken_while_gathering(user_id, game => game.sent_away.push("flo")) == unless_host
  expect broken_while_gathering(user_id, game => game.sent_away.clear()) == unless_host
}

test "a game has up to nine people, with one place each" {
  rule = "a game has up to nine people, with one place each"
  expect broken_while_gathering("bo", game => game.players.push("bo")) == rule

  var db = gathering()
  for headcount in 4..=10 {
    id = "friend {headcount}"
    expect broken(db, id, after => change_game(edit after, game => game.players.push(id)))
      == if headcount <= 9 { "" } else { rule }
    change_game(edit db, game => game.players.push(id))
  }
}

test "nobody changes sides once a game has begun" {
  rule = "nobody changes sides once a game has begun"
  expect broken(weathering(), "ann", db => change_game(edit db, game => {
    game = game.with_traveler("bo")
  })) == rule

  expect broken(weathering(), "di", db => change_game(edit db, game => game.players.push("di")))
    == rule
  expect broken(weathering(), "ann", db => set_stage(edit db, :gathering)) == rule
}

test "only the host carves the passage" {
  other = Private("A", Inscription(other_passage))
  expect broken(gathering(), "ann", db => db.stones.put("A", other)) == ""
  expect broken(gathering(), "bo", db => db.stones.put("A", other))
    == "only the host carves the passage"
}

test "each player is dealt a different mood, once" {
  rule = "each player is dealt a different mood, once"
  expect broken(gathering(), "ann", db => begin(edit db, [:sorry, :sorry])) == rule
  expect broken(gathering(), "ann", db => begin(edit db, [:sorry])) == rule
  expect broken(gathering(), "ann", db => begin(edit db, [:sorry, :weary, :jealous])) == rule
  expect broken(weathering(), "ann", db => begin(edit db, [:weary, :jealous])) == rule
  expect broken(gathering(), "ann", db => set_stage(edit db, turn_of("bo", 1))) == rule
  expect broken(weathering(), "ann", db => db.deals.remove("A")) == rule
}

const beginning_rule = "a game begins with a traveler, two players or more, and a player's turn"

test "a game doesn't begin with no traveler, or with one player" {
  expect broken_by_beginning(game => { game.traveler_id = none }) == beginning_rule
  expect broken(gathering(), "ann", db => {
    change_game(edit db, game => game.remove("bo"))
    begin(edit db, [:sorry])
    set_stage(edit db, turn_of("ann", 1))
  }) == beginning_rule
}

test "the first turn is a player's, and has its full time" {
  for player in ["ann", "bo"] {
    expect broken_by_beginning(game => { game.stage = turn_of(player, 1) }) == ""
  }

  for stage in [turn_of("cy", 1), turn_of("di", 1), turn_of("bo", 1, age: 2m)] {
    expect broken_by_beginning(game => { game.stage = stage }) == beginning_rule
  }
}

test "only someone in a finished game invites its people to the next" {
  (user_id, stage) = (each("ann", "cy", "di"), each(Stage.gathering, :reading, picked_sorry))
  follows = each("A", "Z")
  refusal =
    broken(at_six_words(stage), user_id, db => carve(edit db, "B", user_id, follows: follows))
  expect refusal
    == if follows == "A" and stage == picked_sorry and user_id != "di" {
      ""
    } else {
      "only someone in a finished game invites its people to the next"
    }
}

test "someone adds up to a hundred games in a day" {
  rule = "someone adds up to a hundred games in a day"
  var db = State {}
  for i in 0..99 { carve(edit db, "today's {i}", "ann") }
  carve(edit db, "yesterday's", "ann", age: 24h)
  expect broken(db, "ann", after => carve(edit after, "B", "ann")) == ""
  expect broken(db, "ann", after => carve(edit after, "B", "ann", age: 24h)) == rule

  carve(edit db, "the hundredth", "ann")
  expect broken(db, "ann", after => carve(edit after, "B", "ann")) == rule
  expect broken(db, "bo", after => carve(edit after, "B", "bo")) == ""
}
