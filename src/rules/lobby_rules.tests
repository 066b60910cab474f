import server/private_rows { Private }
import ../friends { other_passage }
import ../game { Stage }
import ./breaking {
  at_six_words, begin, broken, carve, change_game, gathering, picked_sorry, weathering,
}

fn broken_while_gathering(user_id: Str, change: fn(edit Game)) -> Text {
  var db = gathering()
  change_game(edit db, game => game.sent_away.push("ed"))
  broken(db, user_id, after => change_game(edit after, change))
}

test "only the host runs a game" {
  rule = "only the host runs a game"
  expect broken(gathering(), "ann", db => begin(edit db, [:sorry, :weary])) == ""
  expect broken(gathering(), "bo", db => begin(edit db, [:sorry, :weary])) == rule
  expect broken(gathering(), "bo", db => db.games.remove("A")) == rule
  expect broken(gathering(), "bo", db => db.games.put("B", db.games.get("A") else never)) == rule
  expect broken(gathering(), "bo", db => change_game(edit db, game => { game.host_id = "bo" }))
    == rule
  expect broken(gathering(), "bo", db => change_game(edit db, game => { game.traveler_id = "di" }))
    == rule
  expect broken(weathering(), "bo", db => change_game(edit db, game => { game.pace = :slow }))
    == rule
}

test "only the host carves the passage" {
  other = Private("A", Inscription(other_passage))
  expect broken(gathering(), "ann", db => db.stones.put("A", other)) == ""
  expect broken(gathering(), "bo", db => db.stones.put("A", other))
    == "only the host carves the passage"
}

test "people join by themselves, unless they were sent away" {
  rule = "people join by themselves, unless they were sent away"
  expect broken_while_gathering("di", game => game.players.push("di")) == ""
  expect broken_while_gathering("ed", game => game.players.push("ed")) == rule
  expect broken_while_gathering(each("ann", "bo", "flo"), game => game.players.push("di")) == rule
  expect broken_while_gathering("ann", game => { game = game.with_traveler("di") }) == rule
  expect broken(State {}, "ann", db => { db = gathering() }) == rule
}

test "only the host sends someone away" {
  rule = "only the host sends someone away"
  user_id = each("ann", "bo", "cy", "di")
  expect broken_while_gathering(user_id, game => game.remove("bo"))
    == if user_id is "ann" | "bo" { "" } else { rule }
  expect broken_while_gathering(user_id, game => game.remove("cy"))
    == if user_id is "ann" | "cy" { "" } else { "only the host runs a game" }

  unless_host = if user_id == "ann" { "" } else { rule }
  expect broken_while_gathering(user_id, game => game.sent_away.push("flo")) == unless_host
  expect broken_while_gathering(user_id, game => game.sent_away.clear()) == unless_host
}

test "a game has up to nine people, with one place each" {
  rule = "a game has up to nine people, with one place each"
  expect broken_while_gathering("bo", game => game.players.push("bo")) == rule

  var db = gathering()
  for headcount in 4..=10 {
    id = "friend {headcount}"
    expect broken(db, id, after => change_game(edit after, game => game.players.push(id)))
      == if headcount <= 9 { "" } else { rule }
    change_game(edit db, game => game.players.push(id))
  }
}

// expedition_rules.tests has the case of a leg.
test "only someone in a finished game invites its people to the next" {
  (user_id, stage) = (each("ann", "cy", "di"), each(Stage.gathering, :reading, picked_sorry))
  follows = each("A", "Z")
  refusal =
    broken(at_six_words(stage), user_id, db => carve(edit db, "B", user_id, follows: follows))
  expect refusal
    == if follows == "A" and stage == picked_sorry and user_id != "di" {
      ""
    } else {
      "only someone in a finished game invites its people to the next"
    }
}

test "someone adds up to a hundred games in a day" {
  rule = "someone adds up to a hundred games in a day"
  var db = State {}
  for i in 0..99 { carve(edit db, "today's {i}", "ann") }
  carve(edit db, "yesterday's", "ann", age: 24h)
  expect broken(db, "ann", after => carve(edit after, "B", "ann")) == ""
  expect broken(db, "ann", after => carve(edit after, "B", "ann", age: 24h)) == rule

  carve(edit db, "the hundredth", "ann")
  expect broken(db, "ann", after => carve(edit after, "B", "ann")) == rule
  expect broken(db, "bo", after => carve(edit after, "B", "bo")) == ""
}
