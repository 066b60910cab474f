import ./breaking {
  begin, broken, broken_by_beginning, change_game, gathering, set_stage, turn_of, weathering,
}

const beginning_rule = "a game begins with a traveler, two players or more, and a player's turn"

test "nobody changes sides once a game has begun" {
  rule = "nobody changes sides once a game has begun"
  expect broken(weathering(), "ann", db => change_game(edit db, game => {
    game = game.with_traveler("bo")
  })) == rule

  expect broken(weathering(), "di", db => change_game(edit db, game => game.players.push("di")))
    == rule
  expect broken(weathering(), "ann", db => set_stage(edit db, :gathering)) == rule
}

test "each player is dealt a different mood, once" {
  rule = "each player is dealt a different mood, once"
  expect broken(gathering(), "ann", db => begin(edit db, [:sorry, :sorry])) == rule
  expect broken(gathering(), "ann", db => begin(edit db, [:sorry])) == rule
  expect broken(gathering(), "ann", db => begin(edit db, [:sorry, :weary, :jealous])) == rule
  expect broken(weathering(), "ann", db => begin(edit db, [:weary, :jealous])) == rule
  expect broken(gathering(), "ann", db => set_stage(edit db, turn_of("bo", 1))) == rule
  expect broken(weathering(), "ann", db => db.deals.remove("A")) == rule
}

test "a game doesn't begin with no traveler, or with one player" {
  expect broken_by_beginning(game => { game.traveler_id = none }) == beginning_rule
  expect broken(gathering(), "ann", db => {
    change_game(edit db, game => game.remove("bo"))
    begin(edit db, [:sorry])
    set_stage(edit db, turn_of("ann", 1))
  }) == beginning_rule
}

test "the first turn is a player's, and has its full time" {
  for player in ["ann", "bo"] {
    expect broken_by_beginning(game => { game.stage = turn_of(player, 1) }) == ""
  }

  for stage in [turn_of("cy", 1), turn_of("di", 1), turn_of("bo", 1, age: 2m)] {
    expect broken_by_beginning(game => { game.stage = stage }) == beginning_rule
  }
}
