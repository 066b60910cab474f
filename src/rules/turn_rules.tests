import ./breaking {
  broken, change_stone, set_stage, take_turn, turn_of, wear, weathering, with_words_left,
}

const one_word_rule = "a player takes one word in their turn, and leaves the rest alone"
const order_rule = "a turn passes to the next player, after a move or when time is up"

test "a player takes one word, in their turn, which then ends" {
  expect broken(weathering(), "bo", db => take_turn(edit db, 1)) == ""
  expect broken(weathering(), each("ann", "cy", "di"), db => take_turn(edit db, 1)) == one_word_rule
  expect broken(weathering(), "bo", db => take_turn(edit db, 2)) == one_word_rule
  expect broken(weathering(), "bo", db => wear(edit db, 0, 1)) == one_word_rule
}

test "a word that goes is marked with the next step, and with who took it" {
  (gone, step, player_id) = (each(0, 3), each(0, 1, 3, 4, 5, 17), each("bo", "ann", "cy"))
  refusal = broken(with_words_left(40 - gone), "bo", db => {
    take_turn(edit db, 1)
    change_stone(edit db, stone => { stone.words[39].removal = Removal { step, player_id } })
  })

  expect refusal == if step == gone + 1 and player_id == "bo" { "" } else { one_word_rule }
}

test "a turn can't reorder, rewrite or restore a word, or change an earlier mark" {
  cheat = each("reorder", "rewrite", "rewrite its own", "restore", "mark again", "drop")
  refusal = broken(with_words_left(39), "bo", db => {
    take_turn(edit db, if cheat == "restore" { 2 } else { 1 })
    change_stone(edit db, stone => match cheat {
      "reorder" => stone.words.swap(5, 6)
      "rewrite" => stone.words[5].text = "goats"
      "rewrite its own" => stone.words[39].text = "goats"
      "restore" => stone.words[0].removal = none
      "mark again" => stone.words[0].removal = Removal { step: 2, player_id: "bo" }
      else => _ = stone.words.remove(0)
    })
  })

  expect refusal == one_word_rule
}

test "a turn passes to the next player, after a move or when time is up" {
  expect broken(weathering(), "ann", db => set_stage(edit db, turn_of("ann", 2))) == order_rule

  // A turn with an old number would accept a move that was meant for an earlier one.
  next = each(turn_of("bo", 2), turn_of("cy", 2), turn_of("ann", 1), turn_of("ann", 2, age: 2m))
  expect broken(weathering(), "bo", db => {
    wear(edit db, 0, 1)
    set_stage(edit db, next)
  }) == order_rule
}

test "only someone else in the game skips a turn, and not a moment early" {
  (user_id, age) = (each("ann", "bo", "cy", "di"), each(2m - 1ms, 2m))
  var before = weathering()
  set_stage(edit before, turn_of("bo", 1, age))
  expect broken(before, user_id, db => set_stage(edit db, turn_of("ann", 2)))
    == if age == 2m and user_id is "ann" | "cy" { "" } else { order_rule }
}
