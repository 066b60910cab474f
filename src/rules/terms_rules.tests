import ../game { Leg, Stage }
import ./breaking {
  at_six_words, broken, broken_by_beginning, change_game, gathering, set_stage, turn_of, wear,
  weathering,
}

const terms_rule = "a game keeps its name and its terms, and counts its turns truly"

test "not even the host renames a game, or changes its terms once it has begun" {
  cheat = each("place", "date", "leg", "source", "pace", "sent away")
  has_begun = each(false, true)
  refusal = broken(if has_begun { weathering() } else { gathering() }, "ann", db => {
    change_game(edit db, game => match cheat {
      "place" => game.place = "I was the greatest king"
      "date" => game.carved_at += 1ms
      "leg" => game.leg = Leg { expedition: "A", number: 1 }
      "source" => game.carved_from = "Z"
      "pace" => game.pace = :slow
      else => game.sent_away.push("di")
    })
  })

  expect refusal == if cheat is "pace" | "sent away" and not has_begun { "" } else { terms_rule }
}

test "a turn's number or the time of the pick can't be used to pass a secret" {
  expect broken_by_beginning(game => { game.stage = turn_of("bo", 7) }) == terms_rule
  expect broken(weathering(), "bo", db => {
    wear(edit db, 5, 1)
    set_stage(edit db, turn_of("ann", 2 + 5))
  }) == terms_rule

  late = Stage.finished(:sorry, Moment.epoch() + 1ms)
  expect broken(at_six_words(:reading), "cy", db => set_stage(edit db, late)) == terms_rule
}
