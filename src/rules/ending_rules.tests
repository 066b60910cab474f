import ../../share/pace { Pace }
import ../game { Stage }
import ./breaking {
  at_six_words, broken, change_game, delete_game, picked_sorry, set_stage, take_turn, wear,
  weathering, with_words_left,
}

const ending_rule = "at six words the traveler picks, or a player ends the game when time is up"
const unread = Stage.finished(none, Moment.epoch())

fn being_read_for(age: Duration) -> State {
  var db = at_six_words(:reading)
  change_game(edit db, game => { game.worn_down_at = Moment.epoch() - age })
  db
}

fn take_last_turn(edit db: State, worn_down_at: Moment?) {
  wear(edit db, 39, 1)
  set_stage(edit db, :reading)
  change_game(edit db, game => { game.worn_down_at = worn_down_at })
}

test "a finished game never changes" {
  rule = "a finished game never changes"
  expect broken(at_six_words(picked_sorry), "cy", db => set_stage(edit db, :reading)) == rule
  expect broken(at_six_words(picked_sorry), "ann", db => db.games.remove("A")) == rule
}

test "once six words remain, a game is never deleted" {
  (before, rule) = each(
    (with_words_left(7), ""),
    (being_read_for(0s), "once six words remain, a game is never deleted"),
    (being_read_for(72h), "once six words remain, a game is never deleted"),
  )
  expect broken(before, "ann", db => delete_game(edit db, "A")) == rule
}

test "only the traveler picks, once the weathering is over" {
  expect broken(at_six_words(:reading), "cy", db => set_stage(edit db, picked_sorry)) == ""
  expect broken(at_six_words(:reading), "ann", db => set_stage(edit db, picked_sorry))
    == ending_rule
  expect broken(weathering(), "cy", db => set_stage(edit db, picked_sorry)) == ending_rule
}

test "only a player ends a game unread, at six words and not a moment early" {
  (user_id, early_by) = (each("ann", "bo", "cy", "di"), each(1ms, 0ms))
  (pace, limit) = each((Pace.together, 10m), (Pace.slow, 72h))
  var before = being_read_for(limit - early_by)
  change_game(edit before, game => { game.pace = pace })
  expect broken(before, user_id, db => set_stage(edit db, unread))
    == if early_by == 0ms and user_id is "ann" | "bo" { "" } else { ending_rule }
  expect broken(with_words_left(7), user_id, db => set_stage(edit db, unread)) == ending_rule
}

test "weathering stops at six words, and no sooner" {
  rule = "weathering stops at six words"
  expect broken(with_words_left(7), "bo", db => take_last_turn(edit db, Moment.epoch())) == ""

  expect broken(with_words_left(8), "bo", db => take_last_turn(edit db, Moment.epoch())) == rule

  expect broken(with_words_left(7), "bo", db => take_turn(edit db, 1)) == rule
}

test "the traveler's time runs from the last move, and can't be cut short or stretched" {
  rule = "the traveler's time runs from the last move"
  wrong: Moment? = each(none, some(Moment.epoch() - 1ms), some(Moment.epoch() + 1ms))
  expect broken(with_words_left(7), "bo", db => take_last_turn(edit db, wrong)) == rule
  expect broken(being_read_for(0s), each("ann", "cy"), db => {
    change_game(edit db, game => { game.worn_down_at = wrong })
  }) == rule
}
